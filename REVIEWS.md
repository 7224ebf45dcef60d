# Reviews

## 2027-01-09, at 7e77248 (marks and rewinds)
**I found no bug.**

### What I tried
All of it was from a separate project that imports the package.
- 20,000 random runs of 200 steps, against a model of my own in Python, on a named and an unnamed
  buffer of Text. They mixed carves, inner carves, strided views, resets, releases, marks, rewinds,
  accesses, fills and overlapping copies, with odd names and numbers at the ends of Int. Every value,
  the whole text of 1.8 million faults, and every unread write agreed.
- README.md's example, with and without its bug, and a release of it. Buffers of `Int?`, Bool, u8,
  F64 and records, and one of no cells. The text for every set of unread cells in a region of 12.
- The ticket's 5 million frames, built and inside a test. Then with a million older regions that were
  inner, released or nested, and with a helper that fails in each frame and copies garbage. None took
  over 5 seconds, and the frames with that helper took no more memory than 1,000 of them.
- A rewind of a nest 6 million deep, and resets and rewinds of a million regions side by side.
- The benchmark before and after marks were added: the same answers, and about the same times.

### For the owner to decide
These could hurt a user, but each is documented or could fairly be wanted. The worst is first.
1. **A loop that rewinds each frame still fills the memory if it carves before its mark.** On 8
   cells, each frame carves a (4, 4), takes a mark, lends 2 of a's cells, rewinds, and releases `a`.
   The report gets nothing, but 5 million frames took 1.4 GB. README.md warns of this, while the
   ticket and rule 14 in NOTES.md make no exception for it. Should the rule or the buffer change?
2. **`Watched.run` shows no report if the code panics after a fault that it caught.** With
   `n = scratch.get(view, 0) catch _ { 0 }` on an unwritten cell and then `10 / n`, the test shows only
   `DivZero`. Likewise, if a run of "back" is inside one of "front" and both have faults, only back's
   are shown. The test does fail, but the first mistake is hidden, and README.md says that `run`
   "panics with the report if there was a fault".
3. **A mark from the wrong unnamed buffer releases regions with no fault.** Take a mark of a new
   buffer, carve `work` in a second one, and rewind the second to that mark: `work` is gone. An
   `Unwatched`'s mark does the same. The ticket and NOTES.md allow it, but having no name is the default.
   A mixed-up view can mislead too: an unnamed buffer that has never rewound said that a view from one
   that has `goes through a view whose region was forgotten by a rewind`.
4. **A frame costs as much as the cells that it carves, however few it uses.** Lending a million
   cells, setting and getting one, and rewinding took 5.7 ms a frame, so 100,000 frames would take
   nearly 10 minutes. Lending all but one cell at each level of a nest took 4.8 seconds for 50,000
   cells. README.md gives this cost for a rewind, but not for a carve or a release.
5. **A report's text is slow for deep regions.** A million unread writes at a depth of 1,000 took
   9 seconds to give 6 KB. README.md gives the rate.

## 2027-01-09, at 406a6e3 (a second look, mostly at how it's run)
**I found no bug.**

### What I tried
All but the last was from a separate project that imports the package.
- 100,000 random runs on a `Watched` and an `Unwatched` of Text side by side, with inner carves,
  strides, rewinds and overlapping copies. All 3 million reads agreed. So did those of 2,000 runs as
  JavaScript and as Wasm.
- What a failing test shows: from `Watched.run` with generated inputs, `each`, tasks, `simulate`, odd
  names, a million faults and 5 million unread writes; and from `check` and an uncaught `Fault`.
- Cells that hold Lists, views and held values. `any Scratch<Int>`, README.md's loop with marks, a
  report passed out of `tasks.isolated`, and `stet prove deps`, which gets no saved proofs.
- Releasing and rewinding a nest 10 million deep, whose last write outlives it.
- An `Unwatched` against a List. A matrix product, and filling and copying bytes, were as fast.
- The package's own tests with `--optimized`, `--js` and `--wasm`. See 6 for the two that failed.

### For the owner to decide
These add to the five above. In 1 to 3 the test still fails, and it's the test runner that leaves the
report out. The worst is first.
1. **Under `stet test --optimized`, `Watched.run` shows no report.** Get an unwritten cell in a run,
   and the test prints only `the scratch buffer was misused: {faults} {unread}`, braces and all, with
   a line in the package. So does a program from `stet build`. `stet doc TESTS.Optimized` gives this
   limit, but README.md doesn't, and that mode is meant for numeric code like this package's users'.
2. **A test that ends with `check` shows raw records, or nothing.** Fill 100,000 cells of a
   `Watched.new`, catch one stray write, and call `check()`: the test says only `a call failed here`.
   So does an uncaught fault at a depth of 400. A small report is shown as data and not as its text,
   at about 900 bytes a fault, on one line. README.md suggests `new` for a test with several buffers,
   though `run` showed its report even with 5 million unread writes.
3. **A deep region's path crowds out the origin.** In a run, nest 100 regions named "remainder", copy
   an unwritten cell, and get the copy. The path is given in full each time, so the 2,000 bytes end
   before the `origin:` line of this one fault. README.md says that there's room for about six.
4. **An `Unwatched` isn't always as fast as a List.** README.md's figure is for one benchmark.
   - A `copy_all` whose spans meet takes a second copy of its source. Shifting a million Ints by one
     cell took 7 times as long as a loop on a List, and with 50 million floats, the peak went from
     390 MB to 780 MB. Copying even cells to odd ones pays too, though they share no cell.
   - `get` and `load` copy all that a cell owns, even in a swap. With two cells that each held a List
     of 100,000, swapping them and reading an item 100,000 times took 3.7 seconds, and on a List
     under 1 ms.
5. **`==` on marks differs between the buffers, and isn't in README.md.** Take a mark `m`, and carve.
   `scratch.mark() == m` is then false on a `Watched`, even after a rewind to `m`, and true on an
   `Unwatched`. So code that asks this to see whether a helper carved anything takes one branch in
   its tests and the other when it ships, with no fault.
6. **As JavaScript or Wasm, a deep fault can run out of stack.** At a depth of 10,000, though not
   3,000, `expect scratch.get(view, 0) fails Fault { … }` stops with `Depth` on both, and so does `==`
   on reports as JavaScript, where README.md says 2 to 3 million. Two of the package's own tests, both
   200,000 deep, stop with `Depth` there. Catching such a fault and printing it works.
