# scratch_buffer
This package finds bugs in code that carves one reusable array into regions, where ordinary bounds checks miss most mistakes. It catches a read of a cell that's unwritten or stale, a view that's used after its region was reset, and an access that strays into a neighboring region. Its report shows the bad access, where the value came from, and any writes that were never read.

You write your code once, against the trait `Scratch`. Your tests run it on a `Watched` buffer, which checks every call. Your program runs it on an `Unwatched` one, which is a plain array.

## Testing your code
In your project, run `stet add PATH/TO/THIS/FOLDER local/scratch_buffer`, and save this as main.stet:

```stet
import local/scratch_buffer { Scratch, Unwatched, Watched }

fn sum_of_evens<S: Scratch<Int>>(edit scratch: S, samples: [Int]) -> Int {
  input = scratch.carve("input", 0, 8)  // Cells 0 to 7.
  evens = scratch.carve("evens", 8, 4)

  scratch.step("gather")  // Reports use this name.
  scratch.set_all(input, samples)
  scratch.copy_all(input.strided(0, 2, 4), evens)  // Unwritten cells may be copied.

  scratch.step("add up")
  total = scratch.get_all(evens.slice(0, samples.size.ceil_div(2))).sum()
  scratch.release(input)
  scratch.release(evens)
  total
}

fn main() {
  var scratch = Unwatched<Int>.new(12, 0)
  Console.print("{sum_of_evens(edit scratch, [1, 2, 3])}")
}

test "it only uses what it wrote" {
  expect Watched<Int>.run(12, (edit scratch) => sum_of_evens(edit scratch, [1, 2, 3])) == 4
}
```

`stet run main.stet` prints 4, and `stet test main.stet` passes.

Now add a bug, by changing the sum to `total = scratch.get_all(evens).sum()`. That reads two cells too many. The program still prints 4, by luck, but the test stops with this report:

```
  logged  faults = 1 fault
call 16 in step "add up": get at index 2 of a view of size 4 needs a value that was never written
  region: evens (generation 1, 4 cells from 8), since call 2 in step "start"
  cell 10 belongs to evens (generation 1, 4 cells from 8)
  its last write: store evens[2] (cell 10, generation 1), call 11 in step "gather"
  origin: load input[4] (cell 4, generation 1), call 10 in step "gather"
  copied by: store evens[2] (cell 10, generation 1), call 11 in step "gather"
  logged  unread = 1 write was never read
step "gather": 1 write to input[1] (region at cell 0), still in the buffer
```

The `get` used a value that was copied from `input[4]`, which nothing had written. That 4 counts from the start of the region, while `cell 4` counts from the start of the buffer. demo/main.stet is a whole program, whose bug is a stale value.

## What you can rely on
These things are proved of a `Watched` that holds Ints, for calls on single cells, regions and marks:
- Correct code is never refused, and reads the same values on an `Unwatched` as on a `Watched` with no name.
- You may copy a cell that's unwritten or stale, but using the copy is always a fault, which names the read where it began.
- A view from before its region was reset or released never works again in its buffer.
- A write changes only the cell at its index, and never one that's outside its view.
- The report has every fault, even one that your code caught, and every write of a value that was never read.

The report's text, what a failing test shows, and the values that `copy_all` leaves are only tested, and no speed or use of memory is proved. "What's proved" and "What's only tested" give each rule with its conditions. The rest of this page is fine print, to look up when you need it.

## Calls
A *region* is a run of cells that you've carved, and a *view* is all of one or an evenly spaced part of one. A value is *stale* if it was left in its cell by an earlier region, or before a reset. A *fault* is a call that a `Watched` refused.

| On either buffer | |
|-|-|
| `carve(name, start, size)` | Makes a region, which can't overlap another, and returns a view of it. |
| `carve_inner(view, name, first, size)` | Lends `size` cells of the view, from index `first` on, to a new region inside the view's own, and returns a view of it. |
| `reset(view)` | Begins a new generation of the view's whole region, and returns a new view of all of it. Older views stop working, the values become stale, and every region inside it is released. |
| `release(view)` | Ends the view's whole region and every region inside it, so that its cells can be carved again. |
| `mark()`, `rewind(mark)` | Returns a `Mark` of this moment, or releases every region that was carved since one. |
| `get(view, index)`, `set(view, index, value)` | Uses a value, or writes one. |
| `load(view, index)`, `store(view, index, held)`, `use(held)` | Copies a cell without using it, as in a swap. Only `use` gives the value of what was loaded. |
| `fill(view, value)`, `set_all(view, values)`, `get_all(view)`, `copy_all(from, to)` | Does the same for whole views, which may overlap in a copy. Import `Scratch` to call these. |
| `step(name)` | Names the work that the next calls do. |

Two `Unwatched` buffers are equal when their cells are, whatever they have carved. One can't be a key of a Map or a Set, but its `cells` can.

| On a view | |
|-|-|
| `slice(first, count)`, `strided(first, stride, count)` | Returns a part of the view, or fails with `BadView` if that doesn't fit. A stride may be negative or 0, and a strided view of no cells always fits. |
| `==` | Two views are equal when they have the same buffer name, region, generation, start, stride and size. An `Unwatched` knows a region only by its cells, so there, carving them again gives an equal view. Faults and reports can be compared too, within the limits under "Depth". |

| Only in tests | |
|-|-|
| `Watched<T>.run(size, code)`, `Watched<T>.run(size, name: "front", code)` | Runs the code on a new watched buffer, and returns its result, or panics with the report if there was a fault (but see "When there's no report"). Put `expect` around it, since one inside would end the test before the report is shown. If the code swaps the buffer for another, only the one that's left there is checked. |
| `Watched<T>.new(size)`, `Watched<T>.new(size, name: "front")` | Makes a watched buffer, for a test that needs several or expects a fault. |
| `report()`, `check()` | Returns the `faults` and the `unread` writes, or fails with them if there was a fault. |
| `panic_on_faults(reports)` | Ends a test on buffers from `new`, whatever their cells' types, as below. |
| `inspect(cell)` | Returns a cell's owner, generation and last write. |

A bad call fails with a `Fault`, and changes no cell, though a call on a whole view keeps what it did before the bad index. The buffer keeps the fault too, so catching it hides nothing. A write that's never read is listed, but isn't a fault. To forbid those, expect `scratch.report().unread.is_empty()`.

## Ending a test
`Watched.run` ends a test on one buffer. If you make your own with `Watched.new`, pass each one's report to `panic_on_faults`. Don't let a `Fault` or `check()` end the test, since a test shows a failure as raw records, or not at all. Don't put one run inside another either, since a fault in the inner one hides the outer one's.

```stet
import local/scratch_buffer { Watched, panic_on_faults }

fn draw(edit front: Watched<Int>, edit back: Watched<Text>) -> Text {
  counts = front.carve("counts", 0, 4)
  labels = back.carve("labels", 0, 4)
  front.set(counts, 0, 7)
  back.set(labels, 0, "dots")
  "{front.get(counts, 0)} {back.get(labels, 0)}"
}

test "drawing only uses what it wrote" {
  var front = Watched<Int>.new(8, name: "front"), back = Watched<Text>.new(8, name: "back")
  picture = draw(edit front, edit back) catch problem {
    // The problem may be a fault, or may have been caused by one.
    panic_on_faults([front.report(), back.report()])
    fail problem
  }

  panic_on_faults([front.report(), back.report()])  // The code may have caught a fault.
  expect picture == "7 dots"
}
```

Put each `expect` last, as here. If there was a fault, the test shows `misused`, which has the positions in the list of the reports with a fault, counting from 0. Then it shows the faults of each, and then their unread writes, as a run would. With up to three such buffers, each gets 2,000 bytes for each part. Any more share the third's.

## When a report is cut short
A test shows only the first 2,000 bytes of a report's faults, and as much of its unread writes. That's room for about six faults, or fewer that have long paths or trails of copies. The first fault's origin always fits if no name has over 20 bytes, however deep its regions are. A test marks a cut with `…`, and the counts are always of everything. To see the rest, use `Watched.new`, and look through `scratch.report()` or print it from a program, as the demo does. If several tests fail, only the first one's report is shown, unless you run `stet test -v`.

## When there's no report
**If your code panics, the test shows only that panic,** even if a fault came first. A panic can't be caught, so neither `Watched.run` nor `panic_on_faults` gets to report. This shows only `DivZero`:

```stet
count = scratch.get(row, 0) catch _ { 0 }  // The first mistake: the cell was never written.
10 / count
```

To see the first mistake, make one of these changes, and run the test again:
- Remove the `catch`, so that the fault ends the code.
- If you don't know which `catch` it was, `fail` with any failure of your own just before the line that panics. The report then has every fault so far.

There's no report under `stet test --optimized` or in a program from `stet build` either, since those don't show a panic's values. Run the test again without that flag.

## Inner regions
A helper that's handed one workspace can split it into regions of its own. With slices, an overlap or a leftover value would go unseen.

```stet
left = scratch.carve_inner(work, "left", 0, half)
right = scratch.carve_inner(work, "right", half, work.size - half)
// …
scratch.release(left)
scratch.release(right)
```

An inner region does all that a region does, and may hold others to any depth. bench/merge_sort.stet is a whole example.

- A cell's owner is the innermost region that holds it. Outer views stay live and reach their other cells, but an access to a lent one `strays into another region`.
- No value passes in or out. What the cells held is stale once they're lent, and again once they're given back. An unread write that's lost by lending is listed as `discarded by an inner carve`, and its fate is `:lent`.
- A release gives the cells back to the region that they were carved from. If an outer region is reset or released, the inner views are refused as released by that call.
- A report's text names an inner region by its path, as in `work/left[2]`, where the 2 counts from the start of `left`. In the data, its `name` is "left", and `outer_names()` returns `["work"]`, outermost first.
- In text, a path of over 10 names gives its first, how many are left out, and its last 8, as in `a/(2 more)/d/e/f/g/h/i/j/k`. A buffer's name goes in front, and isn't counted. The data keeps every name.

A `Watched` refuses an inner carve for the first of these that applies:
1. The view has ended, or is from another buffer.
2. Its stride isn't 1 (`:strided_view`).
3. The indexes don't fit as a slice's must (`:outside_view`).
4. A cell is already lent (`:neighbor`). The fault has the lowest such cell, and its owner.

## Marks
A rewind cleans up after a helper that failed partway, and keeps a long run from filling the memory.

```stet
for frame in 0..frames {
  mark = scratch.mark()
  draw(edit scratch, work, frame) catch GaveUp {} { skipped += 1 }
  scratch.rewind(mark)  // Releases whatever `draw` left carved.
}
```

- Taking a mark changes nothing, and doesn't count as a call. A mark is good for any number of rewinds, in any order with other marks.
- On both kinds of buffer, two marks of one buffer are equal exactly when it carved no region between them, inner or not. A rewind doesn't undo that. Marks of two buffers are equal if the buffers have the same name, or none, and had made as many carves.
- A rewind is one call. It releases the regions that were carved since the mark, inner ones included, and their cells, values and unread writes fare as on any release. Older regions get back the cells that they lent since, and are otherwise untouched, so no reset or release is undone.
- A `Watched` then forgets those regions, even the ones that were already released. Only its report and its cells' values and last writes still name them. Their views never work again: the fault is `:forgotten`, says `goes through a view whose region was forgotten by a rewind`, and has no `region`.
- Take the mark before a frame's first carve. A region from before the mark is remembered, even once it's released.

## Several buffers
Use a view with the buffer that made it. To have that checked, give each watched buffer its own name. It then refuses every read, write, inner carve, reset and release through a view from a buffer with a different name, and the fault says `the view is from buffer front` if that one is named. It refuses such a buffer's marks too (`:foreign_mark`), with `rewind was given a mark from another buffer`. Having no name differs from having one. An empty name is no name, and an `Unwatched` has none.

Values may be loaded from one buffer, and stored or used in another. A report's text writes a named buffer's region as `front/grid`, so an origin says which buffer it's in. In the report's data, the region's `name` is "grid", and its `buffer_name` is "front". A view and a mark have a `buffer_name` too.

**Buffers with the same name, or with none, aren't told apart.** If their regions were carved in the same order and places, and rewound alike, each takes the other's views for its own, whatever the regions' names, and even if the first buffer has reset them. Each always takes the other's marks.

## What's proved
These limits apply to all the rules below:
- They're proved for buffers of Int. The code is the same for other types, and a few tests use Text.
- They're about a `Watched`, unless they name an `Unwatched`, which catches none of these mistakes.
- They're about calls on single cells, regions and marks. For `fill`, `set_all`, `get_all` and `copy_all`, only the rules under "Whole views" are proved.
- They're about a report's data. Its text, and `Watched.run`, are only tested.
- A buffer may take a view or a mark for its own if it's from one with the same name, or if neither has a name.

A view is *live* until its region is next reset or released, and then it has *ended*. A release may come from a rewind, or from resetting or releasing an outer region. The claims on each call are in watched.stet and views.stet, and those on several calls are in proved.stet, under the same headings as here.

**Correct code**
- A carve of free cells is never refused. A cell is free until it's carved, and again once its outermost region is released.
- A slice or a strided view that fits is never refused.
- An access inside a live view is refused only if the cell is lent to an inner region, or if it uses a value that's unwritten or stale.
- An inner carve succeeds exactly when none of its four refusals applies, and its view has the cells that were asked for. Once it's released, the region that it was carved from has them again.
- Give an `Unwatched` the calls that a `Watched` allowed, and it reads the same values, without a panic, until its count of carves overflows an Int.
- In such a run, on both buffers, two marks are equal exactly when no carve succeeded between them. This rule and the last are proved for a `Watched` with no name.
- A reset doesn't panic on either buffer, however many came before, until a count overflows an Int.

**Mistakes**
- Using a cell that's unwritten or stale is a fault, which says which of the two it was. So is using a copy of one, however many loads and stores later.
- That fault names the read that found the cell, with its call, step and buffer, however many buffers the copy has passed through. It also has any write that was left in the cell, the number of copies and the latest eight.
- A reset or a release ends the views of its region, and of every region inside it at any depth. It ends no other view, and changes no cell outside the region.
- A view that has ended never works again in its buffer, even once a rewind has forgotten its region.
- A cell is read or written only through views of the innermost region that holds it. A value that's read was written through that same region, in its current generation. Cells hold no usable value just after they're lent or given back.
- A view has the name of the buffer that carved or reset it, and so does any view that's cut from it. A buffer with a different name refuses every call through it, as a view from another buffer, and changes no cell, region or unread write.
- A view's cells are all in the view that it was cut from, regions only overlap if one is inside the other, and a write changes only the cell at its index.

**Rewinds**
- A rewind is refused exactly when the mark is from a buffer with a different name, and then changes no cell, region or unread write.
- After a rewind, no region that was carved since the mark holds a cell or is remembered, and their views never work again. The cells that they held have no usable value, and the unread writes that were still there are discarded.
- Every other cell keeps its owner and its value, and older regions' live views stay live.
- Say that a frame takes a mark, then carves, writes to and releases regions of its own, and rewinds. Every cell is then back with the owner that it had, and the buffer remembers as many regions as it did before. That its memory doesn't grow is only tested.

**Reports**
- Every call that a buffer refuses adds its fault to the report, with the call's number and step. No fault is ever changed or removed, and `check` fails with the report exactly when there is one. A `BadView` isn't a fault, so one that your code catches isn't reported.
- `panic_on_faults` panics exactly when one of its reports has a fault. What it shows is only tested.
- The report lists each write of a value that was never read, once and in order, and none that was read. A `load` counts as a read, even if nothing uses it.
- It says what became of each: it's still there, a reset or a release discarded it, an inner carve discarded it, or a call that it names overwrote it.
- A cell's last write, as `inspect` gives it, is the latest `set` or `store` that reached the cell.

**Whole views**
- `fill`, `set_all` and `copy_all` are refused exactly when they would go through a view that the buffer refuses, past its end, or to a cell that's lent. So a copy is never refused for what its cells hold, even where its views overlap. With nothing to write, they accept any view.
- They change no cell outside the view that they write to.
- `fill` leaves its value in every cell, and `set_all` leaves each value at its index, unless the stride is 0. That `copy_all` copies the right values, and keeps unwritten or stale ones unusable, is only tested.
- `get_all` returns the view's values, and is refused exactly when a `get` of one of them would be.

## What's only tested
A slow model (tests/model.tests) is given generated runs over one or three buffers, short runs of inner carves, resets, releases, marks and rewinds, and copies between any two small views. The buffer has to agree with it on:
- which value or origin `copy_all` leaves in each cell;
- the order in which a call on a whole view works, which writes it leaves unread, and what it leaves if it's refused partway;
- a fault's other details: which kind of stray, old view or refused mark it was, which call released its region, which refusal an inner carve gets, the call's arguments, and the region and cell that it names;
- how marks compare on a buffer with a name, and between buffers;
- the names of regions and of those around them, and the owner that `inspect` gives.

The rest is tested by examples.

| What's tested | Where |
|-|-|
| A report's text, with the buffers' names and the regions' paths in it | tests/wording.tests, tests/names.tests, tests/inner.tests |
| `Watched.run`, the name that it gives its buffer, and what a test shows of it | tests/run.tests, tests/names.tests, test/run_output.sh |
| What a test shows of `panic_on_faults` | test/ending_output.sh |
| That it shows what runs would, on each mix of up to three buffers with no fault, one or 400 | test/ending_matches_runs.sh |
| That a test shows the first origin at depths of up to 200,000 | test/deep_output.sh, slow/deep_writes.sh |
| What a buffer does with a view or a mark from another that has the same name or none | tests/names.tests, tests/rewind.tests |
| `==`, also from an importer, and `copy_all` on an importer's own `Scratch` | tests/both.tests, tests/marks.tests, test/importer.sh |
| An `Unwatched`'s `size`, its calls on whole views, and its panic at leaving the array | tests/both.tests, tests/whole_views.tests |
| That its copy with one stride takes no extra memory | tests/whole_views.tests, test/shift_memory.sh |
| The costs of depth and of a reset, by tests that would run out of time | tests/inner.tests |
| That a sort of 65,536 items takes under 10 seconds | test/sort_time.sh |
| That 5 million frames that rewind take under 10 seconds, with or without 100,000 older regions | test/frames_time.sh |
| That such frames add nothing to a buffer's size in memory | bench/frames.tests |
| That this page's two whole examples run as shown | test/readme.sh |

## What's checked at run time
The proofs about a `Watched` cover calls that return. Apart from `run`, it's written to panic only if a count of calls, carves, generations or copies overflows an Int, or if a view has a cell outside its region, which is checked on every access. An `Unwatched` checks each index against its array, and that its count of carves fits an Int.

## Cost
### Time
| Call | On a `Watched` | On an `Unwatched` |
|-|-|-|
| An access | It takes about 20 ns on a million Ints (bench/main.stet), and no longer at greater depth. | It's as fast as a List's, on the same benchmark. |
| `get`, `load` | They copy all that the cell owns, such as a whole List, even in a swap. | They do here too. |
| `carve`, `carve_inner`, `release` | Each takes a pass over its cells, however few are used. | None visits a cell. |
| `reset` | It takes constant time if the region has none inside. Otherwise it takes a pass over the cells of each one that it releases. | It visits no cell. |
| `rewind` | It takes a step for each region that it forgets, and a pass over the cells of each one that it releases, however many older ones there are. 5 million frames that each carve two regions and rewind (bench/frames.stet) took 0.6 seconds. | It does nothing. |
| `copy_all` | It makes two accesses for each cell. | Between views with the same stride, it's about as fast as a loop on a List. Shifting 50 million Ints by one cell (bench/shift.stet) took 40 ms. |

### Memory
- **A cell** of a `Watched` takes about 70 bytes, if it holds an Int.
- **A view** takes 72 bytes, and cutting one allocates nothing. It shares its buffer's name, so it isn't `Plain`, and a List of views takes a pass to drop.
- **A report** keeps every fault and unread write, so memory grows with those. A run with 5 million unread writes took 1 GB.
- **A region** of a `Watched` is kept until a rewind forgets it. The 5 million frames above peaked at under 1 MB, as 1,000 frames did.
- **A copy** on an `Unwatched` needs no extra memory if its views have the same stride, however they overlap. Other copies take a temporary copy of all of `from` if the spans of their views meet, from the lowest cell of each to the highest, even if they share no cell. Those are copies between different strides, such as a reversal in place, those to a view that's too short, and all on a `Watched`.

### Depth
- **A report's text** takes a step for each name in the path of each unread write. 65,536 of them at a depth of 1,000 took 0.15 seconds. At a depth of 200,000, with an unread write at each level, that outlasts a test's time limit, and the test shows only the faults.
- **`==` on faults or reports** recurses through the regions around an inner one, and runs out of stack at a depth of 2 to 3 million.
- **As JavaScript or Wasm,** `expect … fails` on a fault 10,000 regions deep runs out of stack, though not at 3,000. So does `==` on such reports as JavaScript.
