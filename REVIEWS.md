# Reviews

## 2027-01-09, at 7e77248 (marks and rewinds)
**I found no bug.**

### What I tried
All of it was from a separate project that imports the package.
- 20,000 random runs of 200 steps, against a model of my own in Python, on a named and an unnamed
  buffer of Text. They mixed carves, inner carves, strided views, resets, releases, marks, rewinds,
  accesses, fills and overlapping copies, with odd names and numbers at the ends of Int. Every value,
  the whole text of 1.8 million faults, and every unread write agreed.
- README.md's example, with and without its bug, and a release of it. Buffers of `Int?`, Bool, u8,
  F64 and records, and one of no cells. The text for every set of unread cells in a region of 12.
- The ticket's 5 million frames, built and inside a test. Then with a million older regions that were
  inner, released or nested, and with a helper that fails in each frame and copies garbage. None took
  over 5 seconds, and the frames with that helper took no more memory than 1,000 of them.
- A rewind of a nest 6 million deep, and resets and rewinds of a million regions side by side.
- The benchmark before and after marks were added: the same answers, and about the same times.

### For the owner to decide
These could hurt a user, but each is documented or could fairly be wanted. The worst is first.
1. **A loop that rewinds each frame still fills the memory if it carves before its mark.** On 8
   cells, each frame carves a (4, 4), takes a mark, lends 2 of a's cells, rewinds, and releases `a`.
   The report gets nothing, but 5 million frames took 1.4 GB. README.md warns of this, while the
   ticket and rule 14 in NOTES.md make no exception for it. Should the rule or the buffer change?
2. **`Watched.run` shows no report if the code panics after a fault that it caught.** With
   `n = scratch.get(view, 0) catch _ { 0 }` on an unwritten cell and then `10 / n`, the test shows only
   `DivZero`. Likewise, if a run of "back" is inside one of "front" and both have faults, only back's
   are shown. The test does fail, but the first mistake is hidden, and README.md says that `run`
   "panics with the report if there was a fault".
3. **A mark from the wrong unnamed buffer releases regions with no fault.** Take a mark of a new
   buffer, carve `work` in a second one, and rewind the second to that mark: `work` is gone. An
   `Unwatched`'s mark does the same. The ticket and NOTES.md allow it, but having no name is the default.
   A mixed-up view can mislead too: an unnamed buffer that has never rewound said that a view from one
   that has `goes through a view whose region was forgotten by a rewind`.
4. **A frame costs as much as the cells that it carves, however few it uses.** Lending a million
   cells, setting and getting one, and rewinding took 5.7 ms a frame, so 100,000 frames would take
   nearly 10 minutes. Lending all but one cell at each level of a nest took 4.8 seconds for 50,000
   cells. README.md gives this cost for a rewind, but not for a carve or a release.
5. **A report's text is slow for deep regions.** A million unread writes at a depth of 1,000 took
   9 seconds to give 6 KB. README.md gives the rate.
