# Notes

## Open questions about the spec
None.

## Rules that must always hold
1. Correct code is never refused, and reads exactly the values that it would get from a plain array,
   so it reads the same on both kinds of buffer. It compares one buffer's marks alike on both too.
2. I can copy a cell that's unwritten or stale, but using it, or any copy of it, is always reported
   with the cell and the named buffer that it first came from, however many buffers it has been in.
3. A view from before its region was reset or released never works again, even after a rewind
   has forgotten the region.
4. A write never changes a cell outside its view, so it can't damage a neighboring region.
5. The report has every fault, even one that my code caught.
6. The report lists every write that was never read, and none that was.
7. Code on an `Unwatched` doesn't pay for the checks, even if it cuts a view for every row.
8. A view or a mark never reads or changes anything in a watched buffer whose name differs from that
   of the buffer that made it.
9. A cell is read or written only through views of the innermost region that holds it, and no value
   passes in or out when it's lent or given back. So a helper and its caller never damage or use
   each other's values by mistake.
10. Once a region is reset or released, no view of any region that was inside it ever works again.
11. Code that makes no inner carve gets the answers and reports that it would if there were none.
12. On a `Watched`, an access takes no longer at greater depth, and resetting a region with none
    inside takes constant time.
13. After a rewind, no region that was carved since the mark holds a cell, and older regions keep
    every value that they hadn't lent.
14. A loop whose frames each take a mark, make all their carves after it and rewind to it, and add
    nothing to the report, takes no more memory for running longer. A rewind takes no longer for
    there being many older regions.
15. Code that never rewinds gets the answers and reports that it would if there were no marks.
16. A test that ends on up to three buffers shows the count and the first fault of each that has one.
17. However deep its regions are, a test shows its first fault's origin, if no name has over 20 bytes.
18. On an `Unwatched`, a copy between views with the same stride needs no extra memory, and is about
    as fast as my own loop.

## Other rules
- A report names a writer by the step that the code last named, which is "start" at first, and by
  the number of the call. Every carve, inner carve, reset, release, rewind, get, set, load, store
  and use is counted. Taking a mark isn't.
- Generations start at 1. Carving the same cells again makes a new region, even with the same name.
- A value that was loaded or copied before its region was reset, or its cell was lent, stays good.
  So does one from a region that a rewind has forgotten.
- A rewind undoes no reset or release. A region that was carved before the mark is an older one,
  even if it was reset since.
- A mark stands for the number of regions that its buffer had ever carved. So a watched buffer takes
  a namesake's mark for its own of that number. An `Unwatched` counts its carves too, and is a
  namesake of any unnamed `Watched`.
- A cell is stale, and not unwritten, if anything was ever written to it, even a copy of garbage.
- An origin lists the latest 8 copies of its value, and counts the earlier ones.
- A copy of an unwritten or stale cell is never listed as an unread write.
- In a report's text, unread writes share a line if they have the same step and fate, and their
  regions have the same start and the same path as it's shown, whatever their generations.
- A panic's faults end with `…` once they pass 2,000 bytes, even in a development build, which would
  show more. A report's own text is never cut.
- An unread write is listed with the first thing that made it stale. So one that an inner carve
  discarded stays that way after a reset, and one that a reset discarded stays that way after a loan.
- An inner region that was already released keeps that call as its release, whatever then happens to
  the regions around it, until a rewind forgets it.
- An inner carve needs a stride of 1 even in a view of one cell or none.
- An empty inner region holds no cell, so it may start among cells that are lent. It's still inside
  the region that it was carved from, and ends with it. If it's carved in an empty view that starts
  outside that region, it starts at the region's nearest end.
- A refused read doesn't count as a read. A `load` does, even if it's dropped. So if a value is
  written, copied and never used, the report lists the copy, and not the first write.
- A call on a whole view that has nothing to read or write checks nothing, so it takes any view.
- A view that doesn't fit fails at once with `BadView`, on both buffers, and isn't in the report.
- A call on a whole view stops at its first fault. The writes that it had made stay, and the reads
  count.
- On a `Watched`, `copy_all` loads and stores a cell at a time. But if the spans of its views meet,
  from the lowest cell of each to the highest, it loads every cell before it stores any.
- An empty slice may start just past the end, and an empty strided view anywhere. No view has over
  2^56 indexes.
- If a view of at most one cell has a stride or a start that's too large for an Int, it gets the
  nearest Int. That only affects which cell a stray index is said to lead to, and where an empty
  inner region starts.
- A fault for another buffer's view names that buffer whenever it has a name, even if the buffer
  that refused it has the same one.
- The view that a reset returns is from the buffer that did the reset, so on an `Unwatched` it has
  no name, whoever made the old one.
- An `Unwatched` checks only that it stays inside its array, and panics if it doesn't. So its
  inner carve takes any view, and treats the stride as 1, and its rewind takes any mark.
- An `Unwatched` knows a region only by its cells, so `==` doesn't tell apart two that have the same.
