# Notes

## Open questions about the spec
None.

## Rules that must always hold
1. Correct code is never refused, and reads exactly the values that it would get from a plain array,
   so it reads the same on both kinds of buffer. It compares one buffer's marks alike on both too.
2. I can copy a cell that's unwritten or stale, but using it, or any copy of it, is always reported
   with the cell and the named buffer that it first came from, however many buffers it has been in.
3. Once a region is reset or released, no earlier view of it, or of any region that was inside it,
   ever works again, even after a rewind has forgotten the region.
4. A write never changes a cell outside its view. A cell is read or written only through views of
   the innermost region that holds it, and no value passes in or out when it's lent or given back.
   So neighbors, or a helper and its caller, never damage or use each other's values by mistake.
5. A view or a mark never reads or changes anything in a watched buffer whose name differs from that
   of the buffer that made it.
6. After a rewind, no region that was carved since the mark holds a cell, and older regions keep
   every value that they hadn't lent.
7. The report has every fault, even one that my code caught. It lists every write that was never
   read, and none that was.
8. A test that ends on up to three buffers shows the count and the first fault of each that has one.
   However deep its regions are, any test shows its first fault's origin, if no name has over 20
   bytes.
9. Code on an `Unwatched` doesn't pay for the checks, even if it cuts a view for every row. There, a
   copy between views with the same stride needs no extra memory, and is about as fast as my own loop.
10. On a `Watched`, an access takes no longer at greater depth, resetting a region with none inside
    takes constant time, and a rewind takes no longer for there being many older regions.
11. A loop whose frames each take a mark, make all their carves after it and rewind to it, and add
    nothing to the report, takes no more memory for running longer.

## Other rules
Views and regions
- Generations start at 1. Carving the same cells again makes a new region, even with the same name.
- A cell is stale, and not unwritten, if anything was ever written to it, even a copy of garbage.
- A value that was loaded or copied before its region was reset, or its cell was lent, stays good.
  So does one from a region that a rewind has forgotten.
- An empty slice may start just past the end. No view has over 2^56 indexes.
- If a view of at most one cell has a stride or a start that's too large for an Int, it gets the
  nearest Int. That only affects which cell a stray index is said to lead to, and where an empty
  inner region starts.
- On a `Watched`, or an importer's own `Scratch` that doesn't replace it, `copy_all` loads and stores
  a cell at a time. But if the spans of its views meet, from the lowest cell of each to the highest,
  it loads every cell before it stores any.

Inner regions and marks
- An inner carve needs a stride of 1 even in a view of one cell or none.
- An empty inner region holds no cell, so it may start among cells that are lent. It's still inside
  the region that it was carved from, and ends with it. If it's carved in an empty view that starts
  outside that region, it starts at the region's nearest end.
- An inner region that was already released keeps that call as its release, whatever then happens to
  the regions around it, until a rewind forgets it.
- A region that was carved before a mark is an older one, even if it was reset since.
- A watched buffer takes a mark from another with the same name, or with none, for its own mark from
  after as many carves.

Reports
- A report names a writer by the step that the code last named, which is "start" at first, and by
  the number of the call. Every carve, inner carve, reset, release, get, set, load, store and use is
  counted.
- A refused read doesn't count as a read.
- A copy of an unwritten or stale cell is never listed as an unread write.
- An unread write is listed with the first thing that made it stale. So one that an inner carve
  discarded stays that way after a reset, and one that a reset discarded stays that way after a loan.
- In a report's text, unread writes share a line if they have the same step and fate, and their
  regions have the same start and the same path as it's shown, whatever their generations.
- A fault for another buffer's view names that buffer even if the one that refused it has that name.
- A panic's faults end with `…` once they pass 2,000 bytes, even in a development build, which would
  show more. A report's own text is never cut.

An `Unwatched`
- Its inner carve takes any view, and treats the stride as 1. Its rewind takes any mark.
- The view that its reset returns has no name, whoever made the old one.
