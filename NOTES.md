# Notes

## Open questions about the spec
- **Is a write that was never read a mistake?** Correct code often zero-fills more than it needs, so
  such a write is listed in the report, but doesn't fail a check. Each is kept, at up to 200 bytes,
  so a long run of correct code can fill the memory. The alternative is to count them past a limit.
- **Does a copy count as a read?** Here it does. If a value is written, copied and then never used,
  the report lists the copy, which is where the value was lost, and not the first write. But a `load`
  that's never stored or used, as in half a swap, leaves nothing in the report. The alternative is
  to count a load as a read only once it's stored or used.
- **Does the code go on after a bad access?** Here the call fails and changes no cell. The buffer
  also keeps the fault, in case the code under test catches the failure.
- **Should a view be tied to one buffer?** A buffer has no identity without the Random port, which
  every importer would have to grant. So two buffers that are carved alike accept each other's
  views, whatever the regions' names, and each checks them against its own cells. That misses a
  mix-up of a front and a back buffer, even with a view that has ended in its own buffer.
- **Should `Watched.run` notice that its buffer was replaced?** It checks the one that's there at
  the end, so the faults in one that was swapped out are missed. Refusing that would also refuse
  code that swaps two buffers, in a test that checks both.
- **Should a call on a whole view refuse an old view if it has nothing to read or write?** Here it
  checks nothing, since no cell is touched, so a test with only empty input misses the old view.
- **Should a view that doesn't fit be in the report?** Here it fails at once with `BadView`, on both
  buffers, since no buffer is involved. So if the code catches that, the report has nothing.

## Rules that must always hold
1. Correct code is never refused, and reads exactly the values that it would get from a plain array.
2. I can copy a cell that's unwritten or stale, but using it, or any copy of it, is always reported
   with the cell that it first came from.
3. A view from before its region was reset or released never works again.
4. A write never changes a cell outside its view, so it can't damage a neighboring region.
5. The report has every fault, even one that my code caught.
6. The report lists every write that was never read, and none that was.

## Other rules
- A report names a writer by the step that the code last named, which is "start" at first, and by
  the number of the call. Every carve, reset, release, get, set, load, store and use is counted.
- Generations start at 1. Carving the same cells again makes a new region, even with the same name.
- A value that was loaded or copied before its region was reset stays good.
- A cell is stale, and not unwritten, if anything was ever written to it, even a copy of garbage.
- An origin lists the latest 8 copies of its value, and counts the earlier ones.
- A copy of an unwritten or stale cell is never listed as an unread write.
- In a report's text, unread writes share a line if they have the same step and fate, and their
  regions have the same name and start, whatever their generations.
- A refused read doesn't count as a read.
- A call on a whole view stops at its first fault. The writes that it had made stay, and the reads
  count.
- `copy_all` loads and stores a cell at a time. But if the spans of its views meet, from the lowest
  cell of each to the highest, it loads every cell before it stores any.
- An empty slice may start just past the end, and an empty strided view anywhere. No view has over
  2^56 indexes.
- If a view of at most one cell has a stride or a start that's too large for an Int, it gets the
  nearest Int. That only affects which cell a stray index is said to lead to.
- An `Unwatched` checks only that it stays inside its array, and panics if it doesn't.
