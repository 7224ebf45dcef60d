# Notes

## Open questions about the spec
- **Is a write that was never read a mistake?** Correct code often zero-fills more than it needs, so
  such a write is listed in the report, but doesn't fail a check.
- **Does a copy count as a read?** Here it does. If a value is written, copied and then never used,
  the report lists the copy, which is where the value was lost, and not the first write.
- **Does the code go on after a bad access?** Here the call fails and changes no cell. The buffer
  also keeps the fault, in case the code under test catches the failure.

## Rules that must always hold
1. Correct code is never refused, and reads exactly the values that it would get from a plain array.
2. I can copy a cell that's unwritten or stale, but using it, or any copy of it, is always reported
   with the cell that it first came from.
3. A view from before its region was reset or released never works again.
4. A write never changes a cell outside its view, so it can't damage a neighboring region.
5. The report has every fault, even one that my code caught.
6. The report lists every write that was never read, and none that was.
