// A scratch buffer for tests, which knows which of its cells hold meaningful values.

pub module

import ./faults
import ./reports
import ./views
import ./watched

pub type Watched<T: Copy + Owned> = watched.Watched<T>
pub type Held<T: Copy + Owned> = watched.Held<T>

pub type View = views.View
pub type BadView = views.BadView

pub type Access = faults.Access
pub type Action = faults.Action
pub type Call = faults.Call
pub type CellRecord = faults.CellRecord
pub type Fault = faults.Fault
pub type Origin = faults.Origin
pub type Problem = faults.Problem
pub type Region = faults.Region
pub type Stamp = faults.Stamp

pub type Fate = reports.Fate
pub type Report = reports.Report
pub type UnreadWrite = reports.UnreadWrite

// Runs a test's code with a new buffer. If there's any fault, caught or not, it panics with the
// whole report, because a test shows a panic's values in full but cuts a failure short. Otherwise
// it passes on the code's own failure, or returns the report, which may have unread writes.
pub fn watch<T: Copy + Owned, E>(size: Size, run: fn(edit Watched<T>) fails E) -> ignorable Report
    fails E {
  var scratch = Watched<T>.new(size)
  run(edit scratch) catch problem {
    panic_on_fault(scratch)
    fail problem
  }

  panic_on_fault(scratch)
  scratch.report()
}

fn panic_on_fault<T: Copy + Owned>(scratch: Watched<T>) {
  scratch.check() catch report { panic("the scratch buffer was misused: {report}") }
}
