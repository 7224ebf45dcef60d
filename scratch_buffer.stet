// A scratch buffer for tests, which knows which of its cells hold meaningful values.

pub module

import ./faults
import ./marks
import ./reports
import ./unwatched
import ./views
import ./watched

pub type Meaning<T> = watched.Meaning<T>

pub type Watched<T: Copy + Owned> = watched.Watched<T>
pub type Held<T: Copy + Owned> = watched.Held<T>
pub type Unwatched<T: Copy + Owned> = unwatched.Unwatched<T>

pub type View = views.View
pub type BadView = views.BadView
pub type Mark = marks.Mark

pub type Access = faults.Access
pub type Action = faults.Action
pub type Call = faults.Call
pub type CellRecord = faults.CellRecord
pub type Fault = faults.Fault
pub type Origin = faults.Origin
pub type OuterRegion = faults.OuterRegion
pub type Problem = faults.Problem
pub type Region = faults.Region
pub type Stamp = faults.Stamp

pub type Fate = reports.Fate
pub type Report = reports.Report
pub type UnreadWrite = reports.UnreadWrite

// What both buffers can do. Code that's written against this runs on a Watched in its tests, and on
// an Unwatched, where no call fails, everywhere else. Watched's methods describe each call.
pub trait Scratch<T: Copy + Owned> {
  type Held: Copy + Owned
  type Failure
  size(self) -> Size
  step(edit self, name: Str)
  carve(edit self, name: Str, start: Int, size: Int) -> View fails Self.Failure
  carve_inner(edit self, view: View, name: Str, first: Int, size: Int) -> View fails Self.Failure
  reset(edit self, view: View) -> View fails Self.Failure
  release(edit self, view: View) fails Self.Failure
  mark(self) -> Mark
  rewind(edit self, mark: Mark) fails Self.Failure
  get(edit self, view: View, index: Int) -> T fails Self.Failure
  set(edit self, view: View, index: Int, take value: T) fails Self.Failure
  load(edit self, view: View, index: Int) -> Self.Held fails Self.Failure
  store(edit self, view: View, index: Int, take held: Self.Held) fails Self.Failure
  use(edit self, take held: Self.Held) -> T fails Self.Failure

  // Copies all of `from` to the start of `to`, including any cells that are unwritten or stale. The
  // views may overlap. If `to` is too short, the first extra cell is a stray write.
  copy_all(edit self, from: View, to: View) fails Self.Failure { @copy_in_order(from, to) }
}

// Each call below is a loop of the calls above, so a fault stops it partway.

pub fn Scratch.fill(edit self, view: View, value: T) fails Self.Failure {
  for index in 0..view.size { @set(view, index, value) }
}

// Writes the values from index 0 on. If there are too many, the first extra one is a stray write.
pub fn Scratch.set_all(edit self, view: View, values: [T]) fails Self.Failure {
  for index, value in values { @set(view, index, value) }
}

pub fn Scratch.get_all(edit self, view: View) -> List<T> fails Self.Failure {
  List.filled_by(view.size, index => @get(view, index))
}

// A `copy_all` that goes from index 0 on. Where the views may overlap, it loads every cell first.
internal fn Scratch.copy_in_order(edit self, from: View, to: View) fails Self.Failure {
  if from.may_overlap(to) {
    loaded = List.filled_by(from.size, index => @load(from, index))
    for index, held in take loaded { @store(to, index, held) }
  } else {
    for index in 0..from.size { @store(to, index, @load(from, index)) }
  }
}

// Ends a test on any number of watched buffers, given their reports. If any has a fault, it panics
// with the positions of those that do, and what `Watched.run` would show of each.
pub fn panic_on_faults(all: [Report]) {
  claim every report in all { report.faults.is_empty() }

  watched.end_test(all)
}
