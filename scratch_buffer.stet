// A scratch buffer for tests, which knows which of its cells hold meaningful values.

pub module

import ./faults
import ./marks
import ./reports
import ./unwatched
import ./views
import ./watched

pub type Meaning<T> = watched.Meaning<T>

pub type Watched<T: Copy + Owned> = watched.Watched<T>
pub type Held<T: Copy + Owned> = watched.Held<T>
pub type Unwatched<T: Copy + Owned> = unwatched.Unwatched<T>

pub type View = views.View
pub type BadView = views.BadView
pub type Mark = marks.Mark

pub type Access = faults.Access
pub type Action = faults.Action
pub type Call = faults.Call
pub type CellRecord = faults.CellRecord
pub type Fault = faults.Fault
pub type Origin = faults.Origin
pub type OuterRegion = faults.OuterRegion
pub type Problem = faults.Problem
pub type Region = faults.Region
pub type Stamp = faults.Stamp

pub type Fate = reports.Fate
pub type Report = reports.Report
pub type UnreadWrite = reports.UnreadWrite

// What both buffers can do. Code that's written against this runs on a Watched in its tests, and on
// an Unwatched, which checks none of these rules and where no call fails, everywhere else.
pub trait Scratch<T: Copy + Owned> {
  type Held: Copy + Owned
  type Failure
  size(self) -> Size

  // Names the work that the next calls are doing, so that a report can say who read or wrote a
  // cell.
  step(edit self, name: Str)

  // Makes a region of `size` cells that no other region has, and returns a view of all of it.
  carve(edit self, name: Str, start: Int, size: Int) -> View fails Self.Failure

  // Lends `size` cells of a view, from index `first` on, to a new region inside the view's own, and
  // returns a view of all of it. Their values become stale, and no outer view reaches them.
  carve_inner(edit self, view: View, name: Str, first: Int, size: Int) -> View fails Self.Failure

  // Begins a new generation of the view's whole region, and returns a view of all of it. Its older
  // views stop working, its values become stale, and every region inside it is released.
  reset(edit self, view: View) -> View fails Self.Failure

  // Ends the view's whole region and every region inside it, so that its cells can be carved again.
  // Their views stop working. An inner region's cells go back to the one that it was carved from.
  release(edit self, view: View) fails Self.Failure

  // Returns a mark of this moment, for `rewind`. It doesn't count as a call.
  mark(self) -> Mark

  // Releases every region that was carved since the mark, and is still there.
  rewind(edit self, mark: Mark) fails Self.Failure

  // Reads a value in order to use it.
  get(edit self, view: View, index: Int) -> T fails Self.Failure

  set(edit self, view: View, index: Int, take value: T) fails Self.Failure

  // Reads a cell in order to copy it, which is allowed even if it's unwritten or stale.
  load(edit self, view: View, index: Int) -> Self.Held fails Self.Failure

  // Writes what `load` returned, in this buffer or another. A meaningless value stays meaningless.
  store(edit self, view: View, index: Int, take held: Self.Held) fails Self.Failure

  // Takes the value out of what `load` returned, in order to use it.
  use(edit self, take held: Self.Held) -> T fails Self.Failure

  // Copies all of `from` to the start of `to`, including any cells that are unwritten or stale. The
  // views may overlap. If `to` is too short, the first extra cell is a stray write.
  copy_all(edit self, from: View, to: View) fails Self.Failure { @copy_in_order(from, to) }
}

// The `copy_all` of a Watched, and of an Unwatched where it has no faster way. It goes from index 0
// on, and loads every cell first if the views may overlap.
internal fn Scratch.copy_in_order(edit self, from: View, to: View) fails Self.Failure {
  if from.may_overlap(to) {
    loaded = List.filled_by(from.size, index => @load(from, index))
    for index, held in take loaded { @store(to, index, held) }
  } else {
    for index in 0..from.size { @store(to, index, @load(from, index)) }
  }
}

// Like that one, the next three are loops of calls on single cells, so a fault stops them partway.

pub fn Scratch.fill(edit self, view: View, value: T) fails Self.Failure {
  for index in 0..view.size { @set(view, index, value) }
}

// Writes the values from index 0 on. If there are too many, the first extra one is a stray write.
pub fn Scratch.set_all(edit self, view: View, values: [T]) fails Self.Failure {
  for index, value in values { @set(view, index, value) }
}

pub fn Scratch.get_all(edit self, view: View) -> List<T> fails Self.Failure {
  List.filled_by(view.size, index => @get(view, index))
}

// Ends a test on any number of watched buffers, given their reports. If any has a fault, it panics
// with the positions of those that do, and what `Watched.run` would show of each.
pub fn panic_on_faults(all: [Report]) {
  claim every report in all { report.faults.is_empty() }

  watched.end_test(all)
}
