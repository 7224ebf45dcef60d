// The buffer that tests use. It checks every call against what it knows of each cell.

import ./faults { Access, Action, Call, CellRecord, Fault, Origin, Problem, Region, Stamp }
import ./views { Lease, View }

// The last thing that was written to a cell.
type Entry<T: Copy + Owned> { value: T, write: Access }

// It's unique because a copy would have a separate history, and faults found in one would be
// missing from the other.
pub unique type Watched<T: Copy + Owned> {
  entries: List<Entry<T>?>,
  owners: List<Size?>,  // For each cell, a position in `regions`.
  regions: List<Frozen<Region>>,
  now: Stamp,
  pub readonly faults: List<Fault>,
}

// Makes a buffer whose cells are all unwritten, and in no region.
pub fn Watched.new(size: Size) -> Watched<T> {
  Watched {
    entries: List.filled(size, none),
    owners: List.filled(size, none),
    regions: [],
    now: Stamp { number: 0, step: Frozen.of(Text("start")) },
    faults: [],
  }
}

pub fn Watched.size(self) -> Size { @entries.size }

// Names the work that the next calls are doing, so that a report can say who read or wrote a cell.
pub fn Watched.step(edit self, name: Str) { @now.step = Frozen.of(Text(name)) }

// Makes a region of `size` cells that no other region has, and returns a view of all of it.
pub fn Watched.carve(edit self, name: Str, start: Int, size: Int) -> View fails Fault {
  @now.number += 1
  if start < 0 or size < 0 or start > @size() - size {
    fail @record(:outside_buffer, :carve(name, start, size), none, none)
  }

  if @owners[start..start + size].find_where(owner => owner is not none) is some(offset) {
    fail @record(:neighbor, :carve(name, start, size), none, start + offset)
  }

  region_id = @regions.size
  @regions.push(Frozen.of(Region { name, generation: 1, start, size, since: @now }))
  @owners[start..start + size].fill(region_id)
  views.whole(Lease { region_id, generation: 1, start, size })
}

// Reads a value in order to use it.
pub fn Watched.get(edit self, view: View, index: Int) -> T fails Fault {
  access = @begin(:get, view, index)
  if @entries[access.cell] is some(entry) { return entry.value }
  problem = Problem.unwritten(Origin { first_read: access })
  fail @record(problem, :access(:get, view, index), view, access.cell)
}

pub fn Watched.set(edit self, view: View, index: Int, take value: T) fails Fault {
  write = @begin(:set, view, index)
  cell = write.cell
  @entries[cell] = Entry { value, write }
}

// Says who owns a position in the whole buffer, and who wrote it last. It doesn't count as a read.
pub fn Watched.inspect(self, cell: Int) -> CellRecord? {
  if not 0 <= cell < @size() { return none }
  CellRecord {
    cell,
    owner: @owners[cell].map(region_id => @regions[region_id].value),
    last_write: @entries[cell]?.write,
  }
}

// Counts a read or a write, and checks that it may go ahead.
fn Watched.begin(edit self, action: Action, view: View, index: Int) -> Access fails Fault {
  @now.number += 1
  if @access_problem(view, index) is some(problem) {
    fail @record(problem, :access(action, view, index), view, view.cell(index))
  }

  cell = view.cell(index) else panic("a view's cells are in its region")
  Access { action, cell, region: @regions[view.lease.region_id], stamp: @now }
}

fn Watched.access_problem(self, view: View, index: Int) -> Problem? {
  if not @knows(view) { return :foreign_view }
  if view.has(index) { return none }

  cell = view.cell(index) else return :outside_buffer
  if not 0 <= cell < @size() { return :outside_buffer }
  owner = @owners[cell] else return :unowned
  if owner == view.lease.region_id { :outside_view } else { :neighbor }
}

// Whether this buffer could have given out the view.
fn Watched.knows(self, view: View) -> Bool {
  lease = view.lease
  region = @regions.get(lease.region_id) else return false
  region.start == lease.start and region.size == lease.size
}

// Keeps a fault, since the code under test may catch the failure, and returns it.
fn Watched.record(
  edit self,
  take problem: Problem,
  take call: Call,
  view: View?,
  cell: Int?,
) -> Fault {
  fault = Fault {
    problem,
    call,
    stamp: @now,
    region: if view is some(known) and @knows(known) {
      @regions[known.lease.region_id].value
    } else {
      none
    },
    cell: if cell is some(position) { @inspect(position) } else { none },
  }

  @faults.push(fault)
  fault
}
