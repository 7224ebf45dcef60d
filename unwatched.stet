// The buffer for code outside its tests: a plain array, with the same calls as a watched one.

import ./marks { Mark }
import ./scratch_buffer { Scratch }
import ./views { Lease, View }

// It keeps no records, so the only mistake that it notices is leaving the array, which panics.
pub type Unwatched<T: Copy + Owned> {
  pub readonly cells: List<T>,
  carve_count: Int,  // This is only so that its marks compare as a watched buffer's do.
}

Unwatched<T: Equal> is Equal {
  fn equals(self, other: Self) -> Bool { @cells == other.cells }
}

pub fn Unwatched.new(size: Size, filler: T) -> Unwatched<T> {
  Unwatched { cells: List.filled(size, filler), carve_count: 0 }
}

pub Unwatched<T> is Scratch<T> {
  fn size(self) -> Size { @cells.size }

  fn step(edit self, _name: Str) {}

  fn carve(edit self, _name: Str, start: Int, size: Int) -> View fails nothing {
    claim result.buffer_name is none

    if start < 0 or size < 0 or start > @cells.size - size {
      panic("a region has to fit in the buffer")
    }

    @carve_count += 1
    views.whole(none, Lease { region_id: 0, serial: 0, generation: 1, start, size })
  }

  fn carve_inner(edit self, view: View, name: Str, first: Int, size: Int) -> View fails nothing {
    claim result.buffer_name is none

    @carve(name, view.carving_start() + first, size)
  }

  fn reset(edit self, view: View) -> View fails nothing {
    claim result.buffer_name is none

    views.whole(none, Lease { ..view.lease, generation: view.lease.generation + 1 })
  }

  fn release(edit self, _view: View) fails nothing {}

  fn mark(self) -> Mark {
    claim result.buffer_name is none

    marks.after(none, @carve_count)
  }

  fn rewind(edit self, _mark: Mark) fails nothing {}

  fn get(edit self, view: View, index: Int) -> T fails nothing { @cells[view.plain_cell(index)] }

  fn set(edit self, view: View, index: Int, take value: T) fails nothing {
    @cells[view.plain_cell(index)] = value
  }

  fn load(edit self, view: View, index: Int) -> T fails nothing { @get(view, index) }

  fn store(edit self, view: View, index: Int, take held: T) fails nothing {
    @set(view, index, held)
  }

  fn use(edit self, take held: T) -> T fails nothing { held }

  // Nothing here can tell in what order cells are copied. With one stride, every value moves the
  // same distance, so this starts at the end that they move toward, and reads each cell before it's
  // written.
  fn copy_all(edit self, from: View, to: View) fails nothing {
    count = from.size
    moves_to_later_indexes = if from.stride < 0 {
      to.start < from.start
    } else {
      to.start > from.start
    }

    if from.stride != to.stride or count == 0 or count > to.size {
      // An empty view has no ends, and may start outside the array. A view that's too short is a
      // mistake, whose stray writes go one at a time, and panic at the first that leaves the array.
      @copy_in_order(from, to)
    } else if from.stride is 1 | -1 {
      move_run(edit @cells, from.ends(count).0, to.ends(count).0, count)
    } else if moves_to_later_indexes {
      for index in reverse 0..count { @set(to, index, @get(from, index)) }
    } else {
      for index in 0..count { @set(to, index, @get(from, index)) }
    }
  }
}

// Copies cells that are side by side. These loops are vectorized, which makes them up to four times
// as fast as those for any stride.
fn move_run<T: Copy + Owned>(edit cells: [T], from: Int, to: Int, count: Size) {
  distance = (to - from).abs()
  edit span = cells[min(from, to)..max(from, to) + count]
  if to > from {
    for index in reverse 0..count { span[index + distance] = span[index] }
  } else {
    for index in 0..count { span[index] = span[index + distance] }
  }
}
