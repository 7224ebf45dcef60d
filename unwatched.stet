// The buffer for code outside its tests: a plain array, with the same calls as a watched one.

import ./marks { Mark }
import ./scratch_buffer { Scratch }
import ./views { Lease, View }

// It keeps no records, so the only mistake that it notices is leaving the array, which panics.
pub type Unwatched<T: Copy + Owned> {
  pub readonly cells: List<T>,
  carve_count: Int,  // This is only so that its marks compare as a watched buffer's do.
}

Unwatched<T: Equal> is Equal {
  fn equals(self, other: Self) -> Bool { @cells == other.cells }
}

pub fn Unwatched.new(size: Size, filler: T) -> Unwatched<T> {
  Unwatched { cells: List.filled(size, filler), carve_count: 0 }
}

pub Unwatched<T> is Scratch<T> {
  fn size(self) -> Size { @cells.size }

  fn step(edit self, _name: Str) {}

  fn carve(edit self, _name: Str, start: Int, size: Int) -> View fails nothing {
    claim result.buffer_name is none

    if start < 0 or size < 0 or start > @cells.size - size {
      panic("a region has to fit in the buffer")
    }

    @carve_count += 1
    views.whole(none, Lease { region_id: 0, serial: 0, generation: 1, start, size })
  }

  fn carve_inner(edit self, view: View, name: Str, first: Int, size: Int) -> View fails nothing {
    claim result.buffer_name is none

    @carve(name, view.carving_start() + first, size)
  }

  fn reset(edit self, view: View) -> View fails nothing {
    claim result.buffer_name is none

    views.whole(none, Lease { ..view.lease, generation: view.lease.generation + 1 })
  }

  fn release(edit self, _view: View) fails nothing {}

  fn mark(self) -> Mark {
    claim result.buffer_name is none

    marks.after(none, @carve_count)
  }

  fn rewind(edit self, _mark: Mark) fails nothing {}

  fn get(edit self, view: View, index: Int) -> T fails nothing { @cells[view.plain_cell(index)] }

  fn set(edit self, view: View, index: Int, take value: T) fails nothing {
    @cells[view.plain_cell(index)] = value
  }

  fn load(edit self, view: View, index: Int) -> T fails nothing { @get(view, index) }

  fn store(edit self, view: View, index: Int, take held: T) fails nothing {
    @set(view, index, held)
  }

  fn use(edit self, take held: T) -> T fails nothing { held }
}
