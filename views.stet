// Views, which say where a run of cells is. A view holds no values and borrows nothing, so code can
// keep as many as it likes, and passes one to its buffer with each call.

// The whole region that a view was cut from, as it was when the view was made. After a rewind,
// a new region may get the same id, but never the same serial number.
internal data Lease { region_id: Size, serial: Int, generation: Int, start: Size, size: Size }

// Evenly spaced cells in one region. Index 0 is the cell `start`, and each is `stride` past the
// last.
pub type View {
  pub readonly buffer_name: Frozen<Text>?,  // It's shared, so that cutting a view never allocates.
  internal readonly lease: Lease,
  internal readonly start: Int,
  internal readonly stride: Int,
  pub readonly size: Size,
}
  claim every index in 0..@size { @lease.covers(@start + @stride * index) }

View is Equal

// A view that was asked for doesn't fit inside the one that it was to be cut from.
pub data BadView { first: Int, stride: Int, count: Int, parent_size: Size }

BadView is Shown {
  fn text(self) -> Text {
    "can't take {@count} cells from index {@first} with stride {@stride} out of a view of "
      + @parent_size.with_noun("cell", "cells")
  }
}

internal fn whole(take buffer_name: Frozen<Text>?, lease: Lease) -> View {
  claim result.buffer_name == old buffer_name
  claim result.lease == lease and result.size == lease.size
  claim every index: Int { result.position(index) == lease.start + index }

  View { buffer_name, lease, start: lease.start, stride: 1, size: lease.size }
}

// Returns a view of `count` cells in a row, beginning at index `first` of this one. As with a slice
// of a plain array, an empty one may start at the end, but not past it.
pub fn View.slice(self, first: Int, count: Int) -> View fails BadView {
  claim succeeds == (first >= 0 and count >= 0 and first + count <= @size)
  claim if succeeds { result.buffer_name == @buffer_name }
  claim if succeeds { result.lease == @lease and result.size == count }
  claim if succeeds {
    every index in 0..count { result.position(index) == @position(first + index) }
  }

  if not 0 <= first <= @size { fail BadView { first, stride: 1, count, parent_size: @size } }
  @strided(first, 1, count)
}

// Returns a view of this one's indexes `first`, `first + stride` and so on, `count` in all. A
// negative stride runs backward, and a stride of 0 repeats one cell. An empty view always fits,
// wherever it starts, so `strided(size - 1, -1, size)` reverses a view of any size.
pub fn View.strided(self, first: Int, stride: Int, count: Int) -> View fails BadView {
  claim succeeds == @has_room_for(first, stride, count)
  claim if succeeds { result.buffer_name == @buffer_name }
  claim if succeeds { result.lease == @lease and result.size == count }
  claim if succeeds {
    every index in 0..count {
      0 <= first + stride * index < @size
        and result.position(index) == @position(first + stride * index)
    }
  }

  refusal = BadView { first, stride, count, parent_size: @size }
  size = Size.of(count) else fail refusal
  last = i128(first) + i128(stride) * (i128(size) - 1)
  fits = size == 0 or @has(first) and 0 <= last < i128(@size)
  if not fits { fail refusal }

  // The stride can be too large for an Int only in a view of at most one cell, and the start only
  // in an empty one. There they lead to none of the view's cells, so the nearest Int will do.
  View {
    buffer_name: @buffer_name,
    lease: @lease,
    start: nearest_int(i128(@start) + i128(@stride) * i128(first)),
    stride: nearest_int(i128(@stride) * i128(stride)),
    size,
  }
}

fn nearest_int(n: i128) -> Int { Int(n.clamp(i128(Int.min_value()), i128(Int.max_value()))) }

// Returns the generation that the view's region was in when the view was made.
pub fn View.generation(self) -> Int { @lease.generation }

pub fn View.has(self, index: Int) -> Bool { 0 <= index < @size }

// Returns the cell that an inner carve counts from. An empty view may start anywhere, but a region
// that's carved in it has to be inside the view's own, so there it's that region's nearest end.
internal fn View.carving_start(self) -> Int {
  @start.clamp(@lease.start, @lease.start + @lease.size)
}

// The same as `cell`, for an index that's known to lead into the buffer.
internal fn View.plain_cell(self, index: Int) -> Int { @start + @stride * index }

// Returns the position in the buffer that an index leads to, even if the index is outside the view.
// It's none only if that's too far away for an Int.
pub fn View.cell(self, index: Int) -> Int? { Int.of(i128(@start) + i128(@stride) * i128(index)) }

// If this is false, the views have no cell in common.
internal fn View.may_overlap(self, other: View) -> Bool {
  claim result or every index in 0..@size {
    every other_index in 0..other.size { @position(index) != other.position(other_index) }
  }

  if @size == 0 or other.size == 0 { return false }
  (low, high) = @ends(@size)
  (other_low, other_high) = other.ends(other.size)
  low <= other_high and other_low <= high
}

// Returns the lowest and highest cells of the first `count` indexes, of which there's at least one.
internal fn View.ends(self, count: Size) -> (Int, Int) {
  last = @plain_cell(count - 1)
  (min(@start, last), max(@start, last))
}

// What `cell` means, in arithmetic that can't overflow.
pub spec fn View.position(self, index: Int) -> Int { @start + @stride * index }

// Whether these indexes are all in the view, so that a loop over them would stay inside it.
pub spec fn View.has_room_for(self, first: Int, stride: Int, count: Int) -> Bool {
  0 <= count <= 1 << 56 and every index in 0..count { 0 <= first + stride * index < @size }
}

// Whether a cell is in the whole region that the view was cut from.
pub spec fn View.region_has(self, cell: Int) -> Bool { @lease.covers(cell) }

internal spec fn Lease.covers(self, cell: Int) -> Bool { @start <= cell < @start + @size }

pub spec fn View.shares_region(self, other: View) -> Bool {
  @buffer_name == other.buffer_name
    and @lease.region_id == other.lease.region_id
    and @lease.serial == other.lease.serial
}

// Whether this has all the cells of the other view's region, in order.
pub spec fn View.is_whole_region_of(self, other: View) -> Bool {
  @shares_region(other)
    and @start == other.lease.start
    and @stride == 1
    and @size == other.lease.size
}

// Whether two views, which may be from different buffers, and their regions are in the same places.
pub spec fn View.has_same_cells(self, other: View) -> Bool {
  @start == other.start
    and @stride == other.stride
    and @size == other.size
    and @lease.start == other.lease.start
    and @lease.size == other.lease.size
}
