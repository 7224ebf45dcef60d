import scratch_buffer { Fault, Scratch, Unwatched, Watched }
import tasks

test "a view can be filled, written and read as a whole" {
  var scratch = Watched<Int>.new(6)
  row = scratch.carve("row", 1, 5)
  scratch.fill(row, 0)
  scratch.set_all(row.strided(4, -2, 3), [1, 2])
  expect scratch.get_all(row) == [0, 0, 2, 0, 1]
}

test "a copy of a partly written view is allowed, and its gap is found when it's used" {
  var scratch = Watched<Int>.new(6)
  source = scratch.carve("source", 0, 3)
  target = scratch.carve("target", 3, 3)
  scratch.set_all(source, [1, 2])
  scratch.copy_all(source, target)

  expect scratch.get_all(target.slice(0, 2)) == [1, 2]
  expect scratch.get_all(target) fails Fault { problem: :unwritten(_), .. }
  expect scratch.faults[0].problem is :unwritten(origin) and origin.first_read.cell == 2
}

test "writing or copying too much is a stray write" {
  var scratch = Watched<Int>.new(5)
  short = scratch.carve("short", 0, 2)
  long = scratch.carve("long", 2, 3)
  scratch.set_all(long, [1, 2, 3])

  expect scratch.set_all(short, [7, 8, 9]) fails Fault { problem: :neighbor, .. }
  expect scratch.copy_all(long, short) fails Fault { problem: :neighbor, .. }
  expect scratch.get_all(long) == [1, 2, 3]
}

// A view's first index, stride and count.
type Shape = (Int, Int, Int)

fn copy_in_a_row<S: Scratch<Int>>(
  edit scratch: S,
  cells: [Int],
  from: Shape,
  to: Shape,
) -> List<Int> {
  row = scratch.carve("row", 0, cells.size)
  scratch.set_all(row, cells)
  scratch.copy_all(row.strided(from.0, from.1, from.2), row.strided(to.0, to.1, to.2))
  scratch.get_all(row)
}

// What a copy leaves in a row that held these cells, which has to be the same on both buffers.
fn after_a_copy(cells: [Int], from: Shape, to: Shape) -> List<Int> {
  var watched = Watched<Int>.new(cells.size), plain = Unwatched<Int>.new(cells.size, -2)
  after = copy_in_a_row(edit plain, cells, from, to)
  expect copy_in_a_row(edit watched, cells, from, to) == after and watched.faults.is_empty()
  after
}

test "a copy can shift a row either way, interleave it or reverse it" {
  row = [1, 2, 3, 4, 5, 6, 7, 8]
  expect after_a_copy(row, (0, 1, 7), (1, 1, 7)) == [1, 1, 2, 3, 4, 5, 6, 7]
  expect after_a_copy(row, (6, -1, 7), (7, -1, 7)) == [1, 1, 2, 3, 4, 5, 6, 7]
  expect after_a_copy(row, (1, 1, 7), (0, 1, 7)) == [2, 3, 4, 5, 6, 7, 8, 8]
  expect after_a_copy(row, (0, 2, 4), (1, 2, 4)) == [1, 1, 3, 3, 5, 5, 7, 7]
  expect after_a_copy(row, (0, 1, 8), (7, -1, 8)) == [8, 7, 6, 5, 4, 3, 2, 1]
}

test "a copy takes the values from before it began, however its views overlap" {
  var shapes = List<Shape>()
  for first in 0..6 {
    for stride in -2..=2 {
      if 0 <= first + 2 * stride < 6 { shapes.push((first, stride, 3)) }
    }
  }

  row: List<Int> = [0, 1, 2, 3, 4, 5]
  for from in shapes {
    for to in shapes {
      var expected = copy row
      for i in 0..3 { expected[to.0 + i * to.1] = from.0 + i * from.1 }
      expect after_a_copy(row, from, to) == expected
    }
  }
}

test "an empty view can be copied, but nothing can be copied into one" {
  var scratch = Watched<Int>.new(2)
  pair = scratch.carve("pair", 0, 2)
  scratch.copy_all(pair.slice(2, 0), pair)
  expect scratch.copy_all(pair, pair.slice(1, 0)) fails Fault { problem: :outside_view, .. }
}

test "a partly written window can be shifted, and its gap moves with it" {
  var scratch = Watched<Int>.new(4)
  var window = scratch.carve("window", 0, 4)
  is_stale = each(false, true)
  if is_stale {
    scratch.fill(window, 9)
    window = scratch.reset(window)
  }

  scratch.set_all(window, [1, 2])
  scratch.copy_all(window.slice(0, 3), window.slice(1, 3))
  expect scratch.get_all(window.slice(0, 3)) == [1, 1, 2] and scratch.faults.is_empty()

  expect scratch.get(window, 3) fails _
  expect scratch.faults[0].problem is :unwritten(origin) | :stale_value(origin)
    and origin.first_read.cell == 2
    and origin.copy_count == 1
    and (origin.stale_write is not none) == is_stale
}

test "an overlapping copy that doesn't fit is a stray write, after the cells that do" {
  var scratch = Watched<Int>.new(5)
  window = scratch.carve("window", 0, 4)
  next = scratch.carve("next", 4, 1)
  scratch.set_all(window, [1, 2, 3, 4])
  scratch.set(next, 0, 5)

  expect scratch.copy_all(window, window.slice(1, 3)) fails Fault {
    problem: :neighbor,
    call: :access(:store, _, 3),
    ..,
  }

  expect scratch.faults.size == 1
  expect scratch.get_all(window) == [1, 1, 2, 3] and scratch.get(next, 0) == 5
}

// Copies four cells to a view of two, in a row of 1 to 8.
fn copy_too_much<S: Scratch<Int>>(edit scratch: S) -> List<Int> {
  row = scratch.carve("row", 0, 8)
  scratch.set_all(row, [1, 2, 3, 4, 5, 6, 7, 8])
  scratch.copy_all(row.slice(0, 4), row.slice(2, 2)) catch _ {}
  scratch.get_all(row)
}

test "a copy goes past the end of a short view on an Unwatched, and stops there on a Watched" {
  var watched = Watched<Int>.new(8), plain = Unwatched<Int>.new(8, 0)
  expect copy_too_much(edit plain) == [1, 2, 1, 2, 3, 4, 7, 8]
  expect copy_too_much(edit watched) == [1, 2, 1, 2, 5, 6, 7, 8]
  expect watched.faults is [fault]
    and "{fault}".starts_with(
      `call 16 in step "start": store at index 2 of a view of size 2 strays out of the view`
    )
}

test "an Unwatched copies between overlapping views of cells that own memory" {
  var plain = Unwatched<Text>.new(4, "")
  row = plain.carve("row", 0, 4)
  plain.set_all(row, ["a", "b", "c", "d"])
  plain.copy_all(row.strided(0, 1, 3), row.strided(1, 1, 3))
  expect plain.cells == ["a", "a", "b", "c"]
  plain.copy_all(row.strided(3, -2, 2), row.strided(2, -2, 2))
  expect plain.cells == ["a", "a", "c", "c"]
}

// A shortcut for long views, such as working in chunks, would be missed by the tests above.

const long_samples = List.filled_by(5000, index => Int(index))

// A long row that has the samples from each of these indexes on, and -1 elsewhere.
fn long_row(starts: [Int]) -> List<Int> {
  var cells = List.filled(12_000, -1)
  for start in starts {
    for index, sample in long_samples { cells[start + index] = sample }
  }

  cells
}

fn fill_and_write<S: Scratch<Int>>(edit scratch: S, start: Int) -> List<Int> {
  row = scratch.carve("row", 0, scratch.size())
  scratch.fill(row, -1)
  scratch.set_all(row.slice(start, long_samples.size), long_samples)
  scratch.get_all(row)
}

test "a long view is filled, written, copied and read to its end" {
  (from, to) = each((0, 1), (1, 0), (0, 4999), (4999, 0), (0, 5000), (5000, 0))
  before = long_row([from])
  var plain = Unwatched<Int>.new(12_000, 0)
  expect fill_and_write(edit plain, from) == before
  expect Watched<Int>.run(12_000, (edit scratch) => fill_and_write(edit scratch, from)) == before
  expect after_a_copy(before, (from, 1, 5000), (to, 1, 5000)) == long_row([from, to])
}

test "on an Unwatched, a copy with any one stride moves each value, and takes no more memory" {
  size = 100_000
  count = 30_000
  stride = each(-3..=3)
  from = if stride < 0 { size - 10 } else { 10 }
  to = from + each(-7..=7)

  // There's room for the cells, but not for half of those that are copied.
  limits = tasks.Limits { memory: 8 * (size + count / 2) }
  expect tasks.isolated(limits: limits, () => {
    var plain = Unwatched<Int>.new(size, 0)
    row = plain.carve("row", 0, size)
    for cell in 0..size { plain.set(row, cell, cell) }
    plain.copy_all(row.strided(from, stride, count), row.strided(to, stride, count))

    // Once each target has been checked and put back, every cell holds its index.
    for index in 0..(if stride == 0 { 1 } else { count }) {
      if plain.get(row, to + stride * index) != from + stride * index { return false }
      plain.set(row, to + stride * index, to + stride * index)
    }

    every cell, value in plain.cells { value == cell }
  })
}
