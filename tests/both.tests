import scratch_buffer { Scratch, Unwatched, View, Watched }
import sim
import tasks

// Transposes a square in place, and reads a few of its cells. It makes each of the trait's calls.
fn transpose<S: Scratch<Int>>(edit scratch: S) -> List<Int> {
  scratch.step("transpose")
  scratch.release(scratch.carve("header", 0, 3))
  square = scratch.reset(scratch.carve("square", scratch.size() - 9, 9))
  for index in 0..9 { scratch.set(square, index, index) }
  for row in 0..3 {
    for column in 0..row {
      held = scratch.load(square, row * 3 + column)
      scratch.store(square, row * 3 + column, scratch.load(square, column * 3 + row))
      scratch.store(square, column * 3 + row, held)
    }
  }

  diagonal = square.strided(8, -4, 3)
  [scratch.get(square, 1), scratch.use(scratch.load(square, 2)), scratch.get(diagonal, 0)]
}

test "the same code gives the same values on both buffers" {
  var watched = Watched<Int>.new(10), plain = Unwatched<Int>.new(10, -1)
  expect transpose(edit watched) == [3, 6, 8]
  expect transpose(edit plain) == [3, 6, 8]
  expect plain.cells == [-1, 0, 3, 6, 1, 4, 7, 2, 5, 8]
  watched.check()
}

fn generations<S: Scratch<Int>>(edit scratch: S) -> List<Int> {
  first = scratch.carve("empty", scratch.size(), 0)
  second = scratch.reset(first)
  [first.generation(), second.generation(), scratch.reset(second).generation()]
}

test "a view has the same generation on both buffers" {
  var watched = Watched<Int>.new(4), plain = Unwatched<Int>.new(4, 0)
  expect generations(edit watched) == [1, 2, 3]
  expect generations(edit plain) == [1, 2, 3]
}

// Returns the sum of the values that it read, and the last generation.
fn reset_every_frame<S: Scratch<Int>>(edit scratch: S) -> (Int, Int) {
  var pair = scratch.carve("pair", 0, 2), total = 0
  for round in 0..100_000 {
    pair = scratch.reset(pair)
    scratch.set(pair, 1, round)
    total += scratch.get(pair, 1)
  }

  (total, pair.generation())
}

test "a region can be reset on every frame of a long run" {
  var watched = Watched<Int>.new(2), plain = Unwatched<Int>.new(2, 0)
  expect reset_every_frame(edit plain) == (4_999_950_000, 100_001)
  expect reset_every_frame(edit watched) == (4_999_950_000, 100_001)
  watched.check()
}

// Each of these differs from the first in one way: its start, stride, size, generation or region.
fn unlike_views<S: Scratch<Int>>(edit scratch: S) -> List<View> {
  left = scratch.carve("left", 0, 2)
  right = scratch.carve("right", 2, 2)
  first = left.strided(0, 1, 0)
  [
    first,
    left.strided(1, 1, 0),
    left.strided(0, 2, 0),
    left.strided(0, 1, 1),
    scratch.reset(left).strided(0, 1, 0),
    right.strided(-2, 1, 0),
  ]
}

test "on both buffers, views are equal only if they're alike in every way" {
  var watched = Watched<Int>.new(4), plain = Unwatched<Int>.new(4, 0)
  for views in [unlike_views(edit watched), unlike_views(edit plain)] {
    for i, view in views {
      for j, other in views { expect (view == other.slice(0, other.size)) == (i == j) }
    }
  }
}

test "a plain array panics at a region that doesn't fit" {
  sim.allow_panics(1)
  (start, size) = each((-1, 2), (0, -1), (3, 2), (5, 0), (1, Int.max_value()))
  expect tasks.isolated(() => {
    var plain = Unwatched<Int>.new(4, 0)
    _ = plain.carve("bad", start, size)
  }) fails tasks.StopReport { .. }
}

test "a plain array panics at an access that leaves it" {
  sim.allow_panics(1)
  index = each(-2, 3, Int.max_value())
  is_write = each(false, true)
  expect tasks.isolated(() => {
    var plain = Unwatched<Int>.new(4, 0)
    pair = plain.carve("pair", 1, 2)
    if is_write { plain.set(pair, index, 7) } else { _ = plain.get(pair, index) }
  }) fails tasks.StopReport { .. }
}

// Splits stereo samples into the left channel backward, and the right one forward.
fn channels<S: Scratch<Int>>(edit scratch: S, samples: [Int]) -> (List<Int>, List<Int>) {
  frames = samples.size / 2
  input = scratch.carve("input", 0, samples.size)
  scratch.set_all(input, samples)
  left = input.strided(0, 2, frames).strided(frames - 1, -1, frames)
  right = input.strided(1, 2, frames)
  (scratch.get_all(left), scratch.get_all(right))
}

test "code that reverses or splits its input also works when there's none" {
  var plain = Unwatched<Int>.new(4, 0)
  expect channels(edit plain, [1, 2, 3, 4]) == ([3, 1], [2, 4])
  expect channels(edit plain, []) == ([], [])
  expect Watched<Int>.run(4, (edit scratch) => channels(edit scratch, [])) == ([], [])
}

test "a plain array panics at an inner region that leaves it" {
  sim.allow_panics(1)
  (first, size) = each((-2, 1), (0, -1), (2, 2), (4, 0), (Int.max_value(), 1))
  expect tasks.isolated(() => {
    var plain = Unwatched<Int>.new(4, 0)
    _ = plain.carve_inner(plain.carve("pair", 1, 2), "bad", first, size)
  }) fails tasks.StopReport { .. }
}
