import scratch_buffer { Scratch, Unwatched, Watched }

// Transposes a square in place, and reads a few of its cells. It makes each of the trait's calls.
fn transpose<S: Scratch<Int>>(edit scratch: S) -> List<Int> {
  scratch.step("transpose")
  scratch.release(scratch.carve("header", 0, 3))
  square = scratch.reset(scratch.carve("square", scratch.size() - 9, 9))
  for index in 0..9 { scratch.set(square, index, index) }
  for row in 0..3 {
    for column in 0..row {
      held = scratch.load(square, row * 3 + column)
      scratch.store(square, row * 3 + column, scratch.load(square, column * 3 + row))
      scratch.store(square, column * 3 + row, held)
    }
  }

  diagonal = square.strided(8, -4, 3)
  [scratch.get(square, 1), scratch.use(scratch.load(square, 2)), scratch.get(diagonal, 0)]
}

test "the same code gives the same values on both buffers" {
  var watched = Watched<Int>.new(10), plain = Unwatched<Int>.new(10, -1)
  expect transpose(edit watched) == [3, 6, 8]
  expect transpose(edit plain) == [3, 6, 8]
  expect plain.cells == [-1, 0, 3, 6, 1, 4, 7, 2, 5, 8]
  watched.check()
}
