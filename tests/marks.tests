import scratch_buffer { Scratch, Unwatched, Watched }

// Whether a new mark equals an older one, after each of some calls.
fn comparisons<S: Scratch<Int>>(edit scratch: S) -> List<Bool> {
  first = scratch.mark()
  var answers: List<Bool> = [scratch.mark() == first]
  _ = scratch.carve("a", 0, 4)
  answers.push(scratch.mark() == first)
  scratch.rewind(first)
  answers.push(scratch.mark() == first)

  var b = scratch.carve("b", 0, 4)
  second = scratch.mark()
  scratch.set(b, 0, 7)
  _ = scratch.get(b, 0)
  b = scratch.reset(b)
  answers.push(scratch.mark() == second)
  _ = scratch.carve_inner(b, "empty", 0, 0)
  answers.push(scratch.mark() == second)
  answers
}

test "on both buffers, a mark differs from an older one only after a carve" {
  var watched = Watched<Int>.new(8), plain = Unwatched<Int>.new(8, 0)
  expect comparisons(edit watched) == [true, false, false, true, false]
  expect comparisons(edit plain) == [true, false, false, true, false]
}

test "unwatched buffers are equal when their cells are, whatever they have carved" {
  var carved = Unwatched<Int>.new(8, 0)
  row = carved.carve("row", 0, 4)
  expect carved == Unwatched<Int>.new(8, 0) and carved != Unwatched<Int>.new(9, 0)
  carved.set(row, 3, 7)
  expect carved != Unwatched<Int>.new(8, 0)
}
