import scratch_buffer { Fault, Watched }

test "what's written through one view is read through another" {
  var scratch = Watched<Text>.new(8)
  words = scratch.carve("words", 2, 6)
  scratch.set(words.strided(5, -2, 3), 1, "tern")
  expect scratch.get(words, 3) == "tern"
  expect scratch.faults.is_empty()
}

test "a cell's record has its owner, generation and last writer" {
  var scratch = Watched<Int>.new(8)
  sums = scratch.carve("sums", 2, 4)
  scratch.step("add up")
  scratch.set(sums, 1, 7)

  record = scratch.inspect(3) else panic("cell 3 is in the buffer")
  expect record.owner is some(owner) and owner.name == "sums" and owner.generation == 1
  expect record.last_write is some(write)
    and write.stamp.step.value == "add up"
    and write.stamp.number == 2
  expect scratch.inspect(0) is some(free) and free.owner is none and free.last_write is none
  expect scratch.inspect(8) is none and scratch.inspect(-1) is none
}

test "reading an unwritten cell is a fault, which is kept even if it's caught" {
  var scratch = Watched<Int>.new(8)
  sums = scratch.carve("sums", 2, 4)
  expect scratch.get(sums, 1) fails Fault { problem: :unwritten(_), .. }
  expect scratch.faults.size == 1
  expect scratch.faults[0].problem is :unwritten(origin) and origin.first_read.cell == 3
}

test "a write that strays names the neighbor, and leaves it alone" {
  var scratch = Watched<Int>.new(8)
  left = scratch.carve("left", 0, 4)
  right = scratch.carve("right", 4, 4)
  scratch.set(right, 0, 1)

  expect scratch.set(left, 4, 2) fails Fault { problem: :neighbor, .. }
  expect scratch.faults[0].region?.name == "left"
  expect scratch.faults[0].cell is some(cell) and cell.owner?.name == "right"
  expect scratch.get(right, 0) == 1
}

test "an index outside a view is refused wherever it leads" {
  var scratch = Watched<Int>.new(10)
  _ = scratch.carve("first", 0, 2)
  odd = scratch.carve("second", 2, 6).strided(1, 2, 2)  // Cells 3 and 5.

  expect scratch.get(odd, -1) fails Fault { problem: :neighbor, .. }
  expect scratch.get(odd, 2) fails Fault { problem: :outside_view, .. }
  expect scratch.get(odd, 3) fails Fault { problem: :unowned, .. }
  for index in [-2, 4, Int.max_value(), Int.min_value()] {
    expect scratch.set(odd, index, 0) fails Fault { problem: :outside_buffer, .. }
  }
}

test "a region has to be in the buffer, and clear of the others" {
  var scratch = Watched<Int>.new(8)
  _ = scratch.carve("middle", 3, 2)

  expect scratch.carve("wide", 0, 8) fails Fault { problem: :neighbor, .. }
  expect scratch.faults[0].cell?.cell == 3
  for (start, size) in [
    (-1, 2),
    (7, 2),
    (9, 0),
    (0, -1),
    (1, Int.max_value()),
    (0, Int.min_value()),
  ] {
    expect scratch.carve("bad", start, size) fails Fault { problem: :outside_buffer, .. }
  }

  expect scratch.carve("low", 0, 3).size == 3 and scratch.carve("empty", 8, 0).size == 0
}

test "a view of a region that this buffer doesn't have is refused" {
  var ours = Watched<Int>.new(4), theirs = Watched<Int>.new(8)
  _ = ours.carve("small", 0, 4)
  expect ours.set(theirs.carve("large", 0, 6), 0, 1) fails Fault { problem: :foreign_view, .. }
  expect ours.set(theirs.carve("extra", 6, 2), 0, 1) fails Fault { problem: :foreign_view, .. }
}

test "an empty view gives no access, even if it starts in a neighbor or far away" {
  var scratch = Watched<Int>.new(4)
  left = scratch.carve("left", 0, 2)
  right = scratch.carve("right", 2, 2)
  scratch.set(right, 1, 7)

  expect scratch.set(left.strided(3, 1, 0), 0, 8) fails Fault { problem: :neighbor, .. }
  far = right.strided(each(Int.max_value(), Int.min_value()), each(-1, 2), 0)
  expect scratch.set(far, 0, 8) fails Fault { problem: :outside_buffer, .. }
  expect scratch.get(right, 1) == 7
}
