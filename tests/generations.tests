import scratch_buffer { Fault, Watched }

test "a reset makes a region's values stale until they're written again" {
  var scratch = Watched<Int>.new(4)
  first = scratch.carve("sums", 0, 4)
  scratch.step("frame 1")
  scratch.set(first, 0, 7)
  second = scratch.reset(first)

  expect scratch.get(second, 0) fails Fault { problem: :stale_value(_), .. }
  expect scratch.faults[0].problem is :stale_value(origin)
    and origin.first_read.region.generation == 2
    and origin.stale_write is some(write)
    and write.region.generation == 1
    and write.stamp.step.value == "frame 1"
  expect scratch.get(second, 1) fails Fault { problem: :unwritten(_), .. }

  scratch.set(second, 0, 8)
  expect scratch.get(second, 0) == 8
}

test "a view from before a reset never works again, and nor do views cut from it" {
  var scratch = Watched<Int>.new(4)
  first = scratch.carve("sums", 0, 4)
  var current = first
  for _ in 0..300 {
    current = scratch.reset(current)
    scratch.set(current, 0, 1)
    expect scratch.get(first, 0) fails Fault { problem: :stale_view, .. }
    expect scratch.set(first.slice(0, 1), 0, 2) fails Fault { problem: :stale_view, .. }
    expect scratch.reset(first) fails Fault { problem: :stale_view, .. }
    expect scratch.release(first) fails Fault { problem: :stale_view, .. }
    expect scratch.get(current, 0) == 1
  }
}

test "a reset through a slice covers the whole region, and no other" {
  var scratch = Watched<Int>.new(6)
  left = scratch.carve("left", 0, 4)
  right = scratch.carve("right", 4, 2)
  scratch.set(left, 3, 1)
  scratch.set(right, 0, 2)

  fresh = scratch.reset(left.slice(0, 1))
  expect fresh.size == 4 and fresh.generation() == 2
  expect scratch.get(fresh, 3) fails Fault { problem: :stale_value(_), .. }
  expect scratch.get(right, 0) == 2
}

test "carving the same region again revives neither its views nor its values" {
  var scratch = Watched<Int>.new(4)
  first = scratch.carve("sums", 0, 4)
  scratch.set(first, 0, 7)
  scratch.release(first)
  expect scratch.inspect(0) is some(cell) and cell.owner is none

  second = scratch.carve("sums", 0, 4)
  expect scratch.set(first, 0, 1) fails Fault { problem: :released(_), .. }
  expect scratch.release(first) fails Fault { problem: :released(_), .. }
  expect scratch.get(second, 0) fails Fault { problem: :stale_value(_), .. }
}

test "another buffer's view of a later generation is refused" {
  var ours = Watched<Int>.new(4), theirs = Watched<Int>.new(4)
  _ = ours.carve("sums", 0, 4)
  later = theirs.reset(theirs.carve("sums", 0, 4))
  expect ours.set(later, 0, 1) fails Fault { problem: :foreign_view, .. }
}
