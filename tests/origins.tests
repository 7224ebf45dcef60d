import scratch_buffer { Fault, Origin, Watched }

fn last_origin(scratch: Watched<Int>) -> Origin {
  match scratch.faults[scratch.faults.size - 1].problem {
    :unwritten(origin) | :stale_value(origin) => origin
    else => panic("the last fault isn't about a value")
  }
}

test "a swap with an unwritten cell is allowed, and moves the value and the gap" {
  var scratch = Watched<Int>.new(2)
  pair = scratch.carve("pair", 0, 2)
  scratch.set(pair, 0, 7)
  first = scratch.load(pair, 0)
  second = scratch.load(pair, 1)
  scratch.store(pair, 0, second)
  scratch.store(pair, 1, first)
  expect scratch.faults.is_empty()

  expect scratch.get(pair, 1) == 7 and scratch.use(first) == 7
  expect scratch.get(pair, 0) fails Fault { problem: :unwritten(_), .. }
  expect last_origin(scratch).first_read.cell == 1
  expect scratch.use(second) fails Fault { problem: :unwritten(_), call: :use, .. }
  expect last_origin(scratch).first_read.cell == 1
}

test "a long chain of copies keeps its origin, its length and its latest stores" {
  var scratch = Watched<Int>.new(21)
  row = scratch.carve("row", 0, 21)
  for index in 0..20 { scratch.store(row, index + 1, scratch.load(row, index)) }

  expect scratch.get(row, 20) fails Fault { .. }
  origin = last_origin(scratch)
  expect origin.first_read.cell == 0 and origin.copy_count == 20
  expect origin.latest_copies.map(write => write.cell) == [13, 14, 15, 16, 17, 18, 19, 20]
}

test "writing the source later doesn't mend a copy, but writing over the copy does" {
  var scratch = Watched<Int>.new(2)
  pair = scratch.carve("pair", 0, 2)
  scratch.store(pair, 1, scratch.load(pair, 0))
  scratch.set(pair, 0, 7)
  expect scratch.get(pair, 1) fails Fault { problem: :unwritten(_), .. }
  scratch.set(pair, 1, 8)
  expect scratch.get(pair, 1) == 8
}

test "a copy from before a reset is good, and one from after it is stale" {
  var scratch = Watched<Int>.new(3)
  source = scratch.carve("source", 0, 1)
  kept = scratch.carve("kept", 1, 2)
  scratch.set(source, 0, 7)
  scratch.store(kept, 0, scratch.load(source, 0))
  scratch.store(kept, 1, scratch.load(scratch.reset(source), 0))

  expect scratch.get(kept, 0) == 7
  expect scratch.get(kept, 1) fails Fault { problem: :stale_value(_), .. }
  expect last_origin(scratch).stale_write?.region.name == "source"
}

test "an origin follows a copy into another buffer" {
  var front = Watched<Int>.new(1), back = Watched<Int>.new(1)
  shown = front.carve("shown", 0, 1)
  drawn = back.carve("drawn", 0, 1)
  front.store(shown, 0, back.load(drawn, 0))
  expect front.get(shown, 0) fails Fault { .. }
  expect last_origin(front).first_read.region.name == "drawn"
}

test "a copy can't stray or go through an old view" {
  var scratch = Watched<Int>.new(2)
  left = scratch.carve("left", 0, 1)
  _ = scratch.carve("right", 1, 1)
  held = scratch.load(left, 0)
  expect scratch.load(left, 1) fails Fault { problem: :neighbor, .. }
  expect scratch.store(left, 1, held) fails Fault { problem: :neighbor, .. }

  _ = scratch.reset(left)
  expect scratch.load(left, 0) fails Fault { problem: :stale_view, .. }
  expect scratch.store(left, 0, held) fails Fault { problem: :stale_view, .. }
}
