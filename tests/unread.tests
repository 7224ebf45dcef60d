import scratch_buffer { Report, Watched }

fn unread_cells(scratch: Watched<Int>) -> List<Int> {
  scratch.report().unread.map(unread => Int(unread.write.cell))
}

test "unread writes are listed in order, with what became of each" {
  var scratch = Watched<Int>.new(5)
  kept = scratch.carve("kept", 0, 2)
  reused = scratch.carve("reused", 2, 2)
  freed = scratch.carve("freed", 4, 1)
  scratch.set(kept, 1, 1)
  scratch.set(reused, 1, 2)
  scratch.set(reused, 0, 3)
  scratch.set(freed, 0, 4)
  scratch.set(kept, 0, 5)

  scratch.step("later")
  scratch.set(kept, 0, 6)
  fresh = scratch.reset(reused)
  scratch.set(fresh, 0, 7)
  scratch.release(freed)
  expect scratch.get(kept, 0) == 6 and scratch.get(fresh, 0) == 7

  expect unread_cells(scratch) == [1, 3, 2, 4, 0]
  expect scratch.report().unread.map(unread => unread.fate)
      is [:pending, :discarded, :discarded, :discarded, :overwritten(stamp)]
    and stamp.step.value == "later"
}

test "a copy reads its source, and is itself a write" {
  var scratch = Watched<Int>.new(4)
  row = scratch.carve("row", 0, 4)
  scratch.set(row, 0, 7)
  scratch.store(row, 1, scratch.load(row, 0))
  scratch.store(row, 3, scratch.load(row, 2))  // Nothing is lost with a copy of garbage.
  expect unread_cells(scratch) == [1]
}

test "a refused read doesn't count as a read, and nor does a look at the records" {
  var scratch = Watched<Int>.new(2)
  left = scratch.carve("left", 0, 1)
  right = scratch.carve("right", 1, 1)
  scratch.set(right, 0, 7)
  _ = scratch.inspect(1)
  expect scratch.get(left, 1) fails _
  expect scratch.get(scratch.reset(right), 0) fails _
  expect unread_cells(scratch) == [1]
}

test "a check fails for a fault that was caught, but not for an unread write" {
  var scratch = Watched<Int>.new(2)
  pair = scratch.carve("pair", 0, 2)
  scratch.set(pair, 0, 7)
  expect scratch.check() succeeds

  _ = scratch.get(pair, 1) catch _ { 0 }
  expect scratch.check() fails Report { faults: [_], unread: [_] }
}
