import runtime
import scratch_buffer { Watched, panic_on_faults }
import sim
import tasks

test "a clean run returns the code's result, even with a write that's never read" {
  report = Watched<Int>.run(4, (edit scratch) => {
    scratch.set(scratch.carve("sums", 0, 4), 0, 7)
    scratch.report()
  })

  expect report.faults.is_empty() and report.unread.size == 1
}

data OutOfPaper {}

test "the code's own failure passes through" {
  expect Watched<Int>.run(4, (edit _scratch) => fail OutOfPaper {}) fails OutOfPaper {}
}

test "a fault causes a panic, whether or not it's caught" {
  sim.allow_panics(1)
  is_caught = each(true, false)
  expect tasks.isolated(() => Watched<Int>.run(4, (edit scratch) => {
    _ = scratch.get(scratch.carve("sums", 0, 4), 0) catch fault {
      if is_caught { 0 } else { fail fault }
    }
  })) fails tasks.StopReport { .. }

  expect runtime.last_stop() is some(stop) and stop.message.contains("buffer was misused")
}

test "a run checks only the buffer that's left in its place" {
  expect Watched<Int>.run(8, (edit scratch) => {
    _ = scratch.get(scratch.carve("row", 0, 4), 0) catch _ { 0 }
    scratch = Watched<Int>.new(8)
    7
  }) == 7
}

test "a test that ends on buffers with no fault passes, even with writes that are never read" {
  var front = Watched<Int>.new(8, name: "front"), back = Watched<Text>.new(8, name: "back")
  front.set(front.carve("a", 0, 4), 0, 7)
  back.set(back.carve("b", 0, 4), 1, "seven")
  expect panic_on_faults([front.report(), back.report()]) succeeds
  expect panic_on_faults([]) succeeds
}
