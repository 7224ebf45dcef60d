import bytes

fn memory_after(run: Run) -> Int {
  var scratch = Watched<Int>.new(8)
  expect total_of(edit scratch, run) == run.frames * (run.frames + 1) / 2
  bytes.memory_size(scratch) else panic("a buffer can be measured")
}

test "a buffer holds no more after many frames than after one" {
  run = Run { frames: 1, older_regions: each(0, 100), releases_first: each(false, true) }
  expect memory_after(Run { ..run, frames: 10_000 }) == memory_after(run) < 1_000_000
}
