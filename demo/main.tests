import system { FakeLog, FakeStdout }

test "the plain array hides the bug, and the watched buffer explains it" {
  var stdout = FakeStdout.new()
  code = with Console = edit stdout, Log = FakeLog.new() { main() }
  expect code == 0

  printed = stdout.out.utf8_lossy()
  expect printed.contains("plain array: [10, 22]\nwatched: stopped\n1 fault\n")
  expect printed.contains("left over from: set input[3] (cell 3, generation 2)")
  expect printed.contains(
    `step "clear": 1 write to padded[3] (region at cell 4), overwritten in step "stage"`
  )
  expect printed.ends_with("[10, 18]\nwatched: [10, 18]\n0 faults\n0 writes were never read\n")
}
