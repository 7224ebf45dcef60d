#!/bin/sh
# Checks what a user sees when Watched.run stops a test. Only the test runner is shown a panic's
# values, so this writes tests that fail, and reads what the runner prints.
set -eu
. test/helpers

cat > "$folder/failing.tests" <<'END'
import scratch_buffer { Scratch, Watched }
import /tests/helpers { nest }

data OutOfPaper {}

fn misuse(edit scratch: Watched<Int>, caught_faults: Int) {
  row = scratch.carve("row", 0, 4)
  scratch.step("work")
  scratch.set(row, 1, 7)
  for _ in 0..caught_faults { _ = scratch.get(row, 0) catch _ { 0 } }
}

test "uncaught" {
  Watched<Int>.run(8, (edit scratch) => {
    misuse(edit scratch, 1)
    scratch.set(scratch.carve("pair", 4, 2), 2, 0)
  })
}

test "gives up" {
  Watched<Int>.run(8, (edit scratch) => {
    misuse(edit scratch, 2)
    fail OutOfPaper {}
  })
}

test "many" { Watched<Int>.run(8, (edit scratch) => misuse(edit scratch, 400)) }

test "cut short" {
  Watched<Int>.run(8, (edit scratch) => {
    row = scratch.carve("row", 0, 4)
    for _ in 0..400 { _ = scratch.get(row, 0) catch _ { 0 } }
  })
}

type Advice = ignored | stop_catching | fail_first

fn divide<S: Scratch<Int>>(edit scratch: S, advice: Advice) -> Int {
  row = scratch.carve("row", 0, 4)
  count = if advice is :stop_catching { scratch.get(row, 0) } else { scratch.get(row, 0) catch _ { 0 } }
  if advice is :fail_first { fail OutOfPaper {} }
  10 / count
}

test "divides" { _ = Watched<Int>.run(8, (edit scratch) => divide(edit scratch, :ignored)) }
test "no catch" { _ = Watched<Int>.run(8, (edit scratch) => divide(edit scratch, :stop_catching)) }
test "fails first" { _ = Watched<Int>.run(8, (edit scratch) => divide(edit scratch, :fail_first)) }

test "deep" {
  Watched<Int>.run(8, (edit scratch) => {
    outermost = scratch.carve("remainder", 0, 4)
    view = nest(edit scratch, outermost, List.filled(99, Text("remainder")))
    scratch.store(view, 1, scratch.load(view, 0))
    _ = scratch.get(view, 1)
  })
}
END

run --only uncaught
shows <<'END'
2 faults
call 3 in step "work": get at index 0 of a view of size 4 needs a value that was never written
  region: row (generation 1, 4 cells from 0), since call 1 in step "start"
  cell 0 belongs to row (generation 1, 4 cells from 0)
  origin: get row[0] (cell 0, generation 1), call 3 in step "work"
call 5 in step "work": set at index 2 of a view of size 2 strays out of its region
  region: pair (generation 1, 2 cells from 4), since call 4 in step "work"
  cell 6 belongs to no region
END
shows <<'END'
1 write was never read
step "work": 1 write to row[1] (region at cell 0), still in the buffer
END

# The code's own failure doesn't hide the faults that it caught.
run --only "gives up"
shows <<'END'
2 faults
call 3 in step "work": get at index 0
END

# The runner cuts a long value short, as README.md says. The count, the first faults and the unread
# writes still have to be shown.
run --only many
shows <<'END'
400 faults
call 3 in step "work": get at index 0 of a view of size 4 needs a value that was never written
END
shows <<'END'
  origin: get row[0] (cell 0, generation 1), call 8 in step "work"
END
shows <<'END'
1 write was never read
step "work": 1 write to row[1] (region at cell 0), still in the buffer
END

# This is exactly where it's cut, and what the runner calls each part.
run --only "cut short"
{
  echo '  logged  faults = 400 faults'
  for call in 2 3 4 5 6 7 8; do
    echo "call $call in step \"start\": get at index 0 of a view of size 4 needs a value that was never written"
    echo '  region: row (generation 1, 4 cells from 0), since call 1 in step "start"'
    if [ $call = 8 ]; then break; fi
    echo '  cell 0 belongs to row (generation 1, 4 cells from 0)'
    echo "  origin: get row[0] (cell 0, generation 1), call $call in step \"start\""
  done
  echo '  cell 0 belongs to row (generation 1, 4 cells from 0)…'
  echo '  logged  unread = 0 writes were never read'
} | shows

# A deep region's path leaves room for the origin.
run --only deep
shows <<'END'
  origin: load remainder/(91 more)/remainder/remainder/remainder/remainder/remainder/remainder/remainder/remainder[0] (cell 0, generation 1), call 101 in step "start"
  copied by: store remainder/(91 more)/
END

# A panic in the code ends the test before the run can report. README.md has two ways to see the fault.
run --only divides
echo DivZero | shows
for title in "no catch" "fails first"; do
  run --only "$title"
  shows <<'END'
call 2 in step "start": get at index 0 of a view of size 4 needs a value that was never written
END
done

# When several tests fail, README.md says that -v shows each one's report.
run -v
shows <<'END'
call 5 in step "work": set at index 2
END
shows <<'END'
call 4 in step "work": get at index 0 of a view of size 4 needs a value that was never written
END
shows <<'END'
400 faults
END
[ "$(grep -c "1 write was never read" "$folder/output")" = 3 ]
