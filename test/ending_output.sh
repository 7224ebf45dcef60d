#!/bin/sh
# Checks what a user sees when a test ends on buffers that it made with Watched.new.
set -eu
. test/helpers

cat > "$folder/failing.tests" <<'END'
import scratch_buffer { Fault, Scratch, Watched, panic_on_faults }

test "one buffer" {
  var scratch = Watched<Int>.new(100_001)
  row = scratch.carve("row", 0, 100_000)
  scratch.fill(row, 1)
  scratch.set(row, 100_000, 1) catch Fault { .. } {}
  panic_on_faults([scratch.report()])
}

test "only the second" {
  var front = Watched<Int>.new(8, name: "front"), back = Watched<Int>.new(8, name: "back")
  front.set(front.carve("a", 0, 4), 0, 7)
  _ = back.get(back.carve("b", 0, 4), 1) catch _ { 0 }
  panic_on_faults([front.report(), back.report()])
}

data OutOfPaper {}

fn draw(edit front: Watched<Int>, edit back: Watched<Text>, gives_up: Bool) {
  a = front.carve("a", 0, 4)
  for _ in 0..400 { _ = front.get(a, 0) catch _ { 0 } }
  if gives_up { fail OutOfPaper {} }
  _ = back.get(back.carve("b", 0, 4), 1)
}

// This is written as README.md shows.
fn try_drawing(gives_up: Bool) {
  var front = Watched<Int>.new(8, name: "front"), back = Watched<Text>.new(8, name: "back")
  draw(edit front, edit back, gives_up) catch problem {
    panic_on_faults([front.report(), back.report()])
    fail problem
  }

  panic_on_faults([front.report(), back.report()])
}

test "two buffers" { try_drawing(false) }

test "gives up" { try_drawing(true) }

test "six buffers" {
  panic_on_faults(List.filled_by(6, position => {
    var scratch = Watched<Int>.new(1, name: "buffer {position}")
    one = scratch.carve("one", 0, 1)
    if position != 1 { _ = scratch.get(one, 0) catch _ { 0 } }
    scratch.set(one, 0, 7)
    scratch.report()
  }))
}
END

run --only "one buffer"
shows <<'END'
1 fault
call 100002 in step "start": set at index 100000 of a view of size 100000 strays out of its region
  region: row (generation 1, 100,000 cells from 0), since call 1 in step "start"
END
shows <<'END'
100,000 writes were never read
step "start": 100,000 writes to row[0..=99999] (region at cell 0), still in the buffer
END

# Nothing is shown of a buffer with no fault, even if it has an unread write.
run --only "only the second"
echo "a scratch buffer was misused" | shows
shows <<'END'
  logged  misused = [1]
  logged  faults[0] = 1 fault
END
shows <<'END'
  origin: get back/b[1] (cell 1, generation 1), call 2 in step "start"
  logged  unread[0] = 0 writes were never read
END
[ "$(grep -c "front/a" "$folder/output")" = 0 ]

run --only "two buffers"
shows <<'END'
400 faults
END
shows <<'END'
  origin: get front/a[0] (cell 0, generation 1), call 2 in step "start"
END
shows <<'END'
  origin: get back/b[1] (cell 1, generation 1), call 2 in step "start"
END

# The code's own failure doesn't hide the faults that it caught.
run --only "gives up"
shows <<'END'
400 faults
END

# Buffers after the third share its space, and one with no fault is left out.
run --only "six buffers"
shows <<'END'
misused = [0, 2, 3, 4, 5]
END
for position in 0 2 3 4 5; do
  echo "  origin: get buffer $position/one[0] (cell 0, generation 1)" | shows
  echo "step \"start\": 1 write to buffer $position/one[0] (region at cell 0)" | shows
done
[ "$(grep -c "buffer 1" "$folder/output")" = 0 ]
