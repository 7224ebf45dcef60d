#!/bin/sh
# Checks what a user sees when a test ends on buffers that it made with Watched.new.
set -eu
. test/output_helpers

cat > "$folder/failing.tests" <<'END'
import scratch_buffer { Fault, Scratch, Watched }

test "one buffer" {
  var scratch = Watched<Int>.new(100_001)
  row = scratch.carve("row", 0, 100_000)
  scratch.fill(row, 1)
  scratch.set(row, 100_000, 1) catch Fault { .. } {}
  scratch.check()
}

fn draw(edit front: Watched<Int>, edit back: Watched<Text>) {
  a = front.carve("a", 0, 4)
  for _ in 0..400 { _ = front.get(a, 0) catch _ { 0 } }
  _ = back.get(back.carve("b", 0, 4), 1)
}

test "two buffers" {
  var front = Watched<Int>.new(8, name: "front"), back = Watched<Text>.new(8, name: "back")
  draw(edit front, edit back) catch Fault { .. } {}
  front.check()
  back.check()
}
END

run --only "one buffer"
shows <<'END'
1 fault
call 100002 in step "start": set at index 100000 of a view of size 100000 strays out of its region
  region: row (generation 1, 100,000 cells from 0), since call 1 in step "start"
END
shows <<'END'
100,000 writes were never read
step "start": 100,000 writes to row[0..=99999] (region at cell 0), still in the buffer
END

run --only "two buffers"
shows <<'END'
400 faults
END
shows <<'END'
  origin: get front/a[0] (cell 0, generation 1), call 2 in step "start"
END
shows <<'END'
  origin: get back/b[1] (cell 1, generation 1), call 2 in step "start"
END
