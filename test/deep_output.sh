#!/bin/sh
# However deep its regions are, a test has to show its first fault's origin, if no name has over 20
# bytes. Here every name has 20, the fault has every line that can come before its origin, and there's
# another fault for each level. With --writes, each level also leaves an unread write.
set -eu
. test/helpers

if [ "${1:-}" = --writes ]; then
  has_writes=true depths=200000
else
  has_writes=false depths="1 10 11 100 200000"
fi

for depth in $depths; do
  cat > "$folder/failing.tests" <<END
import scratch_buffer { Watched, panic_on_faults }

const name = "twenty bytes of name"

fn misuse(edit scratch: Watched<Int>) {
  scratch.step(name)
  var view = scratch.carve(name, 0, 2)
  for _ in 1..$depth {
    if $has_writes { scratch.set(view, 0, 7) }
    view = scratch.carve_inner(view, name, 0, 2)
  }

  scratch.store(view, 1, scratch.load(view, 0))
  for _ in 0..$depth { _ = scratch.get(view, 1) catch _ { 0 } }
}

test "in a run" { Watched<Int>.run(2, name: name, misuse) }

test "at the end" {
  var scratch = Watched<Int>.new(2, name: name)
  misuse(edit scratch)
  report = scratch.report()
  panic_on_faults([report, report, report])
}
END

  origin='^  origin: load twenty.*name\[0\] (cell 0, generation 1), call [0-9]* in step "twenty.*name"$'
  for title_and_count in "in a run:1" "at the end:3"; do
    run --only "${title_and_count%:*}"
    if [ "$(grep -c "$origin" "$folder/output")" -lt "${title_and_count#*:}" ]; then
      echo "at a depth of $depth, an origin is missing ${title_and_count%:*}:"
      cat "$folder/output"
      exit 1
    fi
  done
done
