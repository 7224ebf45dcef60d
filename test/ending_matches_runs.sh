#!/bin/sh
# Ends a test on every mix of one to three buffers, each with no fault, one or 400. It has to show
# just what a run shows of each, however much there is to say about the others.
set -eu
. test/helpers

cat > "$folder/failing.tests" <<'END'
import scratch_buffer { Watched, panic_on_faults }

// Each round leaves an unread write that gets a line of its own.
fn misuse<T: Copy + Owned>(edit scratch: Watched<T>, value: T, faults: Int) {
  row = scratch.carve("row", 0, 4)
  for round in 0..=faults {
    scratch.step("round {round}")
    scratch.set(row, 1, value)
    if round > 0 { _ = scratch.get(row, 0) catch _ { value } }
  }
}

fn used<T: Copy + Owned>(name: Str, value: T, faults: Int) -> Watched<T> {
  var scratch = Watched<T>.new(8, name: name)
  misuse(edit scratch, value, faults)
  scratch
}
END

# A buffer is named by its place in the mix, which decides its type, and by its number of faults.
# This sets the type, and the arguments that give a value of it and that number.
describe() {
  case $1 in
    a*) type=Int arguments="7, ${1#a}" ;;
    b*) type=Text arguments="\"seven\", ${1#b}" ;;
    c*) type=Bool arguments="true, ${1#c}" ;;
  esac
}

add_ending() {
  echo "$*" >> "$folder/mixes"
  echo "test \"end $*\" {"
  echo "  panic_on_faults(["
  for buffer; do
    describe "$buffer"
    echo "    used<$type>(\"$buffer\", $arguments).report(),"
  done
  echo "  ])"
  echo "}"
}

{
  for buffer in a0 a1 a400 b0 b1 b400 c0 c1 c400; do
    describe $buffer
    echo "test \"run $buffer\" {"
    echo "  Watched<$type>.run(8, name: \"$buffer\", (edit s) => misuse(edit s, $arguments))"
    echo "}"
  done

  for a in a0 a1 a400; do
    add_ending $a
    for b in b0 b1 b400; do
      add_ending $a $b
      for c in c0 c1 c400; do add_ending $a $b $c; done
    done
  done
} >> "$folder/failing.tests"

run -v

# The runner prints this for each test that fails, where a part of a report may have several lines:
#
#   failing.tests:20: failed: "TITLE"
#     it stopped: …
#     logged  NAME = 1 fault
#   call 3 in step …
#     again: …
#
# For the test with this title, this prints "failed" if it did, and then each part that it shows, on
# one line and without its name. A run and an ending name their parts differently.
outcome() {
  awk -v heading="failed: \"$1\"" '
    function end_part() { if (part != "") print part; part = "" }

    # A part goes on until the next value, the end of its test or the next test.
    /^  (logged |again:)/ || / failed: "/ { end_part() }
    / failed: "/ { is_wanted = index($0, heading); if (is_wanted) print "failed" }

    # The value "misused" is left out, since a run has none.
    is_wanted && /^  logged  [^ ]*(faults|unread)[^ ]* = / { sub(/^[^=]*= /, ""); part = $0; next }
    part != "" { part = part "|" $0 }
    END { end_part() }
  ' "$folder/output"
}

# If that found nothing, every comparison below would pass. A run has "failed" and two parts.
[ "$(outcome "run a400" | wc -l)" = 3 ]

while read -r mix; do
  # An ending fails once, however many of the runs do. No two buffers have a part in common, since
  # each names its own buffer, so "failed" is the only line that `sort -u` can drop.
  for buffer in $mix; do outcome "run $buffer"; done | sort -u > "$folder/wanted"
  if ! outcome "end $mix" | sort | diff "$folder/wanted" -; then
    echo "a test that ends on $mix doesn't show what their runs do"
    exit 1
  fi
done < "$folder/mixes"
