#!/bin/sh
# README.md's two whole examples have to run as it shows them, in a project that imports the package.
set -eu
. test/helpers
readme=$PWD/README.md
become_an_importer

# Prints the block of README.md that has this text in it.
block_with() {
  awk -v wanted="$1" '
    /^```/ { if (is_inside && index(block, wanted)) printf "%s", block; is_inside = !is_inside; block = ""; next }
    { block = block $0 "\n" }
  ' "$readme"
}

# The one test in this file has to pass, and reach its `expect`.
passes() {
  stet test "$1" > output 2>&1 || { cat output; exit 1; }
  echo "ok: 1 test, 1 run." | shows
  if grep "Not tested" output; then exit 1; fi
}

block_with "fn sum_of_evens" > main.stet
[ "$(stet run main.stet)" = 4 ]
passes main.stet

block_with "fn draw" > drawing.stet
passes drawing.stet

# With the bug that it suggests, the program gives the same answer, and the test shows its report.
sed 's/total = .*/total = scratch.get_all(evens).sum()/' main.stet > failing.tests
cp failing.tests main.stet
[ "$(stet run main.stet)" = 4 ]
run
report=$(block_with "logged  faults = 1 fault")
[ -n "$report" ]
echo "$report" | shows
