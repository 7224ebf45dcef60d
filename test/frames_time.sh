#!/bin/sh
# 5 million frames that each rewind have to take under 10 seconds, whether or not they release their
# regions first, and however many older regions there are.
set -eu
. test/helpers

stet build bench/frames.stet -o "$folder/frames"
for older_regions in 0 100000; do
  for ending in leave release; do
    timeout 10 "$folder/frames" 5000000 "$older_regions" "$ending" > "$folder/output"
    diff - "$folder/output" <<'END'
unwatched: 12500002500000
watched: 12500002500000
0 faults
0 writes were never read
END
  done
done
