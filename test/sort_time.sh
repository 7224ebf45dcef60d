#!/bin/sh
# A merge sort of 65,536 items, with inner regions for its temporaries, has to take under 10 seconds.
set -eu

mkdir -p tmp
folder=$(mktemp -d tmp/sort_time.XXXXXX)
trap 'rm -r "$folder"' EXIT

stet build bench/merge_sort.stet --dev -o "$folder/merge_sort"
timeout 10 "$folder/merge_sort" 65536 > "$folder/output"
diff - "$folder/output" <<'END'
unwatched: sorted is true
watched: sorted is true
0 faults
0 writes were never read
END
