#!/bin/sh
# A merge sort of 65,536 items, with inner regions for its temporaries, has to take under 10 seconds.
set -eu
. test/helpers

stet build bench/merge_sort.stet --dev -o "$folder/merge_sort"
timeout 10 "$folder/merge_sort" 65536 > "$folder/output"
diff - "$folder/output" <<'END'
unwatched: sorted is true
watched: sorted is true
0 faults
0 writes were never read
END
