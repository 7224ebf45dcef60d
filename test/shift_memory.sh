#!/bin/sh
# A program that shifts 50 million cells of an Unwatched has to peak within 10 MB of one that doesn't.
set -eu
. test/helpers

if ! /usr/bin/time -f %M true 2> /dev/null; then
  echo "this needs GNU time" > "$SKIP_FILE"
  exit 0
fi

stet build bench/shift.stet -o "$folder/shift"

# Makes a copy of this kind, which has to leave these in the first and last cells.
copy() {
  /usr/bin/time -f %M -o "$folder/$1" "$folder/shift" 50000000 "$1" > "$folder/output"
  echo "$2 $3" | diff - "$folder/output"
  extra_kb=$(($(cat "$folder/$1") - $(cat "$folder/none")))
  if [ "$extra_kb" -gt 9765 ]; then
    echo "the copy \"$1\" took another $extra_kb KB"
    exit 1
  fi
}

copy none 0 49999999
copy up 0 49999998
copy down 1 49999999
copy odd 0 49999998
