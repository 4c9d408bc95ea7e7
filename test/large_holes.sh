#!/bin/sh
# Lists the loop holes of a sheet of about 180,000 triangles with 200 gaps, and of 3,000 sensors with
# about 50,000 triangles. Each has to take under 20 seconds.
set -eu
folder=$(mktemp -d)
trap 'rm -r "$folder"' EXIT
stet build bench/main.stet -o "$folder/bench"

lists() {
  "$folder/bench" "$1" "$2" 1 | tee "$folder/out"
  ms=$(sed -n "s/^$3, \([0-9]*\) ms to list\$/\1/p" "$folder/out")
  [ -n "$ms" ] || { echo "expected $3"; exit 1; }
  [ "$ms" -lt 20000 ] || { echo "too slow"; exit 1; }
}

# The gaps are 1, 2 and 3 squares wide in turn: 67 rings of 4 edges, 67 of 8 and 66 of 12.
lists gaps 302 "200 borders of 1596 cells in all"
lists dropped 3000 "132 borders of 788 cells in all"
