#!/bin/sh
# Lists the loop holes of a sheet of about 180,000 triangles with 200 gaps, and of 3,000 sensors with
# about 50,000 triangles. Each has to take under 20 seconds. Given those rings back, with its cells
# shuffled and turned, each has to keep them all in place, in at most twice the time.
set -eu
folder=$(mktemp -d)
trap 'rm -r "$folder"' EXIT
stet build bench/main.stet -o "$folder/bench"

lists() {
  : > "$folder/first"
  : > "$folder/again"
  for _ in 1 2 3; do
    "$folder/bench" "$1" "$2" 1 | tee "$folder/out"
    ms=$(sed -n "s/^$3 borders of $4 cells in all, \([0-9]*\) ms to list\$/\1/p" "$folder/out")
    [ -n "$ms" ] || { echo "expected $3 borders of $4 cells in all"; exit 1; }
    [ "$ms" -lt 20000 ] || { echo "too slow"; exit 1; }
    echo "$ms" >> "$folder/first"

    ms=$(sed -n "s/^$3 rings kept in place, \([0-9]*\) ms to list again\$/\1/p" "$folder/out")
    [ -n "$ms" ] || { echo "expected $3 rings kept in place"; exit 1; }
    echo "$ms" >> "$folder/again"
  done

  # A busy machine can slow any one run, so this compares the quickest of each.
  first=$(sort -n "$folder/first" | head -n 1)
  again=$(sort -n "$folder/again" | head -n 1)
  [ "$again" -le $((2 * first)) ] || { echo "known rings more than double the time"; exit 1; }
}

# The gaps are 1, 2 and 3 squares wide in turn: 67 rings of 4 edges, 67 of 8 and 66 of 12.
lists gaps 302 200 1596
lists dropped 3000 132 788
