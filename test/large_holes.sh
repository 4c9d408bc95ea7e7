#!/bin/sh
# Lists the loop holes of a large sheet and of sensors. bench/large_holes.stet has the limits.
set -eu
folder=$(mktemp -d)
trap 'rm -r "$folder"' EXIT
stet build bench/large_holes.stet -o "$folder/large_holes"
"$folder/large_holes"
