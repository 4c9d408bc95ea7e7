#!/bin/sh
# Gives large sets their own rings back. bench/known_rings.stet says what each has to do.
set -eu
folder=$(mktemp -d)
trap 'rm -r "$folder"' EXIT
stet build bench/known_rings.stet -o "$folder/known_rings"
"$folder/known_rings"
