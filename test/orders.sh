#!/bin/sh
# Runs the large shapes of bench/orders.stet, with their cells in five orders. Each has to get the
# right answer within its limit.
set -eu
folder=$(mktemp -d)
trap 'rm -r "$folder"' EXIT
stet build bench/orders.stet -o "$folder/orders"
"$folder/orders" bar long_bar strip cube cube_edges flow ladder
