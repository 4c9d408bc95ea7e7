#!/bin/sh
# Runs a bar, a strip, a cube and a flow at full size, with their cells in five orders. Each has to
# get the right answer within its limit in bench/orders.stet.
set -eu
folder=$(mktemp -d)
trap 'rm -r "$folder"' EXIT
stet build bench/orders.stet -o "$folder/orders"
"$folder/orders" bar long_bar strip cube cube_edges flow
