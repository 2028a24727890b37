#!/bin/sh
# Runs the drills of tests/long_drill.stet, which would take minutes if they weren't optimized.
set -e
folder=$(mktemp -d)
trap 'rm -r "$folder"' EXIT
stet build tests/long_drill.stet -o "$folder/long_drill"
"$folder/long_drill"
