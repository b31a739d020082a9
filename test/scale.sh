#!/bin/sh
# Runs 20 million events of each load through the built benchmark, and checks its answers and speed.
set -e
mkdir -p tmp
stet build bench/scale.stet -o tmp/scale > /dev/null
tmp/scale > tmp/scale.txt 2> tmp/scale_times.txt
cat tmp/scale.txt tmp/scale_times.txt

# Careful firmware has no hazards until its last mistake, with or without remembering chains.
test "$(grep -c ' 0 warnings and 1 for a last mistake$' tmp/scale.txt)" = 6

# Reckless firmware has a great many, and as many either way.
test "$(grep -c '^tangled.* 716089 warnings and 0 ' tmp/scale.txt)" = 2

# Each load takes a second or two at most. This leaves room for a slow or busy machine.
awk '{ if ($3 > 20000 || $4 != "ms") exit 1 } END { if (NR != 8) exit 1 }' tmp/scale_times.txt
