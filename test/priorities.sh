#!/bin/sh
# Runs millions of events with priorities through the built benchmark, and checks its answers and
# speed.
set -e
mkdir -p tmp
stet build bench/priorities.stet -o tmp/priorities > /dev/null
tmp/priorities > tmp/priorities.txt 2> tmp/priorities_times.txt

# Correct firmware gets no warning. In the last load, each of the 400 * 401 / 2 pairs of a class and
# one that it leads to gets one, as the rising priority passes the falling level.
diff - tmp/priorities.txt <<'END'
3 priorities: 0 warnings, last mistake caught: true
255 priorities: 0 warnings, last mistake caught: true
creeping: 80200 warnings, 80200 at priority 128
END

# Each load takes under a second. This leaves room for a slow or busy machine.
awk '{ if ($3 > 20000 || $4 != "ms") exit 1 }' tmp/priorities_times.txt
