#!/bin/sh
# Runs millions of events with tries through the built benchmark, and checks its answers and speed.
set -e
mkdir -p tmp
stet build bench/tries.stet -o tmp/tries > /dev/null
tmp/tries > tmp/tries.txt 2> tmp/tries_times.txt

diff - tmp/tries.txt <<'END'
up to 8 locks, remembering 262144 chains: 0 warnings, and 1 for a last mistake
up to 48 locks, remembering 262144 chains: 0 warnings, and 1 for a last mistake
up to 8 locks, remembering 0 chains: 0 warnings, and 1 for a last mistake
up to 48 locks, remembering 0 chains: 0 warnings, and 1 for a last mistake
END

# Each load takes a second or so. This leaves room for a slow or busy machine.
awk '{ if ($3 > 20000 || $4 != "ms") exit 1 }' tmp/tries_times.txt
