#!/bin/sh
# Runs millions of events with early releases through the built benchmark, and checks its answers
# and speed.
set -e
mkdir -p tmp
stet build bench/releases.stet -o tmp/releases > /dev/null
tmp/releases > tmp/releases.txt 2> tmp/releases_times.txt
cat tmp/releases_times.txt

diff - tmp/releases.txt <<'END'
holding_64: 0 warnings, and 1 for a last mistake
holding_256: 0 warnings, and 1 for a last mistake
log_oldest_first: 0 warnings, and 1 for a last mistake
log_newest_first: 0 warnings, and 1 for a last mistake
END

# Each load has to take under 5 s.
awk '{ if ($3 >= 5000 || $4 != "ms") exit 1 }' tmp/releases_times.txt
