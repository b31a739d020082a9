#!/bin/sh
# Runs the built demo. Each planted mistake has to be warned of early, and really deadlock later.
set -e
mkdir -p tmp
stet build demo/main.stet -o tmp/demo > /dev/null
tmp/demo > tmp/demo.txt

grep -qx 'No deadlock in 10,000 swings, and 0 warnings.' tmp/demo.txt
test "$(grep -c '^Swing [1-3]: Possible deadlock' tmp/demo.txt)" = 6
test "$(grep -cE '^Swing [0-9]{2,}: DEADLOCK' tmp/demo.txt)" = 6
grep -q '^Swing 106: DEADLOCK, with the span 30 degrees open' tmp/demo.txt
grep -q 'held brake (test_brake, event [0-9]*) with interrupts enabled at level 2 ' tmp/demo.txt

# The same seed gives the same run, and another gives a different one.
tmp/demo --seed 1 | cmp - tmp/demo.txt
test "$(tmp/demo --seed 2)" != "$(cat tmp/demo.txt)"
