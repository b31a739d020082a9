#!/bin/sh
# Runs 300 million events through the built benchmark, and checks every explanation by a checksum.
# The answers are those that the validator gave before it was tuned.
set -e
mkdir -p tmp
stet build bench/long_run.stet -o tmp/long_run > /dev/null

test "$(tmp/long_run)" \
  = '300000000 events, 78089 chains checked, 6671 warnings, checksum 5947788353504950738'
