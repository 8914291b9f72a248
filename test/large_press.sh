#!/bin/sh
# Runs the large press at its full size. The expected answers were printed by the dispatcher, so
# they only show that a change, such as tuning, has left its behavior alone.
set -e
mkdir -p tmp
stet build bench/main.stet -o tmp/large_press
timeout 60 tmp/large_press > tmp/large_press.txt

diff - tmp/large_press.txt <<END
requests: 182,411,837
interrupts: 65,045,385
polls: 3,337,107
storms: 85,581
encoder pulses: 59,973,243
bottom halves: 120,169
longest wait in us: 751
checksum of every report: 5566955482923428825
END
