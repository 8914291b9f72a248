#!/bin/sh
# Runs the large press at its full size. The expected answers were printed by the dispatcher as it
# was before it was tuned.
set -e
mkdir -p tmp
stet build bench/main.stet -o tmp/large_press
timeout 60 tmp/large_press > tmp/large_press.txt

diff - tmp/large_press.txt <<END
requests: 182,411,837
interrupts: 65,014,065
polls: 3,314,118
storms: 84,979
encoder pulses: 59,961,242
bottom halves: 120,174
longest wait in us: 751
checksum of every report: 8924229069269039539
END
