#!/bin/sh
# Runs the built press at its full size, which is millions of interrupts in each of its two runs.
set -e
mkdir -p tmp
stet build demo/main.stet -o tmp/full_run_press

# Prints the last column of a device's row, in microseconds, from the first or the second table.
longest_wait() { grep "^$1" tmp/full_run.txt | sed -n "$2p" | awk '{ print $NF }' | tr -d ,; }

# Prints each task's priority, deadline, longest response and late runs, from both runs.
responses() { grep -A 3 priority tmp/full_run.txt | grep '^[a-z]' | tr -s ' '; }

for fault in stuck chatter; do
  timeout 30 tmp/full_run_press --fault $fault > tmp/full_run.txt
  cat tmp/full_run.txt

  interrupts=$(sed -n 's/^With storm masking: interrupts \([0-9,]*\) *storms.*/\1/p' tmp/full_run.txt | tr -d ,)
  [ "$interrupts" -gt 4000000 ]

  for device in "web tension" cylinder register cut-off folder dryer ink; do
    [ "$(longest_wait "$device" 1)" -lt 1000 ]
  done

  # Without masking, the encoder waits for all 150 s of the fault, and half the copies are missed.
  [ "$(longest_wait cylinder 2)" -gt 149000000 ]
  [ "$(grep ^Counted tmp/full_run.txt)" = "Counted 7,494 of 7,494 copies.
Counted 3,747 of 7,494 copies." ]

  # These are the figures in the README.
  [ "$(responses)" = "check the web for a break 0 1,500 682 0
align the color plates 4 5,000 1,919 0
top up the ink 7 50,000 7,204 0
check the web for a break 0 1,500 1,950 1,303
align the color plates 4 5,000 3,070 0
top up the ink 7 50,000 4,663 0" ]
done

status=0
tmp/full_run_press --time 0s || status=$?
[ $status = 2 ]
