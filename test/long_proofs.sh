#!/bin/sh
# Tests that verifying a long proof doesn't double the time of a run that stops just short of it.
set -eu
. "$(dirname "$0")/helpers.sh"
. "$here/timing.sh"

# Most seeds give a short proof. These take about 85,000 steps, and until the last few their bounds
# need almost no notes.
proved=0
unproved=0
for seed in 387 842; do
  draw hard $seed -v sort=bulk > job
  taken=$(milliseconds --threads 1)
  proved=$((proved + taken))
  audit plan job out
  steps=$(grep '^This is the cheapest' out | tr -cd 0-9)

  taken=$(milliseconds --budget $((steps - 1000)) --threads 1)
  unproved=$((unproved + taken))
  grep -q '^This is the best plan' out
done

echo "the runs took $proved ms with their proofs, and $unproved just short of them"
[ "$proved" -le $((2 * unproved)) ]
