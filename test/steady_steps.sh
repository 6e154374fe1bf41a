#!/bin/sh
# Tests that a step of a hard job takes about as long as an early step of another, by the same
# program on the same machine. Any work that the budget doesn't pay for would show here.
set -eu
. "$(dirname "$0")/helpers.sh"
. "$here/timing.sh"

# Takes a seed and a budget. Most seeds give a job that's soon solved, but not those below.
time_of() {
  draw hard "$1" -v sort=offcuts > job
  milliseconds --budget "$2" --threads 1 && audit plan job out >&2 &&
    grep -q '^This is the best plan' out
}

early=$(time_of 487 4000)
for seed in 121 125 551 885 1277; do
  taken=$(time_of $seed 12000)
  if [ "$taken" -gt $((3 * early * 12000 / 4000)) ]; then
    echo "12000 steps of seed $seed took $taken ms, and 4000 early steps took $early"
    exit 1
  fi
done
