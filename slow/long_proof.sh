#!/bin/sh
# PROGRAM=$PWD/tmp/barcut sh slow/long_proof.sh
#
# Tests that finishing a proof of 800,000 steps, and so verifying it, doesn't double a run's time.
set -eu
. "$(dirname "$0")/../test/timing.sh"
folder=$(mktemp -d)
trap 'rm -r "$folder"' EXIT
cd "$folder"

{ echo kerf 4
  printf 'bar 12 %s %s\n' 9000 10.31  6000 6.59  12000 13.09
  printf 'piece 12 %s %s\n' 4575 900  5975 1903  4175 2264  5475 2420
} > job

for threads in 4 1; do
  unproved=$(milliseconds --budget 809000 --threads $threads)
  grep -q '^This is the best plan' out
  proved=$(milliseconds --budget 1000000 --threads $threads)
  grep -q '^This is the cheapest' out
  echo "--threads $threads took $proved ms with the proof, and $unproved just short of it"
  [ "$proved" -le $((2 * unproved)) ]
done
