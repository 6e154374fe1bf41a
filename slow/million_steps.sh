#!/bin/sh
# PROGRAM=$PWD/tmp/barcut sh slow/million_steps.sh
#
# Tests that the steps of a long search take about as long as its first ones. It takes a minute or two.
set -eu
. "$(dirname "$0")/../test/timing.sh"
folder=$(mktemp -d)
trap 'rm -r "$folder"' EXIT
cd "$folder"

{ echo kerf 2
  printf 'bar 12 %s %s\n' 12192 14.77  12000 14.87  6096 7.35  12000 14.76
  printf 'offcut 12 %s %s\n' 4355 8  716 1  3007 6  669 1  2256 9  2362 8  4086 2  3236 2 \
    383 9  4093 8  2220 7  3047 8  1582 7  465 1  3059 3  4949 3  3407 8  2359 9  3003 7  3063 9
  printf 'piece 12 %s %s\n' 2875 3  280 2  3575 2  8161 3  2079 2  2248 2  9475 2  217 2 \
    223 3  433 1  373 1  7487 1  497 1  286 3  224 3  11306 1  10997 3  2467 1  140 2  4934 2 \
    9475 2  3025 1  2586 2  8640 3  393 1  4179 2  205 2  4872 1  4612 3  231 1
} > job

first=$(milliseconds --budget 20000 --threads 1)
for budget in 300000 1000000; do
  taken=$(milliseconds --budget $budget --threads 1)
  echo "$budget steps took $taken ms, and the first 20000 took $first"
  [ "$taken" -le $((2 * first * budget / 20000)) ]
done
