#!/bin/sh
# Tests that real threads change nothing, both when the budget runs out and when the search ends.
set -eu
. "$(dirname "$0")/helpers.sh"

# Takes the verdict that's expected, and the budget.
expect_same_output() {
  "$PROGRAM" job --budget "$2" --threads 1 > expected
  audit plan job expected
  grep -q "^This is the $1" expected || { grep '^This is' expected; exit 1; }
  for threads in 2 3 64; do
    "$PROGRAM" job --budget "$2" --threads $threads > out
    cmp expected out
  done
  for cores in 1 3; do
    STET_CORES=$cores "$PROGRAM" job --budget "$2" > out
    cmp expected out
  done
}

draw wide 7 -v spacing=250 > job
for budget in 0 7 333 2500 10000; do expect_same_output 'best plan' $budget; done

draw wide 7 -v spacing=2000 > job
expect_same_output cheapest 100000

# Here one diameter gets far ahead of the others, and then wants their lanes.
draw house 9 > job
expect_same_output cheapest 100000
expect_same_output 'best plan' 9000
