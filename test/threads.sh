#!/bin/sh
# Tests that real threads change nothing, both when the budget runs out and when the search ends.
set -eu
here=$(dirname "$0")

# Writes a job with a bar on sale every $1 mm. They're nearly the same price a metre, which makes a
# wide search that keeps many lanes busy.
write_job() {
  awk -v spacing="$1" 'function draw(n) { seed = seed * 16807 % 2147483647; return seed % n }
  BEGIN {
    seed = 7
    print "kerf 3"
    for (diameter = 10; diameter <= 12; diameter += 2) {
      for (size = 6000; size <= 12000; size += spacing)
        printf "bar %d %d %.2f\n", diameter, size, (size + draw(13)) / 1000
      for (i = 0; i < 3; i++) print "offcut", diameter, 500 + draw(3000)
      for (i = 0; i < 25; i++) print "piece", diameter, 300 + draw(5000), 1 + draw(20), "mark" i
    }
  }' > job
}

# Takes the verdict that's expected, and the budget.
expect_same_output() {
  "$PROGRAM" job --budget "$2" --threads 1 > expected
  awk -f "$here/audit.awk" job expected
  grep -q "^This is the $1" expected || { grep '^This is' expected; exit 1; }
  for threads in 2 3 64; do
    "$PROGRAM" job --budget "$2" --threads $threads > out
    cmp expected out
  done
  for cores in 1 3; do
    STET_CORES=$cores "$PROGRAM" job --budget "$2" > out
    cmp expected out
  done
}

write_job 250
for budget in 0 7 333 2500 10000; do expect_same_output 'best plan' $budget; done

write_job 2000
expect_same_output cheapest 100000

# Here one diameter gets far ahead of the others, and then wants their lanes.
awk -v seed=9 -f "$here/../bench/house.awk" > job
expect_same_output cheapest 100000
expect_same_output 'best plan' 9000
