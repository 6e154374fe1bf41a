#!/bin/sh
# Runs the example house, and jobs at the limits, and audits what's printed for each.
set -eu
. "$(dirname "$0")/helpers.sh"

# Plans the file named job, and checks the plan and its verdict.
expect_plan() {
  verdict=$1
  shift
  "$PROGRAM" job "$@" > out
  audit plan job out
  grep -q "^This is the $verdict" out || { grep '^This is' out; exit 1; }
}

cp "$here/../examples/house.txt" job
expect_plan cheapest
grep -q 'Total  911.55' out

# A million pieces, of 40 lengths.
printf 'kerf 3\nbar 12 6000 7\nbar 12 12000 13.90\n' > job
awk 'BEGIN { for (i = 1; i <= 40; i++) print "piece 12", 300 + i * i * 37 % 5600, 25000 }' >> job
expect_plan cheapest

# A million pieces on one bar, and a million bars at the highest price.
printf 'kerf 0\nbar 12 1000000 1000000000\npiece 12 1 1000000\n' > job
expect_plan cheapest
printf 'kerf 1000000\nbar 12 1000000 1000000000\npiece 12 1 1000000\n' > job
expect_plan cheapest

# A million pieces, half of which would go on offcuts but fit what's left of the new bars.
printf 'kerf 3\nbar 12 6000 7\noffcut 12 3000 500000\npiece 12 1600 500000\n' > job
awk 'BEGIN { for (i = 1; i <= 50000; i++) print "piece 12 4000 10 mark", i }' >> job
expect_plan cheapest
if grep 'Offcuts to use' out; then exit 1; fi

# Far more lengths than the budget can deal with.
printf 'kerf 3\nbar 12 6000 7\nbar 12 12000 13.90\n' > job
awk 'BEGIN { for (i = 1; i <= 2000; i++) print "piece 12", 300 + i * i * 37 % 5591, 3 }' >> job
expect_plan 'best plan' --budget 5000
