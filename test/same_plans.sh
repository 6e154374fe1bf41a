#!/bin/sh
# Tests that speed changes nothing that's printed: not the plan, the bound or the count of steps.
#
# Each line of same_plans.txt has a generator, its seed, a budget, and the checksum of what the
# program printed. A change that's meant to alter the search or the report has to record new ones,
# which a failed run prints.
set -eu
. "$(dirname "$0")/helpers.sh"

while read -r generator seed budget _; do
  draw "$generator" "$seed" > job
  "$PROGRAM" job --budget "$budget" > out
  audit plan job out >&2
  echo "$generator $seed $budget $(cksum < out)"
done < "$here/same_plans.txt" > printed

diff "$here/same_plans.txt" printed
