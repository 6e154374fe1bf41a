#!/bin/sh
# Tests the verdict on house-sized jobs against a plan that the search had no part in. Each job is
# made by sawing up bars with almost no waste, so no true lower bound is above what those cost.
set -eu
. "$(dirname "$0")/helpers.sh"

for seed in 1 2 3 4; do
  for scale in '25 12000' '1 12000' '1 400000'; do
    set -- $scale
    draw sawn $seed -v step="$1" -v longest="$2" > job
    for budget in 0 300 5000; do
      "$PROGRAM" job --budget $budget > out
      audit plan job out
      awk -v known="$(cat known)" -v what="$seed $scale $budget" '
        $1 == "Total" { total = $2 }
        /^This is the cheapest/ { bound = total }
        /^No plan costs less than/ { bound = $6 + 0 }
        END {
          if (bound != "" && bound * 100 < known + 0.5) exit 0
          print what ": the bound is " bound ", but there is a plan for " known " cents"
          exit 1
        }' out
    done
  done
done
