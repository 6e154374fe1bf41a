#!/bin/sh
# Tests the verdict on house-sized jobs against a plan that the search had no part in. Each job is
# made by sawing up bars with almost no waste, so no true lower bound is above what those cost.
set -eu
here=$(dirname "$0")

# Takes a seed, the step that lengths come in, and the longest bar. The known plan's cost in cents
# goes in the file named known.
write_job() {
  awk -v seed="$1" -v step="$2" -v longest="$3" '
  function between(low, high) { seed = seed * 16807 % 2147483647; return low + seed % (high - low + 1) }
  BEGIN {
    seed = seed * 7919 + 1
    print "kerf 3"
    for (kind = 2; kind <= 4; kind++) {
      size[kind] = longest * kind / 4
      cents[kind] = kind * 400 + between(0, 9)
      printf "bar 12 %d %.2f\n", size[kind], cents[kind] / 100
    }

    for (layout = 0; layout < 15; layout++) {
      kind = between(2, 4)
      bars = between(1, 30)
      known += bars * cents[kind]
      for (left = size[kind]; left > longest / 3; left -= piece + 3) {
        piece = between(int(longest / 20 / step), int(longest / 4 / step)) * step
        print "piece 12", piece, bars
      }

      print "piece 12", int(left / step) * step, bars
    }

    print known > "known"
  }' > job
}

for seed in 1 2 3 4; do
  for scale in '25 12000' '1 12000' '1 400000'; do
    write_job $seed $scale
    for budget in 0 300 5000; do
      "$PROGRAM" job --budget $budget > out
      awk -f "$here/audit.awk" job out
      awk -v known="$(cat known)" -v what="$seed $scale $budget" '
        $1 == "Total" { total = $2 }
        /^This is the cheapest/ { bound = total }
        /^No plan costs less than/ { bound = $6 + 0 }
        END {
          if (bound != "" && bound * 100 < known + 0.5) exit 0
          print what ": the bound is " bound ", but there is a plan for " known " cents"
          exit 1
        }' out
    done
  done
done
