#!/bin/sh
# Plans houses in stages, and jobs with very many stages, and audits what's printed for each.
set -eu
. "$(dirname "$0")/helpers.sh"

# Plans the file named job, which has to get the lists and verdict that it would without stages.
# Then plans what remains after stage $1. A run would time out if its work were quadratic.
expect_stages() {
  timeout 60 "$PROGRAM" job --budget 500 > out
  audit stages job out
  grep -v '^stage' job | "$PROGRAM" --budget 500 > whole
  sed '/^Cutting diagrams/,$d' whole > expected
  sed '/^Stage 1:/,$d' out | cmp - expected

  timeout 60 "$PROGRAM" job --budget 500 --after "$1" > rest
  awk -v done="$1" '$1 == "stage" { stage++ } stage > done && /^(stage|piece)/' job > expected
  grep -E '^(stage|piece)' rest | cmp - expected
  "$PROGRAM" rest --budget 0 > out
  audit stages rest out
}

# Drawn jobs, in six stages.
for generator in house odd; do
  for seed in 1 2 3 4 5 6; do
    draw $generator $seed | in_six_stages > job
    expect_stages 1
  done
done

# Many stages that each have a stock line of their own.
printf 'kerf 3\nbar 12 6000 7\n' > job
awk 'BEGIN { for (i = 1; i <= 100000; i++) print "stage", i "\npiece 12 2000 2\noffcut 12", 2000 + i % 3000 }' >> job
expect_stages 99000

# As many stages as there can be, which all cut one bar.
printf 'kerf 0\nbar 12 1000000 1000000000\n' > job
awk 'BEGIN { for (i = 1; i <= 1000000; i++) print "stage", i "\npiece 12 1 1" }' >> job
expect_stages 999000
