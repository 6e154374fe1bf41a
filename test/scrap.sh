#!/bin/sh
# Plans jobs with a scrap line, and audits the diagrams and what --after prints against each other.
set -eu
. "$(dirname "$0")/helpers.sh"

# Plans the file named job with a scrap length of $1, which may change only how the ends are worded.
# Then audits what remains after stage $2.
expect_scrap() {
  { cat job; echo "scrap $1"; } > with_scrap
  timeout 60 "$PROGRAM" job --budget 500 > expected
  timeout 60 "$PROGRAM" with_scrap --budget 500 > out
  sed -e 's/ mm scrap$/ mm left over/' -e 's/ mm left over: .*/ mm left over/' out | cmp - expected

  timeout 60 "$PROGRAM" with_scrap --budget 500 --after "$2" > rest
  audit scrap -v done="$2" with_scrap out rest
}

cp "$here/../examples/house.txt" job
expect_scrap 300 1

# Drawn jobs, in six stages. Some of the short ends are cut again.
for generator in house odd; do
  for seed in 1 2 3 4 5; do
    draw $generator $seed | in_six_stages > job
    expect_scrap $((seed * 500)) $((seed % 2 + 1))
  done
done

# A million pieces, where a third of the ends of one diagram are cut again.
printf 'bar 12 6000 7\nstage a\npiece 12 5800 750000\nstage b\npiece 12 150 250000\n' > job
expect_scrap 300 1
grep -qx '  197 mm left over: keep 250000, scrap 500000' out

# As many stages as there can be, which all cut one bar. Only its last end is scrap.
printf 'kerf 0\nbar 12 1000000 1000000000\n' > job
awk 'BEGIN { for (i = 1; i < 1000000; i++) print "stage", i "\npiece 12 1 1" }' >> job
expect_scrap 1000000 999000
[ "$(grep scrap out)" = '  1 mm scrap' ]
