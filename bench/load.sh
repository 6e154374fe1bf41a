#!/bin/sh
# PROGRAM=tmp/barcut sh bench/load.sh
#
# Plans twenty large houses, one after another, and prints a checksum of each plan. Two of them use
# up the default budget. To compare two builds, run
#
#     stet profile tmp/old tmp/main --command 'sh bench/load.sh'
set -eu
here=$(dirname "$0")
jobs=$here/../tmp/houses

mkdir -p "$jobs"
for seed in $(seq 1 20); do
  [ -s "$jobs/$seed" ] || awk -v seed="$seed" -f "$here/random.awk" -f "$here/house.awk" > "$jobs/$seed"
  "$PROGRAM" "$jobs/$seed" | cksum
done
