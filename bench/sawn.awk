# awk -v seed=N -v step=MM -v longest=MM -f random.awk -f sawn.awk
#
# Draws a job by sawing up bars with almost no waste. Its lengths come in multiples of `step`, and
# `longest` is its longest bar. What those bars cost, in cents, goes in the file named known.

BEGIN {
  start_from(seed, 0)
  print "kerf 3"
  for (kind = 2; kind <= 4; kind++) {
    size[kind] = longest * kind / 4
    cents[kind] = kind * 400 + between(0, 9)
    printf "bar 12 %d %.2f\n", size[kind], cents[kind] / 100
  }

  for (layout = 0; layout < 15; layout++) {
    kind = between(2, 4)
    bars = between(1, 30)
    known += bars * cents[kind]
    for (left = size[kind]; left > longest / 3; left -= piece + 3) {
      piece = between(int(longest / 20 / step), int(longest / 4 / step)) * step
      print "piece 12", piece, bars
    }

    print "piece 12", int(left / step) * step, bars
  }

  print known > "known"
}
