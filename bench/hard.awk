# awk -v seed=N -v sort=offcuts|bulk -f random.awk -f hard.awk
#
# Draws a job of a sort that can take a long search. One sort has far more offcuts than its short
# pieces need, so that many patterns tie. The other has thousands of pieces of a few lengths.

BEGIN {
  start_from(seed, 5)
  print "kerf", between(2, 4)
  for (size = 6000; size <= 12000; size += 3000)
    printf "bar 12 %d %.2f\n", size, size * between(1090, 1150) / 1000000

  if (sort == "offcuts") {
    for (left = between(5, 25); left > 0; left--) print "offcut 12", between(300, 5000), between(1, 9)
    for (left = between(8, 20); left > 0; left--) print "piece 12", between(2000, 11500), between(1, 3)
    for (left = between(8, 16); left > 0; left--) print "piece 12", between(100, 500), between(1, 3)
  } else {
    for (left = between(3, 12); left > 0; left--)
      print "piece 12", between(40, 240) * 25, between(500, 2500)
  }
}
