# awk -v seed=N -f random.awk -f odd.awk
#
# Draws a job that's unlike a house, in its scale, its kerf, the spacing of its lengths, or how many
# diameters and kinds of bar it has.

function one_of(choices,    list) { return list[between(1, split(choices, list))] }

BEGIN {
  start_from(seed, 5)
  print "kerf", one_of("0 1 3 3 4 10")
  for (diameter = one_of("1 1 2 3 6 20"); diameter > 0; diameter--) {
    longest = one_of("100 1000 6000 12000 12000 40000 900000")
    spacing = one_of("1 1 5 10 25 50 100")
    if (spacing * 20 > longest) spacing = 1
    shortest = int(longest / one_of("4 10 30 300") / spacing) + 1
    most = one_of("1 3 20 500")
    spread = one_of("0 3 50")

    for (left = between(1, 7); left > 0; left--) {
      size = left == 1 ? longest : between(5, 10) * longest / 10
      printf "bar %d %d %.2f\n", diameter, size, size / longest * (1000 + between(0, spread)) / 10
    }

    for (left = between(0, 5); left > 0; left--)
      print "offcut", diameter, between(1, longest), between(1, 3)

    for (left = between(1, one_of("8 30 70")); left > 0; left--)
      print "piece", diameter, between(shortest, int(longest * 0.6 / spacing)) * spacing, between(1, most)
  }
}
