# awk -v seed=N -v spacing=MM -f random.awk -f wide.awk
#
# Draws a job with a bar on sale every `spacing` mm. They're nearly the same price a metre, which
# makes a wide search that keeps many lanes busy.

BEGIN {
  state = seed
  print "kerf 3"
  for (diameter = 10; diameter <= 12; diameter += 2) {
    for (size = 6000; size <= 12000; size += spacing)
      printf "bar %d %d %.2f\n", diameter, size, (size + between(0, 12)) / 1000
    for (i = 0; i < 3; i++) print "offcut", diameter, between(500, 3499)
    for (i = 0; i < 25; i++) print "piece", diameter, between(300, 5299), between(1, 20), "mark" i
  }
}
