# awk -v seed=N -f random.awk -f house.awk
#
# Draws the bar schedule of a large house: five diameters with 60 to 150 piece lines each, and 6,000
# to 16,000 pieces in all.

function draw_diameter(diameter, has_links,    taken, left, size, cents, count, mark) {
  for (left = between(1, 6); left > 0; left--) {
    # The first is long enough for any piece.
    do size = between(size ? 6 : 15, 24) * 500; while (size in taken)
    taken[size] = 1
    cents = diameter * diameter * 0.00617 * size / 1000 * 120 * between(950, 1050) / 1000
    job = job sprintf("bar %d %d %.2f\n", diameter, size, cents / 100)
  }

  for (left = between(0, 8); left > 0; left--) {
    size = between(600, 4500)
    job = job sprintf("offcut %d %d %d\n", diameter, size, between(1, 4))
  }

  for (mark = between(60, 150); mark > 0; mark--) {
    if (has_links && between(0, 1)) {
      size = between(80, 360) * 5
      count = between(10, 120)
    } else {
      size = between(32, 300) * 25
      count = between(1, 24)
    }

    job = job sprintf("piece %d %d %d mark %d\n", diameter, size, count, mark)
    pieces += count
  }
}

BEGIN {
  start_from(seed, 5)
  split("8 10 12 16 20", diameters)
  do {
    job = "kerf 3\n"
    pieces = 0
    for (i = 1; i <= 5; i++) draw_diameter(diameters[i], i <= 2)
  } while (pieces < 6000 || pieces > 16000)

  printf "%s", job
}
