# The random numbers that every job is drawn from. They're the same in any awk, unlike rand()'s.
# Name this file first, as in `awk -v seed=N -f random.awk -f house.awk`.
function between(low, high) {
  state = state * 16807 % 2147483647
  return low + state % (high - low + 1)
}

# Nearby seeds begin with similar numbers, so a generator may skip the first few.
function start_from(seed, skipped) {
  for (state = seed * 7919 + 1; skipped > 0; skipped--) between(0, 1)
}
