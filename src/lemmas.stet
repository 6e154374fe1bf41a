// Facts about sums that several proofs use.

pub proof fn sum_by_index<T: Exact>(xs: [T], f: fn(T) -> Int, g: fn(Int) -> Int) {
  require every i, x in xs { f(x) == g(i) }
  claim xs.sum(f) == range_list(0, xs.size).sum(g)

  if xs.size > 0 { sum_by_index(xs[..xs.size - 1], f, g) }
}

// Only one term of the sum isn't 0.
pub proof fn sum_picks(size: Int, at: Int, f: fn(Int) -> Int) {
  require every i in 0..size { i == at or f(i) == 0 }
  claim range_list(0, size).sum(f) == if 0 <= at < size { f(at) } else { 0 }

  if size > 0 { sum_picks(size - 1, at, f) }
}

pub proof fn sum_of_both<T: Exact>(
  xs: [T],
  f: fn(T) -> Int,
  factor: Int,
  g: fn(T) -> Int,
  both: fn(T) -> Int,
) {
  require every x in xs { both(x) == f(x) + factor * g(x) }
  claim xs.sum(both) == xs.sum(f) + factor * xs.sum(g)

  if xs.size > 0 { sum_of_both(xs[..xs.size - 1], f, factor, g, both) }
}
