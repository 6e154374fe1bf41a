import ./helpers { plan_of, stages_of }

test "the lists don't agree if a bar is bought twice, left out, or swapped for one of its price" {
  one = "bar 8 600 1\npiece 8 400 1"
  whole = plan_of("bar 8 600 1\npiece 8 400 2")
  expect passes(stages_of([one, one]), whole)
  expect not passes(stages_of([one, one, one]), whole)
  expect not passes(stages_of([one]), whole)
  expect not passes(stages_of([one, "bar 8 500 1\npiece 8 400 1"]), whole)
}
