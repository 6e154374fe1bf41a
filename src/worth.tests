import random
import ./certificate
import ./draft { Draft }
import ./knapsack { Knapsack }
import ./samples { problem_of }

// Values that are nearly in proportion to many short lengths are what a rough check can't settle.
test "what a bar holds is checked to the last unit, whichever table it takes" (seed: u64) {
  var rng = random.new(seed), text = "bar 8 2000 1\nbar 8 3000 2\n"
  for _ in 0..rng.between(1, 12) {
    text.add("piece 8 {rng.between(50, 900)} {rng.between(1, 9)}\n")
  }

  whole = problem_of(text)
  start = Draft.new(whole)
  prices = whole.items.map(item => F64(item.size) + rng.float())
  var goods = valuation.assortment_for(whole, start), sack = Knapsack.new(), table = FullTable.new()
  found = valuation.appraise(whole, start, [], prices, Effort {}, edit goods, edit sack).valuation
  var told = Worth {
    limits: start.needed,
    values: found.values.map(value => Size(value)),
    holds: found.holds.map(value => Size(value)),
  }

  root = Goal { address: certificate.root, state: State.new(whole), bans: [] }
  expect told.is_sound(whole, 1, root, edit table)

  told.holds[rng.below(2)] -= 1
  expect not told.is_sound(whole, 1, root, edit table)
}
