import ./samples { problem_of }

const on_sale = Supply { in_hand: 0, to_buy: 5 }
const paid_for = Supply { in_hand: 1, to_buy: 0 }

// The longest bar costs just twice as much a metre as the shortest.
fn shop() -> Problem {
  problem_of("kerf 0\noffcut 8 50\nbar 8 100 1\nbar 8 200 3.99\nbar 8 300 6\npiece 8 10 5")
}

fn prices_where(is_wanted: fn(Kind) -> Bool) -> List<Int> {
  shop().kinds.filter(is_wanted).map(kind => kind.price)
}

test "a bar is dear if it's overpriced or costs as much as the plan to beat" {
  (high, low) = (DearBars.of(shop(), 10_000), DearBars.of(shop(), 399))
  expect prices_where(kind => high.is_unsettled(kind, on_sale)) == [600]
  expect prices_where(kind => low.is_unsettled(kind, on_sale)) == [399, 600]
}

test "a dear bar is settled once there's no more of it to buy" {
  dear = DearBars.of(shop(), 10_000)
  expect prices_where(kind => dear.is_settled(kind, paid_for)) == [600]
  expect prices_where(kind => dear.is_settled(kind, on_sale)).is_empty()
  expect prices_where(kind => dear.is_unsettled(kind, paid_for)).is_empty()
}

test "only a dear bar is ruled out, and only if one more would reach the cutoff" {
  dear = DearBars.of(shop(), 1000)
  expect prices_where(kind => dear.should_rule_out(kind, on_sale, 399)).is_empty()
  expect prices_where(kind => dear.should_rule_out(kind, on_sale, 400)) == [600]
  expect prices_where(kind => dear.should_rule_out(kind, on_sale, 999)) == [600]
}

test "the budget doesn't pay for a bar that costs as much as the plan to beat" {
  expect kinds_to_charge_for(shop(), 601) == 4 and kinds_to_charge_for(shop(), 600) == 3
}
