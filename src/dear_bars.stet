// How the search deals with dear bars, such as one that's given a huge price as it's sold out.
//
// The linear program measures every price against the highest. Beside a dear bar, the others would
// all look alike, and the search would choose badly among them. So a branch first *settles* each
// dear kind, which leaves no more of it to buy:
//
// 1. If no better plan could afford one more, it's ruled out before the branch is solved.
// 2. Otherwise the branch divides on how many to buy, even if the program buys a whole number.
// 3. Once it's settled, the program measures the prices without it.
//
// The first two are ordinary divisions in the notes, so the verifier knows nothing of dear bars.
//
// A bar that costs more than the whole greedy plan shouldn't even change the count of steps. So
// ruling one out is free, and so is passing over it in a bound.
//
// A price is therefore compared with three things:
// - `dear_price`, for whether it would drown the other prices.
// - What a branch has left to spend, for whether that branch can do without the bar.
// - The cutoff, for whether the whole search can, so that the budget shouldn't pay for it.
import ./draft { Supply }
import ./problem { Kind, Problem }

// In an ordinary shop, no bar costs this many times as much a metre as a shorter one.
const dear_ratio = 2

pub type DearBars { dear_price: Int, cutoff: Int }

// A bar is dear if it costs as much as the plan to beat, or as much as a bar whose price is out of
// all proportion to its length.
pub fn DearBars.of(problem: Problem, cutoff: Int) -> DearBars {
  DearBars { dear_price: min(lowest_overprice(problem) else cutoff, cutoff), cutoff }
}

// The kinds on sale go from the cheapest to the dearest.
fn lowest_overprice(problem: Problem) -> Int? {
  cheapest = try problem.kinds.first_where(kind => kind.price > 0)
  overpriced = try problem.kinds.first_where(kind => {
    kind.price * cheapest.room >= dear_ratio * cheapest.price * kind.room
  })

  overpriced.price
}

// Whether the kind is dear, and the branch may still buy more of it.
pub fn DearBars.is_unsettled(self, kind: Kind, supply: Supply) -> Bool {
  kind.price >= @dear_price and supply.to_buy > 0
}

// Whether the kind is dear, but has been ruled out or paid for.
pub fn DearBars.is_settled(self, kind: Kind, supply: Supply) -> Bool {
  kind.price >= @dear_price and supply.to_buy == 0
}

// An ordinary bar is never ruled out like this, since it does the program no harm.
pub fn DearBars.should_rule_out(self, kind: Kind, supply: Supply, spent: Int) -> Bool {
  @is_unsettled(kind, supply) and kind.price >= @cutoff - spent
}

// How many kinds the budget pays for, each time that a bound goes through them.
pub fn kinds_to_charge_for(problem: Problem, cutoff: Int) -> Int {
  problem.kinds.count(kind => kind.price < cutoff)
}
