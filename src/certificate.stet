// The search's reasons for its lower bound. Nothing here is trusted: verifier.stet checks them.
import ./batches { Batches }
import ./valuation { Valuation }

// Names a place where the search divided, by the lane that did it and how many it had made before.
pub data ForkId { lane: Int, number: Int }

pub type Way =
  | buy(kind: u32, bars: u32)  // So many more bars of the kind are bought, at least.
  | buy_at_most(kind: u32, bars: u32)
  | cut_all                        // All of the fork's batches are cut.
  | ration(place: u32, bars: u32)  // Those before one are, and its pattern at most so often.
  | cut_exactly(place: u32, bars: u32)

// Names a branch.
pub data Address { fork: ForkId, way: Way }

pub const root = Address { fork: ForkId { lane: -1, number: 0 }, way: :cut_all }

// A valuation, and the highest bound that the search got from it.
pub data Evidence { bound: Int, values: List<u32>, holds: List<u32> }

pub fn Evidence.of(valuation: Valuation, bound: Int) -> Evidence {
  Evidence {
    bound,
    values: valuation.values.map(value => u32(value)),
    holds: valuation.holds.map(value => u32(value)),
  }
}

pub type Question =
  | purchase(kind: u32, bars: u32)  // Are more than so many bought?
  | batches(Batches)                // Is each of these cut in full?

// How a branch was divided, with the valuation that raised its children's bounds, if one did.
pub data Split { fork: ForkId, question: Question, evidence: Evidence? }

// What a visit to a branch found, with the valuation that raised its bound, if one did.
pub data Note { address: Address, evidence: Evidence?, split: Split? }
