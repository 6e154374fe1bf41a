// One problem's way through a stretch of rounds. Its lanes leave one at a time, and may come back
// in any order.
import ./lane { Lane }
import ./problem { Problem }
import ./search { steps_per_round }
import ./tree { Tree }
import ./valuation { Effort }

// A lane that has left its course for one round. `seat` is its place among its problem's lanes.
pub type Turn { pub readonly course: Size, problem: Size, seat: Size, lane: Lane, taken: Int = 0 }
  claim 0 <= @taken <= steps_per_round

pub fn Turn.play(take self, problems: [Problem], effort: Effort) -> Turn {
  @taken = @lane.run(problems[@problem], steps_per_round, effort)
  self
}

// How many lanes a problem wanted for a round, and how many of those it was allowed.
pub spec data Deal { wanted: Int, lanes: Int }

pub type Course {
  pub readonly problem: Size,
  pub readonly weight: Int,  // a guess at how long it will take
  pub readonly tree: Tree,
  pub readonly round: Size = 0,  // the one that's under way, or else the next
  pub readonly steps: Size = 0,

  // The round's lanes. Those before `started` have been handed out, and `running` aren't back yet.
  pub readonly seats: List<Lane?> = [],
  pub readonly started: Size = 0,
  pub readonly running: Size = 0,

  // One for each round that has begun.
  pub readonly deals: ProofOnly<List<Deal>> = proof_only([]),
}
  claim @deals.size == @round + Int(not @seats.is_empty())
  claim @running <= @started <= @seats.size
  claim @seats.is_empty() or @running > 0 or @started < @seats.size

  // Even if each lane that's still to come back takes all its steps, they're within what was dealt.
  claim @steps + (@seats.size - @started + @running) * steps_per_round
    <= @deals.sum(deal => deal.lanes) * steps_per_round

pub fn Course.new(problem: Size, weight: Int, take tree: Tree) -> Course {
  claim result.deals.is_empty()

  Course { problem, weight, tree }
}

pub fn Course.into_tree(take self) -> Tree { take @tree }

pub fn Course.is_finished(self) -> Bool { @seats.is_empty() and @tree.is_finished() }

pub fn Course.has_waiting_lane(self) -> Bool { @started < @seats.size }

pub fn Course.begin_round(edit self, most_lanes: Size) {
  require @seats.is_empty()
  claim @round == old @round and @has_waiting_lane()
  claim @deals == old @deals + [deal_for(old @tree, most_lanes)]

  // The tree isn't told how many lanes were spare, since that can depend on timing.
  lanes = min(most_lanes, @tree.lanes_wanted())
  @deals = proof_only(@deals + [Deal { wanted: @tree.lanes_wanted(), lanes }])
  for lane in take @tree.deal(lanes) { @seats.push(lane) }
  if @seats.is_empty() { panic("a tree that isn't finished has work for a lane") }
}

pub spec fn deal_for(tree: Tree, most_lanes: Int) -> Deal {
  Deal { wanted: tree.lanes_wanted(), lanes: min(most_lanes, tree.lanes_wanted()) }
}

// `index` is the course's own place in its stretch.
pub fn Course.next_turn(edit self, index: Size) -> Turn {
  require @has_waiting_lane()
  claim @round == old @round and @deals == old @deals and not @is_finished()
  claim result.course == index and identical(old @seats[result.seat], some(result.lane))

  seat = @started
  lane = @seats[seat].take() else panic("a lane is in its seat until its turn")
  @started += 1
  @running += 1
  Turn { course: index, problem: @problem, seat, lane }
}

// The last lane to come back ends the round. The tree hears from them in the order of their seats.
pub fn Course.take_back(edit self, take turn: Turn) {
  require @running > 0
  claim @deals == old @deals and @round >= old @round
  claim @steps == old @steps + old turn.taken
  claim @round > old @round or not @is_finished()

  // Until then, the lane waits in its own seat, and the tree knows nothing of it.
  claim if @round == old @round {
    identical(@tree, old @tree)
      and identical(@seats, (old @seats).with_item_at(old turn.seat, some(old turn.lane)))
  }

  @steps += turn.taken
  @seats[turn.seat] = take turn.lane
  @running -= 1
  if @running > 0 or @started < @seats.size { return }

  for edit seat in @seats { @tree.gather(seat.take() else panic("every lane is back")) }

  @tree.share_cutoff()
  @seats.clear()
  @started = 0
  @round += 1
}
