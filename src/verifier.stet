// Checks a lower bound against the search's notes, before anyone is told of it.
//
// It starts with one goal, which is to show that no plan costs less than the target. A note either
// closes a goal with a valuation, or divides it into narrower ones. The notes only make
// suggestions, so the search is free to be clever, or wrong.
import ./certificate { Address, ForkId, Note }
import ./cutting
import ./full_table { FullTable }
import ./goal { Cut, Goal, State }
import ./problem { Batch, Problem }
import ./search { Threads }
import ./worth { Worth }

// The goals lie in piles, and a thread works on whole piles. The number is fixed, so that the same
// work is done at any number of threads. Any number would be sound, and this one is enough to use
// as many cores as the search does.
const pile_count = 16

// The goals are shared out again after so many from each pile, since a few have most of the proof
// below them.
const goals_per_round = 32

// Returns true if the notes show that no plan costs less than `target`.
pub fn confirms(problem: Problem, target: Int, notes: [Note], threads: Threads?) -> Bool
    uses nothing {
  require problem.kinds.all(kind => kind.is_on_sale() or kind.price == 0)
  claim if result { cutting.none_is_under(problem, target) }

  start = State.new(problem)
  proof goal.start_covers_all(start, problem, target)
  if worth.is_too_long(problem, target, start) { return true }

  var by_address = Map<Address, Int>()
  by_address.reserve(notes.size)
  for index, note in notes { by_address[note.address] = index }

  book = Notebook { notes, by_address }
  spec has_plan = start.has_plan(problem, target)
  var piles = List.filled(pile_count, Pile {})
  piles[0].goals.push(Goal { address: certificate.root, state: start, bans: [] })
  loop {
    invariant if has_plan { any_is_doomed(piles, problem, target) }

    if piles.any(pile => pile.has_failed) { return false }
    if piles.all(pile => pile.goals.is_empty()) { return true }
    share_out(problem, target, edit piles)
    run_round(problem, target, book, edit piles, threads)
  }
}

data Notebook { notes: [Note], by_address: Map<Address, Int> }

fn Notebook.note_at(self, address: Address) -> read Note? { @notes[try @by_address.get(address)] }

spec fn any_is_open(goals: [Goal], problem: Problem, target: Int) -> Bool {
  any one in goals { one.is_open(problem, target) }
}

data Pile { goals: List<Goal> = [], has_failed: Bool = false }

// It has failed, or it has a goal that no notes can close.
spec fn Pile.is_doomed(self, problem: Problem, target: Int) -> Bool {
  @has_failed or any_is_open(@goals, problem, target)
}

spec fn any_is_doomed(piles: [Pile], problem: Problem, target: Int) -> Bool {
  any pile in piles { pile.is_doomed(problem, target) }
}

// Gives each empty pile half of the tallest.
fn share_out(problem: Problem, target: Int, edit piles: [Pile]) {
  claim if any_is_doomed(old piles, problem, target) { any_is_doomed(piles, problem, target) }

  for index in 0..piles.size {
    if not piles[index].goals.is_empty() { continue }
    tallest = piles.find_max_by(pile => pile.goals.size) else index
    half = piles[tallest].goals.split_off(piles[tallest].goals.size.ceil_div(2))
    piles[index].goals.append(half)
  }
}

fn run_round(problem: Problem, target: Int, book: Notebook, edit piles: [Pile], threads: Threads?) {
  claim if any_is_doomed(old piles, problem, target) { any_is_doomed(piles, problem, target) }

  spec before = piles[..]
  piles.parallel_chunks(pile_count.ceil_div(threads else pile_count), (start, edit group) => {
    invariant every i, pile in piles {
      if i < start {
        pile.is_doomed(problem, target) or not before[i].is_doomed(problem, target)
      } else {
        identical(pile, before[i])
      }
    }

    var table = FullTable.new()
    for edit pile in group { pile.pursue(problem, target, book, edit table) }
  })
}

fn Pile.pursue(edit self, problem: Problem, target: Int, book: Notebook, edit table: FullTable) {
  claim if (old self).is_doomed(problem, target) { @is_doomed(problem, target) }

  for _ in 0..goals_per_round {
    next = @goals.pop() else break
    match narrow(problem, target, next, book.note_at(next.address), edit table) {
      some(narrower) => @goals.append(narrower)
      none => @has_failed = true
    }
  }
}

// Returns the goals that can take this one's place, or none if the note is wrong or doesn't help.
fn narrow(
  problem: Problem,
  target: Int,
  at: Goal,
  note: read Note?,
  edit table: FullTable,
) -> List<Goal>? {
  claim if result is some(goals) and at.is_open(problem, target) {
    any_is_open(goals, problem, target)
  }

  suggested = suggested_worth(at, target, note)
  if suggested is some(worth) and not worth.is_sound(problem, target, at, edit table) {
    return none
  }

  follow(problem, target, at, suggested, note)
}

// The note's valuation, if the search got as far as the target with it.
fn suggested_worth(at: Goal, target: Int, note: read Note?) -> Worth? {
  known = try note
  evidence = if known.evidence is some(own) and own.bound >= target {
    own
  } else {
    try (try known.split).evidence
  }

  if evidence.bound < target { return none }

  Worth {
    limits: at.state.needed,
    values: evidence.values.map(value => Size(value)),
    holds: evidence.holds.map(value => Size(value)),
  }
}

// The state is open, and the valuation is true of it, if there is one.
spec fn is_live(
  problem: Problem,
  target: Int,
  state: State,
  bans: [Frozen<Cut>],
  known: Worth?,
) -> Bool {
  state.is_open(problem, target, bans)
    and if known is some(worth) { worth.is_true(problem, target, state) }
}

// Closes or divides the goal, given that the valuation is true. Returns none if it can do neither.
fn follow(problem: Problem, target: Int, at: Goal, known: Worth?, note: read Note?) -> List<Goal>? {
  claim if result is some(goals) and is_live(problem, target, at.state, at.bans, known) {
    any_is_open(goals, problem, target)
  }

  if is_ruled_out(problem, target, at.state, known) { return [] }

  // The search doesn't visit a branch that has cut every piece.
  split = note?.split
    else return if worth.is_too_long(problem, target, at.state) { [] } else { none }
  match split.question {
    :purchase(kind, bars) => by_purchase(problem, target, at, known, split.fork, kind, bars)
    :batches(batches) => by_batches(problem, target, at, known, split.fork, batches.list())
  }
}

fn is_ruled_out(problem: Problem, target: Int, state: State, known: Worth?) -> Bool {
  claim if result and known is some(worth) and worth.is_true(problem, target, state) {
    not state.has_plan(problem, target)
  }

  claim if result { known is not none }

  known is some(worth) and worth.rules_out(problem, target, state)
}

fn by_purchase(
  problem: Problem,
  target: Int,
  at: Goal,
  known: Worth?,
  fork: ForkId,
  kind: u32,
  bars: u32,
) -> List<Goal>? {
  claim if result is some(goals) and is_live(problem, target, at.state, at.bans, known) {
    any_is_open(goals, problem, target)
  }

  quota = try at.state.quotas.get(kind)
  limit = max(quota.paid, quota.cut) + bars
  if limit >= quota.most { return none }

  (more, fewer) = at.state.divided(kind, limit)
  proof goal.halves_cover_all(at.state, kind, limit, more, fewer, problem, target)

  var goals = List<Goal>()
  add_goal(edit goals, problem, target, known, Goal {
    address: Address { fork, way: :buy(kind, bars + 1) },
    state: more,
    bans: at.bans,
  })

  add_goal(edit goals, problem, target, known, Goal {
    address: Address { fork, way: :buy_at_most(kind, bars) },
    state: fewer,
    bans: at.bans,
  })

  goals
}

// A plan either cuts one more bar to a batch's pattern, or it doesn't, and then that's banned.
fn by_batches(
  problem: Problem,
  target: Int,
  at: Goal,
  known: Worth?,
  fork: ForkId,
  batches: [Batch],
) -> List<Goal>? {
  claim if result is some(goals) and is_live(problem, target, at.state, at.bans, known) {
    any_is_open(goals, problem, target)
  }

  spec was_live = is_live(problem, target, at.state, at.bans, known)
  var goals = List<Goal>(), state = at.state
  for place, batch in batches {
    // A cheaper plan is either in one of the goals so far, or cuts all of the batches so far.
    invariant if was_live {
      any_is_open(goals, problem, target) or is_live(problem, target, state, at.bans, known)
    }

    if is_ruled_out(problem, target, state, known) { return goals }

    cut = Frozen.of(try Cut.of(problem, batch.pattern))
    for bars in 0..batch.bars {
      invariant if was_live {
        any_is_open(goals, problem, target) or is_live(problem, target, state, at.bans, known)
      }

      spec before = state
      address = Address { fork, way: :cut_exactly(u32(place), u32(bars)) }
      goals.push(Goal { address, state, bans: at.bans + [cut] })

      state.make(cut)
      proof goal.cut_covers_its_uses(state, before, problem, target, cut.bar())
    }
  }

  add_goal(edit goals, problem, target, known, Goal {
    address: Address { fork, way: :cut_all },
    state,
    bans: at.bans,
  })

  goals
}

// Adds the goal, unless the valuation closes it at once.
fn add_goal(edit goals: List<Goal>, problem: Problem, target: Int, known: Worth?, take new: Goal) {
  claim if any_is_open(old goals, problem, target)
      or is_live(problem, target, old new.state, old new.bans, known) {
    any_is_open(goals, problem, target)
  }

  if not is_ruled_out(problem, target, new.state, known) { goals.push(new) }
}
