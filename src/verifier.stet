// Checks a lower bound against the search's notes, before anyone is told of it.
//
// It starts with one goal, which is to show that no plan costs less than the target. A note either
// closes a goal with a valuation, or divides it into narrower ones. The notes only make
// suggestions, so the search is free to be clever, or wrong.
import ./certificate { Address, ForkId, Note }
import ./cutting
import ./full_table { FullTable }
import ./goal { Cut, Goal, State }
import ./problem { Batch, Problem }
import ./search { Threads }
import ./worth { Worth }

// A valuation that's been relied on for a goal, and has yet to be checked.
data Promise { goal: Goal, worth: Worth, is_kept: Bool = false }

spec fn Promise.is_broken(self, problem: Problem, target: Int) -> Bool {
  @goal.is_open(problem, target) and not @worth.is_true(problem, target, @goal.state)
}

// Checking the promises is most of the work, so they're saved up and shared among threads.
const promises_at_once = 256

// Returns true if the notes show that no plan costs less than `target`.
pub fn confirms(problem: Problem, target: Int, notes: [Note], threads: Threads?) -> Bool
    uses nothing {
  require problem.kinds.all(kind => kind.is_on_sale() or kind.price == 0)
  claim if result { cutting.none_is_under(problem, target) }

  start = State.new(problem)
  proof goal.start_covers_all(start, problem, target)
  if worth.is_too_long(problem, target, start) { return true }

  var by_address = Map<Address, Int>(), promises = List<Promise>()
  for index, note in notes { by_address[note.address] = index }

  spec has_plan = start.has_plan(problem, target)
  var goals: List<Goal> = [Goal { address: certificate.root, state: start, bans: [] }]
  loop {
    invariant if has_plan {
      any_is_open(goals, problem, target)
        or any promise in promises { promise.is_broken(problem, target) }
    }

    next = goals.pop() else break
    note = by_address.get(next.address).map(index => notes[index])
    suggested = suggested_worth(next, target, note)
    goals.append(follow(problem, target, next, suggested, note) else return false)
    if suggested is some(worth) { promises.push(Promise { goal: next, worth }) }

    if promises.size >= promises_at_once {
      if not are_kept(problem, target, replace(edit promises, []), threads) { return false }
    }
  }

  are_kept(problem, target, promises, threads)
}

spec fn any_is_open(goals: [Goal], problem: Problem, target: Int) -> Bool {
  any one in goals { one.is_open(problem, target) }
}

fn are_kept(
  problem: Problem,
  target: Int,
  take promises: List<Promise>,
  threads: Threads?,
) -> Bool {
  claim if result {
    every promise in old promises { not promise.is_broken(problem, target) }
  }

  if promises.is_empty() { return true }

  spec made = promises
  group_size = promises.size.ceil_div(threads else search.max_lanes)
  promises.parallel_chunks(group_size, (start, edit group) => {
    invariant every i, promise in promises {
      if i < start {
        not promise.is_kept or not made[i].is_broken(problem, target)
      } else {
        identical(promise, made[i])
      }
    }

    var table = FullTable.new()
    for index, edit promise in group {
      invariant every i in 0..index {
        not group[i].is_kept or not made[start + i].is_broken(problem, target)
      }

      promise.is_kept = promise.worth.is_sound(problem, target, promise.goal, edit table)
    }
  })

  promises.all(promise => promise.is_kept)
}

// The note's valuation, if the search got as far as the target with it.
fn suggested_worth(at: Goal, target: Int, note: Note?) -> Worth? {
  known = try note
  evidence = if known.evidence is some(own) and own.bound >= target {
    own
  } else {
    try (try known.split).evidence
  }

  if evidence.bound < target { return none }

  Worth {
    limits: at.state.needed,
    values: evidence.values.map(value => Size(value)),
    holds: evidence.holds.map(value => Size(value)),
  }
}

// The state is open, and the valuation is true of it, if there is one.
spec fn is_live(
  problem: Problem,
  target: Int,
  state: State,
  bans: [Frozen<Cut>],
  known: Worth?,
) -> Bool {
  state.is_open(problem, target, bans)
    and if known is some(worth) { worth.is_true(problem, target, state) }
}

// Returns the goals that can take this one's place, or none if the note doesn't help.
fn follow(problem: Problem, target: Int, at: Goal, known: Worth?, note: Note?) -> List<Goal>? {
  claim if result is some(goals) and is_live(problem, target, at.state, at.bans, known) {
    any_is_open(goals, problem, target)
  }

  if is_ruled_out(problem, target, at.state, known) { return [] }

  // The search doesn't visit a branch that has cut every piece.
  split = note?.split
    else return if worth.is_too_long(problem, target, at.state) { [] } else { none }
  match split.question {
    :purchase(kind, bars) => by_purchase(problem, target, at, known, split.fork, kind, bars)
    :batches(batches) => by_batches(problem, target, at, known, split.fork, batches.list())
  }
}

fn is_ruled_out(problem: Problem, target: Int, state: State, known: Worth?) -> Bool {
  claim if result and known is some(worth) and worth.is_true(problem, target, state) {
    not state.has_plan(problem, target)
  }

  claim if result { known is not none }

  known is some(worth) and worth.rules_out(problem, target, state)
}

fn by_purchase(
  problem: Problem,
  target: Int,
  at: Goal,
  known: Worth?,
  fork: ForkId,
  kind: u32,
  bars: u32,
) -> List<Goal>? {
  claim if result is some(goals) and is_live(problem, target, at.state, at.bans, known) {
    any_is_open(goals, problem, target)
  }

  quota = try at.state.quotas.get(kind)
  limit = max(quota.paid, quota.cut) + bars
  if limit >= quota.most { return none }

  (more, fewer) = at.state.divided(kind, limit)
  proof goal.halves_cover_all(at.state, kind, limit, more, fewer, problem, target)

  var goals = List<Goal>()
  add_goal(edit goals, problem, target, known, Goal {
    address: Address { fork, way: :buy(kind, bars + 1) },
    state: more,
    bans: at.bans,
  })

  add_goal(edit goals, problem, target, known, Goal {
    address: Address { fork, way: :buy_at_most(kind, bars) },
    state: fewer,
    bans: at.bans,
  })

  goals
}

// A plan either cuts one more bar to a batch's pattern, or it doesn't, and then that's banned.
fn by_batches(
  problem: Problem,
  target: Int,
  at: Goal,
  known: Worth?,
  fork: ForkId,
  batches: [Batch],
) -> List<Goal>? {
  claim if result is some(goals) and is_live(problem, target, at.state, at.bans, known) {
    any_is_open(goals, problem, target)
  }

  spec was_live = is_live(problem, target, at.state, at.bans, known)
  var goals = List<Goal>(), state = at.state
  for place, batch in batches {
    // A cheaper plan is either in one of the goals so far, or cuts all of the batches so far.
    invariant if was_live {
      any_is_open(goals, problem, target) or is_live(problem, target, state, at.bans, known)
    }

    if is_ruled_out(problem, target, state, known) { return goals }

    cut = Frozen.of(try Cut.of(problem, batch.pattern))
    for bars in 0..batch.bars {
      invariant if was_live {
        any_is_open(goals, problem, target) or is_live(problem, target, state, at.bans, known)
      }

      spec before = state
      address = Address { fork, way: :cut_exactly(u32(place), u32(bars)) }
      goals.push(Goal { address, state, bans: at.bans + [cut] })

      state.make(cut)
      proof goal.cut_covers_its_uses(state, before, problem, target, cut.bar())
    }
  }

  add_goal(edit goals, problem, target, known, Goal {
    address: Address { fork, way: :cut_all },
    state,
    bans: at.bans,
  })

  goals
}

// Adds the goal, unless the valuation closes it at once.
fn add_goal(edit goals: List<Goal>, problem: Problem, target: Int, known: Worth?, take new: Goal) {
  claim if any_is_open(old goals, problem, target)
      or is_live(problem, target, old new.state, old new.bans, known) {
    any_is_open(goals, problem, target)
  }

  if not is_ruled_out(problem, target, new.state, known) { goals.push(new) }
}
