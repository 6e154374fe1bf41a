import random
import ./plain_rounds
import ./samples { branchy_job }

// Lanes run side by side here: several are out at once, and they come back in any order.
test "whichever turn ends first, the trees end up as if they'd kept in step" (seed: u64) {
  var rng = random.new(seed)
  problems = List.filled_by(rng.between(1, 11), _ => problem.split(branchy_job(edit rng))[0])
  (rounds, threads) = (rng.between(1, 20), rng.between(1, 20))

  // Weak bounds make many dives, so that problems want more lanes than they can have.
  effort = Effort { work_per_step: rng.between(2000, 9000), bound_visits: 0 }

  var trees = problems.map(one => Tree.new(one))
  var in_step = copy trees, steps = 0
  for _ in 0..rounds {
    steps += plain_rounds.round(problems, edit in_step, 800, effort).0
  }

  var stretch = Stretch.new(problems, edit trees, rounds), out = List<Turn>()
  loop {
    while out.size < threads { out.push(stretch.next_turn() else break) }
    if out.is_empty() { break }

    // Mostly the latest, so that one problem can get far ahead of another.
    place = if rng.chance(0.8) { out.size - 1 } else { rng.below(out.size) }
    stretch.take_back(out.remove(place).play(problems, effort))
  }

  expect stretch.close(edit trees) == steps
  for index, tree in trees {
    expect tree.finding() == in_step[index].finding()
    expect tree.lanes_wanted() == in_step[index].lanes_wanted()
    expect tree.into_notes() == in_step[index].into_notes()
  }
}
