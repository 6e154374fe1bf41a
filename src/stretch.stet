// Runs a stretch of full rounds, with each problem going at its own pace.
//
// Problems affect each other in just two ways: they spend one budget, and they share the lanes. A
// stretch is short enough that the budget can't run out. And a problem only starts a round once
// it's sure how many lanes it gets, which seldom depends on a problem that's behind it. So
// whichever turn ends first, every tree ends up as it would if they all kept in step.
part proofs/stretch

import parallel
import ./course { Course, Deal, Turn }
import ./problem { Problem }
import ./search { max_lanes, steps_per_round }
import ./tree { Tree }
import ./valuation { Effort }

// These claims hold between any two calls, and so in whatever order the turns end.
type Stretch { courses: List<Course>, rounds: Size }
  claim every course in @courses { course.deals.size <= @rounds }
  claim is_fair(@courses)

// Each problem has had an even share of each round's lanes, or all that it wanted, whichever of the
// problems that are behind turn out to be in that round too.
spec fn is_fair(courses: [Course]) -> Bool {
  every course in courses {
    every round, deal in course.deals { is_fair_deal(courses, round, deal) }
  }
}

spec fn is_fair_deal(courses: [Course], round: Int, deal: Deal) -> Bool {
  fewest_open = courses.count(course => is_surely_in(course, round))
  most_open = courses.count(course => may_be_in(course, round))
  even_share(deal, fewest_open) <= deal.lanes <= even_share(deal, most_open)
}

spec fn even_share(deal: Deal, open: Int) -> Int { min(deal.wanted, max_lanes / max(open, 1)) }

spec fn is_surely_in(course: Course, round: Int) -> Bool {
  course.round > round or (course.round == round and not course.is_finished())
}

spec fn may_be_in(course: Course, round: Int) -> Bool {
  course.round > round or not course.is_finished()
}

// Every problem is finished, or has had all the rounds.
spec fn is_over(stretch: Stretch) -> Bool {
  every course in stretch.courses { course.is_finished() or course.round == stretch.rounds }
}

// In the end, each problem has had just the lanes that it would if they had all kept in step. That
// depends on which problems were in the round, and not on when their turns ended.
pub proof fn lanes_are_as_if_in_step(stretch: Stretch) {
  require is_over(stretch)
  claim every course in stretch.courses {
    every round, deal in course.deals {
      deal.lanes == even_share(deal, stretch.courses.count(other => other.round > round))
    }
  }
}

// At most `max_lanes` of the trees may be unfinished. Returns how many steps it took.
pub fn run(
  problems: [Problem],
  edit trees: List<Tree>,
  rounds: Size,
  threads: Int,
  effort: Effort,
) -> Int {
  require threads > 0
  claim 0 <= result <= rounds * max_lanes * steps_per_round

  ended = parallel.work_through(
    Stretch.new(problems, edit trees, rounds),
    at_once: threads,
    next: (edit stretch) => stretch.next_turn(),
    run: (take turn) => turn.play(problems, effort),
    finish: (edit stretch, take turn) => stretch.take_back(turn),
  )

  // Nothing changes `rounds`, but work_through has no claims, so the prover can't see through it.
  if ended.rounds != rounds { panic("work_through returns the stretch that it was given") }
  ended.close(edit trees)
}

// Takes the unfinished trees out of the list, until `close` puts them back.
fn Stretch.new(problems: [Problem], edit trees: List<Tree>, rounds: Size) -> Stretch {
  claim result.rounds == rounds

  var courses = List<Course>()
  for problem, edit tree in trees {
    invariant every course in courses { course.deals.is_empty() }

    if tree.is_finished() { continue }
    weight = problems[problem].items.sum(item => item.count)
    courses.push(Course.new(problem, weight, replace(edit tree, Tree.empty())))
  }

  Stretch { courses, rounds }
}

fn Stretch.close(take self, edit trees: List<Tree>) -> Int {
  claim result == (old @courses).sum(course => course.steps)
  claim 0 <= result <= old @rounds * max_lanes * steps_per_round

  proof steps_are_limited(@courses, @rounds)
  steps = @courses.sum(course => course.steps)
  for course in take @courses {
    problem = course.problem
    trees[problem] = course.into_tree()
  }

  steps
}

// Prefers a problem with few lanes, which other threads can't help to catch up.
fn Stretch.next_turn(edit self) -> Turn? {
  claim @rounds == old @rounds

  // The problems never all wait for each other, which would end the stretch at some odd place.
  claim if result is none and every course in @courses { course.running == 0 } { is_over(self) }

  for index in 0..@courses.size {
    invariant if not any course in @courses { course.has_waiting_lane() } {
      identical(self, old self) and every earlier in 0..index { not is_due(old self, earlier) }
    }

    @begin_round(index)
  }

  index = try @courses.find_min_by(course => {
    (not course.has_waiting_lane(), course.seats.size, -course.weight)
  })

  if not @courses[index].has_waiting_lane() {
    proof one_is_due(self, @rounds)
    return none
  }

  spec before = @courses
  turn = @courses[index].next_turn(index)
  proof stays_fair(before, @courses, index)
  turn
}

// Deals the course's next round, if it's ready for one.
fn Stretch.begin_round(edit self, index: Size) {
  claim @rounds == old @rounds and @courses.size == old @courses.size
  claim identical(self, old self) or @courses[index].has_waiting_lane()
  claim if is_due(old self, index) { @courses[index].has_waiting_lane() }

  round = @courses[index].round
  if not @courses[index].seats.is_empty() or @courses[index].is_finished() or round == @rounds {
    return
  }

  // An unfinished course that's behind may or may not be finished by this round.
  surely_open = @courses.count(other => {
    other.round > round or (other.round == round and not other.is_finished())
  })

  maybe_open = @courses.count(other => other.round > round or not other.is_finished())
  (fewest, most) = (max_lanes / maybe_open, max_lanes / surely_open)
  if fewest < min(most, @courses[index].tree.lanes_wanted()) { return }

  spec before = @courses
  @courses[index].begin_round(fewest)
  proof stays_fair(before, @courses, index)
}

fn Stretch.take_back(edit self, take turn: Turn) {
  claim @rounds == old @rounds

  index = turn.course
  spec before = @courses
  @courses[index].take_back(turn)
  proof stays_fair(before, @courses, index)
}
