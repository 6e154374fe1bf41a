// Runs a stretch of full rounds, with each problem going at its own pace.
//
// Problems affect each other in just two ways: they spend one budget, and they share the lanes. A
// stretch is short enough that the budget can't run out. And a problem only starts a round once
// it's sure how many lanes it gets, which seldom depends on a problem that's behind it. So
// whichever turn ends first, every tree ends up as it would if they all kept in step.
import parallel
import ./lane { Lane }
import ./problem { Problem }
import ./search { max_lanes, steps_per_round }
import ./tree { Tree }
import ./valuation { Effort }

// A lane's part in one round. `seat` is its place among its problem's lanes.
data Turn { course: Size, problem: Size, seat: Size, lane: Lane, taken: Int = 0 }

// One problem's way through the stretch.
type Course {
  problem: Size,
  weight: Int,  // a guess at how long it will take
  tree: Tree,
  round: Int = 0,  // the one that's under way, or else the next

  // The round's lanes. Those before `started` have been handed out, and `running` aren't back yet.
  seats: List<Lane?> = [],
  started: Size = 0,
  running: Size = 0,
}

fn Course.is_finished(self) -> Bool { @seats.is_empty() and @tree.is_finished() }

type Stretch { courses: List<Course>, rounds: Size, steps: Int = 0 }

// At most `max_lanes` of the trees may be unfinished. Returns how many steps it took.
pub fn run(
  problems: [Problem],
  edit trees: List<Tree>,
  rounds: Size,
  threads: Int,
  effort: Effort,
) -> Int {
  require threads > 0

  ended = parallel.work_through(
    Stretch.new(problems, edit trees, rounds),
    at_once: threads,
    next: (edit stretch) => stretch.next_turn(),
    run: (take turn) => play(problems, turn, effort),
    finish: (edit stretch, take turn) => stretch.take_back(turn),
  )

  ended.close(edit trees)
}

fn play(problems: [Problem], take turn: Turn, effort: Effort) -> Turn {
  turn.taken = turn.lane.run(problems[turn.problem], steps_per_round, effort)
  turn
}

// Takes the unfinished trees out of the list, until `close` puts them back.
fn Stretch.new(problems: [Problem], edit trees: List<Tree>, rounds: Size) -> Stretch {
  var courses = List<Course>()
  for problem, edit tree in trees {
    if tree.is_finished() { continue }
    weight = problems[problem].items.sum(item => item.count)
    courses.push(Course { problem, weight, tree: replace(edit tree, Tree.empty()) })
  }

  Stretch { courses, rounds }
}

fn Stretch.close(take self, edit trees: List<Tree>) -> Int {
  for course in take @courses { trees[course.problem] = take course.tree }
  @steps
}

// Prefers a problem with few lanes, which other threads can't help to catch up.
fn Stretch.next_turn(edit self) -> Turn? {
  for index in 0..@courses.size { @begin_round(index) }

  index = try @courses.find_min_by(course => {
    (course.started == course.seats.size, course.seats.size, -course.weight)
  })

  edit course = @courses[index]
  seat = course.started
  if seat == course.seats.size { return none }
  lane = course.seats[seat].take() else panic("a lane is in its seat until its turn")
  course.started += 1
  course.running += 1
  Turn { course: index, problem: course.problem, seat, lane }
}

// Deals the course's next round, if it's ready for one.
fn Stretch.begin_round(edit self, index: Int) {
  round = @courses[index].round
  if not @courses[index].seats.is_empty() or @courses[index].is_finished() or round == @rounds {
    return
  }

  // An unfinished course that's behind may or may not be finished by this round.
  var surely_open = 0, maybe_open = 0
  for other in @courses {
    if other.round > round or (other.round == round and not other.is_finished()) {
      surely_open += 1
    } else if not other.is_finished() {
      maybe_open += 1
    }
  }

  edit course = @courses[index]
  (fewest, most) = (max_lanes / (surely_open + maybe_open), max_lanes / surely_open)
  if fewest < min(most, course.tree.lanes_wanted()) { return }
  for lane in take course.tree.deal(fewest) { course.seats.push(lane) }
}

// The last lane to come back ends its problem's round.
fn Stretch.take_back(edit self, take turn: Turn) {
  @steps += turn.taken
  edit course = @courses[turn.course]
  course.seats[turn.seat] = take turn.lane
  course.running -= 1
  if course.running > 0 or course.started < course.seats.size { return }

  for edit seat in course.seats {
    course.tree.gather(seat.take() else panic("every lane is back"))
  }

  course.tree.share_cutoff()
  course.seats.clear()
  course.started = 0
  course.round += 1
}
