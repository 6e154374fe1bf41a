part of stretch

// A course that moves on can only narrow down who's in each round, so earlier deals stay fair.
proof fn stays_fair(before: [Course], after: [Course], index: Int) {
  require 0 <= index < before.size, after.size == before.size
  require identical(after, before.with_item_at(index, after[index]))
  require is_fair(before), not before[index].is_finished()
  require after[index].round >= before[index].round
  require after[index].round > before[index].round or not after[index].is_finished()
  require every round, deal in after[index].deals { is_fair_deal(before, round, deal) }
  claim is_fair(after)

  prove every course in after {
    every round, deal in course.deals { is_fair_deal(after, round, deal) }
  } by {
    prove is_fair_deal(before, round, deal)
    prove after.count(other => may_be_in(other, round))
      <= before.count(other => may_be_in(other, round))
    prove after.count(other => is_surely_in(other, round))
      >= before.count(other => is_surely_in(other, round))
  }
}

// The course is between rounds, and none that's behind it is unfinished.
spec fn is_due(stretch: Stretch, index: Int) -> Bool {
  course = stretch.courses.get(index) else return false
  course.seats.is_empty()
    and not course.is_finished()
    and course.round < stretch.rounds
    and every other in stretch.courses { other.is_finished() or other.round >= course.round }
}

// Of the unfinished courses, the one that's furthest behind is due.
proof fn one_is_due(stretch: Stretch, round: Int) {
  require round <= stretch.rounds,
    every index in 0..stretch.courses.size { not is_due(stretch, index) }
  claim if every course in stretch.courses { course.seats.is_empty() } {
    every course in stretch.courses { course.is_finished() or course.round >= round }
  }

  decreases round

  if round > 0 { one_is_due(stretch, round - 1) }
}

spec fn lanes_in(course: Course, round: Int) -> Int { course.deals.get(round)?.lanes else 0 }

proof fn steps_are_limited(courses: [Course], rounds: Int) {
  require is_fair(courses), rounds >= 0, every course in courses { course.deals.size <= rounds }
  claim 0 <= courses.sum(course => course.steps) <= rounds * max_lanes * steps_per_round

  all = range_list(0, rounds)
  prove every course in courses {
    course.deals.sum(deal => deal.lanes) == all.sum(round => lanes_in(course, round))
  } by {
    lanes_by_round(course, rounds)
  }

  sum_by_rows_or_columns(
    courses,
    all,
    (course, round) => lanes_in(course, round),
    course => course.deals.sum(deal => deal.lanes),
    round => courses.sum(course => lanes_in(course, round)),
  )
  prove every round in all { courses.sum(course => lanes_in(course, round)) <= max_lanes } by {
    round_is_limited(courses, round)
  }

  prove courses.sum(course => course.deals.sum(deal => deal.lanes)) <= rounds * max_lanes
  prove courses.sum(course => course.steps)
    <= steps_per_round * courses.sum(course => course.deals.sum(deal => deal.lanes))
}

proof fn lanes_by_round(course: Course, rounds: Int) {
  require rounds >= 0
  claim course.deals[..min(rounds, course.deals.size)].sum(deal => deal.lanes)
    == range_list(0, rounds).sum(round => lanes_in(course, round))

  if rounds > 0 { lanes_by_round(course, rounds - 1) }
}

proof fn round_is_limited(courses: [Course], round: Int) {
  require is_fair(courses), round >= 0
  claim courses.sum(course => lanes_in(course, round)) <= max_lanes

  open = courses.count(course => may_be_in(course, round))
  share = max_lanes / max(open, 1)

  sum_scaled(
    courses,
    share,
    course => Int(may_be_in(course, round)),
    course => share * Int(may_be_in(course, round)),
  )
}
