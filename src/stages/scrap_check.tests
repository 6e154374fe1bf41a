import ../job_file
import ../planner
import ./schedule

test "a short end may be kept only if a stage cuts it" {
  house = job_file.parse("bar 8 600 1\nstage a\npiece 8 400 2\nstage b\npiece 8 100 1")
  stages = schedule.of(house, planner.find_plan(house.job, 0, none).plan)
  expect are_short_ends_cut(stages, 198)
  expect not are_short_ends_cut(stages[..1], 198)
  expect are_short_ends_cut(stages[..1], 197)
}
