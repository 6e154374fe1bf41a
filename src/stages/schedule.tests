import ../planner
import ../samples

test "the stages of any house pass the checks" (seed: u64) {
  house = samples.staged_house(seed)
  whole = planner.find_plan(house.job, each(0, 100), none).plan
  expect of(house, whole).size == house.stage_count()
}
