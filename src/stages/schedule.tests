import ../job_file
import ../planner
import ../samples

fn plan_of(text: Str) -> Plan { planner.find_plan(job_file.parse(text).job, 0, none).plan }

// Each text is a job with one stock line, which cuts one bar.
fn stages_of(texts: [Str]) -> List<StagePlan> {
  texts.map(text => StagePlan { plan: plan_of(text), listed_lines: 1, kept_ends: [0], to_keep: [] })
}

test "the stages of any house pass the checks" (seed: u64) {
  house = samples.staged_house(seed)
  whole = planner.find_plan(house.job, each(0, 100), none).plan
  expect of(house, whole).size == house.stage_count()
}

test "a leftover can be cut only after the stage that leaves it, and only once" {
  house = job_file.parse("bar 8 600 1")
  (first, second) = ("bar 8 600 1\npiece 8 400 1", "offcut 8 197\npiece 8 100 1")
  rack = steel_after(house, stages_of([first, second])) else panic("they're in order")
  expect rack.get((8, 197)) == 0 and rack.get((8, 94)) == 1
  expect steel_after(house, stages_of([second, first])) is none
  expect steel_after(house, stages_of([first, second, second])) is none
  expect steel_after(house, stages_of([first, "offcut 10 197\npiece 10 100 1"])) is none
}

test "a stage can't cut what an earlier one threw out" {
  stages = stages_of(["bar 8 600 1\npiece 8 400 1", "offcut 8 197\npiece 8 100 1"])
  expect steel_after(job_file.parse("scrap 197"), stages) is not none
  expect steel_after(job_file.parse("scrap 198"), stages) is none
}

test "a short end may be kept only if a stage cuts it" {
  house = job_file.parse("bar 8 600 1\nstage a\npiece 8 400 2\nstage b\npiece 8 100 1")
  stages = of(house, planner.find_plan(house.job, 0, none).plan)
  expect are_short_ends_cut(stages, 198)
  expect not are_short_ends_cut(stages[..1], 198)
  expect are_short_ends_cut(stages[..1], 197)
}

test "the lists don't agree if a bar is bought twice, left out, or swapped for one of its price" {
  one = "bar 8 600 1\npiece 8 400 1"
  whole = plan_of("bar 8 600 1\npiece 8 400 2")
  expect lists_agree(stages_of([one, one]), whole)
  expect not lists_agree(stages_of([one, one, one]), whole)
  expect not lists_agree(stages_of([one]), whole)
  expect not lists_agree(stages_of([one, "bar 8 500 1\npiece 8 400 1"]), whole)
}
