import ../job_file
import ./helpers { stages_of }

test "a leftover can be cut only after the stage that leaves it, and only once" {
  house = job_file.parse("bar 8 600 1")
  (first, second) = ("bar 8 600 1\npiece 8 400 1", "offcut 8 197\npiece 8 100 1")
  rack = steel_after(house, stages_of([first, second])) else panic("they're in order")
  expect rack.get((8, 197)) == 0 and rack.get((8, 94)) == 1
  expect steel_after(house, stages_of([second, first])) is none
  expect steel_after(house, stages_of([first, second, second])) is none
  expect steel_after(house, stages_of([first, "offcut 10 197\npiece 10 100 1"])) is none
}

test "a stage can't cut what an earlier one threw out" {
  stages = stages_of(["bar 8 600 1\npiece 8 400 1", "offcut 8 197\npiece 8 100 1"])
  expect steel_after(job_file.parse("scrap 197"), stages) is not none
  expect steel_after(job_file.parse("scrap 198"), stages) is none
}
