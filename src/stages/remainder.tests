import ../job_file
import ../planner
import ../samples
import ./plain_stages
import ./schedule

test "what remains is the later pieces, and the steel that a builder would have" (seed: u64) {
  house = samples.staged_house(seed)
  whole = planner.find_plan(house.job, 0, none).plan
  stages = schedule.of(house, whole)
  for done in 1..=stages.size {
    var wanted = "kerf {house.job.kerf}\n"
    if house.scrap is some(length) { wanted.add("scrap {length}\n") }
    for stock in house.job.stock {
      if stock.source is :shop(price) {
        wanted.add("bar {stock.diameter} {stock.length} {price}\n")
      }
    }

    steel = plain_stages.steel_after(house, whole.layouts, done)
    for size in Set.of(steel).keys().sorted_by(size => (size.0, -size.1)) {
      wanted.add("offcut {size.0} {size.1} {steel.count(one => one == size)}\n")
    }

    for at, piece in house.job.pieces {
      if plain_stages.stage_with(house, at) < done { continue }
      if house.stages.first_where(stage => stage.first_piece == at) is some(stage) {
        wanted.add("stage {stage.name}\n")
      }

      wanted.add("piece {piece.diameter} {piece.length} {piece.count} {piece.name}\n")
    }

    expect after(house, stages[..done]) == job_file.parse(wanted)
  }
}
