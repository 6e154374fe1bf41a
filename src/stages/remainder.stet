// The job that remains once some of its stages are cut.
import ../job { Diameter, House, Job, Stage, Stock }
import ./rules
import ./stage_plan { StagePlan }
import ./steel_check { Rack }

// `cut` has the plans of the first stages.
pub fn after(house: House, cut: [StagePlan]) -> House {
  require 1 <= cut.size <= house.stage_count()
  claim is_left_of(result, house, cut)

  rack = steel_check.steel_after(house, cut) else panic("the schedule was checked")
  first = house.pieces_before(cut.size)
  job = Job {
    kerf: house.job.kerf,
    stock: house.job.stock.filter(stock => stock.source is :shop(_)) + offcut_lines(rack),
    pieces: house.job.pieces[first..],
  }

  later = house.stages.last_items(house.stage_count() - cut.size)
  House {
    job,
    stages: later.map(stage => Stage { ..stage, first_piece: stage.first_piece - first }),
    scrap: house.scrap,
  }
}

// Thinnest first, then longest. A count that's over the limit takes several lines.
fn offcut_lines(rack: Rack) -> List<Stock> {
  claim every line in result { line.source is :offcuts(_) }
  claim every size: (Diameter, Int) {
    rules.offcuts_in(result, size) == max(rack.get(size) else 0, 0)
  }

  var lines = List<Stock>()
  entries = rack.entry_list().sorted_by(entry => (entry.key.0, -entry.key.1))
  for at, entry in entries {
    (diameter, length) = entry.key
    var left = entry.value
    while left > 0 {
      invariant min(entry.value, 0) <= left <= entry.value
      invariant every size: (Diameter, Int) {
        rules.offcuts_in(lines, size)
          == count_in(entries[..at], size) + if size == entry.key { entry.value - left } else { 0 }
      }

      count = min(left, job.max_pieces)
      lines.push(Stock { diameter, length, source: :offcuts(count) })
      left -= count
    }
  }

  lines
}

spec fn count_in(entries: [MapEntry<(Diameter, Int), Int>], size: (Diameter, Int)) -> Int {
  entries.sum(entry => if entry.key == size { max(entry.value, 0) } else { 0 })
}

// It has the same kerf, scrap length and bars on sale, the steel that I then have, and the later
// stages' pieces.
pub spec fn is_left_of(rest: House, house: House, cut: [StagePlan]) -> Bool {
  first = house.pieces_before(cut.size)
  rest.job.kerf == house.job.kerf
    and rest.scrap == house.scrap
    and on_sale(rest.job.stock) == on_sale(house.job.stock)
    and (every size: (Diameter, Int) {
      rules.offcuts_in(rest.job.stock, size) == rules.on_hand(house, cut, size)
    })
    and first <= house.job.pieces.size
    and rest.job.pieces == house.job.pieces[first..]
    and rest.stages.size == house.stage_count() - cut.size
    and every at, stage in rest.stages {
      house.stages.get(cut.size + at) is some(same)
        and stage.name == same.name
        and stage.first_piece == same.first_piece - first
    }
}

pub spec fn on_sale(lines: [Stock]) -> [Stock] { lines.filter(stock => stock.source is :shop(_)) }
