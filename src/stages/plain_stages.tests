// A slow model of the stages, which takes every bar of a plan through every stage as a builder
// would. It calls none of the code that it checks.
import ../job { Diameter, House, Stock }
import ../model
import ../plan { Layout }

// One bar that a stage cuts. `line` is the job's stock line, or none for a kept length, and
// `counts` has one for each of the job's pieces. `next` is the index of the next stage to cut it.
pub data Cut {
  line: Stock?,
  diameter: Diameter,
  length: Int,
  counts: List<Int>,
  left: Int,
  next: Int?,
}

pub fn stage_with(house: House, piece: Int) -> Int {
  max(house.stages.count(stage => stage.first_piece <= piece) - 1, 0)
}

pub fn cuts_in(house: House, layouts: [Layout], stage: Int) -> List<Cut> {
  var cuts = List<Cut>()
  for bar in model.bars_of(house.job, layouts) {
    stock = house.job.stock[bar.stock]
    var cut = Cut {
      line: stock,
      diameter: stock.diameter,
      length: stock.length,
      counts: [],
      left: stock.length,
      next: none,
    }

    for piece, count in bar.counts {
      own = stage_with(house, piece)
      sawn = count * (house.job.pieces[piece].length + house.job.kerf)
      cut.counts.push(if own == stage { count } else { 0 })
      if count == 0 { continue }
      if own < stage {
        cut.line = none
        cut.length -= sawn
      }

      if own <= stage { cut.left = max(cut.left - sawn, 0) }
      if own > stage { cut.next = cut.next else own }
    }

    if cut.counts.sum() > 0 { cuts.push(cut) }
  }

  cuts
}

// The diameter and length of each bit of steel that I have once `done` stages are cut.
pub fn steel_after(house: House, layouts: [Layout], done: Int) -> List<(Diameter, Int)> {
  var steel = List<(Diameter, Int)>()
  for line, stock in house.job.stock {
    var uncut = if stock.source is :offcuts(count) { Int(count) } else { 0 }
    for bar in model.bars_of(house.job, layouts).filter(bar => bar.stock == line) {
      var sawn = 0, is_cut_later = false
      for piece, count in bar.counts {
        if stage_with(house, piece) < done {
          sawn += count * (house.job.pieces[piece].length + house.job.kerf)
        } else if count > 0 {
          is_cut_later = true
        }
      }

      if sawn > 0 { uncut -= 1 }
      if house.scrap is some(limit) and stock.length - sawn < limit and not is_cut_later {
        continue
      }

      if 0 < sawn < stock.length { steel.push((stock.diameter, stock.length - sawn)) }
    }

    if stock.source is :offcuts(_) { steel.grow_by(uncut, (stock.diameter, stock.length)) }
  }

  steel
}
