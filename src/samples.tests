// Jobs for the tests of every module.
import random
import ./job { Count, Diameter, House, Job, Money, Piece, Source, Stage, Stock }
import ./job_file
import ./plan { Layout, Run }
import ./problem { Problem }

// The problem of a job that has one diameter.
pub fn problem_of(text: Str) -> Problem { problem.split(job_file.parse(text).job)[0] }

// It takes four bars at 1.00 each. But its pieces add up to less than three, and three would be
// enough if bars could be cut in fractions, so a proof has to divide.
pub fn awkward_problem() -> Problem {
  pieces = [4, 6, 6, 9, 16, 29, 32, 37, 40, 62].map(length => "piece 8 {length} 1\n").join("")
  problem_of("kerf 0\nbar 8 81 1\n{pieces}")
}

// Each run is a piece and its count.
pub fn layout(stock: Size, bars: Count, runs: [(Size, Count)]) -> Layout {
  Layout { stock, bars, runs: runs.map(((piece, count)) => Run { piece, count }) }
}

// A job of one diameter that's small enough to solve by trying everything. Its lengths are short,
// so that ties, exact fits and pieces that only an offcut can hold are all common.
pub fn small_job(seed: u64, most_pieces: Int = 11) -> Job {
  var rng = random.new(seed), stock = List<Stock>(), pieces = List<Piece>()
  for _ in 0..rng.between(1, 3) {
    length = rng.between(14, 40)
    price = Money.units(if rng.chance(0.05) { 0 } else { length * 10 + rng.between(-60, 60) })
    stock.push(Stock { diameter: 10, length, source: :shop(price) })
  }

  for _ in 0..rng.between(0, 3) {
    stock.push(Stock {
      diameter: 10,
      length: rng.between(3, 30),
      source: :offcuts(rng.between(1, 2)),
    })
  }

  var left = rng.between(1, most_pieces)
  while left > 0 {
    count = rng.between(1, min(left, 4))
    pieces.push(Piece { diameter: 10, length: rng.between(2, 20), count, name: "" })
    left -= count
  }

  Job { kerf: rng.between(0, 2), stock, pieces }
}

// A job of one diameter that often takes many branches, since its bars cost nearly the same a metre
// and most of its pieces are too long to share a bar with many others.
pub fn branchy_job(edit rng: random.Rng) -> Job {
  var stock = List<Stock>(), pieces = List<Piece>()
  for _ in 0..rng.between(2, 6) {
    length = rng.between(60, 120)
    stock.push(Stock {
      diameter: 10,
      length,
      source: :shop(Money.units(length * 10 + rng.below(9))),
    })
  }

  if rng.chance(0.5) {
    stock.push(Stock { diameter: 10, length: 50, source: :offcuts(2) })
  }

  for _ in 0..rng.between(3, 9) {
    pieces.push(Piece {
      diameter: 10,
      length: rng.between(9, 58),
      count: rng.between(1, 5),
      name: "",
    })
  }

  Job { kerf: 1, stock, pieces }
}

// Each of these makes the knapsack use a different table.
pub table Scale | step: Int | longest: Int {
  on_grid       | 25        | 12_000
  off_grid      | 1         | 6000
  coarse        | 1         | 900_000
}

// A job of one diameter with real lengths and a kerf of 3, and up to 40 pieces. Its bars cost
// nearly the same a metre, and some pieces fill a bar exactly, or miss by less than their kerfs.
pub fn medium_job(edit rng: random.Rng, scale: Scale) -> Job {
  var stock = List<Stock>(), pieces = List<Piece>()
  (step, longest) = (scale.step, scale.longest)
  for _ in 0..rng.between(3, 12) {
    length = rng.between(24, 48) * longest / 48
    price = Money.units(length * 1000 / longest + rng.below(9))
    stock.push(Stock { diameter: 10, length, source: :shop(price) })
  }

  for _ in 0..rng.between(0, 2) {
    length = rng.between(longest / 8, longest / 2)
    stock.push(Stock { diameter: 10, length, source: :offcuts(rng.between(1, 2)) })
  }

  lengths = rng.between(4, 7)
  most = [10, 6, 4, 3][lengths - 4]
  for _ in 0..lengths {
    share = rng.between(2, 5)
    rough = if rng.chance(0.3) {
      (stock[0].length - rng.below(2) * 3 * (share - 1)) / share
    } else {
      rng.between(longest / 10, longest / 2)
    }

    pieces.push(Piece {
      diameter: 10,
      length: rough / step * step,
      count: rng.between(most / 2, most),
      name: "",
    })
  }

  Job { kerf: 3, stock, pieces }
}

// A job of two diameters in up to eight stages, or sometimes none, that always has a plan. Its
// lengths are short, so that different bars often leave the same length, or the length of an
// offcut.
pub fn staged_house(seed: u64) -> House {
  var rng = random.new(seed), stages = List<Stage>()
  var job = Job { kerf: rng.between(0, 2), stock: [], pieces: [] }
  for _ in 0..rng.between(0, 4) {
    diameter: Diameter = if rng.chance(0.7) { 10 } else { 9.5 }
    source: Source = if rng.chance(0.7) {
      :offcuts(rng.between(1, 3))
    } else {
      :shop(Money.units(rng.below(200)))
    }

    job.stock.push(Stock { diameter, length: rng.between(3, 16), source })
  }

  job.stock.push(Stock { diameter: 10, length: 20, source: :shop(2) })
  job.stock.push(Stock { diameter: 9.5, length: 14, source: :shop(1.25) })
  for at in 0..rng.between(1, 8) {
    if at == 0 or rng.chance(0.5) { stages.push(Stage { name: "floor {at}", first_piece: at }) }
    job.pieces.push(Piece {
      diameter: if rng.chance(0.7) { 10 } else { 9.5 },
      length: rng.between(1, 12),
      count: rng.between(1, 4),
      name: if rng.chance(0.5) { "tie#{at} b" } else { "" },
    })
  }

  House {
    job,
    stages: if rng.chance(0.1) { [] } else { stages },
    scrap: if rng.chance(0.3) { none } else { rng.between(1, 16) },
  }
}
