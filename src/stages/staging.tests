import ../job_file
import ../model
import ../planner
import ../samples { layout }
import ./plain_stages

// Whether the lists have the same items, in any order.
fn are_same<T: Equal>(a: [T], b: [T]) -> Bool {
  a.size == b.size and a.all(item => a.count(one => one == item) == b.count(one => one == item))
}

test "each stage cuts and keeps just what a builder who follows each bar would" (seed: u64) {
  house = samples.staged_house(seed)
  layouts = planner.find_plan(house.job, 0, none).plan.layouts
  for at, stage in split(house, layouts) {
    (job, cuts) = (stage.plan.job, plain_stages.cuts_in(house, layouts, at))
    bars = model.bars_of(job, stage.plan.layouts).map(bar => {
      stock = job.stock[bar.stock]
      var counts = List.filled(house.pieces_before(at), 0) + bar.counts
      counts.grow_to(house.job.pieces.size, 0)
      line: Stock? = stage.listed_stock().get(bar.stock)
      (line, stock.diameter, Int(stock.length), counts)
    })

    expect are_same(bars, cuts.map(cut => (cut.line, cut.diameter, cut.length, cut.counts)))

    kept_lines = job.stock[stage.listed_lines..].map(one => (one.diameter, one.length))
    expect Set.of(kept_lines).size == kept_lines.size

    var kept = Map<(Diameter, Int, Int), Int>()
    for cut in cuts {
      kept.increment((cut.diameter, -cut.left, cut.next else continue))
    }

    expect stage.to_keep.map(row => ((row.diameter, -row.length, Int(row.stage)), Int(row.bars)))
      == kept.map((key, count) => (key, count)).sorted()
  }
}

test "a stage knows which of its bars a later stage cuts again" (seed: u64) {
  house = samples.staged_house(seed)
  layouts = planner.find_plan(house.job, 0, none).plan.layouts
  for at, stage in split(house, layouts) {
    var kept = List<(Int, List<Int>)>()
    for place, one in stage.plan.layouts {
      bar = model.bars_of(stage.plan.job, [one])[0]
      kept.grow_by(stage.kept_ends[place], (stage.plan.job.stock[bar.stock].length, bar.counts))
    }

    own = house.pieces_before(at)
    cut_again = plain_stages.cuts_in(house, layouts, at).filter(cut => cut.next is not none)
    expect are_same(
      kept,
      cut_again.map(cut => (cut.length, copy cut.counts[own..house.pieces_before(at + 1)])),
    )
  }
}

test "kept lengths are alike whatever they came from, but stay apart from an offcut" {
  house = job_file.parse(
    "kerf 0\nbar 8 60 1\noffcut 8 50\noffcut 8 20\n"
      + "stage a\npiece 8 40 1\npiece 8 30 1\nstage b\npiece 8 15 3"
  )

  stages = split(house, [
    layout(0, 1, [(0, 1), (2, 1)]),
    layout(1, 1, [(1, 1), (2, 1)]),
    layout(2, 1, [(2, 1)]),
  ])
  expect stages[0].to_keep == [Kept { diameter: 8, length: 20, stage: 1, bars: 2 }]
  expect stages[1].sheet(none).origins == [:offcut, :kept_length]
  expect stages[1].plan.layouts == [layout(0, 1, [(0, 1)]), layout(1, 2, [(0, 1)])]
}

test "bars are alike in a stage, whatever becomes of them later" {
  house = job_file.parse("bar 8 600 1\nstage a\npiece 8 400 2\nstage b\npiece 8 100 1")
  stages = split(house, [layout(0, 1, [(0, 1), (1, 1)]), layout(0, 1, [(0, 1)])])
  expect stages[0].plan.layouts == [layout(0, 2, [(0, 1)])] and stages[0].kept_ends == [1]
  expect stages[0].to_keep == [Kept { diameter: 8, length: 197, stage: 1, bars: 1 }]
}
