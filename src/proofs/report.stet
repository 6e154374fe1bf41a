part of report

proof fn counted_once(bars: [Int], size: Int, index: Int) {
  require 0 <= size <= bars.size, 0 <= index < bars.size
  claim range_list(0, size).filter(at => bars[at] > 0).count_of(index)
    == Int(index < size and bars[index] > 0)

  if size > 0 { counted_once(bars, size - 1, index) }
}

proof fn costs_add_up(cut: Plan) {
  claim range_list(0, cut.job.stock.size).sum(index => cost_of(cut, index)) == cut.cost.units

  (job, indexes) = (cut.job, range_list(0, cut.job.stock.size))
  prove every layout in cut.layouts {
    layout.bars * price_of(job, layout.stock) == indexes.sum(
      index => price_of(job, index) * if layout.stock == index { layout.bars } else { 0 }
    )
  } by {
    lemmas.sum_picks(
      job.stock.size,
      layout.stock,
      index => price_of(job, index) * if layout.stock == index { layout.bars } else { 0 },
    )
  }

  sum_by_rows_or_columns(
    cut.layouts,
    indexes,
    (layout, index) => price_of(job, index) * if layout.stock == index { layout.bars } else { 0 },
    layout => layout.bars * price_of(job, layout.stock),
    index => cost_of(cut, index),
  )
}
