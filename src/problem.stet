// One diameter of a job, in the terms that the search uses. Diameters share no steel, so each is a
// problem of its own.
//
// One kerf is added to every piece and to every bar. Pieces then fit a bar, with a kerf between
// each two, exactly when their sizes add up to no more than its room.
import ./job { Diameter, Job }
import ./plan { Layout, Run }

// All the pieces of one length. `pieces` has their indexes in the job.
pub data Item { size: Size, count: Int, pieces: List<Size> }

// A kind of bar. `stock` is its index in the job, and `on_hand` is 0 for a bar on sale. Prices are
// in cents throughout the search.
pub data Kind { room: Size, price: Size, on_hand: Size, stock: Size }

// The items go from longest to shortest, and the kinds from shortest to longest.
pub data Problem { diameter: Diameter, items: List<Item>, kinds: List<Kind> }

pub data Part { item: Int, count: Int }

// A way to cut one bar. The parts are in the order of their items.
pub data Pattern { kind: Int, parts: List<Part> }

pub data Batch { pattern: Pattern, bars: Int }

// Returns a problem for each diameter that has pieces, from the thinnest up.
pub fn split(job: Job) -> List<Problem> {
  diameters = Set.of(job.pieces.map(piece => piece.diameter)).keys().sorted()
  diameters.map(diameter => {
    Problem { diameter, items: items_of(job, diameter), kinds: kinds_of(job, diameter) }
  })
}

fn items_of(job: Job, diameter: Diameter) -> List<Item> {
  var by_size = Map<Int, Item>()
  for index, piece in job.pieces {
    if piece.diameter != diameter { continue }
    size = piece.length + job.kerf
    edit item = by_size.get_or_insert(size, Item { size, count: 0, pieces: [] })
    item.count += piece.count
    item.pieces.push(index)
  }

  by_size.values().sorted_by(item => -item.size)
}

// Leaves out a bar on sale if another is as long and as cheap.
fn kinds_of(job: Job, diameter: Diameter) -> List<Kind> {
  var offered = List<Kind>()
  for index, stock in job.stock {
    if stock.diameter != diameter { continue }
    offered.push(Kind {
      room: stock.length + job.kerf,
      price: stock.price().units,
      on_hand: if stock.source is :offcuts(count) { count } else { 0 },
      stock: index,
    })
  }

  offered.sort_by(kind => (-kind.room, kind.price))
  var kinds = List<Kind>(), lowest_price = Int.max_value()
  for kind in offered {
    if kind.is_on_sale() {
      if kind.price >= lowest_price { continue }
      lowest_price = kind.price
    }

    kinds.push(kind)
  }

  kinds.reversed()
}

pub fn Kind.is_on_sale(self) -> Bool { @on_hand == 0 }

// More than any plan can cost, even with the dearest bar for every piece.
pub fn Problem.cost_ceiling(self) -> Int {
  dearest = @kinds.map(kind => kind.price).max() else 0
  @items.sum(item => item.count) * dearest + 1
}

pub fn Problem.size_of(self, pattern: Pattern) -> Int {
  pattern.parts.sum(part => part.count * @items[part.item].size)
}

// Turns batches back into the job's terms. Pieces of one length may have different names, so a
// batch becomes several layouts where one name runs out and the next begins.
pub fn Problem.layouts(self, job: Job, batches: [Batch]) -> List<Layout> {
  var uncut = @items.map(item => {
    item.pieces.reversed().map(piece => Uncut { piece, count: job.pieces[piece].count })
  })

  var layouts = List<Layout>()
  for Batch { pattern, bars } in batches {
    var left = bars
    while left > 0 {
      var alike = left
      for part in pattern.parts {
        next = uncut[part.item].last() else panic("a batch cuts only pieces that are needed")
        alike = min(alike, max(next.count / part.count, 1))
      }

      var runs = List<Run>()
      for part in pattern.parts {
        runs.append(take_runs(edit uncut[part.item], part.count, alike))
      }

      layouts.push(Layout { stock: @kinds[pattern.kind].stock, bars: alike, runs })
      left -= alike
    }
  }

  layouts
}

data Uncut { piece: Size, count: Int }

// Takes `count` pieces for each of `bars` bars from the end of the list.
fn take_runs(edit uncut: List<Uncut>, count: Int, bars: Int) -> List<Run> {
  var runs = List<Run>(), wanted = count
  while wanted > 0 {
    next = uncut.pop() else panic("a batch cuts only pieces that are needed")
    taken = min(wanted, next.count)
    runs.push(Run { piece: next.piece, count: taken })
    wanted -= taken
    if next.count > taken * bars {
      uncut.push(Uncut { ..next, count: next.count - taken * bars })
    }
  }

  runs
}
