// One diameter of a job, in the terms that the search uses. Diameters share no steel, so each is a
// problem of its own.
//
// One kerf is added to every piece and to every bar. Pieces then fit a bar, with a kerf between
// each two, exactly when their sizes add up to no more than its room.
import ./job { Diameter, Job, Piece }
import ./plan { Layout, Run }

// All the pieces of one length. `pieces` has their indexes in the job.
pub data Item { size: Size, count: Int, pieces: List<Size> }

// A kind of bar. `stock` is its index in the job, and `on_hand` is 0 for a bar on sale. Prices are
// in cents throughout the search.
pub data Kind { room: Size, price: Size, on_hand: Size, stock: Size }

// The items go from longest to shortest, and the kinds from shortest to longest.
pub data Problem { diameter: Diameter, items: List<Item>, kinds: List<Kind> }

pub data Part { item: Int, count: Int }

// A way to cut one bar. The parts are in the order of their items.
pub data Pattern { kind: Int, parts: List<Part> }

pub data Batch { pattern: Pattern, bars: Int }

// The problem has just the job's pieces of its diameter, and bars that are as good as the job's.
pub spec fn Problem.stands_for(self, job: Job) -> Bool {
  are_items_of(@items, job, @diameter) and are_kinds_of(@kinds, job, @diameter)
}

pub spec fn is_of_size(piece: Piece, job: Job, diameter: Diameter, size: Int) -> Bool {
  piece.diameter == diameter and piece.length + job.kerf == size
}

pub spec fn count_of_size(pieces: [Piece], job: Job, diameter: Diameter, size: Int) -> Int {
  pieces.sum(piece => if is_of_size(piece, job, diameter, size) { piece.count } else { 0 })
}

pub spec fn are_items_of(items: [Item], job: Job, diameter: Diameter) -> Bool {
  (every item in items {
    item.count == count_of_size(job.pieces, job, diameter, item.size)
  })
    and (every j in 0..items.size {
      every i in 0..j { items[i].size != items[j].size }
    })
    and every piece in job.pieces {
      if piece.diameter == diameter {
        any item in items { item.size == piece.length + job.kerf }
      }
    }
}

// The kind is as long and as cheap as the stock. It's that very stock, unless it's on sale.
pub spec fn Kind.can_replace(self, job: Job, index: Int) -> Bool {
  stock = job.stock.get(index) else return false
  @room >= stock.length + job.kerf
    and @price <= stock.price().units
    and (@on_hand == 0
      or (@stock == index and stock.source is :offcuts(count) and count == @on_hand))
}

pub spec fn are_kinds_of(kinds: [Kind], job: Job, diameter: Diameter) -> Bool {
  (every kind in kinds { kind.on_hand == 0 or kind.price == 0 })
    and every index, stock in job.stock {
      if stock.diameter == diameter {
        any kind in kinds { kind.can_replace(job, index) }
      }
    }
}

// Returns a problem for each diameter that has pieces, from the thinnest up.
pub fn split(job: Job) -> List<Problem> {
  claim every problem in result { problem.stands_for(job) }
  claim every j in 0..result.size {
    every i in 0..j { result[i].diameter != result[j].diameter }
  }

  diameters = Set.of(job.pieces.map(piece => piece.diameter)).keys().sorted()
  diameters.map(diameter => {
    Problem { diameter, items: items_of(job, diameter), kinds: kinds_of(job, diameter) }
  })
}

fn items_of(job: Job, diameter: Diameter) -> List<Item> {
  claim are_items_of(result, job, diameter)

  var by_size = Map<Int, Item>()
  for index, piece in job.pieces {
    invariant every size, item in by_size { item.size == size }
    invariant every size: Int {
      (by_size.get(size)?.count else 0) == count_of_size(job.pieces[..index], job, diameter, size)
    }

    invariant every earlier in job.pieces[..index] {
      earlier.diameter != diameter or by_size.has(earlier.length + job.kerf)
    }

    if piece.diameter != diameter { continue }
    size = piece.length + job.kerf
    edit item = by_size.get_or_insert(size, Item { size, count: 0, pieces: [] })
    item.count += piece.count
    item.pieces.push(index)
  }

  items = by_size.values()
  items.sorted_by(item => -item.size)
}

// Leaves out a bar on sale if another is as long and as cheap.
fn kinds_of(job: Job, diameter: Diameter) -> List<Kind> {
  claim are_kinds_of(result, job, diameter)

  var offered = List<Kind>()
  for index, stock in job.stock {
    invariant every kind in offered { kind.on_hand == 0 or kind.price == 0 }
    invariant every earlier in 0..index {
      job.stock[earlier].diameter != diameter
        or any kind in offered { kind.can_replace(job, earlier) }
    }

    if stock.diameter != diameter { continue }
    offered.push(Kind {
      room: stock.length + job.kerf,
      price: stock.price().units,
      on_hand: if stock.source is :offcuts(count) { count } else { 0 },
      stock: index,
    })
  }

  offered.sort_by(kind => (-kind.room, kind.price))
  var kinds = List<Kind>(), lowest_price = Int.max_value()
  for at, kind in offered {
    invariant every kept in kinds { kept.on_hand == 0 or kept.price == 0 }
    invariant every kept in kinds {
      every later in offered[at..] { kept.room >= later.room }
    }

    invariant lowest_price == Int.max_value()
      or any kept in kinds { kept.on_hand == 0 and kept.price == lowest_price }
    invariant every earlier in offered[..at] {
      any kept in kinds { is_as_good(kept, earlier) }
    }

    if kind.is_on_sale() {
      if kind.price >= lowest_price { continue }
      lowest_price = kind.price
    }

    kinds.push(kind)
  }

  kinds.reversed()
}

spec fn is_as_good(kind: Kind, other: Kind) -> Bool {
  kind == other or (kind.on_hand == 0 and kind.room >= other.room and kind.price <= other.price)
}

pub fn Kind.is_on_sale(self) -> Bool { @on_hand == 0 }

// More than any plan can cost, even with the dearest bar for every piece.
pub fn Problem.cost_ceiling(self) -> Int {
  claim if @items.sum(item => item.count) >= 0 {
    result > 0 and every kind in @kinds { result > @items.sum(item => item.count) * kind.price }
  }

  dearest = @kinds.map(kind => kind.price).max() else 0
  @items.sum(item => item.count) * dearest + 1
}

pub fn Problem.size_of(self, pattern: Pattern) -> Int {
  pattern.parts.sum(part => part.count * @items[part.item].size)
}

// The cheapest bar on sale that holds the pattern's pieces, or its own kind if that's an offcut.
pub fn Problem.cheapest_kind(self, pattern: Pattern) -> Int {
  if not @kinds[pattern.kind].is_on_sale() { return pattern.kind }

  // Of the kinds on sale, a shorter one is always cheaper.
  size = @size_of(pattern)
  @kinds.find_where(kind => kind.is_on_sale() and kind.room >= size)
    else panic("a pattern fits its own kind")
}

// Turns batches back into the job's terms. Pieces of one length may have different names, so a
// batch becomes several layouts where one name runs out and the next begins.
pub fn Problem.layouts(self, job: Job, batches: [Batch]) -> List<Layout> {
  var uncut = @items.map(item => {
    item.pieces.reversed().map(piece => Uncut { piece, count: job.pieces[piece].count })
  })

  var layouts = List<Layout>()
  for Batch { pattern, bars } in batches {
    var left = bars
    while left > 0 {
      var alike = left
      for part in pattern.parts {
        next = uncut[part.item].last() else panic("a batch cuts only pieces that are needed")
        alike = min(alike, max(next.count / part.count, 1))
      }

      var runs = List<Run>()
      for part in pattern.parts {
        runs.append(take_runs(edit uncut[part.item], part.count, alike))
      }

      layouts.push(Layout { stock: @kinds[pattern.kind].stock, bars: alike, runs })
      left -= alike
    }
  }

  layouts
}

data Uncut { piece: Size, count: Int }

// Takes `count` pieces for each of `bars` bars from the end of the list.
fn take_runs(edit uncut: List<Uncut>, count: Int, bars: Int) -> List<Run> {
  var runs = List<Run>(), wanted = count
  while wanted > 0 {
    next = uncut.pop() else panic("a batch cuts only pieces that are needed")
    taken = min(wanted, next.count)
    runs.push(Run { piece: next.piece, count: taken })
    wanted -= taken
    if next.count > taken * bars {
      uncut.push(Uncut { ..next, count: next.count - taken * bars })
    }
  }

  runs
}
