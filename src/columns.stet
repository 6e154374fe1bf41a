// A linear program's columns, laid out so that eight can be priced at once.
import cpu/simd

pub data Entry { row: Int, amount: F64 }

// One entry from each of a panel's columns.
data Terms { amounts: [F64; 8], rows: [u32; 8] }

// Up to eight columns that have the same number of entries, which are in terms[start..end]. A place
// that's still empty costs infinitely much, so it never saves anything.
data Panel { costs: [F64; 8], numbers: [Int; 8], start: Size, end: Size, used: Size }

data Place { panel: Size, lane: Int where 0 <= it < 8 }

// The column that saves most, or the first of those that do.
pub data Choice { number: Int, saving: F64 }

pub type Columns {
  panels: List<Panel> = [],
  terms: List<Terms> = [],
  places: List<Place> = [],
  unfilled: List<Size?> = [],  // for each number of entries, a panel that has room
}

pub fn Columns.new() -> Columns { Columns {} }

pub fn Columns.count(self) -> Int { @places.size }

pub fn Columns.add(edit self, number: Int, cost: F64, entries: [Entry]) {
  @unfilled.grow_to(entries.size + 1, none)
  index = @unfilled[entries.size] else @add_panel(entries.size)
  edit panel = @panels[index]
  lane = panel.used
  (panel.costs[lane], panel.numbers[lane]) = (cost, number)
  for i, entry in entries {
    edit terms = @terms[panel.start + i]
    (terms.amounts[lane], terms.rows[lane]) = (entry.amount, u32(entry.row))
  }

  panel.used += 1
  @unfilled[entries.size] = if panel.used < 8 { index } else { none }
  @places.push(Place { panel: index, lane })
}

fn Columns.add_panel(edit self, entries: Size) -> Size {
  start = @terms.size
  @terms.grow_by(entries, Terms { amounts: [0.0; 8], rows: [0; 8] })
  @panels.push(Panel {
    costs: [F64.infinity(); 8],
    numbers: [0; 8],
    start,
    end: @terms.size,
    used: 0,
  })

  @panels.size - 1
}

// `index` counts the columns in the order that they were added.
pub inline fn Columns.each_entry(self, index: Int, visit: fn(Entry)) {
  Place { panel, lane } = @places[index]
  for terms in @terms[@panels[panel].start..@panels[panel].end] {
    visit(Entry { row: terms.rows[lane], amount: terms.amounts[lane] })
  }
}

// Keeps the best column for each lane. A column's terms are added in the order of its entries.
pub inline fn Columns.price(self, prices: [F64], edit leaders: Leaders) {
  simd.enable_gathers()

  for panel in @panels {
    var savings = [0.0; 8]
    for k in 0..8 { savings[k] = -panel.costs[k] }
    for terms in @terms[panel.start..panel.end] {
      for k in 0..8 { savings[k] += terms.amounts[k] * prices[Int(terms.rows[k])] }
    }

    leaders.challenge(savings, panel.numbers)
  }
}

// The best column so far in each of eight lanes.
pub data Leaders { savings: [F64; 8] = [0.0; 8], numbers: [Int; 8] = [0; 8] }

pub inline fn Leaders.challenge(edit self, savings: [F64; 8], numbers: [Int; 8]) {
  for k in 0..8 {
    wins = (savings[k] > @savings[k]) | ((savings[k] == @savings[k]) & (numbers[k] < @numbers[k]))
    @numbers[k] = if wins { numbers[k] } else { @numbers[k] }
    @savings[k] = if savings[k] > @savings[k] { savings[k] } else { @savings[k] }
  }
}

pub inline fn Leaders.winner(self) -> Choice {
  var saving = 0.0, number = Int.max_value()
  for k in 0..8 {
    saving = if @savings[k] > saving { @savings[k] } else { saving }
  }

  for k in 0..8 {
    number = min(number, if @savings[k] == saving { @numbers[k] } else { Int.max_value() })
  }

  Choice { number, saving }
}
