// What the builder asks for, and the steel that it can be cut from.

// These limits are far beyond any house. They keep every sum of lengths or prices within an Int.
pub const max_length = 1_000_000
pub const max_pieces = 1_000_000

// Lengths are in whole millimetres.
pub type Length = Int where 1 <= it <= max_length
pub type Kerf = Int where 0 <= it <= max_length
pub type Count = Int where 1 <= it <= max_pieces

// A diameter is in millimetres too, but has decimals for sizes such as 9.5.
pub type Millimetres = Decimal(2)
pub type Diameter = Millimetres where 0 < it <= 1000

pub type Money = Decimal(2)
pub type Price = Money where 0 <= it <= 1_000_000_000

// `count` pieces that are all alike. The name may be empty.
pub data Piece { diameter: Diameter, length: Length, count: Count, name: Text }

pub type Source = shop(Price) | offcuts(Count)

pub data Stock { diameter: Diameter, length: Length, source: Source }

// What it costs to use one more of these bars.
pub fn Stock.price(self) -> Price {
  match @source {
    :shop(price) => price
    :offcuts(_) => 0
  }
}

// The kerf is the width of steel that one saw cut turns to dust.
pub data Job { kerf: Kerf, stock: List<Stock>, pieces: List<Piece> }

// A stage has the job's pieces from the index `first_piece` up to the next stage's.
pub data Stage { name: Text, first_piece: Size }

// The stages and the scrap length are kept out of the job, so that they can't change its plan.
// There may be neither.
pub data House { job: Job, stages: List<Stage>, scrap: Length? }

// A job without stage lines counts as one stage.
pub fn House.stage_count(self) -> Size { max(@stages.size, 1) }

// How many of the job's piece lines are cut before the stage at this index, which may be past the
// last.
pub fn House.pieces_before(self, stage: Size) -> Size {
  if stage == 0 { 0 } else { @stages.get(stage)?.first_piece else @job.pieces.size }
}

pub fn House.pieces_of(self, stage: Size) -> [Piece] {
  @job.pieces[@pieces_before(stage)..@pieces_before(stage + 1)]
}

pub fn House.stage_of(self, piece: Size) -> Size {
  if @stages.is_empty() { return 0 }
  @stages.partition_point(stage => stage.first_piece <= piece) - 1
}
