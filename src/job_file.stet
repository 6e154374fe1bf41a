// Reads a job from its text, which has one of these on each line:
//
//     kerf WIDTH
//     bar DIAMETER LENGTH PRICE
//     offcut DIAMETER LENGTH [COUNT]
//     piece DIAMETER LENGTH COUNT [NAME]
import ./job { Count, Diameter, Job, Kerf, Length, Millimetres, Money, Piece, Price, Stock }

const default_kerf = 3

pub table Mistake | message: Str {
  not_utf8        | "the line isn't UTF-8 text"
  unknown_word    | "a line begins with kerf, bar, offcut or piece"
  kerf_form       | "expected kerf WIDTH"
  bar_form        | "expected bar DIAMETER LENGTH PRICE"
  offcut_form     | "expected offcut DIAMETER LENGTH [COUNT]"
  piece_form      | "expected piece DIAMETER LENGTH COUNT [NAME]"
  second_kerf     | "the kerf is given twice"
  bad_kerf        | "a kerf is whole millimetres, from 0 to 1000000"
  bad_diameter    | "a diameter is millimetres, from 0.01 to 1000, such as 12 or 9.5"
  bad_length      | "a length is whole millimetres, from 1 to 1000000"
  bad_count       | "a count is a whole number, from 1 to 1000000"
  bad_price       | "a price is from 0 to 1000000000, with at most two decimals, such as 7.40"
  too_many_pieces | "a job can have at most 1000000 pieces"
}

pub data BadLine { number: Int, mistake: Mistake }

type Entry = kerf(Kerf) | stock(Stock) | piece(Piece)

pub fn parse(input: [u8]) -> Job {
  var kerf: Kerf? = none, stock = List<Stock>(), pieces = List<Piece>(), piece_count = 0
  text = input.strip_prefix("\u{feff}") else input
  for index, line in text.split('\n').list() {
    number = index + 1
    entry = parse_line(line) catch mistake { fail BadLine { number, mistake } }
    match entry else continue {
      :kerf(width) => {
        if kerf is not none { fail BadLine { number, mistake: :second_kerf } }
        kerf = width
      }
      :stock(bars) => stock.push(bars)
      :piece(piece) => {
        piece_count += piece.count
        if piece_count > job.max_pieces { fail BadLine { number, mistake: :too_many_pieces } }
        pieces.push(piece)
      }
    }
  }

  Job { kerf: kerf else default_kerf, stock, pieces }
}

// Returns none for a line that's blank or only a comment.
fn parse_line(line: [u8]) -> Entry? {
  text = line.utf8() else fail Mistake.not_utf8
  var words = text.words().list()

  // A # inside a word doesn't start a comment, so that a name can be "lintel#2".
  if words.find_where(word => word.starts_with("#")) is some(comment) { words.truncate(comment) }
  keyword = try words.first()
  fields = words[1..]
  match keyword {
    "kerf" => :kerf(parse_kerf(fields))
    "bar" => :stock(parse_bar(fields))
    "offcut" => :stock(parse_offcut(fields))
    "piece" => :piece(parse_piece(fields))
    else => fail Mistake.unknown_word
  }
}

fn parse_kerf(fields: [Str]) -> Kerf {
  [width] = fields else fail Mistake.kerf_form
  number = width.to_int() else fail Mistake.bad_kerf
  Kerf.of(number) else fail Mistake.bad_kerf
}

fn parse_bar(fields: [Str]) -> Stock {
  [diameter, length, price] = fields else fail Mistake.bar_form
  Stock {
    diameter: parse_diameter(diameter),
    length: parse_length(length),
    source: :shop(parse_price(price)),
  }
}

fn parse_offcut(fields: [Str]) -> Stock {
  if fields.size < 2 or fields.size > 3 { fail Mistake.offcut_form }
  Stock {
    diameter: parse_diameter(fields[0]),
    length: parse_length(fields[1]),
    source: :offcuts(if fields.get(2) is some(count) { parse_count(count) } else { 1 }),
  }
}

fn parse_piece(fields: [Str]) -> Piece {
  [diameter, length, count, ..] = fields else fail Mistake.piece_form
  Piece {
    diameter: parse_diameter(diameter),
    length: parse_length(length),
    count: parse_count(count),
    name: fields[3..].join(" "),
  }
}

fn parse_diameter(word: Str) -> Diameter {
  number = Millimetres.read(word) else fail Mistake.bad_diameter
  Diameter.of(number) else fail Mistake.bad_diameter
}

fn parse_length(word: Str) -> Length {
  number = word.to_int() else fail Mistake.bad_length
  Length.of(number) else fail Mistake.bad_length
}

fn parse_count(word: Str) -> Count {
  number = word.to_int() else fail Mistake.bad_count
  Count.of(number) else fail Mistake.bad_count
}

fn parse_price(word: Str) -> Price {
  number = Money.read(word) else fail Mistake.bad_price
  Price.of(number) else fail Mistake.bad_price
}
