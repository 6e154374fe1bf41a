// Reads and writes the text of a job, which has one of these on each line:
//
//     kerf WIDTH
//     scrap LENGTH
//     bar DIAMETER LENGTH PRICE
//     offcut DIAMETER LENGTH [COUNT]
//     piece DIAMETER LENGTH COUNT [NAME]
//     stage NAME
import ./job {
  Count, Diameter, House, Job, Kerf, Length, Millimetres, Money, Piece, Price, Stage, Stock,
}

const default_kerf = 3

// Only LF ends a line here, but an editor may begin a new one at any of these too.
const other_line_breaks: List<Text> = ["\r", "\u{b}", "\u{c}", "\u{85}", "\u{2028}", "\u{2029}"]

pub table Mistake | message: Str {
  not_utf8        | "the line isn't UTF-8 text"
  odd_line_break  | "a line ends with LF or CR LF, and this one has another kind of line break in it"
  unknown_word    | "a line begins with kerf, scrap, bar, offcut, piece or stage"
  kerf_form       | "expected kerf WIDTH"
  scrap_form      | "expected scrap LENGTH"
  bar_form        | "expected bar DIAMETER LENGTH PRICE"
  offcut_form     | "expected offcut DIAMETER LENGTH [COUNT]"
  piece_form      | "expected piece DIAMETER LENGTH COUNT [NAME]"
  stage_form      | "expected stage NAME"
  second_kerf     | "the kerf is given twice"
  second_scrap    | "the scrap length is given twice"
  bad_kerf        | "a kerf is whole millimetres, from 0 to 1000000"
  bad_diameter    | "a diameter is millimetres, from 0.01 to 1000, such as 12 or 9.5"
  bad_length      | "a length is whole millimetres, from 1 to 1000000"
  bad_count       | "a count is a whole number, from 1 to 1000000"
  bad_price       | "a price is from 0 to 1000000000, with at most two decimals, such as 7.40"
  too_many_pieces | "a job can have at most 1000000 pieces"
  repeated_stage  | "an earlier stage has this name"
  empty_stage     | "this stage has no pieces"
  outside_stages  | "this piece comes before the first stage"
}

pub data BadLine { number: Int, mistake: Mistake }
pub data EmptyJob {}

type Entry = kerf(Kerf) | scrap(Length) | stock(Stock) | piece(Piece) | stage(Text)

pub fn parse(input: [u8]) -> House {
  claim if succeeds { is_written_in(result, lines_of(input)) }
  claim if succeeds { are_stages_of(result.stages, result.job.pieces.size) }
  claim if succeeds { not says_nothing(lines_of(input)) }
  claim if fails EmptyJob {} { says_nothing(lines_of(input)) }

  var kerf: Kerf? = none, scrap: Length? = none
  var stock = List<Stock>(), pieces = List<Piece>(), piece_count = 0
  var outline = Outline {}, is_empty = true
  lines = lines_of(input)
  for index, line in lines {
    invariant are_read(lines[..index], kerf, scrap, stock, pieces, outline.stages)
    invariant outline.piece_lines == pieces.size
    invariant is_empty == says_nothing(lines[..index])

    number = index + 1
    words = words_of(line) else fail BadLine { number, mistake: :not_utf8 }
    if looks_like_several(line) { fail BadLine { number, mistake: :odd_line_break } }
    entry = parse_line(words) catch mistake { fail BadLine { number, mistake } }
    if entry is not none { is_empty = false }
    match entry else continue {
      :kerf(width) => {
        if kerf is not none { fail BadLine { number, mistake: :second_kerf } }
        kerf = width
      }
      :scrap(length) => {
        if scrap is not none { fail BadLine { number, mistake: :second_scrap } }
        scrap = length
      }
      :stock(bars) => stock.push(bars)
      :piece(piece) => {
        piece_count += piece.count
        if piece_count > job.max_pieces { fail BadLine { number, mistake: :too_many_pieces } }
        outline.add_piece(number)
        pieces.push(piece)
      }
      :stage(name) => outline.begin_stage(name, number)
    }
  }

  if is_empty { fail EmptyJob {} }
  stages = outline.into_stages()
  House { job: Job { kerf: kerf else default_kerf, stock, pieces }, stages, scrap }
}

// The stages that have been read so far, with the numbers of the lines to blame for a mistake.
type Outline {
  stages: List<Stage> = [],
  line_of_stage: Map<Text, Int> = Map(),
  piece_lines: Size = 0,
  line_of_first_piece: Int? = none,
}
  // The latest stage may still be waiting for its first piece.
  claim are_stages_of(@stages, @piece_lines + 1)
  claim every stage in @stages { @line_of_stage.has(stage.name) }
  claim (@line_of_first_piece is none) == (@piece_lines == 0)

fn Outline.add_piece(edit self, number: Int) {
  @line_of_first_piece = @line_of_first_piece else number
  @piece_lines += 1
}

fn Outline.begin_stage(edit self, name: Str, number: Int) {
  if @stages.is_empty() and @line_of_first_piece is some(earlier) {
    fail BadLine { number: earlier, mistake: :outside_stages }
  }

  @refuse_empty_stage()
  if @line_of_stage.has(name) { fail BadLine { number, mistake: :repeated_stage } }
  @line_of_stage[name] = number
  @stages.push(Stage { name, first_piece: @piece_lines })
}

fn Outline.into_stages(take self) -> List<Stage> {
  @refuse_empty_stage()
  take @stages
}

// Only the latest stage can be empty, since each is looked at when the next begins.
fn Outline.refuse_empty_stage(self) {
  if @stages.last() is some(stage) and stage.first_piece == @piece_lines {
    number = @line_of_stage.get(stage.name) else panic("each stage's line is noted")
    fail BadLine { number, mistake: :empty_stage }
  }
}

// The job has just what the lines say, in their order, and no line says anything else.
pub spec fn is_written_in(house: House, lines: [[u8]]) -> Bool {
  job = house.job
  are_read(lines, some(job.kerf), house.scrap, job.stock, job.pieces, house.stages)
    or (are_read(lines, none, house.scrap, job.stock, job.pieces, house.stages) and job.kerf == 3)
}

// There's nothing but blank lines and comments.
pub spec fn says_nothing(lines: [[u8]]) -> Bool {
  every line in lines { words_of(line) is some(words) and words.is_empty() }
}

// No piece comes before the first stage, and each stage has pieces and a name of its own.
pub spec fn are_stages_of(stages: [Stage], pieces: Int) -> Bool {
  every j, stage in stages {
    (j > 0 or stage.first_piece == 0)
      and stage.first_piece < pieces
      and every earlier in stages[..j] {
        earlier.first_piece < stage.first_piece and earlier.name != stage.name
      }
  }
}

spec fn are_read(
  lines: [[u8]],
  kerf: Kerf?,
  scrap: Length?,
  stock: [Stock],
  pieces: [Piece],
  stages: [Stage],
) -> Bool {
  line = lines.last()
    else return kerf is none
      and scrap is none
      and stock.is_empty()
      and pieces.is_empty()
      and stages.is_empty()

  words = words_of(line) else return false
  earlier = lines[..lines.size - 1]
  (words.is_empty() and are_read(earlier, kerf, scrap, stock, pieces, stages))
    or (kerf is some(width)
      and says_kerf(words, width)
      and are_read(earlier, none, scrap, stock, pieces, stages))
    or (scrap is some(length)
      and says_scrap(words, length)
      and are_read(earlier, kerf, none, stock, pieces, stages))
    or (stock.last() is some(bars)
      and says_stock(words, bars)
      and are_read(earlier, kerf, scrap, stock[..stock.size - 1], pieces, stages))
    or (pieces.last() is some(piece)
      and says_piece(words, piece)
      and are_read(earlier, kerf, scrap, stock, pieces[..pieces.size - 1], stages))
    or (stages.last() is some(stage)
      and says_stage(words, stage.name)
      and stage.first_piece == pieces.size
      and are_read(earlier, kerf, scrap, stock, pieces, stages[..stages.size - 1]))
}

spec fn says_kerf(words: [Str], kerf: Int) -> Bool {
  words is ["kerf", width] and parsed_int(width) == kerf
}

spec fn says_scrap(words: [Str], scrap: Int) -> Bool {
  words is ["scrap", length] and parsed_int(length) == scrap
}

spec fn says_stock(words: [Str], stock: Stock) -> Bool {
  is_right_source = match stock.source {
    :shop(price) =>
      words is ["bar", _, _, word] and Money.read(word) == price and not has_third_decimal(word)
    :offcuts(count) => (words is ["offcut", _, _] and count == 1)
      or (words is ["offcut", _, _, word] and parsed_int(word) == count)
  }

  is_right_source
    and Millimetres.read(words[1]) == stock.diameter
    and not has_third_decimal(words[1])
    and parsed_int(words[2]) == stock.length
}

spec fn says_piece(words: [Str], piece: Piece) -> Bool {
  words is ["piece", diameter, length, count, ..]
    and Millimetres.read(diameter) == piece.diameter
    and not has_third_decimal(diameter)
    and parsed_int(length) == piece.length
    and parsed_int(count) == piece.count
    and piece.name == words[4..].join(" ")
}

spec fn says_stage(words: [Str], name: Str) -> Bool {
  words is ["stage", _, ..] and name == words[1..].join(" ")
}

spec fn has_third_decimal(word: Str) -> Bool {
  any at in 0..word.size - 3 {
    word[at] == '.' and every digit in at + 1..at + 4 { '0' <= word[digit] <= '9' }
  }
}

pub fn lines_of(input: [u8]) -> List<[u8]> {
  claim result == (input.strip_prefix("\u{feff}") else input).parts('\n')

  text = input.strip_prefix("\u{feff}") else input
  text.split('\n').list()
}

// A comment or a name would swallow the rest of such a line, and any pieces in it would be lost.
fn looks_like_several(line: [u8]) -> Bool {
  other_line_breaks.any(line_break => line.trim().contains(line_break))
}

// Returns the words before any comment, or none if the line isn't UTF-8.
fn words_of(line: [u8]) -> List<Str>? {
  claim if result is some(found) {
    all = line.word_list()
    found.size == (all.find_where(word => word.starts_with("#")) else all.size)
      and every at, word in found { word == all[at] }
  }

  var words = (try line.utf8()).words().list()

  // A # inside a word doesn't start a comment, so that a name can be "lintel#2".
  if words.find_where(word => word.starts_with("#")) is some(comment) { words.truncate(comment) }
  words
}

// Returns none for a line that's blank or only a comment.
fn parse_line(words: [Str]) -> Entry? {
  claim if succeeds {
    match result {
      none => words.is_empty()
      some(:kerf(width)) => says_kerf(words, width)
      some(:scrap(length)) => says_scrap(words, length)
      some(:stock(stock)) => says_stock(words, stock)
      some(:piece(piece)) => says_piece(words, piece)
      some(:stage(name)) => says_stage(words, name)
    }
  }

  keyword = try words.first()
  fields = words[1..]
  match keyword {
    "kerf" => :kerf(parse_kerf(fields))
    "scrap" => :scrap(parse_scrap(fields))
    "bar" => :stock(parse_bar(fields))
    "offcut" => :stock(parse_offcut(fields))
    "piece" => :piece(parse_piece(fields))
    "stage" => :stage(parse_stage(fields))
    else => fail Mistake.unknown_word
  }
}

fn parse_kerf(fields: [Str]) -> Kerf {
  [width] = fields else fail Mistake.kerf_form
  number = width.to_int() else fail Mistake.bad_kerf
  Kerf.of(number) else fail Mistake.bad_kerf
}

fn parse_scrap(fields: [Str]) -> Length {
  [length] = fields else fail Mistake.scrap_form
  parse_length(length)
}

fn parse_bar(fields: [Str]) -> Stock {
  [diameter, length, price] = fields else fail Mistake.bar_form
  Stock {
    diameter: parse_diameter(diameter),
    length: parse_length(length),
    source: :shop(parse_price(price)),
  }
}

fn parse_offcut(fields: [Str]) -> Stock {
  if fields.size < 2 or fields.size > 3 { fail Mistake.offcut_form }
  Stock {
    diameter: parse_diameter(fields[0]),
    length: parse_length(fields[1]),
    source: :offcuts(if fields.get(2) is some(count) { parse_count(count) } else { 1 }),
  }
}

fn parse_piece(fields: [Str]) -> Piece {
  [diameter, length, count, ..] = fields else fail Mistake.piece_form
  Piece {
    diameter: parse_diameter(diameter),
    length: parse_length(length),
    count: parse_count(count),
    name: fields[3..].join(" "),
  }
}

fn parse_stage(fields: [Str]) -> Text {
  if fields.is_empty() { fail Mistake.stage_form }
  fields.join(" ")
}

fn parse_diameter(word: Str) -> Diameter {
  if decimals_in(word) > 2 { fail Mistake.bad_diameter }
  number = Millimetres.read(word) else fail Mistake.bad_diameter
  Diameter.of(number) else fail Mistake.bad_diameter
}

fn parse_length(word: Str) -> Length {
  number = word.to_int() else fail Mistake.bad_length
  Length.of(number) else fail Mistake.bad_length
}

fn parse_count(word: Str) -> Count {
  number = word.to_int() else fail Mistake.bad_count
  Count.of(number) else fail Mistake.bad_count
}

fn parse_price(word: Str) -> Price {
  if decimals_in(word) > 2 { fail Mistake.bad_price }
  number = Money.read(word) else fail Mistake.bad_price
  Price.of(number) else fail Mistake.bad_price
}

// Decimal.read drops extra zeros, so it would take 2.000 for two when two thousand may be meant.
fn decimals_in(word: Str) -> Int {
  (_, some(fraction)) = word.cut('.') else return 0
  fraction.bytes.find_where(byte => not byte.is_digit()) else fraction.size
}

// Writes the kerf, the scrap length, the stock and then the stages. Names are written as they were
// read, since replacing their control characters could give two stages one name.
pub fn text_of(house: House) -> Text {
  claim is_written_in(house, lines_of(result))

  var text = "kerf {house.job.kerf}\n"
  if house.scrap is some(length) { text.add("scrap {length}\n") }
  for stock in house.job.stock { text.add(stock_line(stock)) }
  for at in 0..house.stage_count() {
    if house.stages.get(at) is some(stage) { text.add("stage {stage.name}\n") }
    for piece in house.pieces_of(at) { text.add(piece_line(piece)) }
  }

  read_back = parse(text) catch _ { panic("the job that was written isn't well formed") }
  if read_back != house { panic("the job that was written reads back as another") }
  text
}

fn stock_line(stock: Stock) -> Text {
  match stock.source {
    :shop(price) => "bar {word_for(stock.diameter)} {stock.length} {price}\n"
    :offcuts(count) => "offcut {word_for(stock.diameter)} {stock.length} {count}\n"
  }
}

fn piece_line(piece: Piece) -> Text {
  space = if piece.name.is_empty() { "" } else { " " }
  "piece {word_for(piece.diameter)} {piece.length} {piece.count}{space}{piece.name}\n"
}

fn word_for(diameter: Diameter) -> Text { diameter.text().without_trailing_zeros() }
