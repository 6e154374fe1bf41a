test "it reads every kind of line" {
  text = """
    # The garage
    kerf 2

    bar 9.5 6000 7.40  # from the yard
    offcut 12 2300
    offcut 12 900 4
    piece 12 2450 14 footing   strip#2 # north side
    piece 9.5 800 3
    """
  expect parse(text).job == Job {
    kerf: 2,
    stock: [
      Stock { diameter: 9.5, length: 6000, source: :shop(7.40) },
      Stock { diameter: 12, length: 2300, source: :offcuts(1) },
      Stock { diameter: 12, length: 900, source: :offcuts(4) },
    ],
    pieces: [
      Piece { diameter: 12, length: 2450, count: 14, name: "footing strip#2" },
      Piece { diameter: 9.5, length: 800, count: 3, name: "" },
    ],
  }
}

test "the kerf is 3 mm unless it's given" {
  expect parse("scrap 9")
    == House { job: Job { kerf: 3, stock: [], pieces: [] }, stages: [], scrap: 9 }
}

test "a job is empty unless it has a line of some kind" {
  padding = "\n \t\r\n# kerf 1\n"
  expect parse(padding) fails EmptyJob {}

  line = each("kerf 3", "scrap 9", "bar 8 600 1", "offcut 8 600", "piece 8 500 1")
  expect parse("{padding}{line}{padding}") == parse(line)
}

test "it reads a file that was saved on Windows" {
  expect parse("\u{feff}kerf 1\r\npiece 8 500 2 tie\r\n") == parse("kerf 1\npiece 8 500 2 tie")
}

fn mistake_in(line: Str) -> Mistake? {
  _ = parse(line) catch BadLine(bad) { return bad.mistake }
  none
}

test mistake_in {
  "rod 12 6000 5"             => :unknown_word
  "kerf"                      => :kerf_form
  "kerf -1"                   => :bad_kerf
  "kerf 2.5"                  => :bad_kerf
  "kerf 0"                    => none
  "scrap"                     => :scrap_form
  "scrap 12 300"              => :scrap_form
  "scrap 0"                   => :bad_length
  "scrap -1"                  => :bad_length
  "scrap 2.5"                 => :bad_length
  "scrap 1000001"             => :bad_length
  "scrap 1"                   => none
  "scrap 1000000"             => none
  "bar 12 6000"               => :bar_form
  "bar 12 6000 7 40"          => :bar_form
  "bar 12 6000 7,40"          => :bad_price
  "bar 12 6000 7.405"         => :bad_price
  "bar 12 6000 7.400e1"       => :bad_price
  "bar 12 6000 7.4e1"         => none
  "bar 12 6000 -1"            => :bad_price
  "bar 12 6000 1000000000.01" => :bad_price
  "bar 0 6000 5"              => :bad_diameter
  "bar 12 1000001 5"          => :bad_length
  "bar 1000 1000000 0"        => none
  "offcut 12"                 => :offcut_form
  "offcut 12 900 1 shed"      => :offcut_form
  "offcut 12 900 0"           => :bad_count
  "piece 12 900"              => :piece_form
  "piece 12 0 1"              => :bad_length
  "piece 12 2.45 1"           => :bad_length
  "piece 12 900 tie"          => :bad_count
  "piece 12 900 1000000"      => none
  "# shed\rkerf 1"            => :odd_line_break
  "\u{c}kerf 1\r\r\n"         => none
  "stage"                     => :stage_form
  "stage #1"                  => :stage_form
  "piece 12 900 1 Å…"         => none
}

// Zeros are drawn often, since they're the digits that a reader can drop without changing the
// value.
test "a number is read as it's written, or refused if it has over two decimals" (
  whole: u8,
  picks: List<u8>,
) {
  digits = picks.first_items(5).map(pick => max(Int(pick) % 20 - 10, 0))
  word = "{Int(whole) + 1}." + digits.map(digit => "{digit}").join("")
  hundredths = 100 * (Int(whole) + 1) + 10 * (digits.get(0) else 0) + (digits.get(1) else 0)
  if digits.size > 2 {
    expect mistake_in("bar 12 6000 {word}") == :bad_price
    for line in ["bar {word} 6000 1", "offcut {word} 900", "piece {word} 900 1"] {
      expect mistake_in(line) == :bad_diameter
    }
  } else {
    found = parse("bar {word} 6000 {word}\noffcut {word} 900\npiece {word} 900 1").job
    expect found.stock[0].price().units == hundredths
      and found.pieces[0].diameter.units == hundredths
    expect found.stock.all(stock => stock.diameter.units == hundredths)
  }
}

test "a mistake has its line's number" {
  expect parse("kerf 1\n\nkerf 1") fails BadLine { number: 3, mistake: :second_kerf }
  expect parse([u8('\n'), 0xff]) fails BadLine { number: 2, mistake: :not_utf8 }
  expect parse("piece 8 1 1000000\npiece 8 2 1") fails BadLine {
    number: 2,
    mistake: :too_many_pieces,
  }
}

test "a stage has the pieces up to the next one, and the other lines may stand anywhere" {
  text = """
    bar 12 6000 7.40
    stage  ground   floor#2 # north side
    piece 12 900 2
    kerf 2
    piece 12 800 1
    stage Ground floor#2
    offcut 12 2500
    piece 12 700 4
    """
  house = parse(text)
  expect house.stages == [
    Stage { name: "ground floor#2", first_piece: 0 },
    Stage { name: "Ground floor#2", first_piece: 2 },
  ]
  expect house.job == parse(text.replace("stage", "# stage")).job
}

test "the scrap length may stand anywhere, and changes nothing else" {
  var lines: List<Text> = ["kerf 2", "stage a", "piece 8 500 1", "stage b", "piece 12 900 2"]
  without = parse(lines.join("\n"))
  lines.insert(each(0..6), "scrap 300  # no use")
  expect parse(lines.join("\n")) == House { ..without, scrap: 300 }
}

test "a stage needs pieces and a name of its own, and no piece comes before the first" {
  tie = "piece 8 500 1\n"
  expect parse("stage a\nkerf 1\nstage b\n{tie}") fails BadLine { number: 1, mistake: :empty_stage }
  expect parse("stage a\n{tie}stage b\nkerf 1\n") fails BadLine { number: 3, mistake: :empty_stage }
  expect parse("\n{tie}{tie}stage a\n{tie}") fails BadLine { number: 2, mistake: :outside_stages }
  expect parse("stage a b\n{tie}stage c\n{tie}stage a  b # again\n{tie}") fails BadLine {
    number: 5,
    mistake: :repeated_stage,
  }
}

data Written { kerf: Kerf, stock: List<Stock>, pieces: List<(Diameter, Length, u8, Bool)> }

// The claims say what a job that's read has in it. This tests that a good one isn't refused.
test "any job that's written out reads back the same" (written: Written) {
  pieces = written.pieces.first_items(1000).map(((diameter, length, count, is_named)) => {
    Piece { diameter, length, count: Int(count) + 1, name: if is_named { "tie b#2" } else { "" } }
  })

  var text = ""
  for piece in pieces {
    text.add("piece {piece.diameter}\t{piece.length} {piece.count} {piece.name} # piece 8 1 1\n")
  }

  for stock in written.stock {
    text.add(match stock.source {
      :shop(price) => " bar {stock.diameter} {stock.length} {price}\r\n"
      :offcuts(count) => "offcut {stock.diameter} {stock.length} {count}\n\n"
    })
  }

  expect parse("{text}kerf {written.kerf}").job
    == Job { kerf: written.kerf, stock: written.stock, pieces }
}

// Whatever an editor may show as the end of a line. These are Unicode's mandatory breaks.
const line_endings: List<Text> = [
  "\n",
  "\r\n",
  "\r",
  "\u{b}",
  "\u{c}",
  "\u{85}",
  "\u{2028}",
  "\u{2029}",
]

const sample_lines: List<Text> = [
  "",
  "# shed",
  "bar 12 6000 7.40",
  "offcut 12 2500 # by the gate",
  "piece 12 900 2",
  "piece 12 2450 4 footing",
  "piece 8 500 3 # ties",
]

test "however its lines end, a job is read whole or refused" (picks: List<(u8, u8)>) {
  var text = "", plain = ""
  for (line, ending) in picks.first_items(4) {
    words = sample_lines[Int(line) % sample_lines.size]
    text.add(words + line_endings[Int(ending) % line_endings.size])
    plain.add("{words}\n")
  }

  found = parse(text) catch _ { return }
  expect found == parse(plain)
}

test "a job is written with single spaces, two decimals in a price, and no comments" {
  text =
    "bar 1e2  6000 1200 # yard\nstage a\tb\npiece 9.50 +900 2\noffcut 10 50\npiece 0.01 1 1 c  d#2"
  expect text_of(parse(text)) == """
    kerf 3
    bar 100 6000 1200.00
    offcut 10 50 1
    stage a b
    piece 9.5 900 2
    piece 0.01 1 1 c d#2

    """
}

test "the scrap length is written just after the kerf" {
  expect text_of(parse("offcut 8 50\nscrap 300\nkerf 2")) == "kerf 2\nscrap 300\noffcut 8 50 1\n"
}

const name_parts: List<Text> = [
  "a",
  "#",
  " ",
  "\t",
  "\r",
  "\u{c}",
  "\u{0}",
  "\u{1b}",
  "\u{a0}",
  "\u{feff}",
  "stage",
]

test "whatever names and numbers are read, they're written so as to read back the same" (
  names: List<List<u8>>,
  diameter: Diameter,
  price: Price,
) {
  var text = "bar {diameter} 1 {price}\n"
  for picks in names.first_items(2) {
    name = picks.first_items(4).map(pick => name_parts[Int(pick) % name_parts.size]).join("")
    text.add("stage {name}\npiece {diameter} 1 1 {name}\n")
  }

  house = parse(text) catch _ { return }
  expect parse(text_of(house)) == house
}
