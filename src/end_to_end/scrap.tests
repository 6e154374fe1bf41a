// Which ends are scrap, in the diagrams and in what --after prints.
import server/scenarios { run_command }
import ./helpers { expect_plan, footings, with_tool }

const four_ends = """
  scrap 191
  bar 8 6000 2.95
  bar 10 6000 4.80
  bar 12 6000 7.40
  bar 16 6000 11.80
  piece 8 5807 2 tie
  piece 10 5997 1 strap
  piece 12 5806 1 long wall
  piece 16 2000 2 lintel
  """

test "a leftover is scrap only if it's shorter than the scrap length" with scenarios {
  printed = """
    Shopping list
      Bars  Diameter   Length  Price   Cost
         2      8 mm  6000 mm   2.95   5.90
         1     10 mm  6000 mm   4.80   4.80
         1     12 mm  6000 mm   7.40   7.40
         1     16 mm  6000 mm  11.80  11.80
                               Total  29.90

    This is the cheapest plan, as the search proved in 0 steps.

    Cutting diagrams, allowing 3 mm for each saw cut

    8 mm steel: 2 new bars of 6000 mm
      [==================================5807==================================|..]
      1 x 5807 mm  tie
      190 mm scrap

    10 mm steel: 1 new bar of 6000 mm
      [===================================5997====================================]
      1 x 5997 mm  strap
      nothing left over

    12 mm steel: 1 new bar of 6000 mm
      [==================================5806==================================|..]
      1 x 5806 mm  long wall
      191 mm left over

    16 mm steel: 1 new bar of 6000 mm
      [==========2000==========|==========2000==========|.........................]
      2 x 2000 mm  lintel
      1994 mm left over

    """
  expect_plan("", four_ends, printed)
}

const scrap_in_stages = footings.replace("stage columns", "scrap 500\nstage columns")

test "each stage marks its own scrap, which may be the end of a kept length" with scenarios {
  printed = """
    Shopping list
      Bars  Diameter   Length  Price   Cost
         3     12 mm  6000 mm   7.40  22.20
                               Total  22.20

    This is the cheapest plan, as the search proved in 0 steps.

    Stage 1: footings

    Shopping list
      Bars  Diameter   Length  Price   Cost
         3     12 mm  6000 mm   7.40  22.20
                               Total  22.20

    Cutting diagrams, allowing 3 mm for each saw cut

    12 mm steel: 2 new bars of 6000 mm
      [=============2450=============|=============2450=============|.............]
      2 x 2450 mm  footing
      1094 mm left over

    12 mm steel: 1 new bar of 6000 mm
      [==================================5800==================================|..]
      1 x 5800 mm  long wall
      197 mm scrap

    Lengths to keep
      Bars  Diameter   Length  For stage
         2     12 mm  1094 mm          2

    Stage 2: columns

    Shopping list
      Nothing to buy.

    Cutting diagrams, allowing 3 mm for each saw cut

    12 mm steel: 2 kept lengths of 1094 mm
      [=============================900=============================|.............]
      1 x 900 mm  starter
      191 mm scrap

    """
  expect_plan("", scrap_in_stages, printed)
}

// Each long wall leaves 197 mm, and the pins are cut from as many of those ends as they need.
fn walls_and_pins(pins: Int) -> Text {
  "scrap 300\nbar 12 6000 7.40\nstage walls\npiece 12 5800 3 wall\n"
    + "stage roof\npiece 12 150 {pins} pin\n"
}

test "of three short ends, the one that a later stage cuts is kept" with scenarios {
  printed = """
    Shopping list
      Bars  Diameter   Length  Price   Cost
         3     12 mm  6000 mm   7.40  22.20
                               Total  22.20

    This is the cheapest plan, as the search proved in 0 steps.

    Stage 1: walls

    Shopping list
      Bars  Diameter   Length  Price   Cost
         3     12 mm  6000 mm   7.40  22.20
                               Total  22.20

    Cutting diagrams, allowing 3 mm for each saw cut

    12 mm steel: 3 new bars of 6000 mm
      [==================================5800==================================|..]
      1 x 5800 mm  wall
      197 mm left over: keep 1, scrap 2

    Lengths to keep
      Bars  Diameter  Length  For stage
         1     12 mm  197 mm          2

    Stage 2: roof

    Shopping list
      Nothing to buy.

    Cutting diagrams, allowing 3 mm for each saw cut

    12 mm steel: 1 kept length of 197 mm
      [===========================150============================|................]
      1 x 150 mm  pin
      44 mm scrap

    """
  expect_plan("", walls_and_pins(1), printed)
}

test "a short end that a later stage cuts isn't scrap, though others like it are" with scenarios {
  (pins, ends) = each(
    (1, "197 mm left over: keep 1, scrap 2"),
    (2, "197 mm left over: keep 2, scrap 1"),
    (3, "197 mm left over"),
  )

  with_tool(() => {
    job = walls_and_pins(pins)
    without = run_command("", input: job.replace("scrap 300", "")).stdout
    expect without.contains("\n     {pins}     12 mm  197 mm          2\n")
    expect run_command("", input: job).stdout
      == without.replace("197 mm left over", ends).replace("44 mm left over", "44 mm scrap")
  })
}

test "--after leaves out scrap, but not a leftover of just the scrap length" with scenarios {
  printed = """
    kerf 3
    scrap 191
    bar 8 6000 2.95
    bar 10 6000 4.80
    bar 12 6000 7.40
    bar 16 6000 11.80
    offcut 12 191 1
    offcut 16 1994 1

    """
  expect_plan("--after 1", four_ends, printed)
}

test "--after lists the short offcuts that I haven't cut, and no scrap of their length"
    with scenarios {
  job = """
    bar 12 6000 7.40
    offcut 12 2600
    offcut 12 197
    offcut 12 80 2
    piece 12 5800 3 long wall
    piece 12 2450 1 footing
    piece 12 5000 1 gable
    scrap 300   # anything shorter is no use
    kerf 3
    """
  printed = """
    kerf 3
    scrap 300
    bar 12 6000 7.40
    offcut 12 997 1
    offcut 12 197 1
    offcut 12 80 2

    """
  expect_plan("--after 1", job, printed)
}

test "--after leaves out the scrap of each stage that's cut" with scenarios {
  start = "kerf 3\nscrap 500\nbar 12 6000 7.40\n"
  expect_plan(
    "--after 1",
    scrap_in_stages,
    "{start}offcut 12 1094 2\nstage columns\npiece 12 900 2 starter\n",
  )
  expect_plan("--after 2", scrap_in_stages, start)
}

test "--after lists a short end only until the stage that needs it is cut" with scenarios {
  pins = each(1..4)
  start = "kerf 3\nscrap 300\nbar 12 6000 7.40\n"
  rest = "{start}offcut 12 197 {pins}\nstage roof\npiece 12 150 {pins} pin\n"
  expect_plan("--after 1", walls_and_pins(pins), rest)
  expect_plan("--after 2", walls_and_pins(pins), start)
  expect_plan("--after 1", rest, start)
}
