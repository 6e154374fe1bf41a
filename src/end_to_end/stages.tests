// A plan that's printed in stages, and the job that --after leaves.
import server/scenarios
import ./helpers { expect_plan, footings, shed, shed_plan }

test "a later stage cuts the lengths that an earlier one keeps" with scenarios {
  printed = """
    Shopping list
      Bars  Diameter   Length  Price   Cost
         3     12 mm  6000 mm   7.40  22.20
                               Total  22.20

    This is the cheapest plan, as the search proved in 0 steps.

    Stage 1: footings

    Shopping list
      Bars  Diameter   Length  Price   Cost
         3     12 mm  6000 mm   7.40  22.20
                               Total  22.20

    Cutting diagrams, allowing 3 mm for each saw cut

    12 mm steel: 2 new bars of 6000 mm
      [=============2450=============|=============2450=============|.............]
      2 x 2450 mm  footing
      1094 mm left over

    12 mm steel: 1 new bar of 6000 mm
      [==================================5800==================================|..]
      1 x 5800 mm  long wall
      197 mm left over

    Lengths to keep
      Bars  Diameter   Length  For stage
         2     12 mm  1094 mm          2

    Stage 2: columns

    Shopping list
      Nothing to buy.

    Cutting diagrams, allowing 3 mm for each saw cut

    12 mm steel: 2 kept lengths of 1094 mm
      [=============================900=============================|.............]
      1 x 900 mm  starter
      191 mm left over

    """
  expect_plan("", footings, printed)
}

test "a kept length may be kept again" with scenarios {
  job = """
    kerf 5
    bar 16 6000 11.80
    stage footings
    piece 16 3000 1 pad
    stage ground floor  # columns only
    piece 16 1000 1 column
    stage roof
    piece 16 1990 1 ridge
    """
  printed = """
    Shopping list
      Bars  Diameter   Length  Price   Cost
         1     16 mm  6000 mm  11.80  11.80
                               Total  11.80

    This is the cheapest plan, as the search proved in 0 steps.

    Stage 1: footings

    Shopping list
      Bars  Diameter   Length  Price   Cost
         1     16 mm  6000 mm  11.80  11.80
                               Total  11.80

    Cutting diagrams, allowing 5 mm for each saw cut

    16 mm steel: 1 new bar of 6000 mm
      [================3000=================|.....................................]
      1 x 3000 mm  pad
      2995 mm left over

    Lengths to keep
      Bars  Diameter   Length  For stage
         1     16 mm  2995 mm          2

    Stage 2: ground floor

    Shopping list
      Nothing to buy.

    Cutting diagrams, allowing 5 mm for each saw cut

    16 mm steel: 1 kept length of 2995 mm
      [==========1000==========|..................................................]
      1 x 1000 mm  column
      1990 mm left over

    Lengths to keep
      Bars  Diameter   Length  For stage
         1     16 mm  1990 mm          3

    Stage 3: roof

    Shopping list
      Nothing to buy.

    Cutting diagrams, allowing 5 mm for each saw cut

    16 mm steel: 1 kept length of 1990 mm
      [===================================1990====================================]
      1 x 1990 mm  ridge
      nothing left over

    """
  expect_plan("", job, printed)
}

const three_stages = """
  stage footings
  piece 12 4000 3 footing
  piece 9.5 700 2 link
  stage columns
  piece 12 1900 2 starter
  piece 12 2400 1 post
  stage beams
  piece 12 1950 1 lintel
  piece 12 5900 1 ring beam
  piece 9.5 500 1
  bar 12 6000 7.4
  bar 9.5 6000 4.10
  offcut 12 2500
  offcut 9.5 2000 2
  """

test "each stage has its own lists, and draws to its own scale" with scenarios {
  printed = """
    Shopping list
      Bars  Diameter   Length  Price   Cost
         4     12 mm  6000 mm   7.40  29.60
                               Total  29.60

    Offcuts to use
      Bars  Diameter   Length
         1    9.5 mm  2000 mm
         1     12 mm  2500 mm

    This is the cheapest plan, as the search proved in 0 steps.

    Stage 1: footings

    Shopping list
      Bars  Diameter   Length  Price   Cost
         3     12 mm  6000 mm   7.40  22.20
                               Total  22.20

    Offcuts to use
      Bars  Diameter   Length
         1    9.5 mm  2000 mm

    Cutting diagrams, allowing 3 mm for each saw cut

    9.5 mm steel: 1 offcut of 2000 mm
      [===========700===========|===========700============|......................]
      2 x 700 mm  link
      594 mm left over

    12 mm steel: 3 new bars of 6000 mm
      [======================4000=======================|.........................]
      1 x 4000 mm  footing
      1997 mm left over

    Lengths to keep
      Bars  Diameter   Length  For stage
         1    9.5 mm   594 mm          3
         2     12 mm  1997 mm          2
         1     12 mm  1997 mm          3

    Stage 2: columns

    Shopping list
      Nothing to buy.

    Offcuts to use
      Bars  Diameter   Length
         1     12 mm  2500 mm

    Cutting diagrams, allowing 3 mm for each saw cut

    12 mm steel: 1 offcut of 2500 mm
      [==================================2400==================================|..]
      1 x 2400 mm  post
      97 mm left over

    12 mm steel: 2 kept lengths of 1997 mm
      [==========================1900===========================|..]
      1 x 1900 mm  starter
      94 mm left over

    Stage 3: beams

    Shopping list
      Bars  Diameter   Length  Price  Cost
         1     12 mm  6000 mm   7.40  7.40
                               Total  7.40

    Cutting diagrams, allowing 3 mm for each saw cut

    9.5 mm steel: 1 kept length of 594 mm
      [==============================500==============================|...........]
      1 x 500 mm
      91 mm left over

    12 mm steel: 1 new bar of 6000 mm
      [==================================5900===================================|.]
      1 x 5900 mm  ring beam
      97 mm left over

    12 mm steel: 1 kept length of 1997 mm
      [==========1950==========|]
      1 x 1950 mm  lintel
      44 mm left over

    """
  expect_plan("", three_stages, printed)
}

test "a job with one stage line is printed in stages, and its name is made safe" with scenarios {
  printed = shed_plan.replace(
    "Cutting diagrams",
    "Stage 1: a\u{fffd}[2J\n\n{shed_plan.cut_text("This is").0}Cutting diagrams",
  )

  expect_plan("", "stage a\u{1b}[2J\n{shed}", printed)
}

test "--after prints the steel on hand and the later stages" with scenarios {
  printed = """
    kerf 3
    bar 12 6000 7.40
    bar 9.5 6000 4.10
    offcut 9.5 2000 1
    offcut 9.5 594 1
    offcut 12 2500 1
    offcut 12 1997 3
    stage columns
    piece 12 1900 2 starter
    piece 12 2400 1 post
    stage beams
    piece 12 1950 1 lintel
    piece 12 5900 1 ring beam
    piece 9.5 500 1

    """
  expect_plan("--after 1", three_stages, printed)
}

test "a job without stage lines counts as one stage" with scenarios {
  job = """
    bar 12 6000 7.40
    offcut 12 1094
    offcut 12 3000
    piece 12 2450 4 footing
    piece 12 3000 1 post
    piece 12 5997 1 long wall
    """
  printed = """
    kerf 3
    bar 12 6000 7.40
    offcut 12 1094 3

    """
  expect_plan("--after 1", job, printed)
}

test "--after the last stage, or with no pieces, lists only the steel" with scenarios {
  expect_plan("--after 1", "stage a\n{shed}", "kerf 3\nbar 12 6000 7.40\noffcut 12 1094 2\n")
  expect_plan("--after 1", "offcut 8 900", "kerf 3\noffcut 8 900 1\n")
}

test "--after gives a count that's over the limit more lines" with scenarios {
  full = "offcut 8 5 1000000\n"
  job = "kerf 0\n{full}{full}offcut 10 5 999999\nbar 10 15 1\npiece 10 10 1"
  expect_plan("--after 1", job, "kerf 0\nbar 10 15 1.00\n{full}{full}offcut 10 5 1000000\n")
  expect_plan("--after 1", "offcut 8 5\n{full}", "kerf 3\n{full}offcut 8 5 1\n")
}

test "--after keeps names just as they were, so that stages stay apart" with scenarios {
  later = "stage b\u{1}\npiece 8 1 1 c\u{1}\nstage b\u{2}\npiece 8 1 1\n"
  expect_plan(
    "--after 1",
    "offcut 8 20\nstage a\npiece 8 1 1\n{later}",
    "kerf 3\noffcut 8 16 1\n{later}",
  )
}
