// Which bars share a diagram, and which offcuts are spared.
import server/scenarios
import ./helpers { expect_plan }

test "bars that are cut alike share one diagram" with scenarios {
  job = """
    bar 12 6000 7.40
    piece 12 1000 6
    piece 12 3900 5
    piece 12 1200 5
    """
  printed = """
    Shopping list
      Bars  Diameter   Length  Price   Cost
         6     12 mm  6000 mm   7.40  44.40
                               Total  44.40

    This is the cheapest plan, as the search proved in 1 step.

    Cutting diagrams, allowing 3 mm for each saw cut

    12 mm steel: 3 new bars of 6000 mm
      [======================3900======================|=====1200=====|...........]
      1 x 3900 mm
      1 x 1200 mm
      894 mm left over

    12 mm steel: 2 new bars of 6000 mm
      [======================3900======================|====1000====|===1000====|.]
      1 x 3900 mm
      2 x 1000 mm
      91 mm left over

    12 mm steel: 1 new bar of 6000 mm
      [=====1200=====|=====1200=====|====1000====|===1000====|....................]
      2 x 1200 mm
      2 x 1000 mm
      1588 mm left over

    """
  expect_plan("", job, printed)
}

test "an offcut is spared if its piece fits what's left of a new bar" with scenarios {
  job = """
    bar 12 6000 7.40
    offcut 12 5000
    piece 12 5500 1
    piece 12 300 1
    """
  printed = """
    Shopping list
      Bars  Diameter   Length  Price  Cost
         1     12 mm  6000 mm   7.40  7.40
                               Total  7.40

    This is the cheapest plan, as the search proved in 0 steps.

    Cutting diagrams, allowing 3 mm for each saw cut

    12 mm steel: 1 new bar of 6000 mm
      [================================5500================================|300|..]
      1 x 5500 mm
      1 x 300 mm
      194 mm left over

    """
  expect_plan("", job, printed)
}

test "an offcut's pieces need a saw cut between them, but none after the last" with scenarios {
  job = """
    bar 12 6000 7.40
    offcut 12 5000
    piece 12 5500 1
    piece 12 247 2
    bar 16 6000 11.80
    offcut 16 5000
    piece 16 5500 1
    piece 16 247 1
    piece 16 248 1
    """
  printed = """
    Shopping list
      Bars  Diameter   Length  Price   Cost
         1     12 mm  6000 mm   7.40   7.40
         1     16 mm  6000 mm  11.80  11.80
                               Total  19.20

    Offcuts to use
      Bars  Diameter   Length
         1     16 mm  5000 mm

    This is the cheapest plan, as the search proved in 0 steps.

    Cutting diagrams, allowing 3 mm for each saw cut

    12 mm steel: 1 new bar of 6000 mm
      [================================5500================================|==|247]
      1 x 5500 mm
      2 x 247 mm
      nothing left over

    16 mm steel: 1 new bar of 6000 mm
      [================================5500================================|......]
      1 x 5500 mm
      497 mm left over

    16 mm steel: 1 offcut of 5000 mm
      [==|==|.........................................................]
      1 x 248 mm
      1 x 247 mm
      4499 mm left over

    """
  expect_plan("", job, printed)
}

test "an offcut that's no longer than the leftover is still used up" with scenarios {
  job = """
    bar 12 6000 7.40
    offcut 12 2997
    piece 12 3000 1
    piece 12 300 1
    bar 16 6000 11.80
    offcut 16 2998
    piece 16 3000 1
    piece 16 300 1
    """
  printed = """
    Shopping list
      Bars  Diameter   Length  Price   Cost
         1     12 mm  6000 mm   7.40   7.40
         1     16 mm  6000 mm  11.80  11.80
                               Total  19.20

    Offcuts to use
      Bars  Diameter   Length
         1     12 mm  2997 mm

    This is the cheapest plan, as the search proved in 0 steps.

    Cutting diagrams, allowing 3 mm for each saw cut

    12 mm steel: 1 new bar of 6000 mm
      [================3000=================|.....................................]
      1 x 3000 mm
      2997 mm left over

    12 mm steel: 1 offcut of 2997 mm
      [==|..................................]
      1 x 300 mm
      2694 mm left over

    16 mm steel: 1 new bar of 6000 mm
      [================3000=================|==|..................................]
      1 x 3000 mm
      1 x 300 mm
      2694 mm left over

    """
  expect_plan("", job, printed)
}

test "an offcut is spared with no budget, by one of several bars that were alike" with scenarios {
  job = """
    bar 12 6000 7.40
    offcut 12 3000
    piece 12 900 1 starter
    piece 12 4800 3 footing
    """
  printed = """
    Shopping list
      Bars  Diameter   Length  Price   Cost
         3     12 mm  6000 mm   7.40  22.20
                               Total  22.20

    This is the cheapest plan, as the search proved in 0 steps.

    Cutting diagrams, allowing 3 mm for each saw cut

    12 mm steel: 2 new bars of 6000 mm
      [===========================4800============================|...............]
      1 x 4800 mm  footing
      1197 mm left over

    12 mm steel: 1 new bar of 6000 mm
      [===========================4800============================|====900====|...]
      1 x 4800 mm  footing
      1 x 900 mm  starter
      294 mm left over

    """
  expect_plan("--budget 0", job, printed)
}

test "an offcut is spared if its piece fits what's left of another" with scenarios {
  job = """
    offcut 12 1800
    offcut 12 2300
    piece 12 800 1
    piece 12 1400 1
    """
  printed = """
    Shopping list
      Nothing to buy.

    Offcuts to use
      Bars  Diameter   Length
         1     12 mm  2300 mm

    This is the cheapest plan, as the search proved in 0 steps.

    Cutting diagrams, allowing 3 mm for each saw cut

    12 mm steel: 1 offcut of 2300 mm
      [====================1400=====================|===========800===========|...]
      1 x 1400 mm
      1 x 800 mm
      94 mm left over

    """
  expect_plan("", job, printed)
}
