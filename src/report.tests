import ./job_file
import ./samples { layout }

fn plan_of(text: Str, take layouts: List<Layout>) -> Plan {
  Plan.checked(job_file.parse(text).job, layouts) else panic("the test's plan is valid")
}

fn list_of(whole: Plan) -> Text { shopping_list(Sheet.of(whole, none)) }

fn diagrams_of(whole: Plan, scrap: Length?) -> Text { cutting_diagrams(Sheet.of(whole, scrap)) }

fn porch() -> Plan {
  text = """
    offcut 12 3000 2
    bar 12 6000 7.40
    bar 12 12000 14
    bar 9.5 6000 3.1
    piece 12 2450 4 footing
    piece 12 900 2
    piece 12 3000 1 lintel
    piece 9.5 180 33 pin
    """
  plan_of(text, [
    layout(0, 1, [(2, 1)]),
    layout(1, 2, [(0, 2), (1, 1)]),
    layout(3, 1, [(3, 32)]),
    layout(3, 1, [(3, 1)]),
  ])
}

test "the shopping list has what's bought, its total, and the offcuts that are used" {
  expect list_of(porch()) == """
    Shopping list
      Bars  Diameter   Length  Price   Cost
         2    9.5 mm  6000 mm   3.10   6.20
         2     12 mm  6000 mm   7.40  14.80
                               Total  21.00

    Offcuts to use
      Bars  Diameter   Length
         1     12 mm  3000 mm

    """
}

test "each layout is drawn to scale, with its list of cuts" {
  expect diagrams_of(porch(), none) == """
    Cutting diagrams, allowing 3 mm for each saw cut

    9.5 mm steel: 1 new bar of 6000 mm
      [=|=|=|==|=|=|==|=|=|==|=|=|==|=|=|==|=|=|==|=|=|=|==|=|=|==|=|=|==|=|=|==|.]
      32 x 180 mm  pin
      144 mm left over

    9.5 mm steel: 1 new bar of 6000 mm
      [=|.........................................................................]
      1 x 180 mm  pin
      5817 mm left over

    12 mm steel: 2 new bars of 6000 mm
      [=============2450=============|=============2450=============|===900====|..]
      2 x 2450 mm  footing
      1 x 900 mm
      191 mm left over

    12 mm steel: 1 offcut of 3000 mm
      [================3000=================]
      1 x 3000 mm  lintel
      nothing left over

    """
}

test "a job with no pieces has nothing to buy or cut" {
  expect list_of(plan_of("kerf 3", [])) == "Shopping list\n  Nothing to buy.\n"
  expect diagrams_of(plan_of("kerf 3", []), none) == "Nothing to cut.\n"
}

test "a name can't send commands to the terminal" {
  plan = plan_of("bar 8 10 1\npiece 8 1 1 \u{1b}[2J", [layout(0, 1, [(0, 1)])])
  expect not diagrams_of(plan, none).contains("\u{1b}")
}

test "an offcut that's too short to draw to scale still has both ends" {
  text = "bar 8 12000 1\noffcut 8 5\npiece 8 1 3"
  expect diagrams_of(plan_of(text, [layout(0, 1, [(0, 1)]), layout(1, 1, [(0, 2)])]), none)
    .contains("\n  []\n")
}

test "kept lengths are drawn after the offcuts, longest first, and are in neither list" {
  cut = plan_of(
    "offcut 8 500\noffcut 8 900\noffcut 8 300\nbar 8 200 1\npiece 8 100 4",
    List.filled_by(4, at => layout(at, 1, [(0, 1)])),
  )

  sheet = Sheet { ..Sheet.of(cut, none), origins: [:kept_length, :kept_length, :offcut, :new_bar] }
  expect cutting_diagrams(sheet).lines().filter(line => line.contains("steel:")) == [
    "8 mm steel: 1 new bar of 200 mm",
    "8 mm steel: 1 offcut of 300 mm",
    "8 mm steel: 1 kept length of 900 mm",
    "8 mm steel: 1 kept length of 500 mm",
  ]
  used = stock_used(sheet)
  expect (rows_for(sheet, used, :new_bar) + rows_for(sheet, used, :offcut)).map(cells => cells[2])
    == ["200 mm", "300 mm"]
}

test "a scrap length changes only the last line of a diagram" {
  expect diagrams_of(porch(), 191)
    == diagrams_of(porch(), none).replace("144 mm left over", "144 mm scrap")
  expect diagrams_of(porch(), 1) == diagrams_of(porch(), none)
  expect diagrams_of(porch(), 1_000_000)
    == diagrams_of(porch(), none).replace("mm left over", "mm scrap")
}
