// Which bars are bought, when a cheaper one would do or one is very dear.
import server/scenarios { run_command }
import ./helpers { with_tool }

// The rows of the shopping list and its total, with single spaces.
fn bought(options: Str, job: Str) -> List<Text> {
  lines = run_command(options, input: job).stdout.lines().map(line => line.words().list().join(" "))
  copy lines[2..(lines.find("") else panic("a blank line ends the list"))]
}

test "two pieces aren't cut from a 14000 mm bar, when a cheaper one holds them" with scenarios {
  job = """
    bar 12 14000 14.81
    bar 12 12000 14.31
    bar 12 6000 6.79
    piece 12 6450 1
    piece 12 8850 2
    piece 12 3060 26
    piece 12 2400 5
    piece 12 6280 1
    piece 12 8560 2
    """
  with_tool(() => {
    result = run_command("--budget {each(0, 5)}", input: job)
    expect result.exit_code == 0
    expect not result.stdout.contains("1 x 8560 mm\n  1 x 3060 mm\n  2374 mm left over")
  })
}

test "a cheaper bar has to hold every stage's pieces, and the cuts between them" with scenarios {
  shop = "bar 12 6000 7.40\nbar 12 9000 10.10\n"
  staged = "{shop}stage footings\npiece 12 5000 1\nstage columns\npiece 12 3997 1"
  with_tool(() => {
    expect bought("--budget 0", "{shop}piece 12 2999 1\npiece 12 2998 1")
      == ["1 12 mm 6000 mm 7.40 7.40", "Total 7.40"]
    expect bought("--budget 0", "{shop}bar 16 6000 11.80\nbar 16 9000 17.40\npiece 16 2999 2")
      == ["1 16 mm 9000 mm 17.40 17.40", "Total 17.40"]
    expect bought("--budget 0", "bar 12 6000 7.40\nbar 12 9000 7.39\npiece 12 5000 1")
      == ["1 12 mm 9000 mm 7.39 7.39", "Total 7.39"]
    expect run_command("--after 1 --budget 0", input: staged).stdout
      == "kerf 3\n{shop}offcut 12 3997 1\nstage columns\npiece 12 3997 1\n"
  })
}

const lintels = """
  bar 12 14000 16.45
  bar 12 3000 3.17
  piece 12 934 4
  piece 12 1165 5
  piece 12 1406 35
  piece 12 1442 21
  piece 12 1080 28
  """

test "a bar that's marked as sold out by its price doesn't spoil the plan" with scenarios {
  with_tool(() => {
    output =
      run_command(each("--budget 100", ""), input: "{lintels}\nbar 12 15000 1000000000").stdout
    expect output.contains("Total  137.51\n\nThis is the cheapest plan")
  })
}

test "a very dear bar is still bought where nothing else will do" with scenarios {
  with_tool(() => {
    expect bought("", "bar 12 6000 7.40\nbar 12 12000 1000000000\npiece 12 12000 1")
      == ["1 12 mm 12000 mm 1000000000.00 1000000000.00", "Total 1000000000.00"]
  })
}

test "a bar that's only just dearer than the rest doesn't hinder the proof" with scenarios {
  job = "kerf 1\nbar 10 95 9.53\nbar 10 107 10.76\nbar 10 71 7.18\nbar 10 87 8.73\noffcut 10 50 2\n"
    + "piece 10 39 5\npiece 10 53 4\npiece 10 55 2\npiece 10 58 5\npiece 10 37 2\npiece 10 11 2\n"
    + "piece 10 38 5\npiece 10 41 5\nbar 10 144 131.19\npiece 10 130 2\n"
  with_tool(() => {
    output = run_command("--budget 100", input: job).stdout
    expect output.contains("Total  390.82") and output.contains("This is the cheapest plan")
  })
}
