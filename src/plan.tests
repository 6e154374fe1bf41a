import ./job_file
import ./samples { layout }

const porch = """
  kerf 4
  bar 12 6000 7.40
  offcut 12 3000
  bar 8 6000 3.10
  piece 12 2998 2 beam
  piece 12 1000 2 post
  """

fn passes(text: Str, take layouts: List<Layout>) -> Bool {
  Plan.checked(job_file.parse(text).job, layouts) is not none
}

test "a good plan passes, with its bars counted and priced" {
  layouts: List<Layout> = [layout(0, 2, [(0, 1)]), layout(1, 1, [(1, 2)])]
  plan = Plan.checked(job_file.parse(porch).job, layouts) else panic("the plan is good")
  expect plan.bars_used == [2, 1, 0] and plan.cost == 14.80
}

test "a piece can't be left out or cut twice" {
  expect not passes(porch, [layout(0, 1, [(0, 2)]), layout(1, 1, [(1, 1)])])
  expect not passes(porch, [layout(0, 1, [(0, 2)]), layout(0, 1, [(1, 3)])])
  expect not passes(porch, [])
}

test "a piece can't come from another diameter" {
  expect not passes(porch, [layout(0, 1, [(0, 2)]), layout(2, 1, [(1, 2)])])
}

test "there has to be a whole kerf between two pieces, but none after the last" {
  layouts: List<Layout> = [layout(0, 1, [(0, 2)]), layout(1, 1, [(1, 2)])]
  expect passes(porch, layouts)
  expect not passes(porch.replace("kerf 4", "kerf 5"), layouts)
}

test "an offcut can't be used twice" {
  expect not passes(porch, [layout(1, 2, [(0, 1)]), layout(0, 1, [(1, 2)])])
}

test "a bar can't be bought for nothing, and stock and pieces have to exist" {
  extra = each(layout(0, 1, []), layout(3, 1, [(0, 1)]), layout(0, 1, [(2, 1)]))
  expect not passes(porch, [layout(0, 1, [(0, 2)]), layout(1, 1, [(1, 2)]), extra])
}
