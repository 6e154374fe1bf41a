import ./job_file
import ./samples { layout }

test "bars are gathered only if they have the same stock line and the same piece lines" {
  job = job_file.parse("bar 8 6000 3\noffcut 8 6000\npiece 8 900 5 tie\npiece 8 900 1 pin").job
  (ties, pin, offcut) = (layout(0, 2, [(0, 1)]), layout(0, 1, [(1, 1)]), layout(1, 1, [(0, 1)]))
  expect gather_alike(job, [ties, pin, offcut, ties])
    == Gathered { layouts: [layout(0, 4, [(0, 1)]), pin, offcut], places: [0, 1, 2, 0] }
}

test "bars are alike whatever order their pieces came in, and the longest are put first" {
  job = job_file.parse("bar 8 6000 3\npiece 8 900 4 tie\npiece 8 900 2 pin\npiece 8 2000 2").job
  layouts = [layout(0, 1, [(0, 1), (1, 1), (2, 1), (0, 1)]), layout(0, 1, [(1, 1), (0, 2), (2, 1)])]
  expect gather_alike(job, layouts).layouts == [layout(0, 2, [(2, 1), (0, 2), (1, 1)])]
}
