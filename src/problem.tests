import ./job_file

test "a job splits by diameter, and pieces of one length make one item" {
  problems =
    split(job_file.parse("piece 12 900 2 a\npiece 8 500 1\npiece 12 2000 1\npiece 12 900 3 b").job)
  expect problems.map(problem => problem.diameter) == [8, 12]
  expect problems[1].items
    == [Item { size: 2003, count: 1, pieces: [2] }, Item { size: 903, count: 5, pieces: [0, 3] }]
}

test "a bar on sale is left out if another is as long and as cheap, but an offcut never is" {
  text = """
    bar 8 6000 4
    bar 8 6000 3
    bar 8 9000 7
    bar 8 12000 7
    offcut 8 7000
    offcut 8 500
    bar 10 6000 1
    piece 8 100 1
    """
  expect split(job_file.parse(text).job)[0].kinds.map(kind => kind.stock) == [5, 1, 4, 3]
}

test "a batch is divided where one name gives way to the next" {
  job = job_file.parse("bar 8 6000 3\npiece 8 2500 5 a\npiece 8 2500 5 b").job
  batch = Batch { pattern: Pattern { kind: 0, parts: [Part { item: 0, count: 2 }] }, bars: 5 }
  expect split(job)[0].layouts(job, [batch]) == [
    Layout { stock: 0, bars: 2, runs: [Run { piece: 0, count: 2 }] },
    Layout { stock: 0, bars: 1, runs: [Run { piece: 0, count: 1 }, Run { piece: 1, count: 1 }] },
    Layout { stock: 0, bars: 2, runs: [Run { piece: 1, count: 2 }] },
  ]
}
