test "batches come back as they went in" (drawn: List<(u32, u8, List<(u16, u32)>)>) {
  given = drawn.map(((bars, kind, parts)) => {
    Batch {
      pattern: Pattern { kind, parts: parts.map(((item, count)) => Part { item, count }) },
      bars,
    }
  })

  var packed = Batches.new()
  for batch in given { packed.push(batch.pattern, batch.bars) }
  expect packed.list() == given and packed.count == given.size
}
