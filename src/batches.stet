// A list of batches, packed at about a byte for each number. The search keeps thousands of these,
// and copies them at every branch.
import leb128
import ./problem { Batch, Part, Pattern }

pub type Batches { bytes: List<u8> = [], pub readonly count: Int = 0 }

Batches is Equal

pub fn Batches.new() -> Batches { Batches {} }

pub fn Batches.push(edit self, pattern: Pattern, bars: Int) {
  @put(bars)
  @put(pattern.kind)
  @put(pattern.parts.size)
  for part in pattern.parts {
    @put(part.item)
    @put(part.count)
  }

  @count += 1
}

// The batch is only lent, since the next one is read into the same place.
pub inline fn Batches.each(self, visit: fn(Batch)) {
  var batch = Batch { pattern: Pattern { kind: 0, parts: [] }, bars: 0 }, at = 0
  while at < @bytes.size {
    batch.bars = @next(edit at)
    batch.pattern.kind = @next(edit at)
    batch.pattern.parts.clear()
    for _ in 0..@next(edit at) {
      item = @next(edit at)
      batch.pattern.parts.push(Part { item, count: @next(edit at) })
    }

    visit(batch)
  }
}

pub fn Batches.list(self) -> List<Batch> {
  var batches = List<Batch>()
  @each(batch => batches.push(batch))
  batches
}

inline fn Batches.put(edit self, number: Size) { leb128.put(edit @bytes, u64(number)) }

inline fn Batches.next(self, edit at: Int) -> Int {
  Int(leb128.read(@bytes, edit at) else panic("every batch was written whole"))
}
