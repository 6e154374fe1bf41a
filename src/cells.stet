// Rows of a knapsack's table, which are worked on a block of 16 cells at a time.
//
// A row begins with a margin of one block. A read that begins a little before column 0 lands there,
// and finds cells that no gain can raise above 0. So a pass needs no special first block.
import ./assortment { max_value }

pub const block_size = 16

pub type Gain = i32 where 0 <= it <= max_value

// The number of cells in a row that has this many columns.
pub inline fn row_size(columns: Int) -> Int { block_of(columns - 1) * block_size + block_size }

pub inline fn place_of(column: Int) -> Int { column + block_size }

pub inline fn block_of(column: Int) -> Int { place_of(column) / block_size }

// Makes the row for no goods at all.
pub inline fn clear(edit row: [i32]) {
  for block in 0..row.size / block_size {
    cell: i32 = if block == 0 { -max_value } else { 0 }
    for k in 0..16 { row[block * block_size + k] = cell }
  }
}

pub inline fn block_at(row: [i32], at: Int) -> [i32; 16] {
  require 0 <= at <= row.size - block_size

  var block = [i32(0); 16]
  for k in 0..16 { block[k] = row[at + k] }
  block
}

// No real bar holds more than max_value, so cutting a sum off there keeps it an upper bound.
pub inline fn plus(block: [i32; 16], gain: Gain) -> [i32; 16] {
  var sums = [i32(0); 16]
  for k in 0..16 { sums[k] = min(block[k], max_value - gain) + gain }
  sums
}

pub inline fn store_better(edit row: [i32], at: Int, a: [i32; 16], b: [i32; 16]) {
  require 0 <= at <= row.size - block_size

  for k in 0..16 { row[at + k] = max(a[k], b[k]) }
}
