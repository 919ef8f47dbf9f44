// A *block* is 4 by 4 cells, row by row, which fill one vector. A square follows a shoreline or a
// building far more closely than a row of 16 would, so less dry ground is worked on.

pub const block_side = 4
pub const lanes = block_side * block_side

pub type Lane = Int where 0 <= it < lanes

pub inline fn block_of<T: Plain>(value_at: fn(Lane) -> T) -> [T; lanes] {
  var block = [value_at(0); lanes]
  for k in 0..lanes { block[k] = value_at(k) }
  block
}

// Returns each cell's neighbor to the east, given the block that's on that side.
pub inline fn east_of<T: Plain>(own: [T; lanes], east: [T; lanes]) -> [T; lanes] {
  block_of(k => if k % block_side < 3 { own[k + 1] } else { east[k - 3] })
}

pub inline fn west_of<T: Plain>(own: [T; lanes], west: [T; lanes]) -> [T; lanes] {
  block_of(k => if k % block_side > 0 { own[k - 1] } else { west[k + 3] })
}

pub inline fn north_of<T: Plain>(own: [T; lanes], north: [T; lanes]) -> [T; lanes] {
  block_of(k => if k >= block_side { own[k - block_side] } else { north[k + 3 * block_side] })
}

test "neighbors come from the block itself, or across its border" {
  (own, other) = (block_of<Int>(k => k), block_of<Int>(k => 100 + k))
  expect east_of(own, other)[..8] == [1, 2, 3, 100, 5, 6, 7, 104]
  expect west_of(own, other)[8..] == [111, 8, 9, 10, 115, 12, 13, 14]
  expect north_of(own, other)[..8] == [112, 113, 114, 115, 0, 1, 2, 3]
}
