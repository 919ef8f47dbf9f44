// How moves get from a block to those on its east and south, during a step.
part of patch

// What each padded block has been handed, as its neighbor's moves. A block clears what it takes, so
// one of these serves patch after patch.
type Handover { from_west: Handed = none_handed, from_north: Handed = none_handed }
type Handed = [Moves; padded_blocks]
type Moves = [Move; lanes]
const no_moves: Moves = [0; lanes]
const none_handed: Handed = [no_moves; padded_blocks]

// What's waiting for a cell in its block's first column.
spec fn handed_east(from_west: Handed, x: Offset, y: Offset) -> Move {
  from_west[padded(block_at(x, y))][lane_at(block_side - 1, y)]
}

spec fn handed_south(from_north: Handed, x: Offset, y: Offset) -> Move {
  from_north[padded(block_at(x, y))][lane_at(x, block_side - 1)]
}

inline fn Handover.enter_from_north(edit self, half: Half, moved: Moves) {
  claim every x in 0..side, y in 0..side {
    handed_south(@from_north, x, y)
      == if y < block_side and x / lanes == half {
        moved[x % lanes]
      } else {
        handed_south(old @from_north, x, y)
      }
  }

  spread_row(moved, (n, block) => { @from_north[(half * 4 + n) * (span + 1)] = block })
}

inline fn Handover.enter_from_west(edit self, half: Half, moved: Moves) {
  claim every x in 0..side, y in 0..side {
    handed_east(@from_west, x, y)
      == if x < block_side and y / lanes == half {
        moved[y % lanes]
      } else {
        handed_east(old @from_west, x, y)
      }
  }

  spread_column(moved, (n, block) => { @from_west[half * 4 + n] = block })
}

// Hands on a block's moves, and returns what enters each of its cells from the west and the north.
inline fn Handover.exchange(
  edit self,
  block: BlockId,
  east: Moves,
  south: Moves,
) -> (Moves, Moves) {
  claim every x in 0..side, y in 0..side {
    if is_in(block, x, y) {
      result.0[lane_at(x, y)]
        == if x % block_side == 0 {
          handed_east(old @from_west, x, y)
        } else {
          east[lane_at(x - 1, y)]
        }
    }
  }

  claim every x in 0..side, y in 0..side {
    if x % block_side == 0 {
      handed_east(@from_west, x, y)
        == if is_in(block, x, y) {
          0
        } else if is_in(block, x - 1, y) {
          east[lane_at(x - 1, y)]
        } else {
          handed_east(old @from_west, x, y)
        }
    }
  }

  claim every x in 0..side, y in 0..side {
    if is_in(block, x, y) {
      result.1[lane_at(x, y)]
        == if y % block_side == 0 {
          handed_south(old @from_north, x, y)
        } else {
          south[lane_at(x, y - 1)]
        }
    }
  }

  claim every x in 0..side, y in 0..side {
    if y % block_side == 0 {
      handed_south(@from_north, x, y)
        == if is_in(block, x, y) {
          0
        } else if is_in(block, x, y - 1) {
          south[lane_at(x, y - 1)]
        } else {
          handed_south(old @from_north, x, y)
        }
    }
  }

  at = padded(block)
  entering = (west_of(east, @from_west[at]), north_of(south, @from_north[at]))
  (@from_west[at], @from_north[at]) = (no_moves, no_moves)
  (@from_west[at + span + 1], @from_north[at + 1]) = (east, south)
  entering
}

// Does that, and returns what each of the block's cells gains.
inline fn Handover.gain(
  edit self,
  block: BlockId,
  east: Moves,
  south: Moves,
  sweep: ProofOnly<Sweep>,
) -> [i32; lanes] {
  proved require sweep.comes_to(block),
    sweep.work.is_enough(sweep.scene),
    sweep.scene.has_moves(block, east, south)
  proved require sweep.has_handed_east(@from_west), sweep.has_handed_south(@from_north)
  claim sweep.past(block).has_handed_east(@from_west)
  claim sweep.past(block).has_handed_south(@from_north)
  claim sweep.scene.has_gain(block, result)

  proof takes_turn(sweep, block)
  proof hands_on_in_time(sweep, block)
  (west, north) = @exchange(block, east, south)
  prove every x in 0..side, y in 0..side {
    if is_in(block, x, y) { west[lane_at(x, y)] == sweep.scene.east(x - 1, y).moved }
  }

  prove every x in 0..side, y in 0..side {
    if is_in(block, x, y) { north[lane_at(x, y)] == sweep.scene.south(x, y - 1).moved }
  }

  block_of(k => west[k] - east[k] + north[k] - south[k])
}
