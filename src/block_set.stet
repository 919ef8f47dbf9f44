// Sets of a patch's blocks, with a bit for each.
part of patch

type BlockSet = u64

// Whether a set has the block that a cell is in.
spec fn covers(set: BlockSet, x: Int, y: Int) -> Bool {
  0 <= x < side and 0 <= y < side and has_bit(set, block_at(x, y))
}

spec fn is_in(block: BlockId, x: Int, y: Int) -> Bool {
  0 <= x < side and 0 <= y < side and block_at(x, y) == block
}

spec fn has_all(set: BlockSet, part: BlockSet) -> Bool {
  every block in 0..blocks { has_bit(set, block) or not has_bit(part, block) }
}

// Whether `left` is those of a set's blocks that are `from` or later.
spec fn is_rest(left: BlockSet, set: BlockSet, from: Int) -> Bool {
  every block in 0..blocks {
    has_bit(left, block) == (block >= from and has_bit(set, block))
  }
}

// Whether `block` is the first of those.
spec fn is_next(block: Int, set: BlockSet, from: Int) -> Bool {
  from <= block
    and has_bit(set, block)
    and every other in 0..block { other < from or not has_bit(set, other) }
}

inline fn take_first(edit set: BlockSet) -> BlockId {
  require set != 0
  claim is_next(result, old set, 0) and is_rest(set, old set, result + 1)

  block = masks.first_set_bit(set)
  set = masks.clear_first_set_bit(set)
  block
}

inline fn add_if(edit set: BlockSet, block: BlockId, is_wanted: Bool) {
  claim every other in 0..blocks {
    has_bit(set, other) == (has_bit(old set, other) or (other == block and is_wanted))
  }

  set |= u64(is_wanted) << block
}

inline fn each_block(set: BlockSet, visit: fn(BlockId)) {
  var left = set
  while left != 0 { visit(take_first(edit left)) }
}

inline fn border_if(toward: Direction, is_wanted: Bool) -> BlockSet {
  if is_wanted { toward.border } else { 0 }
}

// The halo to the east or the south may count as part of the set.
inline fn west_or_north_of(set: BlockSet, has_east: Bool, has_south: Bool) -> BlockSet {
  (set >> span)
    | ((set >> 1) & ~Direction.south.border)
    | border_if(:east, has_east)
    | border_if(:south, has_south)
}

inline fn east_or_south_of(set: BlockSet) -> BlockSet {
  (set <<% span) | ((set <<% 1) & ~Direction.north.border)
}
