// One step of a patch.
//
// It goes through the blocks in order, and skips those where no water can move. Each works out its
// faces to the east and south, and hands what crosses them to the blocks on those sides. It already
// has what crosses its other faces, and no later block reads it, so its depths change in place.
part of patch

// What each padded block has been handed, as its neighbor's moves. A block clears what it takes, so
// one of these serves patch after patch.
type Handover<T> { from_west: [[T; lanes]; padded_blocks], from_north: [[T; lanes]; padded_blocks] }

// Those of the blocks that are between their first stage and their last, which take turns.
type AllLimits = [(Limits, Limits); 3]
type Turn = Int where 0 <= it < 3

inline fn after(turn: Turn) -> Turn {
  if turn < 2 { turn + 1 } else { 0 }
}

pub type Scratch { handover: Handover<QuickMove>, limits: AllLimits = [(no_limits, no_limits); 3] }

pub fn Scratch.new() -> Scratch {
  Scratch {
    handover: Handover {
      from_west: [[0; lanes]; padded_blocks],
      from_north: [[0; lanes]; padded_blocks],
    },
  }
}

// What a step finds: the greatest depth in each lane, and the blocks that may have got wet.
type Survey { deepest: [Held; lanes] = [0; lanes], wetted: BlockSet = 0 }

// Call this before a step, if there may be water that's too deep for the quick rule.
pub simd fn Patch.allow_for_depth(edit self, ground: PackedGrid, halo: Halo) {
  if @terrain is not none { return }
  around =
    max(max(highest(halo.north), highest(halo.south)), max(highest(halo.west), highest(halo.east)))
  if max(highest(@cells.depth), around) >= flow.quick_depth { @need_terrain(ground) }
}

// Moves water for one step, and returns the greatest depth after it. Meanwhile it fetches the
// `upcoming` patch, since a wet city doesn't fit in the cores' own caches.
pub simd fn Patch.step(
  edit self,
  step: Step,
  halo: Halo,
  edit scratch: Scratch,
  upcoming: Patch,
) -> Depth {
  simd512.enable()
  if not @has_currents and @wet == 0 and halo.is_dry() { return 0 }
  edit cells = @cells.value
  cells.set_halo(halo)

  // A dry block has work to do if water may come in over a face that belongs to it.
  shore = ~@wet
    & ((@wet >> span)
      | ((@wet >> 1) & ~Direction.south.border)
      | border_if_wet(:east, halo.east)
      | border_if_wet(:south, halo.south))
  var busy = @wet | if @terrain is none { cells.overtopped(shore) } else { shore }

  // It takes three blocks to fill the quick rule's stages, and there's no harm in dry ones.
  if 0 < busy.count_ones() < 3 { busy |= 0b111 }
  each_block(@stirred & ~busy, block => {
    (cells.records[block].eastward, cells.records[block].southward) = (still, still)
  })

  // The other dry blocks may still be handed some.
  entered = border_if_wet(:west, halo.west) | border_if_wet(:north, halo.north)
  work = Work {
    busy,
    fringe: ~busy & ((busy <<% span) | ((busy <<% 1) & ~Direction.north.border) | entered),
    damp: @wet | entered,
    wanted: upcoming.wet,
  }

  var survey = Survey {}
  if @terrain is some(terrain) {
    cells.step_by_plain_rule(terrain.value, step, halo, work, edit survey)
  } else {
    cells.step_by_quick_rule(
      upcoming.cells.value,
      step,
      halo,
      work,
      edit scratch.handover,
      edit scratch.limits,
      edit survey,
    )
  }

  (@stirred, @has_currents) = (busy, (busy | entered) != 0)
  @wet |= survey.wetted
  highest(survey.deepest)
}

// Estimates the time of a step, in blocks.
pub fn Patch.work(self) -> Size {
  busy = (@wet | @stirred).count_ones()
  6 + if @terrain is none { busy } else { 2 * busy }
}

// `busy` blocks work out their faces, and the `fringe` only takes what it's handed. A block is
// `damp` if it or the halo to its north or west may have water. `wanted` is the upcoming patch's
// wet blocks.
data Work { busy: BlockSet, fringe: BlockSet, damp: BlockSet, wanted: BlockSet }

inline fn border_if_wet(toward: Direction, edge: Edge) -> BlockSet {
  if is_wet(edge) { toward.border } else { 0 }
}

pub inline fn is_wet(edge: Edge) -> Bool {
  masks.bitmask_x16(k => (edge[k] | edge[k + lanes]) != 0) != 0
}

inline fn take_first(edit set: BlockSet) -> BlockId {
  require set != 0

  block = masks.first_set_bit(set)
  set = masks.clear_first_set_bit(set)
  block
}

inline fn each_block(set: BlockSet, visit: fn(BlockId)) {
  var left = set
  while left != 0 { visit(take_first(edit left)) }
}

// Only the row or column that borders the patch is read, so it doesn't matter that the rest repeat
// it.
inline fn Cells.set_halo(edit self, halo: Halo) {
  for half in 0..2 {
    spread_row(load(halo.south, half * lanes), (n, block) => {
      put(edit @depth, (half * 4 + n) * column_size + span * lanes, block)
    })

    spread_column(load(halo.east, half * lanes), (n, block) => {
      put(edit @depth, span * column_size + (half * 4 + n) * lanes, block)
    })
  }
}

type Quarter = Int where 0 <= it < 4

// Cuts half a row into four, and passes on each piece as all the rows of a block.
inline fn spread_row<T: Plain>(row: [T; lanes], use: fn(Quarter, [T; lanes])) {
  use(0, block_of(k => row[k % block_side]))
  use(1, block_of(k => row[4 + k % block_side]))
  use(2, block_of(k => row[8 + k % block_side]))
  use(3, block_of(k => row[12 + k % block_side]))
}

inline fn spread_column<T: Plain>(column: [T; lanes], use: fn(Quarter, [T; lanes])) {
  use(0, block_of(k => column[k / block_side]))
  use(1, block_of(k => column[4 + k / block_side]))
  use(2, block_of(k => column[8 + k / block_side]))
  use(3, block_of(k => column[12 + k / block_side]))
}

// Returns a block's cells, and their neighbors to the east and to the south.
inline fn around<T: Plain, n>(
  cells: [T; n],
  block: BlockId,
) -> ([T; lanes], [T; lanes], [T; lanes]) {
  at = padded(block) * lanes
  own = load(cells, at)
  (own, east_of(own, load(cells, at + column_size)), load(cells, at + block_side))
}

inline fn Cells.sides(self, block: BlockId) -> (Sides, Sides, Sides) {
  (depth, relief) = (around(@depth, block), around(@relief, block))
  (
    Sides { depth: depth.0, relief: relief.0 },
    Sides { depth: depth.1, relief: relief.1 },
    Sides { depth: depth.2, relief: relief.2 },
  )
}

// Returns those of the blocks that have water over the sill of some face.
inline fn Cells.overtopped(self, among: BlockSet) -> BlockSet {
  var found: BlockSet = 0
  each_block(among, block => {
    (own, east, south) = @sides(block)
    over = masks.bitmask_x16(k => {
      (flow.depth_over_sill(own, east, k) | flow.depth_over_sill(own, south, k)) != 0
    })

    found |= u64(over != 0) << block
  })

  found
}

inline fn Cells.step_by_quick_rule(
  edit self,
  upcoming: Cells,
  step: Step,
  halo: Halo,
  work: Work,
  edit handover: Handover<QuickMove>,
  edit limits: AllLimits,
  edit survey: Survey,
) {
  if work.damp & Direction.north.border == 0 {
    @from_north = [still; 2]
  } else {
    moved = cross_border(
      half => Sides {
        depth: load(halo.north, half * lanes),
        relief: load(@relief, north_halo + half * lanes),
      },
      half => Sides { depth: half_row(@depth, half, 0), relief: half_row(@relief, half, 0) },
      step,
      edit @from_north,
    )
    handover.enter_from_north(0, moved.0)
    handover.enter_from_north(1, moved.1)
  }

  if work.damp & Direction.west.border == 0 {
    @from_west = [still; 2]
  } else {
    moved = cross_border(
      half => Sides {
        depth: load(halo.west, half * lanes),
        relief: load(@relief, west_halo + half * lanes),
      },
      half => Sides { depth: half_column(@depth, half, 0), relief: half_column(@relief, half, 0) },
      step,
      edit @from_west,
    )
    handover.enter_from_west(0, moved.0)
    handover.enter_from_west(1, moved.1)
  }

  // A block with water at its sill is soon wet, so it isn't worth a test in the loop.
  survey.wetted = work.busy

  // Four blocks are under way at once, each at a different stage.
  if work.busy != 0 {
    var left = work.busy, wanted = work.wanted
    var first = take_first(edit left), second = take_first(edit left), third = take_first(edit left)
    (one, two) = (@drive(first, step, edit limits[0]), @drive(second, step, edit limits[1]))
    leading = resist(one, step)
    var driven = @drive(third, step, edit limits[2])
    var resisted = resist(two, step), slowed = slow(leading), turn: Turn = 0
    while left != 0 {
      @finish(first, slowed, limits[turn], step, edit handover, edit survey)
      slowed = slow(resisted)
      resisted = resist(driven, step)
      (first, second, third) = (second, third, take_first(edit left))
      driven = @drive(third, step, edit limits[turn])
      turn = after(turn)
      upcoming.prefetch_first(edit wanted)
    }

    for _ in 0..3 { upcoming.prefetch_first(edit wanted) }
    (next, last) = (slow(resisted), resist(driven, step))
    @finish(first, slowed, limits[turn], step, edit handover, edit survey)
    slowed = slow(last)
    @finish(second, next, limits[after(turn)], step, edit handover, edit survey)
    @finish(third, slowed, limits[after(after(turn))], step, edit handover, edit survey)
  }

  each_block(work.fringe, block => {
    (west, north) = handover.exchange(block, [0; lanes], [0; lanes], 0)
    @settle_fringe(block, block_of(k => west[k] + north[k]), edit survey)
  })
}

inline fn cross_border(
  outside: fn(Half) -> Sides,
  inside: fn(Half) -> Sides,
  step: Step,
  edit currents: [Currents; 2],
) -> ([QuickMove; lanes], [QuickMove; lanes]) {
  var limits = (no_limits, no_limits)
  driven = (
    flow.drive(outside(0), inside(0), currents[0], step, edit limits.0),
    flow.drive(outside(1), inside(1), currents[1], step, edit limits.1),
  )
  slowed = slow(resist(driven, step))
  (slowed.0.pass(limits.0, step, edit currents[0]), slowed.1.pass(limits.1, step, edit currents[1]))
}

// If there are none left, it's cheaper to fetch block 0 again than to test for that.
inline fn Cells.prefetch_first(self, edit wanted: BlockSet) {
  block = masks.first_set_bit(wanted) % blocks
  wanted = masks.clear_first_set_bit(wanted)
  @depth.prefetch(padded(block) * lanes)
  @relief.prefetch(padded(block) * lanes)
  @records[block].eastward.prefetch(0)
  @records[block].southward.prefetch(0)
  @records[block].peak.prefetch(0)
}

inline fn Cells.drive(
  self,
  block: BlockId,
  step: Step,
  edit limits: (Limits, Limits),
) -> (Driven, Driven) {
  (own, east, south) = @sides(block)
  (
    flow.drive(own, east, @records[block].eastward, step, edit limits.0),
    flow.drive(own, south, @records[block].southward, step, edit limits.1),
  )
}

inline fn resist(faces: (Driven, Driven), step: Step) -> (Resisted, Resisted) {
  (faces.0.resist(step), faces.1.resist(step))
}

inline fn slow(faces: (Resisted, Resisted)) -> (Slowed, Slowed) { (faces.0.slow(), faces.1.slow()) }

inline fn Cells.finish(
  edit self,
  block: BlockId,
  faces: (Slowed, Slowed),
  limits: (Limits, Limits),
  step: Step,
  edit handover: Handover<QuickMove>,
  edit survey: Survey,
) {
  east = faces.0.pass(limits.0, step, edit @records[block].eastward)
  south = faces.1.pass(limits.1, step, edit @records[block].southward)
  (west, north) = handover.exchange(block, east, south, 0)
  @settle(block, block_of(k => west[k] - east[k] + north[k] - south[k]), edit survey)
}

// This is for a patch with a gate, a cliff or deep water.
simd fn Cells.step_by_plain_rule(
  edit self,
  terrain: Terrain,
  step: Step,
  halo: Halo,
  work: Work,
  edit survey: Survey,
) {
  simd512.enable()
  var handover = Handover<Move> {
    from_west: [[0; lanes]; padded_blocks],
    from_north: [[0; lanes]; padded_blocks],
  }

  for half in 0..2 {
    north = terrain.beyond(halo.north, north_halo, half)
    row = Banks {
      depth: half_row(@depth, half, 0),
      ground: half_row(terrain.ground, half, 0),
      crest: half_row(terrain.crest, half, 0),
    }

    handover.enter_from_north(half, north.cross(row, step, edit @from_north[half]))
    west = terrain.beyond(halo.west, west_halo, half)
    column = Banks {
      depth: half_column(@depth, half, 0),
      ground: half_column(terrain.ground, half, 0),
      crest: half_column(terrain.crest, half, 0),
    }

    handover.enter_from_west(half, west.cross(column, step, edit @from_west[half]))
  }

  each_block(work.busy, block => {
    (depth, ground, crest) =
      (around(@depth, block), around(terrain.ground, block), around(terrain.crest, block))
    own = Banks { depth: depth.0, ground: ground.0, crest: crest.0 }
    east = own.cross(
      Banks { depth: depth.1, ground: ground.1, crest: crest.1 },
      step,
      edit @records[block].eastward,
    )
    south = own.cross(
      Banks { depth: depth.2, ground: ground.2, crest: crest.2 },
      step,
      edit @records[block].southward,
    )
    (west, north) = handover.exchange(block, east, south, 0)
    gain = block_of(k => west[k] - east[k] + north[k] - south[k])
    @settle(block, gain, edit survey)
    survey.wetted |= u64(masks.bitmask_x16(k => gain[k] != 0) != 0) << block
  })

  each_block(work.fringe, block => {
    (west, north) = handover.exchange(block, [0; lanes], [0; lanes], 0)
    @settle_fringe(block, block_of(k => west[k] + north[k]), edit survey)
  })
}

// A Side for each lane.
data Banks { depth: [Held; lanes], ground: [Height; lanes], crest: [Height; lanes] }

inline fn Terrain.beyond(self, edge: Edge, start: Int, half: Half) -> Banks {
  at = start + half * lanes
  Banks { depth: load(edge, half * lanes), ground: load(@ground, at), crest: load(@crest, at) }
}

inline fn Banks.side(self, k: Lane) -> Side {
  Side { depth: @depth[k], ground: @ground[k], crest: @crest[k] }
}

inline fn Banks.cross(self, to: Banks, step: Step, edit currents: Currents) -> [Move; lanes] {
  var moved: [Move; lanes] = [0; lanes], current = currents
  for k in 0..lanes {
    crossing = flow.cross(@side(k), to.side(k), current[k], step)
    (moved[k], current[k]) = (crossing.moved, crossing.current)
  }

  currents = current
  moved
}

inline fn Handover.enter_from_north<T: Plain>(edit self, half: Half, moved: [T; lanes]) {
  spread_row(moved, (n, block) => { @from_north[(half * 4 + n) * (span + 1)] = block })
}

inline fn Handover.enter_from_west<T: Plain>(edit self, half: Half, moved: [T; lanes]) {
  spread_column(moved, (n, block) => { @from_west[half * 4 + n] = block })
}

// Hands on a block's moves, and returns what enters each of its cells from the west and the north.
inline fn Handover.exchange<T: Plain>(
  edit self,
  block: BlockId,
  east: [T; lanes],
  south: [T; lanes],
  zero: T,
) -> ([T; lanes], [T; lanes]) {
  at = padded(block)
  entering = (west_of(east, @from_west[at]), north_of(south, @from_north[at]))
  (@from_west[at], @from_north[at]) = ([zero; lanes], [zero; lanes])
  (@from_west[at + span + 1], @from_north[at + 1]) = (east, south)
  entering
}

inline fn Cells.settle(edit self, block: BlockId, gain: [i32; lanes], edit survey: Survey) {
  before = load(@depth, padded(block) * lanes)
  depth = held(block_of(k => before[k] + gain[k]))
  put(edit @depth, padded(block) * lanes, depth)
  @records[block].peak = higher(@records[block].peak, depth)
  survey.deepest = higher(survey.deepest, depth)
}

inline fn Cells.settle_fringe(edit self, block: BlockId, gain: [i32; lanes], edit survey: Survey) {
  if masks.bitmask_x16(k => gain[k] != 0) == 0 { return }
  @settle(block, gain, edit survey)
  survey.wetted |= u64(1) << block
}
