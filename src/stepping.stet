// One step of a patch.
//
// It goes through the blocks in order, and skips those where no water can move. Each works out its
// faces to the east and south, and hands what crosses them to the blocks on those sides. It already
// has what crosses its other faces, and no later block reads it, so its depths change in place.
part of patch

// What each padded block has been handed, as its neighbor's moves. A block clears what it takes, so
// one of these serves patch after patch.
type Handover { from_west: Handed = none_handed, from_north: Handed = none_handed }
type Handed = [Moves; padded_blocks]
type Moves = [Move; lanes]
const no_moves: Moves = [0; lanes]
const none_handed: Handed = [no_moves; padded_blocks]

// What's waiting for a cell in its block's first column.
spec fn handed_east(from_west: Handed, x: Offset, y: Offset) -> Move {
  from_west[padded(block_at(x, y))][lane_at(block_side - 1, y)]
}

spec fn handed_south(from_north: Handed, x: Offset, y: Offset) -> Move {
  from_north[padded(block_at(x, y))][lane_at(x, block_side - 1)]
}

// Those of the blocks that are between their first stage and their last, which take turns.
type AllLimits = [(Limits, Limits); 3]
type Turn = Int where 0 <= it < 3

inline fn after(turn: Turn) -> Turn {
  if turn < 2 { turn + 1 } else { 0 }
}

pub type Scratch { handover: Handover, limits: AllLimits = [(no_limits, no_limits); 3] }
  claim is_clear(@handover)

pub fn Scratch.new() -> Scratch { Scratch { handover: Handover {} } }

// What a step finds: the greatest depth in each lane, and the blocks that may have got wet.
type Survey { deepest: [Held; lanes] = [0; lanes], wetted: BlockSet = 0 }

// Call this before a step, if there may be water that's too deep for the quick rule.
pub simd fn Patch.allow_for_depth(edit self, ground: PackedGrid, halo: Halo) {
  if @terrain is not none { return }
  around =
    max(max(highest(halo.north), highest(halo.south)), max(highest(halo.west), highest(halo.east)))
  if max(highest(@cells.depth), around) >= flow.quick_depth { @need_terrain(ground) }
}

// Moves water for one step, and returns the greatest depth after it. Meanwhile it fetches the
// `upcoming` patch, since a wet city doesn't fit in the cores' own caches.
pub simd fn Patch.step(
  edit self,
  step: Step,
  halo: Halo,
  edit scratch: Scratch,
  upcoming: Patch,
) -> Depth {
  spec scene = (old self).scene(halo.edges(), step)

  // Neither the stages nor the skipping of dry blocks alters a depth, a peak or a current.
  claim @follows(scene) and scene.has_greatest(result)

  simd512.enable()
  if not @has_currents and @wet == 0 and halo.is_dry() {
    proof rest_is_a_step(self, halo.edges(), step)
    return 0
  }

  edit cells = @cells.value
  cells.set_halo(halo)
  prove scene.is_loaded(cells.depth)
  prove scene.is_dry_outside(@wet)
  work = cells.work(@wet, halo, @terrain is none, upcoming.wet, proof_only(scene))
  cells.calm(@stirred & ~work.busy)
  spec sweep = Sweep { scene, work }
  proof is_ready(sweep, cells, @stirred)
  var survey = Survey {}
  if @terrain is some(terrain) {
    cells.step_by_plain_rule(
      terrain.value,
      step,
      halo,
      work,
      edit scratch.handover,
      edit survey,
      proof_only(sweep),
    )
  } else {
    cells.step_by_quick_rule(
      upcoming.cells.value,
      step,
      halo,
      work,
      edit scratch.handover,
      edit scratch.limits,
      edit survey,
      proof_only(sweep),
    )
  }

  proof is_finished(sweep.at(blocks, blocks), cells, scratch.handover, survey, @wet)
  (@stirred, @has_currents) = (work.busy, (work.busy | work.damp) != 0)
  @wet |= survey.wetted
  highest(survey.deepest)
}

// Chooses the blocks that a step has to visit.
inline fn Cells.work(
  self,
  wet: BlockSet,
  halo: Halo,
  is_quick: Bool,
  wanted: BlockSet,
  scene: ProofOnly<Scene>,
) -> Work {
  proved require scene.is_loaded(@depth), scene.is_dry_outside(wet), scene.halo == halo.edges()
  proved require is_quick == (scene.terrain is none), identical(@relief, scene.cells.relief)
  claim result.is_enough(scene) and result.has_damp(scene)

  // A dry block has work to do if water may come in over a face that belongs to it.
  shore = ~wet & west_or_north_of(wet, is_wet(halo.east), is_wet(halo.south))
  busy = at_least_three(wet | if is_quick { @overtopped(shore, scene) } else { shore })

  // The other dry blocks may still be handed some.
  entered = border_if(:west, is_wet(halo.west)) | border_if(:north, is_wet(halo.north))
  work = Work {
    busy,
    fringe: ~busy & (east_or_south_of(busy) | entered),
    damp: wet | entered,
    wanted,
  }

  proof shore_is_enough(scene, wet, is_wet(halo.east), is_wet(halo.south))
  prove every block in 0..blocks {
    has_bit(busy, block) or (not has_bit(wet, block) and scene.has_no_crossings(block))
  }

  proof fringe_is_enough(scene, wet, work, is_wet(halo.west), is_wet(halo.north))
  work
}

// It takes three blocks to fill the quick rule's stages, and there's no harm in dry ones.
inline fn at_least_three(set: BlockSet) -> BlockSet {
  claim every block in 0..blocks {
    if has_bit(set, block) { has_bit(result, block) }
  }

  if 0 < set.count_ones() < 3 { set | 0b111 } else { set }
}

inline fn Cells.calm(edit self, among: BlockSet) {
  claim every block in 0..blocks {
    identical(
      @records[block],
      if has_bit(among, block) {
        Record { peak: (old @records)[block].peak }
      } else {
        (old @records)[block]
      },
    )
  }

  var left = among
  while left != 0 {
    invariant every done in 0..blocks { has_bit(among, done) or not has_bit(left, done) }
    invariant every done in 0..blocks {
      identical(
        @records[done],
        if has_bit(among, done) and not has_bit(left, done) {
          Record { peak: (old @records)[done].peak }
        } else {
          (old @records)[done]
        },
      )
    }

    block = take_first(edit left)
    (@records[block].eastward, @records[block].southward) = (still, still)
  }
}

// Estimates the time of a step, in blocks.
pub fn Patch.work(self) -> Size {
  busy = (@wet | @stirred).count_ones()
  6 + if @terrain is none { busy } else { 2 * busy }
}

// `busy` blocks work out their faces, and the `fringe` only takes what it's handed. A block is
// `damp` if it or the halo to its north or west may have water. `wanted` is the upcoming patch's
// wet blocks.
data Work { busy: BlockSet, fringe: BlockSet, damp: BlockSet, wanted: BlockSet }

pub inline fn is_wet(edge: Edge) -> Bool {
  claim result or every at in 0..side { edge[at] == 0 }

  masks.bitmask_x16(k => (edge[k] | edge[k + lanes]) != 0) != 0
}

// Only the row or column that borders the patch is read, so it doesn't matter that the rest repeat
// it.
inline fn Cells.set_halo(edit self, halo: Halo) {
  claim every x in 0..side, y in 0..side { @depth[index(x, y)] == (old @depth)[index(x, y)] }
  claim every x in 0..side { @depth[index(x, side)] == halo.south[x] }
  claim every y in 0..side { @depth[index(side, y)] == halo.east[y] }

  for half in 0..2 {
    spread_row(load(halo.south, half * lanes), (n, block) => {
      put(edit @depth, (half * 4 + n) * column_size + span * lanes, block)
    })

    spread_column(load(halo.east, half * lanes), (n, block) => {
      put(edit @depth, span * column_size + (half * 4 + n) * lanes, block)
    })
  }
}

type Quarter = Int where 0 <= it < 4

// Cuts half a row into four, and passes on each piece as all the rows of a block.
inline fn spread_row<T: Plain>(row: [T; lanes], use: fn(Quarter, [T; lanes])) {
  use(0, block_of(k => row[k % block_side]))
  use(1, block_of(k => row[4 + k % block_side]))
  use(2, block_of(k => row[8 + k % block_side]))
  use(3, block_of(k => row[12 + k % block_side]))
}

inline fn spread_column<T: Plain>(column: [T; lanes], use: fn(Quarter, [T; lanes])) {
  use(0, block_of(k => column[k / block_side]))
  use(1, block_of(k => column[4 + k / block_side]))
  use(2, block_of(k => column[8 + k / block_side]))
  use(3, block_of(k => column[12 + k / block_side]))
}

// Returns a block's cells, and their neighbors to the east and to the south.
inline fn around<T: Plain, n>(
  cells: [T; n],
  block: BlockId,
) -> ([T; lanes], [T; lanes], [T; lanes]) {
  require n >= padded_size
  claim every x in 0..side, y in 0..side {
    if is_in(block, x, y) {
      identical(result.0[lane_at(x, y)], cells[index(x, y)])
        and identical(result.1[lane_at(x, y)], cells[index(x + 1, y)])
        and identical(result.2[lane_at(x, y)], cells[index(x, y + 1)])
    }
  }

  at = padded(block) * lanes
  own = load(cells, at)
  (own, east_of(own, load(cells, at + column_size)), load(cells, at + block_side))
}

inline fn Cells.sides(self, block: BlockId) -> (Sides, Sides, Sides) {
  (depth, relief) = (around(@depth, block), around(@relief, block))
  (
    Sides { depth: depth.0, relief: relief.0 },
    Sides { depth: depth.1, relief: relief.1 },
    Sides { depth: depth.2, relief: relief.2 },
  )
}

// Returns those of the blocks that have water over the sill of some face.
inline fn Cells.overtopped(self, among: BlockSet, scene: ProofOnly<Scene>) -> BlockSet {
  proved require scene.is_loaded(@depth),
    scene.terrain is none,
    identical(@relief, scene.cells.relief)
  claim every block in 0..blocks {
    if has_bit(among, block) and not has_bit(result, block) { scene.has_no_crossings(block) }
  }

  var found: BlockSet = 0, left = among
  while left != 0 {
    invariant every done in 0..blocks {
      if has_bit(among, done) and not has_bit(left, done) and not has_bit(found, done) {
        scene.has_no_crossings(done)
      }
    }

    block = take_first(edit left)
    add_if(edit found, block, @is_overtopped(block, scene))
  }

  found
}

inline fn Cells.is_overtopped(self, block: BlockId, scene: ProofOnly<Scene>) -> Bool {
  proved require scene.is_loaded(@depth),
    scene.terrain is none,
    identical(@relief, scene.cells.relief)
  claim result or scene.has_no_crossings(block)

  (own, east, south) = @sides(block)
  is_over =
    is_any(block_of(k => flow.depth_over_sill(own, east, k) | flow.depth_over_sill(own, south, k)))
  prove is_over or every k in 0..lanes {
    flow.depth_over_sill(own, east, k) == 0 and flow.depth_over_sill(own, south, k) == 0
  }

  prove every x in 0..side, y in 0..side {
    if is_in(block, x, y) and not is_over {
      identical(scene.east(x, y), no_crossing) and identical(scene.south(x, y), no_crossing)
    }
  } by {
    flow.quick_face_is_dry(
      own.at(lane_at(x, y)),
      east.at(lane_at(x, y)),
      scene.cells.eastward(x, y),
      scene.step,
    )
    flow.quick_face_is_dry(
      own.at(lane_at(x, y)),
      south.at(lane_at(x, y)),
      scene.cells.southward(x, y),
      scene.step,
    )
  }

  is_over
}

inline fn Cells.step_by_quick_rule(
  edit self,
  upcoming: Cells,
  step: Step,
  halo: Halo,
  work: Work,
  edit handover: Handover,
  edit limits: AllLimits,
  edit survey: Survey,
  sweep: ProofOnly<Sweep>,
) {
  proved require sweep.starts_with(self, halo, step, work), sweep.scene.terrain is none
  proved require is_clear(handover), survey.deepest == [0; lanes]
  claim sweep.at(blocks, blocks).holds(self, handover, survey)

  @enter_quickly_from_north(step, halo, work, edit handover, sweep)
  @enter_quickly_from_west(step, halo, work, edit handover, sweep)

  // A block with water at its sill is soon wet, so it isn't worth a test in the loop.
  survey.wetted = work.busy
  proof begins(sweep, survey)
  if work.busy != 0 {
    @cross_in_stages(upcoming, step, work, edit handover, edit limits, edit survey, sweep)
  } else {
    proof runs_out(sweep, blocks, 0, self, handover, survey)
  }

  @settle_fringe(work.fringe, edit handover, edit survey, proof_only(sweep.at(blocks, 0)))
}

inline fn Cells.enter_quickly_from_north(
  edit self,
  step: Step,
  halo: Halo,
  work: Work,
  edit handover: Handover,
  sweep: ProofOnly<Sweep>,
) {
  proved require sweep.is_fresh(self, halo, step, work), sweep.scene.terrain is none
  proved require identical(@from_north, sweep.scene.cells.from_north),
    is_clear_south(handover.from_north)
  claim sweep.has_handed_south(handover.from_north) and sweep.scene.has_north_currents(@from_north)

  proof is_untouched(sweep, @depth)
  if work.damp & Direction.north.border == 0 {
    @from_north = [still; 2]
    return
  }

  moved = cross_border(
    (@beyond(halo.north, north_halo, 0), @beyond(halo.north, north_halo, 1)),
    (@first_row(0), @first_row(1)),
    step,
    edit @from_north,
  )
  prove every x in 0..side {
    has_crossing(
      [moved.0, moved.1][x / lanes],
      @from_north[x / lanes],
      x % lanes,
      sweep.scene.south(x, -1),
    )
  }

  handover.enter_from_north(0, moved.0)
  handover.enter_from_north(1, moved.1)
}

inline fn Cells.enter_quickly_from_west(
  edit self,
  step: Step,
  halo: Halo,
  work: Work,
  edit handover: Handover,
  sweep: ProofOnly<Sweep>,
) {
  proved require sweep.is_fresh(self, halo, step, work), sweep.scene.terrain is none
  proved require identical(@from_west, sweep.scene.cells.from_west),
    is_clear_east(handover.from_west)
  claim sweep.has_handed_east(handover.from_west) and sweep.scene.has_west_currents(@from_west)

  proof is_untouched(sweep, @depth)
  if work.damp & Direction.west.border == 0 {
    @from_west = [still; 2]
    return
  }

  moved = cross_border(
    (@beyond(halo.west, west_halo, 0), @beyond(halo.west, west_halo, 1)),
    (@first_column(0), @first_column(1)),
    step,
    edit @from_west,
  )
  prove every y in 0..side {
    has_crossing(
      [moved.0, moved.1][y / lanes],
      @from_west[y / lanes],
      y % lanes,
      sweep.scene.east(-1, y),
    )
  }

  handover.enter_from_west(0, moved.0)
  handover.enter_from_west(1, moved.1)
}

inline fn Cells.beyond(self, edge: Edge, start: Int, half: Half) -> Sides {
  Sides { depth: load(edge, half * lanes), relief: load(@relief, start + half * lanes) }
}

inline fn Cells.first_row(self, half: Half) -> Sides {
  Sides { depth: half_row(@depth, half, 0), relief: half_row(@relief, half, 0) }
}

inline fn Cells.first_column(self, half: Half) -> Sides {
  Sides { depth: half_column(@depth, half, 0), relief: half_column(@relief, half, 0) }
}

inline fn cross_border(
  outside: (Sides, Sides),
  inside: (Sides, Sides),
  step: Step,
  edit currents: [Currents; 2],
) -> (Moves, Moves) {
  claim every k in 0..lanes {
    has_crossing(
      result.0,
      currents[0],
      k,
      flow.quick_cross(outside.0.at(k), inside.0.at(k), (old currents)[0][k], step),
    )
  }

  claim every k in 0..lanes {
    has_crossing(
      result.1,
      currents[1],
      k,
      flow.quick_cross(outside.1.at(k), inside.1.at(k), (old currents)[1][k], step),
    )
  }

  var limits = (no_limits, no_limits)
  driven = (
    flow.drive(outside.0, inside.0, currents[0], step, edit limits.0),
    flow.drive(outside.1, inside.1, currents[1], step, edit limits.1),
  )
  slowed = slow(resist(driven, step))
  (slowed.0.pass(limits.0, step, edit currents[0]), slowed.1.pass(limits.1, step, edit currents[1]))
}

// Four blocks are under way at once, each at a different stage.
inline fn Cells.cross_in_stages(
  edit self,
  upcoming: Cells,
  step: Step,
  work: Work,
  edit handover: Handover,
  edit limits: AllLimits,
  edit survey: Survey,
  sweep: ProofOnly<Sweep>,
) {
  spec scene = sweep.scene
  proved require sweep.crossed == 0,
    sweep.fringed == 0,
    sweep.work == work,
    identical(scene.step, step)
  proved require sweep.holds(self, handover, survey),
    scene.terrain is none,
    survey.wetted == work.busy
  claim sweep.at(blocks, 0).holds(self, handover, survey)

  var left = work.busy, wanted = work.wanted
  var first = take_first(edit left), second = take_first(edit left), third = take_first(edit left)
  one = @drive(first, step, edit limits[0], sweep)
  two = @drive(second, step, edit limits[1], sweep)
  leading = resist(one, step)
  var driven = @drive(third, step, edit limits[2], sweep)
  var resisted = resist(two, step), slowed = slow(leading), turn: Turn = 0
  spec var crossed = 0
  while left != 0 {
    invariant sweep.at(crossed, 0).holds(self, handover, survey), survey.wetted == work.busy
    invariant is_next(first, work.busy, crossed), scene.is_slowed(first, limits[turn], slowed)
    invariant is_next(second, work.busy, first + 1),
      scene.is_resisted(second, limits[after(turn)], resisted)
    invariant is_next(third, work.busy, second + 1),
      scene.is_driven(third, limits[after(after(turn))], driven)
    invariant is_rest(left, work.busy, third + 1)

    @finish(
      first,
      slowed,
      limits[turn],
      step,
      edit handover,
      edit survey,
      proof_only(sweep.at(crossed, 0)),
    )
    spec crossed = first + 1
    slowed = slow(resisted)
    resisted = resist(driven, step)
    (first, second, third) = (second, third, take_first(edit left))
    driven = @drive(third, step, edit limits[turn], proof_only(sweep.at(crossed, 0)))
    turn = after(turn)
    upcoming.prefetch_first(edit wanted)
  }

  for _ in 0..3 { upcoming.prefetch_first(edit wanted) }
  (next, last) = (slow(resisted), resist(driven, step))
  @finish(
    first,
    slowed,
    limits[turn],
    step,
    edit handover,
    edit survey,
    proof_only(sweep.at(crossed, 0)),
  )
  slowed = slow(last)
  @finish(
    second,
    next,
    limits[after(turn)],
    step,
    edit handover,
    edit survey,
    proof_only(sweep.at(first + 1, 0)),
  )
  @finish(
    third,
    slowed,
    limits[after(after(turn))],
    step,
    edit handover,
    edit survey,
    proof_only(sweep.at(second + 1, 0)),
  )
  proof runs_out(sweep.at(third + 1, 0), blocks, 0, self, handover, survey)
}

// If there are none left, it's cheaper to fetch block 0 again than to test for that.
inline fn Cells.prefetch_first(self, edit wanted: BlockSet) {
  block = masks.first_set_bit(wanted) % blocks
  wanted = masks.clear_first_set_bit(wanted)
  @depth.prefetch(padded(block) * lanes)
  @relief.prefetch(padded(block) * lanes)
  @records[block].eastward.prefetch(0)
  @records[block].southward.prefetch(0)
  @records[block].peak.prefetch(0)
}

inline fn Cells.drive(
  self,
  block: BlockId,
  step: Step,
  edit limits: (Limits, Limits),
  sweep: ProofOnly<Sweep>,
) -> (Driven, Driven) {
  proved require sweep.awaits(block), sweep.has_depths(@depth), sweep.has_currents(@records)
  proved require sweep.scene.terrain is none,
    identical(sweep.scene.step, step),
    identical(@relief, sweep.scene.cells.relief)
  claim sweep.scene.is_driven(block, limits, result)

  proof is_still_to_come(sweep, block, self)
  (own, east, south) = @sides(block)
  prove every x in 0..side, y in 0..side {
    k = lane_at(x, y)
    if is_in(block, x, y) {
      identical(
        sweep.scene.east(x, y),
        flow.quick_cross(own.at(k), east.at(k), @records[block].eastward[k], step),
      )
        and identical(
          sweep.scene.south(x, y),
          flow.quick_cross(own.at(k), south.at(k), @records[block].southward[k], step),
        )
    }
  }

  (
    flow.drive(own, east, @records[block].eastward, step, edit limits.0),
    flow.drive(own, south, @records[block].southward, step, edit limits.1),
  )
}

inline fn resist(faces: (Driven, Driven), step: Step) -> (Resisted, Resisted) {
  claim is_resisted_form(result, faces, step)

  (faces.0.resist(step), faces.1.resist(step))
}

inline fn slow(faces: (Resisted, Resisted)) -> (Slowed, Slowed) {
  claim is_slowed_form(result, faces)

  (faces.0.slow(), faces.1.slow())
}

inline fn Cells.finish(
  edit self,
  block: BlockId,
  faces: (Slowed, Slowed),
  limits: (Limits, Limits),
  step: Step,
  edit handover: Handover,
  edit survey: Survey,
  sweep: ProofOnly<Sweep>,
) {
  proved require sweep.holds(self, handover, survey), sweep.comes_to(block), sweep.awaits(block)
  proved require sweep.scene.is_slowed(block, limits, faces),
    identical(sweep.scene.step, step),
    has_bit(survey.wetted, block)
  claim sweep.past(block).holds(self, handover, survey) and survey.wetted == old survey.wetted

  east = faces.0.pass(limits.0, step, edit @records[block].eastward)
  south = faces.1.pass(limits.1, step, edit @records[block].southward)
  proof crosses(sweep, block, old @records, @records, east, south)
  @settle(block, handover.gain(block, east, south, sweep), edit survey.deepest, sweep)
  proof stays_wetted(sweep, block, survey.wetted, survey.wetted)
}

// This is for a patch with a gate, a cliff or deep water.
simd fn Cells.step_by_plain_rule(
  edit self,
  terrain: Terrain,
  step: Step,
  halo: Halo,
  work: Work,
  edit handover: Handover,
  edit survey: Survey,
  sweep: ProofOnly<Sweep>,
) {
  proved require sweep.starts_with(self, halo, step, work), sweep.scene.is_on(terrain)
  proved require is_clear(handover), survey.deepest == [0; lanes]
  claim sweep.at(blocks, blocks).holds(self, handover, survey)

  simd512.enable()
  @enter_plainly_from_north(terrain, step, halo, edit handover, sweep)
  @enter_plainly_from_west(terrain, step, halo, edit handover, sweep)
  proof begins(sweep, survey)
  var left = work.busy
  spec var crossed = 0
  while left != 0 {
    invariant sweep.at(crossed, 0).holds(self, handover, survey), is_rest(left, work.busy, crossed)

    block = take_first(edit left)
    @cross_plainly(
      block,
      terrain,
      step,
      edit handover,
      edit survey,
      proof_only(sweep.at(crossed, 0)),
    )
    spec crossed = block + 1
  }

  proof runs_out(sweep.at(crossed, 0), blocks, 0, self, handover, survey)
  @settle_fringe(work.fringe, edit handover, edit survey, proof_only(sweep.at(blocks, 0)))
}

inline fn Cells.enter_plainly_from_north(
  edit self,
  terrain: Terrain,
  step: Step,
  halo: Halo,
  edit handover: Handover,
  sweep: ProofOnly<Sweep>,
) {
  proved require sweep.is_fresh(self, halo, step, sweep.work), sweep.scene.is_on(terrain)
  proved require identical(@from_north, sweep.scene.cells.from_north),
    is_clear_south(handover.from_north)
  claim sweep.has_handed_south(handover.from_north) and sweep.scene.has_north_currents(@from_north)

  proof is_untouched(sweep, @depth)
  moved = (
    terrain.beyond(halo.north, north_halo, 0)
      .cross(terrain.first_row(@depth, 0), step, edit @from_north[0]),
    terrain.beyond(halo.north, north_halo, 1)
      .cross(terrain.first_row(@depth, 1), step, edit @from_north[1]),
  )
  prove every x in 0..side {
    has_crossing(
      [moved.0, moved.1][x / lanes],
      @from_north[x / lanes],
      x % lanes,
      sweep.scene.south(x, -1),
    )
  }

  handover.enter_from_north(0, moved.0)
  handover.enter_from_north(1, moved.1)
}

inline fn Cells.enter_plainly_from_west(
  edit self,
  terrain: Terrain,
  step: Step,
  halo: Halo,
  edit handover: Handover,
  sweep: ProofOnly<Sweep>,
) {
  proved require sweep.is_fresh(self, halo, step, sweep.work), sweep.scene.is_on(terrain)
  proved require identical(@from_west, sweep.scene.cells.from_west),
    is_clear_east(handover.from_west)
  claim sweep.has_handed_east(handover.from_west) and sweep.scene.has_west_currents(@from_west)

  proof is_untouched(sweep, @depth)
  moved = (
    terrain.beyond(halo.west, west_halo, 0)
      .cross(terrain.first_column(@depth, 0), step, edit @from_west[0]),
    terrain.beyond(halo.west, west_halo, 1)
      .cross(terrain.first_column(@depth, 1), step, edit @from_west[1]),
  )
  prove every y in 0..side {
    has_crossing(
      [moved.0, moved.1][y / lanes],
      @from_west[y / lanes],
      y % lanes,
      sweep.scene.east(-1, y),
    )
  }

  handover.enter_from_west(0, moved.0)
  handover.enter_from_west(1, moved.1)
}

inline fn Cells.cross_plainly(
  edit self,
  block: BlockId,
  terrain: Terrain,
  step: Step,
  edit handover: Handover,
  edit survey: Survey,
  sweep: ProofOnly<Sweep>,
) {
  proved require sweep.holds(self, handover, survey), sweep.comes_to(block), sweep.awaits(block)
  proved require sweep.scene.is_on(terrain), identical(sweep.scene.step, step)
  claim sweep.past(block).holds(self, handover, survey)

  (east, south) = @plain_moves(block, terrain, step, sweep)
  gain = handover.gain(block, east, south, sweep)
  @settle(block, gain, edit survey.deepest, sweep)
  add_if(edit survey.wetted, block, is_any(gain))
  proof stays_wetted(sweep, block, old survey.wetted, survey.wetted)
}

inline fn Cells.plain_moves(
  edit self,
  block: BlockId,
  terrain: Terrain,
  step: Step,
  sweep: ProofOnly<Sweep>,
) -> (Moves, Moves) {
  proved require sweep.comes_to(block), sweep.awaits(block)
  proved require sweep.has_depths(@depth), sweep.has_currents(@records), sweep.has_peaks(@records)
  proved require sweep.scene.is_on(terrain), identical(sweep.scene.step, step)
  claim sweep.past(block).has_currents(@records) and sweep.has_peaks(@records)
  claim sweep.scene.has_moves(block, result.0, result.1)

  proof is_still_to_come(sweep, block, self)
  (depth, ground, crest) =
    (around(@depth, block), around(terrain.ground, block), around(terrain.crest, block))
  own = Banks { depth: depth.0, ground: ground.0, crest: crest.0 }
  to_east = Banks { depth: depth.1, ground: ground.1, crest: crest.1 }
  to_south = Banks { depth: depth.2, ground: ground.2, crest: crest.2 }
  prove every x in 0..side, y in 0..side {
    k = lane_at(x, y)
    if is_in(block, x, y) {
      identical(
        sweep.scene.east(x, y),
        flow.cross(own.side(k), to_east.side(k), @records[block].eastward[k], step),
      )
        and identical(
          sweep.scene.south(x, y),
          flow.cross(own.side(k), to_south.side(k), @records[block].southward[k], step),
        )
    }
  }

  east = own.cross(to_east, step, edit @records[block].eastward)
  south = own.cross(to_south, step, edit @records[block].southward)
  proof crosses(sweep, block, old @records, @records, east, south)
  (east, south)
}

// A Side for each lane.
data Banks { depth: [Held; lanes], ground: [Height; lanes], crest: [Height; lanes] }

inline fn Terrain.beyond(self, edge: Edge, start: Int, half: Half) -> Banks {
  at = start + half * lanes
  Banks { depth: load(edge, half * lanes), ground: load(@ground, at), crest: load(@crest, at) }
}

inline fn Terrain.first_row(self, depth: [Held; padded_size], half: Half) -> Banks {
  Banks {
    depth: half_row(depth, half, 0),
    ground: half_row(@ground, half, 0),
    crest: half_row(@crest, half, 0),
  }
}

inline fn Terrain.first_column(self, depth: [Held; padded_size], half: Half) -> Banks {
  Banks {
    depth: half_column(depth, half, 0),
    ground: half_column(@ground, half, 0),
    crest: half_column(@crest, half, 0),
  }
}

inline fn Banks.side(self, k: Lane) -> Side {
  Side { depth: @depth[k], ground: @ground[k], crest: @crest[k] }
}

inline fn Banks.cross(self, to: Banks, step: Step, edit currents: Currents) -> Moves {
  claim every k in 0..lanes {
    has_crossing(result, currents, k, flow.cross(@side(k), to.side(k), (old currents)[k], step))
  }

  var moved = no_moves, current = currents
  for k in 0..lanes {
    crossing = flow.cross(@side(k), to.side(k), current[k], step)
    (moved[k], current[k]) = (crossing.moved, crossing.current)
  }

  currents = current
  moved
}

inline fn Handover.enter_from_north(edit self, half: Half, moved: Moves) {
  claim every x in 0..side, y in 0..side {
    handed_south(@from_north, x, y)
      == if y < block_side and x / lanes == half {
        moved[x % lanes]
      } else {
        handed_south(old @from_north, x, y)
      }
  }

  spread_row(moved, (n, block) => { @from_north[(half * 4 + n) * (span + 1)] = block })
}

inline fn Handover.enter_from_west(edit self, half: Half, moved: Moves) {
  claim every x in 0..side, y in 0..side {
    handed_east(@from_west, x, y)
      == if x < block_side and y / lanes == half {
        moved[y % lanes]
      } else {
        handed_east(old @from_west, x, y)
      }
  }

  spread_column(moved, (n, block) => { @from_west[half * 4 + n] = block })
}

// Hands on a block's moves, and returns what enters each of its cells from the west and the north.
inline fn Handover.exchange(
  edit self,
  block: BlockId,
  east: Moves,
  south: Moves,
) -> (Moves, Moves) {
  claim every x in 0..side, y in 0..side {
    if is_in(block, x, y) {
      result.0[lane_at(x, y)]
        == if x % block_side == 0 {
          handed_east(old @from_west, x, y)
        } else {
          east[lane_at(x - 1, y)]
        }
    }
  }

  claim every x in 0..side, y in 0..side {
    if x % block_side == 0 {
      handed_east(@from_west, x, y)
        == if is_in(block, x, y) {
          0
        } else if is_in(block, x - 1, y) {
          east[lane_at(x - 1, y)]
        } else {
          handed_east(old @from_west, x, y)
        }
    }
  }

  claim every x in 0..side, y in 0..side {
    if is_in(block, x, y) {
      result.1[lane_at(x, y)]
        == if y % block_side == 0 {
          handed_south(old @from_north, x, y)
        } else {
          south[lane_at(x, y - 1)]
        }
    }
  }

  claim every x in 0..side, y in 0..side {
    if y % block_side == 0 {
      handed_south(@from_north, x, y)
        == if is_in(block, x, y) {
          0
        } else if is_in(block, x, y - 1) {
          south[lane_at(x, y - 1)]
        } else {
          handed_south(old @from_north, x, y)
        }
    }
  }

  at = padded(block)
  entering = (west_of(east, @from_west[at]), north_of(south, @from_north[at]))
  (@from_west[at], @from_north[at]) = (no_moves, no_moves)
  (@from_west[at + span + 1], @from_north[at + 1]) = (east, south)
  entering
}

// Does that, and returns what each of the block's cells gains.
inline fn Handover.gain(
  edit self,
  block: BlockId,
  east: Moves,
  south: Moves,
  sweep: ProofOnly<Sweep>,
) -> [i32; lanes] {
  proved require sweep.comes_to(block),
    sweep.work.is_enough(sweep.scene),
    sweep.scene.has_moves(block, east, south)
  proved require sweep.has_handed_east(@from_west), sweep.has_handed_south(@from_north)
  claim sweep.past(block).has_handed_east(@from_west)
  claim sweep.past(block).has_handed_south(@from_north)
  claim sweep.scene.has_gain(block, result)

  proof takes_turn(sweep, block)
  proof hands_on_in_time(sweep, block)
  (west, north) = @exchange(block, east, south)
  prove every x in 0..side, y in 0..side {
    if is_in(block, x, y) { west[lane_at(x, y)] == sweep.scene.east(x - 1, y).moved }
  }

  prove every x in 0..side, y in 0..side {
    if is_in(block, x, y) { north[lane_at(x, y)] == sweep.scene.south(x, y - 1).moved }
  }

  block_of(k => west[k] - east[k] + north[k] - south[k])
}

inline fn Cells.settle(
  edit self,
  block: BlockId,
  gain: [i32; lanes],
  edit deepest: [Held; lanes],
  sweep: ProofOnly<Sweep>,
) {
  spec next = sweep.past(block)
  proved require sweep.comes_to(block),
    sweep.scene.has_gain(block, gain),
    next.has_currents(@records)
  proved require sweep.has_depths(@depth), sweep.has_peaks(@records), sweep.has_deepest(deepest)
  claim next.has_depths(@depth)
  claim next.has_peaks(@records)
  claim next.has_currents(@records)
  claim next.has_deepest(deepest)

  proof takes_turn(sweep, block)
  prove every k in 0..lanes {
    sum = @depth[padded(block) * lanes + k] + gain[k]
    sum >= 0 and sweep.scene.reaches(sum)
  } by {
    lane_has_cell(block, k)
    prove is_in(block, x_of(block, k), y_of(block, k))
    prove @depth[padded(block) * lanes + k] + gain[k]
      == sweep.scene.next_depth(x_of(block, k), y_of(block, k))
  }

  deepest = higher(deepest, @add_water(block, gain))
}

// Adds to a block's depths, raises its peaks to them, and returns them.
inline fn Cells.add_water(edit self, block: BlockId, gain: [i32; lanes]) -> [Held; lanes] {
  proved require every k in 0..lanes { @depth[padded(block) * lanes + k] + gain[k] >= 0 }
  claim every k in 0..lanes {
    result[k] == (old @depth)[padded(block) * lanes + k] + gain[k]
  }

  claim every x in 0..=side, y in 0..=side {
    if is_in(block, x, y) {
      @depth[index(x, y)] == (old @depth)[index(x, y)] + gain[lane_at(x, y)]
        and @depth[index(x, y)] == result[lane_at(x, y)]
    } else if x < side or y < side {
      @depth[index(x, y)] == (old @depth)[index(x, y)]
    }
  }

  claim every x in 0..side, y in 0..side {
    peak_in(@records, x, y) == max(
      peak_in(old @records, x, y),
      if is_in(block, x, y) { result[lane_at(x, y)] } else { 0 },
    )
  }

  claim have_same_currents(@records, old @records)

  depth = held(load(@depth, padded(block) * lanes), gain)
  put(edit @depth, padded(block) * lanes, depth)
  @records[block].peak = higher(@records[block].peak, depth)
  depth
}

inline fn is_any(amounts: [i32; lanes]) -> Bool {
  claim result or every k in 0..lanes { amounts[k] == 0 }

  masks.bitmask_x16(k => amounts[k] != 0) != 0
}

inline fn Cells.settle_fringe(
  edit self,
  fringe: BlockSet,
  edit handover: Handover,
  edit survey: Survey,
  sweep: ProofOnly<Sweep>,
) {
  proved require sweep.holds(self, handover, survey),
    sweep.crossed == blocks,
    sweep.fringed == 0,
    sweep.work.fringe == fringe
  claim sweep.at(blocks, blocks).holds(self, handover, survey)

  var left = fringe
  spec var fringed = 0
  while left != 0 {
    invariant sweep.at(blocks, fringed).holds(self, handover, survey),
      is_rest(left, fringe, fringed)

    block = take_first(edit left)
    @take_handed(block, edit handover, edit survey, proof_only(sweep.at(blocks, fringed)))
    spec fringed = block + 1
  }

  proof runs_out(sweep.at(blocks, fringed), blocks, blocks, self, handover, survey)
}

inline fn Cells.take_handed(
  edit self,
  block: BlockId,
  edit handover: Handover,
  edit survey: Survey,
  sweep: ProofOnly<Sweep>,
) {
  proved require sweep.holds(self, handover, survey),
    sweep.comes_to(block),
    not has_bit(sweep.work.busy, block)
  claim sweep.past(block).holds(self, handover, survey)

  proof has_no_moves(sweep, block, @records)
  gain = handover.gain(block, no_moves, no_moves, sweep)
  if is_any(gain) {
    @settle(block, gain, edit survey.deepest, sweep)
    add_if(edit survey.wetted, block, true)
  } else {
    proof stays_dry(sweep, block, self, survey.deepest)
  }

  proof stays_wetted(sweep, block, old survey.wetted, survey.wetted)
}
