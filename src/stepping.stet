// One step of a patch.
//
// It goes through the blocks in order, and skips those where no water can move. Each works out its
// faces to the east and south, and hands what crosses them to the blocks on those sides. It already
// has what crosses its other faces, and no later block reads it, so its depths change in place.
//
// A `sweep` or `scene` parameter is only for the proof, in proofs/sweep.stet, and isn't compiled.
part of patch

pub type Scratch { handover: Handover, limits: AllLimits = [(no_limits, no_limits); 3] }
  claim is_clear(@handover)

pub fn Scratch.new() -> Scratch { Scratch { handover: Handover {} } }

// What a step finds: the greatest depth in each lane, and the blocks that may have got wet.
type Survey { deepest: [Held; lanes] = [0; lanes], wetted: BlockSet = 0 }

// Call this before a step, if there may be water that's too deep for the quick rule.
pub simd fn Patch.allow_for_depth(edit self, ground: PackedGrid, halo: Halo) {
  claim if @terrain is none {
    (every depth in @cells.depth { depth < flow.quick_depth })
      and every toward in 0..4, at in 0..side { halo.edges()[toward][at] < flow.quick_depth }
  }

  if @terrain is not none { return }
  around =
    max(max(highest(halo.north), highest(halo.south)), max(highest(halo.west), highest(halo.east)))
  if max(highest(@cells.depth), around) >= flow.quick_depth { @need_terrain(ground) }
}

// Moves water for one step, and returns the greatest depth after it. Meanwhile it fetches the
// `upcoming` patch, since a wet city doesn't fit in the cores' own caches.
pub simd fn Patch.step(
  edit self,
  step: Step,
  halo: Halo,
  edit scratch: Scratch,
  upcoming: Patch,
) -> Depth {
  spec scene = (old self).scene(halo.edges(), step)

  // Neither the stages nor the skipping of dry blocks alters a depth, a peak or a current.
  claim @follows(scene) and scene.has_greatest(result)

  // No water is made or lost.
  claim @water() == old @water() - scene.all_outflow() by { step_balances(scene, @cells.value) }

  simd512.enable()
  if not @has_currents and @wet == 0 and halo.is_dry() {
    proof rest_is_a_step(self, halo.edges(), step)
    return 0
  }

  edit cells = @cells.value
  cells.set_halo(halo)
  work = cells.work(@wet, halo, @terrain is none, upcoming.wet, proof_only(scene))
  cells.calm(@stirred & ~work.busy)
  spec sweep = Sweep { scene, work }
  proof is_ready(sweep, cells, @stirred)
  var survey = Survey {}
  if @terrain is some(terrain) {
    cells.step_by_plain_rule(
      terrain.value,
      step,
      halo,
      work,
      edit scratch.handover,
      edit survey,
      proof_only(sweep),
    )
  } else {
    cells.step_by_quick_rule(
      upcoming.cells.value,
      step,
      halo,
      work,
      edit scratch.handover,
      edit scratch.limits,
      edit survey,
      proof_only(sweep),
    )
  }

  proof is_finished(sweep.at(blocks, blocks), cells, scratch.handover, survey, @wet)
  proof peaks_only_rise(scene, cells)
  (@stirred, @has_currents) = (work.busy, (work.busy | work.damp) != 0)
  @wet |= survey.wetted
  highest(survey.deepest)
}

// Chooses the blocks that a step has to visit.
inline fn Cells.work(
  self,
  wet: BlockSet,
  halo: Halo,
  is_quick: Bool,
  wanted: BlockSet,
  scene: ProofOnly<Scene>,
) -> Work {
  proved require scene.is_loaded(@depth), scene.is_dry_outside(wet), scene.halo == halo.edges()
  proved require is_quick == (scene.terrain is none), identical(@relief, scene.cells.relief)
  claim result.is_enough(scene) and result.has_damp(scene)

  // A dry block has work to do if water may come in over a face that belongs to it.
  shore = ~wet & west_or_north_of(wet, is_wet(halo.east), is_wet(halo.south))
  busy = at_least_three(wet | if is_quick { @overtopped(shore, scene) } else { shore })

  // The other dry blocks may still be handed some.
  entered = border_if(:west, is_wet(halo.west)) | border_if(:north, is_wet(halo.north))
  work = Work {
    busy,
    fringe: ~busy & (east_or_south_of(busy) | entered),
    damp: wet | entered,
    wanted,
  }

  proof shore_is_enough(scene, wet, is_wet(halo.east), is_wet(halo.south))
  prove every block in 0..blocks {
    has_bit(busy, block) or (not has_bit(wet, block) and scene.has_no_crossings(block))
  }

  proof fringe_is_enough(scene, wet, work, is_wet(halo.west), is_wet(halo.north))
  work
}

// It takes three blocks to fill the quick rule's stages, and there's no harm in dry ones.
inline fn at_least_three(set: BlockSet) -> BlockSet {
  claim every block in 0..blocks {
    if has_bit(set, block) { has_bit(result, block) }
  }

  if 0 < set.count_ones() < 3 { set | 0b111 } else { set }
}

inline fn Cells.calm(edit self, among: BlockSet) {
  claim every block in 0..blocks {
    identical(
      @records[block],
      if has_bit(among, block) {
        Record { peak: (old @records)[block].peak }
      } else {
        (old @records)[block]
      },
    )
  }

  var left = among
  while left != 0 {
    invariant every done in 0..blocks { has_bit(among, done) or not has_bit(left, done) }
    invariant every done in 0..blocks {
      identical(
        @records[done],
        if has_bit(among, done) and not has_bit(left, done) {
          Record { peak: (old @records)[done].peak }
        } else {
          (old @records)[done]
        },
      )
    }

    block = take_first(edit left)
    (@records[block].eastward, @records[block].southward) = (still, still)
  }
}

// Estimates the time of a step, in blocks.
pub fn Patch.work(self) -> Size {
  busy = (@wet | @stirred).count_ones()
  6 + if @terrain is none { busy } else { 2 * busy }
}

// `busy` blocks work out their faces, and the `fringe` only takes what it's handed. A block is
// `damp` if it or the halo to its north or west may have water. `wanted` is the upcoming patch's
// wet blocks.
data Work { busy: BlockSet, fringe: BlockSet, damp: BlockSet, wanted: BlockSet }

pub inline fn is_wet(edge: Edge) -> Bool {
  claim result or every at in 0..side { edge[at] == 0 }

  masks.bitmask_x16(k => (edge[k] | edge[k + lanes]) != 0) != 0
}

// Only the row or column that borders the patch is read, so it doesn't matter that the rest repeat
// it.
inline fn Cells.set_halo(edit self, halo: Halo) {
  claim every x in 0..side, y in 0..side { @depth[index(x, y)] == (old @depth)[index(x, y)] }
  claim every x in 0..side { @depth[index(x, side)] == halo.south[x] }
  claim every y in 0..side { @depth[index(side, y)] == halo.east[y] }

  for half in 0..2 {
    spread_row(load(halo.south, half * lanes), (n, block) => {
      put(edit @depth, (half * 4 + n) * column_size + span * lanes, block)
    })

    spread_column(load(halo.east, half * lanes), (n, block) => {
      put(edit @depth, span * column_size + (half * 4 + n) * lanes, block)
    })
  }
}

type Quarter = Int where 0 <= it < 4

// Cuts half a row into four, and passes on each piece as all the rows of a block.
inline fn spread_row<T: Plain>(row: [T; lanes], use: fn(Quarter, [T; lanes])) {
  use(0, block_of(k => row[k % block_side]))
  use(1, block_of(k => row[4 + k % block_side]))
  use(2, block_of(k => row[8 + k % block_side]))
  use(3, block_of(k => row[12 + k % block_side]))
}

inline fn spread_column<T: Plain>(column: [T; lanes], use: fn(Quarter, [T; lanes])) {
  use(0, block_of(k => column[k / block_side]))
  use(1, block_of(k => column[4 + k / block_side]))
  use(2, block_of(k => column[8 + k / block_side]))
  use(3, block_of(k => column[12 + k / block_side]))
}

// Returns a block's cells, and their neighbors to the east and to the south.
inline fn around<T: Plain, n>(
  cells: [T; n],
  block: BlockId,
) -> ([T; lanes], [T; lanes], [T; lanes]) {
  require n >= padded_size
  claim every x in 0..side, y in 0..side {
    if is_in(block, x, y) {
      identical(result.0[lane_at(x, y)], cells[index(x, y)])
        and identical(result.1[lane_at(x, y)], cells[index(x + 1, y)])
        and identical(result.2[lane_at(x, y)], cells[index(x, y + 1)])
    }
  }

  at = padded(block) * lanes
  own = load(cells, at)
  (own, east_of(own, load(cells, at + column_size)), load(cells, at + block_side))
}

inline fn Cells.sides(self, block: BlockId) -> (QuickSides, QuickSides, QuickSides) {
  (depth, relief) = (around(@depth, block), around(@relief, block))
  (
    QuickSides { depth: depth.0, relief: relief.0 },
    QuickSides { depth: depth.1, relief: relief.1 },
    QuickSides { depth: depth.2, relief: relief.2 },
  )
}

// Returns those of the blocks that have water over the sill of some face.
inline fn Cells.overtopped(self, among: BlockSet, scene: ProofOnly<Scene>) -> BlockSet {
  proved require scene.is_loaded(@depth),
    scene.terrain is none,
    identical(@relief, scene.cells.relief)
  claim every block in 0..blocks {
    if has_bit(among, block) and not has_bit(result, block) { scene.has_no_crossings(block) }
  }

  var found: BlockSet = 0, left = among
  while left != 0 {
    invariant every done in 0..blocks {
      if has_bit(among, done) and not has_bit(left, done) and not has_bit(found, done) {
        scene.has_no_crossings(done)
      }
    }

    block = take_first(edit left)
    add_if(edit found, block, @is_overtopped(block, scene))
  }

  found
}

inline fn Cells.is_overtopped(self, block: BlockId, scene: ProofOnly<Scene>) -> Bool {
  proved require scene.is_loaded(@depth),
    scene.terrain is none,
    identical(@relief, scene.cells.relief)
  claim result or scene.has_no_crossings(block)

  (own, east, south) = @sides(block)
  is_over =
    is_any(block_of(k => flow.depth_over_sill(own, east, k) | flow.depth_over_sill(own, south, k)))
  prove is_over or every k in 0..lanes {
    flow.depth_over_sill(own, east, k) == 0 and flow.depth_over_sill(own, south, k) == 0
  }

  prove every x in 0..side, y in 0..side {
    if is_in(block, x, y) and not is_over {
      identical(scene.east(x, y), no_crossing) and identical(scene.south(x, y), no_crossing)
    }
  } by {
    flow.quick_face_is_dry(
      own.at(lane_at(x, y)),
      east.at(lane_at(x, y)),
      scene.cells.eastward(x, y),
      scene.step,
    )
    flow.quick_face_is_dry(
      own.at(lane_at(x, y)),
      south.at(lane_at(x, y)),
      scene.cells.southward(x, y),
      scene.step,
    )
  }

  is_over
}

inline fn Cells.settle(
  edit self,
  block: BlockId,
  gain: [i32; lanes],
  edit deepest: [Held; lanes],
  sweep: ProofOnly<Sweep>,
) {
  spec next = sweep.past(block)
  proved require sweep.comes_to(block),
    sweep.scene.has_gain(block, gain),
    next.has_currents(@records)
  proved require sweep.has_depths(@depth), sweep.has_peaks(@records), sweep.has_deepest(deepest)
  claim next.has_depths(@depth)
  claim next.has_peaks(@records)
  claim next.has_currents(@records)
  claim next.has_deepest(deepest)

  proof takes_turn(sweep, block)
  prove every k in 0..lanes {
    sum = @depth[padded(block) * lanes + k] + gain[k]
    sum >= 0 and sweep.scene.reaches(sum)
  } by {
    prove @depth[padded(block) * lanes + k] + gain[k]
      == sweep.scene.next_depth(x_of(block, k), y_of(block, k))
  }

  deepest = higher(deepest, @add_water(block, gain))
}

// Adds to a block's depths, raises its peaks to them, and returns them.
inline fn Cells.add_water(edit self, block: BlockId, gain: [i32; lanes]) -> [Held; lanes] {
  proved require every k in 0..lanes { @depth[padded(block) * lanes + k] + gain[k] >= 0 }
  claim every k in 0..lanes {
    result[k] == (old @depth)[padded(block) * lanes + k] + gain[k]
  }

  claim every x in 0..=side, y in 0..=side {
    if is_in(block, x, y) {
      @depth[index(x, y)] == (old @depth)[index(x, y)] + gain[lane_at(x, y)]
        and @depth[index(x, y)] == result[lane_at(x, y)]
    } else if x < side or y < side {
      @depth[index(x, y)] == (old @depth)[index(x, y)]
    }
  }

  claim every x in 0..side, y in 0..side {
    peak_in(@records, x, y) == max(
      peak_in(old @records, x, y),
      if is_in(block, x, y) { result[lane_at(x, y)] } else { 0 },
    )
  }

  claim have_same_currents(@records, old @records)
  claim water_in(@depth) == water_in(old @depth) + gain.sum() by {
    block_changes_total(old @depth, @depth, block, gain)
  }

  depth = held(load(@depth, padded(block) * lanes), gain)
  put(edit @depth, padded(block) * lanes, depth)
  @records[block].peak = higher(@records[block].peak, depth)
  depth
}

inline fn is_any(amounts: [i32; lanes]) -> Bool {
  claim result or every k in 0..lanes { amounts[k] == 0 }

  masks.bitmask_x16(k => amounts[k] != 0) != 0
}

inline fn Cells.settle_fringe(
  edit self,
  fringe: BlockSet,
  edit handover: Handover,
  edit survey: Survey,
  sweep: ProofOnly<Sweep>,
) {
  proved require sweep.holds(self, handover, survey),
    sweep.crossed == blocks,
    sweep.fringed == 0,
    sweep.work.fringe == fringe
  claim sweep.at(blocks, blocks).holds(self, handover, survey)

  var left = fringe
  spec var fringed = 0
  while left != 0 {
    invariant sweep.at(blocks, fringed).holds(self, handover, survey),
      is_rest(left, fringe, fringed)

    block = take_first(edit left)
    @take_handed(block, edit handover, edit survey, proof_only(sweep.at(blocks, fringed)))
    spec fringed = block + 1
  }

  proof runs_out(sweep.at(blocks, fringed), blocks, blocks, self, handover, survey)
}

inline fn Cells.take_handed(
  edit self,
  block: BlockId,
  edit handover: Handover,
  edit survey: Survey,
  sweep: ProofOnly<Sweep>,
) {
  proved require sweep.holds(self, handover, survey),
    sweep.comes_to(block),
    not has_bit(sweep.work.busy, block)
  claim sweep.past(block).holds(self, handover, survey)

  proof has_no_moves(sweep, block, @records)
  gain = handover.gain(block, no_moves, no_moves, sweep)
  if is_any(gain) {
    @settle(block, gain, edit survey.deepest, sweep)
    add_if(edit survey.wetted, block, true)
  } else {
    proof stays_dry(sweep, block, self, survey.deepest)
  }

  proof stays_wetted(sweep, block, old survey.wetted, survey.wetted)
}
