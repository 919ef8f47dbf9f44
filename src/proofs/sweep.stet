// Why a step that goes block by block, in place, does what its Scene says.
part of patch

// A step has got as far as `crossed` in its busy blocks, and then `fringed` in its fringe.
spec data Sweep { scene: Scene, work: Work, crossed: Int = 0, fringed: Int = 0 }

// Whether a cell has still to work out its faces.
spec fn Sweep.is_pending(self, x: Int, y: Int) -> Bool {
  opaque

  covers(@work.busy, x, y) and block_at(x, y) >= @crossed
}

spec fn Sweep.is_settled(self, x: Int, y: Int) -> Bool {
  opaque

  (covers(@work.busy, x, y) and block_at(x, y) < @crossed)
    or (covers(@work.fringe, x, y) and block_at(x, y) < @fringed)
}

spec fn Sweep.comes_to(self, block: BlockId) -> Bool {
  (@fringed == 0 and is_next(block, @work.busy, @crossed))
    or (is_rest(0, @work.busy, @crossed)
      and is_next(block, @work.fringe, @fringed)
      and not has_bit(@work.busy, block))
}

spec fn Sweep.past(self, block: BlockId) -> Sweep {
  if has_bit(@work.busy, block) {
    Sweep { ..self, crossed: block + 1 }
  } else {
    Sweep { ..self, fringed: block + 1 }
  }
}

spec fn Sweep.holds(self, cells: Cells, handover: Handover, survey: Survey) -> Bool {
  @work.is_enough(@scene)
    and @has_depths(cells.depth)
    and @has_peaks(cells.records)
    and @has_currents(cells.records)
    and @has_handed_east(handover.from_west)
    and @has_handed_south(handover.from_north)
    and @has_deepest(survey.deepest)
    and @has_wetted(survey.wetted)
    and identical(cells.relief, @scene.cells.relief)
    and @scene.has_west_currents(cells.from_west)
    and @scene.has_north_currents(cells.from_north)
}

spec fn Sweep.has_depths(self, depth: [Held; padded_size]) -> Bool {
  opaque

  every x in 0..=side, y in 0..=side {
    if x < side or y < side {
      depth[index(x, y)]
        == if @is_settled(x, y) { @scene.next_depth(x, y) } else { Int(@scene.depth(x, y)) }
    }
  }
}

spec fn Sweep.has_peaks(self, records: Records) -> Bool {
  opaque

  every x in 0..side, y in 0..side {
    peak_in(records, x, y) == max(
      Int(peak_in(@scene.cells.records, x, y)),
      if @is_settled(x, y) { @scene.next_depth(x, y) } else { 0 },
    )
  }
}

spec fn Sweep.has_currents(self, records: Records) -> Bool {
  opaque

  every x in 0..side, y in 0..side {
    if @is_pending(x, y) {
      identical(eastward_in(records, x, y), @scene.cells.eastward(x, y))
        and identical(southward_in(records, x, y), @scene.cells.southward(x, y))
    } else {
      identical(eastward_in(records, x, y), @scene.east(x, y).current)
        and identical(southward_in(records, x, y), @scene.south(x, y).current)
    }
  }
}

spec fn Sweep.has_handed_east(self, from_west: Handed) -> Bool {
  opaque

  every x in 0..side, y in 0..side {
    if x % block_side == 0 {
      handed_east(from_west, x, y)
        == if @is_settled(x, y) or @is_pending(x - 1, y) { 0 } else { @scene.east(x - 1, y).moved }
    }
  }
}

spec fn Sweep.has_handed_south(self, from_north: Handed) -> Bool {
  opaque

  every x in 0..side, y in 0..side {
    if y % block_side == 0 {
      handed_south(from_north, x, y)
        == if @is_settled(x, y) or @is_pending(x, y - 1) { 0 } else { @scene.south(x, y - 1).moved }
    }
  }
}

spec fn Sweep.has_deepest(self, deepest: [Held; lanes]) -> Bool {
  opaque

  (every k in 0..lanes { @scene.reaches(deepest[k]) }) and every x in 0..side, y in 0..side {
    if @is_settled(x, y) { @scene.next_depth(x, y) <= deepest[lane_at(x, y)] }
  }
}

spec fn Sweep.has_wetted(self, wetted: BlockSet) -> Bool {
  opaque

  every x in 0..side, y in 0..side {
    if @is_settled(x, y) {
      covers(wetted, x, y) or @scene.next_depth(x, y) == @scene.depth(x, y)
    }
  }
}

spec fn Scene.has_west_currents(self, currents: [Currents; 2]) -> Bool {
  opaque

  every y in 0..side {
    identical(currents[y / lanes][y % lanes], @east(-1, y).current)
  }
}

spec fn Scene.has_north_currents(self, currents: [Currents; 2]) -> Bool {
  opaque

  every x in 0..side {
    identical(currents[x / lanes][x % lanes], @south(x, -1).current)
  }
}

// Whether nothing would happen in the blocks that are skipped.
spec fn Work.is_enough(self, scene: Scene) -> Bool {
  opaque

  (every block in 0..blocks { not (has_bit(@busy, block) and has_bit(@fringe, block)) })
    and every x in 0..side, y in 0..side {
      if not covers(@busy, x, y) {
        scene.is_idle(x, y)
          and (covers(@fringe, x, y)
            or (scene.east(x - 1, y).moved == 0 and scene.south(x, y - 1).moved == 0))
      }
    }
}

spec fn Scene.is_idle(self, x: Int, y: Int) -> Bool {
  @depth(x, y) == 0 and identical(@east(x, y), no_crossing) and identical(@south(x, y), no_crossing)
}

spec fn x_of(block: BlockId, k: Lane) -> Int { block / span * block_side + k % block_side }

spec fn y_of(block: BlockId, k: Lane) -> Int { block % span * block_side + k / block_side }

// A block's turn comes after those that hand it moves, and before those that it reads.
proof fn takes_turn(sweep: Sweep, block: BlockId) {
  require sweep.comes_to(block)
  claim identical(sweep.past(block).scene, sweep.scene)
  claim every x in -1..=side, y in -1..=side {
    sweep.past(block).is_settled(x, y) == (sweep.is_settled(x, y) or is_in(block, x, y))
      and sweep.past(block).is_pending(x, y) == (sweep.is_pending(x, y) and not is_in(block, x, y))
  }

  claim every x in 0..side, y in 0..side {
    if is_in(block, x, y) {
      not (sweep.is_settled(x, y)
        or sweep.past(block).is_pending(x - 1, y)
        or sweep.past(block).is_pending(x, y - 1))
    }
  }
}

spec fn Sweep.awaits(self, block: BlockId) -> Bool {
  @fringed == 0 and block >= @crossed and has_bit(@work.busy, block)
}

// Whether these are the moves over a block's own faces.
spec fn Scene.has_moves(self, block: BlockId, east: Moves, south: Moves) -> Bool {
  every x in 0..side, y in 0..side {
    if is_in(block, x, y) {
      east[lane_at(x, y)] == @east(x, y).moved and south[lane_at(x, y)] == @south(x, y).moved
    }
  }
}

spec fn Scene.has_gain(self, block: BlockId, gain: [i32; lanes]) -> Bool {
  every x in 0..side, y in 0..side {
    if is_in(block, x, y) { gain[lane_at(x, y)] == @next_depth(x, y) - @depth(x, y) }
  }
}

// Whether a block that's between the quick rule's stages will end with the right crossings.
spec fn Scene.follows_from(
  self,
  block: BlockId,
  limits: (Limits, Limits),
  east: fn(Lane) -> F32,
  south: fn(Lane) -> F32,
) -> Bool {
  every x in 0..side, y in 0..side {
    k = lane_at(x, y)
    if is_in(block, x, y) {
      identical(limits.0.crossing(east(k), @step, k), @east(x, y))
        and identical(limits.1.crossing(south(k), @step, k), @south(x, y))
    }
  }
}

spec fn Scene.is_driven(
  self,
  block: BlockId,
  limits: (Limits, Limits),
  faces: (Driven, Driven),
) -> Bool {
  opaque

  @follows_from(block, limits, k => faces.0.slowed(k), k => faces.1.slowed(k))
}

spec fn Scene.is_resisted(
  self,
  block: BlockId,
  limits: (Limits, Limits),
  faces: (Resisted, Resisted),
) -> Bool {
  opaque

  @follows_from(block, limits, k => faces.0.slowed(k), k => faces.1.slowed(k))
}

spec fn Scene.is_slowed(
  self,
  block: BlockId,
  limits: (Limits, Limits),
  faces: (Slowed, Slowed),
) -> Bool {
  opaque

  @follows_from(block, limits, k => faces.0.slowed(k), k => faces.1.slowed(k))
}

spec fn is_clear(handover: Handover) -> Bool {
  is_clear_east(handover.from_west) and is_clear_south(handover.from_north)
}

spec fn is_clear_east(from_west: Handed) -> Bool {
  opaque

  every x in 0..side, y in 0..side { x % block_side > 0 or handed_east(from_west, x, y) == 0 }
}

spec fn is_clear_south(from_north: Handed) -> Bool {
  opaque

  every x in 0..side, y in 0..side { y % block_side > 0 or handed_south(from_north, x, y) == 0 }
}

// All that `holds` says of the cells, before anything has entered from the halo.
spec fn Sweep.starts_with(self, cells: Cells, halo: Halo, step: Step, work: Work) -> Bool {
  @is_fresh(cells, halo, step, work)
    and @has_peaks(cells.records)
    and @has_currents(cells.records)
    and identical(cells.from_west, @scene.cells.from_west)
    and identical(cells.from_north, @scene.cells.from_north)
}

spec fn Sweep.is_fresh(self, cells: Cells, halo: Halo, step: Step, work: Work) -> Bool {
  @crossed == 0
    and @fringed == 0
    and @work == work
    and identical(@scene.step, step)
    and @scene.halo == halo.edges()
    and work.is_enough(@scene)
    and work.has_damp(@scene)
    and @has_depths(cells.depth)
    and identical(cells.relief, @scene.cells.relief)
}

spec fn Scene.is_on(self, terrain: Terrain) -> Bool {
  @terrain is some(own) and own.value == terrain
}

spec fn Work.has_damp(self, scene: Scene) -> Bool {
  opaque

  (@damp & Direction.north.border != 0
      or every x in 0..side { identical(scene.south(x, -1), no_crossing) })
    and (@damp & Direction.west.border != 0
      or every y in 0..side { identical(scene.east(-1, y), no_crossing) })
}

spec fn Sweep.at(self, crossed: Int, fringed: Int) -> Sweep { Sweep { ..self, crossed, fringed } }

// Nothing is left to do after the last block of either set.
proof fn runs_out(
  sweep: Sweep,
  crossed: Int,
  fringed: Int,
  cells: Cells,
  handover: Handover,
  survey: Survey,
) {
  require sweep.holds(cells, handover, survey)
  require crossed == sweep.crossed
    or (crossed == blocks and is_rest(0, sweep.work.busy, sweep.crossed))
  require fringed == sweep.fringed
    or (fringed == blocks and is_rest(0, sweep.work.fringe, sweep.fringed))
  claim sweep.at(crossed, fringed).holds(cells, handover, survey)

  prove every x in -1..=side, y in -1..=side {
    sweep.at(crossed, fringed).is_settled(x, y) == sweep.is_settled(x, y)
      and sweep.at(crossed, fringed).is_pending(x, y) == sweep.is_pending(x, y)
  }
}

spec fn has_crossing(moves: Moves, currents: Currents, k: Lane, crossing: Crossing) -> Bool {
  moves[k] == crossing.moved and identical(currents[k], crossing.current)
}

proof fn is_untouched(sweep: Sweep, depth: [Held; padded_size]) {
  require sweep.crossed == 0,
    sweep.fringed == 0,
    sweep.has_depths(depth),
    sweep.work.is_enough(sweep.scene)
  claim every x in 0..side, y in 0..side { not sweep.is_settled(x, y) }
  claim every x in 0..side, y in 0..side { depth[index(x, y)] == sweep.scene.depth(x, y) }
  claim every x in -1..side, y in -1..side {
    if x < 0 or y < 0 {
      not sweep.is_pending(x, y)
    } else {
      sweep.is_pending(x, y) or sweep.scene.is_idle(x, y)
    }
  }
}

proof fn begins(sweep: Sweep, survey: Survey) {
  require sweep.crossed == 0, sweep.fringed == 0, survey.deepest == [0; lanes]
  claim sweep.has_deepest(survey.deepest) and sweep.has_wetted(survey.wetted)
}

proof fn is_still_to_come(sweep: Sweep, block: BlockId, cells: Cells) {
  spec scene = sweep.scene

  require sweep.awaits(block), sweep.has_depths(cells.depth), sweep.has_currents(cells.records)

  claim every x in 0..side, y in 0..side {
    if is_in(block, x, y) {
      cells.depth[index(x, y)] == scene.depth(x, y)
        and cells.depth[index(x + 1, y)] == scene.depth(x + 1, y)
        and cells.depth[index(x, y + 1)] == scene.depth(x, y + 1)
        and identical(eastward_in(cells.records, x, y), scene.cells.eastward(x, y))
        and identical(southward_in(cells.records, x, y), scene.cells.southward(x, y))
    }
  }
}

// Nothing is handed to a block that has had its turn.
proof fn hands_on_in_time(sweep: Sweep, block: BlockId) {
  require sweep.comes_to(block), sweep.work.is_enough(sweep.scene)
  claim every x in 0..side, y in 0..side {
    if sweep.is_settled(x, y) and is_in(block, x - 1, y) { sweep.scene.east(x - 1, y).moved == 0 }
  }

  claim every x in 0..side, y in 0..side {
    if sweep.is_settled(x, y) and is_in(block, x, y - 1) { sweep.scene.south(x, y - 1).moved == 0 }
  }
}

proof fn crosses(
  sweep: Sweep,
  block: BlockId,
  before: Records,
  after: Records,
  east: Moves,
  south: Moves,
) {
  require sweep.comes_to(block), sweep.has_currents(before), sweep.has_peaks(before)
  require after[block].peak == before[block].peak
  require every other in 0..blocks { other == block or identical(after[other], before[other]) }
  require every x in 0..side, y in 0..side {
    if is_in(block, x, y) {
      has_crossing(east, after[block].eastward, lane_at(x, y), sweep.scene.east(x, y))
        and has_crossing(south, after[block].southward, lane_at(x, y), sweep.scene.south(x, y))
    }
  }

  claim sweep.past(block).has_currents(after) and sweep.has_peaks(after)
  claim sweep.scene.has_moves(block, east, south)

  takes_turn(sweep, block)
}

proof fn has_no_moves(sweep: Sweep, block: BlockId, records: Records) {
  require sweep.comes_to(block), not has_bit(sweep.work.busy, block)
  require sweep.work.is_enough(sweep.scene), sweep.has_currents(records)
  claim sweep.past(block).has_currents(records) and sweep.scene.has_moves(block, no_moves, no_moves)

  prove every x in 0..side, y in 0..side {
    sweep.past(block).is_pending(x, y) == sweep.is_pending(x, y)
  }
}

spec fn Scene.leaves_alone(self, block: BlockId) -> Bool {
  every x in 0..side, y in 0..side {
    if is_in(block, x, y) { @next_depth(x, y) == @depth(x, y) }
  }
}

proof fn stays_dry(sweep: Sweep, block: BlockId, cells: Cells, deepest: [Held; lanes]) {
  spec next = sweep.past(block)

  require sweep.comes_to(block), not has_bit(sweep.work.busy, block)
  require sweep.work.is_enough(sweep.scene), sweep.scene.leaves_alone(block)
  require sweep.has_depths(cells.depth), sweep.has_peaks(cells.records), sweep.has_deepest(deepest)

  claim next.has_depths(cells.depth) and next.has_peaks(cells.records) and next.has_deepest(deepest)

  takes_turn(sweep, block)
  prove every x in 0..side, y in 0..side {
    if is_in(block, x, y) { sweep.scene.depth(x, y) == 0 }
  }
}

proof fn stays_wetted(sweep: Sweep, block: BlockId, before: BlockSet, after: BlockSet) {
  require sweep.comes_to(block), sweep.has_wetted(before)
  require every other in 0..blocks {
    if has_bit(before, other) { has_bit(after, other) }
  }

  require has_bit(after, block) or sweep.scene.leaves_alone(block)
  claim sweep.past(block).has_wetted(after)

  takes_turn(sweep, block)
}

spec fn is_resisted_form(faces: (Resisted, Resisted), from: (Driven, Driven)) -> Bool {
  every k in 0..lanes {
    identical(faces.0.slowed(k), from.0.slowed(k))
      and identical(faces.1.slowed(k), from.1.slowed(k))
  }
}

spec fn is_slowed_form(faces: (Slowed, Slowed), from: (Resisted, Resisted)) -> Bool {
  every k in 0..lanes {
    identical(faces.0.slowed(k), from.0.slowed(k))
      and identical(faces.1.slowed(k), from.1.slowed(k))
  }
}

spec fn have_same_currents(a: Records, b: Records) -> Bool {
  every block in 0..blocks {
    identical(a[block].eastward, b[block].eastward)
      and identical(a[block].southward, b[block].southward)
  }
}

proof fn is_ready(sweep: Sweep, cells: Cells, stirred: BlockSet) {
  spec before = sweep.scene.cells.records

  require sweep.crossed == 0, sweep.fringed == 0, sweep.work.is_enough(sweep.scene)
  require sweep.scene.is_loaded(cells.depth), has_all_currents(stirred, before)
  require every block in 0..blocks {
    identical(
      cells.records[block],
      if has_bit(stirred & ~sweep.work.busy, block) {
        Record { peak: before[block].peak }
      } else {
        before[block]
      },
    )
  }

  claim sweep.has_depths(cells.depth)
  claim sweep.has_peaks(cells.records)
  claim sweep.has_currents(cells.records)
}

proof fn is_finished(
  sweep: Sweep,
  cells: Cells,
  handover: Handover,
  survey: Survey,
  wet: BlockSet,
) {
  spec scene = sweep.scene

  require sweep.crossed == blocks, sweep.fringed == blocks, sweep.holds(cells, handover, survey)
  require scene.is_dry_outside(wet), sweep.work.has_damp(scene)

  claim cells.follows(scene)
  claim scene.has_greatest(highest(survey.deepest))
  claim is_clear(handover)
  claim has_all_water(wet | survey.wetted, cells.depth)
  claim has_all_currents(sweep.work.busy, cells.records)
  claim sweep.work.damp != 0 or (is_still(cells.from_north) and is_still(cells.from_west))

  prove every x in -1..side, y in -1..side { not sweep.is_pending(x, y) }
  prove every x in 0..side, y in 0..side {
    sweep.is_settled(x, y)
      or (scene.is_idle(x, y)
        and scene.east(x - 1, y).moved == 0
        and scene.south(x, y - 1).moved == 0)
  }

  prove every x in 0..side, y in 0..side { sweep.is_settled(x, y) or scene.next_depth(x, y) == 0 }
  prove every x in 0..side, y in 0..side { cells.depth[index(x, y)] == scene.next_depth(x, y) }
  prove every block in 0..blocks, k in 0..lanes {
    if not has_bit(sweep.work.busy, block) {
      identical(cells.records[block].eastward[k], F32(0))
        and identical(cells.records[block].southward[k], F32(0))
    }
  } by {
    prove scene.is_idle(x_of(block, k), y_of(block, k))
  }
}

proof fn peaks_only_rise(scene: Scene, cells: Cells) {
  require cells.follows(scene)
  claim every x in 0..side, y in 0..side {
    peak_in(cells.records, x, y)
      == max(peak_in(scene.cells.records, x, y), cells.depth[index(x, y)])
  }
}
