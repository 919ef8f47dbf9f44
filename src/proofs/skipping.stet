// Why nothing would happen in the blocks and the patches that are skipped.
part of patch

spec fn Scene.is_loaded(self, depth: [Held; padded_size]) -> Bool {
  opaque

  every x in 0..=side, y in 0..=side {
    if x < side or y < side { depth[index(x, y)] == @depth(x, y) }
  }
}

spec fn Scene.is_dry_outside(self, wet: BlockSet) -> Bool {
  opaque

  every x in 0..side, y in 0..side { covers(wet, x, y) or @depth(x, y) == 0 }
}

spec fn Scene.has_no_crossings(self, block: BlockId) -> Bool {
  opaque

  every x in 0..side, y in 0..side {
    if is_in(block, x, y) {
      identical(@east(x, y), no_crossing) and identical(@south(x, y), no_crossing)
    }
  }
}

proof fn dry_cells_pass_nothing(scene: Scene, x: Int, y: Int, to_x: Int, to_y: Int, current: F32) {
  require is_in_ring(x, y),
    is_in_ring(to_x, to_y),
    scene.depth(x, y) == 0,
    scene.depth(to_x, to_y) == 0
  claim identical(scene.crossing(x, y, to_x, to_y, current), no_crossing)

  if scene.terrain is some(terrain) {
    flow.face_is_dry(
      scene.plain_side(terrain.value, x, y),
      scene.plain_side(terrain.value, to_x, to_y),
      current,
      scene.step,
    )
  } else {
    flow.quick_face_is_dry(
      scene.quick_side(x, y),
      scene.quick_side(to_x, to_y),
      current,
      scene.step,
    )
  }
}

proof fn dry_faces_pass_nothing(scene: Scene) {
  claim every x in -1..side, y in 0..side {
    if scene.depth(x, y) == 0 and scene.depth(x + 1, y) == 0 {
      identical(scene.east(x, y), no_crossing)
    }
  } by {
    dry_cells_pass_nothing(scene, x, y, x + 1, y, scene.cells.eastward(x, y))
  }

  claim every x in 0..side, y in -1..side {
    if scene.depth(x, y) == 0 and scene.depth(x, y + 1) == 0 {
      identical(scene.south(x, y), no_crossing)
    }
  }
}

proof fn borders_have(block: BlockId) {
  claim has_bit(Direction.north.border, block) == (block % span == 0)
  claim has_bit(Direction.south.border, block) == (block % span == span - 1)
  claim has_bit(Direction.west.border, block) == (block < span)
  claim has_bit(Direction.east.border, block) == (block >= blocks - span)
}

proof fn shifts_reach_neighbors(set: BlockSet, has_east: Bool, has_south: Bool, block: BlockId) {
  claim has_bit(west_or_north_of(set, has_east, has_south), block)
    == ((if block < blocks - span { has_bit(set, block + span) } else { has_east })
      or (if block % span < span - 1 { has_bit(set, block + 1) } else { has_south }))
  claim has_bit(east_or_south_of(set), block)
    == (has_bit(set, block - span) or (block % span > 0 and has_bit(set, block - 1)))
}

proof fn neighbors_blocks(x: Offset, y: Offset) {
  spec block = block_at(x, y)
  claim block / span == x / block_side and block % span == y / block_side
  claim x == side - 1 or block_at(x + 1, y) == block + if x % block_side == 3 { span } else { 0 }
  claim y == side - 1 or block_at(x, y + 1) == block + if y % block_side == 3 { 1 } else { 0 }
  claim x == 0 or block_at(x - 1, y) == block - if x % block_side == 0 { span } else { 0 }
  claim y == 0 or block_at(x, y - 1) == block - if y % block_side == 0 { 1 } else { 0 }
}

proof fn shore_is_enough(scene: Scene, wet: BlockSet, has_east: Bool, has_south: Bool) {
  spec near = west_or_north_of(wet, has_east, has_south)

  require scene.is_dry_outside(wet)
  require has_east or every y in 0..side { scene.depth(side, y) == 0 }
  require has_south or every x in 0..side { scene.depth(x, side) == 0 }

  claim every block in 0..blocks {
    has_bit(wet, block) or has_bit(near, block) or scene.has_no_crossings(block)
  }

  prove every x in 0..side, y in 0..side {
    if not (covers(wet, x, y) or covers(near, x, y)) {
      scene.depth(x, y) == 0 and scene.depth(x + 1, y) == 0 and scene.depth(x, y + 1) == 0
    }
  } by {
    shifts_reach_neighbors(wet, has_east, has_south, block_at(x, y))
  }

  dry_faces_pass_nothing(scene)
}

proof fn fringe_is_enough(
  scene: Scene,
  wet: BlockSet,
  work: Work,
  has_west: Bool,
  has_north: Bool,
) {
  spec entered = border_if(:west, has_west) | border_if(:north, has_north)

  require scene.is_dry_outside(wet)
  require has_west or every y in 0..side { scene.depth(-1, y) == 0 }
  require has_north or every x in 0..side { scene.depth(x, -1) == 0 }
  require every block in 0..blocks {
    has_bit(work.busy, block) or (not has_bit(wet, block) and scene.has_no_crossings(block))
  }

  require work.fringe == ~work.busy & (east_or_south_of(work.busy) | entered),
    work.damp == wet | entered

  claim work.is_enough(scene) and work.has_damp(scene)

  dry_faces_pass_nothing(scene)
  prove every x in 0..side, y in 0..side { covers(work.busy, x, y) or scene.is_idle(x, y) }

  prove every x in 0..side, y in 0..side {
    if not (covers(work.busy, x, y) or covers(work.fringe, x, y)) {
      scene.east(x - 1, y).moved == 0 and scene.south(x, y - 1).moved == 0
    }
  } by {
    is_beyond_fringe(work, has_west, has_north, x, y)
  }

  prove every x in 0..side {
    if work.damp & Direction.north.border == 0 { identical(scene.south(x, -1), no_crossing) }
  }
}

proof fn is_beyond_fringe(work: Work, has_west: Bool, has_north: Bool, x: Offset, y: Offset) {
  spec entered = border_if(:west, has_west) | border_if(:north, has_north)

  require work.fringe == ~work.busy & (east_or_south_of(work.busy) | entered)
  require not (covers(work.busy, x, y) or covers(work.fringe, x, y))

  claim not (if x == 0 { has_west } else { covers(work.busy, x - 1, y) })
  claim not (if y == 0 { has_north } else { covers(work.busy, x, y - 1) })

  neighbors_blocks(x, y)
  borders_have(block_at(x, y))
  shifts_reach_neighbors(work.busy, false, false, block_at(x, y))
}

// A step would change nothing in a patch that's at rest, so it needn't be taken.
proof fn rest_is_a_step(patch: Patch, halo: Borders, step: Step) {
  spec scene = patch.scene(halo, step)

  require not patch.has_currents, patch.wet == 0
  require every toward in 0..4, at in 0..side { halo[toward][at] == 0 }

  claim patch.follows(scene) and scene.has_greatest(0)

  prove every x in -1..=side, y in -1..=side { scene.depth(x, y) == 0 }
  dry_faces_pass_nothing(scene)
}
