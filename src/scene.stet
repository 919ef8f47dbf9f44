// What a step has to do, a cell at a time, with no blocks, stages or skipping. None of this runs.
part of patch

// All that a patch's step depends on.
pub spec type Scene { cells: Cells, terrain: Box<Terrain>?, halo: Borders, step: Step }

pub spec fn Halo.edges(self) -> Borders { [@north, @south, @west, @east] }

spec fn is_in_ring(x: Int, y: Int) -> Bool {
  (0 <= x < side and -1 <= y <= side) or (0 <= y < side and -1 <= x <= side)
}

pub spec fn Scene.depth(self, x: Int, y: Int) -> Held {
  opaque

  if not is_in_ring(x, y) { return 0 }
  if y < 0 { return @halo[Int(Direction.north)][x] }
  if y == side { return @halo[Int(Direction.south)][x] }
  if x < 0 { return @halo[Int(Direction.west)][y] }
  if x == side { return @halo[Int(Direction.east)][y] }
  @cells.depth[index(x, y)]
}

spec fn Scene.quick_side(self, x: Int, y: Int) -> QuickSide {
  require is_in_ring(x, y)

  QuickSide { depth: @depth(x, y), relief: @cells.relief[index(x, y)] }
}

spec fn Scene.plain_side(self, terrain: Terrain, x: Int, y: Int) -> Side {
  require is_in_ring(x, y)

  terrain.side(index(x, y), @depth(x, y))
}

spec fn Terrain.side(self, at: Int, depth: Held) -> Side {
  require 0 <= at < ringed_size

  ground = @ground[at]
  barrier = if @barriers is some(all) { all.value.get(at) } else { Barrier { crest: ground } }
  Side { depth, ground, barrier }
}

spec fn Scene.crossing(self, x: Int, y: Int, to_x: Int, to_y: Int, current: F32) -> Crossing {
  require is_in_ring(x, y), is_in_ring(to_x, to_y)

  if @terrain is some(terrain) {
    flow.cross(
      @plain_side(terrain.value, x, y),
      @plain_side(terrain.value, to_x, to_y),
      current,
      @step,
    )
  } else {
    flow.quick_cross(@quick_side(x, y), @quick_side(to_x, to_y), current, @step)
  }
}

// The current from a cell to the one on its east.
spec fn Cells.eastward(self, x: Int, y: Int) -> F32 {
  require -1 <= x < side, 0 <= y < side

  if x < 0 { @from_west[y / lanes][y % lanes] } else { eastward_in(@records, x, y) }
}

spec fn Cells.southward(self, x: Int, y: Int) -> F32 {
  require 0 <= x < side, -1 <= y < side

  if y < 0 { @from_north[x / lanes][x % lanes] } else { southward_in(@records, x, y) }
}

spec fn eastward_in(records: Records, x: Offset, y: Offset) -> F32 {
  records[block_at(x, y)].eastward[lane_at(x, y)]
}

spec fn southward_in(records: Records, x: Offset, y: Offset) -> F32 {
  records[block_at(x, y)].southward[lane_at(x, y)]
}

spec fn peak_in(records: Records, x: Offset, y: Offset) -> Held {
  records[block_at(x, y)].peak[lane_at(x, y)]
}

// What crosses from a cell to the one on its east.
pub spec fn Scene.east(self, x: Int, y: Int) -> Crossing {
  opaque

  claim -@depth(x + 1, y) <= 4 * result.moved <= @depth(x, y)

  if -1 <= x < side and 0 <= y < side {
    @crossing(x, y, x + 1, y, @cells.eastward(x, y))
  } else {
    no_crossing
  }
}

pub spec fn Scene.south(self, x: Int, y: Int) -> Crossing {
  opaque

  claim -@depth(x, y + 1) <= 4 * result.moved <= @depth(x, y)

  if 0 <= x < side and -1 <= y < side {
    @crossing(x, y, x, y + 1, @cells.southward(x, y))
  } else {
    no_crossing
  }
}

pub spec fn Scene.next_depth(self, x: Int, y: Int) -> Int {
  opaque

  // No cell goes negative, under either rule.
  claim result >= 0

  Int(@depth(x, y))
    + @east(x - 1, y).moved
    - @east(x, y).moved
    + @south(x, y - 1).moved
    - @south(x, y).moved
}

// Whether some cell will be this deep. A depth of 0 always counts.
pub spec fn Scene.reaches(self, depth: Int) -> Bool {
  opaque

  depth == 0 or any x in 0..side, y in 0..side { @next_depth(x, y) == depth }
}

// The units that leave the patch on one side, less those that enter there.
pub spec fn Scene.outflow(self, toward: Direction) -> Int {
  match toward {
    :north => -along_edge(x => @south(x, -1).moved)
    :south => along_edge(x => @south(x, side - 1).moved)
    :west => -along_edge(y => @east(-1, y).moved)
    :east => along_edge(y => @east(side - 1, y).moved)
  }
}

pub spec fn Scene.all_outflow(self) -> Int {
  @outflow(:north) + @outflow(:south) + @outflow(:west) + @outflow(:east)
}

// The faces inside a patch make and lose nothing.
pub proof fn step_keeps_water(scene: Scene) {
  claim over_cells((x, y) => scene.next_depth(x, y))
    == over_cells((x, y) => scene.depth(x, y)) - scene.all_outflow()

  columns_keep_water(scene, side)
}

proof fn columns_keep_water(scene: Scene, count: Int) {
  require 0 <= count <= side
  claim along_first(count, x => along_edge(y => scene.next_depth(x, y)))
    == along_first(count, x => along_edge(y => scene.depth(x, y)))
      + along_edge(y => scene.east(-1, y).moved)
      - along_edge(y => scene.east(count - 1, y).moved)
      + along_first(count, x => scene.south(x, -1).moved)
      - along_first(count, x => scene.south(x, side - 1).moved)

  if count > 0 {
    columns_keep_water(scene, count - 1)
    column_keeps_water(scene, count - 1, side)
  }
}

proof fn column_keeps_water(scene: Scene, x: Int, count: Int) {
  require 0 <= count <= side
  claim along_first(count, y => scene.next_depth(x, y))
    == along_first(count, y => scene.depth(x, y))
      + along_first(count, y => scene.east(x - 1, y).moved)
      - along_first(count, y => scene.east(x, y).moved)
      + scene.south(x, -1).moved
      - scene.south(x, count - 1).moved

  if count > 0 { column_keeps_water(scene, x, count - 1) }
}

pub spec fn Patch.scene(self, halo: Borders, step: Step) -> Scene {
  Scene { cells: @cells.value, terrain: @terrain, halo, step }
}

// Whether a patch has the depths, peaks and currents that a step has to give.
pub spec fn Patch.follows(self, scene: Scene) -> Bool { @cells.follows(scene) }

spec fn Cells.follows(self, scene: Scene) -> Bool {
  opaque

  (every x in 0..side, y in 0..side { @depth[index(x, y)] == scene.next_depth(x, y) })
    and (every x in 0..side, y in 0..side {
      peak_in(@records, x, y)
        == max(Int(peak_in(scene.cells.records, x, y)), scene.next_depth(x, y))
    })
    and (every x in -1..side, y in 0..side { identical(@eastward(x, y), scene.east(x, y).current) })
    and (every x in 0..side, y in -1..side {
      identical(@southward(x, y), scene.south(x, y).current)
    })
}

pub spec fn Scene.has_greatest(self, depth: Int) -> Bool {
  opaque

  @reaches(depth) and every x in 0..side, y in 0..side { @next_depth(x, y) <= depth }
}

// The same, if the patch may first have been switched to the plain rule.
pub spec fn Patch.is_after_step(self, before: Patch, halo: Borders, step: Step) -> Bool {
  opaque

  (before.terrain is none or @terrain == before.terrain)
    and @follows(Scene { ..before.scene(halo, step), terrain: @terrain })
}
