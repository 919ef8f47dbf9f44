// A square of cells that one thread steps by itself.
//
// A patch is stored with a ring of extra cells around it, its *halo*, which holds copies of its
// neighbors' bordering rows. Both patches work out the flow across a face that they share. They
// have the same inputs, so they get the same answer, and what one loses the other gains.
import ./flow { Move, Side, Step }
import ./grid { Cell, Grid }
import ./units { Depth, Height, wall }

// A patch of this size fits in a core's fastest cache.
pub const side = 32
const stride = side + 2
const padded_size = stride * stride

pub type Offset = Int where 0 <= it < side
pub type HaloOffset = Int where -1 <= it <= side

// `x` and `y` are where the bordering row starts, and `along` is the distance between its cells.
pub table Direction | dx: Int | dy: Int | x: Offset | y: Offset | along: Size {
  north             | 0       | -1      | 0         | 0         | 1
  south             | 0       | 1       | 0         | side - 1  | 1
  west              | -1      | 0       | 0         | 0         | stride
  east              | 1       | 0       | side - 1  | 0         | stride
}

pub table opposite(direction: Direction) -> Direction {
  :north => :south
  :south => :north
  :west  => :east
  :east  => :west
}

pub type Edge = [Depth; side]
pub const dry_edge: Edge = [0; side]

// The units that fall on each cell, and the most that each cell's drain takes.
pub data Weather { rain: u16, drain: u16 }

const not_flooded: i32 = -1

type Depths = [Depth; padded_size]
type Heights = [Height; padded_size]

// A face has the index of the cell to its west or north.
type Currents = [F32; padded_size]
type Moves = [Move; padded_size]

pub type Patch {
  depth: Depths = [0; padded_size],
  ground: Heights = [wall; padded_size],
  crest: Box<Heights>? = none,  // Most patches have no gate, and save reading this.
  eastward: Currents = [0.0; padded_size],
  southward: Currents = [0.0; padded_size],
  peak: [Depth; side * side] = [0; side * side],
  flooded_at: [i32; side * side] = [not_flooded; side * side],
  pub readonly open_cells: Size = 0,  // This counts the cells that aren't walls.
}

inline fn index(x: HaloOffset, y: HaloOffset) -> Int { (y + 1) * stride + x + 1 }

// Returns a dry patch whose north-west cell is `corner`. Cells beyond the grid are walls.
pub fn Patch.dry(ground: Grid<Height>, corner: Cell) -> Box<Patch> {
  var patch = Box.of(Patch {})
  for y in -1..=side {
    for x in -1..=side {
      height = ground.get(corner.x + x, corner.y + y) else wall
      patch.ground[index(x, y)] = height
      if 0 <= x < side and 0 <= y < side and height != wall { patch.open_cells += 1 }
    }
  }

  patch
}

pub fn Patch.depth_at(self, x: Offset, y: Offset) -> Depth { @depth[index(x, y)] }

pub fn Patch.peak_at(self, x: Offset, y: Offset) -> Depth { @peak[y * side + x] }

pub fn Patch.flood_time_at(self, x: Offset, y: Offset) -> i32? {
  time = @flooded_at[y * side + x]
  if time == not_flooded { none } else { time }
}

pub fn Patch.set_depth(edit self, x: Offset, y: Offset, depth: Depth) {
  require depth == 0 or @ground[index(x, y)] != wall

  @depth[index(x, y)] = depth
}

pub fn Patch.set_crest(edit self, x: HaloOffset, y: HaloOffset, height: Height) {
  require height >= @ground[index(x, y)]

  var crest = @crest.take() else Box.of(@ground)
  crest.value[index(x, y)] = height
  @crest = crest
}

pub inline fn Patch.edge(self, toward: Direction) -> Edge {
  var edge = dry_edge
  for k in 0..side {
    edge[k] = @depth[index(toward.x, toward.y) + k * toward.along]
  }

  edge
}

pub inline fn Patch.set_halo(edit self, toward: Direction, edge: Edge) {
  start = index(toward.x + toward.dx, toward.y + toward.dy)
  for k in 0..side { @depth[start + k * toward.along] = edge[k] }
}

// Moves water for one step, and returns the greatest depth after it. The halo has to be up to date.
pub fn Patch.step(edit self, step: Step) -> Depth {
  var east: Moves = [0; padded_size], south: Moves = [0; padded_size]
  terrain = Terrain {
    depth: @depth,
    ground: @ground,
    crest: if @crest is some(gated) { gated.value } else { @ground },
  }

  terrain.cross_eastward(step, edit @eastward, edit east)
  terrain.cross_southward(step, edit @southward, edit south)
  @apply_moves(east, south)
}

type Terrain { depth: read Depths, ground: read Heights, crest: read Heights }

// A row has 33 faces, which doesn't fill whole vectors, so this runs straight through the rows'
// ends. That adds a false face between two halo cells, which `apply_moves` never reads.
simd fn Terrain.cross_eastward(self, step: Step, edit currents: Currents, edit moves: Moves) {
  for run in 0..stride {
    @cross_run(stride + run * side, 1, step, edit currents, edit moves)
  }
}

simd fn Terrain.cross_southward(self, step: Step, edit currents: Currents, edit moves: Moves) {
  for y in -1..side {
    @cross_run(index(0, y), stride, step, edit currents, edit moves)
  }
}

// Works out the faces between `side` cells from `start`, and the cells that are `apart` after them.
inline fn Terrain.cross_run(
  self,
  start: Size,
  apart: Size,
  step: Step,
  edit currents: Currents,
  edit moves: Moves,
) {
  require start + apart + side <= padded_size

  var moved: [Move; side] = [0; side], current = [F32(0); side]
  for k in 0..side {
    at = start + k
    crossing = flow.cross(@side_at(at), @side_at(at + apart), currents[at], step)
    (moved[k], current[k]) = (crossing.moved, crossing.current)
  }

  for k in 0..side {
    (moves[start + k], currents[start + k]) = (moved[k], current[k])
  }
}

inline fn Terrain.side_at(self, at: Size) -> Side {
  require at < padded_size

  Side { depth: @depth[at], ground: @ground[at], crest: @crest[at] }
}

// It records the peaks in the same pass, and returns the greatest depth.
simd fn Patch.apply_moves(edit self, east: Moves, south: Moves) -> Depth {
  var deepest: Depth = 0
  for y in 0..side {
    for x in 0..side {
      at = index(x, y)
      depth = @depth[at] + (east[at - 1] - east[at] + south[at - stride] - south[at])
      @depth[at] = depth
      @peak[y * side + x] = max(@peak[y * side + x], depth)
      deepest = max(deepest, depth)
    }
  }

  deepest
}

// Raises each cell's peak to its depth, and returns the greatest depth.
pub simd fn Patch.record_peaks(edit self) -> Depth {
  var deepest: Depth = 0
  for y in 0..side {
    for x in 0..side {
      depth = @depth[index(x, y)]
      @peak[y * side + x] = max(@peak[y * side + x], depth)
      deepest = max(deepest, depth)
    }
  }

  deepest
}

// Rains on each open cell and then drains it. Returns the units that the drains took.
pub simd fn Patch.rain_and_drain(edit self, weather: Weather) -> Int {
  var drained: i32 = 0
  for y in 0..side {
    for x in 0..side {
      at = index(x, y)
      wetted = @depth[at] + if @ground[at] == wall { 0 } else { i32(weather.rain) }
      taken = min(wetted, i32(weather.drain))
      @depth[at] = wetted - taken
      drained += taken
    }
  }

  drained
}

// Gives this time to each cell whose peak has newly reached `flood_depth`.
pub simd fn Patch.mark_flooded(edit self, flood_depth: Depth, time: i32) {
  require time >= 0

  for at in 0..side * side {
    is_new = (@peak[at] >= flood_depth) & (@flooded_at[at] == not_flooded)
    @flooded_at[at] = if is_new { time } else { @flooded_at[at] }
  }
}

pub simd fn Patch.stored(self) -> Int {
  var total = 0
  for y in 0..side {
    for x in 0..side { total += @depth[index(x, y)] }
  }

  total
}

// Whether a step would change nothing, as long as the halo is dry.
pub fn Patch.is_at_rest(self) -> Bool {
  @stored() == 0
    and @eastward.all(current => current == 0.0)
    and @southward.all(current => current == 0.0)
}
