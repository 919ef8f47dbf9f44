// The plain version of Surface: one grid, with no patches, halos, threads or sleeping. It shares
// only the rule for one face with the real code, and flow.tests checks that against theory.
import ./flow { Barrier, Side, Step }
import ./grid { Grid }
import ./units { Height, wall }

pub data PlainSurface {
  width: Int,
  ground: List<Height>,
  barrier: List<Barrier>,
  depth: List<Int>,
  peak: List<Int>,
  recent_peak: List<Int>,
  passing: List<Int>,
  flooded_at: List<i32?>,
  faces: List<Face>,
}

pub data Face { from: Int, to: Int, current: F32 = 0.0 }

pub fn PlainSurface.new(ground: Grid<Height>) -> PlainSurface {
  size = ground.cells.size
  var faces = List<Face>()
  for at in 0..size {
    if at % ground.width + 1 < ground.width { faces.push(Face { from: at, to: at + 1 }) }
    if at + ground.width < size { faces.push(Face { from: at, to: at + ground.width }) }
  }

  PlainSurface {
    width: ground.width,
    ground: ground.cells,
    barrier: ground.cells.map(crest => Barrier { crest }),
    depth: List.filled(size, 0),
    peak: List.filled(size, 0),
    recent_peak: List.filled(size, 0),
    passing: List.filled(size, 0),
    flooded_at: List.filled(size, none),
    faces: faces.filter(face => ground.cells[face.from] != wall and ground.cells[face.to] != wall),
  }
}

fn PlainSurface.count_water(edit self, at: Int) {
  @peak[at] = max(@peak[at], @depth[at] - @passing[at])
  @recent_peak[at] = max(@recent_peak[at], @depth[at] - @passing[at])
}

pub fn PlainSurface.restart_peaks(edit self) {
  for at, depth in @depth { @recent_peak[at] = max(depth - @passing[at], 0) }
}

pub fn PlainSurface.set_depth(edit self, at: Int, depth: Int) {
  @depth[at] = depth
  @count_water(at)
}

pub fn PlainSurface.set_passing(edit self, at: Int, amount: Int) {
  @passing[at] = amount
  @count_water(at)
}

pub fn PlainSurface.pour(edit self, at: Int, amount: Int) { @set_depth(at, @depth[at] + amount) }

pub fn PlainSurface.step(edit self, step: Step) {
  before = List.filled_by(@depth.size, at => Side {
    depth: i32(@depth[at]),
    ground: @ground[at],
    barrier: @barrier[at],
  })

  for edit face in @faces {
    crossing = flow.cross(before[face.from], before[face.to], face.current, step)
    face.current = crossing.current
    @depth[face.from] -= crossing.moved
    @depth[face.to] += crossing.moved
  }

  for at in 0..@depth.size { @count_water(at) }
}

// Returns what fell and what drained.
pub fn PlainSurface.end_spell(
  edit self,
  rain: Int,
  drain: Int,
  flood_depth: Int,
  time: i32,
) -> (Int, Int) {
  var rained = 0, drained = 0
  for at, depth in copy @depth {
    if @ground[at] == wall { continue }
    rained += rain
    drained += min(depth + rain, drain)
    @set_depth(at, max(depth + rain - drain, 0))
    if @peak[at] >= flood_depth and @flooded_at[at] is none { @flooded_at[at] = time }
  }

  (rained, drained)
}
