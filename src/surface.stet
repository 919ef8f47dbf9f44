// The water on the whole city, as patches that threads own.
//
// A patch that's awake belongs to a *territory*, which one thread steps. Each patch takes its halo
// from the borders that its neighbors posted last time, moves its water, and posts its new borders
// in a second set of lists. No thread reads what another is writing, so it can't matter which
// thread has a patch, or which finishes first.
//
// A patch may sleep only while it's at rest and no neighbor's bordering row is wet. A step would
// change nothing in such a patch. Whatever wets a bordering row wakes the patch that it faces.
import arrays
import parallel
import ./flow { Step }
import ./grid { Cell }
import ./packed_grid { PackedGrid }
import ./patch {
  Borders, Direction, Edge, Halo, Layer, Offset, Patch, Scratch, Weather, dry_edge, is_wet,
  opposite, side,
}
import ./tiling { PatchId, Spot, Tiling, owner }
import ./units { Depth, Height, units_per_mm, wall }

pub type Surface {
  pub readonly ground: Frozen<PackedGrid>,
  open_cells: Size,
  directory: Directory,
  territories: List<Territory>,
  next_borders: List<List<Borders>>,
  // The greatest depth after the last step or weather, or any greater one that's been set since.
  pub readonly deepest: Depth = 0,
  // This is the total for all of its tides so far.
  pub readonly sea: Exchange = Exchange {},
  pub readonly is_between_spells: Bool = true,
}

// What all threads may read during a step. `borders` has a list for each territory, in its order.
type Directory {
  ground: Frozen<PackedGrid>,
  blank: Patch,  // This stands in for an untouched patch, and the one after a territory's last.
  tiling: Tiling,
  places: List<Place>,
  borders: List<List<Borders>>,
}

// A patch isn't built until something wakes it.
type Place = untouched | asleep(Box<Patch>) | awake(Seat)
data Seat { territory: Size, slot: Size }

const dry_borders: Borders = [dry_edge; 4]

// `neighbors` is by Direction.
type Holding { id: PatchId, neighbors: [PatchId?; 4], patch: Patch, tidal: List<TidalCell> = [] }
type Territory { holdings: List<Holding> = [], report: Report = Report {} }

data TidalCell { x: Offset, y: Offset, ground: Height, tide: Size }

// The units that the sea brought and took.
pub data Exchange { came_in: Int = 0, went_out: Int = 0 }

// What a thread found in its last pass over its patches.
type Report {
  deepest: Depth = 0,
  drained: Int = 0,
  stored: Int = 0,
  open_cells: Int = 0,
  sea: Exchange = Exchange {},
  to_wake: List<PatchId> = [],
}

// The units that fell and that drained in one spell of weather, and those left in all cells after
// it.
pub data Tally { rained: Int, drained: Int, stored: Int }

pub fn Surface.dry(take ground: Frozen<PackedGrid>) -> Surface {
  tiling = Tiling(ground.width, ground.height)
  var open_cells = ground.width * ground.height
  for y in 0..ground.height {
    ground.each_at_least(y, wall, _ => { open_cells -= 1 })
  }

  Surface {
    open_cells,
    ground,
    directory: Directory {
      ground,
      blank: Patch.dry(ground.value, tiling.corner(0)),
      tiling,
      places: List.filled(tiling.patch_count(), Place.untouched),
      borders: [[]],
    },
    territories: [Territory {}],
    next_borders: [[]],
  }
}

pub fn Surface.new(take ground: Frozen<PackedGrid>, starting_depth: fn(Cell) -> Depth) -> Surface {
  var surface = Surface.dry(ground)
  for y in 0..surface.ground.height {
    for x in 0..surface.ground.width {
      depth = starting_depth(Cell { x, y })
      if depth > 0 { surface.set_depth(Cell { x, y }, depth) }
    }
  }

  surface.update_each(
    (edit holding, edit report) => report.note_depth(holding.patch.record_peaks())
  )
  surface
}

// Makes these cells follow the tide with this number. Their patches never sleep.
pub fn Surface.add_tide(edit self, tide: Size, cells: [Cell]) {
  for cell in cells {
    spot = @directory.tiling.locate(cell)
    seat = @wake(spot.patch)
    tidal = TidalCell { x: spot.x, y: spot.y, ground: @ground.at(cell), tide }
    @territories[seat.territory].holdings[seat.slot].tidal.push(tidal)
  }
}

// Fills or empties each tide's cells to its level.
pub fn Surface.hold_tides(edit self, levels: [Height]) {
  if levels.is_empty() { return }
  deepest = @deepest
  @update_each((edit holding, edit report) => holding.hold_tides(levels, edit report))
  @deepest = max(@deepest, deepest)
}

fn Holding.hold_tides(edit self, levels: [Height], edit report: Report) {
  var sea = report.sea, deepest = report.deepest
  for cell in @tidal {
    depth = max(levels[cell.tide] - cell.ground, 0) * units_per_mm
    rise = depth - @patch.depth_at(cell.x, cell.y)
    @patch.set_depth(cell.x, cell.y, depth)
    sea.came_in += max(rise, 0)
    sea.went_out += max(-rise, 0)
    deepest = max(deepest, depth)
  }

  (report.sea, report.deepest) = (sea, deepest)
}

// If it's given the tides' next levels, it then does `hold_tides` in the same pass.
pub fn Surface.step(edit self, step: Step, next_tides: [Height] = []) {
  @is_between_spells = false
  is_deep = @deepest >= flow.quick_depth
  @sweep((directory, edit territory, edit posted) => {
    territory.step(directory, step, is_deep, next_tides, edit posted)
  })
}

simd fn Territory.step(
  edit self,
  directory: Directory,
  step: Step,
  is_deep: Bool,
  next_tides: [Height],
  edit posted: [Borders],
) {
  var scratch = Scratch()
  for slot in 0..@holdings.size {
    halo = directory.halo(@holdings[slot].neighbors)
    if is_deep {
      @holdings[slot].patch.allow_for_depth(directory.ground.value, halo)
    }

    deepest = if slot + 1 < @holdings.size {
      // Some of the next halo may be in another core's cache.
      directory.halo(@holdings[slot + 1].neighbors).prefetch()
      @holdings[slot].patch.step(step, halo, edit scratch, @holdings[slot + 1].patch)
    } else {
      @holdings[slot].patch.step(step, halo, edit scratch, directory.blank)
    }

    @report.note_depth(deepest)
    if not next_tides.is_empty() { @holdings[slot].hold_tides(next_tides, edit @report) }
    directory.post_borders(@holdings[slot], edit posted[slot], edit @report.to_wake)
  }
}

// Applies a spell of weather, and then gives `time` to each cell that has newly reached
// `flood_depth`.
pub fn Surface.end_spell(edit self, weather: Weather, flood_depth: Depth, time: i32) -> Tally {
  require flood_depth > 0

  @is_between_spells = true
  if weather.rain > weather.drain { @wake_all() }
  @update_each((edit holding, edit report) => {
    found = holding.patch.end_spell(weather, flood_depth, time)
    report.drained += found.drained
    report.note_depth(found.deepest)
    report.stored += holding.patch.stored()
    report.open_cells += holding.patch.open_cells
  })

  // In a patch that's still asleep, the drains take all the rain.
  open_cells_asleep = @open_cells - @territories.sum(territory => territory.report.open_cells)
  Tally {
    rained: @open_cells * weather.rain,
    drained: @territories.sum(territory => territory.report.drained)
      + open_cells_asleep * weather.rain,
    stored: @territories.sum(territory => territory.report.stored),
  }
}

// Puts dry patches to sleep, and shares the rest among this many territories, by their work.
pub fn Surface.redraw(edit self, territories: Size) {
  require territories > 0

  // A patch that flooded, dried and fell asleep within a spell would get no flood times.
  require @is_between_spells

  var staying = List<(Holding, Seat)>()
  for territory in take replace(edit @territories, List.filled(territories, Territory {})) {
    for holding in take territory.holdings {
      :awake(seat) = @directory.places[holding.id] else panic("a patch in a territory is awake")
      is_idle = holding.tidal.is_empty() and holding.patch.is_at_rest()
      if is_idle and @directory.halo(holding.neighbors).is_dry() {
        @directory.places[holding.id] = :asleep(Box.of(holding.patch))
      } else {
        staying.push((holding, seat))
      }
    }
  }

  staying.sort_by(((holding, _)) => holding.id)
  all_work = staying.sum(((holding, _)) => holding.patch.work())
  var work_before = 0
  var borders = List.filled(territories, List<Borders>())
  for (holding, old_seat) in take staying {
    territory = owner(work_before, all_work, territories)
    work_before += holding.patch.work()
    @directory.places[holding.id] = :awake(Seat { territory, slot: borders[territory].size })
    borders[territory].push(@directory.borders[old_seat.territory][old_seat.slot])
    @territories[territory].holdings.push(holding)
  }

  @directory.borders = borders
  @next_borders = List.filled(territories, List<Borders>())
}

pub fn Surface.awake_patches(self) -> Size {
  @territories.sum(territory => territory.holdings.size)
}

pub fn Surface.depth(self, cell: Cell) -> Depth {
  spot = @directory.tiling.locate(cell)
  @patch(spot.patch).depth_at(spot.x, spot.y)
}

pub fn Surface.peak(self, cell: Cell) -> Depth {
  spot = @directory.tiling.locate(cell)
  @patch(spot.patch).peak_at(spot.x, spot.y)
}

pub fn Surface.flood_time(self, cell: Cell) -> i32? {
  spot = @directory.tiling.locate(cell)
  @patch(spot.patch).flood_time_at(spot.x, spot.y)
}

pub fn Surface.read_row(self, layer: Layer, y: Size, edit row: [i32]) {
  require row.size == @ground.width, y < @ground.height

  row.fill(layer.if_never_wet)
  for x in 0..row.size by side {
    spot = @directory.tiling.locate(Cell { x, y })
    if @directory.places[spot.patch] is :untouched { continue }
    end = min(x + side, row.size)
    @patch(spot.patch).read_row(layer, spot.y, edit row[x..end])
  }
}

pub fn Surface.flooded_cells(self) -> Int {
  var count = 0
  for id in 0..@directory.places.size { count += @patch(id).flooded_cells() }
  count
}

pub fn Surface.set_depth(edit self, cell: Cell, depth: Depth) {
  if depth == @depth(cell) { return }
  spot = @directory.tiling.locate(cell)
  seat = @wake(spot.patch)
  @seated(seat).set_depth(spot.x, spot.y, depth)
  @deepest = max(@deepest, depth)
  for toward in Direction.all {
    neighbor = @directory.copier_of(spot, toward) else continue
    along = if toward.dx == 0 { spot.x } else { spot.y }
    @directory.borders[seat.territory][seat.slot][Int(toward)][along] = depth
    _ = @wake(neighbor)
  }
}

// Sets the height that water has to top to get into or out of a cell.
pub fn Surface.set_crest(edit self, cell: Cell, height: Height) {
  ground = @ground
  spot = @directory.tiling.locate(cell)
  seat = @wake(spot.patch)
  @seated(seat).set_crest(ground.value, spot.x, spot.y, height)
  for toward in Direction.all {
    neighbor = @wake(@directory.copier_of(spot, toward) else continue)
    @seated(neighbor)
      .set_crest(ground.value, spot.x - side * toward.dx, spot.y - side * toward.dy, height)
  }
}

inline fn Surface.update_each(edit self, update: pure fn(edit Holding, edit Report)) {
  @sweep((directory, edit territory, edit posted) => {
    for slot, edit holding in territory.holdings {
      update(edit holding, edit territory.report)
      directory.post_borders(holding, edit posted[slot], edit territory.report.to_wake)
    }
  })
}

// Has the threads update their territories and post their borders, and then wakes the patches that
// water has reached.
inline fn Surface.sweep(edit self, update: pure fn(Directory, edit Territory, edit [Borders])) {
  edit territories = @territories[..]
  edit next_borders = @next_borders[..]
  directory = @directory
  parallel.each_index(territories.size, at => {
    edit territory = territories[at]
    edit posted = next_borders[at]
    posted.grow_to(territory.holdings.size, dry_borders)
    territory.report = Report {}
    update(directory, edit territory, edit posted[..])
  })

  swap(edit @directory.borders, edit @next_borders)
  @deepest = 0
  for at in 0..@territories.size {
    @deepest = max(@deepest, @territories[at].report.deepest)
    @sea.came_in += @territories[at].report.sea.came_in
    @sea.went_out += @territories[at].report.sea.went_out

    // Only reading a report leaves it in its own core's cache.
    if @territories[at].report.to_wake.is_empty() { continue }
    for id in replace(edit @territories[at].report.to_wake, []) { _ = @wake(id, at) }
  }
}

fn Surface.wake_all(edit self) {
  if @awake_patches() == @directory.places.size { return }
  (ground, tiling) = (@ground, @directory.tiling)
  @directory.places.parallel_each((id, edit place) => {
    if place is :untouched {
      place = :asleep(Box.of(Patch.dry(ground.value, tiling.corner(id))))
    }
  })

  count = @directory.places.size
  for id in 0..count { _ = @wake(id, owner(id, count, @territories.size)) }
}

// A patch that was asleep joins this territory, until the next redrawing.
fn Surface.wake(edit self, id: PatchId, territory: Size = 0) -> Seat {
  if @directory.places[id] is :awake(seat) { return seat }
  seat = Seat { territory, slot: @territories[territory].holdings.size }
  patch = match replace(edit @directory.places[id], :awake(seat)) {
    :untouched => Patch.dry(@ground.value, @directory.tiling.corner(id))
    :asleep(sleeper) => take sleeper.value
    :awake(_) => panic("it wasn't awake")
  }

  neighbors = arrays.map(Direction.all, toward => @directory.tiling.neighbor(id, toward))
  @territories[territory].holdings.push(Holding { id, neighbors, patch })
  @directory.borders[territory].push(dry_borders)
  seat
}

fn Surface.seated(self, seat: Seat) -> edit Patch {
  @territories[seat.territory].holdings[seat.slot].patch
}

fn Surface.patch(self, id: PatchId) -> read Patch {
  match @directory.places[id] {
    :untouched => @directory.blank
    :asleep(patch) => patch.value
    :awake(seat) => @seated(seat)
  }
}

fn Report.note_depth(edit self, depth: Depth) { @deepest = max(@deepest, depth) }

// Returns the row that a neighbor posted toward this patch. It's dry if that's asleep or isn't
// there.
inline fn Directory.facing_edge(self, neighbor: PatchId?, toward: Direction) -> read Edge {
  :awake(seat) = @places[neighbor else return dry_edge] else return dry_edge
  @borders[seat.territory][seat.slot][Int(opposite(toward))]
}

inline fn Directory.halo(self, take neighbors: [PatchId?; 4]) -> Halo {
  Halo {
    north: @facing_edge(neighbors[Int(Direction.north)], :north),
    south: @facing_edge(neighbors[Int(Direction.south)], :south),
    west: @facing_edge(neighbors[Int(Direction.west)], :west),
    east: @facing_edge(neighbors[Int(Direction.east)], :east),
  }
}

inline fn Directory.post_borders(
  self,
  holding: Holding,
  edit borders: Borders,
  edit to_wake: List<PatchId>,
) {
  holding.patch.post(edit borders)
  for toward in Direction.all {
    neighbor = holding.neighbors[Int(toward)] else continue
    if @places[neighbor] is not :awake(_) and is_wet(borders[Int(toward)]) {
      to_wake.push(neighbor)
    }
  }
}

// Returns the neighbor in this direction if it has a copy of the spot in its halo.
fn Directory.copier_of(self, spot: Spot, toward: Direction) -> PatchId? {
  if 0 <= spot.x + toward.dx < side and 0 <= spot.y + toward.dy < side { return none }
  @tiling.neighbor(spot.patch, toward)
}
