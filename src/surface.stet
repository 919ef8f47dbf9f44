// The water on the whole city, as patches that threads own.
//
// A patch that's awake belongs to one thread's *territory*. In a step, each patch fills its halo
// from the borders that its neighbors posted last time, moves its water, and posts its new borders
// in a second set of lists. No thread reads what another is writing, so it can't matter which
// thread has a patch, or which finishes first.
//
// A patch may sleep only while it's at rest and no neighbor's bordering row is wet. A step would
// change nothing in such a patch. Whatever wets a bordering row wakes the patch that it faces.
import parallel
import ./flow { Step }
import ./grid { Cell, Grid }
import ./patch {
  Borders, Direction, Edge, Halo, Patch, Scratch, Weather, dry_edge, is_wet, opposite, side,
}
import ./tiling { PatchId, Spot, Threads, Tiling, owner }
import ./units { Depth, Height, wall }

pub type Surface {
  pub readonly ground: Frozen<Grid<Height>>,
  open_cells: Size,
  directory: Directory,
  territories: List<Territory>,
  next_borders: List<List<Borders>>,
  // The greatest depth after the last step or weather, or any greater one that's been set since.
  pub readonly deepest: Depth = 0,
  pub readonly is_between_spells: Bool = true,
}

// What all threads may read during a step. `borders` has a list for each territory, in its order.
type Directory { tiling: Tiling, places: List<Place>, borders: List<List<Borders>> }

type Place = asleep(Patch) | awake(Seat)
data Seat { territory: Size, slot: Size }

const dry_borders: Borders = [dry_edge; 4]

type Holding { id: PatchId, patch: Patch }

type Territory {
  holdings: List<Holding> = [],
  report: Report = Report {},
  scratch: Box<Scratch> = Box.of(Scratch()),
}

// What a thread found in its last pass over its patches.
type Report {
  deepest: Depth = 0,
  drained: Int = 0,
  stored: Int = 0,
  open_cells: Int = 0,
  to_wake: List<PatchId> = [],
}

// The units that fell and that drained in one spell of weather, and those left in all cells after
// it.
pub data Tally { rained: Int, drained: Int, stored: Int }

pub fn Surface.new(
  take ground: Frozen<Grid<Height>>,
  starting_depth: fn(Cell) -> Depth,
) -> Surface {
  tiling = Tiling(ground.width, ground.height)
  places = parallel.filled_by(
    tiling.patch_count(),
    id => Place.asleep(Patch.dry(ground.value, tiling.corner(id))),
  )
  var surface = Surface {
    open_cells: ground.cells.count(height => height != wall),
    ground,
    directory: Directory { tiling, places, borders: [[]] },
    territories: [Territory {}],
    next_borders: [[]],
  }

  for y in 0..surface.ground.height {
    for x in 0..surface.ground.width {
      depth = starting_depth(Cell { x, y })
      if depth > 0 { surface.set_depth(Cell { x, y }, depth) }
    }
  }

  surface.sweep(
    (_, edit holding, edit report, _) => report.note_depth(holding.patch.record_peaks())
  )
  surface
}

pub fn Surface.step(edit self, step: Step) {
  @is_between_spells = false
  (ground, is_deep) = (@ground, @deepest >= flow.quick_depth)
  @sweep((directory, edit holding, edit report, edit scratch) => {
    halo = directory.halo(holding.id)
    if is_deep { holding.patch.allow_for_depth(ground.value, halo) }
    report.note_depth(holding.patch.step(step, halo, edit scratch))
  })
}

// Applies a spell of weather, and then gives `time` to each cell that has newly reached
// `flood_depth`.
pub fn Surface.end_spell(edit self, weather: Weather, flood_depth: Depth, time: i32) -> Tally {
  require flood_depth > 0

  @is_between_spells = true
  if weather.rain > weather.drain {
    for id in 0..@directory.places.size { _ = @wake(id) }
  }

  @sweep((_, edit holding, edit report, _) => {
    report.drained += holding.patch.rain_and_drain(weather)
    report.note_depth(holding.patch.record_peaks())
    holding.patch.mark_flooded(flood_depth, time)
    report.stored += holding.patch.stored()
    report.open_cells += holding.patch.open_cells
  })

  // In a patch that's still asleep, the drains take all the rain.
  open_cells_asleep = @open_cells - @territories.sum(territory => territory.report.open_cells)
  Tally {
    rained: @open_cells * weather.rain,
    drained: @territories.sum(territory => territory.report.drained)
      + open_cells_asleep * weather.rain,
    stored: @territories.sum(territory => territory.report.stored),
  }
}

// Puts dry patches to sleep, and shares the rest equally among this many threads.
pub fn Surface.redraw(edit self, threads: Threads) {
  // A patch that flooded, dried and fell asleep within a spell would get no flood times.
  require @is_between_spells

  var staying = List<(Holding, Seat)>()
  for territory in take replace(edit @territories, List.filled(threads, Territory {})) {
    for holding in take territory.holdings {
      :awake(seat) = @directory.places[holding.id] else panic("a patch in a territory is awake")
      if holding.patch.is_at_rest() and @directory.has_dry_halo(holding.id) {
        @directory.places[holding.id] = :asleep(holding.patch)
      } else {
        staying.push((holding, seat))
      }
    }
  }

  staying.sort_by(((holding, _)) => holding.id)
  awake = staying.size
  var borders = List.filled(threads, List<Borders>())
  for rank, (holding, old_seat) in take staying {
    territory = owner(rank, awake, threads)
    @directory.places[holding.id] = :awake(Seat { territory, slot: borders[territory].size })
    borders[territory].push(@directory.borders[old_seat.territory][old_seat.slot])
    @territories[territory].holdings.push(holding)
  }

  @directory.borders = borders
  @next_borders = List.filled(threads, List<Borders>())
}

pub fn Surface.depth(self, cell: Cell) -> Depth {
  spot = @directory.tiling.locate(cell)
  @patch(spot.patch).depth_at(spot.x, spot.y)
}

pub fn Surface.peak(self, cell: Cell) -> Depth {
  spot = @directory.tiling.locate(cell)
  @patch(spot.patch).peak_at(spot.x, spot.y)
}

pub fn Surface.flood_time(self, cell: Cell) -> i32? {
  spot = @directory.tiling.locate(cell)
  @patch(spot.patch).flood_time_at(spot.x, spot.y)
}

pub fn Surface.set_depth(edit self, cell: Cell, depth: Depth) {
  if depth == @depth(cell) { return }
  spot = @directory.tiling.locate(cell)
  seat = @wake(spot.patch)
  @seated(seat).set_depth(spot.x, spot.y, depth)
  @deepest = max(@deepest, depth)
  for toward in Direction.all {
    neighbor = @directory.copier_of(spot, toward) else continue
    along = if toward.dx == 0 { spot.x } else { spot.y }
    @directory.borders[seat.territory][seat.slot][Int(toward)][along] = depth
    _ = @wake(neighbor)
  }
}

// Sets the height that water has to top to get into or out of a cell.
pub fn Surface.set_crest(edit self, cell: Cell, height: Height) {
  ground = @ground
  spot = @directory.tiling.locate(cell)
  seat = @wake(spot.patch)
  @seated(seat).set_crest(ground.value, spot.x, spot.y, height)
  for toward in Direction.all {
    neighbor = @wake(@directory.copier_of(spot, toward) else continue)
    @seated(neighbor)
      .set_crest(ground.value, spot.x - side * toward.dx, spot.y - side * toward.dy, height)
  }
}

// Has each thread update its own patches and post their borders, and then wakes the patches that
// water has reached.
inline fn Surface.sweep(
  edit self,
  update: pure fn(Directory, edit Holding, edit Report, edit Scratch),
) {
  edit territories = @territories[..]
  edit next_borders = @next_borders[..]
  directory = @directory
  parallel.each_index(territories.size, thread => {
    edit territory = territories[thread]
    edit posted = next_borders[thread]
    posted.grow_to(territory.holdings.size, dry_borders)
    var report = Report {}
    for slot, edit holding in territory.holdings {
      update(directory, edit holding, edit report, edit territory.scratch.value)
      directory.post_borders(holding, edit posted[slot], edit report.to_wake)
    }

    territory.report = report
  })

  swap(edit @directory.borders, edit @next_borders)
  @deepest = 0
  for thread in 0..@territories.size {
    @deepest = max(@deepest, @territories[thread].report.deepest)
    for id in replace(edit @territories[thread].report.to_wake, []) { _ = @wake(id, thread) }
  }
}

// A patch that was asleep joins this territory, until the next redrawing.
fn Surface.wake(edit self, id: PatchId, territory: Size = 0) -> Seat {
  if @directory.places[id] is :awake(seat) { return seat }
  seat = Seat { territory, slot: @territories[territory].holdings.size }
  :asleep(patch) = replace(edit @directory.places[id], :awake(seat)) else panic("it wasn't awake")
  @territories[territory].holdings.push(Holding { id, patch })
  @directory.borders[territory].push(dry_borders)
  seat
}

fn Surface.seated(self, seat: Seat) -> edit Patch {
  @territories[seat.territory].holdings[seat.slot].patch
}

fn Surface.patch(self, id: PatchId) -> read Patch {
  match @directory.places[id] {
    :asleep(patch) => patch
    :awake(seat) => @seated(seat)
  }
}

fn Report.note_depth(edit self, depth: Depth) { @deepest = max(@deepest, depth) }

// Returns the row that a neighbor posted toward this patch, or none if it's asleep or isn't there.
inline fn Directory.facing_edge(self, id: PatchId, toward: Direction) -> read Edge? {
  :awake(seat) = @places[try @tiling.neighbor(id, toward)] else return none
  @borders[seat.territory][seat.slot][Int(opposite(toward))]
}

inline fn Directory.halo(self, id: PatchId) -> Halo {
  Halo {
    north: @facing_edge(id, :north) else dry_edge,
    south: @facing_edge(id, :south) else dry_edge,
    west: @facing_edge(id, :west) else dry_edge,
    east: @facing_edge(id, :east) else dry_edge,
  }
}

fn Directory.has_dry_halo(self, id: PatchId) -> Bool {
  Direction.all.all(toward => (@facing_edge(id, toward) else dry_edge) == dry_edge)
}

fn Directory.post_borders(
  self,
  holding: Holding,
  edit borders: Borders,
  edit to_wake: List<PatchId>,
) {
  holding.patch.post(edit borders)
  for toward in Direction.all {
    neighbor = @tiling.neighbor(holding.id, toward) else continue
    if @places[neighbor] is :asleep(_) and is_wet(borders[Int(toward)]) { to_wake.push(neighbor) }
  }
}

// Returns the neighbor in this direction if it has a copy of the spot in its halo.
fn Directory.copier_of(self, spot: Spot, toward: Direction) -> PatchId? {
  if 0 <= spot.x + toward.dx < side and 0 <= spot.y + toward.dy < side { return none }
  @tiling.neighbor(spot.patch, toward)
}
