// Which thread has which patch, and the passes that threads make over them.
part of surface

// What all threads may read during a step. `borders` has a list for each territory, in its order.
type Directory {
  ground: Frozen<PackedGrid>,
  blank: Patch,  // This stands in for an untouched patch, and the one after a territory's last.
  tiling: Tiling,
  places: List<Place>,
  borders: List<List<Borders>>,
}

// A patch isn't built until something wakes it. It's awake in all variants or in none.
type Place = untouched | asleep(Versions) | awake(Seats)

// One patch, as each group of variants has it.
type Versions = List<Holding>

// These are by Variant, and those that share a patch have the same seat.
type Seats = [Seat; max_variants]
data Seat { territory: Size, slot: Size }

const dry_borders: Borders = [dry_edge; 4]

type Holding {
  variants: Variants,
  id: PatchId,
  neighbors: [PatchId?; 4],  // These are by Direction.
  patch: Patch,
  tidal: List<TidalCell> = [],
}

data TidalCell { x: Offset, y: Offset, ground: Height, tide: Size }

type Territory { holdings: List<Holding> = [], report: Report = Report {} }

// What a thread found in its last pass over its patches.
type Report {
  to_wake: List<PatchId> = [],
  deepest: [Depth; max_variants] = [0; max_variants],
  sea: [Exchange; max_variants] = [Exchange {}; max_variants],
  tallies: [Tally; max_variants] = [Tally { rained: 0, drained: 0, stored: 0 }; max_variants],
}

inline fn Report.note_depth(edit self, variants: Variants, depth: Depth) {
  for variant in members(variants) { @deepest[variant] = max(@deepest[variant], depth) }
}

simd fn Territory.step(
  edit self,
  directory: Directory,
  step: Step,
  is_deep: Bool,
  next_tides: [Height],
  edit posted: [Borders],
) {
  var scratch = Scratch()
  for slot in 0..@holdings.size {
    halo = directory.halo(@holdings[slot])
    if is_deep {
      @holdings[slot].patch.allow_for_depth(directory.ground.value, halo)
    }

    deepest = if slot + 1 < @holdings.size {
      // Some of the next halo may be in another core's cache.
      directory.halo(@holdings[slot + 1]).prefetch()
      @holdings[slot].patch.step(step, halo, edit scratch, @holdings[slot + 1].patch)
    } else {
      @holdings[slot].patch.step(step, halo, edit scratch, directory.blank)
    }

    @report.note_depth(@holdings[slot].variants, deepest)
    if not (next_tides.is_empty() or @holdings[slot].tidal.is_empty()) {
      @holdings[slot].hold_tides(next_tides, edit @report)
    }

    directory.post_borders(@holdings[slot], edit posted[slot], edit @report.to_wake)
  }
}

fn Holding.hold_tides(edit self, levels: [Height], edit report: Report) {
  var sea = Exchange {}, deepest: Depth = 0
  for cell in @tidal {
    depth = max(levels[cell.tide] - cell.ground, 0) * units_per_mm
    rise = depth - @patch.depth_at(cell.x, cell.y)
    @patch.set_depth(cell.x, cell.y, depth)
    sea.came_in += max(rise, 0)
    sea.went_out += max(-rise, 0)
    deepest = max(deepest, depth)
  }

  report.note_depth(@variants, deepest)
  for variant in members(@variants) { report.sea[variant].add(sea) }
}

inline fn Surface.update_each(edit self, update: pure fn(edit Holding, edit Report)) {
  @sweep((directory, edit territory, edit posted) => {
    for slot, edit holding in territory.holdings {
      update(edit holding, edit territory.report)
      directory.post_borders(holding, edit posted[slot], edit territory.report.to_wake)
    }
  })
}

// Has the threads update their territories and post their borders, and then wakes the patches that
// water has reached.
inline fn Surface.sweep(edit self, update: pure fn(Directory, edit Territory, edit [Borders])) {
  edit territories = @territories[..]
  edit next_borders = @next_borders[..]
  directory = @directory
  parallel.each_index(territories.size, at => {
    edit territory = territories[at]
    edit posted = next_borders[at]
    posted.grow_to(territory.holdings.size, dry_borders)
    territory.report = Report {}
    update(directory, edit territory, edit posted[..])
  })

  swap(edit @directory.borders, edit @next_borders)
  for at in 0..@territories.size {
    for variant in members(@variants) {
      @deepest[variant] = max(@deepest[variant], @territories[at].report.deepest[variant])
      @sea[variant].add(@territories[at].report.sea[variant])
    }

    // Only reading a report leaves it in its own core's cache.
    if @territories[at].report.to_wake.is_empty() { continue }
    for id in replace(edit @territories[at].report.to_wake, []) { _ = @wake(id, at) }
  }
}

// Puts dry patches to sleep, and shares the rest among this many territories, by their work.
pub fn Surface.redraw(edit self, territories: Size) {
  require territories > 0

  // A patch that flooded, dried and fell asleep within a spell would get no flood times.
  require @is_between_spells

  var staying = List<Versions>()
  for versions in take @take_versions() {
    if versions.all(holding => @directory.may_sleep(holding)) {
      id = versions[0].id
      @directory.places[id] = :asleep(versions)
    } else {
      staying.push(versions)
    }
  }

  old_borders = @clear_territories(territories)
  all_work = staying.sum(versions => work_in(versions))
  var work_before = 0
  for versions in take staying {
    territory = owner(work_before, all_work, territories)
    work_before += work_in(versions)
    for holding in take versions {
      old_seat = @directory.seats(holding.id)[first(holding.variants)]
      @seat(holding, territory, old_borders[old_seat.territory][old_seat.slot])
    }
  }
}

fn work_in(versions: [Holding]) -> Size { versions.sum(holding => holding.patch.work()) }

fn Directory.may_sleep(self, holding: Holding) -> Bool {
  holding.tidal.is_empty()
    and holding.patch.is_at_rest()
    and members(holding.variants).all(variant => @halo_in(variant, holding.neighbors).is_dry())
}

// Empties the territories, and returns their patches in order.
fn Surface.take_versions(edit self) -> List<Versions> {
  var holdings = List<Holding>(), patches = List<Versions>()
  for edit territory in @territories { holdings.append(replace(edit territory.holdings, [])) }
  holdings.sort_by(holding => holding.id)
  for holding in take holdings {
    if patches.last() is some(versions) and versions[0].id == holding.id {
      patches[patches.size - 1].push(holding)
    } else {
      patches.push([holding])
    }
  }

  if @variants.count_ones() > 1 {
    patches.parallel_each((_, edit versions) => rejoin(edit versions))
  }

  patches
}

// Returns the borders that were posted.
fn Surface.clear_territories(edit self, count: Size) -> List<List<Borders>> {
  @territories = List.filled(count, Territory {})
  @next_borders = List.filled(count, List<Borders>())
  replace(edit @directory.borders, List.filled(count, List<Borders>()))
}

fn Surface.seat(edit self, take holding: Holding, territory: Size, borders: Borders) {
  seat = Seat { territory, slot: @territories[territory].holdings.size }
  edit place = @directory.places[holding.id]
  var seats = if place is :awake(others) { others } else { [seat; max_variants] }
  for variant in members(holding.variants) { seats[variant] = seat }
  place = :awake(seats)
  @territories[territory].holdings.push(holding)
  @directory.borders[territory].push(borders)
}

pub fn Surface.awake_patches(self) -> Size {
  @territories.sum(territory => territory.holdings.size)
}

fn Surface.wake_all(edit self) {
  if @directory.places.all(place => place is :awake(_)) { return }
  (ground, tiling, variants) = (@ground, @directory.tiling, @variants)
  @directory.places.parallel_each((id, edit place) => {
    if place is :untouched {
      place = :asleep([Holding.dry(ground.value, tiling, id, variants)])
    }
  })

  count = @directory.places.size
  for id in 0..count { _ = @wake(id, owner(id, count, @territories.size)) }
}

// A patch that was asleep joins this territory, until the next redrawing.
fn Surface.wake(edit self, id: PatchId, territory: Size = 0) -> Seats {
  if @directory.places[id] is :awake(seats) { return seats }
  versions = match replace(edit @directory.places[id], :untouched) {
    :asleep(sleepers) => sleepers
    else => [Holding.dry(@ground.value, @directory.tiling, id, @variants)]
  }

  for holding in take versions { @seat(holding, territory, dry_borders) }
  @directory.seats(id)
}

fn Holding.dry(ground: PackedGrid, tiling: Tiling, id: PatchId, variants: Variants) -> Holding {
  neighbors = neighbors_of(tiling, id)
  Holding { variants, id, neighbors, patch: Patch.dry(ground, tiling.corner(id)) }
}

fn neighbors_of(tiling: Tiling, id: PatchId) -> [PatchId?; 4] {
  var neighbors: [PatchId?; 4] = [none; 4]
  for toward in Direction.all { neighbors[Int(toward)] = tiling.neighbor(id, toward) }
  neighbors
}

fn Surface.seated(self, seat: Seat) -> edit Holding {
  @territories[seat.territory].holdings[seat.slot]
}

fn Surface.patch(self, id: PatchId, variant: Variant) -> read Patch {
  match @directory.places[id] {
    :untouched => @directory.blank
    :awake(seats) => @seated(seats[variant]).patch
    :asleep(versions) => {
      (versions.first_where(holding => has(holding.variants, variant))
        else panic("each variant has a version")).patch
    }
  }
}

fn Directory.seats(self, id: PatchId) -> Seats {
  :awake(seats) = @places[id] else panic("a patch in a territory is awake")
  seats
}

// Returns the row that a neighbor posted toward this patch. It's dry if that's asleep or isn't
// there.
inline fn Directory.facing_edge(
  self,
  variant: Variant,
  neighbor: PatchId?,
  toward: Direction,
) -> read Edge {
  :awake(seats) = @places[neighbor else return dry_edge] else return dry_edge
  seat = seats[variant]
  @borders[seat.territory][seat.slot][Int(opposite(toward))]
}

inline fn Directory.halo(self, holding: Holding) -> Halo {
  from self

  @halo_in(first(holding.variants), holding.neighbors)
}

inline fn Directory.halo_in(self, variant: Variant, take neighbors: [PatchId?; 4]) -> Halo {
  Halo {
    north: @facing_edge(variant, neighbors[Int(Direction.north)], :north),
    south: @facing_edge(variant, neighbors[Int(Direction.south)], :south),
    west: @facing_edge(variant, neighbors[Int(Direction.west)], :west),
    east: @facing_edge(variant, neighbors[Int(Direction.east)], :east),
  }
}

inline fn Directory.post_borders(
  self,
  holding: Holding,
  edit borders: Borders,
  edit to_wake: List<PatchId>,
) {
  holding.patch.post(edit borders)
  for toward in Direction.all {
    neighbor = holding.neighbors[Int(toward)] else continue
    if @places[neighbor] is not :awake(_) and is_wet(borders[Int(toward)]) {
      to_wake.push(neighbor)
    }
  }
}

// Returns the neighbor in this direction if it has a copy of the spot in its halo.
fn Directory.copier_of(self, spot: Spot, toward: Direction) -> PatchId? {
  if 0 <= spot.x + toward.dx < side and 0 <= spot.y + toward.dy < side { return none }
  @tiling.neighbor(spot.patch, toward)
}
