// The water on the whole city, as patches that threads own.
//
// A patch that's awake belongs to a *territory*, which one thread steps. Each patch takes its halo
// from the borders that its neighbors posted last time, moves its water, and posts its new borders
// in a second set of lists. No thread reads what another is writing, so it can't matter which
// thread has a patch, or which finishes first.
//
// A patch may sleep only while it's at rest and no neighbor's bordering row is wet. A step would
// change nothing in such a patch. Whatever wets a bordering row wakes the patch that it faces.
part seating
part territories
part variants
part passes
part proofs/seats
part proofs/sweeps
part proofs/unseating
part proofs/parking
part proofs/times

import parallel
import ./flow { Barrier, Step }
import ./grid { Cell }
import ./packed_grid { PackedGrid }
import ./patch {
  Borders, Direction, Edge, Halo, HaloOffset, Layer, Offset, PackedPatch, Patch, Scratch, Timing,
  Weather, dry_edge, edge_x, edge_y, is_wet, opposite, side,
}
import ./tiling { Neighbors, PatchId, Spot, Tiling, owner }
import ./units { Depth, Height, Held, units_per_mm, wall }

pub type Surface {
  pub readonly ground: Frozen<PackedGrid>,
  pub readonly variants: Variants = 1,
  open_cells: Size,
  directory: Directory,
  territories: List<Territory>,
  next_borders: List<List<Borders>>,
  // The greatest depth after the last step or weather, or any greater one that's been set since.
  pub readonly deepest: [Depth; max_variants] = [0; max_variants],
  // This is the total for all of its tides so far.
  pub readonly sea: [Exchange; max_variants] = [Exchange {}; max_variants],
}
  claim @variants != 0
  claim @directory.blank.is_blank() and @directory.tiling.spans(@ground.width)
  claim @directory.tiling.has_neighbors(@directory.neighbors)
  claim @directory.tiling.has_count(@directory.neighbors.size)
    and @directory.states.size == @directory.neighbors.size

// The units that the sea brought and took.
pub data Exchange { came_in: Int = 0, went_out: Int = 0 }

spec fn Exchange.net(self) -> Int { @came_in - @went_out }

fn Exchange.add(edit self, more: Exchange) {
  @came_in += more.came_in
  @went_out += more.went_out
}

// The units that fell and that drained in one spell of weather, and those left in all cells after
// it.
pub data Tally { rained: Int, drained: Int, stored: Int }

pub fn Surface.dry(take ground: Frozen<PackedGrid>) -> Surface {
  claim result.is_sound() and result.is_untimed()

  tiling = Tiling(ground.width, ground.height)
  neighbors = tiling.all_neighbors()
  var open_cells = ground.width * ground.height
  for y in 0..ground.height {
    ground.each_at_least(y, wall, _ => { open_cells -= 1 })
  }

  Surface {
    open_cells,
    ground,
    directory: Directory {
      ground,
      blank: Patch.dry(ground.value, tiling.corner(0)),
      tiling,
      states: List.filled(neighbors.size, PatchState.untouched),
      neighbors,
      borders: [[]],
    },
    territories: [Territory {}],
    next_borders: [[]],
  }
}

pub fn Surface.new(take ground: Frozen<PackedGrid>, starting_depth: fn(Cell) -> Depth) -> Surface {
  claim result.is_sound() and result.is_untimed()

  var surface = Surface.dry(ground)
  for y in 0..surface.ground.height {
    invariant surface.is_sound() and surface.is_untimed()

    for x in 0..surface.ground.width {
      depth = starting_depth(Cell { x, y })
      if depth > 0 { surface.set_depth(Cell { x, y }, depth, 0) }
    }
  }

  surface
}

// Makes these cells follow the tide with this number. Their patches never sleep.
pub fn Surface.add_tide(edit self, tide: Size, cells: [Cell]) {
  require @variants == only(0)
  claim if (old self).is_sound() { @is_sound() and @has_times_of(old self) }

  for cell in cells {
    invariant if (old self).is_sound() { @is_sound() and @has_times_of(old self) }

    spec earlier = self
    spot = @directory.tiling.locate(cell)
    seat = @wake(spot.patch)[0]
    tidal = TidalCell { x: spot.x, y: spot.y, ground: @ground.at(cell), tide }
    spec woken = self
    @seated(seat).tidal.push(tidal)
    proof if (old self).is_sound() {
      same_depths_stay_sound(woken, self, seat)
      keeping_keeps_times(earlier, woken)
      editing_keeps_times(woken, self, seat)
    }
  }
}

// Fills or empties each tide's cells to its level.
pub fn Surface.hold_tides(edit self, levels: [Height]) {
  claim if (old self).is_sound() { @is_sound() and @has_times_of(old self) }

  if levels.is_empty() { return }
  @sweep(:hold_tides(levels))
  proof if (old self).is_sound() { sweeping_keeps_times(old self, self, :hold_tides(levels)) }
}

// If it's given the tides' next levels, it then does `hold_tides` in the same pass.
pub fn Surface.step(edit self, step: Step, next_tides: [Height] = []) {
  // No thread, territory or other variant comes into what happens to a patch.
  claim if (old self).is_sound() { @is_sound() and @is_after_step(old self, step) }
  claim if (old self).is_sound() { @has_times_of(old self) }

  @part_where_halos_differ()
  is_deep = replace(edit @deepest, [0; max_variants]).any(depth => depth >= flow.quick_depth)
  spec parted = self
  @sweep(:step(step, is_deep, next_tides))
  proof if (old self).is_sound() {
    sweeping_is_a_step(old self, parted, self, step, is_deep, next_tides)
    keeping_keeps_times(old self, parted)
    sweeping_keeps_times(parted, self, :step(step, is_deep, next_tides))
  }
}

// Applies a spell of weather, and then gives `time` to each cell that has newly reached
// `flood_depth`.
pub fn Surface.end_spell(
  edit self,
  weather: Weather,
  flood_depth: Depth,
  time: i32,
) -> [Tally; max_variants] {
  require flood_depth > 0
  claim if (old self).is_sound() {
    @is_sound() and @is_after_spell(old self, weather, flood_depth, time)
  }

  claim if (old self).is_sound() and (old self).goes_by(flood_depth) and time >= 0 {
    @has_timed(old self, flood_depth, time)
  } by {
    weather_times_recent_peaks(old self, self, weather, flood_depth, time)
  }

  @deepest = [0; max_variants]
  if weather.rain > weather.drain { @wake_all() }
  spec woken = self
  @sweep(:end_spell(weather, flood_depth, time))
  proof if (old self).is_sound() {
    sweeping_ends_a_spell(old self, woken, self, weather, flood_depth, time)
  }

  // In a patch that's still asleep, the drains take all the rain.
  rained = @open_cells * weather.rain
  var totals = [Tally { rained, drained: rained, stored: 0 }; max_variants]
  for territory in @territories {
    for variant, tally in territory.report.tallies {
      totals[variant].drained += tally.drained - tally.rained
      totals[variant].stored += tally.stored
    }
  }

  totals
}

// Starts these patches' recent peaks again. Call it between a spell's end and any redrawing, when
// those that are asleep have none. It takes memory, so it's only for patches that are watched.
pub fn Surface.restart_peaks(edit self, among: Set<PatchId>) {
  claim if (old self).is_sound() { @is_sound() and @has_depths_of(old self) }
  claim if (old self).is_sound() { @has_times_of(old self) }

  if among.is_empty() { return }
  @sweep(:restart_peaks(among))
  proof if (old self).is_sound() { sweeping_keeps_times(old self, self, :restart_peaks(among)) }
}

pub fn Surface.patch_at(self, variant: Variant, cell: Cell) -> read Patch {
  require has(@variants, variant), cell.x < @ground.width
  claim every other: Cell {
    if tiling.share_a_patch(cell, other) {
      result.recent_peak_at(other.x % side, other.y % side) == @recent_peak_of(variant, other)
    }
  }

  proof tiling.one_patch_has_one_id(@directory.tiling, cell)
  proof patch.blank_has_no_recent_peaks(@directory.blank)
  @patch(@directory.tiling.locate(cell).patch, variant)
}

pub fn Surface.depth_in(self, variant: Variant, cell: Cell) -> Depth {
  require has(@variants, variant), cell.x < @ground.width
  claim result == @depth_of(variant, cell)

  spot = @directory.tiling.locate(cell)
  @patch(spot.patch, variant).depth_at(spot.x, spot.y)
}

// Results are read from a surface that has just one variant.
fn Surface.sole_patch(self, id: PatchId) -> read Patch {
  require @variants.count_ones() == 1

  @patch(id, first(@variants))
}

pub fn Surface.depth(self, cell: Cell) -> Depth {
  spot = @directory.tiling.locate(cell)
  @sole_patch(spot.patch).depth_at(spot.x, spot.y)
}

pub fn Surface.peak(self, cell: Cell) -> Depth {
  spot = @directory.tiling.locate(cell)
  @sole_patch(spot.patch).peak_at(spot.x, spot.y)
}

pub fn Surface.flood_time(self, cell: Cell) -> i32? {
  claim result == @flood_time_of(first(@variants), cell)

  spot = @directory.tiling.locate(cell)
  @sole_patch(spot.patch).flood_time_at(spot.x, spot.y)
}

pub fn Surface.read_row(self, layer: Layer, y: Size, edit row: [i32]) {
  require row.size == @ground.width, y < @ground.height

  row.fill(layer.if_never_wet)
  for x in 0..row.size by side {
    spot = @directory.tiling.locate(Cell { x, y })
    if @directory.states[spot.patch] is :untouched { continue }
    end = min(x + side, row.size)
    @sole_patch(spot.patch).read_row(layer, spot.y, edit row[x..end])
  }
}

pub fn Surface.flooded_cells(self) -> Int {
  var count = 0
  for id in 0..@directory.states.size { count += @sole_patch(id).flooded_cells() }
  count
}

pub fn Surface.set_depth(edit self, cell: Cell, depth: Depth, variant: Variant) {
  claim if (old self).is_sound() {
    @is_sound()
      and @has_gained(old self, cell, depth - (old self).depth_of(variant, cell), only(variant))
  }

  claim if (old self).is_sound() { @has_times_of(old self) }

  if depth == @depth_in(variant, cell) { return }
  seat = @own_seat(@directory.tiling.locate(cell).patch, variant)
  proof if (old self).is_sound() {
    keeping_keeps_depths(old self, self)
    keeping_keeps_times(old self, self)
    is_its_version(self, seat, @seated(seat))
    prove (old self).depth_of(variant, cell)
      == @seated(seat).patch.depth(cell.x % side, cell.y % side)
  }

  @store(seat, cell, depth)
}

// Adds water to a cell in every variant, so those that share its patch still do.
pub fn Surface.pour(edit self, cell: Cell, amount: Depth) {
  require cell.x < @ground.width
  claim if (old self).is_sound() {
    @is_sound() and @has_gained(old self, cell, amount, @variants) and @has_times_of(old self)
  }

  if amount == 0 { return }
  var left = @variants
  while left != 0 {
    invariant if (old self).is_sound() {
      @is_sound() and @has_gained(old self, cell, amount, @variants & ~left)
    }

    invariant if (old self).is_sound() { @has_times_of(old self) }

    poured = @pour_into(first(left), cell, amount)
    if poured & ~left != 0 { panic("a variant has only one version") }
    left &= ~poured
  }
}

// Returns the variants that share the cell's patch with this one, and so got the water too.
fn Surface.pour_into(edit self, variant: Variant, cell: Cell, amount: Depth) -> Variants {
  require has(@variants, variant)
  claim if (old self).is_sound() { @is_sound() and @has_gained(old self, cell, amount, result) }
  claim if (old self).is_sound() { @has_times_of(old self) }

  spot = @directory.tiling.locate(cell)
  seat = @wake(spot.patch)[variant]
  proof if (old self).is_sound() {
    keeping_keeps_depths(old self, self)
    keeping_keeps_times(old self, self)
    is_its_version(self, seat, @seated(seat))
  }

  variants = @seated(seat).variants
  @store(seat, cell, @seated(seat).patch.depth_at(spot.x, spot.y) + amount)
  variants
}

fn Surface.store(edit self, seat: Seat, cell: Cell, depth: Depth) {
  require cell.x < @ground.width
  spec holding = (old self).seated(seat)
  claim if (old self).is_sound() and holding.id == @directory.tiling.patch_of(cell) {
    @is_sound()
      and @has_gained(
        old self,
        cell,
        depth - holding.patch.depth(cell.x % side, cell.y % side),
        holding.variants,
      )
      and @has_times_of(old self)
  }

  spot = @directory.tiling.locate(cell)
  @seated(seat).patch.set_depth(spot.x, spot.y, depth)
  patch.post_cell(edit @directory.borders[seat.territory][seat.slot], spot.x, spot.y, depth)
  for variant in members(@seated(seat).variants) {
    @deepest[variant] = max(@deepest[variant], depth)
  }

  proof if (old self).is_sound() and holding.id == spot.patch {
    storing_changes_one_cell(old self, self, seat, cell, depth)
    prove @is_in_order()
    editing_changes_one_patch(old self, self, seat)
    one_cell_needs_watching(old self, self, spot)
    editing_keeps_times(old self, self, seat)
  }

  @wake_around(spot)
}

// Wakes the patches that have a cell in their halos.
fn Surface.wake_around(edit self, spot: Spot) {
  claim if (old self).is_seated() { @is_rearranged(old self) and @has_times_of(old self) }
  claim if (old self).is_seated() and (old self).is_alert_but_for(spot) { @is_alert() }

  for at, toward in Direction.all {
    invariant if (old self).is_seated() { @is_rearranged(old self) }
    invariant every earlier: Direction {
      if Int(earlier) < at and is_on_edge(spot.x, spot.y, earlier) {
        not is_idle(@directory.states, @directory.tiling.beside(spot.patch, earlier))
      }
    }

    _ = @wake(@directory.copier_of(spot, toward) else continue)
  }

  proof if (old self).is_seated() {
    keeping_keeps_edges(old self, self)
    keeping_keeps_times(old self, self)
  }
}

// Leaves this much of a cell's depth out of its peak, until it's set again.
pub fn Surface.set_passing(edit self, cell: Cell, amount: Held, variant: Variant) {
  claim if (old self).is_sound() {
    @is_sound()
      and @has_depths_of(old self)
      and @spares(old self, variant)
      and @has_times_of(old self)
  }

  spot = @directory.tiling.locate(cell)
  seat = @own_seat(spot.patch, variant)
  spec owned = self
  @seated(seat).patch.set_passing(spot.x, spot.y, amount)
  proof if (old self).is_sound() {
    keeping_keeps_depths(old self, owned)
    same_depths_stay_sound(owned, self, seat)
    editing_changes_one_patch(owned, self, seat)
    keeping_keeps_times(old self, owned)
    editing_keeps_times(owned, self, seat)
  }
}

pub fn Surface.set_barrier(edit self, cell: Cell, barrier: Barrier, variant: Variant) {
  claim if (old self).is_sound() {
    @is_sound()
      and @has_depths_of(old self)
      and @spares(old self, variant)
      and @has_times_of(old self)
  }

  spot = @directory.tiling.locate(cell)
  @set_barrier_in(spot.patch, spot.x, spot.y, barrier, variant)
  for toward in Direction.all {
    neighbor = @directory.copier_of(spot, toward) else continue
    @set_barrier_in(
      neighbor,
      spot.x - side * toward.dx,
      spot.y - side * toward.dy,
      barrier,
      variant,
    )
  }
}

fn Surface.set_barrier_in(
  edit self,
  id: PatchId,
  x: HaloOffset,
  y: HaloOffset,
  barrier: Barrier,
  variant: Variant,
) {
  claim if (old self).is_sound() {
    @is_sound()
      and @has_depths_of(old self)
      and @spares(old self, variant)
      and @has_times_of(old self)
  }

  seat = @own_seat(id, variant)
  spec owned = self
  ground = @ground
  @seated(seat).patch.set_barrier(ground.value, x, y, barrier)
  proof if (old self).is_sound() {
    keeping_keeps_depths(old self, owned)
    same_depths_stay_sound(owned, self, seat)
    editing_changes_one_patch(owned, self, seat)
    keeping_keeps_times(old self, owned)
    editing_keeps_times(owned, self, seat)
  }
}
