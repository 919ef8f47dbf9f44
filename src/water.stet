// The city's water and its books. Everything that adds or removes water does so through this
// module.
import ./city { City }
import ./controls { Gauge }
import ./flow { Barrier, Step }
import ./grid { Cell }
import ./packed_grid { PackedGrid }
import ./patch { Weather }
import ./surface {
  ParkedSurface, Surface, Variant, Variants, first, has, max_variants, members, only,
}
import ./tiling { PatchId, Threads, territory_count }
import ./units { Depth, Height, Held, max_depth, units_per_mm, wall }

// Totals in units. `stored` is counted from the cells at the end of each spell.
pub data Ledger {
  started: Int = 0,
  rain: Int = 0,
  rivers: Int = 0,
  tide_in: Int = 0,
  tide_out: Int = 0,
  drained: Int = 0,
  pumped_out: Int = 0,
  stored: Int = 0,
}

pub fn Ledger.inflow(self) -> Int { @rain + @rivers + @tide_in }

pub fn Ledger.outflow(self) -> Int { @tide_out + @drained + @pumped_out }

// What the cells have to hold.
pub spec fn Ledger.due(self) -> Int {
  @started + @rain + @rivers + @tide_in - @tide_out - @drained - @pumped_out
}

// Some water got deeper than `max_depth`.
pub data TooDeep {}

pub type Water {
  pub readonly surface: Surface,
  ledgers: [Ledger; max_variants],
  sea_beds: List<Height> = [],  // The lowest ground under each tide.
  tidal: Set<Cell> = Set(),
}
  // So the claims of Surface's methods apply to every call that a forecast makes.
  claim @surface.is_sound()

pub fn Water.new(city: City, starting_depths: PackedGrid?) -> Water {
  claim result.surface.is_untimed()

  depths = starting_depths
    else return Water { surface: Surface.dry(city.ground), ledgers: [Ledger {}; max_variants] }
  surface = Surface(city.ground, cell => depths.at(cell))
  started = depths.sum(depth => Int(depth))
  Water { surface, ledgers: [Ledger { started, stored: started }; max_variants] }
}

pub fn Water.branch(edit self, variants: Variants) {
  claim @surface.variants == variants
  claim if (old @surface).is_untimed() { @surface.is_untimed() }

  @surface.branch(variants)
  @ledgers = [@ledgers[0]; max_variants]
}

pub type ParkedWater {
  pub readonly surface: ParkedSurface,
  ledgers: [Ledger; max_variants],
  sea_beds: List<Height>,
  tidal: Set<Cell>,
}
  claim @surface.is_sound()

pub fn Water.park(edit self, leaving: Variants) -> ParkedWater {
  claim @surface.has_times_of(old @surface) and result.surface.has_times_of(old @surface)

  surface = @surface.park(leaving)
  ParkedWater { surface, ledgers: @ledgers, sea_beds: @sea_beds, tidal: @tidal }
}

pub fn ParkedWater.resume(take self) -> Water {
  claim (old @surface).has_times_of(result.surface)

  ParkedWater { surface, ledgers, sea_beds, tidal } = take self
  Water { surface: surface.resume(), ledgers, sea_beds, tidal }
}

pub fn Water.ledger(self) -> Ledger {
  require @surface.variants.count_ones() == 1

  @ledgers[first(@surface.variants)]
}

pub fn Water.gauge(self, cell: Cell, variant: Variant) -> Gauge {
  Gauge { ground: @surface.ground.at(cell), depth: @surface.depth_in(variant, cell) }
}

// If it's given the tides' next levels, it then does `hold_tides`.
pub fn Water.step(edit self, step: Step, next_tides: [Height] = []) {
  claim if succeeds { @surface.is_after_step(old @surface, step) }
  claim @surface.has_times_of(old @surface)

  @check_tides(next_tides)
  @surface.step(step, next_tides)
  @book_tides()
  @check_depths()
}

fn Water.check_depths(self) {
  if @surface.deepest.any(depth => depth > max_depth) { fail TooDeep {} }
}

// Applies a spell's weather, marks the cells that flooded in it, and checks the books.
pub fn Water.end_spell(edit self, weather: Weather, flood_depth: Depth, time: i32) {
  claim @surface.is_after_spell(old @surface, weather, flood_depth, time)
  claim if (old @surface).goes_by(flood_depth) and time >= 0 {
    @surface.has_timed(old @surface, flood_depth, time)
  }

  tallies = @surface.end_spell(weather, flood_depth, time)
  @check_depths()
  for variant in members(@surface.variants) {
    edit ledger = @ledgers[variant]
    ledger.rain += tallies[variant].rained
    ledger.drained += tallies[variant].drained
    ledger.stored = tallies[variant].stored
    if ledger.stored != ledger.started + ledger.inflow() - ledger.outflow() {
      panic("water was made or lost")
    }
  }
}

pub fn Water.restart_peaks(edit self, among: Set<PatchId>) {
  claim @surface.has_depths_of(old @surface) and @surface.has_times_of(old @surface)

  @surface.restart_peaks(among)
}

pub fn Water.add_from_river(edit self, cell: Cell, amount: Size) {
  claim @surface.has_times_of(old @surface)

  // Each variant gets just what it books.
  claim if succeeds {
    @surface.has_gained(old @surface, cell, amount, @surface.variants)
  }

  claim every variant in 0..max_variants {
    if succeeds and has(@surface.variants, variant) {
      @ledgers[variant].due() == (old @ledgers)[variant].due() + amount
    }
  }

  for variant in 0..max_variants {
    if not has(@surface.variants, variant) { continue }
    if @surface.depth_in(variant, cell) + amount > max_depth { fail TooDeep {} }
    @ledgers[variant].rivers += amount
  }

  @surface.pour(cell, i32(amount))
}

pub fn Water.add_tide(edit self, cells: [Cell]) {
  claim @surface.has_times_of(old @surface)

  @surface.add_tide(@sea_beds.size, cells)
  @sea_beds.push(cells.map(cell => @surface.ground.at(cell)).min() else wall)
  @tidal.extend(cells)
}

pub fn Water.is_tidal(self, cell: Cell) -> Bool { @tidal.has(cell) }

// Lets each tide fill or empty its cells to its own level. They're in the order that they were
// added.
pub fn Water.hold_tides(edit self, levels: [Height]) {
  claim @surface.has_times_of(old @surface)

  @check_tides(levels)
  @surface.hold_tides(levels)
  @book_tides()
}

fn Water.check_tides(self, levels: [Height]) {
  for tide, level in levels {
    if Int(level - @sea_beds[tide]) * units_per_mm > max_depth { fail TooDeep {} }
  }
}

fn Water.book_tides(edit self) {
  for variant, sea in @surface.sea {
    (@ledgers[variant].tide_in, @ledgers[variant].tide_out) = (sea.came_in, sea.went_out)
  }
}

pub spec fn pumped_into(cell: Cell, intake: Cell, outlet: Cell?, amount: Int) -> Int {
  (if outlet == cell { amount } else { 0 }) - if intake == cell { amount } else { 0 }
}

// With no outlet, the water leaves the city.
pub fn Water.pump(edit self, intake: Cell, outlet: Cell?, amount: Depth, variant: Variant) {
  claim @surface.has_times_of(old @surface)

  // What the intake loses, the outlet gains or the books show. No other cell or variant changes.
  claim every other: Variant, cell: Cell {
    if succeeds and has(@surface.variants, other) and cell.x < @surface.ground.width {
      @surface.gain_since(old @surface, other, cell)
        == if other == variant { pumped_into(cell, intake, outlet, amount) } else { 0 }
    }
  }

  claim every other in 0..max_variants {
    if succeeds {
      @ledgers[other].due()
        == (old @ledgers)[other].due()
          - if other == variant and outlet is none { amount } else { 0 }
    }
  }

  @change(variant, intake, -amount)
  if outlet is some(cell) {
    @change(variant, cell, amount)
  } else {
    @ledgers[variant].pumped_out += amount
  }
}

// Counts all the water that a cell has now toward its peak, and then none until `set_passing`.
//
// A step raises the peaks as it moves the water, before anyone can know how much of an intake's is
// passing. But a peak leaves out what's marked as passing, and never falls. So marking none counts
// what's there, and marking more than a cell may hold keeps the step from adding to that.
pub fn Water.pause_peak(edit self, cell: Cell, variant: Variant) {
  claim @surface.has_depths_of(old @surface) and @surface.has_times_of(old @surface)

  @set_passing(cell, 0, variant)
  @set_passing(cell, max_depth, variant)
}

// Leaves this much of a cell's depth out of its peak, until it's set again. The rest counts at
// once.
pub fn Water.set_passing(edit self, cell: Cell, amount: Held, variant: Variant) {
  claim @surface.has_depths_of(old @surface) and @surface.has_times_of(old @surface)

  // No pump can lower the sea, so all of it counts.
  if not @is_tidal(cell) { @surface.set_passing(cell, amount, variant) }
}

pub fn Water.set_barrier(edit self, cell: Cell, barrier: Barrier, variant: Variant) {
  claim @surface.has_depths_of(old @surface) and @surface.has_times_of(old @surface)

  @surface.set_barrier(cell, barrier, variant)
}

pub fn Water.redraw(edit self, threads: Threads) {
  claim @surface.has_times_of(old @surface)

  @surface.redraw(territory_count(threads, @surface.awake_patches()))
}

fn Water.change(edit self, variant: Variant, cell: Cell, amount: Int) {
  claim @surface.has_times_of(old @surface)
  claim if succeeds {
    @surface.has_gained(old @surface, cell, amount, only(variant))
  }

  depth = @surface.depth_in(variant, cell) + amount
  if depth > max_depth { fail TooDeep {} }
  @surface.set_depth(cell, i32(depth), variant)
}
