// The city's water and its books. Everything that adds or removes water does so through this
// module.
import ./city { City }
import ./flow { Step }
import ./grid { Cell, Grid }
import ./patch { Weather }
import ./surface { Surface }
import ./tiling { Threads, territory_count }
import ./units { Depth, Height, max_depth, units_per_mm }

// Totals in units. `stored` is counted from the cells at the end of each spell.
pub data Ledger {
  started: Int = 0,
  rain: Int = 0,
  rivers: Int = 0,
  tide_in: Int = 0,
  tide_out: Int = 0,
  drained: Int = 0,
  pumped_out: Int = 0,
  stored: Int = 0,
}

pub fn Ledger.inflow(self) -> Int { @rain + @rivers + @tide_in }

pub fn Ledger.outflow(self) -> Int { @tide_out + @drained + @pumped_out }

// Some water got deeper than `max_depth`.
pub data TooDeep {}

pub type Water { pub readonly surface: Surface, pub readonly ledger: Ledger }

pub fn Water.new(city: City, starting_depths: Grid<Depth>?) -> Water {
  surface = Surface(city.ground, cell => starting_depths?.at(cell) else 0)
  started = starting_depths?.cells.sum(depth => Int(depth)) else 0
  Water { surface, ledger: Ledger { started, stored: started } }
}

pub fn Water.step(edit self, step: Step) {
  @surface.step(step)
  if @surface.deepest > max_depth { fail TooDeep {} }
}

// Applies a spell's weather, marks the cells that flooded in it, and checks the books.
pub fn Water.end_spell(edit self, weather: Weather, flood_depth: Depth, time: i32) {
  tally = @surface.end_spell(weather, flood_depth, time)
  if @surface.deepest > max_depth { fail TooDeep {} }
  @ledger.rain += tally.rained
  @ledger.drained += tally.drained
  @ledger.stored = tally.stored
  if tally.stored != @ledger.started + @ledger.inflow() - @ledger.outflow() {
    panic("water was made or lost")
  }
}

pub fn Water.add_from_river(edit self, cell: Cell, amount: Size) {
  @change(cell, amount)
  @ledger.rivers += amount
}

// Lets the sea fill or empty a cell to its own level.
pub fn Water.hold_at_tide(edit self, cell: Cell, level: Height) {
  depth = max(Int(level - @surface.ground.at(cell)), 0) * units_per_mm
  rise = depth - @surface.depth(cell)
  @change(cell, rise)
  if rise > 0 { @ledger.tide_in += rise } else { @ledger.tide_out -= rise }
}

// With no outlet, the water leaves the city.
pub fn Water.pump(edit self, intake: Cell, outlet: Cell?, amount: Depth) {
  @change(intake, -amount)
  if outlet is some(cell) { @change(cell, amount) } else { @ledger.pumped_out += amount }
}

pub fn Water.set_crest(edit self, cell: Cell, height: Height) { @surface.set_crest(cell, height) }

pub fn Water.redraw(edit self, threads: Threads) {
  @surface.redraw(territory_count(threads, @surface.awake_patches()))
}

fn Water.change(edit self, cell: Cell, amount: Int) {
  depth = @surface.depth(cell) + amount
  if depth > max_depth { fail TooDeep {} }
  @surface.set_depth(cell, i32(depth))
}
