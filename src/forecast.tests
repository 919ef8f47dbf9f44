// The helpers for the tests in forecast_tests/, and the tests of plans that are run together.
import json
import random
import ./closures { Closure }
import ./fixtures { city_of }
import ./grid { Cell }
import ./input_json { GateJson, PlanJson, Point, PumpJson, StormJson, street }
import ./patch { Direction }
import ./places { Places }
import ./raster
import ./streets

const sharing = Sharing { threads: 2, spells_per_redraw: 1 }

// The city starts dry, nothing is watched, and 0.3 m is impassable.
pub fn scenario(city: City, storm: StormJson) -> Scenario {
  Scenario {
    city,
    storm: Storm.read(json.encode(storm), city),
    starting_depths: none,
    flood_depth: 300_000,
  }
}

// Returns the same town, with these units in each cell at the start.
pub fn with_water(town: Scenario, units_in: fn(Cell) -> i32) -> Scenario {
  Scenario {
    ..town,
    starting_depths: PackedGrid.filled_by(town.city.frame.width, town.city.frame.height, units_in),
  }
}

// Returns the same town, with a street in each open cell of its one row.
pub fn with_streets(town: Scenario) -> Scenario {
  cells = List
    .filled_by(town.city.frame.width, x => Cell { x, y: 0 })
    .filter(cell => town.city.is_open(cell))
  entries = cells.map(cell => street("{cell.x}", [middle_of(town.city, cell)]))
  Scenario {
    ..town,
    watchlist: Watchlist(town.city, streets.read(json.encode(entries), town.city)),
  }
}

pub fn middle_of(city: City, cell: Cell) -> Point {
  (east, north) = (F64(cell.x) + 0.5, F64(city.frame.height - cell.y) - 0.5)
  (east * city.frame.cell_meters, north * city.frame.cell_meters)
}

pub fn thousandths(count: Int) -> F64 { F64(count) / 1000.0 }

pub fn tenths(count: Int) -> F64 { F64(count) / 10.0 }

pub fn plan_for(town: Scenario, pumps: [PumpJson] = [], gates: [GateJson] = []) -> Plan {
  Plan.read(json.encode(PlanJson { pumps, gates }), town.city)
}

pub fn run_plan(town: Scenario, pumps: [PumpJson] = [], gates: [GateJson] = []) -> Outcome {
  run(town, plan_for(town, pumps, gates), sharing)
}

// How a forecast stands after a step of `ms` milliseconds.
pub data Progress { water: read Water, plan: read Plan, ms: Int, has_ended_spell: Bool }

pub fn step_through(town: Scenario, plan: Plan, after_step: fn(Progress)) {
  var party = Party(town, [plan], sharing)
  while party.now < town.storm.minutes * ms_per_minute {
    ms = party.step_length(0)
    party.advance(ms)
    has_ended_spell = party.now % spell_ms == 0
    after_step(Progress { water: party.water, plan: party.plans[0], ms, has_ended_spell })
  }
}

// These are of a cell in the first row.
pub fn depth_at(outcome: Outcome, x: Size) -> Int { outcome.water.surface.depth(Cell { x, y: 0 }) }

pub fn peak_at(outcome: Outcome, x: Size) -> Int { outcome.water.surface.peak(Cell { x, y: 0 }) }

pub fn flood_time_at(outcome: Outcome, x: Size) -> i32? {
  outcome.water.surface.flood_time(Cell { x, y: 0 })
}

// Returns each street's, and then each place's.
pub fn closures_of(outcome: Outcome) -> List<List<Closure>> {
  outcome.watch.streets.map(seen => seen.timeline.closures)
    + outcome.watch.places.map(seen => seen.closures)
}

pub fn expect_same(together: Outcome, alone: Outcome) {
  expect together.water.ledger() == alone.water.ledger() and together.plan == alone.plan
  expect closures_of(together) == closures_of(alone)
  for x in 0..alone.water.surface.ground.width {
    expect depth_at(together, x) == depth_at(alone, x) and peak_at(together, x) == peak_at(alone, x)
    expect flood_time_at(together, x) == flood_time_at(alone, x)
  }
}

fn scenario_in_text(ground: [Str], storm: Str) -> Scenario {
  city = city_of(ground)
  Scenario { storm: Storm.read(storm, city), city, starting_depths: none, flood_depth: 300_000 }
}

// It lifts water out of the city, from the middle of a cell.
fn pump_text(city: City, intake: Cell, rate: F64, on_mm: Int, off_mm: Int) -> Text {
  east = (F64(intake.x) + 0.5) * city.frame.cell_meters
  north = (F64(city.frame.height - intake.y) - 0.5) * city.frame.cell_meters
  """
    \{"name": "p", "intake": [{east}, {north}], "m3_per_second": {rate},
    "on_level_m": {F64(on_mm) / 1000.0}, "off_level_m": {F64(off_mm) / 1000.0}}
    """
}

fn plan_of_pumps(city: City, pumps: [Text]) -> Plan {
  Plan.read(`{"pumps": [` + pumps.join(", ") + "]}", city)
}

// A channel of eight cells, with the sea in the first few and a lower tide beyond its barrier.
// That's 1 m high, and begins at the fourth cell. Levels are in meters over the barrier.
data Channel {
  cell_meters: F64,
  roughness: F64,
  toward: Direction,
  sea: F64,
  beyond: F64 = -9.0,
  sea_cells: Int = 3,
  barrier_cells: Int = 1,
  is_full: Bool = false,  // Whether a gate's own cells start with water up to its crest.
}

fn any_channel(edit rng: random.Rng) -> Channel {
  Channel {
    cell_meters: [1.0, 2.5, 5.0, 10.0, 20.0][rng.below(5)],
    roughness: [0.015, 0.03, 0.03, 0.06, 0.2][rng.below(5)],
    toward: Direction.all[rng.below(4)],
    sea: F64(50 + rng.below(950)) / 1000.0,
  }
}

fn Channel.is_across(self) -> Bool { @toward.dy == 0 }

// Returns how many cells from the west or south end one is, by its number from the sea's end.
fn Channel.offset(self, number: Int) -> Int {
  if @toward is :east | :north { number } else { 7 - number }
}

fn Channel.line(self, first: Int, count: Int) -> Text {
  points = [first, first + count - 1].map(number => {
    meters = (F64(@offset(number)) + 0.5) * @cell_meters
    if @is_across() { "[{meters}, 0.1]" } else { "[0.1, {meters}]" }
  })

  "[{points.join(", ")}]"
}

fn Channel.grid(self, value_at: fn(Int) -> i32) -> PackedGrid {
  if @is_across() {
    return PackedGrid.filled_by(8, 1, cell => value_at(@offset(cell.x)))
  }

  PackedGrid.filled_by(1, 8, cell => value_at(@offset(7 - cell.y)))
}

// Returns the m3/s that reach the lower tide in each spell, over a gate or else a wall in the
// ground.
fn Channel.flows(self, is_gate: Bool) -> List<F64> {
  ground = @grid(number => if not is_gate and 3 <= number < 3 + @barrier_cells { 1000 } else { 0 })
  frame = raster.Frame {
    width: ground.width,
    height: ground.height,
    west: 0.0,
    south: 0.0,
    cell_meters: @cell_meters,
  }

  city = City { frame, ground: Frozen.of(ground) }
  first_beyond = 3 + @barrier_cells
  storm = """
    \{"minutes": {@cell_meters.ceil()}, "roughness": {@roughness}, "tides": [
    \{"name": "s", "line": {@line(0, @sea_cells)}, "level_m": [[0, {1.0 + @sea}]]},
    \{"name": "t", "line": {@line(first_beyond, 8 - first_beyond)}, "level_m": [[0, {1.0 + @beyond}]]}]}
    """
  gate = """
    \{"gates": [\{"name": "g", "line": {@line(3, @barrier_cells)}, "crest_m": 1,
    "closed_minutes": [[0, 99]]}]}
    """
  starting_depths = @grid(number => {
    if is_gate and @is_full and 3 <= number < first_beyond { 1_000_000 } else { 0 }
  })

  channel = Scenario { city, storm: Storm.read(storm, city), starting_depths, flood_depth: 1 }
  var party = Party(channel, [Plan.read(gate, city)], sharing), flows = List<F64>(), passed = 0
  while party.now < channel.storm.minutes * ms_per_minute {
    party.advance(party.step_length(0))
    if party.now % spell_ms != 0 { continue }
    total = party.water.ledger().tide_out
    flows.push(F64(total - replace(edit passed, total)) * @cell_meters * @cell_meters / 1e7)
  }

  flows
}

fn Channel.weir_flow(self) -> F64 { 1.7 * @cell_meters * @sea.pow(1.5) }

test "a gate passes what a weir would, or what a wall would if that's less" (seed: u32) {
  set_time_limit(120s)
  var rng = random.new(seed), channel = any_channel(edit rng)
  (channel.barrier_cells, channel.is_full) = (1 + rng.below(2), rng.below(2) == 0)
  if rng.below(3) == 0 {
    channel.beyond = channel.sea - F64(5 + rng.below(100)) / 1000.0
  }

  over_wall = channel.flows(is_gate: false).last() else panic("it ran for a spell")
  over_gate = channel.flows(is_gate: true).last() else panic("it ran for a spell")
  expect over_gate <= 1.001 * channel.weir_flow()
  expect (over_gate / min(over_wall, channel.weir_flow())).is_near(1.0, 0.02)
}

test "a gate never passes more than a weir, even with the sea in its own cell" (seed: u32) {
  set_time_limit(120s)
  var rng = random.new(seed), channel = any_channel(edit rng)
  channel.sea_cells = 3 + rng.below(2)
  for flow in channel.flows(is_gate: true) { expect flow <= 1.001 * channel.weir_flow() }
}

test "as much gets over any gate as if its cells were full, and they keep what they had" (
  seed: u32,
) {
  set_time_limit(120s)
  var rng = random.new(seed)

  // The town is 8 cells by 4, across the border between two patches, with the sea at either end.
  // Two gates run from north to south, and may slant, cross or lie side by side.
  rows = List.filled_by(4, _ => {
    "-9999 ".repeat(28) + List.filled_by(8, _ => "0.{rng.below(9)}").join(" ")
  })

  city = city_of(rows.map(row => row[..]))
  ends = List.filled_by(2, _ => (295 + rng.below(50), 295 + rng.below(50)))
  gated = ends.flat_map(((a, b)) => city.cells_along("g", [(F64(a), 0.0), (F64(b), 40.0)]))
  gates = ends.map(((a, b)) => """
    \{"name": "g", "line": [[{a}, 0], [{b}, 40]], "crest_m": 2, "closed_minutes": [[0, 9]]}
    """)
  plan = Plan.read(`{"gates": [` + gates.join(", ") + "]}", city)
  (shore, drains) = ([285, 355][rng.below(2)], [0, 3000][rng.below(2)])
  text = """
    \{"minutes": 2, "drains_mm_per_hour": {drains}, "tides": [\{"name": "s",
    "line": [[{shore}, 0], [{shore}, 40]], "level_m": [[0, 1], [1, 2.{1 + rng.below(6)}], [2, 1.9]]}]}
    """
  full = PackedGrid.filled_by(36, 4, cell => {
    if gated.has(cell) { 2_000_000 - city.ground.at(cell) * 1000 } else { 0 }
  })

  amounts = List.filled_by(36 * 4, _ => i32(rng.below(2) * rng.below(1_000_000)))
  partial = PackedGrid.filled_by(36, 4, cell => min(full.at(cell), amounts[cell.y * 36 + cell.x]))
  town = Scenario { city, storm: Storm.read(text, city), starting_depths: full, flood_depth: 1 }
  expected = run(town, plan, sharing).water.surface
  found = run(Scenario { ..town, starting_depths: partial }, plan, sharing).water.surface
  for at in 0..32 {
    cell = Cell { x: 28 + at % 8, y: at / 8 }
    if gated.has(cell) and drains > 0 { continue }
    expect found.depth(cell) - partial.at(cell) == expected.depth(cell) - full.at(cell)
    expect found.peak(cell) - partial.at(cell) == expected.peak(cell) - full.at(cell)
    expect found.depth(cell) >= partial.at(cell)
  }
}

test "what rain or a river puts in a closed gate's cell stays there, up to the crest" {
  source = each(
    `"rain_mm_per_hour": [[0, 6000]]`,
    `"rivers": [{"name": "r", "line": [[5, 5]], "m3_per_second": [[0, 0.2]]}]`,
  )
  gate = `{"gates": [{"name": "g", "line": [[5, 5]], "crest_m": 0.15, "closed_minutes": [[0, 9]]}]}`
  (minutes, kept) = each((1, 100_000), (2, 150_000))
  yard = scenario_in_text(["0 -9"], "\{" + `"minutes": ` + "{minutes}, {source}}")
  outcome = run(yard, Plan.read(gate, yard.city), sharing)
  expect depth_at(outcome, 0) >= kept
  expect (depth_at(outcome, 1) > outcome.water.ledger().rain / 2) == (minutes == 2)
}

test "a gate that closes where another is overtopped traps that water only if it's higher" {
  crest = each(0.5, 1.0, 9.0)
  yard = scenario_in_text(
    ["0 0 -99"],
    `{"minutes": 5, "tides": [{"name": "s", "line": [[5, 5]], "level_m": [[0, 2], [1, 2], [2, 0]]}]}`,
  )
  gates = """
    \{"gates": [\{"name": "a", "line": [[15, 5]], "crest_m": 1, "closed_minutes": [[0, 9]]},
    \{"name": "b", "line": [[15, 5]], "crest_m": {crest}, "closed_minutes": [[1, 9]]}]}
    """
  left = depth_at(run(yard, Plan.read(gates, yard.city), sharing), 1)
  expect if crest > 1.0 { left > 300_000 } else { left < 5000 }
}

test "rain on a wall beside a gate doesn't raise its limit" {
  yard = scenario_in_text(
    ["9 0 0"],
    `{"minutes": 1, "rain_mm_per_hour": [[0, 60]], "tides": [`
      + `{"name": "s", "line": [[15, 5]], "level_m": [[0, 2]]}, `
      + `{"name": "t", "line": [[25, 5]], "level_m": [[0, -9]]}]}`,
  )
  gate = `{"gates": [{"name": "g", "line": [[15, 5]], "crest_m": 1, "closed_minutes": [[0, 1]]}]}`
  ledger = run(yard, Plan.read(gate, yard.city), sharing).water.ledger()

  // That's 17 m3/s, and the rain that fell on the two tides before the last spell ended.
  expect (ledger.tide_out - (10_200_000 + 2 * 833)).abs() < 100
}

test "a gate that's open, or no higher than the ground, changes nothing" {
  rule = each(`"crest_m": 1.1`, `"crest_m": 1, "closed_minutes": [[0, 1]]`)
  tide = `{"name": "s", "line": [[5, 5]], "level_m": [[0, 2]]}`
  yard = scenario_in_text(["0 1 -9"], `{"minutes": 1, "tides": [` + tide + "]}")
  plan = Plan.read(`{"gates": [{"name": "g", "line": [[15, 5]], ` + rule + "}]}", yard.city)
  gated = run(yard, plan, sharing)
  expect_same(Outcome { ..gated, plan: Plan.empty() }, run(yard, Plan.empty(), sharing))
}

// Its pump lifts water from the first cell of a row, to this many meters east.
fn pumping(city: City, outlet: Int, rate: Int) -> Plan {
  levels = `"name": "p", "intake": [5, 5], "on_level_m": 0.2, "off_level_m": 0.1`
  Plan.read(
    `{"pumps": [{`
      + levels
      + `, "outlet": `
      + "[{outlet}, 5]"
      + `, "m3_per_second": `
      + "{rate}}]}",
    city,
  )
}

test "plans that are run together end as they would alone" {
  set_time_limit(120s)
  tide = `{"name": "t", "line": [[5, 5]], "level_m": [[0, 0], [1, 1]]}`
  river = `{"name": "r", "line": [[315, 5], [325, 5]], "m3_per_second": [[0, 3]]}`
  storm = `{"minutes": 1, "rain_mm_per_hour": [[0, 70]], "tides": [`
    + tide
    + `], "rivers": [`
    + river
    + "]}"
  town = scenario_in_text(["0 ".repeat(70) + "-9999 0"], storm)

  // The strong pumps fill the last cell so deep that their plans take shorter steps.
  plans = [0, 1, 90, 90, 30, 0].map(rate => pumping(town.city, 715, rate))
  var forecasts = Forecasts(town, plans, sharing)
  for number, plan in plans {
    together = forecasts.next()
    alone = run(town, plan, sharing)
    if number == 0 {
      expect forecasts.parked.map(party => party.variants()) == [0b1100, 0b10]
    }

    expect_same(together, alone)
  }
}

// Its gate and its pump's intake are near the border between two patches. A strong pump fills the
// last cell so deep that the plan takes shorter steps, and has to wait for its turn.
fn any_plan(edit rng: random.Rng, city: City) -> Plan {
  places = List.filled_by(3, _ => "[{2950 + 100 * rng.below(6)}, 50]")
  rule = if rng.below(2) == 0 {
    `"closed_minutes": ` + ["[]", "[[0, 2]]", "[[1, 9]]"][rng.below(3)]
  } else {
    `"closed_by_level": {"close_level_m": 0.4, "open_level_m": 0.3, "gauge": ` + places[2] + "}"
  }

  text = """
    \{"gates": [\{"name": "g", "line": [{places[0]}], "crest_m": 2, {rule}}],
    "pumps": [\{"name": "p", "intake": {places[1]}, "outlet": [3750, 50],
    "m3_per_second": {[0, 50, 500, 900][rng.below(4)]}, "on_level_m": 0.2, "off_level_m": 0.1}]}
    """
  Plan.read(text, city)
}

test "neither other plans nor the sharing of the work alters a forecast" (seed: u32) {
  set_time_limit(120s)
  var rng = random.new(seed)
  frame = raster.Frame { width: 38, height: 1, west: 0.0, south: 0.0, cell_meters: 100.0 }
  city = City { ..city_of(["0 ".repeat(36) + "-9999 0"]), frame }
  storm = `{"minutes": 3, "rain_mm_per_hour": [[0, 7], [1, 70]], "drains_mm_per_hour": 11, `
    + `"rivers": [{"name": "r", "line": [[3150, 50]], "m3_per_second": [[0, 700], [3, 1000]]}], `
    + `"tides": [{"name": "t", "line": [[3550, 50]], "level_m": [[0, 1], [3, -1]]}]}`

  // In these cells, steps get shorter at 14.7 m.
  tank = PackedGrid.filled_by(38, 1, cell => if cell.x == 37 { 14_000_000 } else { 0 })
  town = Scenario {
    city,
    storm: Storm.read(storm, city),
    starting_depths: tank,
    flood_depth: 300_000,
    watchlist: with_streets(scenario(city, StormJson { minutes: 1 })).watchlist,
  }

  plans = List.filled_by(2 + rng.below(5), _ => any_plan(edit rng, city))
  shared = Sharing { threads: 1 + rng.below(8), spells_per_redraw: 1 + rng.below(20) }
  var forecasts = Forecasts(town, plans, shared)
  for plan in plans { expect_same(forecasts.next(), run(town, plan, sharing)) }
}

test "one plan's water getting too deep doesn't stop the others" {
  tide = `{"name": "t", "line": [[5, 5]], "level_m": [[0, 600]]}`
  frame = raster.Frame { width: 3, height: 1, west: 0.0, south: 0.0, cell_meters: 1000.0 }
  city = City { ..city_of(["0 -9999 0"]), frame }
  storm = Storm.read(`{"minutes": 1, "tides": [` + tide + "]}", city)
  full = PackedGrid.filled_by(3, 1, cell => if cell.x == 2 { units.max_depth } else { 0 })
  town = Scenario { city, storm, starting_depths: full, flood_depth: 1 }
  plans = [Plan.empty(), pumping(city, 2500, 100), Plan.empty()]
  var forecasts = Forecasts(town, plans, sharing)
  expect depth_at(forecasts.next(), 2) == units.max_depth
  expect forecasts.next() fails TooDeep {}
  expect depth_at(forecasts.next(), 2) == units.max_depth
}

test "streets and places open again at the same times, whatever else is run" (seed: u32) {
  set_time_limit(120s)
  var rng = random.new(seed)
  city = city_of(["-9999 ".repeat(30) + "9 0 0 9 -9999 0"], 100.0)
  roads = streets.read(`[{"name": "Dip", "line": [[3050, 50], [3350, 50]]}]`, city)
  stops = `[{"name": "A", "point": [3050, 50], "base": true}, {"name": "B", "point": [3350, 50]}]`

  // Each pump empties the dip into a tank, whose depth then shortens its plan's steps.
  depths = PackedGrid.filled_by(36, 1, cell => match cell.x {
    31 | 32 => 900_000
    35 => 14_000_000
    else => 0
  })

  town = Scenario {
    city,
    storm: Storm.read(`{"minutes": 7}`, city),
    starting_depths: depths,
    flood_depth: 300_000,
    watchlist: Watchlist(city, roads, Places.read(stops, city, roads)),
  }

  rates = List.filled_by(2 + rng.below(5), _ => [0, 170, 200, 300][rng.below(4)])
  plans = rates.map(rate => {
    pump = pump_text(city, Cell { x: 31 + rng.below(2), y: 0 }, F64(rate), 20, 10)
    plan_of_pumps(city, [pump.replace("}", `, "outlet": [3550, 50]}`)])
  })

  shared = Sharing { threads: 1 + rng.below(8), spells_per_redraw: 1 + rng.below(20) }
  var forecasts = Forecasts(town, plans, shared)
  for at, plan in plans {
    together = forecasts.next()
    expect_same(together, run(town, plan, sharing))
    [dip, base, place] = closures_of(together) else panic("there's a street and two places")
    expect base.is_empty() and place == dip and (dip[0].until is none) == (rates[at] == 0)
  }
}
