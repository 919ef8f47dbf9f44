// The helpers for the tests in forecast_tests/, and the tests of plans that are run together.
import json
import random
import ./closures { Closure }
import ./fixtures { city_of }
import ./grid { Cell }
import ./input_json { GateJson, PlanJson, Point, PumpJson, StormJson, street }
import ./places { Places }
import ./raster
import ./streets

const sharing = Sharing { threads: 2, spells_per_redraw: 1 }

// The city starts dry, nothing is watched, and 0.3 m is impassable.
pub fn scenario(city: City, storm: StormJson) -> Scenario {
  Scenario {
    city,
    storm: Storm.read(json.encode(storm), city),
    starting_depths: none,
    flood_depth: 300_000,
  }
}

// Returns the same town, with these units in each cell at the start.
pub fn with_water(town: Scenario, units_in: fn(Cell) -> i32) -> Scenario {
  Scenario {
    ..town,
    starting_depths: PackedGrid.filled_by(town.city.frame.width, town.city.frame.height, units_in),
  }
}

// Returns the same town, with a street in each open cell of its one row.
pub fn with_streets(town: Scenario) -> Scenario {
  cells = List
    .filled_by(town.city.frame.width, x => Cell { x, y: 0 })
    .filter(cell => town.city.is_open(cell))
  entries = cells.map(cell => street("{cell.x}", [middle_of(town.city, cell)]))
  Scenario {
    ..town,
    watchlist: Watchlist(town.city, streets.read(json.encode(entries), town.city)),
  }
}

pub fn middle_of(city: City, cell: Cell) -> Point {
  (east, north) = (F64(cell.x) + 0.5, F64(city.frame.height - cell.y) - 0.5)
  (east * city.frame.cell_meters, north * city.frame.cell_meters)
}

pub fn thousandths(count: Int) -> F64 { F64(count) / 1000.0 }

pub fn tenths(count: Int) -> F64 { F64(count) / 10.0 }

pub fn plan_for(town: Scenario, pumps: [PumpJson] = [], gates: [GateJson] = []) -> Plan {
  Plan.read(json.encode(PlanJson { pumps, gates }), town.city)
}

pub fn run_plan(town: Scenario, pumps: [PumpJson] = [], gates: [GateJson] = []) -> Outcome {
  run(town, plan_for(town, pumps, gates), sharing)
}

// How a forecast stands after a step of `ms` milliseconds.
pub data Progress { water: read Water, plan: read Plan, ms: Int, has_ended_spell: Bool }

pub fn step_through(town: Scenario, plan: Plan, after_step: fn(Progress)) {
  var party = Party(town, [plan], sharing)
  while party.now < town.storm.minutes * ms_per_minute {
    ms = party.step_length(0)
    party.advance(ms)
    has_ended_spell = party.now % spell_ms == 0
    after_step(Progress { water: party.water, plan: party.plans[0], ms, has_ended_spell })
  }
}

// These are of a cell in the first row.
pub fn depth_at(outcome: Outcome, x: Size) -> Int { outcome.water.surface.depth(Cell { x, y: 0 }) }

pub fn peak_at(outcome: Outcome, x: Size) -> Int { outcome.water.surface.peak(Cell { x, y: 0 }) }

pub fn flood_time_at(outcome: Outcome, x: Size) -> i32? {
  outcome.water.surface.flood_time(Cell { x, y: 0 })
}

// Returns each street's, and then each place's.
pub fn closures_of(outcome: Outcome) -> List<List<Closure>> {
  outcome.watch.streets.map(seen => seen.timeline.closures)
    + outcome.watch.places.map(seen => seen.closures)
}

pub fn expect_same(together: Outcome, alone: Outcome) {
  expect together.water.ledger() == alone.water.ledger() and together.plan == alone.plan
  expect closures_of(together) == closures_of(alone)
  for x in 0..alone.water.surface.ground.width {
    expect depth_at(together, x) == depth_at(alone, x) and peak_at(together, x) == peak_at(alone, x)
    expect flood_time_at(together, x) == flood_time_at(alone, x)
  }
}

fn scenario_in_text(ground: [Str], storm: Str) -> Scenario {
  city = city_of(ground)
  Scenario { storm: Storm.read(storm, city), city, starting_depths: none, flood_depth: 300_000 }
}

// It lifts water out of the city, from the middle of a cell.
fn pump_text(city: City, intake: Cell, rate: F64, on_mm: Int, off_mm: Int) -> Text {
  east = (F64(intake.x) + 0.5) * city.frame.cell_meters
  north = (F64(city.frame.height - intake.y) - 0.5) * city.frame.cell_meters
  """
    \{"name": "p", "intake": [{east}, {north}], "m3_per_second": {rate},
    "on_level_m": {F64(on_mm) / 1000.0}, "off_level_m": {F64(off_mm) / 1000.0}}
    """
}

fn plan_of_pumps(city: City, pumps: [Text]) -> Plan {
  Plan.read(`{"pumps": [` + pumps.join(", ") + "]}", city)
}

// Its pump lifts water from the first cell of a row, to this many meters east.
fn pumping(city: City, outlet: Int, rate: Int) -> Plan {
  levels = `"name": "p", "intake": [5, 5], "on_level_m": 0.2, "off_level_m": 0.1`
  Plan.read(
    `{"pumps": [{`
      + levels
      + `, "outlet": `
      + "[{outlet}, 5]"
      + `, "m3_per_second": `
      + "{rate}}]}",
    city,
  )
}

test "plans that are run together end as they would alone" {
  set_time_limit(120s)
  tide = `{"name": "t", "line": [[5, 5]], "level_m": [[0, 0], [1, 1]]}`
  river = `{"name": "r", "line": [[315, 5], [325, 5]], "m3_per_second": [[0, 3]]}`
  storm = `{"minutes": 1, "rain_mm_per_hour": [[0, 70]], "tides": [`
    + tide
    + `], "rivers": [`
    + river
    + "]}"
  town = scenario_in_text(["0 ".repeat(70) + "-9999 0"], storm)

  // The strong pumps fill the last cell so deep that their plans take shorter steps.
  plans = [0, 1, 90, 90, 30, 0].map(rate => pumping(town.city, 715, rate))
  var forecasts = Forecasts(town, plans, sharing)
  for number, plan in plans {
    together = forecasts.next()
    alone = run(town, plan, sharing)
    if number == 0 {
      expect forecasts.parked.map(party => party.variants()) == [0b1100, 0b10]
    }

    expect_same(together, alone)
  }
}

// Its gate and its pump's intake are near the border between two patches. A strong pump fills the
// last cell so deep that the plan takes shorter steps, and has to wait for its turn.
fn any_plan(edit rng: random.Rng, city: City) -> Plan {
  places = List.filled_by(3, _ => "[{2950 + 100 * rng.below(6)}, 50]")
  rule = if rng.below(2) == 0 {
    `"closed_minutes": ` + ["[]", "[[0, 2]]", "[[1, 9]]"][rng.below(3)]
  } else {
    `"closed_by_level": {"close_level_m": 0.4, "open_level_m": 0.3, "gauge": ` + places[2] + "}"
  }

  text = """
    \{"gates": [\{"name": "g", "line": [{places[0]}], "crest_m": 2, {rule}}],
    "pumps": [\{"name": "p", "intake": {places[1]}, "outlet": [3750, 50],
    "m3_per_second": {[0, 50, 500, 900][rng.below(4)]}, "on_level_m": 0.2, "off_level_m": 0.1}]}
    """
  Plan.read(text, city)
}

test "neither other plans nor the sharing of the work alters a forecast" (seed: u32) {
  set_time_limit(120s)
  var rng = random.new(seed)
  frame = raster.Frame { width: 38, height: 1, west: 0.0, south: 0.0, cell_meters: 100.0 }
  city = City { ..city_of(["0 ".repeat(36) + "-9999 0"]), frame }
  storm = `{"minutes": 3, "rain_mm_per_hour": [[0, 7], [1, 70]], "drains_mm_per_hour": 11, `
    + `"rivers": [{"name": "r", "line": [[3150, 50]], "m3_per_second": [[0, 700], [3, 1000]]}], `
    + `"tides": [{"name": "t", "line": [[3550, 50]], "level_m": [[0, 1], [3, -1]]}]}`

  // In these cells, steps get shorter at 14.7 m.
  tank = PackedGrid.filled_by(38, 1, cell => if cell.x == 37 { 14_000_000 } else { 0 })
  town = Scenario {
    city,
    storm: Storm.read(storm, city),
    starting_depths: tank,
    flood_depth: 300_000,
    watchlist: with_streets(scenario(city, StormJson { minutes: 1 })).watchlist,
  }

  plans = List.filled_by(2 + rng.below(5), _ => any_plan(edit rng, city))
  shared = Sharing { threads: 1 + rng.below(8), spells_per_redraw: 1 + rng.below(20) }
  var forecasts = Forecasts(town, plans, shared)
  for plan in plans { expect_same(forecasts.next(), run(town, plan, sharing)) }
}

test "one plan's water getting too deep doesn't stop the others" {
  tide = `{"name": "t", "line": [[5, 5]], "level_m": [[0, 600]]}`
  frame = raster.Frame { width: 3, height: 1, west: 0.0, south: 0.0, cell_meters: 1000.0 }
  city = City { ..city_of(["0 -9999 0"]), frame }
  storm = Storm.read(`{"minutes": 1, "tides": [` + tide + "]}", city)
  full = PackedGrid.filled_by(3, 1, cell => if cell.x == 2 { units.max_depth } else { 0 })
  town = Scenario { city, storm, starting_depths: full, flood_depth: 1 }
  plans = [Plan.empty(), pumping(city, 2500, 100), Plan.empty()]
  var forecasts = Forecasts(town, plans, sharing)
  expect depth_at(forecasts.next(), 2) == units.max_depth
  expect forecasts.next() fails TooDeep {}
  expect depth_at(forecasts.next(), 2) == units.max_depth
}

test "streets and places open again at the same times, whatever else is run" (seed: u32) {
  set_time_limit(120s)
  var rng = random.new(seed)
  city = city_of(["-9999 ".repeat(30) + "9 0 0 9 -9999 0"], 100.0)
  roads = streets.read(`[{"name": "Dip", "line": [[3050, 50], [3350, 50]]}]`, city)
  stops = `[{"name": "A", "point": [3050, 50], "base": true}, {"name": "B", "point": [3350, 50]}]`

  // Each pump empties the dip into a tank, whose depth then shortens its plan's steps.
  depths = PackedGrid.filled_by(36, 1, cell => match cell.x {
    31 | 32 => 900_000
    35 => 14_000_000
    else => 0
  })

  town = Scenario {
    city,
    storm: Storm.read(`{"minutes": 7}`, city),
    starting_depths: depths,
    flood_depth: 300_000,
    watchlist: Watchlist(city, roads, Places.read(stops, city, roads)),
  }

  rates = List.filled_by(2 + rng.below(5), _ => [0, 170, 200, 300][rng.below(4)])
  plans = rates.map(rate => {
    pump = pump_text(city, Cell { x: 31 + rng.below(2), y: 0 }, F64(rate), 20, 10)
    plan_of_pumps(city, [pump.replace("}", `, "outlet": [3550, 50]}`)])
  })

  shared = Sharing { threads: 1 + rng.below(8), spells_per_redraw: 1 + rng.below(20) }
  var forecasts = Forecasts(town, plans, shared)
  for at, plan in plans {
    together = forecasts.next()
    expect_same(together, run(town, plan, sharing))
    [dip, base, place] = closures_of(together) else panic("there's a street and two places")
    expect base.is_empty() and place == dip and (dip[0].until is none) == (rates[at] == 0)
  }
}
