// The helpers for the tests in forecast_tests/, and the tests of plans that are run together.
import json
import random
import ./closures { Closure }
import ./fixtures { city_of }
import ./grid { Cell }
import ./input_json {
  GateJson, PlanJson, Point, PumpJson, StormJson, TriggerJson, base, place, river, street, tide,
}
import ./places { Places }
import ./streets

const sharing = Sharing { threads: 2, spells_per_redraw: 1 }

// The city starts dry, nothing is watched, and 0.3 m is impassable.
pub fn scenario(city: City, storm: StormJson) -> Scenario {
  Scenario {
    city,
    storm: Storm.read(json.encode(storm), city),
    starting_depths: none,
    flood_depth: 300_000,
  }
}

// Returns the same town, with these units in each cell at the start.
pub fn with_water(town: Scenario, units_in: fn(Cell) -> i32) -> Scenario {
  Scenario {
    ..town,
    starting_depths: PackedGrid.filled_by(town.city.frame.width, town.city.frame.height, units_in),
  }
}

// Returns the same town, with a street in each open cell of its one row.
pub fn with_streets(town: Scenario) -> Scenario {
  cells = List
    .filled_by(town.city.frame.width, x => Cell { x, y: 0 })
    .filter(cell => town.city.is_open(cell))
  entries = cells.map(cell => street("{cell.x}", [middle_of(town.city, cell)]))
  Scenario {
    ..town,
    watchlist: Watchlist(town.city, streets.read(json.encode(entries), town.city)),
  }
}

pub fn middle_of(city: City, cell: Cell) -> Point {
  (east, north) = (F64(cell.x) + 0.5, F64(city.frame.height - cell.y) - 0.5)
  (east * city.frame.cell_meters, north * city.frame.cell_meters)
}

pub fn thousandths(count: Int) -> F64 { F64(count) / 1000.0 }

pub fn tenths(count: Int) -> F64 { F64(count) / 10.0 }

pub fn plan_for(town: Scenario, pumps: [PumpJson] = [], gates: [GateJson] = []) -> Plan {
  Plan.read(json.encode(PlanJson { pumps, gates }), town.city)
}

pub fn run_plan(town: Scenario, pumps: [PumpJson] = [], gates: [GateJson] = []) -> Outcome {
  run(town, plan_for(town, pumps, gates), sharing)
}

// How a forecast stands after a step of `ms` milliseconds.
pub data Progress { water: read Water, plan: read Plan, ms: Int, has_ended_spell: Bool }

pub fn step_through(town: Scenario, plan: Plan, after_step: fn(Progress)) {
  var party = Party(town, [plan], sharing)
  while party.now < town.storm.minutes * ms_per_minute {
    ms = party.step_length(0)
    party.advance(ms)
    has_ended_spell = party.now % spell_ms == 0
    after_step(Progress { water: party.water, plan: party.plans[0], ms, has_ended_spell })
  }
}

// These are of a cell in the first row.
pub fn depth_at(outcome: Outcome, x: Size) -> Int { outcome.water.surface.depth(Cell { x, y: 0 }) }

pub fn peak_at(outcome: Outcome, x: Size) -> Int { outcome.water.surface.peak(Cell { x, y: 0 }) }

pub fn flood_time_at(outcome: Outcome, x: Size) -> i32? {
  outcome.water.surface.flood_time(Cell { x, y: 0 })
}

// Returns each street's, and then each place's.
pub fn closures_of(outcome: Outcome) -> List<List<Closure>> {
  outcome.watch.streets.map(seen => seen.timeline.closures)
    + outcome.watch.places.map(seen => seen.closures)
}

pub fn expect_same(together: Outcome, alone: Outcome) {
  expect together.water.ledger() == alone.water.ledger() and together.plan == alone.plan
  expect closures_of(together) == closures_of(alone)
  for x in 0..alone.water.surface.ground.width {
    expect depth_at(together, x) == depth_at(alone, x) and peak_at(together, x) == peak_at(alone, x)
    expect flood_time_at(together, x) == flood_time_at(alone, x)
  }
}

// Its gate and its pump's intake are near the border between two patches. A strong pump fills the
// last cell so deep that the plan takes shorter steps, and has to wait for its turn.
fn any_plan(edit rng: random.Rng, town: Scenario) -> Plan {
  points = List.filled_by(3, _ => (F64(2950 + 100 * rng.below(6)), 50.0))
  (gated, intake, gauge) = (points[0], points[1], points[2])
  var gate = GateJson { line: [gated], crest_m: 2 }
  if rng.below(2) == 0 {
    times: List<List<(Int, Int)>> = [[], [(0, 2)], [(1, 9)]]
    gate.closed_minutes = times[rng.below(3)]
  } else {
    gate.closed_by_level = TriggerJson { gauge, close_level_m: 0.4, open_level_m: 0.3 }
  }

  m3_per_second = F64([0, 50, 500, 900][rng.below(4)])
  plan_for(town, [PumpJson { intake, outlet: (3750, 50), m3_per_second }], [gate])
}

fn any_sharing(edit rng: random.Rng) -> Sharing {
  Sharing { threads: 1 + rng.below(8), spells_per_redraw: 1 + rng.below(20) }
}

test "plans that are run together end as they would alone" {
  set_time_limit(120s)
  town = scenario(city_of(["0 ".repeat(70) + "-9999 0"]), StormJson {
    minutes: 1,
    rain_mm_per_hour: [(0, 70)],
    rivers: [river([(315, 5), (325, 5)], [(0, 3)])],
    tides: [tide([(5, 5)], [(0, 0), (1, 1)])],
  })

  // The strong pumps fill the last cell so deep that their plans take shorter steps.
  plans = [0, 1, 90, 90, 30, 0].map(rate => {
    plan_for(town, [PumpJson { intake: (5, 5), outlet: (715, 5), m3_per_second: F64(rate) }])
  })

  var forecasts = Forecasts(town, plans, sharing)
  for number, plan in plans {
    together = forecasts.next()
    alone = run(town, plan, sharing)
    if number == 0 {
      expect forecasts.parked.map(party => party.variants()) == [0b1100, 0b10]
    }

    expect_same(together, alone)
  }
}

test "neither other plans nor the sharing of the work alters a forecast" (seed: u32) {
  set_time_limit(120s)
  var rng = random.new(seed)
  dry = scenario(city_of(["0 ".repeat(36) + "-9999 0"], 100.0), StormJson {
    minutes: 3,
    rain_mm_per_hour: [(0, 7), (1, 70)],
    drains_mm_per_hour: 11,
    rivers: [river([(3150, 50)], [(0, 700), (3, 1000)])],
    tides: [tide([(3550, 50)], [(0, 1), (3, -1)])],
  })

  // In these cells, steps get shorter at 14.7 m.
  town = with_streets(with_water(dry, cell => if cell.x == 37 { 14_000_000 } else { 0 }))
  plans = List.filled_by(2 + rng.below(5), _ => any_plan(edit rng, town))
  var forecasts = Forecasts(town, plans, any_sharing(edit rng))
  for plan in plans { expect_same(forecasts.next(), run(town, plan, sharing)) }
}

test "one plan's water getting too deep doesn't stop the others" {
  storm = StormJson { minutes: 1, tides: [tide([(5, 5)], [(0, 600)])] }
  dry = scenario(city_of(["0 -9999 0"], 1000.0), storm)
  town = with_water(dry, cell => if cell.x == 2 { units.max_depth } else { 0 })
  pump = PumpJson { intake: (5, 5), outlet: (2500, 5), m3_per_second: 100 }
  plans = [Plan.empty(), plan_for(town, [pump]), Plan.empty()]
  var forecasts = Forecasts(town, plans, sharing)
  expect depth_at(forecasts.next(), 2) == units.max_depth
  expect forecasts.next() fails TooDeep {}
  expect depth_at(forecasts.next(), 2) == units.max_depth
}

test "streets and places open again at the same times, whatever else is run" (seed: u32) {
  set_time_limit(120s)
  var rng = random.new(seed)
  city = city_of(["-9999 ".repeat(30) + "9 0 0 9 -9999 0"], 100.0)
  dip_road = streets.read(json.encode([street("Dip", [(3050, 50), (3350, 50)])]), city)
  ends = Places.read(json.encode([base("A", (3050, 50)), place("B", (3350, 50))]), city, dip_road)

  // Each pump empties the dip into a tank, whose depth then shortens its plan's steps.
  flooded = with_water(scenario(city, StormJson { minutes: 7 }), cell => match cell.x {
    31 | 32 => 900_000
    35 => 14_000_000
    else => 0
  })

  town = Scenario { ..flooded, watchlist: Watchlist(city, dip_road, ends) }
  rates = List.filled_by(2 + rng.below(5), _ => [0, 170, 200, 300][rng.below(4)])
  plans = rates.map(rate => plan_for(town, [
    PumpJson {
      intake: middle_of(city, Cell { x: 31 + rng.below(2), y: 0 }),
      outlet: (3550, 50),
      m3_per_second: F64(rate),
      on_level_m: 0.02,
      off_level_m: 0.01,
    },
  ]))

  var forecasts = Forecasts(town, plans, any_sharing(edit rng))
  for at, plan in plans {
    together = forecasts.next()
    expect_same(together, run(town, plan, sharing))
    [dip, at_base, at_place] = closures_of(together) else panic("there's a street and two places")
    expect at_base.is_empty() and at_place == dip and (dip[0].until is none) == (rates[at] == 0)
  }
}
