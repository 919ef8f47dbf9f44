// How deep a stream runs, and that waves die away.
import random
import /src/fixtures { city_of, city_on }
import /src/forecast { Scenario, depth_at, flood_time_at, peak_at, run_plan, scenario, with_water }
import /src/grid { Cell }
import /src/input_json { GateJson, PumpJson, StormJson, TriggerJson, river, tide }
import /src/packed_grid { PackedGrid }

// A street that's one cell wide. A stream at its top rises for two minutes and then holds, and its
// foot is an outfall. `flow` is for each meter of its width.
data Hill { cell_meters: F64, slope: F64, roughness: F64, flow: F64 }

const hill_cells = 60

fn Hill.scenario(self) -> Scenario {
  fall = (@slope * @cell_meters * 1000.0).round().to_int() else panic("a hill isn't a cliff")
  ground = PackedGrid.filled_by(hill_cells, 1, cell => i32(-fall * cell.x))
  (foot, rate) = (F64(hill_cells) * @cell_meters - 0.1, @flow * @cell_meters)
  scenario(city_on(ground, @cell_meters), StormJson {
    minutes: 3,
    roughness: @roughness,
    rivers: [river([(0, 0)], [(0, 0), (2, rate)])],
    tides: [tide([(foot, 0)], [(0, -999)])],
  })
}

const gentle_hill = Hill { cell_meters: 10.0, slope: 0.01, roughness: 0.03, flow: 0.5 }

test "a river settles at Manning's depth, and leaves by a low tide" {
  set_time_limit(120s)
  slope = List.filled_by(30, x => "{F64(30 - x) / 10.0}").join(" ")
  storm = StormJson {
    minutes: 5,
    rivers: [river([(5, 5)], [(0, 4)])],
    tides: [tide([(295, 5)], [(0, -9)])],
  }

  outcome = run_plan(scenario(city_of([slope]), storm))

  // (0.4 * 0.03 / sqrt(0.01))^0.6 is 0.280 m.
  expect (depth_at(outcome, 15) - 280_200).abs() < 1500
  expect outcome.water.ledger().tide_out > 0 and outcome.water.ledger().tide_in == 0
}

test "a stream that's 15 cm deep doesn't close a steep street" {
  set_time_limit(120s)
  hill = Hill { cell_meters: 2.0, slope: 0.05, roughness: 0.03, flow: 0.3 }
  outcome = run_plan(hill.scenario())
  expect outcome.water.surface.flooded_cells() == 0
  expect (peak_at(outcome, 50) - 145_500).abs() < 1000
}

test "on any hill, a rising stream reaches its steady depth and never passes it" (seed: u32) {
  set_time_limit(120s)
  var rng = random.new(seed)
  hill = Hill {
    cell_meters: F64(3 + rng.below(6)),
    slope: F64(10 + rng.below(140)) / 1000.0,
    roughness: F64(10 + rng.below(31)) / 1000.0,
    flow: F64(5 + rng.below(96)) / 100.0,
  }

  // That's Manning's depth, unless the water would have to pass its top speed.
  steady = max((hill.flow * hill.roughness / hill.slope.sqrt()).pow(0.6), hill.flow / 2.6) * 1e6
  outcome = run_plan(hill.scenario())
  expect F64(peak_at(outcome, 1)) > 0.9 * steady
  for x in 0..hill_cells { expect F64(peak_at(outcome, x)) < 1.02 * steady }
}

test "a street where a river comes in is as deep as the stream below it" {
  outcome = run_plan(gentle_hill.scenario())
  expect flood_time_at(outcome, 0) is not none and flood_time_at(outcome, 1) is not none
  expect (peak_at(outcome, 0) - 320_400).abs() < 1500
}

test "a pump and a gate see the river's level where it comes in" {
  pump = PumpJson { intake: (5, 5), m3_per_second: 0.001, on_level_m: 0.3 }
  closed_by_level = TriggerJson { gauge: (5, 5), close_level_m: 0.3, open_level_m: 0.1 }
  gate = GateJson { line: [(555, 5)], crest_m: 0, closed_by_level }
  outcome = run_plan(gentle_hill.scenario(), [pump], [gate])
  expect peak_at(outcome, 0) > 310_000
  expect outcome.plan.pumps.stations[0].pump.ran_ms > 60_000
    and outcome.plan.gates.all[0].closed_ms > 60_000
}

test "ripples on deep water die away" {
  set_time_limit(120s)
  city = city_on(PackedGrid.filled_by(32, 32, _ => 0), 2.0)
  lake = scenario(city, StormJson { minutes: 1, roughness: 0.015 })
  splash = Cell { x: 9, y: 14 }
  outcome = run_plan(with_water(lake, cell => if cell == splash { 9_000_000 } else { 7_000_000 }))
  for x in 1..32 {
    expect (depth_at(outcome, x) - depth_at(outcome, x - 1)).abs() < 5000
  }
}

test "the choppiest water settles, however deep the water elsewhere" {
  set_time_limit(120s)
  row = "0 ".repeat(24) + "-9999 0"
  city = city_of(List.filled(24, row[..]))
  (trough, pond) = (each(600_000, 860_000, 1_200_000), each(2, 5, 16, 80))
  choppy = with_water(scenario(city, StormJson { minutes: 10 }), cell => i32(match cell.x {
    24 => 0
    25 => pond * 1_000_000
    else => trough + (cell.x + cell.y) % 2 * trough * 9 / 10
  }))

  outcome = run_plan(choppy)
  middle = List.filled_by(24, x => outcome.water.surface.depth(Cell { x, y: 12 }))
  for x in 1..24 { expect (middle[x] - middle[x - 1]).abs() < 20_000 }
}
