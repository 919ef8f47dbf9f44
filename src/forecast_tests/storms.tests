// What rain, rivers and tides bring.
import /src/fixtures { city_of }
import /src/forecast { Outcome, depth_at, flood_time_at, peak_at, run_plan, scenario, thousandths }
import /src/grid { Cell }
import /src/input_json { StormJson, river, tide }
import /src/water { Ledger, TooDeep }

// Runs a storm over one row of 10 m cells, with no plan.
fn forecast(ground: Str, storm: StormJson) -> Outcome {
  run_plan(scenario(city_of([ground]), storm))
}

test "rain less drains fills a flat yard, which floods no later than it's said to" {
  storm = StormJson { minutes: 4, rain_mm_per_hour: [(0, 7260), (3, 0)], drains_mm_per_hour: 60 }
  outcome = forecast("0 0", storm)
  expect peak_at(outcome, 0) == 360_000 and depth_at(outcome, 0) == 359_000
  expect outcome.water.ledger() == Ledger { rain: 726_000, drained: 8000, stored: 718_000 }

  // At 2 mm a second, it's 0.3 m deep at the end of the spell from 140 to 150 s.
  expect outcome.water.surface.flood_time(Cell { x: 0, y: 0 }) == 140
}

test "a river brings the area under its curve" {
  rising = river([(5, 5), (25, 5)], [(0, 0), (1, 3)])
  outcome = forecast("0 0 0", StormJson { minutes: 2, rivers: [rising] })

  expect outcome.water.ledger().stored == 2_700_000  // That's 270 cubic meters.
}

test "a forecast stops if the water gets too deep to count" {
  torrent = river([(5, 5)], [(0, 500_000)])
  expect forecast("0 0", StormJson { minutes: 1, rivers: [torrent] }) fails TooDeep {}
}

test "the tide comes in as far as a bank, and goes out again" {
  sea = tide([(5, 5)], [(0, 0), (1, 0.8), (2, -1)])
  outcome = forecast("-1 0 0.1 1.5 0", StormJson { minutes: 3, tides: [sea] })
  expect peak_at(outcome, 2) > 600_000 and depth_at(outcome, 2) < 20_000
  expect peak_at(outcome, 4) == 0
}

test "a quay closes in the spell in which the tide covers it, though the water runs off it" {
  sea = tide([(5, 5)], [(0, 1), (1, 1.362)])
  outcome = forecast("1 -9", StormJson { minutes: 1, tides: [sea] })

  // It's 0.3 m deep after 49.7 s.
  expect flood_time_at(outcome, 0) == 40 and peak_at(outcome, 0) == 362_000
}

test "however fast a tide rises, its quay closes in the spell in which it's covered" (more: u8) {
  mm = 300 + 2 * Int(more)
  sea = tide([(5, 5)], [(0, 0), (1, thousandths(mm))])
  outcome = forecast(each("0", "0 -9"), StormJson { minutes: 1, tides: [sea] })
  time = Int(flood_time_at(outcome, 0) else 60)

  // The level is rounded to the millimeter.
  expect mm * time < 300 * 60 and 2 * mm * (time + 10) >= 599 * 60
}
