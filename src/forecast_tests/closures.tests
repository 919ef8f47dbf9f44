// How flood times and closures follow from the water.
import random
import /src/closures { Closure }
import /src/fixtures { city_of }
import /src/forecast {
  Outcome, Scenario, closures_of, depth_at, expect_same, flood_time_at, middle_of, peak_at,
  run_plan, scenario, tenths, thousandths, with_streets, with_water,
}
import /src/grid { Cell }
import /src/input_json { PumpJson, StormJson, river, tide }

// A heap of this many units runs down three cells, whose drains soon take it.
fn heap_on_slope(minutes: Int, depth: i32) -> Scenario {
  slope = scenario(city_of(["20 10 0"]), StormJson { minutes, drains_mm_per_hour: 10_000 })
  with_water(slope, cell => if cell.x == 0 { depth } else { 0 })
}

test "a cell that floods and dries within one spell is impassable from that spell's start" {
  outcome = run_plan(heap_on_slope(1, 2_000_000))
  expect depth_at(outcome, 1) == 0 and peak_at(outcome, 1) >= 300_000
  expect flood_time_at(outcome, 0) == 0 and flood_time_at(outcome, 1) == 0
}

test "a wave that comes and goes within one spell closes a street for just that spell" {
  outcome = run_plan(with_streets(heap_on_slope(6, 800_000)))
  expect closures_of(outcome)[1] == [Closure { from: 0, until: 10 }]
}

test "watching alters nothing, and a street first closes when its cell floods" (seed: u32) {
  set_time_limit(120s)
  var rng = random.new(seed)
  yard = scenario(city_of(["-9999 ".repeat(30) + "0.1 0 0 0"]), StormJson {
    minutes: 2,
    rain_mm_per_hour: [(0, F64(rng.below(2) * 900))],
    drains_mm_per_hour: 300,
    rivers: [river([(315, 5)], [(0, F64(rng.below(16))), (1, 0)])],
    tides: [tide([(335, 5)], [(0, 0), (1, tenths(rng.below(9))), (2, 0)])],
  })

  pump = PumpJson {
    intake: middle_of(yard.city, Cell { x: 30 + rng.below(4), y: 0 }),
    m3_per_second: tenths(rng.below(40)),
    on_level_m: thousandths(250 + rng.below(99)),
    off_level_m: thousandths(rng.below(250)),
  }

  watched = run_plan(with_streets(yard), [pump])
  for at, found in closures_of(watched) {
    expect found.first().map(closure => i32(closure.from)) == flood_time_at(watched, 30 + at)
  }

  unwatched = run_plan(yard, [pump])
  expect_same(Outcome { ..watched, watch: unwatched.watch }, unwatched)
}
