// Which of the water at a pump's intake counts toward its peak and its street's closures.
import random
import /src/closures { Closure }
import /src/fixtures { city_of }
import /src/forecast {
  Scenario, closures_of, depth_at, flood_time_at, middle_of, peak_at, plan_for, run_plan, scenario,
  step_through, tenths, thousandths, with_streets, with_water,
}
import /src/grid { Cell }
import /src/input_json { PumpJson, StormJson, river, tide }
import /src/surface { recent_peak }

test "pumps that drain a pond never raise a peak by a centimeter" (seed: u32) {
  set_time_limit(120s)
  var rng = random.new(seed)
  row = "0 ".repeat(20)
  city = city_of(List.filled(20, row[..]), F64(4 + rng.below(37)) / 4.0)
  storm = StormJson { minutes: 1, rain_mm_per_hour: [(0, F64(rng.below(9)))] }
  pond = Scenario { ..with_water(scenario(city, storm), _ => 280_000), flood_depth: 290_001 }
  count = 1 + rng.below(3)
  pumps = List.filled_by(count, _ => PumpJson {
    intake: middle_of(city, Cell { x: 10, y: 9 }),
    m3_per_second: 2.0 / F64(count),
    on_level_m: thousandths(150 + rng.below(100)),
    off_level_m: thousandths(rng.below(150)),
  })

  expect run_plan(pond, pumps).water.surface.flooded_cells() == 0
}

test "all the water that a pump doesn't go on to lift counts, and on time" (seed: u32) {
  set_time_limit(120s)
  var rng = random.new(seed)
  (source, rate) = (F64(5 + 10 * rng.below(3)), tenths(rng.below(80)))
  yard = scenario(city_of(["0.1 0 0"]), StormJson {
    minutes: 2,
    rain_mm_per_hour: [(0, F64(rng.below(2) * 900))],
    drains_mm_per_hour: 300,
    rivers: [river([(source, 5)], [(0, rate), (1, 0)])],
  })

  intakes = List.filled_by(1 + rng.below(3), _ => Cell { x: rng.below(3), y: 0 })
  plan = plan_for(yard, intakes.map(cell => PumpJson {
    intake: middle_of(yard.city, cell),
    m3_per_second: tenths(rng.below(40)),
    on_level_m: thousandths(250 + rng.below(200)),
    off_level_m: thousandths(rng.below(250)),
  }))

  // These are from before each step.
  var depths = List.filled(3, 0), lifted_before = List.filled(intakes.size, 0)
  step_through(yard, plan, progress => {
    (surface, stations) = (progress.water.surface, progress.plan.pumps.stations)
    for x, depth in depths {
      cell = Cell { x, y: 0 }
      var lifted = 0, most = 0
      for at, station in stations {
        if intakes[at] != cell or station.pump.ran_ms == 0 { continue }
        lifted += station.pump.lifted - lifted_before[at]
        most += (station.pump.capacity * progress.ms).ceil_div(100)
      }

      expect surface.peak(cell) >= max(depth - lifted, surface.depth(cell) - most)
      if progress.has_ended_spell {
        expect (surface.flood_time(cell) is not none) == (surface.peak(cell) >= yard.flood_depth)
      }
    }

    depths = List.filled_by(3, x => Int(surface.depth(Cell { x, y: 0 })))
    lifted_before = stations.map(station => Int(station.pump.lifted))
  })
}

test "rain or a tide on a running pump's intake counts in full" {
  (storm, peak, time) = each(
    (StormJson { minutes: 3, rain_mm_per_hour: [(0, 9000)] }, 365_000, 140),
    (StormJson { minutes: 3, tides: [tide([(5, 5)], [(0, 0), (3, 0.3)])] }, 300_000, 170),
  )
  pump = PumpJson { intake: (5, 5), m3_per_second: 0.05, on_level_m: 0.02, off_level_m: 0.01 }
  outcome = run_plan(scenario(city_of(["0"]), storm), [pump])
  expect peak_at(outcome, 0) == peak and flood_time_at(outcome, 0) == i32(time)
}

test "all the water on a tide's line counts, after every step, whatever is pumped" (seed: u32) {
  set_time_limit(120s)
  var rng = random.new(seed)
  storm = StormJson {
    minutes: 1,
    rain_mm_per_hour: [(0, F64(rng.below(3) * 900))],
    drains_mm_per_hour: 300,
    rivers: [river([(F64(5 + 10 * rng.below(3)), 5)], [(0, F64(rng.below(3)))])],
    tides: [tide([(15, 5)], [(0, tenths(rng.below(9))), (1, tenths(rng.below(9)))])],
  }

  (yard, quay) = (with_streets(scenario(city_of(["0.1 0 0"]), storm)), Cell { x: 1, y: 0 })
  pumps = List.filled_by(1 + rng.below(2), _ => PumpJson {
    intake: middle_of(yard.city, quay),
    m3_per_second: tenths(rng.below(40)),
    on_level_m: thousandths(150 + rng.below(200)),
    off_level_m: thousandths(rng.below(150)),
  })

  step_through(yard, plan_for(yard, pumps), progress => {
    expect recent_peak(progress.water.surface, 0, quay) >= progress.water.surface.depth(quay)
  })
}

test "a street closes if its pump only starts at the impassable depth" {
  yard = scenario(city_of(["1 0"]), StormJson { minutes: 3, rivers: [river([(5, 5)], [(0, 0.5)])] })
  outcome = run_plan(yard, [PumpJson { intake: (15, 5), m3_per_second: 2, on_level_m: 0.3 }])
  expect 300_000 <= peak_at(outcome, 1) < 305_000
  expect flood_time_at(outcome, 1) == flood_time_at(run_plan(yard), 1)
}

test "water that's only passing into a pump doesn't keep its street closed" {
  storm = StormJson { minutes: 6, rivers: [river([(5, 5)], [(0, 2)])] }
  yard = with_streets(with_water(scenario(city_of(["1 0"]), storm), cell => i32(cell.x * 310_000)))
  pump = PumpJson { intake: (15, 5), m3_per_second: 9, on_level_m: 0.295, off_level_m: 0.29 }
  outcome = run_plan(yard, [pump])
  expect depth_at(outcome, 1) > yard.flood_depth
  expect closures_of(outcome)[1] == [Closure { from: 0, until: 10 }]
}
