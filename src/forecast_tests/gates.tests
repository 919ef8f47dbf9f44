// What closed gates pass, and what they trap.
import random
import /src/fixtures { city_of, city_on }
import /src/forecast {
  Outcome, Scenario, depth_at, expect_same, plan_for, run_plan, scenario, step_through, tenths,
  with_water,
}
import /src/grid { Cell }
import /src/input_json { GateJson, Line, StormJson, river, tide }
import /src/packed_grid { PackedGrid }
import /src/patch { Direction }
import /src/plan { Plan }

// A channel of eight cells, with the sea in the first few and a lower tide beyond its barrier.
// That's 1 m high, and begins at the fourth cell. Levels are in meters over the barrier.
data Channel {
  cell_meters: F64,
  roughness: F64,
  toward: Direction,
  sea: F64,
  beyond: F64 = -9.0,
  sea_cells: Int = 3,
  barrier_cells: Int = 1,
  is_full: Bool = false,  // Whether a gate's own cells start with water up to its crest.
}

fn any_channel(edit rng: random.Rng) -> Channel {
  Channel {
    cell_meters: [1.0, 2.5, 5.0, 10.0, 20.0][rng.below(5)],
    roughness: [0.015, 0.03, 0.03, 0.06, 0.2][rng.below(5)],
    toward: Direction.all[rng.below(4)],
    sea: F64(50 + rng.below(950)) / 1000.0,
  }
}

fn Channel.is_across(self) -> Bool { @toward.dy == 0 }

// Returns how many cells from the west or south end one is, by its number from the sea's end.
fn Channel.offset(self, number: Int) -> Int {
  if @toward is :east | :north { number } else { 7 - number }
}

fn Channel.line(self, first: Int, count: Int) -> Line {
  [first, first + count - 1].map(number => {
    meters = (F64(@offset(number)) + 0.5) * @cell_meters
    if @is_across() { (meters, 0.1) } else { (0.1, meters) }
  })
}

fn Channel.grid(self, value_at: fn(Int) -> i32) -> PackedGrid {
  if @is_across() {
    return PackedGrid.filled_by(8, 1, cell => value_at(@offset(cell.x)))
  }

  PackedGrid.filled_by(1, 8, cell => value_at(@offset(7 - cell.y)))
}

// Returns the m3/s that reach the lower tide in each spell, over a gate or else a wall in the
// ground.
fn Channel.flows(self, is_gate: Bool) -> List<F64> {
  ground = @grid(number => if not is_gate and 3 <= number < 3 + @barrier_cells { 1000 } else { 0 })
  first_beyond = 3 + @barrier_cells
  dry = scenario(city_on(ground, @cell_meters), StormJson {
    minutes: @cell_meters.ceil().to_int() else panic("a cell has a size"),
    roughness: @roughness,
    tides: [
      tide(@line(0, @sea_cells), [(0, 1.0 + @sea)]),
      tide(@line(first_beyond, 8 - first_beyond), [(0, 1.0 + @beyond)]),
    ],
  })

  starting_depths = @grid(number => {
    if is_gate and @is_full and 3 <= number < first_beyond { 1_000_000 } else { 0 }
  })

  gate = GateJson { line: @line(3, @barrier_cells), crest_m: 1, closed_minutes: [(0, 99)] }
  var flows = List<F64>(), passed = 0
  step_through(Scenario { ..dry, starting_depths }, plan_for(dry, gates: [gate]), progress => {
    if not progress.has_ended_spell { return }
    total = progress.water.ledger().tide_out
    flows.push(F64(total - replace(edit passed, total)) * @cell_meters * @cell_meters / 1e7)
  })

  flows
}

fn Channel.weir_flow(self) -> F64 { 1.7 * @cell_meters * @sea.pow(1.5) }

test "a gate passes what a weir would, or what a wall would if that's less" (seed: u32) {
  set_time_limit(120s)
  var rng = random.new(seed), channel = any_channel(edit rng)
  (channel.barrier_cells, channel.is_full) = (1 + rng.below(2), rng.below(2) == 0)
  if rng.below(3) == 0 {
    channel.beyond = channel.sea - F64(5 + rng.below(100)) / 1000.0
  }

  over_wall = channel.flows(is_gate: false).last() else panic("it ran for a spell")
  over_gate = channel.flows(is_gate: true).last() else panic("it ran for a spell")
  expect over_gate <= 1.001 * channel.weir_flow()
  expect (over_gate / min(over_wall, channel.weir_flow())).is_near(1.0, 0.02)
}

test "a gate never passes more than a weir, even with the sea in its own cell" (seed: u32) {
  set_time_limit(120s)
  var rng = random.new(seed), channel = any_channel(edit rng)
  channel.sea_cells = 3 + rng.below(2)
  for flow in channel.flows(is_gate: true) { expect flow <= 1.001 * channel.weir_flow() }
}

test "as much gets over any gate as if its cells were full, and they keep what they had" (
  seed: u32,
) {
  set_time_limit(120s)
  var rng = random.new(seed)

  // The town is 8 cells by 4, across the border between two patches, with the sea at either end.
  // Two gates run from north to south, and may slant, cross or lie side by side.
  rows = List.filled_by(4, _ => {
    "-9999 ".repeat(28) + List.filled_by(8, _ => "0.{rng.below(9)}").join(" ")
  })

  city = city_of(rows.map(row => row[..]))
  lines =
    List.filled_by<Line>(2, _ => [(F64(295 + rng.below(50)), 0), (F64(295 + rng.below(50)), 40)])
  gated = lines.flat_map(line => city.cells_along("g", line))
  gates = lines.map(line => GateJson { line, crest_m: 2, closed_minutes: [(0, 9)] })
  (shore, drains) = ([285.0, 355.0][rng.below(2)], [0, 3000][rng.below(2)])
  sea = tide([(shore, 0), (shore, 40)], [(0, 1), (1, tenths(21 + rng.below(6))), (2, 1.9)])
  town = scenario(city, StormJson { minutes: 2, drains_mm_per_hour: F64(drains), tides: [sea] })
  full = PackedGrid.filled_by(36, 4, cell => {
    if gated.has(cell) { 2_000_000 - city.ground.at(cell) * 1000 } else { 0 }
  })

  amounts = List.filled_by(36 * 4, _ => i32(rng.below(2) * rng.below(1_000_000)))
  partial = PackedGrid.filled_by(36, 4, cell => min(full.at(cell), amounts[cell.y * 36 + cell.x]))
  expected = run_plan(with_water(town, cell => full.at(cell)), gates: gates).water.surface
  found = run_plan(with_water(town, cell => partial.at(cell)), gates: gates).water.surface
  for at in 0..32 {
    cell = Cell { x: 28 + at % 8, y: at / 8 }
    if gated.has(cell) and drains > 0 { continue }
    expect found.depth(cell) - partial.at(cell) == expected.depth(cell) - full.at(cell)
    expect found.peak(cell) - partial.at(cell) == expected.peak(cell) - full.at(cell)
    expect found.depth(cell) >= partial.at(cell)
  }
}

test "what rain or a river puts in a closed gate's cell stays there, up to the crest" {
  (minutes, kept) = each((1, 100_000), (2, 150_000))
  storm = each(
    StormJson { minutes, rain_mm_per_hour: [(0, 6000)] },
    StormJson { minutes, rivers: [river([(5, 5)], [(0, 0.2)])] },
  )
  gate = GateJson { line: [(5, 5)], crest_m: 0.15, closed_minutes: [(0, 9)] }
  outcome = run_plan(scenario(city_of(["0 -9"]), storm), gates: [gate])
  expect depth_at(outcome, 0) >= kept
  expect (depth_at(outcome, 1) > outcome.water.ledger().rain / 2) == (minutes == 2)
}

test "a gate that closes where another is overtopped traps that water only if it's higher" {
  crest = each(0.5, 1.0, 9.0)
  sea = tide([(5, 5)], [(0, 2), (1, 2), (2, 0)])
  yard = scenario(city_of(["0 0 -99"]), StormJson { minutes: 5, tides: [sea] })
  first = GateJson { line: [(15, 5)], crest_m: 1, closed_minutes: [(0, 9)] }
  second = GateJson { ..first, crest_m: crest, closed_minutes: [(1, 9)] }
  left = depth_at(run_plan(yard, gates: [first, second]), 1)
  expect if crest > 1.0 { left > 300_000 } else { left < 5000 }
}

test "rain on a wall beside a gate doesn't raise its limit" {
  yard = scenario(city_of(["9 0 0"]), StormJson {
    minutes: 1,
    rain_mm_per_hour: [(0, 60)],
    tides: [tide([(15, 5)], [(0, 2)]), tide([(25, 5)], [(0, -9)])],
  })

  gate = GateJson { line: [(15, 5)], crest_m: 1, closed_minutes: [(0, 1)] }
  ledger = run_plan(yard, gates: [gate]).water.ledger()

  // That's 17 m3/s, and the rain that fell on the two tides before the last spell ended.
  expect (ledger.tide_out - (10_200_000 + 2 * 833)).abs() < 100
}

test "a gate that's open, or no higher than the ground, changes nothing" {
  gate = each(
    GateJson { line: [(15, 5)], crest_m: 1.1 },
    GateJson { line: [(15, 5)], crest_m: 1, closed_minutes: [(0, 1)] },
  )
  yard = scenario(city_of(["0 1 -9"]), StormJson { minutes: 1, tides: [tide([(5, 5)], [(0, 2)])] })
  expect_same(Outcome { ..run_plan(yard, gates: [gate]), plan: Plan.empty() }, run_plan(yard))
}
