import random
import ./closures { Closure }
import ./fixtures { city_of }
import ./grid { Cell }
import ./patch { Direction }
import ./places { Places }
import ./raster
import ./streets
import ./water { Ledger, TooDeep }

const sharing = Sharing { threads: 2, spells_per_redraw: 1 }

fn scenario(ground: [Str], storm: Str) -> Scenario {
  city = city_of(ground)
  Scenario { storm: Storm.read(storm, city), city, starting_depths: none, flood_depth: 300_000 }
}

// Makes each open cell in a city of one row a street of its own.
fn watch_each_cell(city: City) -> Watchlist {
  var entries = List<Text>()
  for x in 0..city.frame.width {
    if not city.is_open(Cell { x, y: 0 }) { continue }
    entries.push("""
      \{"name": "{x}", "line": [[{(F64(x) + 0.5) * city.frame.cell_meters}, 0]]}
      """)
  }

  Watchlist(city, streets.read("[{entries.join(", ")}]", city))
}

fn forecast(ground: [Str], storm: Str) -> Outcome {
  run(scenario(ground, storm), Plan.empty(), sharing)
}

fn Outcome.depth(self, x: Size) -> Int { @water.surface.depth(Cell { x, y: 0 }) }

fn Outcome.peak(self, x: Size) -> Int { @water.surface.peak(Cell { x, y: 0 }) }

fn Outcome.flood_time(self, x: Size) -> i32? { @water.surface.flood_time(Cell { x, y: 0 }) }

fn Outcome.closures(self) -> List<List<Closure>> {
  @watch.streets.map(seen => seen.timeline.closures) + @watch.places.map(seen => seen.closures)
}

test "rain less drains fills a flat yard, which floods no later than it's said to" {
  outcome = forecast(
    ["0 0"],
    `{"minutes": 4, "rain_mm_per_hour": [[0, 7260], [3, 0]], "drains_mm_per_hour": 60}`,
  )
  expect outcome.peak(0) == 360_000 and outcome.depth(0) == 359_000
  expect outcome.water.ledger() == Ledger { rain: 726_000, drained: 8000, stored: 718_000 }

  // At 2 mm a second, it's 0.3 m deep at the end of the spell from 140 to 150 s.
  expect outcome.water.surface.flood_time(Cell { x: 0, y: 0 }) == 140
}

test "a river brings the area under its curve" {
  river = `{"name": "r", "line": [[5, 5], [25, 5]], "m3_per_second": [[0, 0], [1, 3]]}`
  outcome = forecast(["0 0 0"], `{"minutes": 2, "rivers": [` + river + "]}")

  expect outcome.water.ledger().stored == 2_700_000  // That's 270 cubic meters.
}

test "a river settles at Manning's depth, and leaves by a low tide" {
  set_time_limit(120s)
  slope = List.filled_by(30, x => "{F64(30 - x) / 10.0}").join(" ")
  river = `{"name": "r", "line": [[5, 5]], "m3_per_second": [[0, 4]]}`
  outfall = `{"name": "t", "line": [[295, 5]], "level_m": [[0, -9]]}`
  outcome =
    forecast([slope], `{"minutes": 5, "rivers": [` + river + `], "tides": [` + outfall + "]}")

  // (0.4 * 0.03 / sqrt(0.01))^0.6 is 0.280 m.
  expect (outcome.depth(15) - 280_200).abs() < 1500
  expect outcome.water.ledger().tide_out > 0 and outcome.water.ledger().tide_in == 0
}

// A street that's one cell wide. A stream at its top rises for two minutes and then holds, and its
// foot is an outfall. `flow` is for each meter of its width.
data Hill { cell_meters: F64, slope: F64, roughness: F64, flow: F64 }

const hill_cells = 60

fn Hill.forecast(self, plan_text: Str = "\{}") -> Outcome {
  frame = raster.Frame {
    width: hill_cells,
    height: 1,
    west: 0.0,
    south: 0.0,
    cell_meters: @cell_meters,
  }

  fall = (@slope * @cell_meters * 1000.0).round().to_int() else panic("a hill isn't a cliff")
  ground = PackedGrid.filled_by(hill_cells, 1, cell => i32(-fall * cell.x))
  city = City { frame, ground: Frozen.of(ground) }
  (foot, rate) = (F64(hill_cells) * @cell_meters - 0.1, @flow * @cell_meters)
  text = """
    \{"minutes": 3, "roughness": {@roughness},
    "rivers": [\{"name": "r", "line": [[0, 0]], "m3_per_second": [[0, 0], [2, {rate}]]}],
    "tides": [\{"name": "t", "line": [[{foot}, 0]], "level_m": [[0, -999]]}]}
    """
  storm = Storm.read(text, city)
  street = Scenario { city, storm, starting_depths: none, flood_depth: 300_000 }
  run(street, Plan.read(plan_text, city), sharing)
}

test "a stream that's 15 cm deep doesn't close a steep street" {
  set_time_limit(120s)
  outcome = Hill { cell_meters: 2.0, slope: 0.05, roughness: 0.03, flow: 0.3 }.forecast()
  expect outcome.water.surface.flooded_cells() == 0
  expect (outcome.peak(50) - 145_500).abs() < 1000
}

test "on any hill, a rising stream reaches its steady depth and never passes it" (seed: u32) {
  set_time_limit(120s)
  var rng = random.new(seed)
  hill = Hill {
    cell_meters: F64(3 + rng.below(6)),
    slope: F64(10 + rng.below(140)) / 1000.0,
    roughness: F64(10 + rng.below(31)) / 1000.0,
    flow: F64(5 + rng.below(96)) / 100.0,
  }

  // That's Manning's depth, unless the water would have to pass its top speed.
  steady = max((hill.flow * hill.roughness / hill.slope.sqrt()).pow(0.6), hill.flow / 2.6) * 1e6
  outcome = hill.forecast()
  expect F64(outcome.peak(1)) > 0.9 * steady
  for x in 0..hill_cells { expect F64(outcome.peak(x)) < 1.02 * steady }
}

test "the tide comes in as far as a bank, and goes out again" {
  tide = `{"name": "t", "line": [[5, 5]], "level_m": [[0, 0], [1, 0.8], [2, -1]]}`
  outcome = forecast(["-1 0 0.1 1.5 0"], `{"minutes": 3, "tides": [` + tide + "]}")
  expect outcome.peak(2) > 600_000 and outcome.depth(2) < 20_000
  expect outcome.peak(4) == 0
}

test "a street where a river comes in is as deep as the stream below it" {
  outcome = Hill { cell_meters: 10.0, slope: 0.01, roughness: 0.03, flow: 0.5 }.forecast()
  expect outcome.flood_time(0) is not none and outcome.flood_time(1) is not none
  expect (outcome.peak(0) - 320_400).abs() < 1500
}

test "a pump and a gate see the river's level where it comes in" {
  outcome = Hill { cell_meters: 10.0, slope: 0.01, roughness: 0.03, flow: 0.5 }.forecast(
    `{"pumps": [{"name": "p", "intake": [5, 5], "m3_per_second": 0.001, `
      + `"on_level_m": 0.3, "off_level_m": 0.1}], `
      + `"gates": [{"name": "g", "line": [[555, 5]], "crest_m": 0, `
      + `"closed_by_level": {"gauge": [5, 5], "close_level_m": 0.3, "open_level_m": 0.1}}]}`
  )
  expect outcome.peak(0) > 310_000
  expect outcome.plan.pumps.stations[0].pump.ran_ms > 60_000
    and outcome.plan.gates.all[0].closed_ms > 60_000
}

test "a quay closes in the spell in which the tide covers it, though the water runs off it" {
  tide = `{"name": "t", "line": [[5, 5]], "level_m": [[0, 1], [1, 1.362]]}`
  outcome = forecast(["1 -9"], `{"minutes": 1, "tides": [` + tide + "]}")

  // It's 0.3 m deep after 49.7 s.
  expect outcome.flood_time(0) == 40 and outcome.peak(0) == 362_000
}

test "however fast a tide rises, its quay closes in the spell in which it's covered" (more: u8) {
  mm = 300 + 2 * Int(more)
  tide = `{"name": "t", "line": [[5, 5]], "level_m": [[0, 0], ` + "[1, {F64(mm) / 1000.0}]]}"
  outcome = forecast([each("0", "0 -9")], `{"minutes": 1, "tides": [` + tide + "]}")
  time = Int(outcome.flood_time(0) else 60)

  // The level is rounded to the millimeter.
  expect mm * time < 300 * 60 and 2 * mm * (time + 10) >= 599 * 60
}

test "a forecast stops if the water gets too deep to count" {
  river = `{"name": "r", "line": [[5, 5]], "m3_per_second": [[0, 500000]]}`
  expect forecast(["0 0"], `{"minutes": 1, "rivers": [` + river + "]}") fails TooDeep {}
}

test "ripples on deep water die away" {
  set_time_limit(120s)
  frame = raster.Frame { width: 32, height: 32, west: 0.0, south: 0.0, cell_meters: 2.0 }
  city = City { frame, ground: Frozen.of(PackedGrid.filled_by(32, 32, _ => 0)) }
  splash = PackedGrid.filled_by(32, 32, cell => if cell == Cell { x: 9, y: 14 } {
    9_000_000
  } else {
    7_000_000
  })

  storm = Storm.read(`{"minutes": 1, "roughness": 0.015}`, city)
  outcome =
    run(Scenario { city, starting_depths: splash, storm, flood_depth: 1 }, Plan.empty(), sharing)
  for x in 1..32 {
    expect (outcome.depth(x) - outcome.depth(x - 1)).abs() < 5000
  }
}

test "the choppiest water settles, however deep the water elsewhere" {
  set_time_limit(120s)
  row = "0 ".repeat(24) + "-9999 0"
  city = city_of(List.filled(24, row[..]))
  (trough, pond) = (each(600_000, 860_000, 1_200_000), each(2, 5, 16, 80))
  depths = PackedGrid.filled_by(26, 24, cell => i32(match cell.x {
    24 => 0
    25 => pond * 1_000_000
    else => trough + (cell.x + cell.y) % 2 * trough * 9 / 10
  }))

  storm = Storm.read(`{"minutes": 10}`, city)
  outcome =
    run(Scenario { city, starting_depths: depths, storm, flood_depth: 1 }, Plan.empty(), sharing)
  middle = List.filled_by(24, x => outcome.water.surface.depth(Cell { x, y: 12 }))
  for x in 1..24 { expect (middle[x] - middle[x - 1]).abs() < 20_000 }
}

// It lifts water out of the city, from the middle of a cell.
fn pump_text(city: City, intake: Cell, rate: F64, on_mm: Int, off_mm: Int) -> Text {
  east = (F64(intake.x) + 0.5) * city.frame.cell_meters
  north = (F64(city.frame.height - intake.y) - 0.5) * city.frame.cell_meters
  """
    \{"name": "p", "intake": [{east}, {north}], "m3_per_second": {rate},
    "on_level_m": {F64(on_mm) / 1000.0}, "off_level_m": {F64(off_mm) / 1000.0}}
    """
}

fn plan_of_pumps(city: City, pumps: [Text]) -> Plan {
  Plan.read(`{"pumps": [` + pumps.join(", ") + "]}", city)
}

test "pumps that drain a pond never raise a peak by a centimeter" (seed: u32) {
  set_time_limit(120s)
  var rng = random.new(seed)
  row = "0 ".repeat(20)
  city = city_of(List.filled(20, row[..]), F64(4 + rng.below(37)) / 4.0)
  pond = Scenario {
    city,
    storm: Storm.read(`{"minutes": 1, "rain_mm_per_hour": ` + "[[0, {rng.below(9)}]]}", city),
    starting_depths: PackedGrid.filled_by(20, 20, _ => 280_000),
    flood_depth: 290_001,
  }

  count = 1 + rng.below(3)
  pumps = List.filled_by(count, _ => {
    pump_text(city, Cell { x: 10, y: 9 }, 2.0 / F64(count), 150 + rng.below(100), rng.below(150))
  })

  expect run(pond, plan_of_pumps(city, pumps), sharing).water.surface.flooded_cells() == 0
}

test "all the water that a pump doesn't go on to lift counts, and on time" (seed: u32) {
  set_time_limit(120s)
  var rng = random.new(seed)
  (source, rate) = (5 + 10 * rng.below(3), F64(rng.below(80)) / 10.0)
  storm = """
    \{"minutes": 2, "rain_mm_per_hour": [[0, {rng.below(2) * 900}]], "drains_mm_per_hour": 300,
    "rivers": [\{"name": "r", "line": [[{source}, 5]], "m3_per_second": [[0, {rate}], [1, 0]]}]}
    """
  yard = scenario(["0.1 0 0"], storm)
  intakes = List.filled_by(1 + rng.below(3), _ => Cell { x: rng.below(3), y: 0 })
  pumps = intakes.map(cell => {
    pump_text(yard.city, cell, F64(rng.below(40)) / 10.0, 250 + rng.below(200), rng.below(250))
  })

  var party = Party(yard, [plan_of_pumps(yard.city, pumps)], sharing)
  while party.now < 2 * ms_per_minute {
    depths = List.filled_by(3, x => party.water.surface.depth(Cell { x, y: 0 }))
    (before, ms) =
      (party.plans[0].pumps.stations.map(station => station.pump), party.step_length(0))
    party.advance(ms)
    for x, depth in depths {
      (cell, surface) = (Cell { x, y: 0 }, party.water.surface)
      var lifted = 0, most = 0
      for at, station in party.plans[0].pumps.stations {
        if intakes[at] != cell or station.pump.ran_ms == 0 { continue }
        lifted += station.pump.lifted - before[at].lifted
        most += (station.pump.capacity * ms).ceil_div(100)
      }

      expect surface.peak(cell) >= max(depth - lifted, surface.depth(cell) - most)
      if party.now % spell_ms == 0 {
        expect (surface.flood_time(cell) is not none) == (surface.peak(cell) >= yard.flood_depth)
      }
    }
  }
}

test "rain or a tide on a running pump's intake counts in full" {
  (source, peak, time) = each(
    (`"rain_mm_per_hour": [[0, 9000]]`, 365_000, 140),
    (`"tides": [{"name": "t", "line": [[5, 5]], "level_m": [[0, 0], [3, 0.3]]}]`, 300_000, 170),
  )
  yard = scenario(["0"], `{"minutes": 3, ` + source + "}")
  pump = pump_text(yard.city, Cell { x: 0, y: 0 }, 0.05, 20, 10)
  outcome = run(yard, plan_of_pumps(yard.city, [pump]), sharing)
  expect outcome.peak(0) == peak and outcome.flood_time(0) == i32(time)
}

test "all the water on a tide's line counts, after every step, whatever is pumped" (seed: u32) {
  set_time_limit(120s)
  var rng = random.new(seed)
  storm = """
    \{"minutes": 1, "rain_mm_per_hour": [[0, {rng.below(3) * 900}]], "drains_mm_per_hour": 300,
    "rivers": [\{"name": "r", "line": [[{5 + 10 * rng.below(3)}, 5]], "m3_per_second": [[0, {rng.below(3)}]]}],
    "tides": [\{"name": "t", "line": [[15, 5]], "level_m": [[0, 0.{rng.below(9)}], [1, 0.{rng.below(9)}]]}]}
    """
  dry = scenario(["0.1 0 0"], storm)
  (yard, quay) = (Scenario { ..dry, watchlist: watch_each_cell(dry.city) }, Cell { x: 1, y: 0 })
  pumps = List.filled_by(1 + rng.below(2), _ => {
    pump_text(yard.city, quay, F64(rng.below(40)) / 10.0, 150 + rng.below(200), rng.below(150))
  })

  var party = Party(yard, [plan_of_pumps(yard.city, pumps)], sharing)
  while party.now < ms_per_minute {
    party.advance(party.step_length(0))
    expect party.water.surface.recent_peak(0, quay) >= party.water.surface.depth(quay)
  }
}

test "a street closes if its pump only starts at the impassable depth" {
  river = `{"name": "r", "line": [[5, 5]], "m3_per_second": [[0, 0.5]]}`
  yard = scenario(["1 0"], `{"minutes": 3, "rivers": [` + river + "]}")
  pump = pump_text(yard.city, Cell { x: 1, y: 0 }, 2.0, 300, 100)
  outcome = run(yard, plan_of_pumps(yard.city, [pump]), sharing)
  expect 300_000 <= outcome.peak(1) < 305_000
  expect outcome.flood_time(1) == run(yard, Plan.empty(), sharing).flood_time(1)
}

// A channel of eight cells, with the sea in the first few and a lower tide beyond its barrier.
// That's 1 m high, and begins at the fourth cell. Levels are in meters over the barrier.
data Channel {
  cell_meters: F64,
  roughness: F64,
  toward: Direction,
  sea: F64,
  beyond: F64 = -9.0,
  sea_cells: Int = 3,
  barrier_cells: Int = 1,
  is_full: Bool = false,  // Whether a gate's own cells start with water up to its crest.
}

fn any_channel(edit rng: random.Rng) -> Channel {
  Channel {
    cell_meters: [1.0, 2.5, 5.0, 10.0, 20.0][rng.below(5)],
    roughness: [0.015, 0.03, 0.03, 0.06, 0.2][rng.below(5)],
    toward: Direction.all[rng.below(4)],
    sea: F64(50 + rng.below(950)) / 1000.0,
  }
}

fn Channel.is_across(self) -> Bool { @toward.dy == 0 }

// Returns how many cells from the west or south end one is, by its number from the sea's end.
fn Channel.offset(self, number: Int) -> Int {
  if @toward is :east | :north { number } else { 7 - number }
}

fn Channel.line(self, first: Int, count: Int) -> Text {
  points = [first, first + count - 1].map(number => {
    meters = (F64(@offset(number)) + 0.5) * @cell_meters
    if @is_across() { "[{meters}, 0.1]" } else { "[0.1, {meters}]" }
  })

  "[{points.join(", ")}]"
}

fn Channel.grid(self, value_at: fn(Int) -> i32) -> PackedGrid {
  if @is_across() {
    return PackedGrid.filled_by(8, 1, cell => value_at(@offset(cell.x)))
  }

  PackedGrid.filled_by(1, 8, cell => value_at(@offset(7 - cell.y)))
}

// Returns the m3/s that reach the lower tide in each spell, over a gate or else a wall in the
// ground.
fn Channel.flows(self, is_gate: Bool) -> List<F64> {
  ground = @grid(number => if not is_gate and 3 <= number < 3 + @barrier_cells { 1000 } else { 0 })
  frame = raster.Frame {
    width: ground.width,
    height: ground.height,
    west: 0.0,
    south: 0.0,
    cell_meters: @cell_meters,
  }

  city = City { frame, ground: Frozen.of(ground) }
  first_beyond = 3 + @barrier_cells
  storm = """
    \{"minutes": {@cell_meters.ceil()}, "roughness": {@roughness}, "tides": [
    \{"name": "s", "line": {@line(0, @sea_cells)}, "level_m": [[0, {1.0 + @sea}]]},
    \{"name": "t", "line": {@line(first_beyond, 8 - first_beyond)}, "level_m": [[0, {1.0 + @beyond}]]}]}
    """
  gate = """
    \{"gates": [\{"name": "g", "line": {@line(3, @barrier_cells)}, "crest_m": 1,
    "closed_minutes": [[0, 99]]}]}
    """
  starting_depths = @grid(number => {
    if is_gate and @is_full and 3 <= number < first_beyond { 1_000_000 } else { 0 }
  })

  channel = Scenario { city, storm: Storm.read(storm, city), starting_depths, flood_depth: 1 }
  var party = Party(channel, [Plan.read(gate, city)], sharing), flows = List<F64>(), passed = 0
  while party.now < channel.storm.minutes * ms_per_minute {
    party.advance(party.step_length(0))
    if party.now % spell_ms != 0 { continue }
    total = party.water.ledger().tide_out
    flows.push(F64(total - replace(edit passed, total)) * @cell_meters * @cell_meters / 1e7)
  }

  flows
}

fn Channel.weir_flow(self) -> F64 { 1.7 * @cell_meters * @sea.pow(1.5) }

test "a gate passes what a weir would, or what a wall would if that's less" (seed: u32) {
  set_time_limit(120s)
  var rng = random.new(seed), channel = any_channel(edit rng)
  (channel.barrier_cells, channel.is_full) = (1 + rng.below(2), rng.below(2) == 0)
  if rng.below(3) == 0 {
    channel.beyond = channel.sea - F64(5 + rng.below(100)) / 1000.0
  }

  over_wall = channel.flows(is_gate: false).last() else panic("it ran for a spell")
  over_gate = channel.flows(is_gate: true).last() else panic("it ran for a spell")
  expect over_gate <= 1.001 * channel.weir_flow()
  expect (over_gate / min(over_wall, channel.weir_flow())).is_near(1.0, 0.02)
}

test "a gate never passes more than a weir, even with the sea in its own cell" (seed: u32) {
  set_time_limit(120s)
  var rng = random.new(seed), channel = any_channel(edit rng)
  channel.sea_cells = 3 + rng.below(2)
  for flow in channel.flows(is_gate: true) { expect flow <= 1.001 * channel.weir_flow() }
}

test "as much gets over any gate as if its cells were full, and they keep what they had" (
  seed: u32,
) {
  set_time_limit(120s)
  var rng = random.new(seed)

  // The town is 8 cells by 4, across the border between two patches, with the sea at either end.
  // Two gates run from north to south, and may slant, cross or lie side by side.
  rows = List.filled_by(4, _ => {
    "-9999 ".repeat(28) + List.filled_by(8, _ => "0.{rng.below(9)}").join(" ")
  })

  city = city_of(rows.map(row => row[..]))
  ends = List.filled_by(2, _ => (295 + rng.below(50), 295 + rng.below(50)))
  gated = ends.flat_map(((a, b)) => city.cells_along("g", [(F64(a), 0.0), (F64(b), 40.0)]))
  gates = ends.map(((a, b)) => """
    \{"name": "g", "line": [[{a}, 0], [{b}, 40]], "crest_m": 2, "closed_minutes": [[0, 9]]}
    """)
  plan = Plan.read(`{"gates": [` + gates.join(", ") + "]}", city)
  (shore, drains) = ([285, 355][rng.below(2)], [0, 3000][rng.below(2)])
  text = """
    \{"minutes": 2, "drains_mm_per_hour": {drains}, "tides": [\{"name": "s",
    "line": [[{shore}, 0], [{shore}, 40]], "level_m": [[0, 1], [1, 2.{1 + rng.below(6)}], [2, 1.9]]}]}
    """
  full = PackedGrid.filled_by(36, 4, cell => {
    if gated.has(cell) { 2_000_000 - city.ground.at(cell) * 1000 } else { 0 }
  })

  amounts = List.filled_by(36 * 4, _ => i32(rng.below(2) * rng.below(1_000_000)))
  partial = PackedGrid.filled_by(36, 4, cell => min(full.at(cell), amounts[cell.y * 36 + cell.x]))
  town = Scenario { city, storm: Storm.read(text, city), starting_depths: full, flood_depth: 1 }
  expected = run(town, plan, sharing).water.surface
  found = run(Scenario { ..town, starting_depths: partial }, plan, sharing).water.surface
  for at in 0..32 {
    cell = Cell { x: 28 + at % 8, y: at / 8 }
    if gated.has(cell) and drains > 0 { continue }
    expect found.depth(cell) - partial.at(cell) == expected.depth(cell) - full.at(cell)
    expect found.peak(cell) - partial.at(cell) == expected.peak(cell) - full.at(cell)
    expect found.depth(cell) >= partial.at(cell)
  }
}

test "what rain or a river puts in a closed gate's cell stays there, up to the crest" {
  source = each(
    `"rain_mm_per_hour": [[0, 6000]]`,
    `"rivers": [{"name": "r", "line": [[5, 5]], "m3_per_second": [[0, 0.2]]}]`,
  )
  gate = `{"gates": [{"name": "g", "line": [[5, 5]], "crest_m": 0.15, "closed_minutes": [[0, 9]]}]}`
  (minutes, kept) = each((1, 100_000), (2, 150_000))
  yard = scenario(["0 -9"], "\{" + `"minutes": ` + "{minutes}, {source}}")
  outcome = run(yard, Plan.read(gate, yard.city), sharing)
  expect outcome.depth(0) >= kept
  expect (outcome.depth(1) > outcome.water.ledger().rain / 2) == (minutes == 2)
}

test "a gate that closes where another is overtopped traps that water only if it's higher" {
  crest = each(0.5, 1.0, 9.0)
  yard = scenario(
    ["0 0 -99"],
    `{"minutes": 5, "tides": [{"name": "s", "line": [[5, 5]], "level_m": [[0, 2], [1, 2], [2, 0]]}]}`,
  )
  gates = """
    \{"gates": [\{"name": "a", "line": [[15, 5]], "crest_m": 1, "closed_minutes": [[0, 9]]},
    \{"name": "b", "line": [[15, 5]], "crest_m": {crest}, "closed_minutes": [[1, 9]]}]}
    """
  left = run(yard, Plan.read(gates, yard.city), sharing).depth(1)
  expect if crest > 1.0 { left > 300_000 } else { left < 5000 }
}

test "rain on a wall beside a gate doesn't raise its limit" {
  yard = scenario(
    ["9 0 0"],
    `{"minutes": 1, "rain_mm_per_hour": [[0, 60]], "tides": [`
      + `{"name": "s", "line": [[15, 5]], "level_m": [[0, 2]]}, `
      + `{"name": "t", "line": [[25, 5]], "level_m": [[0, -9]]}]}`,
  )
  gate = `{"gates": [{"name": "g", "line": [[15, 5]], "crest_m": 1, "closed_minutes": [[0, 1]]}]}`
  ledger = run(yard, Plan.read(gate, yard.city), sharing).water.ledger()

  // That's 17 m3/s, and the rain that fell on the two tides before the last spell ended.
  expect (ledger.tide_out - (10_200_000 + 2 * 833)).abs() < 100
}

test "a gate that's open, or no higher than the ground, changes nothing" {
  rule = each(`"crest_m": 1.1`, `"crest_m": 1, "closed_minutes": [[0, 1]]`)
  tide = `{"name": "s", "line": [[5, 5]], "level_m": [[0, 2]]}`
  yard = scenario(["0 1 -9"], `{"minutes": 1, "tides": [` + tide + "]}")
  plan = Plan.read(`{"gates": [{"name": "g", "line": [[15, 5]], ` + rule + "}]}", yard.city)
  gated = run(yard, plan, sharing)
  expect_same(Outcome { ..gated, plan: Plan.empty() }, run(yard, Plan.empty(), sharing))
}

// Its pump lifts water from the first cell of a row, to this many meters east.
fn pumping(city: City, outlet: Int, rate: Int) -> Plan {
  levels = `"name": "p", "intake": [5, 5], "on_level_m": 0.2, "off_level_m": 0.1`
  Plan.read(
    `{"pumps": [{`
      + levels
      + `, "outlet": `
      + "[{outlet}, 5]"
      + `, "m3_per_second": `
      + "{rate}}]}",
    city,
  )
}

fn expect_same(together: Outcome, alone: Outcome) {
  expect together.water.ledger() == alone.water.ledger() and together.plan == alone.plan
  expect together.closures() == alone.closures()
  for x in 0..alone.water.surface.ground.width {
    expect together.depth(x) == alone.depth(x) and together.peak(x) == alone.peak(x)
    expect together.flood_time(x) == alone.flood_time(x)
  }
}

test "plans that are run together end as they would alone" {
  set_time_limit(120s)
  tide = `{"name": "t", "line": [[5, 5]], "level_m": [[0, 0], [1, 1]]}`
  river = `{"name": "r", "line": [[315, 5], [325, 5]], "m3_per_second": [[0, 3]]}`
  storm = `{"minutes": 1, "rain_mm_per_hour": [[0, 70]], "tides": [`
    + tide
    + `], "rivers": [`
    + river
    + "]}"
  town = scenario(["0 ".repeat(70) + "-9999 0"], storm)

  // The strong pumps fill the last cell so deep that their plans take shorter steps.
  plans = [0, 1, 90, 90, 30, 0].map(rate => pumping(town.city, 715, rate))
  var forecasts = Forecasts(town, plans, sharing)
  for number, plan in plans {
    together = forecasts.next()
    alone = run(town, plan, sharing)
    if number == 0 {
      expect forecasts.parked.map(party => party.variants()) == [0b1100, 0b10]
    }

    expect_same(together, alone)
  }
}

// Its gate and its pump's intake are near the border between two patches. A strong pump fills the
// last cell so deep that the plan takes shorter steps, and has to wait for its turn.
fn any_plan(edit rng: random.Rng, city: City) -> Plan {
  places = List.filled_by(3, _ => "[{2950 + 100 * rng.below(6)}, 50]")
  rule = if rng.below(2) == 0 {
    `"closed_minutes": ` + ["[]", "[[0, 2]]", "[[1, 9]]"][rng.below(3)]
  } else {
    `"closed_by_level": {"close_level_m": 0.4, "open_level_m": 0.3, "gauge": ` + places[2] + "}"
  }

  text = """
    \{"gates": [\{"name": "g", "line": [{places[0]}], "crest_m": 2, {rule}}],
    "pumps": [\{"name": "p", "intake": {places[1]}, "outlet": [3750, 50],
    "m3_per_second": {[0, 50, 500, 900][rng.below(4)]}, "on_level_m": 0.2, "off_level_m": 0.1}]}
    """
  Plan.read(text, city)
}

test "neither other plans nor the sharing of the work alters a forecast" (seed: u32) {
  set_time_limit(120s)
  var rng = random.new(seed)
  frame = raster.Frame { width: 38, height: 1, west: 0.0, south: 0.0, cell_meters: 100.0 }
  city = City { ..city_of(["0 ".repeat(36) + "-9999 0"]), frame }
  storm = `{"minutes": 3, "rain_mm_per_hour": [[0, 7], [1, 70]], "drains_mm_per_hour": 11, `
    + `"rivers": [{"name": "r", "line": [[3150, 50]], "m3_per_second": [[0, 700], [3, 1000]]}], `
    + `"tides": [{"name": "t", "line": [[3550, 50]], "level_m": [[0, 1], [3, -1]]}]}`

  // In these cells, steps get shorter at 14.7 m.
  tank = PackedGrid.filled_by(38, 1, cell => if cell.x == 37 { 14_000_000 } else { 0 })
  town = Scenario {
    city,
    storm: Storm.read(storm, city),
    starting_depths: tank,
    flood_depth: 300_000,
    watchlist: watch_each_cell(city),
  }

  plans = List.filled_by(2 + rng.below(5), _ => any_plan(edit rng, city))
  shared = Sharing { threads: 1 + rng.below(8), spells_per_redraw: 1 + rng.below(20) }
  var forecasts = Forecasts(town, plans, shared)
  for plan in plans { expect_same(forecasts.next(), run(town, plan, sharing)) }
}

test "one plan's water getting too deep doesn't stop the others" {
  tide = `{"name": "t", "line": [[5, 5]], "level_m": [[0, 600]]}`
  frame = raster.Frame { width: 3, height: 1, west: 0.0, south: 0.0, cell_meters: 1000.0 }
  city = City { ..city_of(["0 -9999 0"]), frame }
  storm = Storm.read(`{"minutes": 1, "tides": [` + tide + "]}", city)
  full = PackedGrid.filled_by(3, 1, cell => if cell.x == 2 { units.max_depth } else { 0 })
  town = Scenario { city, storm, starting_depths: full, flood_depth: 1 }
  plans = [Plan.empty(), pumping(city, 2500, 100), Plan.empty()]
  var forecasts = Forecasts(town, plans, sharing)
  expect forecasts.next().depth(2) == units.max_depth
  expect forecasts.next() fails TooDeep {}
  expect forecasts.next().depth(2) == units.max_depth
}

test "a cell that floods and dries within one spell is impassable from that spell's start" {
  heap = PackedGrid.filled_by(3, 1, cell => if cell.x == 0 { 2_000_000 } else { 0 })
  slope = Scenario {
    ..scenario(["20 10 0"], `{"minutes": 1, "drains_mm_per_hour": 10000}`),
    starting_depths: heap,
  }

  outcome = run(slope, Plan.empty(), sharing)
  expect outcome.depth(1) == 0 and outcome.peak(1) >= 300_000
  expect outcome.flood_time(0) == 0 and outcome.flood_time(1) == 0
}

test "a wave that comes and goes within one spell closes a street for just that spell" {
  dry = scenario(["20 10 0"], `{"minutes": 6, "drains_mm_per_hour": 10000}`)
  heap = PackedGrid.filled_by(3, 1, cell => if cell.x == 0 { 800_000 } else { 0 })
  slope = Scenario { ..dry, starting_depths: heap, watchlist: watch_each_cell(dry.city) }
  expect run(slope, Plan.empty(), sharing).closures()[1] == [Closure { from: 0, until: 10 }]
}

test "watching alters nothing, and a street first closes when its cell floods" (seed: u32) {
  set_time_limit(120s)
  var rng = random.new(seed)
  storm = """
    \{"minutes": 2, "rain_mm_per_hour": [[0, {rng.below(2) * 900}]], "drains_mm_per_hour": 300,
    "rivers": [\{"name": "r", "line": [[315, 5]], "m3_per_second": [[0, {rng.below(16)}], [1, 0]]}],
    "tides": [\{"name": "t", "line": [[335, 5]], "level_m": [[0, 0], [1, 0.{rng.below(9)}], [2, 0]]}]}
    """
  yard = scenario(["-9999 ".repeat(30) + "0.1 0 0 0"], storm)
  intake = Cell { x: 30 + rng.below(4), y: 0 }
  pump =
    pump_text(yard.city, intake, F64(rng.below(40)) / 10.0, 250 + rng.below(99), rng.below(250))
  plan = plan_of_pumps(yard.city, [pump])
  watched = run(Scenario { ..yard, watchlist: watch_each_cell(yard.city) }, plan, sharing)
  for at, found in watched.closures() {
    expect found.first().map(closure => i32(closure.from)) == watched.flood_time(30 + at)
  }

  unwatched = run(yard, plan, sharing)
  expect_same(Outcome { ..watched, watch: unwatched.watch }, unwatched)
}

test "water that's only passing into a pump doesn't keep its street closed" {
  river = `{"name": "r", "line": [[5, 5]], "m3_per_second": [[0, 2]]}`
  dry = scenario(["1 0"], `{"minutes": 6, "rivers": [` + river + "]}")
  pond = PackedGrid.filled_by(2, 1, cell => i32(cell.x * 310_000))
  yard = Scenario { ..dry, starting_depths: pond, watchlist: watch_each_cell(dry.city) }
  pump = pump_text(yard.city, Cell { x: 1, y: 0 }, 9.0, 295, 290)
  outcome = run(yard, plan_of_pumps(yard.city, [pump]), sharing)
  expect outcome.depth(1) > yard.flood_depth
  expect outcome.closures()[1] == [Closure { from: 0, until: 10 }]
}

test "streets and places open again at the same times, whatever else is run" (seed: u32) {
  set_time_limit(120s)
  var rng = random.new(seed)
  city = city_of(["-9999 ".repeat(30) + "9 0 0 9 -9999 0"], 100.0)
  roads = streets.read(`[{"name": "Dip", "line": [[3050, 50], [3350, 50]]}]`, city)
  stops = `[{"name": "A", "point": [3050, 50], "base": true}, {"name": "B", "point": [3350, 50]}]`

  // Each pump empties the dip into a tank, whose depth then shortens its plan's steps.
  depths = PackedGrid.filled_by(36, 1, cell => match cell.x {
    31 | 32 => 900_000
    35 => 14_000_000
    else => 0
  })

  town = Scenario {
    city,
    storm: Storm.read(`{"minutes": 7}`, city),
    starting_depths: depths,
    flood_depth: 300_000,
    watchlist: Watchlist(city, roads, Places.read(stops, city, roads)),
  }

  rates = List.filled_by(2 + rng.below(5), _ => [0, 170, 200, 300][rng.below(4)])
  plans = rates.map(rate => {
    pump = pump_text(city, Cell { x: 31 + rng.below(2), y: 0 }, F64(rate), 20, 10)
    plan_of_pumps(city, [pump.replace("}", `, "outlet": [3550, 50]}`)])
  })

  shared = Sharing { threads: 1 + rng.below(8), spells_per_redraw: 1 + rng.below(20) }
  var forecasts = Forecasts(town, plans, shared)
  for at, plan in plans {
    together = forecasts.next()
    expect_same(together, run(town, plan, sharing))
    [dip, base, place] = together.closures() else panic("there's a street and two places")
    expect base.is_empty() and place == dip and (dip[0].until is none) == (rates[at] == 0)
  }
}
