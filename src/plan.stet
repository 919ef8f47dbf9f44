// A plan's pumps and gates, placed in a city.
import json { Json }
import ./city { City, Point }
import ./controls { Gauge, Pump, Switch }
import ./gates { Gate, Gates, Trigger }
import ./grid { Cell }
import ./invalid { Invalid, read_json }
import ./meter { Milliseconds }
import ./series { Minute, Quantity }
import ./surface { Surface, Variant, has }
import ./units { Depth, Height, max_depth }
import ./water { Water, pumped_into }

// A plan's file. README.md describes each field.
data PlanFile is Json { pumps: List<PumpEntry> = [], gates: List<GateEntry> = [] }

data PumpEntry {
  name: Text,
  intake: Point,
  outlet: Point?,
  m3_per_second: F64,
  on_level_m: F64,
  off_level_m: F64,
}

data GateEntry {
  name: Text,
  line: List<Point>,
  crest_m: F64,
  closed_minutes: List<(Minute, Minute)> = [],
  closed_by_level: TriggerEntry?,
}

data TriggerEntry { gauge: Point, close_level_m: F64, open_level_m: F64 }

pub type Plan { pub readonly stations: List<Station>, pub gates: Gates, intakes: List<Intake> }

pub type Station { pub readonly name: Text, pub readonly pump: Pump, intake: Cell, outlet: Cell? }

// A cell that these stations draw from. Once one has run, `left` is what they last left in it.
type Intake { cell: Cell, stations: List<Size> = [], left: Depth? = none }

pub fn Plan.empty() -> Plan { Plan { stations: [], gates: Gates([]), intakes: [] } }

pub fn Plan.read(bytes: [u8], city: City) -> Plan {
  file = read_json<PlanFile>(bytes)
  stations = file.pumps.map(pump => pump.place(city))
  var intakes = Map<Cell, Intake>()
  for at, station in stations {
    intakes.get_or_insert(station.intake, Intake { cell: station.intake }).stations.push(at)
  }

  Plan {
    stations,
    gates: Gates(file.gates.map(gate => gate.place(city))),
    intakes: intakes.values(),
  }
}

fn PumpEntry.place(self, city: City) -> Station {
  capacity = Quantity.discharge.thousandths(@name, @m3_per_second)
  Station {
    name: @name,
    pump: Pump(read_switch(@name, @on_level_m, @off_level_m), capacity, city.frame.cell_size()),
    intake: city.cell_at(@name, @intake),
    outlet: @outlet.map(point => city.cell_at(@name, point)),
  }
}

fn GateEntry.place(self, city: City) -> Gate {
  if @closed_minutes.any(((from, until)) => until <= from) {
    fail Invalid { message: "{@name}: each of its closed_minutes must end after it starts" }
  }

  cells = city.cells_along(@name, @line)
  crest = read_level(@name, @crest_m)
  trigger = @closed_by_level.map(rule => Trigger {
    gauge: city.cell_at(@name, rule.gauge),
    switch: read_switch(@name, rule.close_level_m, rule.open_level_m),
  })

  Gate(@name, cells, crest, @closed_minutes, trigger)
}

fn read_level(what: Str, meters: F64) -> Height { i32(Quantity.level.thousandths(what, meters)) }

fn read_switch(what: Str, on_at: F64, off_at: F64) -> Switch {
  Switch(read_level(what, on_at), read_level(what, off_at)) else fail Invalid {
    message: "{what}: it must stop or open at a lower level than it starts or closes",
  }
}

// Works the gates and then the pumps, for the step that begins now.
pub fn Plan.operate(
  edit self,
  edit water: Water,
  now: Size,
  ms: Milliseconds,
  variant: Variant = 0,
) {
  // Each pump obeys its rule, at its own intake and in its own plan's water.
  claim if succeeds {
    have_obeyed(old @stations, @stations, @stations.size, old water.surface, variant, ms)
  }

  // The water has moved by just what they lifted, and no other plan's has moved at all.
  claim if succeeds {
    have_moved(old @stations, @stations, @stations.size, old water.surface, water.surface, variant)
  }

  claim water.surface.has_times_of(old water.surface)
  claim before Water.set_crest(_, _, _, gated) { gated == variant }
  claim before Water.gauge(_, _, gauged) { gauged == variant }

  @gates.operate(edit water, now, ms, variant)
  for at in 0..@stations.size {
    invariant every later in at..@stations.size { @stations[later] == (old @stations)[later] }
    invariant have_obeyed(old @stations, @stations, at, old water.surface, variant, ms)
    invariant have_moved(old @stations, @stations, at, old water.surface, water.surface, variant)

    spec earlier = @stations
    @stations[at].operate(edit water, ms, variant)
    proof later_pumps_dont_count(old @stations, earlier, @stations, at)
  }
}

// What the first `count` pumps have added to a cell.
spec fn pumped_by(before: [Station], after: [Station], count: Int, cell: Cell) -> Int {
  if not (0 < count <= min(before.size, after.size)) { return 0 }
  pumped_by(before, after, count - 1, cell) + after[count - 1].pumped_since(before[count - 1], cell)
}

spec fn Station.pumped_since(self, before: Station, cell: Cell) -> Int {
  pumped_into(cell, before.intake, before.outlet, @pump.lifted - before.pump.lifted)
}

// Each pump sees what those before it have left.
spec fn have_obeyed(
  before: [Station],
  after: [Station],
  count: Int,
  start: Surface,
  variant: Variant,
  ms: Milliseconds,
) -> Bool {
  count <= min(before.size, after.size) and every at in 0..count {
    intake = before[at].intake
    depth = start.depth_of(variant, intake) + pumped_by(before, after, at, intake)
    after[at].has_obeyed(before[at], start.ground.get(intake.x, intake.y), depth, ms)
  }
}

spec fn Station.has_obeyed(
  self,
  before: Station,
  ground: i32?,
  depth: Int,
  ms: Milliseconds,
) -> Bool {
  any gauge: Gauge {
    ground == gauge.ground and depth == gauge.depth and @pump.has_obeyed(before.pump, gauge, ms)
  }
}

spec fn have_moved(
  before: [Station],
  after: [Station],
  count: Int,
  start: Surface,
  now: Surface,
  variant: Variant,
) -> Bool {
  every other: Variant, cell: Cell {
    if has(now.variants, other) and cell.x < now.ground.width {
      now.gain_since(start, other, cell)
        == if other == variant { pumped_by(before, after, count, cell) } else { 0 }
    }
  }
}

proof fn later_pumps_dont_count(
  before: [Station],
  earlier: [Station],
  after: [Station],
  count: Int,
) {
  require 0 <= count <= after.size, earlier.size == after.size
  require every at in 0..count { after[at].pump.lifted == earlier[at].pump.lifted }
  claim every at in 0..=count {
    every cell: Cell {
      pumped_by(before, after, at, cell) == pumped_by(before, earlier, at, cell)
    }
  }

  if count > 0 { later_pumps_dont_count(before, earlier, after, count - 1) }
}

fn Station.operate(edit self, edit water: Water, ms: Milliseconds, variant: Variant) {
  spec start = old water.surface
  claim has(start.variants, variant) and @intake.x < start.ground.width
  claim water.surface.has_times_of(start)
  claim @has_obeyed(
    old self,
    start.ground.get(@intake.x, @intake.y),
    start.depth_of(variant, @intake),
    ms,
  )
  claim every other: Variant, cell: Cell {
    if succeeds and has(start.variants, other) and cell.x < start.ground.width {
      water.surface.gain_since(start, other, cell)
        == if other == variant { @pumped_since(old self, cell) } else { 0 }
    }
  }

  lifted = @pump.run(water.gauge(@intake, variant), ms)
  water.pump(@intake, @outlet, lifted, variant)
}

// Call this just before the water moves. What the pumps have left counts toward their intakes'
// peaks, but what flows in has to wait for `count_inflow`.
pub fn Plan.await_inflow(edit self, edit water: Water, variant: Variant) {
  claim water.surface.has_depths_of(old water.surface)
  claim water.surface.has_times_of(old water.surface)
  claim before Water.set_passing(_, _, _, whose) { whose == variant }

  for edit intake in @intakes {
    if intake.stations.all(at => @stations[at].pump.ran_ms == 0) { continue }
    intake.left = water.surface.depth_in(variant, intake.cell)
    water.set_passing(intake.cell, 0, variant)
    water.set_passing(intake.cell, max_depth, variant)
  }
}

// A pump takes a whole step's water at once, so that much gathers in its intake first. This counts
// all that has flowed in except what the pumps are about to take.
pub fn Plan.count_inflow(self, edit water: Water, ms: Milliseconds, variant: Variant) {
  claim water.surface.has_depths_of(old water.surface)
  claim water.surface.has_times_of(old water.surface)
  claim before Water.set_passing(_, _, _, whose) { whose == variant }

  for intake in @intakes {
    left = intake.left else continue
    var gauge = water.gauge(intake.cell, variant), passing: Depth = 0
    inflow = max(gauge.depth - left, 0)
    for at in intake.stations {
      (taken, passed) = @stations[at].pump.next_lift(gauge, ms)
      gauge.depth -= taken
      passing += passed
    }

    water.set_passing(intake.cell, min(passing, inflow), variant)
  }
}
