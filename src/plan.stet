// A plan's pumps and gates, placed in a city.
import json { Json }
import ./city { City, Point }
import ./controls { Gauge, Pump, Switch }
import ./flow { Brim }
import ./grid { Cell }
import ./invalid { Invalid, read_json }
import ./meter { Milliseconds }
import ./patch { Crest, Direction }
import ./series { Minute, Quantity, ms_per_minute }
import ./surface { Surface, Variant, has }
import ./units { Depth, Height, max_depth, units_per_mm }
import ./water { Water, pumped_into }

// A plan's file. README.md describes each field.
data PlanFile is Json { pumps: List<PumpEntry> = [], gates: List<GateEntry> = [] }

data PumpEntry {
  name: Text,
  intake: Point,
  outlet: Point?,
  m3_per_second: F64,
  on_level_m: F64,
  off_level_m: F64,
}

data GateEntry {
  name: Text,
  line: List<Point>,
  crest_m: F64,
  closed_minutes: List<(Minute, Minute)> = [],
  closed_by_level: TriggerEntry?,
}

data TriggerEntry { gauge: Point, close_level_m: F64, open_level_m: F64 }

pub type Plan {
  pub readonly stations: List<Station>,
  pub readonly gates: List<Gate>,
  intakes: List<Intake>,
  raised: Map<Cell, Barrier> = Map(),
}

pub type Station { pub readonly name: Text, pub readonly pump: Pump, intake: Cell, outlet: Cell? }

// A cell that these stations draw from. Once one has run, `left` is what they last left in it.
type Intake { cell: Cell, stations: List<Size> = [], left: Depth? = none }

pub type Gate {
  pub readonly name: Text,
  pub readonly closed_ms: Size = 0,
  cells: Set<Cell>,
  crest: Height,
  closed_minutes: List<(Minute, Minute)>,
  trigger: Trigger?,
  is_closed: Bool = false,
}

type Trigger { gauge: Cell, switch: Switch }

// A cell where a closed gate stands above the ground. `brim` is as in a Side, and can be up to
// `room`. `depth` is what the cell had when it was last looked at.
type Barrier { crest: Height, room: Brim, is_tidal: Bool, brim: Brim = 0, depth: Depth = 0 }

pub fn Plan.empty() -> Plan { Plan { stations: [], gates: [], intakes: [] } }

pub fn Plan.read(bytes: [u8], city: City) -> Plan {
  file = read_json<PlanFile>(bytes)
  stations = file.pumps.map(pump => pump.place(city))
  var intakes = Map<Cell, Intake>()
  for at, station in stations {
    intakes.get_or_insert(station.intake, Intake { cell: station.intake }).stations.push(at)
  }

  Plan { stations, gates: file.gates.map(gate => gate.place(city)), intakes: intakes.values() }
}

fn PumpEntry.place(self, city: City) -> Station {
  capacity = Quantity.discharge.thousandths(@name, @m3_per_second)
  Station {
    name: @name,
    pump: Pump(read_switch(@name, @on_level_m, @off_level_m), capacity, city.frame.cell_size()),
    intake: city.cell_at(@name, @intake),
    outlet: @outlet.map(point => city.cell_at(@name, point)),
  }
}

fn GateEntry.place(self, city: City) -> Gate {
  if @closed_minutes.any(((from, until)) => until <= from) {
    fail Invalid { message: "{@name}: each of its closed_minutes must end after it starts" }
  }

  Gate {
    name: @name,
    cells: Set.of(city.cells_along(@name, @line)),
    crest: read_level(@name, @crest_m),
    closed_minutes: @closed_minutes,
    trigger: @closed_by_level.map(rule => Trigger {
      gauge: city.cell_at(@name, rule.gauge),
      switch: read_switch(@name, rule.close_level_m, rule.open_level_m),
    }),
  }
}

fn read_level(what: Str, meters: F64) -> Height { i32(Quantity.level.thousandths(what, meters)) }

fn read_switch(what: Str, on_at: F64, off_at: F64) -> Switch {
  Switch(read_level(what, on_at), read_level(what, off_at)) else fail Invalid {
    message: "{what}: it must stop or open at a lower level than it starts or closes",
  }
}

// Works the gates and then the pumps, for the step that begins now.
pub fn Plan.operate(
  edit self,
  edit water: Water,
  now: Size,
  ms: Milliseconds,
  variant: Variant = 0,
) {
  // Each pump obeys its rule, at its own intake and in its own plan's water.
  claim if succeeds {
    have_obeyed(old @stations, @stations, @stations.size, old water.surface, variant, ms)
  }

  // The water has moved by just what they lifted, and no other plan's has moved at all.
  claim if succeeds {
    have_moved(old @stations, @stations, @stations.size, old water.surface, water.surface, variant)
  }

  claim water.surface.has_times_of(old water.surface)
  claim before Water.set_crest(_, _, _, gated) { gated == variant }
  claim before gauge_at(_, _, gauged) { gauged == variant }

  @work_gates(edit water, now, ms, variant)
  for at in 0..@stations.size {
    invariant every later in at..@stations.size { @stations[later] == (old @stations)[later] }
    invariant have_obeyed(old @stations, @stations, at, old water.surface, variant, ms)
    invariant have_moved(old @stations, @stations, at, old water.surface, water.surface, variant)

    spec earlier = @stations
    @stations[at].operate(edit water, ms, variant)
    proof later_pumps_dont_count(old @stations, earlier, @stations, at)
  }
}

// What the first `count` pumps have added to a cell.
spec fn pumped_by(before: [Station], after: [Station], count: Int, cell: Cell) -> Int {
  if not (0 < count <= min(before.size, after.size)) { return 0 }
  pumped_by(before, after, count - 1, cell) + after[count - 1].pumped_since(before[count - 1], cell)
}

spec fn Station.pumped_since(self, before: Station, cell: Cell) -> Int {
  pumped_into(cell, before.intake, before.outlet, @pump.lifted - before.pump.lifted)
}

// Each pump sees what those before it have left.
spec fn have_obeyed(
  before: [Station],
  after: [Station],
  count: Int,
  start: Surface,
  variant: Variant,
  ms: Milliseconds,
) -> Bool {
  count <= min(before.size, after.size) and every at in 0..count {
    intake = before[at].intake
    depth = start.depth_of(variant, intake) + pumped_by(before, after, at, intake)
    after[at].has_obeyed(before[at], start.ground.get(intake.x, intake.y), depth, ms)
  }
}

spec fn Station.has_obeyed(
  self,
  before: Station,
  ground: i32?,
  depth: Int,
  ms: Milliseconds,
) -> Bool {
  any gauge: Gauge {
    ground == gauge.ground and depth == gauge.depth and @pump.has_obeyed(before.pump, gauge, ms)
  }
}

spec fn have_moved(
  before: [Station],
  after: [Station],
  count: Int,
  start: Surface,
  now: Surface,
  variant: Variant,
) -> Bool {
  every other: Variant, cell: Cell {
    if has(now.variants, other) and cell.x < now.ground.width {
      now.gain_since(start, other, cell)
        == if other == variant { pumped_by(before, after, count, cell) } else { 0 }
    }
  }
}

proof fn later_pumps_dont_count(
  before: [Station],
  earlier: [Station],
  after: [Station],
  count: Int,
) {
  require 0 <= count <= after.size, earlier.size == after.size
  require every at in 0..count { after[at].pump.lifted == earlier[at].pump.lifted }
  claim every at in 0..=count {
    every cell: Cell {
      pumped_by(before, after, at, cell) == pumped_by(before, earlier, at, cell)
    }
  }

  if count > 0 { later_pumps_dont_count(before, earlier, after, count - 1) }
}

fn Station.operate(edit self, edit water: Water, ms: Milliseconds, variant: Variant) {
  spec start = old water.surface
  claim has(start.variants, variant) and @intake.x < start.ground.width
  claim water.surface.has_times_of(start)
  claim @has_obeyed(
    old self,
    start.ground.get(@intake.x, @intake.y),
    start.depth_of(variant, @intake),
    ms,
  )
  claim every other: Variant, cell: Cell {
    if succeeds and has(start.variants, other) and cell.x < start.ground.width {
      water.surface.gain_since(start, other, cell)
        == if other == variant { @pumped_since(old self, cell) } else { 0 }
    }
  }

  lifted = @pump.run(gauge_at(@intake, water, variant), ms)
  water.pump(@intake, @outlet, lifted, variant)
}

// Call this just before the water moves. What the pumps have left counts toward their intakes'
// peaks, but what flows in has to wait for `count_inflow`.
pub fn Plan.await_inflow(edit self, edit water: Water, variant: Variant) {
  claim water.surface.has_depths_of(old water.surface)
  claim water.surface.has_times_of(old water.surface)
  claim before Water.set_passing(_, _, _, whose) { whose == variant }

  for edit intake in @intakes {
    if intake.stations.all(at => @stations[at].pump.ran_ms == 0) { continue }
    intake.left = water.surface.depth_in(variant, intake.cell)
    water.set_passing(intake.cell, 0, variant)
    water.set_passing(intake.cell, max_depth, variant)
  }
}

// A pump takes a whole step's water at once, so that much gathers in its intake first. This counts
// all that has flowed in except what the pumps are about to take.
pub fn Plan.count_inflow(self, edit water: Water, ms: Milliseconds, variant: Variant) {
  claim water.surface.has_depths_of(old water.surface)
  claim water.surface.has_times_of(old water.surface)
  claim before Water.set_passing(_, _, _, whose) { whose == variant }

  for intake in @intakes {
    left = intake.left else continue
    var gauge = gauge_at(intake.cell, water, variant), passing: Depth = 0
    inflow = max(gauge.depth - left, 0)
    for at in intake.stations {
      (taken, passed) = @stations[at].pump.next_lift(gauge, ms)
      gauge.depth -= taken
      passing += passed
    }

    water.set_passing(intake.cell, min(passing, inflow), variant)
  }
}

fn Plan.work_gates(edit self, edit water: Water, now: Size, ms: Milliseconds, variant: Variant) {
  claim water.surface.has_depths_of(old water.surface)
  claim water.surface.has_times_of(old water.surface)

  for at in 0..@gates.size {
    was_closed = @gates[at].is_closed
    @gates[at].update(water, variant, now, ms)
    if @gates[at].is_closed == was_closed { continue }
    for cell in copy @gates[at].cells {
      crest = @move_crest(cell, water)
      water.set_crest(cell, crest, variant)
    }
  }
}

fn Plan.move_crest(edit self, cell: Cell, water: Water) -> Crest {
  (height, ground) = (@crest_at(cell, water), water.surface.ground.at(cell))
  earlier = @raised.swap_remove(cell)
  if height == ground { return Crest { height } }
  room = i32(min(Int(height - ground) * units_per_mm, max_depth))
  var barrier = Barrier { crest: height, room, is_tidal: water.is_tidal(cell) }

  // Only a crest that rises traps the water that was running over the cell.
  if earlier is some(was) and was.crest >= height {
    (barrier.brim, barrier.depth) = (was.brim, was.depth)
  }

  @raised[cell] = barrier
  Crest { height, brim: barrier.brim }
}

fn Gate.update(edit self, water: Water, variant: Variant, now: Size, ms: Milliseconds) {
  @is_closed = @closed_minutes.any(((from, until)) => from <= now / ms_per_minute < until)
  if edit @trigger is some(trigger) {
    trigger.switch.update(gauge_at(trigger.gauge, water, variant))
    if trigger.switch.is_on { @is_closed = true }
  }

  if @is_closed { @closed_ms += ms }
}

// Gates may meet in a cell, and one that opens mustn't leave a gap in another.
fn Plan.crest_at(self, cell: Cell, water: Water) -> Height {
  var crest = water.surface.ground.at(cell)
  for gate in @gates {
    if gate.is_closed and gate.cells.has(cell) { crest = max(crest, gate.crest) }
  }

  crest
}

// Call this just before the water moves. It tells each closed gate's cell how much of its water is
// trapped below the crest.
pub fn Plan.measure_brims(edit self, edit water: Water, variant: Variant) {
  claim water.surface.has_depths_of(old water.surface)
  claim water.surface.has_times_of(old water.surface)
  claim before Water.set_crest(_, _, _, gated) { gated == variant }

  for cell, edit barrier in @raised {
    before = barrier.brim
    barrier.trap(water.surface.depth_in(variant, cell))
    if barrier.brim == before { continue }
    water.set_crest(cell, Crest { height: barrier.crest, brim: barrier.brim }, variant)
  }
}

// A gate traps what its cell had when it closed, and what rain, a river or a pump has put there
// since the last step. Drains and pumps take from the top. On a tide's line, the level is the
// sea's.
fn Barrier.trap(edit self, depth: Depth) {
  // What a step has left on top of a gate is never swallowed.
  claim if not @is_tidal {
    depth - @brim >= min(depth, old @depth) - old @brim and @brim <= depth
  }

  // What's trapped stays so, for as long as it's there and below the crest.
  claim min(min(old @brim, depth), @room) <= @brim <= @room

  @brim = if @is_tidal { @room } else { min(min(@brim + max(depth - @depth, 0), depth), @room) }
  @depth = depth
}

// Call this just after the water moves, so that what has run onto a gate isn't trapped there.
pub fn Plan.note_overflow(edit self, water: Water, variant: Variant) {
  for cell, edit barrier in @raised { barrier.depth = water.surface.depth_in(variant, cell) }
}

// The water on top of the gate.
fn Barrier.overflow(self) -> Gauge { Gauge { ground: @crest, depth: max(@depth - @brim, 0) } }

// Call this after `measure_brims`. A weir's flow goes by the level upstream, which the far side of
// a gate can't see, so this tells each overtopped cell how far it is below that.
pub fn Plan.measure_drawdowns(self, edit water: Water, variant: Variant) {
  claim water.surface.has_depths_of(old water.surface)
  claim water.surface.has_times_of(old water.surface)
  claim before Water.set_crest(_, _, _, gated) { gated == variant }
  claim before gauge_at(_, _, gauged) { gauged == variant }

  var upstream = Map<Cell, Int>()
  for (cell, level) in @overtopped_cells() {
    fed_from = @upstream_level(cell, level, upstream, water, variant)
    upstream[cell] = fed_from
    barrier = @raised[cell]
    crest = Crest { height: barrier.crest, brim: barrier.brim, drawdown: i32(fed_from - level) }
    water.set_crest(cell, crest, variant)
  }
}

// Returns them with their water levels, the highest first, so each follows those that feed it.
fn Plan.overtopped_cells(self) -> List<(Cell, Int)> {
  var found = List<(Cell, Int)>()
  for cell, barrier in @raised {
    overflow = barrier.overflow()
    if overflow.depth > 0 { found.push((cell, overflow.above(0))) }
  }

  found.sort_by_int(((_, level)) => -level)
  found
}

// Returns the level of the highest water that runs into a gate's cell, or else the cell's `own`.
// `known` has that for the gates' cells that are higher, since water may have to cross several.
fn Plan.upstream_level(
  self,
  cell: Cell,
  own: Int,
  known: Map<Cell, Int>,
  water: Water,
  variant: Variant,
) -> Int {
  crest = @raised[cell].crest
  var highest = own
  for toward in Direction.all {
    (x, y) = (cell.x + toward.dx, cell.y + toward.dy)
    if water.surface.ground.get(x, y) is none { continue }
    beside = Cell { x, y }
    gauge = @raised.get(beside)?.overflow() else gauge_at(beside, water, variant)
    if gauge.depth == 0 or gauge.above(0) <= own { continue }

    // What falls from a higher sill counts by its depth there, or rain on a wall would be a head.
    level = known.get(beside) else gauge.above(0)
    highest = max(highest, level - Int(max(gauge.ground - crest, 0)) * units_per_mm)
  }

  highest
}

fn gauge_at(cell: Cell, water: Water, variant: Variant) -> Gauge {
  Gauge { ground: water.surface.ground.at(cell), depth: water.surface.depth_in(variant, cell) }
}
