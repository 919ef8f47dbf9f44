// A plan's pumps: the water that they lift, and what that means for the peaks at their intakes.
import ./controls { Gauge, Pump }
import ./grid { Cell }
import ./meter { Milliseconds }
import ./surface { Surface, Variant, has }
import ./units { Depth }
import ./water { Water, pumped_into }

pub type Pumps { pub readonly stations: List<Station>, intakes: List<Intake> }

pub data Station { name: Text, pump: Pump, intake: Cell, outlet: Cell? }

// A cell that these stations draw from. Once one has run, `left` is what they last left in it.
type Intake { cell: Cell, stations: List<Size> = [], left: Depth? = none }

pub fn Pumps.new(take stations: List<Station>) -> Pumps {
  var intakes = Map<Cell, Intake>()
  for at, station in stations {
    intakes.get_or_insert(station.intake, Intake { cell: station.intake }).stations.push(at)
  }

  Pumps { stations, intakes: intakes.values() }
}

// Works each in turn, for one step.
pub fn Pumps.operate(edit self, edit water: Water, ms: Milliseconds, variant: Variant) {
  claim if succeeds { @have_obeyed(old self, old water.surface, variant, ms) }
  claim if succeeds {
    @have_moved(old self, old water.surface, water.surface, variant)
  }

  claim water.surface.has_times_of(old water.surface)

  for at in 0..@stations.size {
    invariant every later in at..@stations.size { @stations[later] == (old @stations)[later] }
    invariant first_have_obeyed(old @stations, @stations, at, old water.surface, variant, ms)
    invariant first_have_moved(
      old @stations,
      @stations,
      at,
      old water.surface,
      water.surface,
      variant,
    )

    spec earlier = @stations
    @stations[at].operate(edit water, ms, variant)
    proof later_pumps_dont_count(old @stations, earlier, @stations, at)
  }
}

// Whether each pump has obeyed its rule for a step, at its own intake and in its own plan's water.
pub spec fn Pumps.have_obeyed(
  self,
  before: Pumps,
  start: Surface,
  variant: Variant,
  ms: Milliseconds,
) -> Bool {
  first_have_obeyed(before.stations, @stations, @stations.size, start, variant, ms)
}

// Whether the water has moved by just what they lifted, and no other plan's has moved at all.
pub spec fn Pumps.have_moved(
  self,
  before: Pumps,
  start: Surface,
  now: Surface,
  variant: Variant,
) -> Bool {
  first_have_moved(before.stations, @stations, @stations.size, start, now, variant)
}

// What the first `count` pumps have added to a cell.
spec fn pumped_by(before: [Station], after: [Station], count: Int, cell: Cell) -> Int {
  if not (0 < count <= min(before.size, after.size)) { return 0 }
  pumped_by(before, after, count - 1, cell) + after[count - 1].pumped_since(before[count - 1], cell)
}

spec fn Station.pumped_since(self, before: Station, cell: Cell) -> Int {
  pumped_into(cell, before.intake, before.outlet, @pump.lifted - before.pump.lifted)
}

// Each pump sees what those before it have left.
spec fn first_have_obeyed(
  before: [Station],
  after: [Station],
  count: Int,
  start: Surface,
  variant: Variant,
  ms: Milliseconds,
) -> Bool {
  count <= min(before.size, after.size) and every at in 0..count {
    intake = before[at].intake
    depth = start.depth_of(variant, intake) + pumped_by(before, after, at, intake)
    has(start.variants, variant)
      and intake.x < start.ground.width
      and after[at].has_obeyed(before[at], start.ground.get(intake.x, intake.y), depth, ms)
  }
}

spec fn Station.has_obeyed(
  self,
  before: Station,
  ground: i32?,
  depth: Int,
  ms: Milliseconds,
) -> Bool {
  any gauge: Gauge {
    ground == gauge.ground and depth == gauge.depth and @pump.has_obeyed(before.pump, gauge, ms)
  }
}

spec fn first_have_moved(
  before: [Station],
  after: [Station],
  count: Int,
  start: Surface,
  now: Surface,
  variant: Variant,
) -> Bool {
  every other: Variant, cell: Cell {
    if has(now.variants, other) and cell.x < now.ground.width {
      now.gain_since(start, other, cell)
        == if other == variant { pumped_by(before, after, count, cell) } else { 0 }
    }
  }
}

proof fn later_pumps_dont_count(
  before: [Station],
  earlier: [Station],
  after: [Station],
  count: Int,
) {
  require 0 <= count <= after.size, earlier.size == after.size
  require every at in 0..count { after[at].pump.lifted == earlier[at].pump.lifted }
  claim every at in 0..=count {
    every cell: Cell {
      pumped_by(before, after, at, cell) == pumped_by(before, earlier, at, cell)
    }
  }

  if count > 0 { later_pumps_dont_count(before, earlier, after, count - 1) }
}

fn Station.operate(edit self, edit water: Water, ms: Milliseconds, variant: Variant) {
  spec start = old water.surface
  claim has(start.variants, variant) and @intake.x < start.ground.width
  claim water.surface.has_times_of(start)
  claim @has_obeyed(
    old self,
    start.ground.get(@intake.x, @intake.y),
    start.depth_of(variant, @intake),
    ms,
  )
  claim every other: Variant, cell: Cell {
    if succeeds and has(start.variants, other) and cell.x < start.ground.width {
      water.surface.gain_since(start, other, cell)
        == if other == variant { @pumped_since(old self, cell) } else { 0 }
    }
  }

  lifted = @pump.run(water.gauge(@intake, variant), ms)
  water.pump(@intake, @outlet, lifted, variant)
}

// What the pumps have left counts toward their intakes'
// peaks, but what flows in has to wait for `count_inflow`.
pub fn Pumps.await_inflow(edit self, edit water: Water, variant: Variant) {
  claim identical(@stations, old @stations)
  claim water.surface.has_depths_of(old water.surface)
  claim water.surface.has_times_of(old water.surface)
  claim before Water.set_passing(_, _, _, whose) { whose == variant }

  for edit intake in @intakes {
    if intake.stations.all(at => @stations[at].pump.ran_ms == 0) { continue }
    intake.left = water.surface.depth_in(variant, intake.cell)
    water.pause_peak(intake.cell, variant)
  }
}

// A pump takes a whole step's water at once, so that much gathers in its intake first. This counts
// all that has flowed in except what the pumps are about to take.
pub fn Pumps.count_inflow(self, edit water: Water, ms: Milliseconds, variant: Variant) {
  claim water.surface.has_depths_of(old water.surface)
  claim water.surface.has_times_of(old water.surface)
  claim before Water.set_passing(_, _, _, whose) { whose == variant }

  for intake in @intakes {
    left = intake.left else continue
    var gauge = water.gauge(intake.cell, variant), passing: Depth = 0
    inflow = max(gauge.depth - left, 0)
    for at in intake.stations {
      (taken, passed) = @stations[at].pump.next_lift(gauge, ms)
      gauge.depth -= taken
      passing += passed
    }

    water.set_passing(intake.cell, min(passing, inflow), variant)
  }
}
