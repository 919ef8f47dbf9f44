// When a pump runs and when a gate closes.
import ./flow { CellSize }
import ./meter { Meter, Milliseconds, Rate }
import ./units { Depth, Height, units_per_mm }

// What a sensor in one cell sees.
pub data Gauge { ground: Height, depth: Depth }

// The units of water above a height, or minus those that it would take to reach it.
pub fn Gauge.above(self, height: Height) -> Int { Int(@ground - height) * units_per_mm + @depth }

// The water's level, in micrometers above the datum.
spec fn level(gauge: Gauge) -> Int { gauge.ground * 1000 + gauge.depth }

// A float switch. It turns on when water reaches `on_at`, and off when it falls to `off_at`. Dry
// ground has no water level, so it's off there, however high the ground is.
pub type Switch {
  pub readonly on_at: Height,
  pub readonly off_at: Height,
  pub readonly is_on: Bool = false,
} where off_at < on_at

pub fn Switch.new(on_at: Height, off_at: Height) -> Switch? {
  claim if result is some(switch) {
    not switch.is_on and switch.on_at == on_at and switch.off_at == off_at
  } else {
    off_at >= on_at
  }

  if off_at < on_at { Switch { on_at, off_at } } else { none }
}

spec fn is_called_for(switch: Switch, gauge: Gauge) -> Bool {
  gauge.depth > 0
    and (level(gauge) >= switch.on_at * 1000
      or (switch.is_on and level(gauge) > switch.off_at * 1000))
}

pub fn Switch.update(edit self, gauge: Gauge) {
  claim @is_on == is_called_for(old self, gauge)

  is_high = if @is_on { gauge.above(@off_at) > 0 } else { gauge.above(@on_at) >= 0 }
  @is_on = is_high and gauge.depth > 0
}

pub type Pump {
  pub readonly switch: Switch,
  pub readonly capacity: Rate,
  pub readonly meter: Meter,
  pub readonly ran_ms: Size = 0,
  pub readonly lifted: Size = 0,
}

pub fn Pump.new(switch: Switch, capacity: Rate, cell_size: CellSize) -> Pump {
  Pump { switch, capacity, meter: Meter.for_flow(cell_size) }
}

// Whether a pump has run for a step if its rule called for that at this intake, and only then.
pub spec fn Pump.has_obeyed(self, before: Pump, intake: Gauge, ms: Milliseconds) -> Bool {
  opaque

  taken = @lifted - before.lifted
  if not is_called_for(before.switch, intake) {
    return taken == 0 and @ran_ms == before.ran_ms and not @switch.is_on
  }

  full_rate =
    (before.meter.carry + before.capacity * ms * before.meter.scale) / before.meter.per_unit
  available = min(Int(intake.depth), level(intake) - before.switch.off_at * 1000)
  @ran_ms == before.ran_ms + ms
    and taken == min(full_rate, available)
    and @switch.is_on == (taken < available)
}

// Returns the units that the pump takes from its intake in one step.
pub fn Pump.run(edit self, intake: Gauge, ms: Milliseconds) -> Depth {
  // It runs when its rule calls for it, and only then. It takes all that it can.
  claim if is_called_for(old @switch, intake) {
    full_rate = (old @meter.carry + @capacity * ms * @meter.scale) / @meter.per_unit
    @ran_ms == old @ran_ms + ms
      and result == min(full_rate, min(Int(intake.depth), level(intake) - @switch.off_at * 1000))
  } else {
    result == 0 and @ran_ms == old @ran_ms
  }

  // It never takes water that isn't there, or draws its intake below the level where it should
  // stop.
  claim result <= intake.depth
  claim if result > 0 { level(intake) - result >= @switch.off_at * 1000 }

  // It stays on until it has reached that level or run dry, and its levels and rate never change.
  claim @switch.is_on
    == (is_called_for(old @switch, intake)
      and result < intake.depth
      and level(intake) - result > @switch.off_at * 1000)
  claim @switch.on_at == old @switch.on_at and @switch.off_at == old @switch.off_at
  claim @capacity == old @capacity

  claim @lifted == old @lifted + result and @has_obeyed(old self, intake, ms)

  @switch.update(intake)
  if not @switch.is_on { return 0 }
  available = min(Int(intake.depth), intake.above(@switch.off_at))
  taken = i32(min(@meter.measure(@capacity * ms), available))
  @switch.update(Gauge { ..intake, depth: intake.depth - taken })
  @ran_ms += ms
  @lifted += taken
  taken
}

// Returns the units that the pump would take in another step, and how many of those are only
// passing through its intake. A large pump in a small cell pauses every few steps, so it needn't be
// on just now. But the water that it takes to start it does stand in the street.
pub fn Pump.next_lift(self, intake: Gauge, ms: Milliseconds) -> (Depth, Depth) {
  claim result.1 <= result.0 <= intake.depth
  claim result.0 <= (@meter.carry + @capacity * ms * @meter.scale) / @meter.per_unit
  claim if result.1 > 0 {
    @ran_ms > 0
      and is_called_for(@switch, intake)
      and level(intake) - result.1
        >= 1000 * if @switch.is_on { @switch.off_at } else { @switch.on_at }
  }

  var trial = copy self
  taken = trial.run(intake, ms)
  if taken == 0 or @ran_ms == 0 { return (taken, 0) }
  (taken, if @switch.is_on { taken } else { i32(min(Int(taken), intake.above(@switch.on_at))) })
}

test "a pump starts at one level, and runs until it reaches the other" {
  var pump = Pump(Switch(1500, 1200) else panic("those are in order"), 10_000, 10_000)
  depths: [Depth; 6] = [499_999, 500_000, 400_000, 230_000, 400_000, 600_000]
  expect depths.map(depth => pump.run(Gauge { ground: 1000, depth }, 1000))
    == [0, 100_000, 100_000, 30_000, 0, 100_000]
  expect pump.ran_ms == 4000 and pump.lifted == 330_000
}

test "high ground doesn't trip a switch until it's wet" {
  var switch = Switch(-100, -200) else panic("those are in order")
  switch.update(Gauge { ground: 0, depth: 0 })
  expect not switch.is_on
  switch.update(Gauge { ground: 0, depth: 1 })
  expect switch.is_on
}
