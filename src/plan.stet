// A plan's pumps and gates, placed in a city.
import json { Json }
import ./city { City, Point }
import ./controls { Gauge, Pump, Switch }
import ./grid { Cell }
import ./invalid { Invalid, read_json }
import ./meter { Milliseconds }
import ./series { Minute, Quantity, ms_per_minute }
import ./surface { Variant }
import ./units { Height }
import ./water { Water }

// A plan's file. README.md describes each field.
data PlanFile is Json { pumps: List<PumpEntry> = [], gates: List<GateEntry> = [] }

data PumpEntry {
  name: Text,
  intake: Point,
  outlet: Point?,
  m3_per_second: F64,
  on_level_m: F64,
  off_level_m: F64,
}

data GateEntry {
  name: Text,
  line: List<Point>,
  crest_m: F64,
  closed_minutes: List<(Minute, Minute)> = [],
  closed_by_level: TriggerEntry?,
}

data TriggerEntry { gauge: Point, close_level_m: F64, open_level_m: F64 }

pub type Plan { pub readonly stations: List<Station>, pub readonly gates: List<Gate> }

pub type Station { pub readonly name: Text, pub readonly pump: Pump, intake: Cell, outlet: Cell? }

pub type Gate {
  pub readonly name: Text,
  pub readonly closed_ms: Size = 0,
  cells: Set<Cell>,
  crest: Height,
  closed_minutes: List<(Minute, Minute)>,
  trigger: Trigger?,
  is_closed: Bool = false,
}

type Trigger { gauge: Cell, switch: Switch }

pub fn Plan.empty() -> Plan { Plan { stations: [], gates: [] } }

pub fn Plan.read(bytes: [u8], city: City) -> Plan {
  file = read_json<PlanFile>(bytes)
  Plan {
    stations: file.pumps.map(pump => pump.place(city)),
    gates: file.gates.map(gate => gate.place(city)),
  }
}

fn PumpEntry.place(self, city: City) -> Station {
  capacity = Quantity.discharge.thousandths(@name, @m3_per_second)
  Station {
    name: @name,
    pump: Pump(read_switch(@name, @on_level_m, @off_level_m), capacity, city.frame.cell_size()),
    intake: city.cell_at(@name, @intake),
    outlet: @outlet.map(point => city.cell_at(@name, point)),
  }
}

fn GateEntry.place(self, city: City) -> Gate {
  if @closed_minutes.any(((from, until)) => until <= from) {
    fail Invalid { message: "{@name}: each of its closed_minutes must end after it starts" }
  }

  Gate {
    name: @name,
    cells: Set.of(city.cells_along(@name, @line)),
    crest: read_level(@name, @crest_m),
    closed_minutes: @closed_minutes,
    trigger: @closed_by_level.map(rule => Trigger {
      gauge: city.cell_at(@name, rule.gauge),
      switch: read_switch(@name, rule.close_level_m, rule.open_level_m),
    }),
  }
}

fn read_level(what: Str, meters: F64) -> Height { i32(Quantity.level.thousandths(what, meters)) }

fn read_switch(what: Str, on_at: F64, off_at: F64) -> Switch {
  Switch(read_level(what, on_at), read_level(what, off_at)) else fail Invalid {
    message: "{what}: it must stop or open at a lower level than it starts or closes",
  }
}

// Works the gates and then the pumps, for the step that begins now.
pub fn Plan.operate(
  edit self,
  edit water: Water,
  now: Size,
  ms: Milliseconds,
  variant: Variant = 0,
) {
  for at in 0..@gates.size {
    was_closed = @gates[at].is_closed
    @gates[at].update(water, variant, now, ms)
    if @gates[at].is_closed != was_closed {
      for cell in @gates[at].cells { water.set_crest(cell, @crest_at(cell, water), variant) }
    }
  }

  for edit station in @stations {
    lifted = station.pump.run(gauge_at(station.intake, water, variant), ms)
    water.pump(station.intake, station.outlet, lifted, variant)
  }
}

fn Gate.update(edit self, water: Water, variant: Variant, now: Size, ms: Milliseconds) {
  @is_closed = @closed_minutes.any(((from, until)) => from <= now / ms_per_minute < until)
  if edit @trigger is some(trigger) {
    trigger.switch.update(gauge_at(trigger.gauge, water, variant))
    if trigger.switch.is_on { @is_closed = true }
  }

  if @is_closed { @closed_ms += ms }
}

// Gates may meet in a cell, and one that opens mustn't leave a gap in another.
fn Plan.crest_at(self, cell: Cell, water: Water) -> Height {
  var crest = water.surface.ground.at(cell)
  for gate in @gates {
    if gate.is_closed and gate.cells.has(cell) { crest = max(crest, gate.crest) }
  }

  crest
}

fn gauge_at(cell: Cell, water: Water, variant: Variant) -> Gauge {
  Gauge { ground: water.surface.ground.at(cell), depth: water.surface.depth_in(variant, cell) }
}
