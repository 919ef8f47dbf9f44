// Reads a plan's file, and places its pumps and gates in a city.
part of plan

// A plan's file. README.md describes each field.
data PlanFile is Json { pumps: List<PumpEntry> = [], gates: List<GateEntry> = [] }

data PumpEntry {
  name: Text,
  intake: Point,
  outlet: Point?,
  m3_per_second: F64,
  on_level_m: F64,
  off_level_m: F64,
}

data GateEntry {
  name: Text,
  line: List<Point>,
  crest_m: F64,
  closed_minutes: List<(Minute, Minute)> = [],
  closed_by_level: TriggerEntry?,
}

data TriggerEntry { gauge: Point, close_level_m: F64, open_level_m: F64 }

pub fn Plan.read(bytes: [u8], city: City) -> Plan {
  file = read_json<PlanFile>(bytes)
  Plan {
    pumps: Pumps(file.pumps.map(pump => pump.place(city))),
    gates: Gates(file.gates.map(gate => gate.place(city))),
  }
}

fn PumpEntry.place(self, city: City) -> Station {
  capacity = Quantity.discharge.thousandths(@name, @m3_per_second)
  Station {
    name: @name,
    pump: Pump(read_switch(@name, @on_level_m, @off_level_m), capacity, city.frame.cell_size()),
    intake: city.cell_at(@name, @intake),
    outlet: @outlet.map(point => city.cell_at(@name, point)),
  }
}

fn GateEntry.place(self, city: City) -> Gate {
  if @closed_minutes.any(((from, until)) => until <= from) {
    fail Invalid { message: "{@name}: each of its closed_minutes must end after it starts" }
  }

  cells = city.cells_along(@name, @line)
  crest = read_level(@name, @crest_m)
  trigger = @closed_by_level.map(rule => Trigger {
    gauge: city.cell_at(@name, rule.gauge),
    switch: read_switch(@name, rule.close_level_m, rule.open_level_m),
  })

  Gate(@name, cells, crest, @closed_minutes, trigger)
}

fn read_level(what: Str, meters: F64) -> Height { i32(Quantity.level.thousandths(what, meters)) }

fn read_switch(what: Str, on_at: F64, off_at: F64) -> Switch {
  Switch(read_level(what, on_at), read_level(what, off_at)) else fail Invalid {
    message: "{what}: it must stop or open at a lower level than it starts or closes",
  }
}
