// What the sky, the rivers and the sea do, which is the same for every plan.
import json { Json }
import ./city { City, Point }
import ./flow { Physics, Roughness }
import ./grid { Cell }
import ./invalid { read_json }
import ./meter { Meter, Milliseconds, Rate }
import ./patch { Weather }
import ./series { Minute, Quantity, Series }
import ./units { Height }
import ./water { Water }

// The storm's file. README.md describes each field.
data StormFile is Json {
  minutes: Minute where it > 0,
  roughness: Roughness = 0.03,
  rain_mm_per_hour: List<(Minute, F64)> = [(0, 0.0)],
  drains_mm_per_hour: F64 = 0.0,
  rivers: List<RiverEntry> = [],
  tides: List<TideEntry> = [],
}

data RiverEntry { name: Text, line: List<Point>, m3_per_second: List<(Minute, F64)> }
data TideEntry { name: Text, line: List<Point>, level_m: List<(Minute, F64)> }

pub type Storm {
  pub readonly minutes: Minute,
  pub readonly physics: Physics,
  rain: Series,
  rain_meter: Meter,
  waiting_rain: u16 = 0,  // This has been measured, but hasn't fallen.
  drain_rate: Rate,
  drain_meter: Meter,
  rivers: List<River>,
  tides: List<Tide>,
}

// `spare` is what was left when the flow was last shared equally among the cells.
type River { cells: List<Cell>, flow: Series, meter: Meter, spare: Size = 0 }
type Tide { cells: List<Cell>, level: Series }

pub fn Storm.read(bytes: [u8], city: City) -> Storm {
  file = read_json<StormFile>(bytes)
  cell_size = city.frame.cell_size()

  // Where tides meet, the first has the cell. Otherwise they'd fill and empty it at every step.
  var tidal = Set<Cell>()
  Storm {
    minutes: file.minutes,
    physics: Physics { cell_size, roughness: file.roughness },
    rain: Series("rain_mm_per_hour", :intensity, file.rain_mm_per_hour),
    rain_meter: Meter.for_rain(),
    drain_rate: Quantity.intensity.thousandths("drains_mm_per_hour", file.drains_mm_per_hour),
    drain_meter: Meter.for_rain(),
    rivers: file.rivers.map(river => River {
      cells: city.cells_run_through(river.name, river.line),
      flow: Series(river.name, :discharge, river.m3_per_second),
      meter: Meter.for_flow(cell_size),
    }),
    tides: file.tides.map(tide => Tide {
      cells: city.cells_along(tide.name, tide.line).filter(cell => tidal.add(cell)),
      level: Series(tide.name, :level, tide.level_m),
    }),
  }
}

pub fn Storm.add_tides(self, edit water: Water) {
  claim water.surface.has_times_of(old water.surface)

  for tide in @tides { water.add_tide(tide.cells) }
}

pub fn Storm.tide_levels(self, now: Size) -> List<Height> {
  @tides.map(tide => Height(i32(tide.level.interpolated(now))))
}

pub fn Storm.feed_rivers(edit self, edit water: Water, now: Size, ms: Milliseconds) {
  claim water.surface.has_times_of(old water.surface)

  for edit river in @rivers {
    due = river.spare + river.meter.measure(river.flow.area(now, ms))
    river.spare = due % river.cells.size
    for cell in river.cells { water.add_from_river(cell, due / river.cells.size) }
  }
}

// Returns the weather for a spell, which has to lie within one minute.
pub fn Storm.weather(edit self, start: Size, ms: Milliseconds) -> Weather {
  rain_rate = @rain.held(start)
  due = @waiting_rain + u16(@rain_meter.measure(rain_rate * ms))
  drain = u16(@drain_meter.measure(@drain_rate * ms))

  // The meters round in different spells. If the drains keep up with the rain, that mustn't leave a
  // unit in every cell, and wake the whole city. So that unit waits for a later spell.
  rain = if rain_rate <= @drain_rate { min(due, drain) } else { due }
  @waiting_rain = due - rain
  Weather { rain, drain }
}
