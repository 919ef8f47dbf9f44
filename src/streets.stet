// The streets, and how each fared in a forecast.
import json { Json }
import ./city { City, Point }
import ./closures { Closure, Timeline, first_closing }
import ./grid { Cell }
import ./invalid { read_json }
import ./road { Flood, Road, RoadCell }
import ./series { Quantity }
import ./surface { Surface, Variant }
import ./units { Depth, Height }

data StreetEntry is Json { name: Text, line: List<Point>, deck_m: F64? }

// One with a deck is a bridge.
pub data Stretch { line: List<Point>, deck: Height? }

pub data Street { name: Text, stretches: List<Stretch> = [], road: Road = Road() }

// What's been seen of a street so far.
pub data Sightings { timeline: Timeline = Timeline(), first_blocked: Cell? = none }

pub data Fate { peak: Depth, closures: List<Closure>, first_blocked: Cell? = none }

// Entries with the same name are stretches of one street.
pub fn read(bytes: [u8], city: City) -> List<Street> {
  var by_name = Map<Text, Street>()
  for entry in read_json<List<StreetEntry>>(bytes) {
    edit street = by_name.get_or_insert(entry.name, Street { name: entry.name })
    deck = entry.deck_m.map(meters => Height(i32(Quantity.level.thousandths(entry.name, meters))))
    for cell in city.cells_along(entry.name, entry.line) {
      street.road.add(RoadCell(cell, city.ground.at(cell), deck))
    }

    street.stretches.push(Stretch { line: entry.line, deck })
  }

  by_name.values()
}

pub fn Sightings.add_spell(edit self, street: Street, flood: Flood) {
  claim @timeline.follows(old @timeline, street.road.is_blocked(flood))

  blocked = street.road.first_blocked(flood)
  @timeline.add_spell(blocked is not none)
  if @first_blocked is none { @first_blocked = blocked }
}

// Whether it's been watched up to this second, and has closed when its cells' flood times say.
pub spec fn Sightings.agree(
  self,
  street: Street,
  surface: Surface,
  variant: Variant,
  now: Int,
) -> Bool {
  @timeline.now == now
    and street.road.closes_with_cells(first_closing(@timeline.closures), surface, variant)
}

pub fn Street.fate(self, seen: Sightings, surface: Surface) -> Fate {
  claim result.closures == seen.timeline.closures and matches_flood_times returned true

  (cells, closures) = (@road.cells(), seen.timeline.closures)
  if not matches_flood_times(first_closing(closures), cells, surface) {
    panic("a street's closures don't match its cells' flood times")
  }

  peak = cells.map(part => surface.peak(part.cell) - part.clearance).max()
    else panic("a street has a cell")
  Fate { peak: i32(max(peak, 0)), closures, first_blocked: seen.first_blocked }
}

// Closures and flood times are found separately, so each checks the other.
fn matches_flood_times(closing: Size?, cells: [RoadCell], surface: Surface) -> Bool {
  // A street closes no later than any of its cells on the ground.
  claim every part in cells {
    if result and part.clearance == 0 and surface.flood_time(part.cell) is some(time) {
      closing is some(from) and from <= time
    }
  }

  // With no bridge, it doesn't close before the first of them.
  claim if result and closing is some(from) {
    any part in cells {
      part.clearance > 0 or (surface.flood_time(part.cell) is some(time) and time == from)
    }
  }

  on_ground = cells.filter(part => part.clearance == 0)
  earliest = on_ground.filter_map(part => surface.flood_time(part.cell)).min()
  from = closing else return earliest is none
  has_bridge = cells.any(part => part.clearance > 0)
  time = earliest else return has_bridge
  from == time or (has_bridge and from < time)
}
