// The streets, and what a forecast sees of each.
import json { Json }
import ./city { City, Point }
import ./closures { Timeline, first_closing }
import ./grid { Cell }
import ./invalid { read_json }
import ./road { Flood, Road, RoadCell }
import ./series { Quantity }
import ./surface { Surface, Variant }
import ./units { Height }

data StreetEntry is Json { name: Text, line: List<Point>, deck_m: F64? }

// One with a deck is a bridge.
pub data Stretch { line: List<Point>, deck: Height? }

pub data Street { name: Text, stretches: List<Stretch> = [], road: Road = Road() }

// What's been seen of a street so far.
pub data Sightings { timeline: Timeline = Timeline(), first_blocked: Cell? = none }

// Entries with the same name are stretches of one street.
pub fn read(bytes: [u8], city: City) -> List<Street> {
  var by_name = Map<Text, Street>()
  for entry in read_json<List<StreetEntry>>(bytes) {
    edit street = by_name.get_or_insert(entry.name, Street { name: entry.name })
    deck = entry.deck_m.map(meters => Height(i32(Quantity.level.thousandths(entry.name, meters))))
    for cell in city.cells_along(entry.name, entry.line) {
      street.road.add(RoadCell(cell, city.ground.at(cell), deck))
    }

    street.stretches.push(Stretch { line: entry.line, deck })
  }

  by_name.values()
}

pub fn Sightings.add_spell(edit self, street: Street, flood: Flood) {
  claim @timeline.follows(old @timeline, street.road.is_blocked(flood))

  blocked = street.road.first_blocked(flood)
  @timeline.add_spell(blocked is not none)
  if @first_blocked is none { @first_blocked = blocked }
}

// Whether it's been watched up to this second, and has closed when its cells' flood times say.
pub spec fn Sightings.agree(
  self,
  street: Street,
  surface: Surface,
  variant: Variant,
  now: Int,
) -> Bool {
  @timeline.now == now
    and street.road.closes_with_cells(first_closing(@timeline.closures), surface, variant)
}
