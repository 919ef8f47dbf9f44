// The places that help has to reach, and the bases that it starts from.
import json { Json }
import ./city { City, Point }
import ./grid { Cell }
import ./invalid { Invalid, read_json }
import ./network { Network, SectionId }
import ./road { Flood }
import ./streets { Street }

data PlaceEntry is Json { name: Text, point: Point, base: Bool = false }

pub data Place { name: Text, cell: Cell, is_base: Bool }

// `sections` has the one that each place stands in.
pub type Places {
  pub readonly all: List<Place> = [],
  sections: List<SectionId> = [],
  bases: List<SectionId> = [],
  network: Network = Network.empty(),
}
  claim @sections.size == @all.size

pub fn Places.empty() -> Places { Places {} }

pub fn Places.read(bytes: [u8], city: City, streets: [Street]) -> Places {
  var all = List<Place>(), names = Set<Text>()
  for entry in read_json<List<PlaceEntry>>(bytes) {
    name = entry.name
    if not names.add(name) { fail Invalid { message: "two places are named {name}" } }
    all.push(Place { name, cell: city.cell_at(name, entry.point), is_base: entry.base })
  }

  if not all.any(place => place.is_base) { fail Invalid { message: "no place is a base" } }
  network = Network(city, streets, all.map(place => place.cell))
  var sections = List<SectionId>(), bases = List<SectionId>()
  for place in all {
    section = network.junction_on_ground(place.cell)
      else fail Invalid { message: "{place.name}: it isn't on a street, and bridges don't count" }
    sections.push(section)
    if place.is_base { bases.push(section) }
  }

  places = Places { all, sections, bases, network }
  if places.blocked(none).find(true) is some(at) {
    fail Invalid {
      message: "{places.all[at].name}: no base can reach it, even with nothing blocked",
    }
  }

  places
}

// Returns whether each place is out of every base's reach, in a flood or with nothing blocked.
pub fn Places.blocked(self, flood: Flood?) -> List<Bool> {
  claim @are_blocked(result, flood) and result.size == @all.size

  reached = @network.reached(@bases, flood)
  @sections.map(section => not reached[section])
}

pub spec fn Places.are_blocked(self, blocked: [Bool], flood: Flood?) -> Bool {
  opaque

  blocked.size == @sections.size and any reached: List<Bool> {
    @network.has_reach(reached, @bases, flood)
      and every at in 0..blocked.size { reached.get(@sections[at]) == (not blocked[at]) }
  }
}
