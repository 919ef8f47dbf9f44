// What a forecast looks at after each spell, and what it has seen. It only reads the water.
import ./city { City }
import ./closures { Timeline }
import ./places { Places }
import ./road { Flood }
import ./streets { Sightings, Street }
import ./tiling { PatchId, Tiling }

pub type Watchlist {
  pub readonly streets: List<Street> = [],
  pub readonly places: Places = Places.empty(),
  pub readonly patches: Set<PatchId> = Set(),  // Those that a street passes through.
}

pub fn Watchlist.empty() -> Watchlist { Watchlist {} }

pub fn Watchlist.new(
  city: City,
  take streets: List<Street>,
  take places: Places = Places.empty(),
) -> Watchlist {
  tiling = Tiling(city.ground.width, city.ground.height)
  corners = streets.flat_map(street => street.road.corners())
  Watchlist { streets, places, patches: Set.of(corners.map(corner => tiling.locate(corner).patch)) }
}

// One plan's record, in the watchlist's order.
pub data Watch { streets: List<Sightings>, places: List<Timeline> }

pub fn Watch.new(watchlist: Watchlist) -> Watch {
  Watch {
    streets: List.filled(watchlist.streets.size, Sightings {}),
    places: List.filled(watchlist.places.all.size, Timeline()),
  }
}

pub fn Watch.add_spell(edit self, watchlist: Watchlist, flood: Flood) {
  for at, street in watchlist.streets { @streets[at].add_spell(street, flood) }
  for at, is_blocked in watchlist.places.blocked(flood) { @places[at].add_spell(is_blocked) }
}
