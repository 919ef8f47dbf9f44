// What a forecast looks at after each spell, and what it has seen. It only reads the water.
part proofs/watching

import ./city { City }
import ./closures { Timeline, first_closing, spell_seconds }
import ./places { Places }
import ./road { Flood, RoadCell }
import ./streets { Sightings, Street }
import ./surface { Surface, Variant, has, max_variants }
import ./tiling { PatchId, Tiling }
import ./units { Depth }

pub type Watchlist {
  pub readonly streets: List<Street> = [],
  pub readonly places: Places = Places.empty(),
  pub readonly patches: Set<PatchId> = Set(),  // Those that a street passes through.
}

pub fn Watchlist.empty() -> Watchlist { Watchlist {} }

pub fn Watchlist.new(
  city: City,
  take streets: List<Street>,
  take places: Places = Places.empty(),
) -> Watchlist {
  tiling = Tiling(city.ground.width, city.ground.height)
  corners = streets.flat_map(street => street.road.corners())
  Watchlist { streets, places, patches: Set.of(corners.map(corner => tiling.locate(corner).patch)) }
}

// One plan's record, in the watchlist's order.
pub data Watch { streets: List<Sightings>, places: List<Timeline> }

pub spec fn Watch.agrees(
  self,
  streets: [Street],
  surface: Surface,
  variant: Variant,
  now: Int,
) -> Bool {
  opaque

  @streets.size == streets.size
    and every at in 0..streets.size { @streets[at].agree(streets[at], surface, variant, now) }
}

// Whether each street has had one more spell, of this water.
pub spec fn Watch.follows(self, earlier: Watch, streets: [Street], flood: Flood) -> Bool {
  @streets.size == streets.size
    and earlier.streets.size == streets.size
    and every at in 0..streets.size {
      @streets[at].timeline.follows(
        earlier.streets[at].timeline,
        streets[at].road.is_blocked(flood),
      )
    }
}

pub spec fn Watch.is_new(self, streets: [Street]) -> Bool {
  @streets.size == streets.size
    and every seen in @streets { seen.timeline.now == 0 and seen.timeline.closures.is_empty() }
}

// `watches` is by Variant, and `now` is the second at which the last spell ended.
pub spec fn all_agree(
  watches: [Watch],
  streets: [Street],
  surface: Surface,
  flood_depth: Depth,
  now: Int,
) -> Bool {
  surface.goes_by(flood_depth) and every variant in 0..min(watches.size, max_variants) {
    if has(surface.variants, variant) { watches[variant].agrees(streets, surface, variant, now) }
  }
}

pub spec fn all_follow(
  watches: [Watch],
  earlier: [Watch],
  streets: [Street],
  surface: Surface,
  flood_depth: Depth,
) -> Bool {
  watches.size == earlier.size and every variant in 0..min(watches.size, max_variants) {
    if has(surface.variants, variant) {
      flood_depth > 0 and watches[variant].follows(earlier[variant], streets, Flood {
        surface,
        variant,
        flood_depth,
      })
    }
  }
}

pub fn Watch.new(watchlist: Watchlist) -> Watch {
  claim result.is_new(watchlist.streets)

  Watch {
    streets: List.filled(watchlist.streets.size, Sightings {}),
    places: List.filled(watchlist.places.all.size, Timeline()),
  }
}

pub fn Watch.add_spell(edit self, watchlist: Watchlist, flood: Flood) {
  require @streets.size == watchlist.streets.size, @places.size == watchlist.places.all.size
  claim @follows(old self, watchlist.streets, flood)
  claim any blocked: List<Bool> {
    watchlist.places.are_blocked(blocked, flood)
      and blocked.size == @places.size
      and every at in 0..@places.size { @places[at].follows((old @places)[at], blocked[at]) }
  }

  for at, street in watchlist.streets { @streets[at].add_spell(street, flood) }
  for at, is_blocked in watchlist.places.blocked(flood) { @places[at].add_spell(is_blocked) }
}
