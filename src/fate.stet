// How a street or a place fared in a forecast. The report, the maps and the CSV files all go by
// this.
import ./closures { Closure, Timeline, first_closing }
import ./grid { Cell }
import ./places { Place }
import ./road { RoadCell }
import ./streets { Sightings, Street }
import ./surface { Surface, first }
import ./units { Depth }

pub data Fate { subject: Subject, closures: List<Closure> = [] }

pub type Subject = street(read Street, peak: Depth, first_blocked: Cell?) | place(read Place)

pub fn Fate.name(self) -> Str {
  match @subject {
    :street(street, _, _) => street.name
    :place(place) => place.name
  }
}

pub fn Fate.of_place(place: Place, seen: Timeline) -> Fate {
  from place

  Fate { subject: :place(place), closures: seen.closures }
}

pub fn Fate.of_street(street: Street, seen: Sightings, surface: Surface) -> Fate {
  from street
  proved require street.road.closes_with_cells(
    first_closing(seen.timeline.closures),
    surface,
    first(surface.variants),
  )
  claim result.closures == seen.timeline.closures

  // It closes no later than any of its cells on the ground.
  claim every part: RoadCell {
    if street.road.has(part)
        and part.clearance == 0
        and surface.flood_time(part.cell) is some(time) {
      first_closing(result.closures) is some(from) and from <= time
    }
  }

  // With no bridge, it doesn't close before the first of them.
  claim if first_closing(result.closures) is some(from) {
    any part: RoadCell {
      street.road.has(part)
        and (part.clearance > 0 or (surface.flood_time(part.cell) is some(time) and time == from))
    }
  }

  peak = street.road.cells().map(part => surface.peak(part.cell) - part.clearance).max()
    else panic("a street has a cell")
  Fate {
    subject: :street(street, peak: i32(max(peak, 0)), first_blocked: seen.first_blocked),
    closures: seen.timeline.closures,
  }
}
