// The streets as help can use them, cut into linked *sections*.
//
// A section is a junction, or all the cells between two. So it's no use if any of its cells is
// blocked, and a search needn't go cell by cell.
import parallel
import ./city { City }
import ./grid { Cell }
import ./road { Flood, Road, RoadCell }
import ./streets { Street }
import ./units { Height }

pub type SectionId = Size

// `roads` and `links` are by SectionId, and each link is listed at both of its ends.
pub type Network {
  roads: List<Road> = [],
  links: List<List<SectionId>> = [],
  junctions: Map<(Cell, Tier), SectionId> = Map(),
}

// Stretches meet where they share a cell and a tier, and each bridge has its own. A *ramp* joins
// the bridges that end in a cell to each other and to the ground, and is never blocked itself.
type Tier = ground | bridge(Size) | ramp

// A stretch's cells, in order.
data Way { cells: List<Cell>, tier: Tier, deck: Height? }

fn Way.ramps(self) -> List<Cell> {
  if @deck is none { [] } else { [@cells[0], @cells[@cells.size - 1]] }
}

pub fn Network.empty() -> Network { Network {} }

// Each of the `place_cells` that a stretch covers on the ground becomes a junction.
pub fn Network.new(city: City, streets: [Street], place_cells: [Cell]) -> Network {
  var ways = List<Way>()
  for street in streets {
    for stretch in street.stretches {
      tier = if stretch.deck is none { Tier.ground } else { :bridge(ways.size) }
      ways.push(Way { cells: city.path_along(street.name, stretch.line), tier, deck: stretch.deck })
    }
  }

  var network = Network {}
  junctions = find_junctions(ways, place_cells)
  for way in ways { network.add_way(way, junctions, city) }
  for way in ways {
    for cell in way.ramps() { network.add_ramp(cell, way.tier) }
  }

  network
}

fn find_junctions(ways: [Way], place_cells: [Cell]) -> Set<(Cell, Tier)> {
  var found = Set.of(place_cells.map(cell => (cell, Tier.ground))), passed = Set<(Cell, Tier)>()
  for way in ways {
    for cell in way.cells {
      if not passed.add((cell, way.tier)) { _ = found.add((cell, way.tier)) }
    }

    for cell in way.ramps() { found.extend([(cell, way.tier), (cell, :ground)]) }
  }

  found
}

fn Network.add_way(edit self, way: Way, junctions: Set<(Cell, Tier)>, city: City) {
  var previous: SectionId? = none, between: SectionId? = none
  for cell in way.cells {
    if way.deck is none and not city.is_open(cell) {
      (previous, between) = (none, none)
      continue
    }

    between = if junctions.has((cell, way.tier)) { none } else { between else @add_section() }
    section = between else @junction(cell, way.tier)
    if city.is_open(cell) {
      @roads[section].add(RoadCell(cell, city.ground.at(cell), way.deck))
    }

    if previous is some(other) and other != section { @link(other, section) }
    previous = section
  }
}

fn Network.add_ramp(edit self, cell: Cell, bridge: Tier) {
  (ramp, end) = (@junction(cell, :ramp), @junction(cell, bridge))
  @link(ramp, end)
  if @junction_on_ground(cell) is some(ground) { @link(ramp, ground) }
}

fn Network.junction(edit self, cell: Cell, tier: Tier) -> SectionId {
  if @junctions.get((cell, tier)) is some(known) { return known }
  section = @add_section()
  @junctions[(cell, tier)] = section
  section
}

fn Network.add_section(edit self) -> SectionId {
  @roads.push(Road())
  @links.push([])
  @roads.size - 1
}

fn Network.link(edit self, a: SectionId, b: SectionId) {
  @links[a].push(b)
  @links[b].push(a)
}

pub fn Network.junction_on_ground(self, cell: Cell) -> SectionId? {
  @junctions.get((cell, :ground))
}

// Returns whether help can get to each section, in a flood or with nothing blocked.
pub fn Network.reached(self, bases: [SectionId], flood: Flood?) -> List<Bool> {
  claim @has_reach(result, bases, flood)

  blocked =
    parallel.map(@roads, road => flood is some(water) and road.first_blocked(water) is not none)
  search(@links, bases, blocked)
}

pub spec fn Network.has_reach(self, reached: [Bool], bases: [SectionId], flood: Flood?) -> Bool {
  opaque

  any blocked: List<Bool> {
    blocked.size == @roads.size
      and (every at in 0..@roads.size {
        blocked[at] == (flood is some(water) and @roads[at].is_blocked(water))
      })
      and is_reach(reached, @links, bases, blocked)
  }
}

// Whether help has a route to each of these sections, and can't go on to any other.
spec fn is_reach(
  reached: [Bool],
  links: [List<SectionId>],
  bases: [SectionId],
  blocked: [Bool],
) -> Bool {
  opaque

  reached.size == links.size
    and (any tour: Tour {
      is_tour(tour.order, links, bases, blocked) and every at in 0..reached.size {
        if reached[at] { tour.order.has(at) }
      }
    })
    and are_settled(bases, reached, blocked, [])
    and every at in 0..reached.size {
      if reached[at] { are_settled(links[at], reached, blocked, []) }
    }
}

spec data Tour { order: List<SectionId> }

// Whether each section is unblocked, and is a base or is linked from an earlier one.
spec fn is_tour(
  order: [SectionId],
  links: [List<SectionId>],
  bases: [SectionId],
  blocked: [Bool],
) -> Bool {
  last = order.last() else return true
  earlier = order[..order.size - 1]
  blocked.get(last) == false
    and is_next(last, earlier, links, bases)
    and is_tour(earlier, links, bases, blocked)
}

spec fn is_next(
  section: SectionId,
  earlier: [SectionId],
  links: [List<SectionId>],
  bases: [SectionId],
) -> Bool {
  bases.has(section) or any from in earlier { from < links.size and links[from].has(section) }
}

spec fn are_settled(
  sections: [SectionId],
  reached: [Bool],
  blocked: [Bool],
  waiting: [SectionId],
) -> Bool {
  every section in sections {
    reached.get(section) == true or blocked.get(section) == true or waiting.has(section)
  }
}

fn search(links: [List<SectionId>], bases: [SectionId], blocked: [Bool]) -> List<Bool> {
  claim is_reach(result, links, bases, blocked)

  var reached = List.filled(links.size, false), waiting = copy bases
  spec var tour = Tour { order: [] }
  while waiting.pop() is some(section) {
    invariant reached.size == links.size, is_tour(tour.order, links, bases, blocked)

    // The order in which sections are reached gives a route to each.
    invariant every at in 0..reached.size {
      if reached[at] { tour.order.has(at) }
    }

    invariant every next in waiting { is_next(next, tour.order, links, bases) }
    invariant are_settled(bases, reached, blocked, waiting)
    invariant every at in 0..reached.size {
      if reached[at] { are_settled(links[at], reached, blocked, waiting) }
    }

    if reached[section] or blocked[section] { continue }
    reached[section] = true
    spec tour = Tour { order: tour.order + [section] }
    waiting.extend(links[section])
  }

  reached
}
