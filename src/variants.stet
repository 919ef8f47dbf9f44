// A surface can hold the water under several plans at once, as *variants*.
//
// A pump or a gate changes nothing in most of a city, so variants share each patch until one of
// them changes it, or they'd give it different halos. A shared patch is stepped once for them all.
part of surface

// At worst, each takes as much memory as a surface of its own.
pub const max_variants = 4

pub type Variant = Int where 0 <= it < max_variants

// A set, with a bit for each.
pub type Variants = u8 where it < 1 << max_variants

pub inline fn only(variant: Variant) -> Variants { u8(1) << variant }

pub inline fn has(variants: Variants, variant: Variant) -> Bool { variants & only(variant) != 0 }

pub inline fn first(variants: Variants) -> Variant { variants.trailing_zeros() }

pub type Members { left: Variants }

pub inline fn members(variants: Variants) -> Members { Members { left: variants } }

pub Members is Iterator {
  fn next(edit self) -> Variant? {
    if @left == 0 { return none }
    variant = first(@left)
    @left &= @left - 1
    variant
  }
}

// Turns a surface with one variant into one with these, which are all alike.
pub fn Surface.branch(edit self, variants: Variants) {
  require @variants == only(0), variants != 0

  @variants = variants
  (@deepest, @sea) = ([@deepest[0]; max_variants], [@sea[0]; max_variants])
  for edit territory in @territories {
    for edit holding in territory.holdings { holding.variants = variants }
  }

  for edit place in @directory.places {
    if place is :awake(seats) { place = :awake([seats[0]; max_variants]) }
    if edit place is :asleep(versions) { versions[0].variants = variants }
  }
}

// Moves some of the variants to a surface of their own.
pub fn Surface.split_off(edit self, leaving: Variants) -> Surface {
  require leaving != 0, leaving != @variants, leaving & ~@variants == 0

  territories = replace(edit @territories, [])
  borders = @clear_territories(territories.size)
  places =
    replace(edit @directory.places, List.filled(@directory.tiling.patch_count(), Place.untouched))
  var other = copy self
  (other.variants, @variants) = (leaving, @variants & ~leaving)
  for at, territory in take territories {
    for slot, holding in take territory.holdings {
      (kept, given) = holding.divide(leaving)
      if take kept is some(version) { @seat(version, at, borders[at][slot]) }
      if take given is some(version) { other.seat(version, at, borders[at][slot]) }
    }
  }

  for place in take places {
    :asleep(versions) = take place else continue
    for holding in take versions {
      (kept, given) = holding.divide(leaving)
      if take kept is some(version) { @directory.add_sleeper(version) }
      if take given is some(version) { other.directory.add_sleeper(version) }
    }
  }

  other
}

// Returns the patch for the variants that stay, and for those that leave. It's copied only if both
// have it.
fn Holding.divide(take self, leaving: Variants) -> (Holding?, Holding?) {
  if @variants & leaving == 0 { return (self, none) }
  if @variants & ~leaving == 0 { return (none, self) }
  given = @part_with(@variants & leaving)
  (self, given)
}

fn Holding.part_with(edit self, leaving: Variants) -> Holding {
  var other = copy self
  (other.variants, @variants) = (leaving, @variants & ~leaving)
  other
}

fn Directory.add_sleeper(edit self, take holding: Holding) {
  edit place = @places[holding.id]
  if edit place is :asleep(versions) { versions.push(holding) } else { place = :asleep([holding]) }
}

// Wakes a patch, and returns the seat of a version that's this variant's alone.
fn Surface.own_seat(edit self, id: PatchId, variant: Variant) -> Seat {
  require has(@variants, variant)

  seat = @wake(id)[variant]
  if @seated(seat).variants == only(variant) { seat } else { @unshare(seat, only(variant)) }
}

// Gives some of a patch's variants a copy of it, and returns the copy's seat.
fn Surface.unshare(edit self, seat: Seat, leaving: Variants) -> Seat {
  other = @seated(seat).part_with(leaving)
  @seat(other, seat.territory, @directory.borders[seat.territory][seat.slot])
  Seat { ..seat, slot: @territories[seat.territory].holdings.size - 1 }
}

fn Surface.part_where_halos_differ(edit self) {
  if @variants.count_ones() == 1 { return }
  directory = @directory
  disputed = parallel.map(@territories, territory => {
    var slots = List<Size>()
    for slot, holding in territory.holdings {
      if directory.dissenters(holding) != 0 { slots.push(slot) }
    }

    slots
  })

  for territory, slots in disputed {
    for slot in slots {
      // Those that leave may differ among themselves too.
      var seat = Seat { territory, slot }
      loop {
        leaving = @directory.dissenters(@seated(seat))
        if leaving == 0 { break }
        seat = @unshare(seat, leaving)
      }
    }
  }
}

// Returns those of a patch's variants whose halo isn't the first one's.
fn Directory.dissenters(self, holding: Holding) -> Variants {
  leader = first(holding.variants)
  others = holding.variants & ~only(leader)
  if others == 0 { return 0 }
  var found: Variants = 0
  for toward in Direction.all {
    neighbor = holding.neighbors[Int(toward)] else continue
    :awake(seats) = @places[neighbor] else continue
    for variant in members(others) {
      if seats[variant] == seats[leader] { continue }
      if @facing_edge(variant, neighbor, toward) != @facing_edge(leader, neighbor, toward) {
        found |= only(variant)
      }
    }
  }

  found
}

// Merges versions that are alike, as they are where two plans close the same gate.
fn rejoin(edit versions: Versions) {
  for later in reverse 1..versions.size {
    earlier =
      versions[..later].find_where(holding => holding.patch == versions[later].patch) else continue
    joining = versions.remove(later).variants
    versions[earlier].variants |= joining
  }
}
