// A surface can hold the water under several plans at once, as *variants*.
//
// A pump or a gate changes nothing in most of a city, so variants share each patch until one of
// them changes it, or they'd give it different halos. A shared patch is stepped once for them all.
part of surface

// At worst, each takes as much memory as a surface of its own.
pub const max_variants = 4

pub type Variant = Int where 0 <= it < max_variants

// A set, with a bit for each.
pub type Variants = u8 where it < 1 << max_variants

pub inline fn only(variant: Variant) -> Variants { u8(1) << variant }

pub inline fn has(variants: Variants, variant: Variant) -> Bool { variants & only(variant) != 0 }

pub inline fn first(variants: Variants) -> Variant { variants.trailing_zeros() }

pub type Members { left: Variants }

pub inline fn members(variants: Variants) -> Members { Members { left: variants } }

pub Members is Iterator {
  fn next(edit self) -> Variant? {
    if @left == 0 { return none }
    variant = first(@left)
    @left &= @left - 1
    variant
  }
}

// Turns a surface with one variant into one with these, which are all alike.
pub fn Surface.branch(edit self, variants: Variants) {
  require @variants == only(0), variants != 0

  @variants = variants
  (@deepest, @sea) = ([@deepest[0]; max_variants], [@sea[0]; max_variants])
  for edit territory in @territories {
    for edit holding in territory.holdings { holding.variants = variants }
  }

  for edit place in @directory.places {
    if place is :awake(seats) { place = :awake([seats[0]; max_variants]) }
    if edit place is :asleep(versions) { versions[0].variants = variants }
  }
}

// Variants that are waiting for their turn. `empty` has everything but their patches.
pub type ParkedSurface { empty: Surface, holdings: List<PackedHolding> }

type PackedHolding { variants: Variants, id: PatchId, patch: PackedPatch, tidal: List<TidalCell> }

// Takes some of the variants out of this surface.
pub fn Surface.park(edit self, leaving: Variants) -> ParkedSurface {
  require leaving != 0, leaving != @variants, leaving & ~@variants == 0

  territories = replace(edit @territories, [])
  borders = @clear_territories(territories.size)
  var places = List.filled(@directory.places.size, Place.untouched), packed = List<PackedHolding>()
  swap(edit places, edit @directory.places)
  var empty = copy self
  (empty.variants, @variants) = (leaving, @variants & ~leaving)
  for at, territory in take territories {
    for slot, holding in take territory.holdings {
      kept = holding.without(leaving, edit packed) else continue
      @seat(kept, at, borders[at][slot])
    }
  }

  for id, place in take places {
    :asleep(versions) = take place else continue
    var kept = List<Holding>()
    for holding in take versions {
      kept.push(holding.without(leaving, edit packed) else continue)
    }

    @directory.places[id] = :asleep(kept)
  }

  ParkedSurface { empty, holdings: packed }
}

// Packs a patch for any of its variants that leave, and returns it if any stay.
fn Holding.without(take self, leaving: Variants, edit packed: List<PackedHolding>) -> Holding? {
  if @variants & leaving != 0 {
    packed.push(PackedHolding {
      variants: @variants & leaving,
      id: @id,
      patch: @patch.pack(),
      tidal: @tidal,
    })
  }

  @variants &= ~leaving
  if @variants == 0 { none } else { self }
}

pub fn ParkedSurface.variants(self) -> Variants { @empty.variants }

// Any patches that were asleep are awake until the next redrawing.
pub fn ParkedSurface.resume(take self) -> Surface {
  var surface = take @empty
  count = @holdings.size
  for rank, packed in take @holdings {
    PackedHolding { variants, id, patch, tidal } = take packed
    neighbors = neighbors_of(surface.directory.tiling, id)
    holding = Holding { variants, id, neighbors, patch: patch.unpack(surface.ground.value), tidal }
    surface.seat(holding, owner(rank, count, surface.territories.size), dry_borders)
  }

  surface.update_each((_, _) => {})  // This posts the borders.
  surface
}

// Wakes a patch, and returns the seat of a version that's this variant's alone.
fn Surface.own_seat(edit self, id: PatchId, variant: Variant) -> Seat {
  require has(@variants, variant)

  seat = @wake(id)[variant]
  if @seated(seat).variants == only(variant) { seat } else { @unshare(seat, only(variant)) }
}

// Gives some of a patch's variants a copy of it, and returns the copy's seat.
fn Surface.unshare(edit self, seat: Seat, leaving: Variants) -> Seat {
  other = Holding { ..@seated(seat), variants: leaving }
  @seated(seat).variants &= ~leaving
  @seat(other, seat.territory, @directory.borders[seat.territory][seat.slot])
  Seat { ..seat, slot: @territories[seat.territory].holdings.size - 1 }
}

fn Surface.part_where_halos_differ(edit self) {
  if @variants.count_ones() == 1 { return }
  directory = @directory
  disputed = parallel.map(@territories, territory => {
    var slots = List<Size>()
    for slot, holding in territory.holdings {
      if directory.dissenters(holding) != 0 { slots.push(slot) }
    }

    slots
  })

  for territory, slots in disputed {
    for slot in slots {
      // Those that leave may differ among themselves too.
      var seat = Seat { territory, slot }
      loop {
        leaving = @directory.dissenters(@seated(seat))
        if leaving == 0 { break }
        seat = @unshare(seat, leaving)
      }
    }
  }
}

// Returns those of a patch's variants whose halo isn't the first one's.
fn Directory.dissenters(self, holding: Holding) -> Variants {
  leader = first(holding.variants)
  others = holding.variants & ~only(leader)
  if others == 0 { return 0 }
  var found: Variants = 0
  for toward in Direction.all {
    neighbor = holding.neighbors[Int(toward)] else continue
    :awake(seats) = @places[neighbor] else continue
    for variant in members(others) {
      if seats[variant] == seats[leader] { continue }
      if @facing_edge(variant, neighbor, toward) != @facing_edge(leader, neighbor, toward) {
        found |= only(variant)
      }
    }
  }

  found
}

// Merges versions that are alike, as they are where two plans close the same gate.
fn rejoin(edit versions: Versions) {
  for later in reverse 1..versions.size {
    earlier =
      versions[..later].find_where(holding => holding.patch == versions[later].patch) else continue
    joining = versions.remove(later).variants
    versions[earlier].variants |= joining
  }
}
