// A surface can hold the water under several plans at once, as *variants*.
//
// A pump or a gate changes nothing in most of a city, so variants share each patch until one of
// them changes it, or they'd give it different halos. A shared patch is stepped once for them all.
part of surface

// At worst, each takes as much memory as a surface of its own.
pub const max_variants = 4

pub type Variant = Int where 0 <= it < max_variants

// A set, with a bit for each.
pub type Variants = u8 where it < 1 << max_variants

pub inline fn only(variant: Variant) -> Variants { u8(1) << variant }

pub inline fn has(variants: Variants, variant: Variant) -> Bool { variants & only(variant) != 0 }

pub inline fn first(variants: Variants) -> Variant { variants.trailing_zeros() }

pub type Members { left: Variants }

pub inline fn members(variants: Variants) -> Members { Members { left: variants } }

pub Members is Iterator {
  fn next(edit self) -> Variant? {
    if @left == 0 { return none }
    variant = first(@left)
    @left &= @left - 1
    variant
  }
}

// Turns a surface with one variant into one with these, which are all alike.
pub fn Surface.branch(edit self, variants: Variants) {
  require @variants == only(0), variants != 0

  @variants = variants
  (@deepest, @sea) = ([@deepest[0]; max_variants], [@sea[0]; max_variants])
  for edit territory in @territories {
    for edit holding in territory.holdings { holding.variants = variants }
  }

  for edit place in @directory.places {
    if place is :awake(seats) { place = :awake([seats[0]; max_variants]) }
    if edit place is :asleep(versions) { versions[0].variants = variants }
  }
}

// Variants that are waiting for their turn. `empty` has everything but their patches, which are by
// PatchId.
pub type ParkedSurface { empty: Surface, patches: List<List<PackedHolding>> }

type PackedHolding { variants: Variants, patch: PackedPatch, tidal: List<TidalCell> }

// Takes some of the variants out of this surface.
pub fn Surface.park(edit self, leaving: Variants) -> ParkedSurface {
  require leaving != 0, leaving != @variants, leaving & ~@variants == 0

  restless = @restless_patches()
  @unseat_all(@territories.size)
  parked = @take_out(leaving)
  @share_out(restless)
  parked
}

// This is for a surface that's all asleep.
fn Surface.take_out(edit self, leaving: Variants) -> ParkedSurface {
  var patches = List<List<PackedHolding>>()
  for id in 0..@directory.places.size { patches.push(@directory.places[id].take_out(leaving)) }
  @variants &= ~leaving
  directory = Directory { ..@directory, places: List.filled(patches.size, Place.untouched) }
  ParkedSurface { empty: Surface { ..self, variants: leaving, directory }, patches }
}

fn Place.take_out(edit self, leaving: Variants) -> List<PackedHolding> {
  if edit self is :asleep(versions) {
    packed = pack(versions, leaving)
    versions = without(replace(edit versions, []), leaving)
    return packed
  }

  []
}

fn pack(versions: [Holding], variants: Variants) -> List<PackedHolding> {
  var packed = List<PackedHolding>()
  for holding in versions {
    if holding.variants & variants == 0 { continue }
    packed.push(PackedHolding {
      variants: holding.variants & variants,
      patch: holding.patch.pack(),
      tidal: holding.tidal,
    })
  }

  packed
}

fn without(take versions: Versions, leaving: Variants) -> Versions {
  var kept = Versions()
  for holding in take versions {
    variants = holding.variants & ~leaving
    if variants != 0 { kept.push(Holding { ..holding, variants }) }
  }

  kept
}

pub fn ParkedSurface.variants(self) -> Variants { @empty.variants }

// Any patches that were asleep are awake until the next redrawing.
pub fn ParkedSurface.resume(take self) -> Surface {
  var surface = take @empty, ids = List<PatchId>()
  for id, packed in take @patches {
    if packed.is_empty() { continue }
    surface.directory.places[id] = :asleep(packed.map(each => Holding {
      variants: each.variants,
      id,
      patch: each.patch.unpack(surface.ground.value),
      tidal: each.tidal,
    }))

    ids.push(id)
  }

  surface.share_out(ids)
  surface
}

// Wakes a patch, and returns the seat of a version that's this variant's alone.
fn Surface.own_seat(edit self, id: PatchId, variant: Variant) -> Seat {
  require has(@variants, variant)
  claim if (old self).is_seated() {
    @is_rearranged(old self) and @is_seat_of(result, id, only(variant))
  }

  seat = @wake(id)[variant]
  if @seated(seat).variants == only(variant) { seat } else { @unshare(seat, only(variant)) }
}

// Gives some of a patch's variants a copy of it, and returns the copy's seat.
fn Surface.unshare(edit self, seat: Seat, leaving: Variants) -> Seat {
  require leaving != 0, leaving != @seated(seat).variants, leaving & ~@seated(seat).variants == 0
  claim if (old self).is_seated() { @is_rearranged(old self) }
  claim @is_seat_of(result, (old self).seated(seat).id, leaving)

  other = Holding { ..@seated(seat), variants: leaving }
  new_seat = Seat { ..seat, slot: @territories[seat.territory].holdings.size }
  @directory.places[other.id] = :awake(moved(@directory.seats(other.id), leaving, new_seat))
  @directory.borders[seat.territory].push(@directory.borders[seat.territory][seat.slot])
  @seated(seat).variants &= ~leaving
  @territories[seat.territory].holdings.push(other)
  proof if (old self).is_seated() {
    parting_keeps_seats(old self, self, seat, leaving)
    prove if (old self).is_in_order() { @is_in_order() }
    keeping_stays_alert(old self, self)
  }

  new_seat
}

fn moved(seats: Seats, variants: Variants, to: Seat) -> Seats {
  claim every variant in 0..max_variants {
    result[variant] == if has(variants, variant) { to } else { seats[variant] }
  }

  var after = seats
  for variant in 0..max_variants {
    if has(variants, variant) { after[variant] = to }
  }

  after
}

fn Surface.part_where_halos_differ(edit self) {
  if @variants.count_ones() == 1 { return }
  directory = @directory
  disputed = parallel.map(@territories, territory => {
    var slots = List<Size>()
    for slot, holding in territory.holdings {
      if directory.dissenters(holding) != 0 { slots.push(slot) }
    }

    slots
  })

  for territory, slots in disputed {
    for slot in slots {
      // Those that leave may differ among themselves too.
      var seat = Seat { territory, slot }
      loop {
        leaving = @directory.dissenters(@seated(seat))
        if leaving == 0 { break }
        seat = @unshare(seat, leaving)
      }
    }
  }
}

// Returns those of a patch's variants whose halo isn't the first one's.
fn Directory.dissenters(self, holding: Holding) -> Variants {
  leader = first(holding.variants)
  others = holding.variants & ~only(leader)
  if others == 0 { return 0 }
  var found: Variants = 0
  for toward in Direction.all {
    neighbor = @neighbors[holding.id][Int(toward)] else continue
    :awake(seats) = @places[neighbor] else continue
    for variant in members(others) {
      if seats[variant] == seats[leader] { continue }
      if @facing_edge(variant, holding.id, toward) != @facing_edge(leader, holding.id, toward) {
        found |= only(variant)
      }
    }
  }

  found
}

// Merges versions that are alike, as they are where two plans close the same gate.
fn rejoin(edit versions: Versions) {
  for later in reverse 1..versions.size {
    earlier =
      versions[..later].find_where(holding => holding.patch == versions[later].patch) else continue
    joining = versions.remove(later).variants
    versions[earlier].variants |= joining
  }
}
