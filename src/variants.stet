// A surface can hold the water under several plans at once, as *variants*.
//
// A pump or a gate changes nothing in most of a city, so variants share each patch until one of
// them changes it, or they'd give it different halos. A shared patch is stepped once for them all.
part of surface

// At worst, each takes as much memory as a surface of its own.
pub const max_variants = 4

pub type Variant = Int where 0 <= it < max_variants

// A set, with a bit for each.
pub type Variants = u8 where it < 1 << max_variants

pub inline fn only(variant: Variant) -> Variants { u8(1) << variant }

pub inline fn has(variants: Variants, variant: Variant) -> Bool { variants & only(variant) != 0 }

pub inline fn first(variants: Variants) -> Variant { variants.trailing_zeros() }

pub type Members { left: Variants }

pub inline fn members(variants: Variants) -> Members { Members { left: variants } }

pub Members is Iterator {
  fn next(edit self) -> Variant? {
    if @left == 0 { return none }
    variant = first(@left)
    @left &= @left - 1
    variant
  }
}

// Turns a surface with one variant into one with these, which are all alike.
pub fn Surface.branch(edit self, variants: Variants) {
  require @variants == only(0), variants != 0
  claim if (old self).is_sound() { @is_sound() and @is_branched(old self) }
  claim @variants == variants
  claim if (old self).is_sound() and (old self).is_untimed() { @is_untimed() }

  restless = @restless_patches()
  @unseat_all(@territories.size)
  spec unseated = self
  @variants = variants
  (@deepest, @sea) = ([@deepest[0]; max_variants], [@sea[0]; max_variants])
  for id, edit state in @directory.states {
    invariant every done in 0..id {
      @directory.states[done].is_branched(unseated.directory.states[done], variants)
    }

    invariant every later in id..@directory.states.size {
      identical(@directory.states[later], unseated.directory.states[later])
    }

    if edit state is :asleep(versions) { versions[0].variants = variants }
  }

  proof if (old self).is_sound() { branching_keeps_seats(unseated, self, restless) }
  @share_out(restless)
  proof if (old self).is_sound() { branching_keeps_times(old self, self) }
}

// Variants that are waiting for their turn. `empty` has everything but their patches, which are by
// PatchId.
pub type ParkedSurface { empty: Surface, patches: List<List<PackedHolding>> }
  claim @patches.size == @empty.directory.states.size

type PackedHolding { variants: Variants, patch: PackedPatch, tidal: List<TidalCell> }

// Takes some of the variants out of this surface.
pub fn Surface.park(edit self, leaving: Variants) -> ParkedSurface {
  require leaving != 0, leaving != @variants, leaving & ~@variants == 0

  // Those that stay are untouched, and those that leave take their water with them.
  claim if (old self).is_sound() { @is_sound() and @keeps(old self) }
  claim if (old self).is_sound() { result.is_sound() and result.is_of(old self) }
  claim if (old self).is_sound() { @has_times_of(old self) and result.has_times_of(old self) }
  claim result.variants() == leaving and @variants == old @variants & ~leaving

  proof splits_in_two(@variants, leaving)
  restless = @restless_patches()
  @unseat_all(@territories.size)
  spec unseated = self
  parked = @take_out(leaving)
  proof if (old self).is_sound() { unseating_keeps_parked(parked, old self, unseated) }
  prove if (old self).is_sound() { @has_versions_of(old self) and @rests_outside(restless) }
  @share_out(restless)
  proof if (old self).is_sound() {
    keeping_keeps_times(old self, self)
    packing_keeps_times(parked, old self)
  }

  parked
}

// This is for a surface that's all asleep.
fn Surface.take_out(edit self, leaving: Variants) -> ParkedSurface {
  require leaving != 0, @variants & ~leaving != 0, leaving & ~@variants == 0
  claim if (old self).is_seated() and (old self).is_all_asleep() {
    @is_seated() and @has_versions_of(old self) and result.is_sound() and result.is_of(old self)
  }

  claim result.variants() == leaving and @variants == old @variants & ~leaving

  (kept, patches) = part_all(replace(edit @directory.states, []), leaving)
  @directory.states = kept
  @variants &= ~leaving
  directory = Directory { ..@directory, states: List.filled(patches.size, PatchState.untouched) }
  parked = ParkedSurface { empty: Surface { ..self, variants: leaving, directory }, patches }
  proof if (old self).is_seated() and (old self).is_all_asleep() {
    parking_keeps_seats(old self, self, parked)
  }

  parked
}

fn part_all(
  take states: List<PatchState>,
  leaving: Variants,
) -> (List<PatchState>, List<List<PackedHolding>>) {
  claim result.0.size == (old states).size
    and result.1.size == (old states).size
    and every id in 0..(old states).size {
      result.0[id].is_parted((old states)[id], leaving, result.1[id])
    }

  var staying = List<PatchState>(), patches = List<List<PackedHolding>>()
  for id, state in take states {
    invariant staying.size == id, patches.size == id
    invariant every done in 0..id {
      staying[done].is_parted((old states)[done], leaving, patches[done])
    }

    (kept, packed) = state.part(leaving)
    staying.push(kept)
    patches.push(packed)
  }

  (staying, patches)
}

fn PatchState.part(take self, leaving: Variants) -> (PatchState, List<PackedHolding>) {
  claim result.0.is_parted(old self, leaving, result.1)

  match take self {
    :untouched => (:untouched, [])
    :awake(_) => panic("every patch is asleep")
    :asleep(versions) => {
      packed = pack(versions, leaving)
      (:asleep(without(versions, leaving)), packed)
    }
  }
}

fn pack(versions: [Holding], variants: Variants) -> List<PackedHolding> {
  claim if are_apart(versions) { are_packed(result, versions, variants, versions.size) }

  var packed = List<PackedHolding>()
  proof if are_apart(versions) { finds_its_own(versions) }
  for at, holding in versions {
    invariant if are_apart(versions) { are_packed(packed, versions, variants, at) }

    if holding.variants & variants == 0 { continue }
    packed.push(PackedHolding {
      variants: holding.variants & variants,
      patch: holding.patch.pack(),
      tidal: holding.tidal,
    })
  }

  packed
}

fn without(take versions: Versions, leaving: Variants) -> Versions {
  claim if are_apart(old versions) { are_left(result, old versions, leaving, (old versions).size) }

  var kept = Versions()
  proof if are_apart(versions) { finds_its_own(versions) }
  for at, holding in take versions {
    invariant if are_apart(old versions) { are_left(kept, old versions, leaving, at) }

    variants = holding.variants & ~leaving
    if variants != 0 { kept.push(Holding { ..holding, variants }) }
  }

  kept
}

pub fn ParkedSurface.variants(self) -> Variants { @empty.variants }

// Any patches that were asleep are awake until the next redrawing.
pub fn ParkedSurface.resume(take self) -> Surface {
  claim if (old self).is_sound() { result.is_sound() and (old self).is_of(result) }
  claim if (old self).is_sound() { (old self).has_times_of(result) }
  claim result.variants == (old self).variants()

  var surface = take @empty, ids = List<PatchId>(), states = List<PatchState>()
  for id, packed in take @patches {
    invariant states.size == id
    invariant every done in 0..id {
      states[done].is_unpacked((old @patches)[done], done)
        and ((old @patches)[done].is_empty() or ids.has(done))
    }

    if packed.is_empty() {
      states.push(:untouched)
    } else {
      states.push(:asleep(unpack(packed, id, surface.ground.value)))
      ids.push(id)
    }
  }

  surface.directory.states = states
  spec unpacked = surface
  proof if (old self).is_sound() { unpacking_seats_all(old self, surface, ids) }
  surface.share_out(ids)
  proof if (old self).is_sound() {
    keeping_keeps_parked(old self, unpacked, surface)
    packing_keeps_times(old self, surface)
  }

  surface
}

fn unpack(packed: [PackedHolding], id: PatchId, ground: PackedGrid) -> Versions {
  claim are_unpacked(result, packed, id)

  var versions = Versions()
  for at, each in packed {
    invariant are_unpacked(versions, packed[..at], id)

    versions.push(Holding {
      variants: each.variants,
      id,
      patch: each.patch.unpack(ground),
      tidal: each.tidal,
    })
  }

  versions
}

// Wakes a patch, and returns the seat of a version that's this variant's alone.
fn Surface.own_seat(edit self, id: PatchId, variant: Variant) -> Seat {
  require has(@variants, variant)
  claim if (old self).is_seated() {
    @is_rearranged(old self) and @is_seat_of(result, id, only(variant))
  }

  seat = @wake(id)[variant]
  if @seated(seat).variants == only(variant) { seat } else { @unshare(seat, only(variant)) }
}

// Gives some of a patch's variants a copy of it, and returns the copy's seat.
fn Surface.unshare(edit self, seat: Seat, leaving: Variants) -> Seat {
  require leaving != 0, leaving != @seated(seat).variants, leaving & ~@seated(seat).variants == 0
  claim if (old self).is_seated() { @is_rearranged(old self) }
  claim @is_seat_of(result, (old self).seated(seat).id, leaving)
    and has_parted(old self, self, seat, leaving)
  claim if (old self).is_sound() { @has_halos_of(old self) }

  other = Holding { ..@seated(seat), variants: leaving }
  new_seat = Seat { ..seat, slot: @territories[seat.territory].holdings.size }
  @directory.states[other.id] = :awake(moved(@directory.seats(other.id), leaving, new_seat))
  @directory.borders[seat.territory].push(@directory.borders[seat.territory][seat.slot])
  @seated(seat).variants &= ~leaving
  @territories[seat.territory].holdings.push(other)
  proof if (old self).is_seated() {
    parting_keeps_seats(old self, self, seat, leaving)
    prove if (old self).is_in_order() { @is_in_order() }
    keeping_stays_alert(old self, self)
    if (old self).is_sound() { keeping_keeps_halos(old self, self) }
  }

  new_seat
}

fn moved(seats: Seats, variants: Variants, to: Seat) -> Seats {
  claim every variant in 0..max_variants {
    result[variant] == if has(variants, variant) { to } else { seats[variant] }
  }

  var after = seats
  for variant in 0..max_variants {
    if has(variants, variant) { after[variant] = to }
  }

  after
}

fn Surface.part_where_halos_differ(edit self) {
  claim if (old self).is_sound() { @is_rearranged(old self) and @is_agreed() }
  claim stay_awake(@directory.states, old @directory.states)

  if @variants.count_ones() == 1 { return }

  directory = @directory
  disputed = parallel.map(@territories, territory => directory.has_dissent(territory.holdings))
  for territory, is_disputed in disputed {
    invariant if (old self).is_sound() {
      @is_rearranged(old self) and every at in 0..disputed.size {
        (at >= territory and disputed[at]) or @directory.all_agree(@territories[at].holdings)
      }
    }

    if is_disputed { @part_within(territory) }
  }
}

fn Surface.part_within(edit self, territory: Size) {
  require territory < @territories.size
  claim @has_only_changed(old self, territory)
  claim if (old self).is_sound() {
    @is_rearranged(old self)
      and @has_halos_of(old self)
      and @directory.all_agree(@territories[territory].holdings)
  }

  // Those that leave go to the end, and may differ among themselves too.
  var slot: Size = 0
  while slot < @territories[territory].holdings.size {
    invariant if (old self).is_sound() { @is_rearranged(old self) and @has_halos_of(old self) }
    invariant if (old self).is_sound() {
      every done in 0..slot { @directory.agrees(@territories[territory].holdings[done]) }
    }

    seat = Seat { territory, slot }
    leaving = @directory.dissenters(@seated(seat))
    proof splits_in_two(@seated(seat).variants, leaving)
    if leaving != 0 { _ = @unshare(seat, leaving) }
    slot += 1
  }
}

fn Directory.has_dissent(self, holdings: [Holding]) -> Bool {
  claim result or @all_agree(holdings)

  holdings.any(holding => @dissenters(holding) != 0)
}

// Returns those of a patch's variants whose halo isn't the first one's.
fn Directory.dissenters(self, holding: Holding) -> Variants {
  claim holding.variants != 0
  claim every variant in 0..max_variants {
    if has(holding.variants, variant) and not has(result, variant) {
      @halo_of(holding.id, variant) == @halo_of(holding.id, first(holding.variants))
    }
  }

  leader = first(holding.variants)
  var found: Variants = 0
  for variant in 0..max_variants {
    if variant != leader
        and has(holding.variants, variant)
        and not @has_same_halo(holding.id, variant, leader) {
      found |= only(variant)
    }
  }

  found
}

inline fn Directory.has_same_halo(self, id: PatchId, a: Variant, b: Variant) -> Bool {
  claim if result { @halo_of(id, a) == @halo_of(id, b) }

  @has_same_edge(id, a, b, :north)
    and @has_same_edge(id, a, b, :south)
    and @has_same_edge(id, a, b, :west)
    and @has_same_edge(id, a, b, :east)
}

inline fn Directory.has_same_edge(
  self,
  id: PatchId,
  a: Variant,
  b: Variant,
  toward: Direction,
) -> Bool {
  claim if result { @edge_toward(id, a, toward) == @edge_toward(id, b, toward) }

  :awake(seats) = @states[@neighbors[id][Int(toward)] else return true] else return true
  seats[a] == seats[b] or @facing_edge(a, id, toward) == @facing_edge(b, id, toward)
}

fn rejoin_all(edit states: [PatchState]) {
  claim every id in 0..states.size { states[id].is_rejoined((old states)[id]) }

  states.parallel_each((id, edit state) => {
    invariant every later in id..states.size { identical(states[later], (old states)[later]) }

    if edit state is :asleep(versions) { rejoin(edit versions) }
  })
}

// Merges versions that are alike, as they are where two plans close the same gate.
fn rejoin(edit versions: Versions) {
  claim are_rejoined(old versions, versions)

  proof nothing_joins(versions)
  for later in reverse 1..versions.size {
    // Each variant still has just one version, which is like the one that it began with.
    invariant are_rejoined(old versions, versions)

    earlier =
      versions[..later].find_where(holding => holding.is_like(versions[later])) else continue
    spec apart = versions
    joining = versions.remove(later).variants
    versions[earlier].variants |= joining
    proof two_join(old versions, apart, versions, earlier, later)
  }
}

fn Holding.is_like(self, other: Holding) -> Bool {
  claim if result { @version().is_like(other.version()) }

  @patch == other.patch and @tidal == other.tidal
}
