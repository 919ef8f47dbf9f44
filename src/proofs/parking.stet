// Why branching, parking and resuming leave each variant with its own patches.
part of surface

spec fn PatchState.is_branched(self, earlier: PatchState, variants: Variants) -> Bool {
  if earlier is :asleep(before) {
    before.size > 0
      and self is :asleep(after)
      and identical(after, before.with_item_at(0, Holding { ..before[0], variants }))
  } else {
    identical(self, earlier)
  }
}

proof fn one_variant_has_one_version(versions: [Holding], id: Int) {
  require is_split(versions, id, only(0))
  claim versions.size == 1 and has(versions[0].variants, 0)

  prove every holding in versions { has(holding.variants, 0) }
}

proof fn branching_keeps_seats(before: Surface, after: Surface, ids: [PatchId]) {
  spec states = after.directory.states

  require before.is_seated(),
    before.is_all_asleep(),
    before.variants == only(0),
    before.rests_outside(ids)
  require identical(after.territories, before.territories),
    states.size == before.directory.states.size
  require every id in 0..states.size {
    states[id].is_branched(before.directory.states[id], after.variants)
  }

  claim after.is_seated() and after.rests_outside(ids)
  claim every id in 0..states.size, variant in 0..max_variants {
    if has(after.variants, variant) { identical(after.version(id, variant), before.version(id, 0)) }
  }

  prove has(before.variants, 0)
  prove every id in 0..states.size {
    if before.directory.states[id] is :asleep(versions) {
      versions.size == 1 and has(versions[0].variants, 0)
    }
  } by {
    one_variant_has_one_version(before.directory.states[id].sleepers(), id)
  }

  prove every id in 0..states.size, variant in 0..max_variants {
    if has(after.variants, variant) { identical(after.version(id, variant), before.version(id, 0)) }
  }
}

pub spec fn ParkedSurface.is_sound(self) -> Bool {
  (every territory in @empty.territories { territory.holdings.is_empty() })
    and every packed in @patches {
      packed.is_empty() or is_packed_split(packed, @empty.variants)
    }
}

spec fn is_packed_split(packed: [PackedHolding], variants: Variants) -> Bool {
  opaque

  are_packed_apart(packed, variants) and every variant in 0..max_variants {
    if has(variants, variant) {
      any holding in packed { has(holding.variants, variant) }
    }
  }
}

spec fn are_packed_apart(packed: [PackedHolding], variants: Variants) -> Bool {
  (every holding in packed { is_part(holding.variants, variants) })
    and every a in 0..packed.size, b in 0..packed.size, variant in 0..max_variants {
      if has(packed[a].variants, variant) and has(packed[b].variants, variant) { a == b }
    }
}

// Whether one of the first `count` versions is this variant's.
spec fn is_among(versions: [Holding], count: Int, variant: Variant) -> Bool {
  any at in 0..min(count, versions.size) { has(versions[at].variants, variant) }
}

// Whether the first `count` versions have been packed, for those of their variants that leave.
spec fn are_packed(
  packed: [PackedHolding],
  versions: [Holding],
  leaving: Variants,
  count: Int,
) -> Bool {
  are_packed_apart(packed, leaving)
    and (every at in 0..packed.size, variant in 0..max_variants {
      if has(packed[at].variants, variant) {
        is_among(versions, count, variant)
          and version_among(versions, variant) is some(was)
          and packed[at].is_of(was)
      }
    })
    and every variant in 0..max_variants {
      if has(leaving, variant) and is_among(versions, count, variant) {
        any holding in packed { has(holding.variants, variant) }
      }
    }
}

// The same, for those that stay.
spec fn are_left(kept: [Holding], versions: [Holding], leaving: Variants, count: Int) -> Bool {
  are_apart(kept)
    and (every holding in kept {
      holding.variants != 0 and any was in versions { was.id == holding.id }
    })
    and (every at in 0..kept.size, variant in 0..max_variants {
      if has(kept[at].variants, variant) {
        not has(leaving, variant)
          and is_among(versions, count, variant)
          and version_among(versions, variant) is some(was)
          and identical(was, kept[at].version())
      }
    })
    and every variant in 0..max_variants {
      if not has(leaving, variant) and is_among(versions, count, variant) {
        any holding in kept { has(holding.variants, variant) }
      }
    }
}

spec fn PatchState.is_parted(
  self,
  earlier: PatchState,
  leaving: Variants,
  packed: [PackedHolding],
) -> Bool {
  opaque

  :asleep(versions) = earlier else return identical(self, earlier) and packed.is_empty()
  :asleep(kept) = self else return false
  not are_apart(versions)
    or (are_packed(packed, versions, leaving, versions.size)
      and are_left(kept, versions, leaving, versions.size))
}

proof fn parking_splits(
  kept: [Holding],
  packed: [PackedHolding],
  versions: [Holding],
  id: Int,
  variants: Variants,
  leaving: Variants,
) {
  require is_split(versions, id, variants), is_part(leaving, variants)
  require are_packed(packed, versions, leaving, versions.size),
    are_left(kept, versions, leaving, versions.size)
  claim is_split(kept, id, variants & ~leaving) and is_packed_split(packed, leaving)
  claim every variant in 0..max_variants {
    if has(variants & ~leaving, variant) {
      identical(version_among(kept, variant), version_among(versions, variant))
    }
  }

  claim every variant in 0..max_variants {
    if has(leaving, variant) {
      hold_version(packed, variant, version_among(versions, variant))
    }
  }

  prove every variant in 0..max_variants {
    has(variants, variant) == is_among(versions, versions.size, variant)
  }
}

spec fn is_parked_at(before: Surface, after: Surface, parked: ParkedSurface, id: Int) -> Bool {
  (some(state), some(packed)) =
    (after.directory.states.get(id), parked.patches.get(id)) else return false
  state is not :awake(_)
    and (state is :untouched or is_split(state.sleepers(), id, after.variants))
    and (packed.is_empty() or is_packed_split(packed, parked.empty.variants))
    and (every variant in 0..max_variants {
      if has(after.variants, variant) {
        identical(after.version(id, variant), before.version(id, variant))
      }
    })
    and every variant in 0..max_variants {
      if has(parked.empty.variants, variant) {
        hold_version(packed, variant, before.version(id, variant))
      }
    }
}

proof fn parking_keeps_seats(before: Surface, after: Surface, parked: ParkedSurface) {
  spec states = after.directory.states
  spec leaving = parked.empty.variants

  require before.is_seated(),
    before.is_all_asleep(),
    after.variants == before.variants & ~leaving,
    leaving & ~before.variants == 0
  require identical(after.territories, before.territories),
    identical(parked.empty.territories, before.territories)
  require states.size == before.directory.states.size, parked.patches.size == states.size
  require every id in 0..states.size {
    states[id].is_parted(before.directory.states[id], leaving, parked.patches[id])
  }

  claim after.is_seated() and after.has_versions_of(before)
  claim parked.is_sound() and parked.is_of(before)

  splits_in_two(before.variants, leaving)
  prove every id in 0..states.size { is_parked_at(before, after, parked, id) } by {
    prove states[id].is_parted(before.directory.states[id], leaving, parked.patches[id])
    if before.directory.states[id] is :asleep(versions) {
      prove is_split(versions, id, before.variants)
      parking_splits(
        states[id].sleepers(),
        parked.patches[id],
        versions,
        id,
        before.variants,
        leaving,
      )
      prove every variant in 0..max_variants {
        identical(before.version(id, variant), version_among(versions, variant))
      }
    } else {
      prove parked.patches[id].is_empty()
    }
  }
}

spec fn are_unpacked(versions: [Holding], packed: [PackedHolding], id: Int) -> Bool {
  versions.size == packed.size and every at in 0..packed.size {
    versions[at].id == id
      and versions[at].variants == packed[at].variants
      and packed[at].is_of(versions[at].version())
  }
}

spec fn PatchState.is_unpacked(self, packed: [PackedHolding], id: Int) -> Bool {
  opaque

  if packed.is_empty() {
    self is :untouched
  } else {
    self is :asleep(versions) and are_unpacked(versions, packed, id)
  }
}

proof fn unpacking_splits(
  versions: [Holding],
  packed: [PackedHolding],
  id: Int,
  variants: Variants,
) {
  require are_unpacked(versions, packed, id), is_packed_split(packed, variants)
  claim is_split(versions, id, variants)
  claim every variant in 0..max_variants {
    if has(variants, variant) {
      hold_version(packed, variant, version_among(versions, variant))
    }
  }

  finds_its_own(versions)
}

proof fn unpacking_seats_all(parked: ParkedSurface, surface: Surface, ids: [PatchId]) {
  spec states = surface.directory.states

  require parked.is_sound(), surface.variants == parked.empty.variants
  require identical(surface.territories, parked.empty.territories),
    states.size == parked.patches.size
  require every id in 0..states.size {
    states[id].is_unpacked(parked.patches[id], id)
      and (parked.patches[id].is_empty() or ids.has(id))
  }

  claim surface.is_seated()
  claim surface.rests_outside(ids)
  claim parked.is_of(surface)

  prove every id in 0..states.size {
    if parked.patches[id].is_empty() { states[id] is :untouched } else { states[id] is :asleep(_) }
  }

  prove every id in 0..states.size {
    if not parked.patches[id].is_empty() {
      is_split(states[id].sleepers(), id, surface.variants) and every variant in 0..max_variants {
        if has(surface.variants, variant) {
          hold_version(parked.patches[id], variant, surface.version(id, variant))
        }
      }
    }
  } by {
    unpacking_splits(states[id].sleepers(), parked.patches[id], id, surface.variants)
  }
}

proof fn keeping_keeps_parked(parked: ParkedSurface, before: Surface, after: Surface) {
  require parked.is_of(before), after.keeps(before), after.variants == parked.empty.variants
  require before.directory.states.size == parked.patches.size
  claim parked.is_of(after)
}

proof fn unseating_keeps_parked(parked: ParkedSurface, before: Surface, after: Surface) {
  require parked.is_of(after),
    after.has_versions_of(before),
    is_part(parked.empty.variants, after.variants)
  require before.directory.states.size == parked.patches.size
  claim parked.is_of(before)
}
