// Why putting every patch to sleep, merging those that are alike and waking them loses nothing.
part of surface

spec fn Surface.has_versions_of(self, earlier: Surface) -> Bool {
  @directory.states.size == earlier.directory.states.size
    and every id in 0..@directory.states.size, variant in 0..max_variants {
      if has(@variants, variant) {
        identical(@version(id, variant), earlier.version(id, variant))
      }
    }
}

spec fn Surface.is_all_asleep(self) -> Bool {
  (every territory in @territories { territory.holdings.is_empty() })
    and every state in @directory.states { state is not :awake(_) }
}

spec fn Surface.rests_outside(self, ids: [PatchId]) -> Bool {
  every id in 0..@directory.states.size, variant in 0..max_variants {
    if has(@variants, variant) { is_at_rest(@version(id, variant)) or ids.has(id) }
  }
}

spec fn rest_or_are_in(holdings: [Holding], ids: [PatchId]) -> Bool {
  every holding in holdings { is_at_rest(holding.version()) or ids.has(holding.id) }
}

proof fn only_the_resting_sleep(surface: Surface, ids: [PatchId]) {
  require surface.is_seated(),
    surface.rests_outside(ids),
    every id in ids { not is_idle(surface.directory.states, id) }
  claim sleepers_rest(surface.directory.states)

  prove every id in 0..surface.directory.states.size {
    surface.directory.states[id].rests_if_asleep()
  } by {
    if surface.directory.states[id] is :asleep(versions) {
      prove is_split(versions, id, surface.variants)
      finds_its_own(versions)
      prove every holding in versions { holding.is_resting() } by {
        prove is_at_rest(surface.version(id, leader_of(holding.variants)))
        patch.rest_changes_nothing(holding.patch)
      }
    }
  }
}

spec fn Seat.is_before(self, territory: Int, slot: Int) -> Bool {
  @territory < territory or (@territory == territory and @slot < slot)
}

// Whether a patch has just those of its versions that sat before this slot.
spec fn PatchState.is_unseated(self, before: Surface, id: Int, territory: Int, slot: Int) -> Bool {
  opaque

  earlier = before.directory.states.get(id) else return false
  :awake(seats) = earlier else return identical(self, earlier)
  versions = @sleepers()
  are_apart(versions)
    and (every holding in versions {
      holding.id == id and is_part(holding.variants, before.variants)
    })
    and (every at in 0..versions.size, variant in 0..max_variants {
      if has(versions[at].variants, variant) {
        seats[variant].is_before(territory, slot)
          and before.version(id, variant) is some(was)
          and identical(was, versions[at].version())
      }
    })
    and every variant in 0..max_variants {
      if has(before.variants, variant) and seats[variant].is_before(territory, slot) {
        any holding in versions { has(holding.variants, variant) }
      }
    }
}

spec fn PatchState.sleepers(self) -> [Holding] {
  if self is :asleep(versions) { versions } else { [] }
}

spec fn PatchState.has_taken(self, earlier: PatchState, holding: Holding) -> Bool {
  identical(@sleepers(), earlier.sleepers() + [holding])
}

spec fn are_unseated(states: [PatchState], before: Surface, territory: Int, slot: Int) -> Bool {
  opaque

  states.size == before.directory.states.size
    and every id in 0..states.size { states[id].is_unseated(before, id, territory, slot) }
}

proof fn unseating_begins(before: Surface) {
  claim are_unseated(before.directory.states, before, 0, 0)
}

proof fn unseats_one(
  earlier: [PatchState],
  states: [PatchState],
  before: Surface,
  territory: Int,
  slot: Int,
) {
  require before.is_seated(), holding_at(before.territories, territory, slot) is not none

  spec holding = before.territories[territory].holdings[slot]

  require are_unseated(earlier, before, territory, slot), states.size == earlier.size
  require every id in 0..states.size {
    if id == holding.id {
      states[id].has_taken(earlier[id], holding)
    } else {
      identical(states[id], earlier[id])
    }
  }

  claim are_unseated(states, before, territory, slot + 1)

  is_its_version(before, Seat { territory, slot }, holding)
  prove every id in 0..states.size { states[id].is_unseated(before, id, territory, slot + 1) } by {
    if before.directory.states[id] is :awake(seats) {
      prove every variant in 0..max_variants {
        if has(before.variants, variant) {
          seats[variant].is_before(territory, slot + 1)
            == (seats[variant].is_before(territory, slot)
              or (id == holding.id and has(holding.variants, variant)))
        }
      }
    }
  }
}

proof fn unseats_a_territory(states: [PatchState], before: Surface, territory: Int) {
  require before.is_seated(), 0 <= territory < before.territories.size

  spec count = before.territories[territory].holdings.size

  require are_unseated(states, before, territory, count)

  claim are_unseated(states, before, territory + 1, 0)
}

proof fn unseating_ends(before: Surface, after: Surface) {
  spec states = after.directory.states

  require before.is_seated(),
    after.variants == before.variants,
    are_unseated(states, before, before.territories.size, 0)
  require every territory in after.territories { territory.holdings.is_empty() }

  claim after.is_all_asleep()
  claim after.is_seated()
  claim after.has_versions_of(before)

  prove every id in 0..states.size { states[id].is_laid_down(before, id) } by {
    is_all_unseated(states[id], before, id)
  }
}

spec fn PatchState.is_laid_down(self, before: Surface, id: Int) -> Bool {
  match self {
    :untouched => every variant in 0..max_variants { before.version(id, variant) is none }
    :awake(_) => false
    :asleep(versions) => is_split(versions, id, before.variants)
      and every variant in 0..max_variants {
        if has(before.variants, variant) {
          identical(version_among(versions, variant), before.version(id, variant))
        }
      }
  }
}

proof fn is_all_unseated(state: PatchState, before: Surface, id: Int) {
  require before.is_seated(),
    0 <= id < before.directory.states.size,
    state.is_unseated(before, id, before.territories.size, 0)
  claim state.is_laid_down(before, id)
}

spec fn are_rejoined(before: [Holding], after: [Holding]) -> Bool {
  opaque

  every id: PatchId, variants: Variants {
    if is_split(before, id, variants) { is_split(after, id, variants) and come_from(before, after) }
  }
}

// Whether each variant's version is like the one that it had.
spec fn come_from(before: [Holding], after: [Holding]) -> Bool {
  opaque

  every at in 0..after.size, variant in 0..max_variants {
    if has(after[at].variants, variant) {
      version_among(before, variant) is some(was) and after[at].version().is_like(was)
    }
  }
}

spec fn PatchState.is_rejoined(self, earlier: PatchState) -> Bool {
  if earlier is :asleep(before) {
    self is :asleep(after) and are_rejoined(before, after)
  } else {
    identical(self, earlier)
  }
}

proof fn nothing_joins(versions: [Holding]) { claim are_rejoined(versions, versions) }

proof fn likeness_chains(a: Version, b: Version, c: Version) {
  require a.is_like(b), b.is_like(c)
  claim a.is_like(c)
}

spec fn have_joined(before: [Holding], after: [Holding], earlier: Int, later: Int) -> Bool {
  0 <= earlier < later < before.size
    and identical(after, before.without(later).with_item_at(earlier, Holding {
      ..before[earlier],
      variants: before[earlier].variants | before[later].variants,
    }))
}

proof fn joining_keeps_split(
  before: [Holding],
  after: [Holding],
  earlier: Int,
  later: Int,
  id: Int,
  variants: Variants,
) {
  require have_joined(before, after, earlier, later), is_split(before, id, variants)
  claim is_split(after, id, variants)

  prove are_apart(after)
}

proof fn two_join(start: [Holding], before: [Holding], after: [Holding], earlier: Int, later: Int) {
  require are_rejoined(start, before), have_joined(before, after, earlier, later)
  require before[earlier].version().is_like(before[later].version())
  claim are_rejoined(start, after)

  if come_from(start, before) {
    prove every variant in 0..max_variants {
      if has(before[later].variants, variant) {
        version_among(start, variant) is some(was) and before[earlier].version().is_like(was)
      }
    } by {
      if version_among(start, variant) is some(found) {
        likeness_chains(before[earlier].version(), before[later].version(), found)
      }
    }
  }

  prove every id: PatchId, variants: Variants {
    if is_split(before, id, variants) { is_split(after, id, variants) }
  } by {
    joining_keeps_split(before, after, earlier, later, id, variants)
  }
}

proof fn rejoining_keeps_seats(before: Surface, after: Surface, ids: [PatchId]) {
  spec states = after.directory.states

  require before.is_seated(), before.rests_outside(ids), states.size == before.directory.states.size
  require after.variants == before.variants, identical(after.territories, before.territories)
  require every id in 0..states.size { states[id].is_rejoined(before.directory.states[id]) }

  claim after.is_seated() and after.is_like(before) and after.rests_outside(ids)

  prove every id in 0..states.size {
    if states[id] is :asleep(versions) {
      is_split(versions, id, after.variants)
        and come_from(before.directory.states[id].sleepers(), versions)
    }
  } by {
    prove is_split(before.directory.states[id].sleepers(), id, after.variants)
  }

  prove after.is_like(before)
}
