// Why each change to the seating keeps every variant's patches.
part of surface

proof fn finds_its_own(versions: [Holding]) {
  require are_apart(versions)
  claim every holding in versions {
    every variant in 0..max_variants {
      if has(holding.variants, variant) {
        version_among(versions, variant) is some(found) and identical(found, holding.version())
      }
    }
  }
}

spec fn has_joined(
  before: [Territory],
  after: [Territory],
  territory: Int,
  joining: [Holding],
) -> Bool {
  after.size == before.size and 0 <= territory < before.size and every at in 0..before.size {
    identical(
      after[at].holdings,
      if at == territory { before[at].holdings + joining } else { before[at].holdings },
    )
  }
}

proof fn joining_moves_nobody(
  before: [Territory],
  after: [Territory],
  territory: Int,
  joining: [Holding],
) {
  require has_joined(before, after, territory, joining)
  claim every at: Size, slot: Size {
    if holding_at(before, at, slot) is not none {
      identical(holding_at(after, at, slot), holding_at(before, at, slot))
    }
  }
}

spec fn seat_in_order(seats: Seats, versions: [Holding], territory: Int, from: Int) -> Bool {
  every at in 0..versions.size {
    PatchState.awake(seats).seats_at(versions[at].variants, territory, from + at)
  }
}

proof fn waking_keeps_seats(
  before: Surface,
  after: Surface,
  id: PatchId,
  territory: Size,
  versions: [Holding],
  seats: Seats,
) {
  spec states = before.directory.states

  require before.is_seated(),
    after.variants == before.variants,
    is_split(versions, id, before.variants)
  require id < states.size,
    states[id] is not :awake(_),
    identical(after.directory.states, states.with_item_at(id, :awake(seats)))
  require has_joined(before.territories, after.territories, territory, versions)
  require seat_in_order(seats, versions, territory, before.territories[territory].holdings.size)

  claim are_all_held(after.directory.states, after.territories, after.variants)
  claim are_all_listed(after.directory.states, after.territories, after.variants)
  claim every other in 0..states.size, variant in 0..max_variants {
    if has(before.variants, variant) {
      identical(
        after.version(other, variant),
        if other == id { version_among(versions, variant) } else { before.version(other, variant) },
      )
    }
  }

  joining_moves_nobody(before.territories, after.territories, territory, versions)
}

// Whether the same holdings are in the same seats, whatever has been done to their patches.
spec fn has_same_seats(before: [Territory], after: [Territory]) -> Bool {
  after.size == before.size and every at in 0..before.size {
    after[at].holdings.size == before[at].holdings.size
      and every slot in 0..before[at].holdings.size {
        after[at].holdings[slot].is_still(before[at].holdings[slot])
      }
  }
}

spec fn Holding.is_still(self, earlier: Holding) -> Bool {
  @id == earlier.id and @variants == earlier.variants
}

proof fn same_seats_stay_seated(before: Surface, after: Surface) {
  require before.is_seated(), has_same_seats(before.territories, after.territories)
  require after.variants == before.variants,
    identical(after.directory.states, before.directory.states)
  claim after.is_seated()
}

// A holding is the version of each of its variants, and of no other.
proof fn is_its_version(surface: Surface, seat: Seat, holding: Holding) {
  require surface.is_seated(),
    holding_at(surface.territories, seat.territory, seat.slot) is some(found)
      and identical(found, holding)
  claim holding.id < surface.directory.states.size and is_part(holding.variants, surface.variants)
  claim surface.directory.states[holding.id].seats_at(holding.variants, seat.territory, seat.slot)
  claim every variant in 0..max_variants {
    if has(holding.variants, variant) {
      surface.version(holding.id, variant) is some(found) and identical(found, holding.version())
    }
  }
}

spec fn has_parted(before: Surface, after: Surface, seat: Seat, leaving: Variants) -> Bool {
  holding = holding_at(before.territories, seat.territory, seat.slot) else return false
  (states, holdings) = (before.directory.states, before.territories[seat.territory].holdings)
  after.variants == before.variants
    and leaving != 0
    and leaving != holding.variants
    and leaving & ~holding.variants == 0
    and after.territories.size == before.territories.size
    and (every at in 0..before.territories.size {
      at == seat.territory
        or identical(after.territories[at].holdings, before.territories[at].holdings)
    })
    and identical(
      after.territories[seat.territory].holdings,
      holdings.with_item_at(seat.slot, Holding { ..holding, variants: holding.variants & ~leaving })
        + [Holding { ..holding, variants: leaving }],
    )
    and after.directory.states.size == states.size
    and (every id in 0..states.size {
      id == holding.id or identical(after.directory.states[id], states[id])
    })
    and holding.id < states.size
    and states[holding.id] is :awake(seats)
    and after.directory.states[holding.id] is :awake(new_seats)
    and every variant in 0..max_variants {
      if has(leaving, variant) {
        new_seats[variant].territory == seat.territory and new_seats[variant].slot == holdings.size
      } else {
        new_seats[variant] == seats[variant]
      }
    }
}

proof fn splits_in_two(variants: Variants, leaving: Variants) {
  claim every variant in 0..max_variants {
    has(variants & ~leaving, variant) == (has(variants, variant) and not has(leaving, variant))
      and has(variants & leaving, variant) == (has(variants, variant) and has(leaving, variant))
      and has(variants | leaving, variant) == (has(variants, variant) or has(leaving, variant))
  }

  claim if leaving != 0 and leaving != variants and leaving & ~variants == 0 {
    is_part(leaving, variants) and is_part(variants & ~leaving, variants)
  }
}

proof fn parting_keeps_seats(before: Surface, after: Surface, seat: Seat, leaving: Variants) {
  require before.is_seated(), has_parted(before, after, seat, leaving)
  claim are_all_held(after.directory.states, after.territories, after.variants)
  claim are_all_listed(after.directory.states, after.territories, after.variants)
  claim every id in 0..before.directory.states.size, variant in 0..max_variants {
    if has(before.variants, variant) {
      identical(after.version(id, variant), before.version(id, variant))
    }
  }

  spec holding = before.territories[seat.territory].holdings[seat.slot]
  is_its_version(before, seat, holding)
  splits_in_two(holding.variants, leaving)
}

proof fn keeping_keeps_depths(before: Surface, after: Surface) {
  require after.keeps(before), after.directory.tiling == before.directory.tiling
  claim after.has_depths_of(before)
}

// Whether nothing has changed but the patch and the tidal cells in one seat.
spec fn has_edited(before: Surface, after: Surface, seat: Seat) -> Bool {
  earlier = holding_at(before.territories, seat.territory, seat.slot) else return false
  later = holding_at(after.territories, seat.territory, seat.slot) else return false
  after.variants == before.variants
    and identical(after.directory.states, before.directory.states)
    and later.is_still(earlier)
    and after.territories.size == before.territories.size
    and every at in 0..before.territories.size {
      holdings = before.territories[at].holdings
      identical(
        after.territories[at].holdings,
        if at == seat.territory { holdings.with_item_at(seat.slot, later) } else { holdings },
      )
    }
}

proof fn editing_changes_one_patch(before: Surface, after: Surface, seat: Seat) {
  require before.is_seated(), has_edited(before, after, seat)

  spec holding = before.territories[seat.territory].holdings[seat.slot]
  spec edited = after.territories[seat.territory].holdings[seat.slot]
  claim after.is_seated() and holding.id < before.directory.states.size
  claim every id in 0..before.directory.states.size, variant in 0..max_variants {
    if id == holding.id and has(holding.variants, variant) {
      before.version(id, variant) is some(earlier)
        and identical(earlier, holding.version())
        and after.version(id, variant) is some(later)
        and identical(later, edited.version())
    } else if has(before.variants, variant) {
      identical(after.version(id, variant), before.version(id, variant))
    }
  }

  same_seats_stay_seated(before, after)
  is_its_version(before, seat, holding)
}

proof fn storing_changes_one_cell(
  before: Surface,
  after: Surface,
  seat: Seat,
  cell: Cell,
  depth: Depth,
) {
  require before.is_seated(), has_edited(before, after, seat), cell.x < before.ground.width
  require after.directory.tiling == before.directory.tiling,
    after.ground.width == before.ground.width

  spec holding = before.territories[seat.territory].holdings[seat.slot]
  spec edited = after.territories[seat.territory].holdings[seat.slot]

  require holding.id == before.directory.tiling.patch_of(cell)
  require every x in 0..side, y in 0..side {
    edited.patch.depth(x, y)
      == if x == cell.x % side and y == cell.y % side { depth } else { holding.patch.depth(x, y) }
  }

  claim after.is_seated()
  spec amount = depth - holding.patch.depth(cell.x % side, cell.y % side)
  claim after.has_gained(before, cell, amount, holding.variants)

  editing_changes_one_patch(before, after, seat)
  tiling.each_cell_has_its_own_spot(before.directory.tiling, before.ground.width, cell)
}

proof fn keeping_keeps_edges(before: Surface, after: Surface) {
  require after.keeps(before)
  claim every id in -1..before.directory.states.size {
    every variant: Variant, toward: Direction, at: Offset {
      if has(after.variants, variant) {
        edge_of(after.version(id, variant), toward, at)
          == edge_of(before.version(id, variant), toward, at)
      }
    }
  }
}

proof fn keeping_stays_alert(before: Surface, after: Surface) {
  require after.keeps(before), stay_awake(before.directory.states, after.directory.states)
  require after.variants == before.variants, after.directory.tiling == before.directory.tiling
  claim if before.is_alert() { after.is_alert() }

  keeping_keeps_edges(before, after)
}

spec fn is_on_edge(x: Offset, y: Offset, toward: Direction) -> Bool {
  not (0 <= x + toward.dx < side and 0 <= y + toward.dy < side)
}

spec fn Surface.is_alert_but_for(self, spot: Spot) -> Bool {
  every id in 0..@directory.states.size {
    every variant: Variant, toward: Direction, at: Offset {
      if has(@variants, variant)
          and is_idle(@directory.states, @directory.tiling.beside(id, toward)) {
        edge_of(@version(id, variant), toward, at) == 0
          or (id == spot.patch and is_on_edge(spot.x, spot.y, toward))
      }
    }
  }
}

proof fn one_cell_needs_watching(before: Surface, after: Surface, spot: Spot) {
  require before.is_alert(), identical(after.directory.states, before.directory.states)
  require after.variants == before.variants, after.directory.tiling == before.directory.tiling
  require every id in 0..before.directory.states.size {
    every variant: Variant, x: Offset, y: Offset {
      if has(before.variants, variant) and not (id == spot.patch and x == spot.x and y == spot.y) {
        depth_under(after.version(id, variant), x, y)
          == depth_under(before.version(id, variant), x, y)
      }
    }
  }

  claim after.is_alert_but_for(spot)

  prove every id in 0..before.directory.states.size {
    every variant: Variant, toward: Direction, at: Offset {
      if has(before.variants, variant)
          and not (id == spot.patch and is_on_edge(spot.x, spot.y, toward)) {
        edge_of(after.version(id, variant), toward, at)
          == edge_of(before.version(id, variant), toward, at)
      }
    }
  }
}

proof fn same_depths_stay_sound(before: Surface, after: Surface, seat: Seat) {
  require before.is_sound(),
    has_edited(before, after, seat),
    identical(after.directory, before.directory)

  spec holding = before.territories[seat.territory].holdings[seat.slot]
  spec edited = after.territories[seat.territory].holdings[seat.slot]

  require every x in 0..side, y in 0..side { edited.patch.depth(x, y) == holding.patch.depth(x, y) }

  claim after.is_sound()

  editing_changes_one_patch(before, after, seat)
  one_cell_needs_watching(before, after, Spot { patch: 0, x: 1, y: 1 })
  prove holding.patch.has_borders(before.directory.borders[seat.territory][seat.slot])
  prove edited.patch.has_borders(before.directory.borders[seat.territory][seat.slot])
}

spec fn PatchState.is_built_from(self, earlier: PatchState, id: Int, variants: Variants) -> Bool {
  if earlier is :untouched {
    self is :asleep(versions)
      and is_split(versions, id, variants)
      and versions.size == 1
      and versions[0].patch.is_blank()
      and versions[0].tidal.is_empty()
  } else {
    identical(self, earlier)
  }
}

proof fn building_keeps_seats(before: Surface, after: Surface) {
  spec states = after.directory.states

  require before.is_seated(),
    after.variants == before.variants,
    identical(after.territories, before.territories)
  require states.size == before.directory.states.size
  require every id in 0..states.size {
    states[id].is_built_from(before.directory.states[id], id, before.variants)
  }

  claim after.is_seated()
  claim after.keeps(before)
}
