// What a surface holds, wherever its patches are, and the rules that keep it so. None of this runs.
part of surface

// One variant's patch, without its territory or the variants that share it.
pub spec data Version { patch: Patch, tidal: List<TidalCell> }

spec fn Holding.version(self) -> Version { Version { patch: @patch, tidal: @tidal } }

spec fn holding_at(territories: [Territory], territory: Int, slot: Int) -> Holding? {
  if 0 <= territory < territories.size and 0 <= slot < territories[territory].holdings.size {
    territories[territory].holdings[slot]
  } else {
    none
  }
}

spec fn version_among(versions: [Holding], variant: Variant) -> Version? {
  opaque

  if versions.find_where(holding => has(holding.variants, variant)) is some(at) {
    versions[at].version()
  } else {
    none
  }
}

spec fn version_in(
  states: [PatchState],
  territories: [Territory],
  id: Int,
  variant: Variant,
) -> Version? {
  opaque

  claim 0 <= id < states.size or result is none

  if not (0 <= id < states.size) { return none }
  match states[id] {
    :untouched => none
    :asleep(versions) => version_among(versions, variant)
    :awake(seats) => if holding_at(territories, seats[variant].territory, seats[variant].slot)
        is some(holding) {
      holding.version()
    } else {
      none
    }
  }
}

// This is none if the patch hasn't been built.
pub spec fn Surface.version(self, id: Int, variant: Variant) -> Version? {
  version_in(@directory.states, @territories, id, variant)
}

// Whether each variant has just one version of each patch that's built, and the directory finds it.
pub spec fn Surface.is_seated(self) -> Bool {
  are_all_held(@directory.states, @territories, @variants)
    and are_all_listed(@directory.states, @territories, @variants)
}

pub spec fn Surface.depth_of(self, variant: Variant, cell: Cell) -> Int {
  depth_under(@version(@directory.tiling.patch_of(cell), variant), cell.x % side, cell.y % side)
}

spec fn depth_under(version: Version?, x: Offset, y: Offset) -> Int {
  opaque

  if version is some(built) { built.patch.depth(x, y) } else { 0 }
}

pub spec fn Surface.recent_peak_of(self, variant: Variant, cell: Cell) -> Int {
  built = @version(@directory.tiling.patch_of(cell), variant) else return 0
  built.patch.recent_peak_at(cell.x % side, cell.y % side)
}

pub spec fn Surface.gain_since(self, earlier: Surface, variant: Variant, cell: Cell) -> Int {
  @depth_of(variant, cell) - earlier.depth_of(variant, cell)
}

// Whether one cell has gained this amount in some variants, and no other depth has changed.
pub spec fn Surface.has_gained(
  self,
  earlier: Surface,
  cell: Cell,
  amount: Int,
  variants: Variants,
) -> Bool {
  every variant: Variant, other: Cell {
    if has(@variants, variant) and other.x < @ground.width {
      @gain_since(earlier, variant, other)
        == if other == cell and has(variants, variant) { amount } else { 0 }
    }
  }
}

pub spec fn Surface.has_depths_of(self, earlier: Surface) -> Bool {
  every variant: Variant, cell: Cell {
    if has(@variants, variant) { @depth_of(variant, cell) == earlier.depth_of(variant, cell) }
  }
}

spec fn timing_under(version: Version?) -> Timing {
  opaque

  if version is some(built) { built.patch.timing() } else { Timing.blank() }
}

spec fn Surface.timing_of(self, variant: Variant, cell: Cell) -> Timing {
  timing_under(@version(@directory.tiling.patch_of(cell), variant))
}

pub spec fn Surface.flood_time_of(self, variant: Variant, cell: Cell) -> i32? {
  @timing_of(variant, cell).at(cell.x % side, cell.y % side)
}

pub spec fn Surface.has_times_of(self, earlier: Surface) -> Bool {
  every variant: Variant, cell: Cell {
    if has(@variants, variant) {
      identical(@timing_of(variant, cell), earlier.timing_of(variant, cell))
    }
  }
}

pub spec fn Surface.is_untimed(self) -> Bool {
  every variant: Variant, cell: Cell {
    if has(@variants, variant) { identical(@timing_of(variant, cell), Timing.blank()) }
  }
}

// Whether no patch's flood times go by a greater depth than this.
pub spec fn Surface.goes_by(self, flood_depth: Depth) -> Bool {
  every variant: Variant, cell: Cell {
    if has(@variants, variant) { @timing_of(variant, cell).flood_depth <= flood_depth }
  }
}

spec fn are_all_held(states: [PatchState], territories: [Territory], variants: Variants) -> Bool {
  opaque

  (every id in 0..states.size {
    if states[id] is :asleep(versions) { is_split(versions, id, variants) }
  })
    and every id in 0..states.size, variant in 0..max_variants {
      if states[id] is :awake(seats) and has(variants, variant) {
        holding_at(territories, seats[variant].territory, seats[variant].slot) is some(holding)
          and holding.id == id
          and has(holding.variants, variant)
      }
    }
}

spec fn are_all_listed(states: [PatchState], territories: [Territory], variants: Variants) -> Bool {
  opaque

  every territory in 0..territories.size {
    every slot in 0..territories[territory].holdings.size {
      holding = territories[territory].holdings[slot]
      holding.id < states.size
        and is_part(holding.variants, variants)
        and states[holding.id].seats_at(holding.variants, territory, slot)
    }
  }
}

spec fn PatchState.seats_at(self, variants: Variants, territory: Int, slot: Int) -> Bool {
  self is :awake(seats) and every variant in 0..max_variants {
    if has(variants, variant) {
      seats[variant].territory == territory and seats[variant].slot == slot
    }
  }
}

spec fn is_part(some_of: Variants, variants: Variants) -> Bool {
  some_of != 0 and every variant in 0..max_variants {
    if has(some_of, variant) { has(variants, variant) }
  }
}

// Whether each of the variants has one of these versions.
spec fn is_split(versions: [Holding], id: Int, variants: Variants) -> Bool {
  opaque

  (every holding in versions { holding.id == id and is_part(holding.variants, variants) })
    and are_apart(versions)
    and every variant in 0..max_variants {
      if has(variants, variant) {
        any holding in versions { has(holding.variants, variant) }
      }
    }
}

spec fn are_apart(versions: [Holding]) -> Bool {
  every a in 0..versions.size, b in 0..versions.size, variant in 0..max_variants {
    if has(versions[a].variants, variant) and has(versions[b].variants, variant) { a == b }
  }
}

// Whether a version is just as it was, or has only been built.
pub spec fn is_kept(before: Version?, after: Version?) -> Bool {
  identical(after, before)
    or (before is none
      and after is some(built)
      and built.patch.is_blank()
      and built.tidal.is_empty())
}

pub spec fn Surface.keeps(self, earlier: Surface) -> Bool {
  @directory.states.size == earlier.directory.states.size
    and every id in 0..@directory.states.size, variant in 0..max_variants {
      if has(@variants, variant) { is_kept(earlier.version(id, variant), @version(id, variant)) }
    }
}

// Whether it keeps the patches of every variant but this one.
pub spec fn Surface.spares(self, earlier: Surface, changed: Variant) -> Bool {
  @directory.states.size == earlier.directory.states.size
    and every id in 0..@directory.states.size, variant in 0..max_variants {
      if has(@variants, variant) and variant != changed {
        is_kept(earlier.version(id, variant), @version(id, variant))
      }
    }
}

spec fn Surface.is_seat_of(self, seat: Seat, id: Int, variants: Variants) -> Bool {
  holding_at(@territories, seat.territory, seat.slot) is some(holding)
    and holding.id == id
    and holding.variants == variants
}

// What every method of a Surface keeps true.
pub spec fn Surface.is_sound(self) -> Bool { @is_seated() and @is_in_order() and @is_alert() }

spec fn Surface.is_in_order(self) -> Bool {
  are_all_posted(@directory.borders, @territories) and sleepers_rest(@directory.states)
}

spec fn are_all_posted(borders: [List<Borders>], territories: [Territory]) -> Bool {
  opaque

  borders.size == territories.size
    and every at in 0..borders.size { are_posted(borders[at], territories[at].holdings) }
}

spec fn are_posted(borders: [Borders], holdings: [Holding]) -> Bool {
  borders.size == holdings.size
    and every slot in 0..holdings.size { holdings[slot].patch.has_borders(borders[slot]) }
}

spec fn sleepers_rest(states: [PatchState]) -> Bool {
  opaque

  every state in states { state.rests_if_asleep() }
}

spec fn PatchState.rests_if_asleep(self) -> Bool {
  if self is :asleep(versions) {
    every holding in versions { holding.is_resting() }
  } else {
    true
  }
}

spec fn Holding.is_resting(self) -> Bool {
  @tidal.is_empty() and @patch.is_at_rest() and @patch.has_borders(dry_borders)
}

// Whether a patch is there, and isn't being stepped.
spec fn is_idle(states: [PatchState], id: Int) -> Bool {
  0 <= id < states.size and states[id] is not :awake(_)
}

spec fn edge_of(version: Version?, toward: Direction, at: Offset) -> Int {
  opaque

  depth_under(version, edge_x(toward, at), edge_y(toward, at))
}

// Whether every patch that has water in its halo is awake.
spec fn Surface.is_alert(self) -> Bool {
  are_alert(@directory.states, @territories, @directory.tiling, @variants)
}

spec fn are_alert(
  states: [PatchState],
  territories: [Territory],
  tiling: Tiling,
  variants: Variants,
) -> Bool {
  opaque

  every id in 0..states.size {
    every variant: Variant, toward: Direction, at: Offset {
      if has(variants, variant) and is_idle(states, tiling.beside(id, toward)) {
        edge_of(version_in(states, territories, id, variant), toward, at) == 0
      }
    }
  }
}

// Whether patches have only been built, woken or copied.
spec fn Surface.is_rearranged(self, earlier: Surface) -> Bool {
  @is_seated()
    and @keeps(earlier)
    and stay_awake(earlier.directory.states, @directory.states)
    and (@is_in_order() or not earlier.is_in_order())
    and (@is_alert() or not earlier.is_alert())
}

spec fn stay_awake(before: [PatchState], after: [PatchState]) -> Bool {
  after.size == before.size and every id in 0..before.size {
    if before[id] is :awake(_) { after[id] is :awake(_) }
  }
}

// What a patch's neighbors read of it.
spec fn Directory.posted(self, id: Int, variant: Variant) -> Borders {
  opaque

  if 0 <= id < @states.size
      and @states[id] is :awake(seats)
      and seats[variant].territory < @borders.size {
    @borders[seats[variant].territory].get(seats[variant].slot) else dry_borders
  } else {
    dry_borders
  }
}

spec fn Directory.edge_toward(self, id: Int, variant: Variant, toward: Direction) -> Edge {
  neighbor: Int = if 0 <= id < @neighbors.size { @neighbors[id][Int(toward)] else -1 } else { -1 }
  @posted(neighbor, variant)[Int(opposite(toward))]
}

spec fn Directory.halo_of(self, id: Int, variant: Variant) -> Borders {
  opaque

  [
    @edge_toward(id, variant, :north),
    @edge_toward(id, variant, :south),
    @edge_toward(id, variant, :west),
    @edge_toward(id, variant, :east),
  ]
}

// Versions are merged if they're `==`, so a current of 0 may change its sign.
spec fn is_alike(before: Version?, after: Version?) -> Bool {
  is_kept(before, after) or (before is some(was) and after is some(now) and now.is_like(was))
}

spec fn Version.is_like(self, other: Version) -> Bool {
  opaque

  identical(self, other) or (@patch == other.patch and @tidal == other.tidal)
}

pub spec fn Surface.is_like(self, earlier: Surface) -> Bool {
  every id in 0..@directory.states.size, variant in 0..max_variants {
    if has(@variants, variant) {
      is_alike(earlier.version(id, variant), @version(id, variant))
    }
  }
}

// Whether each variant has the patches that the only one had.
pub spec fn Surface.is_branched(self, earlier: Surface) -> Bool {
  every id in 0..@directory.states.size, variant in 0..max_variants {
    if has(@variants, variant) { is_kept(earlier.version(id, 0), @version(id, variant)) }
  }
}

// Whether its variants have the depths, peaks, flood times and gates that they have in a surface.
pub spec fn ParkedSurface.is_of(self, surface: Surface) -> Bool {
  every id in 0..@patches.size, variant in 0..max_variants {
    if has(@empty.variants, variant) {
      hold_version(@patches[id], variant, surface.version(id, variant))
    }
  }
}

spec fn hold_version(packed: [PackedHolding], variant: Variant, version: Version?) -> Bool {
  opaque

  if packed.is_empty() { return is_kept(none, version) }
  version is some(built)
    and any holding in packed { has(holding.variants, variant) and holding.is_of(built) }
}

spec fn PackedHolding.is_of(self, version: Version) -> Bool {
  @patch.is_of(version.patch) and @tidal == version.tidal
}

pub spec fn ParkedSurface.has_times_of(self, surface: Surface) -> Bool {
  every variant: Variant, cell: Cell {
    if has(@empty.variants, variant) {
      identical(@timing_of(variant, cell), surface.timing_of(variant, cell))
    }
  }
}

spec fn ParkedSurface.timing_of(self, variant: Variant, cell: Cell) -> Timing {
  packed = @patches.get(@empty.directory.tiling.patch_of(cell)) else return Timing.blank()
  timing_among(packed, variant)
}

spec fn timing_among(packed: [PackedHolding], variant: Variant) -> Timing {
  opaque

  at = packed.find_where(holding => has(holding.variants, variant)) else return Timing.blank()
  packed[at].patch.timing()
}
