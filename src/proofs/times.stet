// Why nothing but the end of a spell gives a cell a flood time, or alters one.
part of surface

proof fn keeping_keeps_times(before: Surface, after: Surface) {
  require after.keeps(before), after.directory.tiling == before.directory.tiling
  claim after.has_times_of(before)
}

proof fn likeness_keeps_times(before: Surface, after: Surface) {
  require after.is_like(before), after.directory.tiling == before.directory.tiling
  require after.directory.states.size == before.directory.states.size
  claim after.has_times_of(before)
}

proof fn editing_keeps_times(before: Surface, after: Surface, seat: Seat) {
  require before.is_seated(), has_edited(before, after, seat)
  require after.directory.tiling == before.directory.tiling
  require identical(
    after.territories[seat.territory].holdings[seat.slot].patch.timing(),
    before.territories[seat.territory].holdings[seat.slot].patch.timing(),
  )

  claim after.has_times_of(before)

  editing_changes_one_patch(before, after, seat)
}

proof fn sweeping_keeps_times(before: Surface, after: Surface, job: Job) {
  require after.has_done(before, job), job is not :end_spell(_, _, _)
  require after.variants == before.variants, after.directory.tiling == before.directory.tiling
  require after.directory.states.size == before.directory.states.size
  claim after.has_times_of(before)
}

proof fn branching_keeps_times(before: Surface, after: Surface) {
  require after.is_branched(before), after.directory.tiling == before.directory.tiling
  require after.directory.states.size == before.directory.states.size, before.variants == only(0)
  claim if before.is_untimed() { after.is_untimed() }
}

proof fn packing_keeps_times(parked: ParkedSurface, surface: Surface) {
  require parked.is_sound(), parked.is_of(surface)
  require parked.empty.directory.tiling == surface.directory.tiling
  require parked.patches.size == surface.directory.states.size
  claim parked.has_times_of(surface)

  prove every id in 0..parked.patches.size, variant in 0..max_variants {
    if has(parked.variants(), variant) {
      identical(
        timing_among(parked.patches[id], variant),
        timing_under(surface.version(id, variant)),
      )
    }
  } by {
    finds_its_timing(parked.patches[id], parked.variants(), variant, surface.version(id, variant))
  }
}

proof fn finds_its_timing(
  packed: [PackedHolding],
  variants: Variants,
  variant: Variant,
  version: Version?,
) {
  require packed.is_empty() or is_packed_split(packed, variants)
  require hold_version(packed, variant, version)
  claim identical(timing_among(packed, variant), timing_under(version))
}

proof fn weather_times_recent_peaks(
  before: Surface,
  after: Surface,
  weather: Weather,
  flood_depth: Depth,
  time: i32,
) {
  require after.is_after_spell(before, weather, flood_depth, time), flood_depth > 0, time >= 0
  require after.variants == before.variants, after.directory.tiling == before.directory.tiling
  require after.directory.states.size == before.directory.states.size
  require before.goes_by(flood_depth)
  claim after.has_timed(before, flood_depth, time)

  prove every variant: Variant, cell: Cell {
    if has(after.variants, variant) {
      after.has_timed_cell(before, variant, cell, flood_depth, time)
    }
  } by {
    spec id = before.directory.tiling.patch_of(cell)
    if 0 <= id < before.directory.states.size {
      weather_times_a_patch(
        before.version(id, variant),
        after.version(id, variant),
        weather,
        flood_depth,
        time,
      )
    }
  }
}

proof fn weather_times_a_patch(
  before: Version?,
  after: Version?,
  weather: Weather,
  flood_depth: Depth,
  time: i32,
) {
  require has_weathered(before, after, weather, flood_depth, time), time >= 0
  require timing_under(before).flood_depth <= flood_depth
  claim if after is some(later) {
    later.patch.has_timed(timing_under(before), flood_depth, time)
  } else {
    before is none
  }

  if after is some(later) {
    patch.times_go_by_recent_peaks(later.patch, weather, flood_depth, time)
  }
}
