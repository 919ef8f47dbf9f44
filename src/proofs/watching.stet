// Why a street's first closure always agrees with its cells' flood times, though they're found
// apart.
part of watch

proof fn agrees_within_a_spell(
  watch: Watch,
  streets: [Street],
  before: Surface,
  after: Surface,
  variant: Variant,
  now: Int,
) {
  require watch.agrees(streets, before, variant, now),
    after.has_times_of(before),
    has(after.variants, variant)
  claim watch.agrees(streets, after, variant, now)
}

proof fn agrees_after_a_spell(
  earlier: Watch,
  watch: Watch,
  streets: [Street],
  before: Surface,
  flood: Flood,
  time: i32,
) {
  require earlier.agrees(streets, before, flood.variant, time),
    watch.follows(earlier, streets, flood)
  require flood.surface.has_timed(before, flood.flood_depth, time),
    has(flood.surface.variants, flood.variant)
  claim watch.agrees(streets, flood.surface, flood.variant, time + spell_seconds)

  prove every at in 0..streets.size {
    watch.streets[at].agree(streets[at], flood.surface, flood.variant, time + spell_seconds)
  } by {
    street_agrees_after_a_spell(
      earlier.streets[at],
      watch.streets[at],
      streets[at],
      before,
      flood,
      time,
    )
  }
}

// A cell on the ground that has no time gets this spell's just when it blocks its street.
proof fn street_agrees_after_a_spell(
  earlier: Sightings,
  seen: Sightings,
  street: Street,
  before: Surface,
  flood: Flood,
  time: i32,
) {
  require earlier.agree(street, before, flood.variant, time),
    seen.timeline.follows(earlier.timeline, street.road.is_blocked(flood))
  require flood.surface.has_timed(before, flood.flood_depth, time),
    has(flood.surface.variants, flood.variant)
  claim seen.agree(street, flood.surface, flood.variant, time + spell_seconds)

  prove if first_closing(earlier.timeline.closures) is some(from) { from <= time }
  prove street.road.is_blocked(flood) == any part: RoadCell {
    street.road.has(part)
      and flood.surface.recent_peak_of(flood.variant, part.cell) - part.clearance
        >= flood.flood_depth
  }
}

// The same, for each plan that shares a surface.
pub proof fn all_agree_within_a_spell(
  watches: [Watch],
  streets: [Street],
  before: Surface,
  after: Surface,
  flood_depth: Depth,
  now: Int,
) {
  require all_agree(watches, streets, before, flood_depth, now), after.has_times_of(before)
  require every variant: Variant {
    if has(after.variants, variant) { has(before.variants, variant) }
  }

  claim all_agree(watches, streets, after, flood_depth, now)

  prove every variant in 0..min(watches.size, max_variants) {
    if has(after.variants, variant) { watches[variant].agrees(streets, after, variant, now) }
  } by {
    agrees_within_a_spell(watches[variant], streets, before, after, variant, now)
  }
}

pub proof fn all_agree_after_a_spell(
  earlier: [Watch],
  watches: [Watch],
  streets: [Street],
  before: Surface,
  after: Surface,
  flood_depth: Depth,
  time: i32,
) {
  require all_agree(earlier, streets, before, flood_depth, time), flood_depth > 0
  require after.has_timed(before, flood_depth, time), after.variants == before.variants
  require all_follow(watches, earlier, streets, after, flood_depth)
  claim all_agree(watches, streets, after, flood_depth, time + spell_seconds)

  prove every variant in 0..min(watches.size, max_variants) {
    if has(after.variants, variant) {
      watches[variant].agrees(streets, after, variant, time + spell_seconds)
    }
  } by {
    agrees_after_a_spell(
      earlier[variant],
      watches[variant],
      streets,
      before,
      Flood { surface: after, variant, flood_depth },
      time,
    )
  }
}

pub proof fn all_agree_at_first(
  watches: [Watch],
  streets: [Street],
  surface: Surface,
  flood_depth: Depth,
) {
  require surface.is_untimed(), flood_depth > 0, every watch in watches { watch.is_new(streets) }
  claim all_agree(watches, streets, surface, flood_depth, 0)
}
