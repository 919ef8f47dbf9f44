// Why a street's first closure always agrees with its cells' flood times, though they're found
// apart.
part of watch

pub proof fn agrees_at_first(watch: Watch, streets: [Street], surface: Surface, variant: Variant) {
  require surface.is_untimed(), has(surface.variants, variant), watch.streets.size == streets.size
  require every seen in watch.streets {
    seen.timeline.now == 0 and seen.timeline.closures.is_empty()
  }

  claim watch.agrees(streets, surface, variant, 0)
}

pub proof fn agrees_within_a_spell(
  watch: Watch,
  streets: [Street],
  before: Surface,
  after: Surface,
  variant: Variant,
  now: Int,
) {
  require watch.agrees(streets, before, variant, now),
    after.has_times_of(before),
    has(after.variants, variant)
  claim watch.agrees(streets, after, variant, now)
}

pub proof fn agrees_after_a_spell(
  earlier: Watch,
  watch: Watch,
  streets: [Street],
  before: Surface,
  flood: Flood,
  time: i32,
) {
  require earlier.agrees(streets, before, flood.variant, time),
    watch.follows(earlier, streets, flood)
  require flood.surface.has_timed(before, flood.impassable, time),
    has(flood.surface.variants, flood.variant)
  claim watch.agrees(streets, flood.surface, flood.variant, time + spell_seconds)

  prove every at in 0..streets.size {
    watch.streets[at].agree(streets[at], flood.surface, flood.variant, time + spell_seconds)
  } by {
    street_agrees_after_a_spell(
      earlier.streets[at],
      watch.streets[at],
      streets[at],
      before,
      flood,
      time,
    )
  }
}

// A cell on the ground that has no time gets this spell's just when it blocks its street.
proof fn street_agrees_after_a_spell(
  earlier: Sightings,
  seen: Sightings,
  street: Street,
  before: Surface,
  flood: Flood,
  time: i32,
) {
  require earlier.agree(street, before, flood.variant, time),
    seen.timeline.follows(earlier.timeline, street.road.is_blocked(flood))
  require flood.surface.has_timed(before, flood.impassable, time),
    has(flood.surface.variants, flood.variant)
  claim seen.agree(street, flood.surface, flood.variant, time + spell_seconds)

  prove if first_closing(earlier.timeline.closures) is some(from) { from <= time }
  prove street.road.is_blocked(flood) == any part: RoadCell {
    street.road.has(part)
      and flood.surface.recent_peak_of(flood.variant, part.cell) - part.clearance
        >= flood.impassable
  }
}
