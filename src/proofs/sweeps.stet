// Why the threads' passes over their territories come to the same for each variant's patch.
part of surface

spec fn leader_of(variants: Variants) -> Variant {
  claim variants == 0 or has(variants, result)

  if variants == 0 { 0 } else { first(variants) }
}

spec fn Holding.has_done(self, earlier: Holding, job: Job, directory: Directory) -> Bool {
  @is_still(earlier)
    and job.turns(earlier.version(), @version(), directory.halo_of(@id, leader_of(@variants)))
}

spec fn Directory.will_wake(self, id: Int, borders: Borders, to_wake: [PatchId]) -> Bool {
  every toward: Direction { @will_wake_toward(id, toward, borders, to_wake) }
}

spec fn Directory.will_wake_toward(
  self,
  id: Int,
  toward: Direction,
  borders: Borders,
  to_wake: [PatchId],
) -> Bool {
  if 0 <= id < @neighbors.size
      and @neighbors[id][Int(toward)] is some(neighbor)
      and is_idle(@states, neighbor) {
    borders[Int(toward)] == dry_edge or to_wake.has(neighbor)
  } else {
    true
  }
}

spec fn Territory.has_done(
  self,
  earlier: Territory,
  job: Job,
  directory: Directory,
  posted: [Borders],
) -> Bool {
  opaque

  @holdings.size == earlier.holdings.size
    and are_posted(posted, @holdings)
    and (every slot in 0..@holdings.size {
      @holdings[slot].has_done(earlier.holdings[slot], job, directory)
    })
    and every slot in 0..@holdings.size {
      directory.will_wake(@holdings[slot].id, posted[slot], @report.to_wake)
    }
}

spec fn is_listed(wanted: [(PatchId, Size)], id: Int) -> Bool {
  any entry in wanted { entry.0 == id }
}

// Whether the variants that share a patch would give it the same halo.
spec fn Directory.agrees(self, holding: Holding) -> Bool {
  every a in 0..max_variants, b in 0..max_variants {
    if has(holding.variants, a) and has(holding.variants, b) {
      @halo_of(holding.id, a) == @halo_of(holding.id, b)
    }
  }
}

spec fn Directory.all_agree(self, holdings: [Holding]) -> Bool {
  every holding in holdings { @agrees(holding) }
}

spec fn Surface.is_agreed(self) -> Bool {
  every territory in @territories { @directory.all_agree(territory.holdings) }
}

spec fn Surface.has_halos_of(self, earlier: Surface) -> Bool {
  every id in 0..@directory.states.size, variant in 0..max_variants {
    if has(@variants, variant) {
      @directory.halo_of(id, variant) == earlier.directory.halo_of(id, variant)
    }
  }
}

spec fn Surface.has_only_changed(self, earlier: Surface, territory: Int) -> Bool {
  stay_awake(@directory.states, earlier.directory.states)
    and @territories.size == earlier.territories.size
    and every at in 0..@territories.size {
      at == territory or identical(@territories[at].holdings, earlier.territories[at].holdings)
    }
}

proof fn posted_is_true(
  surface: Surface,
  id: Int,
  variant: Variant,
  toward: Direction,
  at: Offset,
) {
  require surface.is_seated(), surface.is_in_order(), has(surface.variants, variant)
  claim surface.directory.posted(id, variant)[Int(toward)][at]
    == edge_of(surface.version(id, variant), toward, at)

  prove if surface.version(id, variant) is some(version) {
    version.patch.has_borders(surface.directory.posted(id, variant))
  } else {
    surface.directory.posted(id, variant) == dry_borders
  }
}

proof fn halo_is_true(surface: Surface, id: Int, variant: Variant) {
  require surface.is_sound(),
    has(surface.variants, variant),
    0 <= id < surface.directory.states.size

  spec directory = surface.directory
  claim surface.has_halo(id, variant, directory.halo_of(id, variant))

  prove every toward: Direction, at: Offset {
    directory.halo_of(id, variant)[Int(toward)][at] == edge_of(
      surface.version(directory.tiling.beside(id, toward), variant),
      opposite(toward),
      at,
    )
  } by {
    posted_is_true(surface, directory.tiling.beside(id, toward), variant, opposite(toward), at)
  }
}

proof fn same_borders(a: Borders, b: Borders) {
  require every toward: Direction, at: Offset { a[Int(toward)][at] == b[Int(toward)][at] }
  claim a == b
}

proof fn keeping_keeps_halos(before: Surface, after: Surface) {
  require before.is_sound(), after.is_sound(), after.keeps(before)
  require after.variants == before.variants, after.directory.tiling == before.directory.tiling
  claim after.has_halos_of(before)

  prove every id in 0..after.directory.states.size, variant in 0..max_variants {
    if has(after.variants, variant) {
      after.directory.halo_of(id, variant) == before.directory.halo_of(id, variant)
    }
  } by {
    halo_is_true(before, id, variant)
    halo_is_true(after, id, variant)
    keeping_keeps_edges(before, after)
    same_borders(after.directory.halo_of(id, variant), before.directory.halo_of(id, variant))
  }
}

spec fn Surface.is_alert_once_woken(self, wanted: [(PatchId, Size)]) -> Bool {
  every id in 0..@directory.states.size {
    every variant: Variant, toward: Direction, at: Offset {
      neighbor = @directory.tiling.beside(id, toward)
      if has(@variants, variant) and is_idle(@directory.states, neighbor) {
        edge_of(@version(id, variant), toward, at) == 0 or is_listed(wanted, neighbor)
      }
    }
  }
}

spec fn has_swept(before: Surface, after: Surface, job: Job) -> Bool {
  before.is_seated()
    and sleepers_rest(before.directory.states)
    and after.variants == before.variants
    and identical(after.directory.states, before.directory.states)
    and after.directory.tiling == before.directory.tiling
    and after.territories.size == before.territories.size
    and after.directory.borders.size == after.territories.size
    and every at in 0..after.territories.size {
      after.territories[at].has_done(
        before.territories[at],
        job,
        before.directory,
        after.directory.borders[at],
      )
    }
}

proof fn sweeping_does_its_job(
  before: Surface,
  after: Surface,
  job: Job,
  wanted: [(PatchId, Size)],
) {
  require has_swept(before, after, job)
  require every territory in after.territories {
    every id in territory.report.to_wake { is_listed(wanted, id) }
  }

  claim after.is_seated() and after.is_in_order()
  claim after.is_alert_once_woken(wanted)
  claim if job is not :step(_, _, _) or before.is_agreed() { after.has_done(before, job) }

  same_seats_stay_seated(before, after)
  prove every id in 0..before.directory.states.size, variant in 0..max_variants {
    if has(before.variants, variant) and (job is not :step(_, _, _) or before.is_agreed()) {
      after.has_done_to(before, job, id, variant)
    }
  } by {
    sweeping_reaches(before, after, job, id, variant)
  }

  prove every id: PatchId, variant: Variant, toward: Direction, at: Offset {
    if id < after.directory.states.size
        and has(after.variants, variant)
        and is_idle(after.directory.states, after.directory.tiling.beside(id, toward)) {
      edge_of(after.version(id, variant), toward, at) == 0
        or is_listed(wanted, after.directory.tiling.beside(id, toward))
    }
  } by {
    posted_is_true(after, id, variant, toward, at)
    wet_border_is_reported(before, after, job, wanted, id, variant, toward)
  }
}

proof fn sweeping_reaches(before: Surface, after: Surface, job: Job, id: Int, variant: Variant) {
  require has_swept(before, after, job),
    0 <= id < before.directory.states.size,
    has(before.variants, variant)
  require job is not :step(_, _, _) or before.is_agreed()
  claim after.has_done_to(before, job, id, variant)

  if before.directory.states[id] is :awake(seats) {
    spec at = seats[variant].territory
    spec slot = seats[variant].slot
    prove holding_at(before.territories, at, slot) is some(holding)
      and holding.id == id
      and has(holding.variants, variant)
  }
}

proof fn wet_border_is_reported(
  before: Surface,
  after: Surface,
  job: Job,
  wanted: [(PatchId, Size)],
  id: Int,
  variant: Variant,
  toward: Direction,
) {
  spec neighbor = after.directory.tiling.beside(id, toward)

  require has_swept(before, after, job),
    0 <= id < before.directory.states.size,
    has(before.variants, variant)
  require every territory in after.territories {
    every other in territory.report.to_wake { is_listed(wanted, other) }
  }

  require is_idle(after.directory.states, neighbor)

  claim after.directory.posted(id, variant)[Int(toward)] == dry_edge or is_listed(wanted, neighbor)

  if before.directory.states[id] is :awake(seats) {
    spec at = seats[variant].territory
    spec slot = seats[variant].slot
    prove holding_at(before.territories, at, slot) is some(holding) and holding.id == id
    prove before.directory.will_wake_toward(
      id,
      toward,
      after.directory.borders[at][slot],
      after.territories[at].report.to_wake,
    )
  }
}

proof fn waking_makes_alert(before: Surface, after: Surface, wanted: [(PatchId, Size)]) {
  require before.is_alert_once_woken(wanted), after.is_rearranged(before)
  require after.variants == before.variants, after.directory.tiling == before.directory.tiling
  require every id in 0..after.directory.states.size {
    after.directory.states[id] is :awake(_) or not is_listed(wanted, id)
  }

  claim after.is_alert()

  keeping_keeps_edges(before, after)
}

proof fn job_stays_done(before: Surface, swept: Surface, after: Surface, job: Job) {
  require swept.has_done(before, job), after.keeps(swept), after.variants == before.variants
  require swept.directory.states.size == before.directory.states.size
  claim after.has_done(before, job)
}

proof fn idle_patch_rests(surface: Surface, id: Int, variant: Variant) {
  require surface.is_sound(), is_idle(surface.directory.states, id), has(surface.variants, variant)
  claim is_at_rest(surface.version(id, variant))
  claim surface.directory.halo_of(id, variant) == dry_borders

  halo_is_true(surface, id, variant)
  prove every toward: Direction, at: Offset {
    edge_of(
      surface.version(surface.directory.tiling.beside(id, toward), variant),
      opposite(toward),
      at,
    ) == 0
  } by {
    tiling.neighbors_are_mutual(surface.directory.tiling, surface.directory.states.size, id, toward)
  }
}

proof fn sweeping_is_a_step(
  before: Surface,
  parted: Surface,
  after: Surface,
  step: Step,
  is_deep: Bool,
  tides: [Height],
) {
  require before.is_sound(),
    parted.is_rearranged(before),
    after.has_done(parted, :step(step, is_deep, tides))
  require parted.variants == before.variants, after.variants == before.variants
  require parted.directory.tiling == before.directory.tiling,
    after.directory.states.size == before.directory.states.size
  require stay_awake(parted.directory.states, before.directory.states)
  claim after.is_after_step(before, step)

  keeping_keeps_halos(before, parted)
  prove every id in 0..before.directory.states.size, variant in 0..max_variants {
    if has(before.variants, variant) {
      before.has_halo(id, variant, before.directory.halo_of(id, variant))
        and has_stepped(
          before.version(id, variant),
          after.version(id, variant),
          before.directory.halo_of(id, variant),
          step,
        )
    }
  } by {
    halo_is_true(before, id, variant)
    prove after.has_done_to(parted, :step(step, is_deep, tides), id, variant)
    if is_idle(before.directory.states, id) { idle_patch_rests(before, id, variant) }
  }
}

proof fn sweeping_ends_a_spell(
  before: Surface,
  woken: Surface,
  after: Surface,
  weather: Weather,
  flood_depth: Depth,
  time: i32,
) {
  spec job = Job.end_spell(weather, flood_depth, time)

  require before.is_sound(), woken.keeps(before), after.has_done(woken, job)
  require woken.variants == before.variants, after.variants == before.variants
  require after.directory.states.size == before.directory.states.size
  require every id in 0..before.directory.states.size {
    if is_idle(woken.directory.states, id) {
      is_idle(before.directory.states, id) and weather.rain <= weather.drain
    }
  }

  claim after.is_after_spell(before, weather, flood_depth, time)

  prove every id in 0..before.directory.states.size, variant in 0..max_variants {
    if has(before.variants, variant) {
      has_weathered(
        before.version(id, variant),
        after.version(id, variant),
        weather,
        flood_depth,
        time,
      )
    }
  } by {
    prove after.has_done_to(woken, job, id, variant)
    prove is_kept(before.version(id, variant), woken.version(id, variant))
    if is_idle(woken.directory.states, id) {
      idle_patch_rests(before, id, variant)
      if after.version(id, variant) is some(later) { patch.rest_changes_nothing(later.patch) }
    }
  }
}
