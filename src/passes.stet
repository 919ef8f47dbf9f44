// What a pass over the patches has to do, whoever owns or shares them. None of this runs.
part of surface

// Whether these are the depths that a patch's neighbors really have along its sides.
spec fn Surface.has_halo(self, id: Int, variant: Variant, halo: Borders) -> Bool {
  opaque

  every toward: Direction, at: Offset {
    halo[Int(toward)][at]
      == edge_of(@version(@directory.tiling.beside(id, toward), variant), opposite(toward), at)
  }
}

// Each variant's patch has taken the step with its true halo, or else had nothing to do.
pub spec fn Surface.is_after_step(self, earlier: Surface, step: Step) -> Bool {
  every id in 0..@directory.states.size, variant in 0..max_variants {
    if has(@variants, variant) {
      halo = earlier.directory.halo_of(id, variant)
      earlier.has_halo(id, variant, halo)
        and has_stepped(earlier.version(id, variant), @version(id, variant), halo, step)
    }
  }
}

spec fn has_stepped(before: Version?, after: Version?, halo: Borders, step: Step) -> Bool {
  opaque

  (before is some(earlier) and after is some(later) and later.is_after_step(earlier, halo, step))
    or (is_kept(before, after) and halo == dry_borders and is_at_rest(before))
}

spec fn is_at_rest(version: Version?) -> Bool {
  if version is some(built) { built.patch.is_at_rest() and built.tidal.is_empty() } else { true }
}

spec fn Version.is_after_step(self, before: Version, halo: Borders, step: Step) -> Bool {
  opaque

  any stepped: Patch {
    stepped.is_after_step(before.patch, halo, step)
      and @is_after_tides(Version { patch: stepped, tidal: before.tidal })
  }
}

// Tides change only their own cells.
spec fn Version.is_after_tides(self, before: Version) -> Bool {
  opaque

  @tidal == before.tidal
    and if @tidal.is_empty() {
      identical(@patch, before.patch)
    } else {
      every x: Offset, y: Offset {
        @patch.depth(x, y) == before.patch.depth(x, y) or is_tidal(@tidal, x, y)
      }
    }
}

spec fn is_tidal(tidal: [TidalCell], x: Offset, y: Offset) -> Bool {
  any cell in tidal { cell.x == x and cell.y == y }
}

// Each variant's patch has had the weather, or else it's dry and its drains keep up. Either way,
// each of its flooded cells has a time.
pub spec fn Surface.is_after_spell(
  self,
  earlier: Surface,
  weather: Weather,
  flood_depth: Depth,
  time: i32,
) -> Bool {
  every id in 0..@directory.states.size, variant in 0..max_variants {
    if has(@variants, variant) {
      has_weathered(earlier.version(id, variant), @version(id, variant), weather, flood_depth, time)
    }
  }
}

spec fn has_weathered(
  before: Version?,
  after: Version?,
  weather: Weather,
  flood_depth: Depth,
  time: i32,
) -> Bool {
  opaque

  is_spared = is_kept(before, after) and is_at_rest(before) and weather.rain <= weather.drain
  later = after else return is_spared
  later.patch.is_timed(flood_depth)
    and (is_spared or any built: Patch {
      is_patch_of(built, before) and later.patch.is_after_spell(built, weather, flood_depth, time)
    })
}

// Whether `time` has gone to just those cells that had none, and whose recent peak is this deep.
pub spec fn Surface.has_timed(self, earlier: Surface, flood_depth: Depth, time: i32) -> Bool {
  every variant: Variant, cell: Cell {
    if has(@variants, variant) { @has_timed_cell(earlier, variant, cell, flood_depth, time) }
  }
}

spec fn Surface.has_timed_cell(
  self,
  earlier: Surface,
  variant: Variant,
  cell: Cell,
  flood_depth: Depth,
  time: i32,
) -> Bool {
  had = earlier.flood_time_of(variant, cell)
  is_new = had is none and @recent_peak_of(variant, cell) >= flood_depth
  @flood_time_of(variant, cell) == (if is_new { some(time) } else { had })
    and @timing_of(variant, cell).flood_depth <= flood_depth
}

spec fn is_patch_of(patch: Patch, version: Version?) -> Bool {
  if version is some(built) { identical(patch, built.patch) } else { patch.is_blank() }
}

spec fn Job.turns(self, before: Version, after: Version, halo: Borders) -> Bool {
  keeps_times = identical(after.patch.timing(), before.patch.timing())
  (keeps_times or self is :end_spell(_, _, _)) and match self {
    :post => identical(after, before)
    :hold_tides(_) => after.is_after_tides(before)
    :step(step, _, _) => after.is_after_step(before, halo, step)
    :end_spell(weather, flood_depth, time) => after.patch.is_after_spell(
      before.patch, weather, flood_depth, time,
    ) and after.patch.is_timed(flood_depth)
    :restart_peaks(_) => after.tidal == before.tidal and after.patch.has_water_of(before.patch)
  }
}

spec fn Surface.has_done(self, earlier: Surface, job: Job) -> Bool {
  every id in 0..earlier.directory.states.size, variant in 0..max_variants {
    if has(earlier.variants, variant) { @has_done_to(earlier, job, id, variant) }
  }
}

spec fn Surface.has_done_to(self, earlier: Surface, job: Job, id: Int, variant: Variant) -> Bool {
  (before, after) = (earlier.version(id, variant), @version(id, variant))
  if is_idle(earlier.directory.states, id) {
    is_kept(before, after)
  } else {
    before is some(was)
      and after is some(now)
      and job.turns(was, now, earlier.directory.halo_of(id, variant))
  }
}
