// The end of a spell in a patch: rain, drains and flood times.
part of patch

pub data SpellEnd { drained: Int, deepest: Depth }

// Rain misses walls, and a drain takes only what's there.
spec fn Cells.weathered(self, weather: Weather, x: Offset, y: Offset) -> Int {
  opaque

  rain = if @relief[index(x, y)] == 0 { 0 } else { Int(weather.rain) }
  max(rain + @depth[index(x, y)] - weather.drain, 0)
}

pub spec fn Patch.is_after_spell(
  self,
  before: Patch,
  weather: Weather,
  flood_depth: Depth,
  time: i32,
) -> Bool {
  opaque

  @flood_depth == flood_depth
    and (every x in 0..side, y in 0..side {
      @depth_at(x, y) == before.cells.weathered(weather, x, y)
        and @peak_at(x, y)
          == max(before.peak_at(x, y), @depth_at(x, y) - passing_in(before.passing, x, y))
        and @recent_peak_at(x, y)
          == max(before.recent_peak_at(x, y), @depth_at(x, y) - passing_in(before.passing, x, y))
    })
    and every x in 0..side, y in 0..side {
      earlier = time_in(before.flooded_at, x, y)
      time_in(@flooded_at, x, y)
        == if earlier == not_flooded and @peak_at(x, y) >= flood_depth { time } else { earlier }
    }
}

// Whether each cell that has been this deep has its time. That's only owed if no earlier spell
// ended with a greater depth.
pub spec fn Patch.is_timed(self, flood_depth: Depth) -> Bool {
  opaque

  flood_depth < @flood_depth or every x in 0..side, y in 0..side {
    @peak_at(x, y) < flood_depth or @flood_time_at(x, y) is not none
  }
}

// Whether `time` has gone to just those cells that had none, and whose recent peak is this deep.
pub spec fn Patch.has_timed(self, earlier: Timing, flood_depth: Depth, time: i32) -> Bool {
  @flood_depth <= flood_depth and every x: Offset, y: Offset {
    is_new = earlier.at(x, y) is none and @recent_peak_at(x, y) >= flood_depth
    @timing().at(x, y) == if is_new { some(time) } else { earlier.at(x, y) }
  }
}

// A cell with an earlier peak of that depth already has its time. That's so whether the patch has
// had the weather, or has slept through it.
pub proof fn times_go_by_recent_peaks(
  patch: Patch,
  weather: Weather,
  flood_depth: Depth,
  time: i32,
) {
  require time >= 0
  claim every before: Patch {
    if patch.is_after_spell(before, weather, flood_depth, time)
        and before.timing().flood_depth <= flood_depth {
      patch.has_timed(before.timing(), flood_depth, time)
    }
  }

  claim if patch.is_timed(flood_depth) and patch.timing().flood_depth <= flood_depth {
    patch.has_timed(patch.timing(), flood_depth, time)
  }
}

// Rains on each open cell and drains it, and then gives `time` to each cell whose peak has newly
// reached `flood_depth`.
pub simd fn Patch.end_spell(
  edit self,
  weather: Weather,
  flood_depth: Depth,
  time: i32,
) -> SpellEnd {
  // Dry blocks aren't looked at again, so they'd be missed if the depth were lowered.
  require flood_depth >= @flood_depth, time >= 0

  // No water is made or lost.
  claim @water() == old @water() + @open_cells * weather.rain - result.drained

  // Skipping dry blocks, and those that have flooded, alters no depth, peak or time.
  claim @is_after_spell(old self, weather, flood_depth, time)
  claim @is_timed(flood_depth)

  among = if weather.rain > weather.drain { ~u64(0) } else { @wet }
  prove every x in 0..side, y in 0..side {
    covers(among, x, y)
      or (not covers(@wet, x, y) and @depth_at(x, y) == 0 and @cells.weathered(weather, x, y) == 0)
  }

  found = @cells.value.rain_on(among, weather, flood_depth)
  mark_flooded(
    edit @flooded_at,
    edit @all_flooded,
    found.flooded,
    @cells.records,
    @passing,
    flood_depth,
    time,
  )
  if among != 0 { @was_wet = true }
  (@wet, @flood_depth) = (found.wet, flood_depth)
  SpellEnd {
    drained: @open_cells * weather.rain - found.gained.sum(),
    deepest: highest(found.deepest),
  }
}

// `gained` is what fell less what drained, which is 0 in the blocks that are skipped.
data Rainfall {
  gained: [Int; lanes] = [0; lanes],
  deepest: [Held; lanes] = [0; lanes],
  wet: BlockSet = 0,
  flooded: BlockSet = 0,
}

// Whether the weather has been applied to those of the blocks that come before `until`.
spec fn Cells.has_weather(
  self,
  before: Cells,
  weather: Weather,
  among: BlockSet,
  until: Int,
) -> Bool {
  every x in 0..side, y in 0..side {
    (depth, peak) = (@depth[index(x, y)], peak_in(@records, x, y))
    if covers(among, x, y) and block_at(x, y) < until {
      depth == before.weathered(weather, x, y) and peak == max(peak_in(before.records, x, y), depth)
    } else {
      depth == before.depth[index(x, y)] and peak == peak_in(before.records, x, y)
    }
  }
}

spec fn Rainfall.has_seen(
  self,
  cells: Cells,
  flood_depth: Depth,
  among: BlockSet,
  until: Int,
) -> Bool {
  every x in 0..side, y in 0..side {
    if covers(among, x, y) and block_at(x, y) < until {
      (cells.depth[index(x, y)] == 0 or covers(@wet, x, y))
        and (peak_in(cells.records, x, y) < flood_depth or covers(@flooded, x, y))
    }
  }
}

inline fn Cells.rain_on(
  edit self,
  among: BlockSet,
  weather: Weather,
  flood_depth: Depth,
) -> Rainfall {
  claim @has_weather(old self, weather, among, blocks)
    and result.has_seen(self, flood_depth, among, blocks)
  claim have_same_currents(@records, old @records)
  claim water_in(@depth) == water_in(old @depth) + result.gained.sum()

  var found = Rainfall {}, left = among
  spec var until = 0
  while left != 0 {
    invariant is_rest(left, among, until), have_same_currents(@records, old @records)
    invariant @has_weather(old self, weather, among, until)
    invariant found.has_seen(self, flood_depth, among, until)

    block = take_first(edit left)
    @rain_on_block(block, weather, flood_depth, edit found)
    spec until = block + 1
  }

  found
}

inline fn Cells.rain_on_block(
  edit self,
  block: BlockId,
  weather: Weather,
  flood_depth: Depth,
  edit found: Rainfall,
) {
  claim every x in 0..side, y in 0..side {
    (depth, peak) = (@depth[index(x, y)], peak_in(@records, x, y))
    if is_in(block, x, y) {
      depth == (old self).weathered(weather, x, y)
        and peak == max(peak_in(old @records, x, y), depth)
        and (depth == 0 or has_bit(found.wet, block))
        and (peak < flood_depth or has_bit(found.flooded, block))
    } else {
      depth == (old @depth)[index(x, y)] and peak == peak_in(old @records, x, y)
    }
  }

  claim has_all(found.wet, old found.wet) and has_all(found.flooded, old found.flooded)
  claim have_same_currents(@records, old @records)
  claim water_in(@depth) - found.gained.sum() == water_in(old @depth) - (old found.gained).sum()

  at = padded(block) * lanes
  (before, relief) = (load(@depth, at), load(@relief, at))
  fallen = block_of(k => if relief[k] == 0 { 0 } else { i32(weather.rain) })
  gain = block_of(k => max(fallen[k] - i32(weather.drain), -before[k]))
  prove every x in 0..side, y in 0..side {
    if is_in(block, x, y) {
      @depth[index(x, y)] + gain[lane_at(x, y)] == @weathered(weather, x, y)
    }
  }

  depth = @add_water(block, gain)
  found.gained = plus(found.gained, gain)
  found.deepest = higher(found.deepest, depth)
  add_if(edit found.wet, block, any_reaches(depth, 1))
  add_if(edit found.flooded, block, any_reaches(@records[block].peak, flood_depth))
}

inline fn any_reaches(depths: [Held; lanes], least: Depth) -> Bool {
  claim result or every k in 0..lanes { depths[k] < least }

  masks.bitmask_x16(k => depths[k] >= least) != 0
}

inline fn plus(totals: [Int; lanes], amounts: [i32; lanes]) -> [Int; lanes] {
  claim result.sum() == totals.sum() + amounts.sum()

  block_of(k => totals[k] + amounts[k])
}

inline fn mark_flooded(
  edit flooded_at: Box<Times>?,
  edit all_flooded: BlockSet,
  flooded: BlockSet,
  records: Records,
  passing: Box<Passing>?,
  flood_depth: Depth,
  time: i32,
) {
  proved require time >= 0, is_all_timed(all_flooded, flooded_at)
  claim is_all_timed(all_flooded, flooded_at)
  claim every x in 0..side, y in 0..side {
    before = time_in(old flooded_at, x, y)
    is_new = before == not_flooded
      and covers(flooded, x, y)
      and peak_in(records, x, y) - passing_in(passing, x, y) >= flood_depth
    time_in(flooded_at, x, y) == if is_new { time } else { before }
  }

  among = flooded & ~all_flooded
  if among == 0 { return }
  var times = flooded_at.take() else Box.of([[not_flooded; lanes]; blocks]), left = among
  spec var until = 0
  while left != 0 {
    invariant is_rest(left, among, until)
    invariant every x in 0..side, y in 0..side {
      (before, now) = (time_in(old flooded_at, x, y), times.value[block_at(x, y)][lane_at(x, y)])
      is_new = before == not_flooded
        and covers(among, x, y)
        and block_at(x, y) < until
        and peak_in(records, x, y) - passing_in(passing, x, y) >= flood_depth
      now == (if is_new { time } else { before })
        and (now != not_flooded or not covers(all_flooded, x, y))
    }

    block = take_first(edit left)
    is_full = mark_block(edit times.value[block], peaks(records, passing, block), flood_depth, time)
    add_if(edit all_flooded, block, is_full)
    spec until = block + 1
  }

  flooded_at = times
}

inline fn peaks(records: Records, passing: Box<Passing>?, block: BlockId) -> [i32; lanes] {
  uncounted = passing_through(passing, block)
  block_of(k => records[block].peak[k] - uncounted[k])
}

inline fn passing_through(passing: Box<Passing>?, block: BlockId) -> [Held; lanes] {
  if passing is some(all) { all.value[block] } else { [0; lanes] }
}

// Returns whether all of its cells have flooded.
inline fn mark_block(
  edit times: [i32; lanes],
  peak: [i32; lanes],
  flood_depth: Depth,
  time: i32,
) -> Bool {
  claim every k in 0..lanes {
    times[k]
      == if peak[k] >= flood_depth and (old times)[k] == not_flooded {
        time
      } else {
        (old times)[k]
      }
  }

  claim if result {
    every k in 0..lanes { peak[k] >= flood_depth }
  }

  times = block_of(k => if (peak[k] >= flood_depth) & (times[k] == not_flooded) {
    time
  } else {
    times[k]
  })

  masks.bitmask_x16(k => peak[k] < flood_depth) == 0
}

inline fn is_time_owed(
  times: Box<Times>?,
  block: BlockId,
  peak: [i32; lanes],
  flood_depth: Depth,
) -> Bool {
  claim result or every k in 0..lanes {
    peak[k] < flood_depth or (times is some(all) and all.value[block][k] != not_flooded)
  }

  if masks.bitmask_x16(k => peak[k] >= flood_depth) == 0 { return false }
  known = times else return true
  masks.bitmask_x16(k => (peak[k] >= flood_depth) & (known.value[block][k] == not_flooded)) != 0
}
