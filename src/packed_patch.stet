// A patch that's been put aside, in less than half its memory.
part of patch

// `amounts` has the depths, and below them the recent peaks. `currents` is for the stirred blocks.
pub type PackedPatch {
  corner: Cell,
  amounts: PackedGrid,
  currents: List<(Currents, Currents)>,
  from_north: [Currents; 2],
  from_west: [Currents; 2],
  terrain: Box<Terrain>?,
  flooded_at: Box<Times>?,
  passing: Box<Passing>?,
  earlier_peaks: Box<EarlierPeaks>?,
  flood_depth: Depth where it > 0,
  wet: BlockSet,
  stirred: BlockSet,
}
  claim has_earlier_times(@earlier_peaks, @flooded_at, @flood_depth)

fn PackedPatch.depth_at(self, x: Offset, y: Offset) -> i32? { @amounts.get(x, y) }

fn PackedPatch.recent_peak_at(self, x: Offset, y: Offset) -> i32? { @amounts.get(x, side + y) }

fn PackedPatch.has_cell_of(self, patch: Patch, x: Offset, y: Offset) -> Bool {
  @depth_at(x, y) == patch.depth_at(x, y)
    and @recent_peak_at(x, y) == patch.recent_peak_at(x, y)
    and passing_in(@passing, x, y) == passing_in(patch.passing, x, y)
}

// Whether it has a patch's depths, peaks, flood times and gates.
pub spec fn PackedPatch.is_of(self, patch: Patch) -> Bool {
  opaque

  @flooded_at == patch.flooded_at
    and @flood_depth == patch.flood_depth
    and @earlier_peaks == patch.earlier_peaks
    and @terrain == patch.terrain
    and every x in 0..side, y in 0..side { @has_cell_of(patch, x, y) }
}

pub spec fn PackedPatch.timing(self) -> Timing {
  Timing { times: @flooded_at, flood_depth: @flood_depth }
}

pub fn Patch.pack(self) -> PackedPatch {
  claim result.is_of(self)

  var currents = List<(Currents, Currents)>()
  currents.reserve(@stirred.count_ones())
  each_block(@stirred, block => {
    currents.push((@cells.records[block].eastward, @cells.records[block].southward))
  })

  packed = PackedPatch {
    corner: @corner,
    amounts: PackedGrid.filled_by(side, 2 * side, cell => {
      if cell.y < side { @depth_at(cell.x, cell.y) } else { @recent_peak_at(cell.x, cell.y - side) }
    }),
    currents,
    from_north: @cells.from_north,
    from_west: @cells.from_west,
    terrain: @terrain,
    flooded_at: @flooded_at,
    passing: @passing,
    earlier_peaks: @earlier_peaks,
    flood_depth: @flood_depth,
    wet: @wet,
    stirred: @stirred,
  }

  // Nothing is proved of a PackedGrid, so the claim rests on reading it back.
  if not packed.has_cells_of(self) { panic("packing altered a cell") }
  packed
}

fn PackedPatch.has_cells_of(self, patch: Patch) -> Bool {
  claim if result {
    every x in 0..side, y in 0..side { @has_cell_of(patch, x, y) }
  }

  for at in 0..side * side {
    invariant every x in 0..side, y in 0..side {
      if y * side + x < at { @has_cell_of(patch, x, y) }
    }

    if not @has_cell_of(patch, at % side, at / side) { return false }
  }

  true
}

pub fn PackedPatch.unpack(self, ground: PackedGrid) -> Patch {
  claim @is_of(result)

  var patch = Patch.dry(ground, @corner), left = @stirred
  (patch.terrain, patch.flooded_at, patch.flood_depth) = (@terrain, @flooded_at, @flood_depth)
  (patch.earlier_peaks, patch.wet, patch.has_currents) = (@earlier_peaks, @wet, true)
  (patch.cells.from_north, patch.cells.from_west) = (@from_north, @from_west)
  for (eastward, southward) in @currents { patch.stir(take_first(edit left), eastward, southward) }

  for at in 0..side * side {
    invariant every x in 0..side, y in 0..side {
      if y * side + x < at {
        @has_cell_of(patch, x, y)
      } else {
        patch.recent_peak_at(x, y) == 0 and patch.depth_at(x, y) == 0
      }
    }

    (x, y) = (at % side, at / side)
    (some(depth), some(peak)) =
      (@depth_at(x, y), @recent_peak_at(x, y)) else panic("each cell was packed")
    passing = passing_in(@passing, x, y)
    if depth - passing > peak { panic("each cell's water was counted in its peak") }
    patch.set_passing(x, y, passing)
    patch.set_depth(x, y, depth)
    patch.raise_peak(x, y, peak)
  }

  patch
}

fn Patch.raise_peak(edit self, x: Offset, y: Offset, peak: Held) {
  claim every i in 0..side, j in 0..side {
    @recent_peak_at(i, j)
      == max((old self).recent_peak_at(i, j), if i == x and j == y { peak } else { 0 })
  }

  add_if(edit @wet, block_at(x, y), peak >= @flood_depth and @flood_time_at(x, y) is none)
  @was_wet = true
  edit known = @cells.records[block_at(x, y)].peak[lane_at(x, y)]
  known = max(known, peak + passing_in(@passing, x, y))
}

fn Patch.stir(edit self, block: BlockId, eastward: Currents, southward: Currents) {
  claim every x in 0..side, y in 0..side {
    @recent_peak_at(x, y) == (old self).recent_peak_at(x, y)
  }

  @has_currents = true
  add_if(edit @stirred, block, true)
  (@cells.records[block].eastward, @cells.records[block].southward) = (eastward, southward)
}

// So what's unpacked has the depths, peaks, flood times and gates of what was packed.
pub proof fn packing_loses_nothing(
  packed: PackedPatch,
  before: Patch,
  after: Patch,
  x: Offset,
  y: Offset,
) {
  require packed.is_of(before), packed.is_of(after)
  claim after.depth_at(x, y) == before.depth_at(x, y)
    and after.peak_at(x, y) == before.peak_at(x, y)
    and after.recent_peak_at(x, y) == before.recent_peak_at(x, y)
    and after.flood_time_at(x, y) == before.flood_time_at(x, y)
    and after.terrain == before.terrain

  prove packed.has_cell_of(before, x, y) and packed.has_cell_of(after, x, y)
}
