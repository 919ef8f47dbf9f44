// A patch that's been put aside, in less than half its memory.
part of patch

// `amounts` has the depths, and below them the peaks. `currents` is for the stirred blocks.
pub type PackedPatch {
  corner: Cell,
  amounts: PackedGrid,
  currents: List<(Currents, Currents)>,
  from_north: [Currents; 2],
  from_west: [Currents; 2],
  terrain: Box<Terrain>?,
  flooded_at: Box<[[i32; lanes]; blocks]>?,
  wet: BlockSet,
  stirred: BlockSet,
}

pub fn Patch.pack(self) -> PackedPatch {
  var currents = List<(Currents, Currents)>()
  currents.reserve(@stirred.count_ones())
  each_block(@stirred, block => {
    currents.push((@cells.records[block].eastward, @cells.records[block].southward))
  })

  PackedPatch {
    corner: @corner,
    amounts: PackedGrid.filled_by(side, 2 * side, cell => {
      if cell.y < side { @depth_at(cell.x, cell.y) } else { @peak_at(cell.x, cell.y - side) }
    }),
    currents,
    from_north: @cells.from_north,
    from_west: @cells.from_west,
    terrain: @terrain,
    flooded_at: @flooded_at,
    wet: @wet,
    stirred: @stirred,
  }
}

pub fn PackedPatch.unpack(take self, ground: PackedGrid) -> Patch {
  var patch = Patch.dry(ground, @corner), left = @stirred
  for y in 0..side {
    for x in 0..side {
      patch.set_depth(x, y, @amounts.at(Cell { x, y }))
      patch.set_peak(x, y, @amounts.at(Cell { x, y: side + y }))
    }
  }

  for (eastward, southward) in @currents { patch.stir(take_first(edit left), eastward, southward) }
  patch.has_currents = true
  (patch.cells.from_north, patch.cells.from_west) = (@from_north, @from_west)
  patch.wet |= @wet
  (patch.terrain, patch.flooded_at) = (take @terrain, take @flooded_at)
  patch
}

fn Patch.set_peak(edit self, x: Offset, y: Offset, peak: Held) {
  @cells.records[block_at(x, y)].peak[lane_at(x, y)] = peak
}

fn Patch.stir(edit self, block: BlockId, eastward: Currents, southward: Currents) {
  @has_currents = true
  add_if(edit @stirred, block, true)
  (@cells.records[block].eastward, @cells.records[block].southward) = (eastward, southward)
}
