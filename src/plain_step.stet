// A patch's step by the plain rule.
part of patch

// This is for a patch with a gate, a cliff or deep water.
simd fn Cells.step_by_plain_rule(
  edit self,
  terrain: Terrain,
  step: Step,
  halo: Halo,
  work: Work,
  edit handover: Handover,
  edit survey: Survey,
  sweep: ProofOnly<Sweep>,
) {
  proved require sweep.starts_with(self, halo, step, work), sweep.scene.is_on(terrain)
  proved require is_clear(handover), survey.deepest == [0; lanes]
  claim sweep.at(blocks, blocks).holds(self, handover, survey)

  simd512.enable()
  @enter_plainly_from_north(terrain, step, halo, edit handover, sweep)
  @enter_plainly_from_west(terrain, step, halo, edit handover, sweep)
  proof begins(sweep, survey)
  var left = work.busy
  spec var crossed = 0
  while left != 0 {
    block = take_first(edit left)
    @cross_plainly(
      block,
      terrain,
      step,
      edit handover,
      edit survey,
      proof_only(sweep.at(crossed, 0)),
    )
    spec crossed = block + 1
  }

  proof runs_out(sweep.at(crossed, 0), blocks, 0, self, handover, survey)
  @settle_fringe(work.fringe, edit handover, edit survey, proof_only(sweep.at(blocks, 0)))
}

inline fn Cells.enter_plainly_from_north(
  edit self,
  terrain: Terrain,
  step: Step,
  halo: Halo,
  edit handover: Handover,
  sweep: ProofOnly<Sweep>,
) {
  proved require sweep.is_fresh(self, halo, step, sweep.work), sweep.scene.is_on(terrain)
  proved require identical(@from_north, sweep.scene.cells.from_north),
    is_clear_south(handover.from_north)
  claim sweep.has_handed_south(handover.from_north) and sweep.scene.has_north_currents(@from_north)

  proof is_untouched(sweep, @depth)
  moved = (
    terrain.beyond(halo.north, north_halo, 0)
      .cross(terrain.sides(:first_row(0), @depth), step, edit @from_north[0]),
    terrain.beyond(halo.north, north_halo, 1)
      .cross(terrain.sides(:first_row(1), @depth), step, edit @from_north[1]),
  )
  prove every x in 0..side {
    has_crossing(
      [moved.0, moved.1][x / lanes],
      @from_north[x / lanes],
      x % lanes,
      sweep.scene.south(x, -1),
    )
  }

  handover.enter_from_north(0, moved.0)
  handover.enter_from_north(1, moved.1)
}

inline fn Cells.enter_plainly_from_west(
  edit self,
  terrain: Terrain,
  step: Step,
  halo: Halo,
  edit handover: Handover,
  sweep: ProofOnly<Sweep>,
) {
  proved require sweep.is_fresh(self, halo, step, sweep.work), sweep.scene.is_on(terrain)
  proved require identical(@from_west, sweep.scene.cells.from_west),
    is_clear_east(handover.from_west)
  claim sweep.has_handed_east(handover.from_west) and sweep.scene.has_west_currents(@from_west)

  proof is_untouched(sweep, @depth)
  moved = (
    terrain.beyond(halo.west, west_halo, 0)
      .cross(terrain.sides(:first_column(0), @depth), step, edit @from_west[0]),
    terrain.beyond(halo.west, west_halo, 1)
      .cross(terrain.sides(:first_column(1), @depth), step, edit @from_west[1]),
  )
  prove every y in 0..side {
    has_crossing(
      [moved.0, moved.1][y / lanes],
      @from_west[y / lanes],
      y % lanes,
      sweep.scene.east(-1, y),
    )
  }

  handover.enter_from_west(0, moved.0)
  handover.enter_from_west(1, moved.1)
}

inline fn Cells.cross_plainly(
  edit self,
  block: BlockId,
  terrain: Terrain,
  step: Step,
  edit handover: Handover,
  edit survey: Survey,
  sweep: ProofOnly<Sweep>,
) {
  proved require sweep.holds(self, handover, survey), sweep.comes_to(block), sweep.awaits(block)
  proved require sweep.scene.is_on(terrain), identical(sweep.scene.step, step)
  claim sweep.past(block).holds(self, handover, survey)

  (east, south) = @plain_moves(block, terrain, step, sweep)
  gain = handover.gain(block, east, south, sweep)
  @settle(block, gain, edit survey.deepest, sweep)
  add_if(edit survey.wetted, block, is_any(gain))
  proof stays_wetted(sweep, block, old survey.wetted, survey.wetted)
}

inline fn Cells.plain_moves(
  edit self,
  block: BlockId,
  terrain: Terrain,
  step: Step,
  sweep: ProofOnly<Sweep>,
) -> (Moves, Moves) {
  proved require sweep.comes_to(block), sweep.awaits(block)
  proved require sweep.has_depths(@depth), sweep.has_currents(@records), sweep.has_peaks(@records)
  proved require sweep.scene.is_on(terrain), identical(sweep.scene.step, step)
  claim sweep.past(block).has_currents(@records) and sweep.has_peaks(@records)
  claim sweep.scene.has_moves(block, result.0, result.1)

  proof is_still_to_come(sweep, block, self)
  own = terrain.sides(:block(block), @depth)
  to_east = terrain.sides(:to_east(block), @depth)
  to_south = terrain.sides(:to_south(block), @depth)
  prove every x in 0..side, y in 0..side {
    k = lane_at(x, y)
    if is_in(block, x, y) {
      identical(
        sweep.scene.east(x, y),
        flow.cross(own.side(k), to_east.side(k), @records[block].eastward[k], step),
      )
        and identical(
          sweep.scene.south(x, y),
          flow.cross(own.side(k), to_south.side(k), @records[block].southward[k], step),
        )
    }
  }

  // Once the compiler can see that there's no weir to work out, this takes a third less time.
  (east, south) = if terrain.barriers is none {
    (
      own.ungated().cross(to_east.ungated(), step, edit @records[block].eastward),
      own.ungated().cross(to_south.ungated(), step, edit @records[block].southward),
    )
  } else {
    (
      own.cross(to_east, step, edit @records[block].eastward),
      own.cross(to_south, step, edit @records[block].southward),
    )
  }

  proof crosses(sweep, block, old @records, @records, east, south)
  (east, south)
}

// A Side for each lane.
data Sides { depth: [Held; lanes], ground: [Height; lanes], barriers: Barriers<lanes> }

// Which cells of a patch a vector is loaded from. A block's cells' neighbors may be in the halo,
// and so is a `run`, which starts at an index.
type Window =
  | block(BlockId)
  | to_east(BlockId)
  | to_south(BlockId)
  | first_row(Half)
  | first_column(Half)
  | run(Int)

// Where a lane's cell is, in a padded or a ringed array.
spec fn Window.index(self, k: Lane) -> Int {
  match self {
    :block(block) => padded(block) * lanes + k
    :to_east(block) => padded(block) * lanes
      + if k % block_side < 3 { k + 1 } else { column_size + k - 3 }
    :to_south(block) => padded(block) * lanes + block_side + k
    :first_row(half) => index(half * lanes + k, 0)
    :first_column(half) => index(0, half * lanes + k)
    :run(start) => start + k
  }
}

inline fn Window.load<T: Plain, n>(self, cells: [T; n]) -> [T; lanes] {
  require n >= padded_size
  claim every k in 0..lanes { identical(result[k], cells[@index(k)]) }

  match self {
    :block(block) => around(cells, block).0
    :to_east(block) => around(cells, block).1
    :to_south(block) => around(cells, block).2
    :first_row(half) => half_row(cells, half, 0)
    :first_column(half) => half_column(cells, half, 0)
    :run(start) => load(cells, start)
  }
}

inline fn Terrain.sides(self, window: Window, depth: [Held; padded_size]) -> Sides {
  claim every k in 0..lanes {
    result.side(k) == @side(window.index(k), depth[window.index(k)])
  }

  @under(window, window.load(depth))
}

inline fn Terrain.beyond(self, edge: Edge, start: Int, half: Half) -> Sides {
  claim every k in 0..lanes {
    result.side(k) == @side(start + half * lanes + k, edge[half * lanes + k])
  }

  @under(:run(start + half * lanes), load(edge, half * lanes))
}

inline fn Terrain.under(self, window: Window, depth: [Held; lanes]) -> Sides {
  ground = window.load(@ground)
  all = @barriers else return Sides { depth, ground, barriers: no_gates(ground) }
  barriers = Barriers {
    crest: window.load(all.value.crest),
    trapped: window.load(all.value.trapped),
    drawdown: window.load(all.value.drawdown),
  }

  Sides { depth, ground, barriers }
}

inline fn Sides.side(self, k: Lane) -> Side {
  Side { depth: @depth[k], ground: @ground[k], barrier: @barriers.get(k) }
}

inline fn Sides.ungated(self) -> Sides { Sides { ..self, barriers: no_gates(@ground) } }

inline fn Sides.cross(self, to: Sides, step: Step, edit currents: Currents) -> Moves {
  claim every k in 0..lanes {
    has_crossing(result, currents, k, flow.cross(@side(k), to.side(k), (old currents)[k], step))
  }

  var moved = no_moves, current = currents
  for k in 0..lanes {
    crossing = flow.cross(@side(k), to.side(k), current[k], step)
    (moved[k], current[k]) = (crossing.moved, crossing.current)
  }

  currents = current
  moved
}
