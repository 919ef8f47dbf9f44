// A patch's step by the quick rule.
part of patch

// Those of the blocks that are between their first stage and their last, which take turns.
type AllLimits = [(Limits, Limits); 3]
type Turn = Int where 0 <= it < 3

inline fn after(turn: Turn) -> Turn {
  if turn < 2 { turn + 1 } else { 0 }
}

inline fn Cells.step_by_quick_rule(
  edit self,
  upcoming: Cells,
  step: Step,
  halo: Halo,
  work: Work,
  edit handover: Handover,
  edit limits: AllLimits,
  edit survey: Survey,
  sweep: ProofOnly<Sweep>,
) {
  proved require sweep.starts_with(self, halo, step, work), sweep.scene.terrain is none
  proved require is_clear(handover), survey.deepest == [0; lanes]
  claim sweep.at(blocks, blocks).holds(self, handover, survey)

  @enter_quickly_from_north(step, halo, work, edit handover, sweep)
  @enter_quickly_from_west(step, halo, work, edit handover, sweep)

  // A block with water at its sill is soon wet, so it isn't worth a test in the loop.
  survey.wetted = work.busy
  proof begins(sweep, survey)
  if work.busy != 0 {
    @cross_in_stages(upcoming, step, work, edit handover, edit limits, edit survey, sweep)
  } else {
    proof runs_out(sweep, blocks, 0, self, handover, survey)
  }

  @settle_fringe(work.fringe, edit handover, edit survey, proof_only(sweep.at(blocks, 0)))
}

inline fn Cells.enter_quickly_from_north(
  edit self,
  step: Step,
  halo: Halo,
  work: Work,
  edit handover: Handover,
  sweep: ProofOnly<Sweep>,
) {
  proved require sweep.is_fresh(self, halo, step, work), sweep.scene.terrain is none
  proved require identical(@from_north, sweep.scene.cells.from_north),
    is_clear_south(handover.from_north)
  claim sweep.has_handed_south(handover.from_north) and sweep.scene.has_north_currents(@from_north)

  proof is_untouched(sweep, @depth)
  if work.damp & Direction.north.border == 0 {
    @from_north = [still; 2]
    return
  }

  moved = cross_border(
    (@beyond(halo.north, north_halo, 0), @beyond(halo.north, north_halo, 1)),
    (@first_row(0), @first_row(1)),
    step,
    edit @from_north,
  )
  prove every x in 0..side {
    has_crossing(
      [moved.0, moved.1][x / lanes],
      @from_north[x / lanes],
      x % lanes,
      sweep.scene.south(x, -1),
    )
  }

  handover.enter_from_north(0, moved.0)
  handover.enter_from_north(1, moved.1)
}

inline fn Cells.enter_quickly_from_west(
  edit self,
  step: Step,
  halo: Halo,
  work: Work,
  edit handover: Handover,
  sweep: ProofOnly<Sweep>,
) {
  proved require sweep.is_fresh(self, halo, step, work), sweep.scene.terrain is none
  proved require identical(@from_west, sweep.scene.cells.from_west),
    is_clear_east(handover.from_west)
  claim sweep.has_handed_east(handover.from_west) and sweep.scene.has_west_currents(@from_west)

  proof is_untouched(sweep, @depth)
  if work.damp & Direction.west.border == 0 {
    @from_west = [still; 2]
    return
  }

  moved = cross_border(
    (@beyond(halo.west, west_halo, 0), @beyond(halo.west, west_halo, 1)),
    (@first_column(0), @first_column(1)),
    step,
    edit @from_west,
  )
  prove every y in 0..side {
    has_crossing(
      [moved.0, moved.1][y / lanes],
      @from_west[y / lanes],
      y % lanes,
      sweep.scene.east(-1, y),
    )
  }

  handover.enter_from_west(0, moved.0)
  handover.enter_from_west(1, moved.1)
}

inline fn Cells.beyond(self, edge: Edge, start: Int, half: Half) -> QuickSides {
  QuickSides { depth: load(edge, half * lanes), relief: load(@relief, start + half * lanes) }
}

inline fn Cells.first_row(self, half: Half) -> QuickSides {
  QuickSides { depth: half_row(@depth, half, 0), relief: half_row(@relief, half, 0) }
}

inline fn Cells.first_column(self, half: Half) -> QuickSides {
  QuickSides { depth: half_column(@depth, half, 0), relief: half_column(@relief, half, 0) }
}

inline fn cross_border(
  outside: (QuickSides, QuickSides),
  inside: (QuickSides, QuickSides),
  step: Step,
  edit currents: [Currents; 2],
) -> (Moves, Moves) {
  claim every k in 0..lanes {
    has_crossing(
      result.0,
      currents[0],
      k,
      flow.quick_cross(outside.0.at(k), inside.0.at(k), (old currents)[0][k], step),
    )
  }

  claim every k in 0..lanes {
    has_crossing(
      result.1,
      currents[1],
      k,
      flow.quick_cross(outside.1.at(k), inside.1.at(k), (old currents)[1][k], step),
    )
  }

  var limits = (no_limits, no_limits)
  driven = (
    flow.drive(outside.0, inside.0, currents[0], step, edit limits.0),
    flow.drive(outside.1, inside.1, currents[1], step, edit limits.1),
  )
  slowed = slow(resist(driven))
  (slowed.0.pass(limits.0, step, edit currents[0]), slowed.1.pass(limits.1, step, edit currents[1]))
}

// Four blocks are under way at once, each at a different stage.
inline fn Cells.cross_in_stages(
  edit self,
  upcoming: Cells,
  step: Step,
  work: Work,
  edit handover: Handover,
  edit limits: AllLimits,
  edit survey: Survey,
  sweep: ProofOnly<Sweep>,
) {
  spec scene = sweep.scene
  proved require sweep.crossed == 0,
    sweep.fringed == 0,
    sweep.work == work,
    identical(scene.step, step)
  proved require sweep.holds(self, handover, survey),
    scene.terrain is none,
    survey.wetted == work.busy
  claim sweep.at(blocks, 0).holds(self, handover, survey)

  var left = work.busy, wanted = work.wanted
  var first = take_first(edit left), second = take_first(edit left), third = take_first(edit left)
  one = @drive(first, step, edit limits[0], sweep)
  two = @drive(second, step, edit limits[1], sweep)
  leading = resist(one)
  var driven = @drive(third, step, edit limits[2], sweep)
  var resisted = resist(two), slowed = slow(leading), turn: Turn = 0
  spec var crossed = 0
  while left != 0 {
    invariant is_next(first, work.busy, crossed), scene.is_slowed(first, limits[turn], slowed)
    invariant is_next(second, work.busy, first + 1),
      scene.is_resisted(second, limits[after(turn)], resisted)
    invariant is_next(third, work.busy, second + 1),
      scene.is_driven(third, limits[after(after(turn))], driven)
    invariant is_rest(left, work.busy, third + 1)

    @finish(
      first,
      slowed,
      limits[turn],
      step,
      edit handover,
      edit survey,
      proof_only(sweep.at(crossed, 0)),
    )
    spec crossed = first + 1
    slowed = slow(resisted)
    resisted = resist(driven)
    (first, second, third) = (second, third, take_first(edit left))
    driven = @drive(third, step, edit limits[turn], proof_only(sweep.at(crossed, 0)))
    turn = after(turn)
    upcoming.prefetch_first(edit wanted)
  }

  for _ in 0..3 { upcoming.prefetch_first(edit wanted) }
  (next, last) = (slow(resisted), resist(driven))
  @finish(
    first,
    slowed,
    limits[turn],
    step,
    edit handover,
    edit survey,
    proof_only(sweep.at(crossed, 0)),
  )
  slowed = slow(last)
  @finish(
    second,
    next,
    limits[after(turn)],
    step,
    edit handover,
    edit survey,
    proof_only(sweep.at(first + 1, 0)),
  )
  @finish(
    third,
    slowed,
    limits[after(after(turn))],
    step,
    edit handover,
    edit survey,
    proof_only(sweep.at(second + 1, 0)),
  )
  proof runs_out(sweep.at(third + 1, 0), blocks, 0, self, handover, survey)
}

// If there are none left, it's cheaper to fetch block 0 again than to test for that.
inline fn Cells.prefetch_first(self, edit wanted: BlockSet) {
  block = masks.first_set_bit(wanted) % blocks
  wanted = masks.clear_first_set_bit(wanted)
  @depth.prefetch(padded(block) * lanes)
  @relief.prefetch(padded(block) * lanes)
  @records[block].eastward.prefetch(0)
  @records[block].southward.prefetch(0)
  @records[block].peak.prefetch(0)
}

inline fn Cells.drive(
  self,
  block: BlockId,
  step: Step,
  edit limits: (Limits, Limits),
  sweep: ProofOnly<Sweep>,
) -> (Driven, Driven) {
  proved require sweep.awaits(block), sweep.has_depths(@depth), sweep.has_currents(@records)
  proved require sweep.scene.terrain is none,
    identical(sweep.scene.step, step),
    identical(@relief, sweep.scene.cells.relief)
  claim sweep.scene.is_driven(block, limits, result)

  proof is_still_to_come(sweep, block, self)
  (own, east, south) = @sides(block)

  // No earlier block has changed these cells, so their faces are still the scene's.
  prove every x in 0..side, y in 0..side {
    k = lane_at(x, y)
    if is_in(block, x, y) {
      identical(
        sweep.scene.east(x, y),
        flow.quick_cross(own.at(k), east.at(k), @records[block].eastward[k], step),
      )
        and identical(
          sweep.scene.south(x, y),
          flow.quick_cross(own.at(k), south.at(k), @records[block].southward[k], step),
        )
    }
  }

  (
    flow.drive(own, east, @records[block].eastward, step, edit limits.0),
    flow.drive(own, south, @records[block].southward, step, edit limits.1),
  )
}

inline fn resist(faces: (Driven, Driven)) -> (Resisted, Resisted) {
  claim is_resisted_form(result, faces)

  (faces.0.resist(), faces.1.resist())
}

inline fn slow(faces: (Resisted, Resisted)) -> (Slowed, Slowed) {
  claim is_slowed_form(result, faces)

  (faces.0.slow(), faces.1.slow())
}

inline fn Cells.finish(
  edit self,
  block: BlockId,
  faces: (Slowed, Slowed),
  limits: (Limits, Limits),
  step: Step,
  edit handover: Handover,
  edit survey: Survey,
  sweep: ProofOnly<Sweep>,
) {
  proved require sweep.holds(self, handover, survey), sweep.comes_to(block), sweep.awaits(block)
  proved require sweep.scene.is_slowed(block, limits, faces),
    identical(sweep.scene.step, step),
    has_bit(survey.wetted, block)
  claim sweep.past(block).holds(self, handover, survey) and survey.wetted == old survey.wetted

  east = faces.0.pass(limits.0, step, edit @records[block].eastward)
  south = faces.1.pass(limits.1, step, edit @records[block].southward)
  proof crosses(sweep, block, old @records, @records, east, south)
  @settle(block, handover.gain(block, east, south, sweep), edit survey.deepest, sweep)
  proof stays_wetted(sweep, block, survey.wetted, survey.wetted)
}
