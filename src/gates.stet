// A plan's gates: when each closes, and what the flow rule has to know about its cells.
import ./controls { Gauge, Switch }
import ./flow { Barrier, Trapped }
import ./grid { Cell }
import ./meter { Milliseconds }
import ./patch { Direction }
import ./series { Minute, ms_per_minute }
import ./surface { Variant }
import ./units { Depth, Height, max_depth, units_per_mm }
import ./water { Water }

pub type Gates { pub readonly all: List<Gate>, raised: Map<Cell, GatedCell> = Map() }

pub type Gate {
  pub readonly name: Text,
  pub readonly closed_ms: Size = 0,
  cells: Set<Cell>,
  crest: Height,
  closed_minutes: List<(Minute, Minute)>,
  trigger: Trigger?,
  is_closed: Bool = false,
}

pub data Trigger { gauge: Cell, switch: Switch }

// A cell where a closed gate stands above the ground.
type GatedCell {
  barrier: Barrier,
  room: Trapped,  // The most that it can trap.
  is_tidal: Bool,
  depth: Depth = 0,  // What it had when it was last looked at.
}

pub fn Gates.new(take all: List<Gate>) -> Gates { Gates { all } }

pub fn Gate.new(
  name: Str,
  cells: [Cell],
  crest: Height,
  closed_minutes: [(Minute, Minute)],
  trigger: Trigger?,
) -> Gate {
  Gate { name, cells: Set.of(cells), crest, closed_minutes, trigger }
}

// Opens and closes them, for the step that begins now.
pub fn Gates.operate(edit self, edit water: Water, now: Size, ms: Milliseconds, variant: Variant) {
  claim water.surface.has_depths_of(old water.surface)
  claim water.surface.has_times_of(old water.surface)
  claim before Water.set_barrier(_, _, _, gated) { gated == variant }
  claim before Water.gauge(_, _, gauged) { gauged == variant }

  for at in 0..@all.size {
    was_closed = @all[at].is_closed
    @all[at].update(water, variant, now, ms)
    if @all[at].is_closed == was_closed { continue }
    for cell in copy @all[at].cells {
      barrier = @move_crest(cell, water)
      water.set_barrier(cell, barrier, variant)
    }
  }
}

// Returns a cell's new barrier, now that a gate there has opened or closed.
fn Gates.move_crest(edit self, cell: Cell, water: Water) -> Barrier {
  (crest, ground) = (@crest_at(cell, water), water.surface.ground.at(cell))
  earlier = @raised.swap_remove(cell)
  room = i32(min(Int(crest - ground) * units_per_mm, max_depth))
  var gated = GatedCell { barrier: Barrier { crest }, room, is_tidal: water.is_tidal(cell) }
  if crest == ground { return gated.barrier }

  // Only a crest that rises traps the water that was running over the cell.
  if earlier is some(was) and was.barrier.crest >= crest {
    (gated.barrier.trapped, gated.depth) = (was.barrier.trapped, was.depth)
  }

  @raised[cell] = gated
  gated.barrier
}

fn Gate.update(edit self, water: Water, variant: Variant, now: Size, ms: Milliseconds) {
  @is_closed = @closed_minutes.any(((from, until)) => from <= now / ms_per_minute < until)
  if edit @trigger is some(trigger) {
    trigger.switch.update(water.gauge(trigger.gauge, variant))
    if trigger.switch.is_on { @is_closed = true }
  }

  if @is_closed { @closed_ms += ms }
}

// Gates may meet in a cell, and one that opens mustn't leave a gap in another.
fn Gates.crest_at(self, cell: Cell, water: Water) -> Height {
  var crest = water.surface.ground.at(cell)
  for gate in @all {
    if gate.is_closed and gate.cells.has(cell) { crest = max(crest, gate.crest) }
  }

  crest
}

// Tells the flow rule about the water in the closed gates' cells, for the step that's about to move
// it.
pub fn Gates.measure(edit self, edit water: Water, variant: Variant) {
  claim water.surface.has_depths_of(old water.surface)
  claim water.surface.has_times_of(old water.surface)
  claim before Water.set_barrier(_, _, _, gated) { gated == variant }
  claim before Water.gauge(_, _, gauged) { gauged == variant }
  claim Gates.measure_drawdowns(variant: variant) returned _
  claim before Gates.measure_drawdowns(_, _, which) {
    Gates.measure_trapped(variant: which) returned _
  }

  @measure_trapped(edit water, variant)
  @measure_drawdowns(edit water, variant)
}

// Works out how much of each cell's water is trapped below the crest.
fn Gates.measure_trapped(edit self, edit water: Water, variant: Variant) {
  claim water.surface.has_depths_of(old water.surface)
  claim water.surface.has_times_of(old water.surface)

  for cell, edit gated in @raised {
    before = gated.barrier.trapped
    gated.trap(water.surface.depth_in(variant, cell))
    if gated.barrier.trapped != before { water.set_barrier(cell, gated.barrier, variant) }
  }
}

// A gate traps what its cell had when it closed, and what rain, a river or a pump has put there
// since the last step. Drains and pumps take from the top. On a tide's line, the level is the
// sea's.
fn GatedCell.trap(edit self, depth: Depth) {
  // What a step has left on top of a gate is never swallowed.
  claim if not @is_tidal {
    depth - @barrier.trapped >= min(depth, old @depth) - old @barrier.trapped
      and @barrier.trapped <= depth
  }

  // What's trapped stays so, for as long as it's there and below the crest.
  claim min(min(old @barrier.trapped, depth), @room) <= @barrier.trapped <= @room

  added = max(depth - @depth, 0)
  @barrier.trapped = if @is_tidal {
    @room
  } else {
    min(min(@barrier.trapped + added, depth), @room)
  }

  @depth = depth
}

// Looks at the cells again once the water has moved, so that what ran onto a gate isn't trapped
// there.
pub fn Gates.note_overflow(edit self, water: Water, variant: Variant) {
  for cell, edit gated in @raised { gated.depth = water.surface.depth_in(variant, cell) }
}

// The water on top of the gate.
fn GatedCell.overflow(self) -> Gauge {
  Gauge { ground: @barrier.crest, depth: max(@depth - @barrier.trapped, 0) }
}

// A weir's flow goes by the level upstream, which the far side of a gate can't see, so this tells
// each overtopped cell how far it is below that.
fn Gates.measure_drawdowns(self, edit water: Water, variant: Variant) {
  claim water.surface.has_depths_of(old water.surface)
  claim water.surface.has_times_of(old water.surface)

  var upstream = Map<Cell, Int>()
  for (cell, level) in @overtopped_cells() {
    fed_from = @upstream_level(cell, level, upstream, water, variant)
    upstream[cell] = fed_from
    barrier = Barrier { ..@raised[cell].barrier, drawdown: i32(fed_from - level) }
    water.set_barrier(cell, barrier, variant)
  }
}

// Returns them with their water levels, the highest first, so each follows those that feed it.
fn Gates.overtopped_cells(self) -> List<(Cell, Int)> {
  var found = List<(Cell, Int)>()
  for cell, gated in @raised {
    overflow = gated.overflow()
    if overflow.depth > 0 { found.push((cell, overflow.above(0))) }
  }

  found.sort_by_int(((_, level)) => -level)
  found
}

// Returns the level of the highest water that runs into a gate's cell, or else the cell's `own`.
// `known` has that for the gates' cells that are higher, since water may have to cross several.
fn Gates.upstream_level(
  self,
  cell: Cell,
  own: Int,
  known: Map<Cell, Int>,
  water: Water,
  variant: Variant,
) -> Int {
  crest = @raised[cell].barrier.crest
  var highest = own
  for toward in Direction.all {
    (x, y) = (cell.x + toward.dx, cell.y + toward.dy)
    if water.surface.ground.get(x, y) is none { continue }
    beside = Cell { x, y }
    gauge = @raised.get(beside)?.overflow() else water.gauge(beside, variant)
    if gauge.depth == 0 or gauge.above(0) <= own { continue }

    // What falls from a higher sill counts by its depth there, or rain on a wall would be a head.
    level = known.get(beside) else gauge.above(0)
    highest = max(highest, level - Int(max(gauge.ground - crest, 0)) * units_per_mm)
  }

  highest
}
