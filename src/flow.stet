// How much water crosses the face between two neighboring cells in one step.
//
// This is the local inertial form of the shallow water equations (Bates, Horritt and Fewtrell,
// 2010). Each face has a current, which the difference in levels speeds up and Manning's friction
// slows down. Floats only decide how much to move. What moves is a whole number of units, which one
// cell loses and the other gains.
part quick_flow, proofs/weir

import ./block { Lane, block_of, lanes }
import ./units { Depth, Height, Held, max_depth, max_height, units_per_meter, units_per_mm, wall }

const gravity = 9.81

// The share of a cell that a wave may cross in a step. The scheme is unstable unless
// `2 * courant_number^2 * (1 + 2 * damping)` is less than 1.
const courant_number = 0.6

// Friction hardly slows ripples on deep water, and changes in the steps' length would pump them up
// into waves that are meters high. So each step overdoes its push by this share, and the next takes
// that back. This cancels out in steady flow, but soon flattens whatever changes from step to step.
const damping: F32 = 0.1

// Steps are sized for water at least this deep, in meters. A face passes at most a quarter of a
// cell's water in a step, so longer steps would hold shallow water to less than 2.6 m/s.
const least_design_depth = 4.0

// These equations leave out the momentum that water carries along. So where a flood, which travels
// at 5/3 of the water's speed, outruns its own ripples, they'd heap it into waves many times its
// true depth. Such water is *hastened*: push and friction both act on it faster, which leaves its
// steady speed as it was. Its ripples then travel as if it were deeper, though they're never
// hastened across more than this share of a cell in a step. That's twice the water's own limit,
// however short the steps are. With more, choppy water might never settle.
const ripple_reach = 0.5

// Each meter of a weir passes this many m3/s, times the head in meters to the power of 1.5.
const weir_coefficient = 1.7

// The side of a cell in millimeters. In a smaller cell, a step could be under a millisecond.
pub type CellSize = Int where 250 <= it <= 1_000_000

// Manning's n.
pub type Roughness = F64 where 0.01 <= it <= 1.0, "must be from 0.01 to 1"

pub data Physics { cell_size: CellSize, roughness: Roughness }

// What water has to top to get into or out of a cell: a closed gate, or else just the ground.
pub data Barrier {
  crest: Height,
  trapped: Trapped = 0,  // The cell's water that's held below the crest. The rest lies on top.
  drawdown: Depth = 0,   // Water dips as it runs over a gate, to this far below the upstream level.
}

// The cell on one side of a face.
pub data Side { depth: Depth, ground: Height, barrier: Barrier }

pub type Trapped = i32 where 0 <= it <= max_depth

// The range lets a cell's four moves be added up with no test for overflow.
pub type Move = i32 where -max_move <= it <= max_move
const max_move = max_depth / 4

// `current` is in units a second. Both are positive from the first cell to the second.
pub data Crossing { moved: Move, current: F32 }

// The factors that are the same for every face in a step.
pub type Step {
  seconds: F32,
  per_second: F32,
  push: F32,
  drag: F32,
  haste: F32,
  hastened_depth: F32,
  weir: F32,
}
  claim 0.0 < @per_second <= 1e4 and @push.abs() <= 1e15 and @haste.abs() <= 1e15

pub fn Physics.step(self, ms: Int) -> Step {
  require ms > 0

  seconds = F64(ms) / 1000.0
  meters = F64(@cell_size) / 1000.0
  ripple_speed = ripple_reach * meters / seconds

  // The powers of ten are there because depths and currents are in units, and not in meters.
  Step {
    seconds: F32(seconds),
    per_second: F32(1.0 / seconds),
    push: F32(gravity * seconds / (meters * meters) * 1e-6),
    drag: F32(gravity * seconds * @roughness * @roughness * meters * 1e8),
    haste: F32(6.0 * meters / (gravity * gravity * seconds * @roughness * @roughness) * 1e-2),
    hastened_depth: F32(ripple_speed * ripple_speed / gravity * 1e6),
    weir: F32(weir_coefficient * seconds / meters * 1e-3),
  }
}

// Returns the longest stable step, in milliseconds.
pub fn Physics.longest_step(self, deepest: Depth) -> Int {
  require deepest <= max_depth

  wave_speed = (gravity * max(F64(deepest) / F64(units_per_meter), least_design_depth)).sqrt()
  (courant_number * F64(@cell_size) / wave_speed).to_int(1)
    else panic("the smallest cell and the deepest water allow a step of a millisecond")
}

pub inline fn cross(from: Side, to: Side, current: F32, step: Step) -> Crossing {
  // A cell has four faces, so it can never give more than it has.
  claim -to.depth <= 4 * result.moved <= from.depth

  // Water that doesn't top a bank or a closed gate doesn't get past it.
  claim if from.depth <= max_depth and level(from) <= to.barrier.crest * units_per_mm {
    result.moved <= 0
  }

  claim if to.depth <= max_depth and level(to) <= from.barrier.crest * units_per_mm {
    result.moved >= 0
  }

  // What a gate holds below its crest stays there.
  claim -max(to.depth - to.barrier.trapped, 0)
    <= 4 * result.moved
    <= max(from.depth - from.barrier.trapped, 0)

  // Water that does top a gate is held to a weir's flow, in both directions.
  claim -weir_limit(to, from, step) <= result.moved <= weir_limit(from, to, step)

  sill = sill_between(from, to)
  (from_above, to_above) = (depth_above(from, sill), depth_above(to, sill))
  flow_depth = max(from_above, to_above)
  (deeper, higher) = (from.depth - to.depth, from.barrier.crest - to.barrier.crest)

  // Floats hold small numbers exactly, so `is_small` never changes an answer. The prover can't see
  // that, so those cases are spelled as the quick rule spells them.
  is_small = (max(from.depth, to.depth) < quick_depth)
    & (higher.abs() <= max_relief_mm)
    & (from.barrier.trapped == to.barrier.trapped)
  drop = if is_small {
    F32(deeper +% higher *% units_per_mm)
  } else {
    F32(deeper) - F32(from.barrier.trapped - to.barrier.trapped) + F32(higher) * F32(units_per_mm)
  }

  inverse_root = inverse_cube_root(F32(max(flow_depth, 1)))
  (push, drag) = forces(F32(flow_depth), inverse_root, drop, step)
  wanted = after_friction(current + (1.0 + damping) * push, inverse_root, drag) * step.seconds

  least = -min(to_above >> 2, weir_limit(to, from, step))
  most = min(from_above >> 2, weir_limit(from, to, step))
  allowed = limited(wanted, F32(least), F32(most))
  whole = (if is_small { allowed } else { wanted }).to_int_clamped(-max_move, max_move)
  Crossing {
    moved: min(max(i32(whole), least), most),
    current: allowed * step.per_second - damping * push,
  }
}

spec fn level(side: Side) -> Int {
  side.barrier.crest * units_per_mm + side.depth - side.barrier.trapped
}

inline fn sill_between(a: Side, b: Side) -> Height { max(a.barrier.crest, b.barrier.crest) }

inline fn depth_above(side: Side, sill: Height) -> Depth {
  // No water tops a rise of more than `max_depth`, and a greater one wouldn't fit in 32 bits.
  rise = max(min(sill - side.barrier.crest, max_depth / units_per_mm), 0)
  max(side.depth - side.barrier.trapped - rise * units_per_mm, 0)
}

inline fn Side.has_gate(self) -> Bool { @barrier.crest > @ground }

// Returns the most that may go from one cell to the other in a step, if either has a closed gate.
inline fn weir_limit(from: Side, to: Side, step: Step) -> Depth {
  most = over_weir(head_over(from, weir_crest(from, to)), step.weir)
  if from.has_gate() | to.has_gate() { most } else { i32.max_value() }
}

inline fn weir_crest(a: Side, b: Side) -> Height {
  if not a.has_gate() {
    b.barrier.crest
  } else if not b.has_gate() {
    a.barrier.crest
  } else {
    sill_between(a, b)
  }
}

inline fn head_over(side: Side, crest: Height) -> F32 {
  F32(depth_above(side, crest))
    + F32(max(side.barrier.crest - crest, 0)) * F32(units_per_mm)
    + F32(side.barrier.drawdown)
}

inline fn over_weir(head: F32, weir: F32) -> Depth {
  i32((weir * head * head.sqrt()).to_int_clamped(0, max_move))
}

// Returns a face's push and drag. They're hastened by six times the square of the Froude number
// that steady flow would have at this depth and slope. That's a little over twice (5/3)^2, since a
// face sees only half the square of a diagonal stream's speed.
inline fn forces(depth: F32, inverse_root: F32, drop: F32, step: Step) -> (F32, F32) {
  push = step.push * depth * drop
  squared = inverse_root * inverse_root
  haste =
    limited(step.haste * push.abs() * squared, 1.0, step.hastened_depth * inverse_root * squared)
  (push * haste, step.drag * haste)
}

// Solves `u + drag * u * |u| / depth^(7/3) = current` for u. Taking friction at the new speed, and
// not the old one, keeps thin sheets on steep streets from oscillating.
inline fn after_friction(current: F32, inverse_root: F32, drag: F32) -> F32 {
  current / (0.5 + friction(current, inverse_root, drag))
}

inline fn friction(current: F32, inverse_root: F32, drag: F32) -> F32 {
  squared = inverse_root * inverse_root
  (0.25 + drag * current.abs() * inverse_root * squared * (squared * squared)).sqrt()
}

// Within 0.2%, in a few vector instructions: it divides the exponent by -3 for a guess, and then
// takes one step of Newton's method.
inline fn inverse_cube_root(x: F32) -> F32 {
  high_half = i32(i16.wrap(x.bits() >> 16))
  guess = F32.from_bits(u32.wrap(0x54a2_1d2a +% high_half * -(0x1_0000 / 3)))
  guess * (1.3345 - 0.33363 * x * guess * (guess * guess))
}

// This is `clamp` without its handling of NaN, which takes several more vector instructions. If the
// limits cross, `least` wins.
inline fn limited(x: F32, least: F32, most: F32) -> F32 {
  capped = if x < most { x } else { most }
  if capped > least { capped } else { least }
}

// Whatever its neighbors hold and whatever the currents are, a cell isn't overdrawn.
pub proof fn no_cell_goes_negative(cell: Side, around: [Side; 4], currents: [F32; 4], step: Step) {
  claim cell.depth
      + cross(around[0], cell, currents[0], step).moved
      + cross(around[1], cell, currents[1], step).moved
      - cross(cell, around[2], currents[2], step).moved
      - cross(cell, around[3], currents[3], step).moved
    >= 0
}

// A face that's the side of a closed gate's cell passes at most 1.7 * width * head^1.5 m3/s.
pub proof fn gate_is_a_weir(from: Side, to: Side, gate: Side, physics: Physics, ms: Int) {
  require gate == from or gate == to,
    gate.barrier.crest > gate.ground,
    from.has_gate() or from.barrier.trapped == 0
  require 0 < ms <= 10_000, from.depth <= max_depth, level(from) > gate.barrier.crest * 1000

  spec head = level(from) + from.barrier.drawdown - gate.barrier.crest * 1000
  claim is_within_weir(weir_limit(from, to, physics.step(ms)), F64(head), physics, ms)

  spec rounded = head_over(from, weir_crest(from, to))
  weir_is_close(rounded, F64(head), physics, ms)
}

// That formula for one step, in units, with 0.01% for rounding.
spec fn is_within_weir(moved: i32, head: F64, physics: Physics, ms: Int) -> Bool {
  F64(moved) <= 1.0001 * 1.7e-3 * F64(ms) / F64(physics.cell_size) * head * head.sqrt()
}
