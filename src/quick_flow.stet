// The same rule as `cross`, to the last bit, for 16 faces at once. It's for the usual case: no
// gate, water under `quick_depth`, and ground that a Relief can describe. There a level is one
// 32-bit number, and floats hold every difference exactly.
//
// It's in four stages, `drive`, `resist`, `slow` and `pass`. Each is a long chain of instructions,
// and a caller keeps the processor busy by running the stages of different blocks side by side.
part of flow

pub const quick_depth = 1 << 24

// The ground's height in units, from a ceiling that's `headroom_mm` above the highest ground
// nearby. A wall reaches the ceiling, and water under `quick_depth` doesn't.
pub type Relief = i32 where -max_relief_mm * units_per_mm <= it <= 0
const max_relief_mm = 134_000
pub const headroom_mm = 17_000

pub data QuickSides { depth: [Held; lanes], relief: [Relief; lanes] }

pub type Currents = [F32; lanes]
pub const still: Currents = [0.0; lanes]

// What `drive` leaves for the last stage. A move has to be from `least` to `most`.
pub type Limits {
  least: [F32; lanes] = still,
  most: [F32; lanes] = still,
  damped: Currents = still,
}

pub const no_limits = Limits {}

pub type Driven { pushed: Currents, inverse_root: [F32; lanes], drag: [F32; lanes] }
pub type Resisted { pushed: Currents, friction: [F32; lanes] }
pub type Slowed { current: Currents }

// One lane of a QuickSides.
pub data QuickSide { depth: Held, relief: Relief }

pub spec fn QuickSides.at(self, k: Lane) -> QuickSide {
  QuickSide { depth: @depth[k], relief: @relief[k] }
}

// What the four stages come to, for one face. Each stage claims its part of that.
pub spec fn quick_cross(from: QuickSide, to: QuickSide, current: F32, step: Step) -> Crossing {
  opaque

  // A cell has four faces, so it can never give more than it has.
  claim -to.depth <= 4 * result.moved <= from.depth

  // Water that doesn't top a bank doesn't get past it.
  claim if from.relief + from.depth <= to.relief { result.moved <= 0 }
  claim if to.relief + to.depth <= from.relief { result.moved >= 0 }

  sill = max(from.relief, to.relief)
  (from_level, to_level) = (from.depth + from.relief, to.depth + to.relief)
  (from_above, to_above) = (max(from_level, sill) - sill, max(to_level, sill) - sill)
  flow_depth = F32(max(from_above, to_above))
  inverse_root = inverse_cube_root(flow_depth)
  (push, drag) = forces(flow_depth, inverse_root, F32(from_level - to_level), step)
  slowed = after_friction(current + (1.0 + damping) * push, inverse_root, drag)
  proof stays_within(slowed * step.seconds, -(to_above >> 2), from_above >> 2)
  passed(slowed, F32(-(to_above >> 2)), F32(from_above >> 2), damping * push, step)
}

spec fn passed(current: F32, least: F32, most: F32, damped: F32, step: Step) -> Crossing {
  allowed = limited(current * step.seconds, least, most)
  Crossing {
    moved: i32(allowed.to_int_clamped(-quick_depth / 4, quick_depth / 4)),
    current: allowed * step.per_second - damped,
  }
}

proof fn stays_within(wanted: F32, least: i32, most: i32) {
  require least <= 0 <= most

  spec allowed = limited(wanted, F32(least), F32(most))
  spec moved = allowed.to_int_clamped(-quick_depth / 4, quick_depth / 4)
  claim least <= moved <= most
  claim if max(-least, most) < quick_depth / 4 {
    moved == allowed.to_int_clamped(-max_move, max_move)
  }
}

// These give the current that a lane will have after friction.
pub spec fn Driven.slowed(self, k: Lane) -> F32 {
  opaque

  @pushed[k] / (0.5 + friction(@pushed[k], @inverse_root[k], @drag[k]))
}

pub spec fn Resisted.slowed(self, k: Lane) -> F32 { @pushed[k] / (0.5 + @friction[k]) }

pub spec fn Slowed.slowed(self, k: Lane) -> F32 { @current[k] }

// What crosses a lane's face, given that current.
pub spec fn Limits.crossing(self, slowed: F32, step: Step, k: Lane) -> Crossing {
  opaque

  passed(slowed, @least[k], @most[k], @damped[k], step)
}

// The depth of water over a face's sill. Where that's 0, nothing moves and the current dies.
pub inline fn depth_over_sill(from: QuickSides, to: QuickSides, k: Lane) -> i32 {
  max(from.level(k), to.level(k)) - max(from.relief[k], to.relief[k])
}

inline fn QuickSides.level(self, k: Lane) -> i32 { @depth[k] + @relief[k] }

pub inline fn drive(
  from: QuickSides,
  to: QuickSides,
  current: Currents,
  step: Step,
  edit limits: Limits,
) -> Driven {
  claim every k in 0..lanes {
    identical(
      limits.crossing(result.slowed(k), step, k),
      quick_cross(from.at(k), to.at(k), current[k], step),
    )
  }

  var drop = still, least = still, most = still, depth_bits = [u32(0); lanes]
  for k in 0..lanes {
    sill = max(from.relief[k], to.relief[k])
    (from_above, to_above) = (max(from.level(k), sill) - sill, max(to.level(k), sill) - sill)
    depth_bits[k] = F32(max(from_above, to_above)).bits()
    drop[k] = F32(from.level(k) - to.level(k))
    (least[k], most[k]) = (F32(-(to_above >> 2)), F32(from_above >> 2))
  }

  inverse_root = inverse_cube_roots(depth_bits)
  var pushed = still, damped = still, drags = still
  for k in 0..lanes {
    (push, drag) = forces(F32.from_bits(depth_bits[k]), inverse_root[k], drop[k], step)
    (pushed[k], damped[k], drags[k]) = (current[k] + (1.0 + damping) * push, damping * push, drag)
  }

  (limits.least, limits.most, limits.damped) = (least, most, damped)
  Driven { pushed, inverse_root, drag: drags }
}

pub inline fn Driven.resist(self) -> Resisted {
  claim every k in 0..lanes { identical(result.slowed(k), @slowed(k)) }

  var frictions = still
  for k in 0..lanes {
    frictions[k] = friction(@pushed[k], @inverse_root[k], @drag[k])
  }

  Resisted { pushed: @pushed, friction: frictions }
}

pub inline fn Resisted.slow(self) -> Slowed {
  claim every k in 0..lanes { identical(result.slowed(k), @slowed(k)) }

  Slowed { current: block_of(k => @pushed[k] / (0.5 + @friction[k])) }
}

pub inline fn Slowed.pass(
  self,
  limits: Limits,
  step: Step,
  edit currents: Currents,
) -> [Move; lanes] {
  claim every k in 0..lanes {
    crossing = limits.crossing(@slowed(k), step, k)
    result[k] == crossing.moved and identical(currents[k], crossing.current)
  }

  var moved: [Move; lanes] = [0; lanes], current = still
  for k in 0..lanes {
    // A dry face's friction is infinite or NaN, and either way this makes its flow 0.
    allowed = limited(@current[k] * step.seconds, limits.least[k], limits.most[k])
    moved[k] = i32(allowed.to_int_clamped(-quick_depth / 4, quick_depth / 4))
    current[k] = allowed * step.per_second - limits.damped[k]
  }

  currents = current
  moved
}

const half_weights = in_high_halves(-(0x1_0000 / 3))

fn in_high_halves(weight: Int) -> [i16; 2 * lanes] {
  var halves = [i16(0); 2 * lanes]
  for k in 0..lanes { halves[2 * k + 1] = i16(weight) }
  halves
}

// This is `inverse_cube_root`, with its guess written as a weighted sum of each float's two halves.
// That takes one instruction in place of three.
inline fn inverse_cube_roots(bits: [u32; lanes]) -> [F32; lanes] {
  claim every k in 0..lanes {
    x = F32.from_bits(bits[k])
    if x.bits() == bits[k] { identical(result[k], inverse_cube_root(x)) }
  }

  var halves = [i16(0); 2 * lanes], roots = still
  for k in 0..2 * lanes { halves[k] = i16.wrap(bits[k / 2] >> (16 * (k % 2))) }
  for k in 0..lanes {
    low = i32(halves[2 * k]) * i32(half_weights[2 * k])
    high = i32(halves[2 * k + 1]) * i32(half_weights[2 * k + 1])
    guess = F32.from_bits(u32.wrap(0x54a2_1d2a +% (low +% high)))
    roots[k] = guess * (1.3345 - 0.33363 * F32.from_bits(bits[k]) * guess * (guess * guess))
  }

  roots
}

// Whatever its neighbors hold and whatever the currents are, a cell isn't overdrawn.
pub proof fn no_cell_goes_negative_quickly(
  cell: QuickSide,
  around: [QuickSide; 4],
  currents: [F32; 4],
  step: Step,
) {
  claim cell.depth
      + quick_cross(around[0], cell, currents[0], step).moved
      + quick_cross(around[1], cell, currents[1], step).moved
      - quick_cross(cell, around[2], currents[2], step).moved
      - quick_cross(cell, around[3], currents[3], step).moved
    >= 0
}

// Whether the quick rule can stand in for a cell, under a ceiling at this height.
pub spec fn QuickSide.describes(self, side: Side, ceiling: Int) -> Bool {
  @depth == side.depth
    and @depth < quick_depth
    and side.barrier.crest == side.ground
    and side.barrier.trapped == 0
    and if side.ground == wall {
      @relief == 0 and @depth == 0
    } else {
      side.ground <= min(ceiling - headroom_mm, max_height)
        and @relief == (side.ground - ceiling) * units_per_mm
    }
}

pub const no_crossing = Crossing { moved: 0, current: 0.0 }

// With no water over its sill, a face moves nothing, and its current dies.
pub proof fn quick_face_is_dry(from: QuickSide, to: QuickSide, current: F32, step: Step) {
  require max(from.depth + from.relief, to.depth + to.relief) == max(from.relief, to.relief)
  claim identical(quick_cross(from, to, current, step), no_crossing)

  current_dies(F32(from.depth + from.relief - (to.depth + to.relief)), step)
}

pub proof fn face_is_dry(from: Side, to: Side, current: F32, step: Step) {
  require depth_above(from, sill_between(from, to)) == 0
  require depth_above(to, sill_between(from, to)) == 0
  claim identical(cross(from, to, current, step), no_crossing)

  spec deeper = from.depth - to.depth
  spec higher = from.barrier.crest - to.barrier.crest
  current_dies(F32(deeper +% higher *% units_per_mm), step)
  current_dies(
    F32(deeper) - F32(from.barrier.trapped - to.barrier.trapped) + F32(higher) * F32(units_per_mm),
    step,
  )
}

proof fn current_dies(drop: F32, step: Step) {
  require drop.abs() <= 1e12
  claim every depth in [F32(0), F32(1)] {
    push = forces(0.0, inverse_cube_root(depth), drop, step).0
    identical(F32(0) * step.per_second - damping * push, F32(0))
  }
}

// Wherever the quick rule applies, it has the plain rule's move and current, to the last bit.
pub proof fn rules_agree(
  from: (QuickSide, Side),
  to: (QuickSide, Side),
  ceiling: Int,
  current: F32,
  step: Step,
) {
  require from.0.describes(from.1, ceiling), to.0.describes(to.1, ceiling)
  claim identical(quick_cross(from.0, to.0, current, step), cross(from.1, to.1, current, step))

  spec sill = max(from.0.relief, to.0.relief)
  spec from_above = depth_above(from.1, sill_between(from.1, to.1))
  spec to_above = depth_above(to.1, sill_between(from.1, to.1))
  prove from_above == max(from.0.depth + from.0.relief, sill) - sill
  prove to_above == max(to.0.depth + to.0.relief, sill) - sill
  if from_above == 0 and to_above == 0 {
    quick_face_is_dry(from.0, to.0, current, step)
    face_is_dry(from.1, to.1, current, step)
  } else {
    prove from.1.ground != wall and to.1.ground != wall
    spec flow_depth = F32(max(from_above, to_above))
    spec drop = F32(from.0.depth + from.0.relief - (to.0.depth + to.0.relief))
    spec inverse_root = inverse_cube_root(flow_depth)
    spec acting = forces(flow_depth, inverse_root, drop, step)
    spec pushed = current + (1.0 + damping) * acting.0
    spec wanted = after_friction(pushed, inverse_root, acting.1) * step.seconds
    stays_within(wanted, -(to_above >> 2), from_above >> 2)
  }
}
