// The same rule as `cross`, to the last bit, for 16 faces at once. It's for the usual case: no
// gate, water under `quick_depth`, and ground that a Relief can describe. There a level is one
// 32-bit number, and floats hold every difference exactly.
//
// It's in four stages, `drive`, `resist`, `slow` and `pass`. Each is a long chain of instructions,
// and a caller keeps the processor busy by running the stages of different blocks side by side.
part of flow

pub const quick_depth = 1 << 24

// The ground's height in units, from a ceiling that's `headroom_mm` above the highest ground
// nearby. A wall reaches the ceiling, and water under `quick_depth` doesn't.
pub type Relief = i32 where -134_000_000 <= it <= 0
pub const headroom_mm = 17_000

pub data Sides { depth: [Held; lanes], relief: [Relief; lanes] }

pub type QuickMove = i32 where -quick_depth / 4 <= it <= quick_depth / 4
pub type Currents = [F32; lanes]
pub const still: Currents = [0.0; lanes]

// What `drive` leaves for the last stage. `most` is what may leave the cell that's upstream.
pub type Limits { most: [F32; lanes] = still, damped: Currents = still }
pub const no_limits = Limits {}

pub type Driven { pushed: Currents, inverse_root: [F32; lanes] }
pub type Resisted { pushed: Currents, friction: [F32; lanes] }
pub type Slowed { current: Currents }

// The depth of water over a face's sill. Where that's 0, nothing moves and the current dies.
pub inline fn depth_over_sill(from: Sides, to: Sides, k: Lane) -> i32 {
  max(from.level(k), to.level(k)) - max(from.relief[k], to.relief[k])
}

inline fn Sides.level(self, k: Lane) -> i32 { @depth[k] + @relief[k] }

pub inline fn drive(
  from: Sides,
  to: Sides,
  current: Currents,
  step: Step,
  edit limits: Limits,
) -> Driven {
  var pushed = still, most = still, damped = still, depth_bits = [u32(0); lanes]
  for k in 0..lanes {
    depth_bits[k] = F32(depth_over_sill(from, to, k)).bits()
    push = step.push * F32.from_bits(depth_bits[k]) * F32(from.level(k) - to.level(k))
    pushed[k] = current[k] + (1.0 + damping) * push
    damped[k] = damping * push
    sill = max(from.relief[k], to.relief[k])
    upstream = if pushed[k] < 0.0 { max(to.level(k), sill) } else { max(from.level(k), sill) }
    most[k] = F32((upstream - sill) >> 2)
  }

  (limits.most, limits.damped) = (most, damped)
  Driven { pushed, inverse_root: inverse_cube_roots(depth_bits) }
}

pub inline fn Driven.resist(self, step: Step) -> Resisted {
  var friction = still
  for k in 0..lanes {
    root = @inverse_root[k]
    squared = root * root
    friction[k] =
      (0.25 + step.drag * @pushed[k].abs() * root * squared * (squared * squared)).sqrt()
  }

  Resisted { pushed: @pushed, friction }
}

pub inline fn Resisted.slow(self) -> Slowed {
  Slowed { current: block_of(k => @pushed[k] / (0.5 + @friction[k])) }
}

pub inline fn Slowed.pass(
  self,
  limits: Limits,
  step: Step,
  edit currents: Currents,
) -> [QuickMove; lanes] {
  var moved: [QuickMove; lanes] = [0; lanes], current = still
  for k in 0..lanes {
    // A dry face's friction is infinite or NaN, and either way this makes its flow 0.
    allowed = limited(@current[k] * step.seconds, -limits.most[k], limits.most[k])
    moved[k] = i32(allowed.to_int_clamped(-quick_depth / 4, quick_depth / 4))
    current[k] = allowed * step.per_second - limits.damped[k]
  }

  currents = current
  moved
}

const half_weights = in_high_halves(-(0x1_0000 / 3))

fn in_high_halves(weight: Int) -> [i16; 2 * lanes] {
  var halves = [i16(0); 2 * lanes]
  for k in 0..lanes { halves[2 * k + 1] = i16(weight) }
  halves
}

// This is `inverse_cube_root`, with its guess written as a weighted sum of each float's two halves.
// That takes one instruction in place of three.
inline fn inverse_cube_roots(bits: [u32; lanes]) -> [F32; lanes] {
  var halves = [i16(0); 2 * lanes], roots = still
  for k in 0..2 * lanes { halves[k] = i16.wrap(bits[k / 2] >> (16 * (k % 2))) }
  for k in 0..lanes {
    low = i32(halves[2 * k]) * i32(half_weights[2 * k])
    high = i32(halves[2 * k + 1]) * i32(half_weights[2 * k + 1])
    guess = F32.from_bits(u32.wrap(0x54a2_1d2a +% (low +% high)))
    roots[k] = guess * (1.3345 - 0.33363 * F32.from_bits(bits[k]) * guess * (guess * guess))
  }

  roots
}
