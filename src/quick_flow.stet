// The same rule as `cross`, to the last bit, for 16 faces at once. It's for the usual case: no
// gate, water under `quick_depth`, and ground that a Relief can describe. There a level is one
// 32-bit number, and floats hold every difference exactly.
//
// It's in three stages, `drive`, `resist` and `pass`. Each is a long chain of instructions, and a
// caller keeps the processor busy by running the stages of different blocks side by side.
part of flow

import arrays

pub const quick_depth = 1 << 24

// The ground's height in units, from a ceiling that's `headroom_mm` above the highest ground
// nearby. A wall reaches the ceiling, and water under `quick_depth` doesn't.
pub type Relief = i32 where -134_000_000 <= it <= 0
pub const headroom_mm = 17_000

pub data Sides { depth: [Held; lanes], relief: [Relief; lanes] }

pub type QuickMove = i32 where -quick_depth / 4 <= it <= quick_depth / 4
pub type Currents = [F32; lanes]
pub const still: Currents = [0.0; lanes]

// `most` is what may leave the cell that the current comes from.
type Urge { push: Currents, pushed: Currents, most: [F32; lanes] }
pub type Driven { urge: Urge, inverse_root: [F32; lanes] }
pub type Resisted { urge: Urge, friction: [F32; lanes] }

// The depth of water over a face's sill. Where that's 0, nothing moves and the current dies.
pub inline fn depth_over_sill(from: Sides, to: Sides, k: Lane) -> i32 {
  max(from.level(k), to.level(k)) - max(from.relief[k], to.relief[k])
}

inline fn Sides.level(self, k: Lane) -> i32 { @depth[k] + @relief[k] }

pub inline fn drive(from: Sides, to: Sides, current: Currents, step: Step) -> Driven {
  var urge = Urge { push: still, pushed: still, most: still }, depth_bits = [u32(0); lanes]
  for k in 0..lanes {
    depth_bits[k] = F32(depth_over_sill(from, to, k)).bits()
    urge.push[k] = step.push * F32.from_bits(depth_bits[k]) * F32(from.level(k) - to.level(k))
    urge.pushed[k] = current[k] + (1.0 + damping) * urge.push[k]
    source = if urge.pushed[k] < 0.0 { to.level(k) } else { from.level(k) }
    urge.most[k] = F32(max(source - max(from.relief[k], to.relief[k]), 0) >> 2)
  }

  Driven { urge, inverse_root: inverse_cube_roots(depth_bits) }
}

pub inline fn Driven.resist(self, step: Step) -> Resisted {
  var friction = still
  for k in 0..lanes {
    root = @inverse_root[k]
    squared = root * root
    friction[k] =
      (0.25 + step.drag * @urge.pushed[k].abs() * root * squared * (squared * squared)).sqrt()
  }

  Resisted { urge: @urge, friction }
}

pub inline fn Resisted.pass(self, step: Step, edit currents: Currents) -> [QuickMove; lanes] {
  var moved: [QuickMove; lanes] = [0; lanes], current = still
  for k in 0..lanes {
    wanted = @urge.pushed[k] / (0.5 + @friction[k]) * step.seconds
    allowed = limited(wanted, -@urge.most[k], @urge.most[k])
    moved[k] = i32(allowed.to_int_clamped(-quick_depth / 4, quick_depth / 4))
    current[k] = allowed * step.per_second - damping * @urge.push[k]
  }

  currents = current
  moved
}

const half_weights: [i16; 2 * lanes] = arrays.filled_by(k => i16(k % 2 * -(0x1_0000 / 3)))

// This is `inverse_cube_root`, with its guess written as a weighted sum of each float's two halves.
// That takes one instruction in place of three.
inline fn inverse_cube_roots(bits: [u32; lanes]) -> [F32; lanes] {
  var halves = [i16(0); 2 * lanes], roots = still
  for k in 0..2 * lanes { halves[k] = i16.wrap(bits[k / 2] >> (16 * (k % 2))) }
  for k in 0..lanes {
    low = i32(halves[2 * k]) * i32(half_weights[2 * k])
    high = i32(halves[2 * k + 1]) * i32(half_weights[2 * k + 1])
    guess = F32.from_bits(u32.wrap(0x54a2_1d2a +% (low +% high)))
    roots[k] = guess * (1.3345 - 0.33363 * F32.from_bits(bits[k]) * guess * (guess * guess))
  }

  roots
}
