import random

const physics = Physics { cell_size: 5000, roughness: 0.03 }

fn open(depth: Depth, ground: Height) -> Side {
  Side { depth, ground, barrier: Barrier { crest: ground } }
}

test "the quick cube root is within 0.2% at every depth" {
  var depth = 1.0
  while depth <= F64(max_depth) {
    expect (F64(inverse_cube_root(F32(depth))) * depth.cbrt()).is_near(1.0, 0.002)
    depth *= 1.01
  }
}

test "steady flow down a slope follows Manning's formula" {
  depth: Depth = each(2000, 50_000, 600_000)
  fall: Height = each(1, 5, 40)
  step = physics.step(400)
  var last = Crossing { moved: 0, current: 0.0 }
  for _ in 0..5000 {
    last = cross(open(depth, fall), open(depth, 0), last.current, step)
  }

  // The current that's kept is already less the damping that the next step takes back.
  (push, _) = forces(F32(depth), inverse_cube_root(F32(depth)), F32(fall * 1000), step)
  passing = F64(last.current + damping * push)
  expected = (F64(depth) * 1e-6).pow(5.0 / 3.0) * (F64(fall) / 5000.0).sqrt() / 0.03
  expect (passing * 1e-6 * 5.0 / expected).is_near(1.0, 0.007)
  expect F64(last.moved).is_near(passing * 0.4, 1.0)
}

test "level water stays still over uneven ground" (ground: i16, rise: u16, above: u16) {
  low = open(i32(rise) * 1000 + i32(above), i32(ground))
  high = open(i32(above), i32(ground) + i32(rise))
  expect cross(low, high, 0.0, physics.step(400)) == Crossing { moved: 0, current: 0.0 }
}

test "water flows the same way in both directions" (a: Side, b: Side, current: i32) {
  there = cross(a, b, F32(current), physics.step(400))
  back = cross(b, a, -F32(current), physics.step(400))
  expect there == Crossing { moved: -back.moved, current: -back.current }
}

test "a current dies between dry cells" (a: Height, b: Height, current: i32) {
  expect cross(open(0, a), open(0, b), F32(current), physics.step(400))
    == Crossing { moved: 0, current: 0.0 }
}

test "steps get shorter as water gets deeper, down to a millisecond" {
  expect physics.longest_step(0) == 478
  expect physics.longest_step(16_000_000) == 239
  expect Physics { ..physics, cell_size: 250 }.longest_step(max_depth) == 1
}

// Covers every order of magnitude, and favors the limits.
fn any_amount(edit rng: random.Rng, most: Int) -> Int {
  match rng.below(8) {
    0 => 0
    1 => most
    else => rng.below(most + 1) >> rng.below(u64(most).bit_width())
  }
}

const lowest_mm = -134_000

// The ceiling is at the datum.
fn any_quick_side(edit rng: random.Rng) -> Side {
  if rng.below(10) == 0 { return open(0, wall) }
  depth = any_amount(edit rng, quick_depth - 1)
  open(i32(depth), i32(-headroom_mm - any_amount(edit rng, -lowest_mm - headroom_mm)))
}

fn quick_sides(sides: [Side]) -> QuickSides {
  QuickSides {
    depth: block_of<Held>(k => sides[k].depth),
    relief: block_of<Relief>(k => if sides[k].ground == wall { 0 } else { sides[k].ground * 1000 }),
  }
}

fn cross_quickly(
  from: QuickSides,
  to: QuickSides,
  step: Step,
  edit currents: Currents,
) -> [Move; lanes] {
  var limits = no_limits
  driven = drive(from, to, currents, step, edit limits)
  driven.resist().slow().pass(limits, step, edit currents)
}

test "the quick rule gives exactly the plain one's moves and currents" (seed: u32) {
  var rng = random.new(seed)
  for _ in 0..40 {
    roughness = F64(10 + any_amount(edit rng, 990)) / 1000.0
    cell_size = 250 + any_amount(edit rng, 999_750)
    step = Physics { cell_size, roughness }.step(1 + any_amount(edit rng, 9999))
    from = List.filled_by(lanes, _ => any_quick_side(edit rng))
    to = List.filled_by(lanes, _ => any_quick_side(edit rng))
    before = block_of(_ => F32(any_amount(edit rng, 1 << 44) * (2 * rng.below(2) - 1)) / 999.0)
    var after = copy before
    moved = cross_quickly(quick_sides(from), quick_sides(to), step, edit after)
    for k in 0..lanes {
      expect Crossing { moved: moved[k], current: after[k] }
        == cross(from[k], to[k], before[k], step)
    }
  }
}

test "both spellings of a small drop give the same float" (seed: u32) {
  var rng = random.new(seed)
  for _ in 0..1000 {
    deeper = any_amount(edit rng, quick_depth - 1) * (2 * rng.below(2) - 1)
    higher = any_amount(edit rng, max_relief_mm) * (2 * rng.below(2) - 1)
    expect F32(deeper + higher * 1000) == F32(deeper) + F32(higher) * 1000.0
  }
}

test "a current that isn't a finite number takes nothing from a dry cell" {
  var currents = [F32.from_bits(each(0x7f80_0000, 0xff80_0000, 0x7fc0_0000)); lanes]
  (dry, wet) = ([open(0, -20_000); lanes], [open(400, -20_000); lanes])
  moved = cross_quickly(quick_sides(dry), quick_sides(wet), physics.step(400), edit currents)
  expect moved == [0; lanes]
}
