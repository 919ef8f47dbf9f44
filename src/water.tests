import random
import ./fixtures { city_of, city_on }
import ./flow { Physics }
import ./plain_surface { PlainSurface }
import ./surface { recent_peak }

const west = Cell { x: 0, y: 0 }
const east = Cell { x: 1, y: 0 }

test "each way in and out has its own line in the books" {
  var water = Water(city_of(["0 -1"]), PackedGrid.filled_by(2, 1, _ => 100))
  water.add_from_river(west, 50)
  water.add_tide([east])
  water.hold_tides([-998])
  water.pump(west, east, 20, 0)
  water.pump(west, none, 30, 0)
  water.hold_tides([-5000])
  water.end_spell(Weather { rain: 4, drain: 7 }, 1, 0)
  expect water.ledger() == Ledger {
    started: 200,
    rain: 8,
    rivers: 50,
    tide_in: 1900,
    tide_out: 2020,
    drained: 11,
    pumped_out: 30,
    stored: 97,
  }
}

test "water may not be poured or flow deeper than the limit" {
  var water = Water(city_of(["0 -900"]), PackedGrid.filled_by(2, 1, _ => max_depth))
  expect water.add_from_river(west, 1) fails TooDeep {}
  expect water.step(Physics { cell_size: 10_000, roughness: 0.03 }.step(50)) fails TooDeep {}
}

test "a tide may not be deeper than the limit" {
  var water = Water(city_of(["0 -900"]), none)
  water.add_tide([west, east])
  water.hold_tides([100_000])
  expect water.hold_tides([100_001]) fails TooDeep {}
  step = Physics { cell_size: 10_000, roughness: 0.03 }.step(50)
  expect water.step(step, [9_000_000]) fails TooDeep {}
}

test "holding the tides in a step is the same as holding them after it" {
  var together = Water(city_of(["0 -1"]), PackedGrid.filled_by(2, 1, _ => 100_000))
  together.add_tide([east])
  var apart = copy together
  (step, level) = (Physics { cell_size: 10_000, roughness: 0.03 }.step(500), i32(each(-2000, 300)))
  together.step(step, [level])
  apart.step(step)
  apart.hold_tides([level])
  expect together.ledger() == apart.ledger() and together.surface.deepest == apart.surface.deepest
  expect together.surface.depth(east) == apart.surface.depth(east)
  expect together.surface.peak(east) == apart.surface.peak(east)
}

test "a paused peak has the water that was there, and later what turns out not to be passing" {
  var water = Water(city_of(["0 0"]), none)
  water.set_passing(west, 30, 0)
  water.add_from_river(west, 100)
  expect water.surface.peak(west) == 70
  water.pause_peak(west, 0)
  water.add_from_river(west, 50)
  expect water.surface.peak(west) == 100
  water.set_passing(west, 20, 0)
  expect water.surface.peak(west) == 130
}

// One plan's water, with books that are kept a cell at a time.
data PlainWater { surface: PlainSurface, ledger: Ledger = Ledger {} }

fn PlainWater.depth(self, cell: Cell) -> Int { @surface.depth[cell.y * @surface.width + cell.x] }

fn PlainWater.add(edit self, cell: Cell, amount: Int) {
  @surface.pour(cell.y * @surface.width + cell.x, amount)
}

fn PlainWater.hold_tides(edit self, tides: [Cell], levels: [Height]) {
  for tide, level in levels {
    cell = tides[tide]
    depth = max(Int(level) - @surface.ground[cell.y * @surface.width + cell.x], 0) * 1000
    @ledger.tide_in += max(depth - @depth(cell), 0)
    @ledger.tide_out += max(@depth(cell) - depth, 0)
    @add(cell, depth - @depth(cell))
  }
}

fn Water.expect_same(self, variant: Variant, plain: PlainWater) {
  var alone = copy self
  if alone.surface.variants != only(variant) { alone = alone.park(only(variant)).resume() }
  expect alone.ledger() == Ledger { ..plain.ledger, stored: plain.surface.depth.sum() }
  for at, depth in plain.surface.depth {
    cell = Cell { x: at % plain.surface.width, y: at / plain.surface.width }
    expect alone.surface.depth(cell) == depth
    expect alone.surface.peak(cell) == plain.surface.peak[at]
    expect recent_peak(alone.surface, variant, cell) == plain.surface.recent_peak[at]
    expect alone.surface.flood_time(cell) == plain.surface.flooded_at[at]
  }
}

// This covers what the proofs leave out: adding up the books, and switching to the plain rule in
// time, whether a river, a pump or a tide brings the deep water.
test "each plan's water and books match a plain version's" (seed: u32) {
  set_time_limit(120s)
  var rng = random.new(seed)
  (width, height) = [(36, 2), (2, 36)][rng.below(2)]

  // These lie on both sides of the border between two patches.
  var cells = List.filled_by(8, n => if width > height {
    Cell { x: 30 + n / 2, y: n % 2 }
  } else {
    Cell { x: n % 2, y: 30 + n / 2 }
  })

  rng.shuffle(edit cells)
  tides = cells[..rng.below(3)]
  heights = grid.Grid<Height>.filled_by(width, height, cell => {
    if rng.below(4) == 0 and not cells.has(cell) { wall } else { i32(rng.below(300)) }
  })

  ground = PackedGrid.filled_by(width, height, cell => heights.at(cell))
  var all = Water(city_on(ground, 5.0), none)
  for cell in tides { all.add_tide([cell]) }
  all.branch(0b111)
  var waters: List<Water> = [all]
  var plains = List.filled(3, PlainWater { surface: PlainSurface(heights) })
  for time in 0..48 {
    which = rng.below(waters.size)
    variants = waters[which].surface.variants
    chosen = members(variants).list()[rng.below(variants.count_ones())]
    (cell, other) = (cells[rng.below(8)], cells.get(rng.below(12)))
    levels = tides.map(_ => Height(i32([-50, 320, 320, 40_001][rng.below(4)])))
    match rng.below(14) {
      0 => if variants != only(chosen) {
        parted = waters[which].park(only(chosen)).resume()
        waters.push(parted)
      }
      1 | 2 => {
        amount = [7, 400_000, 9_000_001, 50_000_001][rng.below(4)]
        waters[which].add_from_river(cell, amount)
        for variant in members(variants) {
          plains[variant].add(cell, amount)
          plains[variant].ledger.rivers += amount
        }
      }
      3 | 4 => {
        edit plain = plains[chosen]
        amount = plain.depth(cell) / (1 + rng.below(2))
        waters[which].pump(cell, other, i32(amount), chosen)
        plain.add(cell, -amount)
        if other is some(outlet) {
          plain.add(outlet, amount)
        } else {
          plain.ledger.pumped_out += amount
        }
      }
      5 => {
        waters[which].hold_tides(levels)
        for variant in members(variants) { plains[variant].hold_tides(tides, levels) }
      }
      6 | 7 => {
        weather = Weather { rain: u16(40 * rng.below(2)), drain: u16(60_000 * rng.below(2)) }
        waters[which].end_spell(weather, 5000, i32(time))
        for variant in members(variants) {
          edit plain = plains[variant]
          (rained, drained) = plain.surface.end_spell(weather.rain, weather.drain, 5000, i32(time))
          plain.ledger.rain += rained
          plain.ledger.drained += drained
          waters[which].expect_same(variant, plain)
        }

        if rng.below(3) == 0 { continue }
        waters[which].restart_peaks(Set<PatchId>.of([0, 1]))
        for variant in members(variants) { plains[variant].surface.restart_peaks() }
      }
      8 => waters[which].redraw(1 + rng.below(3))
      9 | 10 => {
        amount = [0, 398_000, max_depth][rng.below(3)]
        waters[which].set_passing(cell, i32(amount), chosen)
        if not tides.has(cell) {
          plains[chosen].surface.set_passing(cell.y * width + cell.x, amount)
        }
      }
      else => {
        step = Physics { cell_size: 5000, roughness: 0.03 }.step(100)
        next_tides = levels[..levels.size * rng.below(2)]
        waters[which].step(step, next_tides)
        for variant in members(variants) {
          edit plain = plains[variant]
          plain.surface.step(step)
          stepped = plain.surface.depth.max() else 0
          plain.hold_tides(tides, next_tides)
          expect waters[which].surface.deepest[variant]
            == max(stepped, plain.surface.depth.max() else 0)
        }
      }
    }
  }
}
