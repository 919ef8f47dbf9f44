import random
import ./flow { Physics }
import ./plain_surface { PlainSurface }

const physics = Physics { cell_size: 5000, roughness: 0.03 }
const calm = Weather { rain: 0, drain: 0 }

fn flat(width: Size, height: Size) -> Surface {
  Surface(Frozen.of(PackedGrid.filled_by(width, height, _ => 0)), _ => 0)
}

fn Surface.shares(self) -> List<Int> { @territories.map(territory => territory.holdings.size) }

pub fn recent_peak(surface: Surface, variant: Variant, cell: Cell) -> i32 {
  surface.patch_at(variant, cell).recent_peak_at(cell.x % side, cell.y % side)
}

// Favors the cells at and near the patches' borders.
fn any_offset(edit rng: random.Rng, size: Size) -> Size {
  if rng.below(4) == 0 {
    rng.below(size)
  } else {
    (side * (1 + rng.below(2)) - 3 + rng.below(6)) % size
  }
}

fn expect_same(surface: Surface, plain: PlainSurface) {
  for at in 0..plain.depth.size {
    cell = Cell { x: at % plain.width, y: at / plain.width }
    expect surface.depth(cell) == plain.depth[at]
    expect surface.peak(cell) == plain.peak[at]
    expect surface.flood_time(cell) == plain.flooded_at[at]
  }

  expect surface.flooded_cells() == plain.flooded_at.count(time => time is not none)
}

test "patches, sleep and territories never alter a depth" (seed: u32) {
  set_time_limit(120s)
  var rng = random.new(seed)
  (width, height) = [(70, 36), (35, 67), (64, 32), (1, 70), (97, 2)][rng.below(5)]

  // A few pits are at the limit of the quick rule, or past it.
  pit = [-100, -116_971, -116_972, -9_000_000][rng.below(4)]
  ground = PackedGrid.filled_by(width, height, _ => if rng.below(12) == 0 {
    wall
  } else if rng.below(500) == 0 {
    i32(pit)
  } else {
    i32(rng.below(60) - 30)
  })

  var surface = Surface(Frozen.of(ground), _ => 0)
  var plain = PlainSurface(grid.Grid<Height>.filled_by(width, height, cell => ground.at(cell)))
  var expected_store = 0
  for time in 0..12 {
    for _ in 0..rng.below(10) {
      cell = Cell { x: any_offset(edit rng, width), y: any_offset(edit rng, height) }
      at = cell.y * width + cell.x
      if ground.at(cell) == wall { continue }
      match rng.below(5) {
        0 => {
          depth = [0, 3, 80_000, 4_000_000, flow.quick_depth - 1, 90_000_001][rng.below(6)]
          expected_store += depth - plain.depth[at]
          surface.set_depth(cell, i32(depth), 0)
          plain.set_depth(at, depth)
        }
        1 => {
          rise = i32(rng.below(3) * 50)
          plain.barrier[at] = Barrier {
            crest: ground.at(cell) + rise,
            trapped: rise * i32(rng.below(3) * 500),
            drawdown: i32(rng.below(2) * 20_000),
          }

          surface.set_barrier(cell, plain.barrier[at], 0)
        }
        else => {
          step = physics.step(100 + rng.below(400))
          surface.step(step)
          plain.step(step)
          expect Int(surface.deepest[0]) == plain.depth.max()
        }
      }
    }

    weather = Weather {
      rain: u16([0, 0, 40][rng.below(3)]),
      drain: u16([0, 40, 60_000, 60_000][rng.below(4)]),
    }

    (rained, drained) = plain.end_spell(weather.rain, weather.drain, 5000, i32(time))
    expected_store += rained - drained
    expect surface.end_spell(weather, 5000, i32(time))[0]
      == Tally { rained, drained, stored: expected_store }
    if rng.below(3) > 0 { surface.redraw(1 + rng.below(7)) }
    expect_same(surface, plain)
  }
}

test "a patch wakes when water reaches it, and sleeps once it has dried" {
  var surface = flat(96, 1)
  expect surface.shares() == [0]
  surface.set_depth(Cell { x: 30, y: 0 }, 60_000, 0)
  expect surface.shares() == [1]
  surface.step(physics.step(400))
  _ = surface.end_spell(calm, 1, 0)
  surface.redraw(2)
  expect surface.shares() == [1, 1]

  // It stays awake until its currents have died too.
  _ = surface.end_spell(Weather { rain: 0, drain: 60_000 }, 1, 0)
  surface.redraw(2)
  expect surface.shares() == [1, 0]
  surface.step(physics.step(400))
  _ = surface.end_spell(calm, 1, 0)
  surface.redraw(2)
  expect surface.shares() == [0, 0]
}

test "rain wakes patches only if the drains can't take it" {
  var surface = flat(96, 96)
  expect surface.end_spell(Weather { rain: 5, drain: 5 }, 1, 0)[0]
    == Tally { rained: 5 * 96 * 96, drained: 5 * 96 * 96, stored: 0 }
  expect surface.shares() == [0]
  expect surface.end_spell(Weather { rain: 6, drain: 5 }, 1, 0)[0].stored == 96 * 96
  surface.redraw(4)
  expect surface.shares() == [3, 2, 2, 2]
}

test "a gate on a patch's border holds from both sides" {
  var surface = flat(64, 1)
  (gate, water) = each((31, 32), (32, 31))
  surface.set_barrier(Cell { x: gate, y: 0 }, Barrier { crest: 5000 }, 0)
  surface.set_depth(Cell { x: water, y: 0 }, 1_000_000, 0)
  for _ in 0..5 { surface.step(physics.step(400)) }
  expect surface.peak(Cell { x: gate, y: 0 }) == 0
  expect surface.end_spell(calm, 1, 0)[0].stored == 1_000_000
}

test "territories are equal in work, and not in patches" {
  var surface = flat(32, 8 * 32)
  for y in 0..31 {
    for x in 0..32 { surface.set_depth(Cell { x, y }, 1, 0) }
  }

  for y in 48..8 * 32 by 32 { surface.set_depth(Cell { x: 16, y }, 1, 0) }
  surface.redraw(2)
  expect surface.shares() == [1, 7]
}

test "a patch that water never reaches is never built" {
  var surface = flat(96, 1)
  surface.set_depth(Cell { x: 3, y: 0 }, 60_000, 0)
  surface.step(physics.step(400))
  _ = surface.end_spell(calm, 1, 0)
  expect surface.directory.states.count(state => state is :untouched) == 2
  far = Cell { x: 67, y: 0 }
  expect surface.depth(far) == 0 and surface.peak(far) == 0 and surface.flood_time(far) is none
}

test "sharing patches among variants never alters a depth" (seed: u32) {
  set_time_limit(120s)
  var rng = random.new(seed)
  (width, height) = [(100, 2), (2, 100), (34, 34)][rng.below(3)]
  heights = grid.Grid<Height>.filled_by(width, height, _ => i32(rng.below(20)))
  var all = Surface.dry(Frozen.of(PackedGrid.filled_by(width, height, cell => heights.at(cell))))
  all.branch(0b1111)
  var surfaces: List<Surface> = [all], plains = List.filled(max_variants, PlainSurface(heights))
  for time in 0..6 {
    for _ in 0..rng.below(14) {
      cell = Cell { x: any_offset(edit rng, width), y: any_offset(edit rng, height) }
      (at, chosen, amount) =
        (cell.y * width + cell.x, u8(rng.below(16)), i32([0, 30, 900_000][rng.below(3)]))
      which = rng.below(surfaces.size)
      variants = surfaces[which].variants
      match rng.below(16) {
        0 => if variants & chosen != 0 and variants & ~chosen != 0 {
          other = surfaces[which].park(variants & chosen).resume()
          surfaces.push(other)
        }
        1..=3 => for variant in members(variants & chosen) {
          surfaces[which].set_depth(cell, amount, variant)
          plains[variant].set_depth(at, amount)
        }
        4 => for variant in members(variants & chosen) {
          plains[variant].barrier[at] = Barrier { crest: 500, drawdown: amount }
          surfaces[which].set_barrier(cell, plains[variant].barrier[at], variant)
        }
        5 | 6 => {
          surfaces[which].pour(cell, amount)
          for variant in members(variants) { plains[variant].pour(at, amount) }
        }
        else => {
          surfaces[which].step(physics.step(400))
          for variant in members(variants) {
            plains[variant].step(physics.step(400))
            expect Int(surfaces[which].deepest[variant]) == plains[variant].depth.max()
          }
        }
      }
    }

    weather = Weather {
      rain: u16(40 * rng.below(2)),
      drain: u16([0, 60_000, 60_000][rng.below(3)]),
    }

    for edit surface in surfaces {
      tallies = surface.end_spell(weather, 5000, i32(time))
      if rng.below(4) > 0 { surface.redraw(1 + rng.below(4)) }
      for variant in members(surface.variants) {
        edit plain = plains[variant]
        (rained, drained) = plain.end_spell(weather.rain, weather.drain, 5000, i32(time))
        expect tallies[variant] == Tally { rained, drained, stored: plain.depth.sum() }
        var alone = copy surface
        if alone.variants != only(variant) { alone = alone.park(only(variant)).resume() }
        expect_same(alone, plain)
      }
    }
  }
}

test "variants share a patch until they differ in it, and again once they're alike" {
  var surface = Surface(Frozen.of(PackedGrid.filled_by(96, 1, _ => 0)), _ => 100_000)
  surface.branch(0b111)
  surface.pour(Cell { x: 50, y: 0 }, 7)
  expect surface.awake_patches() == 3
  for variant in 1..=2 { surface.set_depth(Cell { x: 30, y: 0 }, 900_000, variant) }
  expect surface.awake_patches() == 5
  surface.redraw(1)
  surface.step(physics.step(400))
  expect surface.awake_patches() == 4
  surface.step(physics.step(400))
  expect surface.awake_patches() == 5
}

test "a patch that dries while its plan waits has that spell's peak, and none in the next" {
  var surface = flat(64, 1)
  (watched, unwatched) = (Cell { x: 3, y: 0 }, Cell { x: 40, y: 0 })
  surface.branch(0b111)
  for cell in [watched, unwatched] {
    surface.set_depth(cell, 700, 2)
    surface.set_depth(cell, 0, 2)
  }

  var waited = surface.park(0b110).resume()
  waited.step(physics.step(400))
  _ = waited.park(0b010)
  _ = waited.end_spell(calm, 500, 0)
  expect recent_peak(waited, 2, watched) == 700 and waited.patch_at(2, watched).was_recently_wet()
  waited.restart_peaks(Set<PatchId>.of([0]))
  expect recent_peak(waited, 2, watched) == 0 and not waited.patch_at(2, watched).was_recently_wet()
  expect waited.peak(watched) == 700 and recent_peak(waited, 2, unwatched) == 700
}
