import ./flow { Physics }

const physics = Physics { cell_size: 5000, roughness: 0.03 }

fn patch_on(width: Size, height: Size, ground: fn(Cell) -> Height) -> Patch {
  Patch.dry(PackedGrid.filled_by(width, height, cell => ground(cell)), Cell { x: 0, y: 0 })
}

const dry_halo = Halo { north: dry_edge, south: dry_edge, west: dry_edge, east: dry_edge }

fn Patch.advance(edit self, halo: Halo = dry_halo) {
  var scratch = Scratch()
  _ = @step(physics.step(400), halo, edit scratch, copy self)
}

fn Patch.edge(self, toward: Direction) -> Edge {
  var borders: Borders = [dry_edge; 4]
  @post(edit borders)
  borders[Int(toward)]
}

test "a column of water spreads evenly, and none is lost" {
  var patch = patch_on(31, 31, _ => 0)
  patch.set_depth(15, 15, 3_000_000)
  for _ in 0..40 { patch.advance() }
  expect patch.stored() == 3_000_000
  expect patch.depth_at(17, 15) > 0
  for (x, y) in [(13, 15), (15, 13), (15, 17)] {
    expect patch.depth_at(x, y) == patch.depth_at(17, 15)
  }
}

test "water runs downhill, and leaves its peak behind" {
  var patch = patch_on(4, 1, cell => i32(3000 - 1000 * cell.x))
  patch.set_depth(0, 0, 500_000)
  for _ in 0..200 { patch.advance() }
  expect patch.depth_at(3, 0) > 495_000
  expect patch.peak_at(1, 0) > 100_000
}

test "a wave crosses a basin at the speed that theory gives" {
  // The basin is 160 m long, so a tilt reverses in 160 / sqrt(g * depth), or 36.1 and 57.1 s.
  (still_depth, ms) = each((2_000_000, 36_000), (800_000, 56_800))
  var patch = patch_on(32, 1, _ => 0)
  for x in 0..32 {
    tilt = 10_000.0 * (180.0 * (F64(x) + 0.5) / 32.0).to_radians().cos()
    patch.set_depth(x, 0, i32(still_depth + tilt.to_int_clamped()))
  }

  depths = List.filled_by(160, _ => {
    patch.advance()
    patch.depth_at(0, 0)
  })

  expect depths.find_min_by(depth => depth) == ms / 400 - 1
}

test "two patches agree on what crosses between them" {
  ground = PackedGrid.filled_by(64, 32, cell => i32(cell.x * cell.y % 7))
  var west = Patch.dry(ground, Cell { x: 0, y: 0 }), east = Patch.dry(ground, Cell { x: 32, y: 0 })
  west.set_depth(30, 31, 2_000_000)
  for _ in 0..20 {
    (from_west, from_east) = (west.edge(:east), east.edge(:west))
    west.advance(Halo { ..dry_halo, east: from_east })
    east.advance(Halo { ..dry_halo, west: from_west })
    expect west.stored() + east.stored() == 2_000_000
  }

  expect east.stored() > 0
}

test "a crest holds water back until it's topped" {
  crest: Height = each(1000, 900)
  var patch = patch_on(3, 1, _ => 0)
  patch.set_depth(0, 0, 1_000_000)
  patch.set_barrier(PackedGrid.filled_by(3, 1, _ => 0), 1, 0, Barrier { crest })
  for _ in 0..20 { patch.advance() }
  expect (patch.depth_at(0, 0) == 1_000_000) == (crest == 1000)
  expect patch.depth_at(0, 0) >= 900_000
}

test "rain misses walls, and a drain takes only what's there" {
  var patch = patch_on(3, 1, cell => if cell.x == 1 { wall } else { 0 })
  patch.set_depth(0, 0, 10)
  expect patch.open_cells == 2
  expect patch.end_spell(Weather { rain: 3, drain: 5 }, 1, 0).drained == 5 + 3
  expect patch.stored() == 8 and not patch.is_at_rest()
  expect patch.end_spell(Weather { rain: 0, drain: 9 }, 1, 0).drained == 8
  expect patch.is_at_rest()
}

test "a cell keeps the time at which it first flooded" {
  var patch = patch_on(2, 1, _ => 0)
  patch.set_depth(0, 0, 300)
  patch.set_depth(1, 0, 299)
  expect patch.peak_at(0, 0) == 300
  _ = patch.end_spell(Weather { rain: 0, drain: 0 }, 300, 10)
  _ = patch.end_spell(Weather { rain: 0, drain: 0 }, 300, 20)
  expect patch.flood_time_at(0, 0) == 10 and patch.flood_time_at(1, 0) is none
}

test "a cell that floods, dries and is packed within one spell still gets its time" {
  ground = PackedGrid.filled_by(1, 1, _ => 0)
  var patch = Patch.dry(ground, Cell { x: 0, y: 0 })
  _ = patch.end_spell(Weather { rain: 0, drain: 0 }, 300, 0)
  patch.set_depth(0, 0, 300)
  patch.advance()
  patch.set_depth(0, 0, 0)
  patch = patch.pack().unpack(ground)
  _ = patch.end_spell(Weather { rain: 0, drain: 0 }, 300, 10)
  expect patch.flood_time_at(0, 0) == 10
}
