import random
import ./fixtures { city_of }
import ./storm { Storm }
import ./water { Water }

fn town() -> City { city_of(["0 0 0 0", "0 0 0 0", "0 0 0 -9999"]) }

fn along(line: [Point]) -> List<(Int, Int)> {
  town().cells_along("it", line).map(cell => (Int(cell.x), Int(cell.y)))
}

test "the first row is the north one, and the grid's edges are inside it" {
  expect town().cell_at("it", (0.0, 0.0)) == Cell { x: 0, y: 2 }
  expect town().cell_at("it", (40.0, 30.0)) == Cell { x: 3, y: 0 }
}

// `corner` and `cell_size` are in meters, as a header has them.
fn square(cells: Size, corner: Str, cell_size: Str) -> City {
  header = "ncols {cells}\nnrows {cells}\nxllcorner {corner}\nyllcorner {corner}\n"
  City(raster.read(:ground, header + "cellsize {cell_size}\n" + "0 ".repeat(cells * cells)))
}

test "a line may end on an edge that floats can't hold exactly" {
  expect square(2, "524280.3", "5")
      .cells_along("Sea", [(524_280.3, 524_280.3), (524_290.3, 524_280.3)]).size
    == 2
}

test "any grid has its own corners, and nothing a millimeter beyond" (low: i32, extra_mm: u16) {
  (cells, cell_mm) = (each(1, 7), 250 + Int(extra_mm))
  city = square(cells, "{meters(low)}", "{meters(cell_mm)}")
  high = Int(low) + cells * cell_mm
  expect city.cell_at("it", (meters(low), meters(high))) == Cell { x: 0, y: 0 }
  expect city.cell_at("it", (meters(high), meters(low))) == Cell { x: cells - 1, y: cells - 1 }
  for beyond in [Int(low) - 1, high + 1] {
    expect city.cell_at("it", (meters(beyond), meters(low))) fails Invalid { .. }
    expect city.cell_at("it", (meters(low), meters(beyond))) fails Invalid { .. }
  }
}

fn meters(mm: Int) -> F64 { F64(mm) / 1000.0 }

test "a place has to be on the ground" {
  expect town().cell_at("pump", (-0.1, 5.0)) fails Invalid {
    message: "pump: (-0.1, 5) is outside the grid",
  }

  expect town().cell_at("pump", (35.0, 5.0)) fails Invalid {
    message: "pump: the ground has no data at (35, 5)",
  }

  expect along([(35.0, 5.0)]) fails Invalid { .. }
  expect along([]) fails Invalid { .. }
}

test "a line has each open cell that it crosses, once" {
  expect along([(5.0, 29.0), (35.0, 19.0)]) == [(0, 0), (1, 0), (2, 0), (3, 0), (3, 1)]
  expect along([(15.0, 5.0), (35.0, 5.0), (15.0, 5.0)]) == [(1, 2), (2, 2)]
  expect along([(15.0, 15.0)]) == [(1, 1)]
}

test "no point on a line is in a cell that was missed" (a: (u8, u8), b: (u8, u8)) {
  city = city_of(List<Str>.filled(6, "0 0 0 0 0 0"))
  from = (F64(a.0) / 4.3 + 0.01, F64(a.1) / 4.3 + 0.02)
  to = (F64(b.0) / 4.3 + 0.01, F64(b.1) / 4.3 + 0.02)
  cells = city.cells_along("it", [from, to])
  for step in 0..=97 {
    share = F64(step) / 97.0
    expect cells.has(
      city.cell_at("it", (from.0 + share * (to.0 - from.0), from.1 + share * (to.1 - from.1)))
    )
  }
}

// Quarters of a cell east and south of the north-west corner, in a grid of 4 cells by 4.
type Quarters = (Int, Int)

// The plain version. It looks at a line wherever it could meet a side, and halfway between those.
// Returns the cells that it covers, and those that a river would.
fn plain_cover(line: [Quarters]) -> (Set<Cell>, Set<Cell>) {
  var last = Cell { x: min(line[0].0 / 4, 3), y: min(line[0].1 / 4, 3) }
  var covered = Set.of([last]), run_through = Set<Cell>()
  for at in 1..line.size {
    (from, dx, dy) = (line[at - 1], line[at].0 - line[at - 1].0, line[at].1 - line[at - 1].1)
    if dx == 0 and dy == 0 { continue }
    looks = 2 * max(dx.abs(), 1) * max(dy.abs(), 1)
    for look in 0..=looks {
      cell = Cell {
        x: min((from.0 * looks + dx * look) / (4 * looks), 3),
        y: min((from.1 * looks + dy * look) / (4 * looks), 3),
      }

      _ = covered.add(cell)
      if look % 2 == 1 { _ = run_through.add(cell) }
      if cell.x != last.x and cell.y != last.y {
        (a, b) = (Cell { x: cell.x, y: last.y }, Cell { x: last.x, y: cell.y })
        _ = covered.add(if a.y > b.y { a } else { b })
      }

      last = cell
    }
  }

  (covered, if run_through.is_empty() { covered } else { run_through })
}

fn wetted_by_river(city: City, line: [Point]) -> Set<Cell> {
  points = line.map(point => "[{point.0}, {point.1}]").join(", ")
  text = """
    \{"minutes": 1, "rivers": [\{"name": "r", "line": [{points}], "m3_per_second": [[0, 50]]}]}
    """
  var storm = Storm.read(text, city), water = Water(city, none)
  storm.feed_rivers(edit water, 0, 1000)
  cells = List.filled_by(16, at => Cell { x: at % 4, y: at / 4 })
  Set.of(cells.filter(cell => water.surface.depth(cell) > 0))
}

test "on any map, a line covers what the plain version says, either way round" (seed: u32) {
  var rng = random.new(seed)
  low_mm = [0, rng.below(20_000_000_000) - 10_000_000_000][rng.below(2)]
  cell_mm = [300, 10_000, 1_000_000, 250 + rng.below(30_000)][rng.below(4)]
  city = square(4, "{meters(low_mm)}", "{meters(cell_mm)}")
  for _ in 0..20 {
    apart = [1, 2, 4][rng.below(3)]
    line = List<Quarters>.filled_by(1 + rng.below(4), _ => {
      (apart * rng.below(16 / apart + 1), apart * rng.below(16 / apart + 1))
    })

    points = line.map(((x, y)) => {
      (meters(4 * low_mm + x * cell_mm) / 4.0, meters(4 * low_mm + (16 - y) * cell_mm) / 4.0)
    })

    (covered, by_river) = plain_cover(line)
    path = city.path_along("it", points)
    expect Set.of(path) == covered and city.path_along("it", points.reversed()) == path.reversed()
    expect path[0] == city.cell_at("it", points[0])
    for at in 1..path.size {
      expect (path[at].x - path[at - 1].x).abs() + (path[at].y - path[at - 1].y).abs() == 1
    }

    expect wetted_by_river(city, points) == by_river
    expect wetted_by_river(city, points.reversed()) == by_river
  }
}

test "a line that misses a corner by a micrometer doesn't go through it" {
  expect along([(5.0, 25.0), (15.0, 15.0)]) == [(0, 0), (0, 1), (1, 1)]
  expect along([(5.0, 25.0), (15.0, 15.000_001)]) == [(0, 0), (1, 0), (1, 1)]
}

test "a line covers the same cells either way, with ends nearly on a side or an edge" (seed: u32) {
  var rng = random.new(seed)
  city = square(4, "0", "{1.0 / 3.0}")
  for _ in 0..20 {
    near = List.filled_by(4, _ => {
      F64(rng.below(9)) / 6.0 + (rng.float() - 0.5) * [0.0, 1e-15, 2e-6, 9e-4][rng.below(4)]
    })

    line = [(near[0], near[1]), (near[2], near[3])]
    expect city.path_along("it", line.reversed()) == city.path_along("it", line).reversed()
    expect wetted_by_river(city, line.reversed()) == wetted_by_river(city, line)
  }
}
