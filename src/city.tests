import ./fixtures { city_of }

fn town() -> City { city_of(["0 0 0 0", "0 0 0 0", "0 0 0 -9999"]) }

fn along(line: [Point]) -> List<(Int, Int)> {
  town().cells_along("it", line).map(cell => (Int(cell.x), Int(cell.y)))
}

test "the first row is the north one, and the grid's edges are inside it" {
  expect town().cell_at("it", (0.0, 0.0)) == Cell { x: 0, y: 2 }
  expect town().cell_at("it", (40.0, 30.0)) == Cell { x: 3, y: 0 }
}

// `corner` and `cell_size` are in meters, as a header has them.
fn square(cells: Size, corner: Str, cell_size: Str) -> City {
  header = "ncols {cells}\nnrows {cells}\nxllcorner {corner}\nyllcorner {corner}\n"
  City(raster.read(:ground, header + "cellsize {cell_size}\n" + "0 ".repeat(cells * cells)))
}

test "a line may end on an edge that floats can't hold exactly" {
  expect square(2, "524280.3", "5")
      .cells_along("Sea", [(524_280.3, 524_280.3), (524_290.3, 524_280.3)]).size
    == 2
}

test "any grid has its own corners, and nothing a millimeter beyond" (low: i32, extra_mm: u16) {
  (cells, cell_mm) = (each(1, 7), 250 + Int(extra_mm))
  city = square(cells, "{meters(low)}", "{meters(cell_mm)}")
  high = Int(low) + cells * cell_mm
  expect city.cell_at("it", (meters(low), meters(high))) == Cell { x: 0, y: 0 }
  expect city.cell_at("it", (meters(high), meters(low))) == Cell { x: cells - 1, y: cells - 1 }
  for beyond in [Int(low) - 1, high + 1] {
    expect city.cell_at("it", (meters(beyond), meters(low))) fails Invalid { .. }
    expect city.cell_at("it", (meters(low), meters(beyond))) fails Invalid { .. }
  }
}

fn meters(mm: Int) -> F64 { F64(mm) / 1000.0 }

test "a place has to be on the ground" {
  expect town().cell_at("pump", (-0.1, 5.0)) fails Invalid {
    message: "pump: (-0.1, 5) is outside the grid",
  }

  expect town().cell_at("pump", (35.0, 5.0)) fails Invalid {
    message: "pump: the ground has no data at (35, 5)",
  }

  expect along([(35.0, 5.0)]) fails Invalid { .. }
  expect along([]) fails Invalid { .. }
}

test "a line has each open cell that it crosses, once" {
  expect along([(5.0, 29.0), (35.0, 19.0)]) == [(0, 0), (1, 0), (2, 0), (3, 0), (3, 1)]
  expect along([(15.0, 5.0), (35.0, 5.0), (15.0, 5.0)]) == [(1, 2), (2, 2)]
  expect along([(15.0, 15.0)]) == [(1, 1)]
}

test "no point on a line is in a cell that was missed" (a: (u8, u8), b: (u8, u8)) {
  city = city_of(List<Str>.filled(6, "0 0 0 0 0 0"))
  from = (F64(a.0) / 4.3 + 0.01, F64(a.1) / 4.3 + 0.02)
  to = (F64(b.0) / 4.3 + 0.01, F64(b.1) / 4.3 + 0.02)
  cells = city.cells_along("it", [from, to])
  for step in 0..=97 {
    share = F64(step) / 97.0
    expect cells.has(
      city.cell_at("it", (from.0 + share * (to.0 - from.0), from.1 + share * (to.1 - from.1)))
    )
  }
}
