const header = "ncols 3\nnrows 2\nxllcorner 100.5\nyllcorner -20\ncellsize 2\nNODATA_value -9999\n"
const frame = Frame { width: 3, height: 2, west: 100.5, south: -20.0, cell_meters: 2.0 }

fn Raster.cells(self) -> List<i32> {
  List.filled_by(6, at => i32(@grid.at(Cell { x: at % 3, y: at / 3 })))
}

fn complaint(text: Str) -> Text {
  _ = read_ground(text) catch e { return e.message }
  "none"
}

test "heights are read to the millimeter, and missing ones are walls" {
  ground = read_ground(header + "1 -2.5 0.0006\n-9999 1e1 -10000\n")
  expect ground.frame == frame and frame.cell_size() == 2000
  expect ground.cells() == [1000, -2500, 1, wall, 10_000, -10_000_000]
}

test "other programs' spellings are read" {
  ground = read_ground(
    "\u{feff}NCOLS\t3\r\nNROWS   2\r\nXLLCENTER 101.5\r\nYLLCENTER -19\r\nCELLSIZE 2.0\r\n"
      + "nodata_value nan\r\n nan 2 3 4\r\n 5 6"
  )
  expect ground.frame == frame
  expect ground.cells()[..2] == [wall, 2000]
}

test complaint {
  ""                       => "the header has no ncols"
  "ncols x"                => "expected a number after ncols"
  "ncols 1.5"              => "ncols must be a whole number above 0"
  header + "ncols 3"       => "the header has ncols twice"
  header + "1 2 3 4 5"     => "expected 3 by 2 cells, but found 5"
  header + "1 2 3 4 5 6 7" => "expected 3 by 2 cells, but found 7"
  header + "1 2 3 4 x"     => "row 2, column 2: expected a height from -10000 to 10000 m"
  header + "20000"         => "row 1, column 1: expected a height from -10000 to 10000 m"
  header + "nan"           => "row 1, column 1: expected a height from -10000 to 10000 m"
}

test "a grid in degrees is refused, and so is a negative depth" {
  expect complaint(header.replace("size 2", "size 0.0001")).contains("degrees")
  expect read_depths(header + "0 0 0 0 0 -0.001") fails Invalid { .. }
}

test "depths read back exactly" (depths: [Depth; 6]) {
  var text = List<u8>()
  frame.write(cell => depths[cell.y * 3 + cell.x], piece => text.extend(piece))
  if depths.all(depth => depth <= max_depth) {
    read_back = read_depths(text)
    expect read_back.frame == frame and read_back.cells() == depths
  } else {
    expect read_depths(text) fails Invalid { .. }
  }
}

test "numbers are written plainly" {
  values: [Size?; 6] = [0, 1, 1_500_000, none, 20_000_000, 10_010]
  var text = List<u8>()
  frame.write(cell => values[cell.y * 3 + cell.x], piece => text.extend(piece))
  expect text.utf8_lossy() == header + "0 0.000001 1.5\n-9999 20 0.01001\n"
}
