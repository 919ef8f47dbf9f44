import sim
import ./grid

const header = "ncols 3\nnrows 2\nxllcorner 100.5\nyllcorner -20\ncellsize 2\nNODATA_value -9999\n"
const frame = Frame { width: 3, height: 2, west: 100.5, south: -20.0, cell_meters: 2.0 }

fn Raster.cells(self) -> List<i32> {
  List.filled_by(6, at => i32(@grid.at(grid.Cell { x: at % 3, y: at / 3 })))
}

fn complaint(text: Str) -> Text {
  _ = read(:ground, text) catch e { return e.message }
  "none"
}

test "heights are read to the millimeter, and missing ones are walls" {
  ground = read(:ground, header + "1 -2.5 0.0006\n-9999 1e1 -10000\n")
  expect ground.frame == frame and frame.cell_size() == 2000
  expect ground.cells() == [1000, -2500, 1, wall, 10_000, -10_000_000]
}

test "other programs' spellings are read" {
  ground = read(
    :ground,
    "\u{feff}NCOLS\t3\r\nNROWS   2\r\nXLLCENTER 101.5\r\nYLLCENTER -19\r\nCELLSIZE 2.0\r\n"
      + "nodata_value nan\r\n nan 2 3 4\r\n 5 6",
  )
  expect ground.frame == frame
  expect ground.cells()[..2] == [wall, 2000]
}

test complaint {
  ""                       => "the header has no ncols"
  "ncols x"                => "expected a number after ncols"
  "ncols 1.5"              => "ncols must be a whole number above 0"
  header + "ncols 3"       => "the header has ncols twice"
  header + "1 2 3 4 5"     => "expected 3 by 2 cells, but found 5"
  header + "1 2 3 4 5 6 7" => "expected 3 by 2 cells, but found 7"
  header + "1 2 3 4 x"     => "row 2, column 2: expected a height from -10000 to 10000 m"
  header + "20000"         => "row 1, column 1: expected a height from -10000 to 10000 m"
  header + "nan"           => "row 1, column 1: expected a height from -10000 to 10000 m"
}

test "a grid in degrees is refused, and so is a negative depth" {
  expect complaint(header.replace("size 2", "size 0.0001")).contains("degrees")
  expect read(:depths, header + "0 0 0 0 0 -0.001") fails Invalid { .. }
}

fn written(shape: Frame, scale: Scale, values: [i32]) -> List<u8> {
  var text = List<u8>()
  shape.write(
    scale,
    (y, edit row) => row.copy_from(values.chunk(y, shape.width)),
    piece => text.extend(piece),
  )
  text
}

test "depths read back exactly" (depths: [units.Depth; 6]) {
  text = written(frame, :millionths, depths)
  if depths.all(depth => depth <= max_depth) {
    read_back = read(:depths, text)
    expect read_back.frame == frame and read_back.cells() == depths
  } else {
    expect read(:depths, text) fails Invalid { .. }
  }
}

test "numbers are written plainly" {
  text = written(frame, :millionths, [0, 1, 1_500_000, no_value, 20_000_000, 10_010])
  expect text.utf8_lossy() == header + "0 0.000001 1.5\n-9999 20 0.01001\n"
}

// The plain way to read a grid's cells: the whole text at once, a word at a time.
fn plain_cells(kind: Kind, bytes: [u8]) -> List<i32> {
  (names, body) = split_header(bytes.strip_prefix("\u{feff}") else bytes)
  found = names.frame()
  no_data = names.values.get("nodata_value") else -9999.0
  var cells = List<i32>()
  for word in body.words() {
    cell = match if word.equals_no_case_ascii("nan") { F64.nan() } else { word.to_float() } {
      some(number) if number == no_data or (number.is_nan() and no_data.is_nan()) =>
        some(Int(kind.missing))
      some(number) => (number * F64(kind.per_meter)).round().to_int(kind.least, kind.most)
      none => none
    }

    value = cell
      else fail Invalid { message: "{found.describe(cells.size)}: expected {kind.expected}" }
    cells.push(i32(value))
  }

  if cells.size != 6 {
    fail Invalid { message: "expected 3 by 2 cells, but found {cells.size}" }
  }

  cells
}

fn any_word() -> Text {
  odd = [
    "-9999", "-9999.0", "NaN", "1e2", "-0", "+1", ".5", "5.", ".", "-", "1.2.3", "1-", "x", "1:",
    "1/", "0.0005", "10000.0005", "0.12345678901234567890",
  ]
  if Sim.below(6) == 0 { return sim.one_of(odd) }
  fraction = ".{Sim.below(100_000_000).zero_pad(8)}".first_bytes(Sim.below(10))
  "{if Sim.below(8) == 0 { "-" } else { "" }}{Sim.below(sim.one_of([10, 1000]))}{fraction}"
}

test "a grid reads the same wherever its text is cut" (piece_size: u8, batch_size: u8, kind: Kind) {
  var text =
    sim.one_of(["", "\u{feff}"]) + header.replace("-9999", sim.one_of(["-9999", "nan", "5"]))
  for _ in 0..sim.one_of([6, 6, 6, 6, 0, 5, 7]) {
    text.add(sim.one_of([" ", "\n", "\r\n", " \t\u{c}"]) + any_word())
  }

  var reader = Reader(kind, batch_size % 100)
  in_pieces = {
    for piece in text.bytes.chunks(1 + piece_size % 20) { reader.add(piece) }
    "{reader.finish().cells()}"
  } catch e {
    e.message
  }

  expect in_pieces == (("{plain_cells(kind, text)}") catch e { e.message })
}

test "a mistake far into a long grid is placed" {
  text = header.replace("nrows 2", "nrows 9000") + "12.345 1 -2\n".repeat(8000)
  expect complaint(text + "1 x y") == "row 8001, column 2: expected a height from -10000 to 10000 m"
}

test "a short decimal is read as any other number is" (_run: u8) {
  for _ in 0..50 {
    word = any_word()
    var at: Size = 0
    number = next_number(word + " ".repeat(20), edit at)
    expect number == read_number(word) or word == "NaN"
    expect word.size <= at <= word.size + 1
  }
}

test "stretches of equal values are written as single ones are" (
  stretches: [(i32, u8); 6],
  scale: Scale,
) {
  var values: List<i32> = [i32.max_value()]
  for (value, count) in stretches { values.grow_by(count % 20, max(value, no_value)) }
  words = values.map(value => if value == no_value {
    "-9999"
  } else if scale is :whole {
    "{value}"
  } else {
    "{value / 1_000_000}.{(Int(value) % 1_000_000).zero_pad(6)}".without_trailing_zeros()
  })

  text = written(Frame { ..frame, width: values.size, height: 1 }, scale, values)
  expect text.utf8_lossy().ends_with("-9999\n{words.join(" ")}\n")
}
