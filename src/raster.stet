// Esri ASCII grids, which GIS programs read and write: a header of names and numbers, and then a
// number for each cell, row by row from the north.
import ./flow { CellSize }
import ./grid { Cell }
import ./invalid { Invalid }
import ./packed_grid { PackedGrid, Packer, Value }
import ./units { Depth, Height, max_depth, max_height, units_per_meter, wall }

// Where a grid lies on the map. The last three are in meters.
pub data Frame { width: Size, height: Size, west: F64, south: F64, cell_meters: F64 }

pub data Raster { frame: Frame, grid: PackedGrid }

const header_names: List<Text> = [
  "ncols", "nrows", "xllcorner", "xllcenter", "yllcorner", "yllcenter", "cellsize", "nodata_value",
]

const usual_no_data = -9999

pub fn Frame.cell_size(self) -> CellSize {
  (@cell_meters * 1000.0).round().to_int() else panic("the size was checked when it was read")
}

// Whether two grids have the same cells. Programs round a header differently, so this goes by
// millimeters.
pub fn Frame.matches(self, other: Frame) -> Bool {
  (@width, @height, @cell_size()) == (other.width, other.height, other.cell_size())
    and (@west - other.west).abs() < 0.001
    and (@south - other.south).abs() < 0.001
}

// Says where a file's cell is, for a message.
pub fn Frame.describe(self, at: Size) -> Text { "row {at / @width + 1}, column {at % @width + 1}" }

// A cell with no data is a wall.
pub fn read_ground(bytes: [u8]) -> Raster {
  read_raster(bytes, wall, "a height from -10000 to 10000 m", meters => {
    i32(try (meters * 1000.0).round().to_int(-max_height, max_height))
  })
}

// A cell with no data is dry.
pub fn read_depths(bytes: [u8]) -> Raster {
  read_raster(bytes, 0, "a depth from 0 to 1000 m", meters => {
    i32(try (meters * F64(units_per_meter)).round().to_int(0, max_depth))
  })
}

fn read_raster(bytes: [u8], missing: Value, expected: Str, convert: fn(F64) -> Value?) -> Raster {
  (header, body) = split_header(bytes.strip_prefix("\u{feff}") else bytes)
  frame = header.frame()
  no_data = header.values.get("nodata_value") else F64(usual_no_data)
  var cells = List<Value>()
  for word in body.words() {
    cell = match read_number(word) {
      some(number) if number == no_data or (number.is_nan() and no_data.is_nan()) => some(missing)
      some(number) => convert(number)
      none => none
    }

    value = cell else fail Invalid { message: "{frame.describe(cells.size)}: expected {expected}" }

    cells.push(value)
  }

  if frame.width.checked_mul(frame.height) != cells.size {
    fail Invalid {
      message: "expected {frame.width} by {frame.height} cells, but found {cells.size}",
    }
  }

  var packer = Packer()
  packer.add([cells])
  Raster { frame, grid: packer.finish(frame.width, frame.height) }
}

// GDAL marks missing cells with "nan" in some grids.
fn read_number(word: [u8]) -> F64? {
  if word.equals_no_case_ascii("nan") { F64.nan() } else { word.to_float() }
}

type Header { values: Map<Text, F64> }

fn split_header(bytes: [u8]) -> (Header, [u8]) {
  var values = Map<Text, F64>(), rest = bytes
  loop {
    (line, after) = rest.trim_start().cut('\n')
    name = (line.words().first() else break).lower_ascii().utf8_lossy()
    if not header_names.has(name) { break }
    if values.has(name) { fail Invalid { message: "the header has {name} twice" } }
    values[name] = read_number(line[name.size..].trim())
      else fail Invalid { message: "expected a number after {name}" }
    rest = after else bytes[..0]
  }

  (Header { values }, rest)
}

fn Header.frame(self) -> Frame {
  (width, height) = (@count("ncols"), @count("nrows"))
  cell_meters = @number("cellsize")
  if not (0.25 <= cell_meters <= 1000.0) {
    fail Invalid {
      message: "cellsize must be from 0.25 to 1000 m, on a map in meters and not degrees",
    }
  }

  Frame {
    width,
    height,
    west: @corner("x", cell_meters),
    south: @corner("y", cell_meters),
    cell_meters,
  }
}

fn Header.number(self, name: Str) -> F64 {
  number = @values.get(name) else fail Invalid { message: "the header has no {name}" }
  if not number.is_finite() { fail Invalid { message: "expected a number after {name}" } }
  number
}

fn Header.count(self, name: Str) -> Size {
  number = @number(name)
  if number.to_int(1, 1 << 53) is some(count) and F64(count) == number { return count }
  fail Invalid { message: "{name} must be a whole number above 0" }
}

fn Header.corner(self, axis: Str, cell_meters: F64) -> F64 {
  center = "{axis}llcenter"
  if @values.has(center) { @number(center) - cell_meters / 2.0 } else { @number("{axis}llcorner") }
}

// Passes a grid's text to `add`, a row at a time. `millionths` gives each cell's value, if it has
// one.
pub fn Frame.write<E>(self, millionths: fn(Cell) -> Size?, add: fn([u8]) fails E) {
  add("ncols {@width}\nnrows {@height}\nxllcorner {@west}\nyllcorner {@south}\n")
  add("cellsize {@cell_meters}\nNODATA_value {usual_no_data}\n")
  var row = List<u8>()
  for y in 0..@height {
    row.clear()
    for x in 0..@width {
      match millionths(Cell { x, y }) {
        some(value) => add_millionths(edit row, value)
        none => row.extend_number(usual_no_data, 10)
      }

      row.push(if x + 1 < @width { ' ' } else { '\n' })
    }

    add(row)
  }
}

// Writes the exact decimal, without trailing zeros.
fn add_millionths(edit out: List<u8>, value: Size) {
  out.extend_number(value / 1_000_000, 10)
  var fraction = value % 1_000_000
  if fraction > 0 { out.push('.') }
  while fraction > 0 {
    out.push('0' + u8(fraction / 100_000))
    fraction = fraction % 100_000 * 10
  }
}
