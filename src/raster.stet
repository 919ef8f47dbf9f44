// Esri ASCII grids, which GIS programs read and write: a header of names and numbers, and then a
// number for each cell, row by row from the north.
import parallel
import ./flow { CellSize }
import ./invalid { Invalid }
import ./packed_grid { PackedGrid, Packer, Value }
import ./units { max_depth, max_height, units_per_meter, wall }

// Where a grid lies on the map. The last three are in meters.
pub data Frame { width: Size, height: Size, west: F64, south: F64, cell_meters: F64 }

pub data Raster { frame: Frame, grid: PackedGrid }

const header_names: List<Text> = [
  "ncols", "nrows", "xllcorner", "xllcenter", "yllcorner", "yllcenter", "cellsize", "nodata_value",
]

const usual_no_data = -9999

pub fn Frame.cell_size(self) -> CellSize {
  (@cell_meters * 1000.0).round().to_int() else panic("the size was checked when it was read")
}

// Whether two grids have the same cells. Programs round a header differently, so this goes by
// millimeters.
pub fn Frame.matches(self, other: Frame) -> Bool {
  (@width, @height, @cell_size()) == (other.width, other.height, other.cell_size())
    and (@west - other.west).abs() < 0.001
    and (@south - other.south).abs() < 0.001
}

// Says where a file's cell is, for a message.
pub fn Frame.describe(self, at: Size) -> Text { "row {at / @width + 1}, column {at % @width + 1}" }

// What a grid's meters are turned into. A cell with no data is a wall, or is dry.
pub table Kind | per_meter: Int  | least: Int  | most: Int  | missing: Value | expected: Str {
  ground       | 1000            | -max_height | max_height | wall           | "a height from -10000 to 10000 m"
  depths       | units_per_meter | 0           | max_depth  | 0              | "a depth from 0 to 1000 m"
}

pub fn read(kind: Kind, bytes: [u8]) -> Raster {
  var reader = Reader(kind)
  for piece in bytes.chunks(1 << 16) { reader.add(piece) }
  reader.finish()
}

// Reads a file as it comes, a batch of text at a time, on all cores.
pub type Reader {
  kind: Kind,
  batch_size: Size,
  unread: List<u8> = [],
  layout: Layout? = none,
  cells: Packer = Packer(),
}

data Layout { frame: Frame, no_data: F64 }

pub fn Reader.new(kind: Kind, batch_size: Size = 1 << 19) -> Reader { Reader { kind, batch_size } }

pub fn Reader.add(edit self, piece: [u8]) {
  @unread.extend(piece)
  if @unread.size < @batch_size { return }
  @read_batch(is_last: false)

  // What's left may be a very long word or line, which mustn't be searched again for each piece.
  @batch_size = max(@batch_size, 2 * @unread.size)
}

pub fn Reader.finish(take self) -> Raster {
  @read_batch(is_last: true)
  frame = @layout?.frame else panic("the last batch has the rest of the header")
  if frame.width.checked_mul(frame.height) != @cells.count() {
    fail Invalid {
      message: "expected {frame.width} by {frame.height} cells, but found {@cells.count()}",
    }
  }

  Raster { frame, grid: (take @cells).finish(frame.width, frame.height) }
}

fn Reader.read_batch(edit self, is_last: Bool) {
  if @layout is none { @read_header(is_last) }
  layout = @layout else return
  end = if is_last { @unread.size } else { @unread.find_last_where(byte => byte.is_space()) else 0 }
  kind = @kind
  var pieces = List<List<Value>>(), count = @cells.count()
  for part in take parallel.map(
    cut_between_words(@unread[..end]),
    text => read_cells(text, kind, layout.no_data),
  ) {
    count += part.values.size
    if not part.is_valid {
      fail Invalid { message: "{layout.frame.describe(count)}: expected {kind.expected}" }
    }

    pieces.push(take part.values)
  }

  @cells.add(pieces)
  @unread.remove_range(0, end)
}

// Does nothing until a whole line has shown that the header is over.
fn Reader.read_header(edit self, is_last: Bool) {
  lines = @unread[..if is_last { @unread.size } else { @unread.find_last('\n') else 0 }]
  (header, body) = split_header(lines.strip_prefix("\u{feff}") else lines)
  if not is_last and body.trim_start().is_empty() { return }
  no_data = header.values.get("nodata_value") else F64(usual_no_data)
  @layout = Layout { frame: header.frame(), no_data }
  header_size = lines.size - body.size
  @unread.remove_range(0, header_size)
}

fn cut_between_words(text: [u8]) -> List<[u8]> {
  var parts = List<[u8]>(), start: Size = 0
  while start < text.size {
    var end = min(start + (1 << 15), text.size)
    while end < text.size and not text[end].is_space() { end += 1 }
    parts.push(text[start..end])
    start = end
  }

  parts
}

// If the text isn't valid, these are the values before its first mistake.
data Cells { values: List<Value>, is_valid: Bool }

simd fn read_cells(text: [u8], kind: Kind, no_data: F64) -> Cells {
  var values = List<Value>()
  values.reserve(text.size / 4)
  (per_meter, least, most) = (F64(kind.per_meter), kind.least, kind.most)
  var at: Size = 0
  while at < text.size {
    if text[at].is_space() {
      at += 1
      continue
    }

    number = next_number(text, edit at) else return Cells { values, is_valid: false }
    if number == no_data or (number.is_nan() and no_data.is_nan()) {
      values.push(kind.missing)
    } else {
      value = (number * per_meter).round().to_int(least, most)
        else return Cells { values, is_valid: false }
      values.push(i32(value))
    }
  }

  Cells { values, is_valid: true }
}

const powers_of_ten: [F64; 8] = [1.0, 1e1, 1e2, 1e3, 1e4, 1e5, 1e6, 1e7]

// Reads the word that starts here, and moves past it. Nearly every word is a short, plain decimal.
// Its digits and their scale are exact as floats, so one division gives what `to_float` would.
inline fn next_number(text: [u8], edit at: Size) -> F64? {
  if at + 20 <= text.size {
    word = text[at..at + 20]
    sign = Int(word[0] == '-')
    var digits = 0, end = sign
    whole = add_digits(word, edit end, edit digits)
    var places = 0
    if word[end] == '.' and word[end + 1].is_digit() {
      end += 1
      places = add_digits(word, edit end, edit digits)
    }

    if whole > 0 and word[end].is_space() {
      at += end + 1
      return F64(digits * (1 - 2 * sign)) / powers_of_ten[places]
    }
  }

  start = at
  while at < text.size and not text[at].is_space() { at += 1 }
  read_number(text[start..at])
}

// Returns how many digits it read, which is at most 7.
inline fn add_digits(word: [u8], edit at: Int, edit number: Int) -> Int {
  for count in 0..7 {
    if not word[at].is_digit() { return count }
    number = number * 10 + Int(word[at] - '0')
    at += 1
  }

  7
}

// GDAL marks missing cells with "nan" in some grids.
fn read_number(word: [u8]) -> F64? {
  if word.equals_no_case_ascii("nan") { F64.nan() } else { word.to_float() }
}

type Header { values: Map<Text, F64> }

fn split_header(bytes: [u8]) -> (Header, [u8]) {
  var values = Map<Text, F64>(), rest = bytes
  loop {
    (line, after) = rest.trim_start().cut('\n')
    name = (line.words().first() else break).lower_ascii().utf8_lossy()
    if not header_names.has(name) { break }
    if values.has(name) { fail Invalid { message: "the header has {name} twice" } }
    values[name] = read_number(line[name.size..].trim())
      else fail Invalid { message: "expected a number after {name}" }
    rest = after else bytes[..0]
  }

  (Header { values }, rest)
}

fn Header.frame(self) -> Frame {
  (width, height) = (@count("ncols"), @count("nrows"))
  cell_meters = @number("cellsize")
  if not (0.25 <= cell_meters <= 1000.0) {
    fail Invalid {
      message: "cellsize must be from 0.25 to 1000 m, on a map in meters and not degrees",
    }
  }

  Frame {
    width,
    height,
    west: @corner("x", cell_meters),
    south: @corner("y", cell_meters),
    cell_meters,
  }
}

fn Header.number(self, name: Str) -> F64 {
  number = @values.get(name) else fail Invalid { message: "the header has no {name}" }
  if not number.is_finite() { fail Invalid { message: "expected a number after {name}" } }
  number
}

fn Header.count(self, name: Str) -> Size {
  number = @number(name)
  if number.to_int(1, 1 << 53) is some(count) and F64(count) == number { return count }
  fail Invalid { message: "{name} must be a whole number above 0" }
}

fn Header.corner(self, axis: Str, cell_meters: F64) -> F64 {
  center = "{axis}llcenter"
  if @values.has(center) { @number(center) - cell_meters / 2.0 } else { @number("{axis}llcorner") }
}

// How a grid's values are written.
pub type Scale = whole | millionths

pub const no_value: i32 = -1

// No i32 takes more than this, with its point and the space after it.
const longest_word = 12

// Passes a grid's text to `add`, a row at a time. `read_row` gives each cell's value, or
// `no_value`.
pub fn Frame.write<E>(self, scale: Scale, read_row: fn(Size, edit [i32]), add: fn([u8]) fails E) {
  add("ncols {@width}\nnrows {@height}\nxllcorner {@west}\nyllcorner {@south}\n")
  add("cellsize {@cell_meters}\nNODATA_value {usual_no_data}\n")
  var row = List<i32>.filled(@width, 0), text = List<u8>.filled(@width * longest_word + 8, 0)
  for y in 0..@height {
    read_row(y, edit row)
    size = write_row(row, scale, edit text)
    add(text[..size])
  }
}

// Most of a large grid is dry, so such cells are written eight at a time.
const zeros = "0 0 0 0 0 0 0 0 "
const gaps = "-9999 -9999 -9999 -9999 -9999 -9999 -9999 -9999 "

// Returns the size of the line.
simd fn write_row(row: [i32], scale: Scale, edit text: [u8]) -> Size {
  var x: Size = 0, end: Size = 0
  while x < row.size {
    if starts_with_eight(row[x..], 0) {
      put(edit text, edit end, zeros)
      x += 8
    } else if starts_with_eight(row[x..], no_value) {
      put(edit text, edit end, gaps)
      x += 8
    } else {
      if row[x] == no_value {
        put(edit text, edit end, gaps[..gaps.size / 8])
      } else if scale is :whole {
        put_decimal(edit text, edit end, u32(row[x]), 0)
      } else {
        put_decimal(edit text, edit end, u32(row[x]) / 1_000_000, u32(row[x]) % 1_000_000)
      }

      x += 1
    }
  }

  text[end - 1] = '\n'
  end
}

inline fn starts_with_eight(values: [i32], value: i32) -> Bool {
  if values.size < 8 { return false }
  var differences: i32 = 0
  for k in 0..8 { differences |= values[k] ^ value }
  differences == 0
}

inline fn put(edit text: [u8], edit end: Size, piece: [u8]) {
  text[end..end + piece.size].copy_from(piece)
  end += piece.size
}

// Writes the exact decimal, without trailing zeros, and then a space.
inline fn put_decimal(edit text: [u8], edit end: Size, whole: u32, millionths: u32) {
  var size = 1, rest = whole / 10
  while rest > 0 { (size, rest) = (size + 1, rest / 10) }
  put_digits(edit text[end..end + size], whole)
  end += size
  if millionths > 0 {
    put(edit text, edit end, ".")
    put_digits(edit text[end..end + 6], millionths)
    end += 6
    while text[end - 1] == '0' { end -= 1 }
  }

  put(edit text, edit end, " ")
}

inline fn put_digits(edit digits: [u8], number: u32) {
  var rest = number
  for at in reverse 0..digits.size { (digits[at], rest) = ('0' + u8(rest % 10), rest / 10) }
}
