// A grid of heights or depths that takes a few bits a cell, and still reads any cell at once.
//
// The cells, row by row, are cut into *runs*. A run keeps a straight line from its first value to
// its last, and how far each value is above that line, in as few bits as the run needs.
import parallel
import ./grid { Cell, Grid }
import ./units { max_depth, max_height }

pub type Value = i32 where -max_height <= it <= max_depth

const run_size = 128
const page_size = 128 * run_size

// `start` counts the bits that the page's earlier runs take for each cell.
data Run { base: Int, rise: i32, start: u16, bits: u8 }

type Page { runs: List<Run>, bytes: List<u8> }

pub type PackedGrid { pub readonly width: Size, pub readonly height: Size, pages: List<Page> }
  where width > 0, height > 0

// Takes a grid's values in order, some at a time.
pub type Packer { pages: List<Page>, waiting: List<Value> }

pub fn Packer.new() -> Packer { Packer { pages: [], waiting: [] } }

pub fn Packer.count(self) -> Size { @pages.size * page_size + @waiting.size }

pub fn Packer.add(edit self, pieces: [List<Value>]) {
  for values in pieces { @waiting.extend(values) }
  ready = @waiting[..@waiting.size / page_size * page_size]
  @pages.append(parallel.map(ready.chunks(page_size).list(), values => pack(values)))
  @waiting.remove_range(0, ready.size)
}

pub fn Packer.finish(take self, width: Size, height: Size) -> PackedGrid {
  require width * height == @count()

  @pages.push(pack(@waiting))
  PackedGrid { width, height, pages: take @pages }
}

pub fn PackedGrid.filled_by(width: Size, height: Size, value_at: fn(Cell) -> Value) -> PackedGrid {
  var packer = Packer()
  packer.add([Grid<Value>.filled_by(width, height, value_at).cells])
  packer.finish(width, height)
}

inline fn along_line(rise: i32, at: Int) -> Int {
  (Int(rise) * at * ((1 << 16) / (run_size - 1))) >> 16
}

fn pack(values: [Value]) -> Page {
  var runs = List<Run>(), start = 0
  for stretch in values.chunks(run_size) {
    rise = stretch[stretch.size - 1] - stretch[0]
    var least = Int.max_value(), most = Int.min_value()
    for at, value in stretch {
      least = min(least, value - along_line(rise, at))
      most = max(most, value - along_line(rise, at))
    }

    bits = u64(most - least).bit_width()
    runs.push(Run { base: least, rise, start: u16(start), bits: u8(bits) })
    start += bits
  }

  // The spare bytes let any cell be read as part of a whole word.
  var bytes = List<u8>.filled(start * run_size / 8 + 8, 0)
  for number, run in runs {
    var word: u64 = 0, filled = 0, next = Int(run.start) * run_size / 8
    for at, value in values[number * run_size..].first_items(run_size) {
      word |= u64(value - along_line(run.rise, at) - run.base) << filled
      filled += run.bits
      if filled >= 32 {
        bytes.store_le64(next, word)
        (word, filled, next) = (word >> 32, filled - 32, next + 4)
      }
    }

    if filled > 0 { bytes.store_le64(next, word) }
  }

  Page { runs, bytes }
}

inline fn Page.value(self, at: Size) -> Value {
  (run, along) = (@runs[at / run_size], at % run_size)
  bit = Int(run.start) * run_size + along * run.bits
  above = (@bytes.load_le64(bit / 8) >> (bit % 8)) & ((u64(1) << Int(run.bits)) - 1)
  i32(run.base + along_line(run.rise, along) + Int(above))
}

inline fn PackedGrid.value(self, at: Size) -> Value { @pages[at / page_size].value(at % page_size) }

pub fn PackedGrid.at(self, cell: Cell) -> Value {
  require cell.x < @width, cell.y < @height

  @value(cell.y * @width + cell.x)
}

// Returns none outside the grid.
pub fn PackedGrid.get(self, x: Int, y: Int) -> Value? {
  if 0 <= x < @width and 0 <= y < @height { @at(Cell { x, y }) } else { none }
}

// Visits each x in a row whose value is `least` or more. It skips the runs that can't reach that.
pub inline fn PackedGrid.each_at_least(self, y: Size, least: Value, visit: fn(Size)) {
  require y < @height

  (first, end) = (y * @width, (y + 1) * @width)
  for start in first - first % run_size..end by run_size {
    run = @pages[start / page_size].runs[start % page_size / run_size]
    if run.base + max(run.rise, 0) + (1 << Int(run.bits)) <= least { continue }
    for at in max(start, first)..min(start + run_size, end) {
      if @value(at) >= least { visit(at - first) }
    }
  }
}

pub inline fn PackedGrid.sum(self, amount: pure fn(Value) -> Int) -> Int {
  parallel
    .filled_by(@pages.size, number => {
      var total = 0
      for at in 0..min(page_size, @width * @height - number * page_size) {
        total += amount(@pages[number].value(at))
      }

      total
    })
    .sum()
}
