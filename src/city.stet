// The ground, and the cells that points and lines on the map fall in.
import ./grid { Cell }
import ./invalid { Invalid }
import ./packed_grid { PackedGrid }
import ./raster { Frame, Raster }
import ./units { Depth, Height, wall }

// East and north, in the meters of the ground's map.
pub type Point = (F64, F64)

pub data City { frame: Frame, ground: Frozen<PackedGrid> }

pub fn City.new(take ground: Raster) -> City {
  City { frame: ground.frame, ground: Frozen.of(take ground.grid) }
}

pub fn City.is_open(self, cell: Cell) -> Bool { @ground.at(cell) != wall }

// Checks that a grid of depths lies on this ground.
pub fn City.place_depths(self, take depths: Raster) -> PackedGrid {
  if not depths.frame.matches(@frame) {
    fail Invalid { message: "its header doesn't match the ground's" }
  }

  for at in 0..@frame.width * @frame.height {
    cell = Cell { x: at % @frame.width, y: at / @frame.width }
    if depths.grid.at(cell) > 0 and not @is_open(cell) {
      fail Invalid { message: "{@frame.describe(at)}: there's water where the ground has no data" }
    }
  }

  depths.grid
}

// `what` names the thing that's being placed, for a message.
pub fn City.cell_at(self, what: Str, point: Point) -> Cell {
  cell = @position(what, point).cell
  if not @is_open(cell) {
    fail Invalid { message: "{what}: the ground has no data at {point}" }
  }

  cell
}

// Returns each open cell that a line passes through, once. A line can be a single point.
pub fn City.cells_along(self, what: Str, line: [Point]) -> List<Cell> {
  open_cells = Set.of(@path_along(what, line)).keys().filter(cell => @is_open(cell))
  if open_cells.is_empty() {
    fail Invalid { message: "{what}: its line touches no ground" }
  }

  open_cells
}

// Returns a cell for each time that a line enters one, even if it has no data.
pub fn City.path_along(self, what: Str, line: [Point]) -> List<Cell> {
  positions = line.map(point => @position(what, point))
  var cells = positions.first_items(1).map(position => position.cell)
  for at in 1..positions.size { add_segment(positions[at - 1], positions[at], edit cells) }
  cells
}

// Returns how many cells east and south of the north-west corner a point is.
pub fn City.in_cells(self, point: Point) -> (F64, F64) {
  (east, north) = (point.0 - @frame.west, point.1 - @frame.south)
  (east / @frame.cell_meters, F64(@frame.height) - north / @frame.cell_meters)
}

// Rounding can put a point that's on the grid's edge just outside it. This is in meters.
const edge_slack = 0.0005

data Position { x: F64, y: F64, cell: Cell }

fn City.position(self, what: Str, point: Point) -> Position {
  (x, y) = @in_cells(point)
  slack = edge_slack / @frame.cell_meters
  if not (-slack <= x <= F64(@frame.width) + slack and -slack <= y <= F64(@frame.height) + slack) {
    fail Invalid { message: "{what}: {point} is outside the grid" }
  }

  // A point on the grid's east or south edge is in the last cell.
  cell = Cell {
    x: x.to_int_clamped(0, @frame.width - 1),
    y: y.to_int_clamped(0, @frame.height - 1),
  }

  Position { x, y, cell }
}

// Walks from cell to cell, across whichever side the segment reaches first. It never cuts a corner,
// so a gate has no gaps, and a street misses no puddle.
fn add_segment(from: Position, to: Position, edit cells: List<Cell>) {
  var cell = from.cell
  while cell != to.cell {
    (dx, dy) = ((to.cell.x - cell.x).sign(), (to.cell.y - cell.y).sign())
    if share_to_side(from.x, to.x, cell.x, dx) <= share_to_side(from.y, to.y, cell.y, dy) {
      cell.x += dx
    } else {
      cell.y += dy
    }

    cells.push(cell)
  }
}

// How far along the segment it leaves a cell on one axis, from 0 to 1.
fn share_to_side(from: F64, to: F64, cell: Int, direction: Int) -> F64 {
  if direction == 0 { F64.infinity() } else { (F64(cell + max(direction, 0)) - from) / (to - from) }
}
