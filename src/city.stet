// The ground, and the cells that points and lines on the map fall in.
import ./grid { Cell }
import ./invalid { Invalid }
import ./packed_grid { PackedGrid }
import ./raster { Frame, Raster }
import ./units { Depth, Height, wall }

// East and north, in the meters of the ground's map.
pub type Point = (F64, F64)

pub data City { frame: Frame, ground: Frozen<PackedGrid> }

pub fn City.new(take ground: Raster) -> City {
  City { frame: ground.frame, ground: Frozen.of(take ground.grid) }
}

pub fn City.is_open(self, cell: Cell) -> Bool { @ground.at(cell) != wall }

// Checks that a grid of depths lies on this ground.
pub fn City.place_depths(self, take depths: Raster) -> PackedGrid {
  if not depths.frame.matches(@frame) {
    fail Invalid { message: "its header doesn't match the ground's" }
  }

  for at in 0..@frame.width * @frame.height {
    cell = Cell { x: at % @frame.width, y: at / @frame.width }
    if depths.grid.at(cell) > 0 and not @is_open(cell) {
      fail Invalid { message: "{@frame.describe(at)}: there's water where the ground has no data" }
    }
  }

  depths.grid
}

// `what` names the thing that's being placed, for a message.
pub fn City.cell_at(self, what: Str, point: Point) -> Cell {
  cell = @position(what, point).cell
  if not @is_open(cell) {
    fail Invalid { message: "{what}: the ground has no data at {point}" }
  }

  cell
}

// Returns each open cell that a line covers, once. A line can be a single point.
pub fn City.cells_along(self, what: Str, line: [Point]) -> List<Cell> {
  @open_among(what, @path_along(what, line))
}

// This leaves out the cells that a line touches at just a point, unless that's the whole line. So a
// river that's drawn from bank to bank pours nothing on them.
pub fn City.cells_run_through(self, what: Str, line: [Point]) -> List<Cell> {
  visits = @visits(what, line)
  is_point = not visits.any(visit => visit.has_length)
  @open_among(what, visits.filter(visit => visit.has_length or is_point).map(visit => visit.cell))
}

fn City.open_among(self, what: Str, cells: [Cell]) -> List<Cell> {
  open_cells = Set.of(cells).keys().filter(cell => @is_open(cell))
  if open_cells.is_empty() {
    fail Invalid { message: "{what}: its line touches no ground" }
  }

  open_cells
}

// Returns a cell for each time that a line enters one, even if it has no data.
pub fn City.path_along(self, what: Str, line: [Point]) -> List<Cell> {
  @visits(what, line).map(visit => visit.cell)
}

data Visit { cell: Cell, has_length: Bool = false }

fn City.visits(self, what: Str, line: [Point]) -> List<Visit> {
  positions = line.map(point => @position(what, point))
  var visits = positions.first_items(1).map(position => Visit { cell: position.cell })
  for at in 1..positions.size {
    add_segment(positions[at - 1], positions[at], @cell_micrometers(), edit visits)
  }

  visits
}

// Returns how many cells east and south of the north-west corner a point is.
pub fn City.in_cells(self, point: Point) -> (F64, F64) {
  (east, north) = (point.0 - @frame.west, point.1 - @frame.south)
  (east / @frame.cell_meters, F64(@frame.height) - north / @frame.cell_meters)
}

// Rounding can put a point that's on the grid's edge just outside it. This is in meters.
const edge_slack = 0.0005

// In whole micrometers east and south of the north-west corner, so that a float's rounding can't
// move a point off a side, or a line off a corner.
data Position { x: Int, y: Int, cell: Cell }

fn City.cell_micrometers(self) -> Int { nearest(@frame.cell_meters * 1e6) }

fn nearest(micrometers: F64) -> Int {
  micrometers.round().to_int() else panic("it's within a grid")
}

fn City.position(self, what: Str, point: Point) -> Position {
  (x, y) = @in_cells(point)
  slack = edge_slack / @frame.cell_meters
  if not (-slack <= x <= F64(@frame.width) + slack and -slack <= y <= F64(@frame.height) + slack) {
    fail Invalid { message: "{what}: {point} is outside the grid" }
  }

  // A point on a side is in the cell east or south of it, or the last one at the grid's edge.
  size = @cell_micrometers()
  (east, south) = (nearest(x * F64(size)), nearest(y * F64(size)))
  cell = Cell {
    x: (east / size).clamp(0, @frame.width - 1),
    y: (south / size).clamp(0, @frame.height - 1),
  }

  Position { x: east, y: south, cell }
}

// Walks from cell to cell, across whichever side the segment reaches first. It never cuts a corner,
// so a gate has no gaps, and a street misses no puddle. Whichever way it's going, it takes the
// southern way around one that it meets exactly.
fn add_segment(from: Position, to: Position, size: Int, edit visits: List<Visit>) {
  if from == to { return }

  // Distances along the segment are out of `across * down`, which makes them all whole numbers.
  (across, down) = (max((to.x - from.x).abs(), 1), max((to.y - from.y).abs(), 1))
  var cell = from.cell, entered: i128 = 0
  while cell != to.cell {
    (dx, dy) = ((to.cell.x - cell.x).sign(), (to.cell.y - cell.y).sign())
    to_column = distance_to_side(from.x, cell.x, dx, size) * down
    to_row = distance_to_side(from.y, cell.y, dy, size) * across
    is_row_next = dy != 0 and (dx == 0 or to_row < to_column or (to_row == to_column and dy > 0))
    left = if is_row_next { to_row } else { to_column }
    if left > entered { visits[visits.size - 1].has_length = true }
    if is_row_next { cell.y += dy } else { cell.x += dx }
    visits.push(Visit { cell })
    entered = left
  }

  if i128(across) * down > entered { visits[visits.size - 1].has_length = true }
}

// How far it is, on one axis, to the side by which a cell is left in this direction.
fn distance_to_side(from: Int, cell: Int, direction: Int, size: Int) -> i128 {
  ((cell + max(direction, 0)) * size - from).abs()
}
