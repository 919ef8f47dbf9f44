// How a grid is cut into patches, and how patches are shared among threads.
import ./grid { Cell }
import ./patch { Direction, Offset, side }

// Patches are numbered row by row.
pub type PatchId = Size

// Where a cell is in its patch.
pub data Spot { patch: PatchId, x: Offset, y: Offset }

pub type Tiling { across: Size, down: Size } where across > 0, down > 0

pub fn Tiling.new(width: Size, height: Size) -> Tiling {
  Tiling { across: width.ceil_div(side), down: height.ceil_div(side) }
}

pub fn Tiling.patch_count(self) -> Size { @across * @down }

pub fn Tiling.corner(self, id: PatchId) -> Cell {
  Cell { x: id % @across * side, y: id / @across * side }
}

pub fn Tiling.locate(self, cell: Cell) -> Spot {
  Spot { patch: cell.y / side * @across + cell.x / side, x: cell.x % side, y: cell.y % side }
}

pub fn Tiling.neighbor(self, id: PatchId, toward: Direction) -> PatchId? {
  (column, row) = (id % @across + toward.dx, id / @across + toward.dy)
  if 0 <= column < @across and 0 <= row < @down { row * @across + column } else { none }
}

pub type Threads = Int where 1 <= it <= 256

// Returns the thread for the patch that's number `rank` among those that are awake. Each thread
// gets an equal run of them, which is a band across the wet area, so most halos stay within a
// thread.
pub fn owner(rank: Size, awake: Size, threads: Threads) -> Size {
  require rank < awake
  claim result < threads

  rank * threads / awake
}
