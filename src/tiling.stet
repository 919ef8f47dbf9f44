// How a grid is cut into patches, and how patches are shared among threads.
import ./grid { Cell }
import ./patch { Direction, Offset, side }

// Patches are numbered row by row.
pub type PatchId = Size

// Where a cell is in its patch.
pub data Spot { patch: PatchId, x: Offset, y: Offset }

pub type Tiling { across: Size, down: Size } where across > 0, down > 0

pub fn Tiling.new(width: Size, height: Size) -> Tiling {
  claim result.spans(width)

  Tiling { across: width.ceil_div(side), down: height.ceil_div(side) }
}

pub fn Tiling.patch_count(self) -> Size { @across * @down }

pub fn Tiling.corner(self, id: PatchId) -> Cell {
  Cell { x: id % @across * side, y: id / @across * side }
}

pub spec fn Tiling.patch_of(self, cell: Cell) -> Int {
  opaque

  cell.y / side * @across + cell.x / side
}

pub spec fn Tiling.spans(self, width: Int) -> Bool { width <= @across * side }

pub proof fn each_cell_has_its_own_spot(tiling: Tiling, width: Int, a: Cell) {
  require tiling.spans(width), a.x < width
  claim every b: Cell {
    if b.x < width
        and tiling.patch_of(a) == tiling.patch_of(b)
        and a.x % side == b.x % side
        and a.y % side == b.y % side {
      a == b
    }
  }
}

pub fn Tiling.locate(self, cell: Cell) -> Spot {
  claim result.patch == @patch_of(cell) and result.x == cell.x % side and result.y == cell.y % side

  Spot { patch: cell.y / side * @across + cell.x / side, x: cell.x % side, y: cell.y % side }
}

pub fn Tiling.neighbor(self, id: PatchId, toward: Direction) -> PatchId? {
  (column, row) = (id % @across + toward.dx, id / @across + toward.dy)
  if 0 <= column < @across and 0 <= row < @down { row * @across + column } else { none }
}

pub type Threads = Int where 1 <= it <= 256

// A thread has several territories, which lie together. Cores don't all run at one speed, and a
// thread that finishes early takes some of another's for that step.
const territories_per_thread = 8

pub fn territory_count(threads: Threads, awake_patches: Size) -> Size {
  min(threads * territories_per_thread, max(awake_patches / 2, 1))
}

// Returns the territory for a patch, given the work in the awake patches that come before it. Each
// territory gets a run of equal work, which is a band across the wet area, so most halos stay
// within a thread.
pub fn owner(work_before: Size, all_work: Size, territories: Size) -> Size {
  require work_before < all_work, territories > 0
  claim result < territories

  work_before * territories / all_work
}
