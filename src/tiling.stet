// How a grid is cut into patches, and how patches are shared among threads.
import ./grid { Cell }
import ./patch { Direction, Offset, opposite, side }

// Patches are numbered row by row.
pub type PatchId = Size

// Where a cell is in its patch.
pub data Spot { patch: PatchId, x: Offset, y: Offset }

pub type Tiling { across: Size, down: Size } where across > 0, down > 0

pub fn Tiling.new(width: Size, height: Size) -> Tiling {
  claim result.spans(width)

  Tiling { across: width.ceil_div(side), down: height.ceil_div(side) }
}

pub fn Tiling.patch_count(self) -> Size { @across * @down }

pub fn Tiling.corner(self, id: PatchId) -> Cell {
  Cell { x: id % @across * side, y: id / @across * side }
}

pub spec fn Tiling.patch_of(self, cell: Cell) -> Int {
  opaque

  cell.y / side * @across + cell.x / side
}

pub spec fn Tiling.spans(self, width: Int) -> Bool { width <= @across * side }

pub proof fn each_cell_has_its_own_spot(tiling: Tiling, width: Int, a: Cell) {
  require tiling.spans(width), a.x < width
  claim every b: Cell {
    if b.x < width
        and tiling.patch_of(a) == tiling.patch_of(b)
        and a.x % side == b.x % side
        and a.y % side == b.y % side {
      a == b
    }
  }
}

pub spec fn share_a_patch(a: Cell, b: Cell) -> Bool {
  a.x / side == b.x / side and a.y / side == b.y / side
}

pub proof fn one_patch_has_one_id(tiling: Tiling, a: Cell) {
  claim every b: Cell {
    if share_a_patch(a, b) { tiling.patch_of(a) == tiling.patch_of(b) }
  }
}

pub fn Tiling.locate(self, cell: Cell) -> Spot {
  claim result.patch == @patch_of(cell) and result.x == cell.x % side and result.y == cell.y % side

  Spot { patch: cell.y / side * @across + cell.x / side, x: cell.x % side, y: cell.y % side }
}

// This is `neighbor` for claims, with -1 for none.
pub spec fn Tiling.beside(self, id: Int, toward: Direction) -> Int {
  opaque

  (column, row) = (id % @across + toward.dx, id / @across + toward.dy)
  if 0 <= column < @across and 0 <= row < @down { row * @across + column } else { -1 }
}

pub spec fn Tiling.has_count(self, count: Int) -> Bool {
  opaque

  count == @across * @down
}

pub proof fn neighbors_are_mutual(tiling: Tiling, count: Int, id: Int, toward: Direction) {
  spec other = tiling.beside(id, toward)

  require tiling.has_count(count), 0 <= id < count

  claim other == -1 or (0 <= other < count and tiling.beside(other, opposite(toward)) == id)
}

// A patch's neighbors, by Direction.
pub type Neighbors = [PatchId?; 4]

pub spec fn Tiling.has_neighbors(self, all: [Neighbors]) -> Bool {
  opaque

  every id in 0..all.size {
    every toward: Direction { (all[id][Int(toward)] else -1) == @beside(id, toward) }
  }
}

pub fn Tiling.all_neighbors(self) -> List<Neighbors> {
  claim @has_count(result.size) and @has_neighbors(result)

  var all = List<Neighbors>()
  for id in 0..@patch_count() {
    all.push([
      @neighbor(id, :north),
      @neighbor(id, :south),
      @neighbor(id, :west),
      @neighbor(id, :east),
    ])
  }

  all
}

pub fn Tiling.neighbor(self, id: PatchId, toward: Direction) -> PatchId? {
  claim (result else -1) == @beside(id, toward)

  (column, row) = (id % @across + toward.dx, id / @across + toward.dy)
  if 0 <= column < @across and 0 <= row < @down { row * @across + column } else { none }
}

pub type Threads = Int where 1 <= it <= 256

// A thread has several territories, which lie together. Cores don't all run at one speed, and a
// thread that finishes early takes some of another's for that step.
const territories_per_thread = 8

pub fn territory_count(threads: Threads, awake_patches: Size) -> Size {
  min(threads * territories_per_thread, max(awake_patches / 2, 1))
}

// Returns the territory for a patch, given the work in the awake patches that come before it. Each
// territory gets a run of equal work, which is a band across the wet area, so most halos stay
// within a thread.
pub fn owner(work_before: Size, all_work: Size, territories: Size) -> Size {
  require work_before < all_work, territories > 0
  claim result < territories

  work_before * territories / all_work
}
