// Cells that are driven over, and whether the water blocks any of them.
import ./grid { Cell }
import ./patch { side }
import ./surface { Surface, Variant }
import ./tiling { share_a_patch }
import ./units { Depth, Height, units_per_mm }

// One plan's water at the end of a spell, when its recent peaks are that spell's.
pub data Flood { surface: read Surface, variant: Variant, flood_depth: Depth where it > 0 }

spec fn Flood.blocks(self, part: RoadCell) -> Bool {
  @surface.recent_peak_of(@variant, part.cell) - part.clearance >= @flood_depth
}

// The first `clearance` units of the cell's water are under a bridge, and don't count.
pub data RoadCell { cell: Cell, clearance: Size }

pub fn RoadCell.new(cell: Cell, ground: Height, deck: Height?) -> RoadCell {
  // What counts is the water's level over the higher of the ground and the deck.
  claim result.cell == cell
    and ground * 1000 + result.clearance == max(ground, deck else ground) * 1000

  RoadCell { cell, clearance: max(Int(deck else ground) - ground, 0) * units_per_mm }
}

// The cells are in order. They're kept in *legs*, each within one patch, so that dry ground is
// quick to skip.
pub type Road { legs: List<Leg> = [] }

type Leg { corner: Cell, cells: List<RoadCell> }
  claim every part in @cells { share_a_patch(@corner, part.cell) }

pub spec fn Road.has(self, part: RoadCell) -> Bool {
  any leg in @legs { leg.cells.has(part) }
}

pub spec fn Road.is_blocked(self, flood: Flood) -> Bool {
  any leg in @legs { leg.is_blocked(flood) }
}

spec fn Leg.is_blocked(self, flood: Flood) -> Bool {
  any part in @cells { flood.blocks(part) }
}

// Whether a first closing is no later than any of its cells on the ground has flooded, and, if it
// has no bridge, no earlier than the first of them.
pub spec fn Road.closes_with_cells(
  self,
  closing: Size?,
  surface: Surface,
  variant: Variant,
) -> Bool {
  opaque

  (every part: RoadCell {
    if @has(part)
        and part.clearance == 0
        and surface.flood_time_of(variant, part.cell) is some(time) {
      closing is some(from) and from <= time
    }
  })
    and if closing is some(from) {
      any part: RoadCell {
        @has(part)
          and (part.clearance > 0
            or (surface.flood_time_of(variant, part.cell) is some(time) and time == from))
      }
    } else {
      true
    }
}

fn corner_of(cell: Cell) -> Cell { Cell { x: cell.x / side * side, y: cell.y / side * side } }

pub fn Road.new() -> Road { Road {} }

pub fn Road.add(edit self, next: RoadCell) {
  claim every part: RoadCell { @has(part) == ((old self).has(part) or part == next) }

  corner = corner_of(next.cell)
  if @legs.last()?.corner == corner {
    @legs[@legs.size - 1].cells.push(next)
  } else {
    @legs.push(Leg { corner, cells: [next] })
  }
}

// Returns the north-west cell of each patch that it passes through.
pub fn Road.corners(self) -> List<Cell> { @legs.map(leg => leg.corner) }

pub fn Road.first_blocked(self, flood: Flood) -> Cell? {
  claim (result is not none) == @is_blocked(flood)

  for leg in @legs {
    if leg.first_blocked(flood) is some(cell) { return cell }
  }

  none
}

fn Leg.first_blocked(self, flood: Flood) -> Cell? {
  claim (result is not none) == @is_blocked(flood)

  under = flood.surface.patch_at(flood.variant, @corner)
  prove every part in @cells {
    under.recent_peak_at(part.cell.x % side, part.cell.y % side)
      == flood.surface.recent_peak_of(flood.variant, part.cell)
  }

  if not under.was_recently_wet() {
    prove every part in @cells { not flood.blocks(part) } by {
      prove under.recent_peak_at(part.cell.x % side, part.cell.y % side) == 0
    }

    return none
  }

  for RoadCell { cell, clearance } in @cells {
    depth = under.recent_peak_at(cell.x % side, cell.y % side)
    if depth - clearance >= flood.flood_depth { return cell }
  }

  none
}

pub fn Road.cells(self) -> List<RoadCell> { @legs.flat_map(leg => leg.cells) }
