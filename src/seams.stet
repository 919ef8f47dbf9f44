// Two patches that share a face each work it out for themselves. These claims say that they get the
// same answer, even if one uses the quick rule and the other the plain one.
part of patch

// Whether a patch has a true copy of a cell. `ceiling` is where its relief is measured from.
spec fn Scene.shows(self, ceiling: Int, x: Int, y: Int, cell: Side) -> Bool {
  opaque

  is_in_ring(x, y)
    and if @terrain is some(terrain) {
      @plain_side(terrain.value, x, y) == cell
    } else {
      @quick_side(x, y).describes(cell, ceiling)
    }
}

proof fn crosses_by_plain_rule(
  scene: Scene,
  ceiling: Int,
  x: Int,
  y: Int,
  to_x: Int,
  to_y: Int,
  face: Face,
) {
  require scene.shows(ceiling, x, y, face.from), scene.shows(ceiling, to_x, to_y, face.to)
  claim identical(
    scene.crossing(x, y, to_x, to_y, face.current),
    flow.cross(face.from, face.to, face.current, scene.step),
  )

  if scene.terrain is none {
    flow.rules_agree(
      (scene.quick_side(x, y), face.from),
      (scene.quick_side(to_x, to_y), face.to),
      ceiling,
      face.current,
      scene.step,
    )
  }
}

pub spec data Face { from: Side, to: Side, current: F32 }

pub spec fn Scene.has_east_face(self, ceiling: Int, x: Int, y: Offset, face: Face) -> Bool {
  -1 <= x < side
    and @shows(ceiling, x, y, face.from)
    and @shows(ceiling, x + 1, y, face.to)
    and identical(@cells.eastward(x, y), face.current)
}

pub spec fn Scene.has_south_face(self, ceiling: Int, x: Offset, y: Int, face: Face) -> Bool {
  -1 <= y < side
    and @shows(ceiling, x, y, face.from)
    and @shows(ceiling, x, y + 1, face.to)
    and identical(@cells.southward(x, y), face.current)
}

// What one patch loses the other gains, and their copies of the currents stay the same.
pub proof fn west_and_east_agree(
  west: Scene,
  east: Scene,
  ceilings: (Int, Int),
  faces: [Face; side],
) {
  require identical(west.step, east.step)
  require every y in 0..side {
    west.has_east_face(ceilings.0, side - 1, y, faces[y])
      and east.has_east_face(ceilings.1, -1, y, faces[y])
  }

  claim every y in 0..side { identical(west.east(side - 1, y), east.east(-1, y)) }
  claim west.outflow(:east) + east.outflow(:west) == 0

  prove every y in 0..side { identical(west.east(side - 1, y), east.east(-1, y)) } by {
    crosses_by_plain_rule(west, ceilings.0, side - 1, y, side, y, faces[y])
    crosses_by_plain_rule(east, ceilings.1, -1, y, 0, y, faces[y])
  }
}

pub proof fn north_and_south_agree(
  north: Scene,
  south: Scene,
  ceilings: (Int, Int),
  faces: [Face; side],
) {
  require identical(north.step, south.step)
  require every x in 0..side {
    north.has_south_face(ceilings.0, x, side - 1, faces[x])
      and south.has_south_face(ceilings.1, x, -1, faces[x])
  }

  claim every x in 0..side { identical(north.south(x, side - 1), south.south(x, -1)) }
  claim north.outflow(:south) + south.outflow(:north) == 0

  prove every x in 0..side { identical(north.south(x, side - 1), south.south(x, -1)) } by {
    crosses_by_plain_rule(north, ceilings.0, x, side - 1, x, side, faces[x])
    crosses_by_plain_rule(south, ceilings.1, x, -1, x, 0, faces[x])
  }
}
