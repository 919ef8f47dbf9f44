test "each cell is found in the patch that covers it" {
  tiling = Tiling(70, 33)
  cell = Cell { x: each(0, 31, 32, 69), y: each(0, 31, 32) }
  spot = tiling.locate(cell)
  corner = tiling.corner(spot.patch)
  expect spot.patch < tiling.patch_count()
  expect Cell { x: corner.x + spot.x, y: corner.y + spot.y } == cell
}

test "neighbors are mutual, and stop at the grid's edge" {
  tiling = Tiling(70, 33)
  expect Direction.all.map(toward => tiling.neighbor(2, toward)) == [none, 5, 1, none]
  for id in 0..tiling.patch_count() {
    for toward in Direction.all {
      if tiling.neighbor(id, toward) is some(other) {
        expect tiling.neighbor(other, opposite(toward)) == id
      }
    }
  }
}

test "threads get runs that differ by at most one patch" (awake: u8, threads: Threads) {
  owners = List.filled_by(awake, rank => owner(rank, awake, threads))
  expect owners.is_sorted()
  for thread in 0..threads {
    share = owners.count(each => each == thread)
    expect Int(awake) / threads <= share <= Int(awake).ceil_div(threads)
  }
}
