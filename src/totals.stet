// Sums over a patch's cells, and how each kind of change alters them. None of this runs.
part of patch

pub spec fn along_edge(amount: fn(Offset) -> Int) -> Int { along_first(side, amount) }

spec fn along_first(count: Int, amount: fn(Offset) -> Int) -> Int {
  require 0 <= count <= side

  range_list(0, count).sum(at => amount(at))
}

pub spec fn over_cells(amount: fn(Offset, Offset) -> Int) -> Int {
  along_edge(x => along_edge(y => amount(x, y)))
}

proof fn same_total(f: fn(Offset, Offset) -> Int, g: fn(Offset, Offset) -> Int) {
  require every x in 0..side, y in 0..side { f(x, y) == g(x, y) }
  claim over_cells(f) == over_cells(g)

  total_differs_at(0, 0, f, g)
}

proof fn total_differs_at(
  x: Offset,
  y: Offset,
  f: fn(Offset, Offset) -> Int,
  g: fn(Offset, Offset) -> Int,
) {
  require every i in 0..side, j in 0..side { (i == x and j == y) or f(i, j) == g(i, j) }
  claim over_cells(f) - f(x, y) == over_cells(g) - g(x, y)

  prove every i in 0..side {
    along_edge(j => f(i, j)) - f(i, y) == along_edge(j => g(i, j)) - g(i, y)
  } by {
    column_differs_at(side, i, y, f, g)
  }

  edge_differs_at(side, x, i => along_edge(j => f(i, j)), i => along_edge(j => g(i, j)))
}

proof fn column_differs_at(
  count: Int,
  x: Offset,
  y: Offset,
  f: fn(Offset, Offset) -> Int,
  g: fn(Offset, Offset) -> Int,
) {
  require 0 <= count <= side, every j in 0..side { j == y or f(x, j) == g(x, j) }
  claim along_first(count, j => f(x, j)) - along_first(count, j => g(x, j))
    == if y < count { f(x, y) - g(x, y) } else { 0 }

  if count > 0 { column_differs_at(count - 1, x, y, f, g) }
}

proof fn edge_differs_at(count: Int, at: Offset, f: fn(Offset) -> Int, g: fn(Offset) -> Int) {
  require 0 <= count <= side, every i in 0..side { i == at or f(i) == g(i) }
  claim along_first(count, f) - along_first(count, g) == if at < count { f(at) - g(at) } else { 0 }

  if count > 0 { edge_differs_at(count - 1, at, f, g) }
}

spec fn water_in(depth: [Held; padded_size]) -> Int {
  opaque

  over_cells((x, y) => depth[index(x, y)])
}

proof fn cell_changes_total(
  before: [Held; padded_size],
  after: [Held; padded_size],
  x: Offset,
  y: Offset,
) {
  require every i in 0..side, j in 0..side {
    (i == x and j == y) or after[index(i, j)] == before[index(i, j)]
  }

  claim water_in(after) == water_in(before) + after[index(x, y)] - before[index(x, y)]

  total_differs_at(x, y, (i, j) => before[index(i, j)], (i, j) => after[index(i, j)])
}

// The total, if the first `count` places in the array are taken from `after`.
spec fn water_partly(before: [Held; padded_size], after: [Held; padded_size], count: Int) -> Int {
  opaque

  over_cells((x, y) => if index(x, y) < count { after[index(x, y)] } else { before[index(x, y)] })
}

proof fn takes_one_more(before: [Held; padded_size], after: [Held; padded_size], at: Int) {
  require 0 <= at < span * column_size, at % column_size < span * lanes
  claim water_partly(before, after, at + 1)
    == water_partly(before, after, at) + after[at] - before[at]

  spec x = at / column_size * block_side + at % block_side
  spec y = at % column_size / block_side
  prove every i in 0..side, j in 0..side { (index(i, j) == at) == (i == x and j == y) }
  total_differs_at(
    x,
    y,
    (i, j) => if index(i, j) < at { after[index(i, j)] } else { before[index(i, j)] },
    (i, j) => if index(i, j) < at + 1 { after[index(i, j)] } else { before[index(i, j)] },
  )
}

proof fn takes_a_run(before: [Held; padded_size], after: [Held; padded_size], at: Int, count: Int) {
  require 0 <= at < span * column_size, count >= 0, at % column_size + count <= span * lanes
  claim water_partly(before, after, at + count)
    == water_partly(before, after, at) + after[at..at + count].sum() - before[at..at + count].sum()

  if count > 0 {
    takes_a_run(before, after, at, count - 1)
    takes_one_more(before, after, at + count - 1)
  }
}

proof fn is_all_of(
  depth: [Held; padded_size],
  before: [Held; padded_size],
  after: [Held; padded_size],
  count: Int,
) {
  require every x in 0..side, y in 0..side {
    depth[index(x, y)] == if index(x, y) < count { after[index(x, y)] } else { before[index(x, y)] }
  }

  claim water_partly(before, after, count) == water_in(depth)

  same_total(
    (x, y) => if index(x, y) < count { after[index(x, y)] } else { before[index(x, y)] },
    (x, y) => depth[index(x, y)],
  )
}

proof fn block_changes_total(
  before: [Held; padded_size],
  after: [Held; padded_size],
  block: BlockId,
  gain: [i32; lanes],
) {
  spec at = padded(block) * lanes

  require every i in 0..padded_size {
    after[i] == before[i] + if at <= i < at + lanes { gain[i - at] } else { 0 }
  }

  claim water_in(after) == water_in(before) + gain.sum()

  is_all_of(before, before, after, at)
  takes_a_run(before, after, at, lanes)
  is_all_of(after, before, after, at + lanes)
}

const no_water: [Held; padded_size] = [0; padded_size]

spec fn in_columns(depth: [Held; padded_size], count: Int) -> Int {
  require 0 <= count <= span

  range_list(0, count)
    .sum(column => depth[column * column_size..column * column_size + span * lanes].sum())
}

proof fn columns_add_up(depth: [Held; padded_size], count: Int) {
  require 0 <= count <= span
  claim in_columns(depth, count) == water_partly(no_water, depth, count * column_size)

  if count == 0 {
    is_all_of(no_water, no_water, depth, 0)
    dry_cells_hold_nothing(no_water)
  } else {
    spec start = (count - 1) * column_size
    columns_add_up(depth, count - 1)
    takes_a_run(no_water, depth, start, span * lanes)
    same_total(
      (x, y) => if index(x, y) < start + span * lanes {
        depth[index(x, y)]
      } else {
        no_water[index(x, y)]
      },
      (x, y) => if index(x, y) < count * column_size {
        depth[index(x, y)]
      } else {
        no_water[index(x, y)]
      },
    )
  }
}

proof fn dry_cells_hold_nothing(depth: [Held; padded_size]) {
  require every x in 0..side, y in 0..side { depth[index(x, y)] == 0 }
  claim water_in(depth) == 0
}

proof fn step_balances(scene: Scene, cells: Cells) {
  require cells.follows(scene)
  claim water_in(cells.depth) == water_in(scene.cells.depth) - scene.all_outflow()

  step_keeps_water(scene)
  same_total((x, y) => cells.depth[index(x, y)], (x, y) => scene.next_depth(x, y))
  same_total((x, y) => scene.cells.depth[index(x, y)], (x, y) => scene.depth(x, y))
}
