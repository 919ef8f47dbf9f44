// Sums over a patch's cells, for claims.
part of patch

pub spec fn along_edge(amount: fn(Offset) -> Int) -> Int { along_first(side, amount) }

spec fn along_first(count: Int, amount: fn(Offset) -> Int) -> Int {
  require 0 <= count <= side

  range_list(0, count).sum(at => amount(at))
}

pub spec fn over_cells(amount: fn(Offset, Offset) -> Int) -> Int {
  along_edge(x => along_edge(y => amount(x, y)))
}
