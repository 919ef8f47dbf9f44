import random

test "every value reads back, however smooth or rough the grid is" (seed: u32) {
  var rng = random.new(seed)
  (width, height) = [(1, 1), (127, 1), (3, 43), (700, 2), (128, 128), (131, 127)][rng.below(6)]
  (slope, noise) = (rng.below(2001) - 1000, 1 << rng.below(33))
  plain = Grid<Value>.filled_by(width, height, cell => {
    i32((cell.x * slope / 7 + rng.below(noise) - noise / 2).clamp(-max_height, max_depth))
  })

  var packer = Packer()
  for piece in plain.cells.chunks(1 + rng.below(20_000)) { packer.add([copy piece]) }
  packed = packer.finish(width, height)
  expect Grid<Value>.filled_by(width, height, cell => packed.at(cell)) == plain
  expect packed.sum(value => Int(value)) == plain.cells.sum(value => Int(value))
  expect packed.get(width, 0) is none and packed.get(0, -1) is none

  y = rng.below(height)
  row = plain.cells[y * width..(y + 1) * width]
  least = row[rng.below(width)]
  var found = List.filled(width, false)
  packed.each_at_least(y, least, x => { found[x] = true })
  expect found == row.map(value => value >= least)
}

test "an even slope takes two bits a cell or less" {
  page = pack(List<Value>.filled_by(page_size, at => i32(at * 50 / 3)))
  expect page.bytes.size <= page_size / 4 + 8
}
