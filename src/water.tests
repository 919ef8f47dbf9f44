import ./fixtures { city_of }
import ./flow { Physics }

const west = Cell { x: 0, y: 0 }
const east = Cell { x: 1, y: 0 }

test "each way in and out has its own line in the books" {
  var water = Water(city_of(["0 -1"]), PackedGrid.filled_by(2, 1, _ => 100))
  water.add_from_river(west, 50)
  water.add_tide([east])
  water.hold_tides([-998])
  water.pump(west, east, 20)
  water.pump(west, none, 30)
  water.hold_tides([-5000])
  water.end_spell(Weather { rain: 4, drain: 7 }, 1, 0)
  expect water.ledger() == Ledger {
    started: 200,
    rain: 8,
    rivers: 50,
    tide_in: 1900,
    tide_out: 2020,
    drained: 11,
    pumped_out: 30,
    stored: 97,
  }
}

test "water may not be poured or flow deeper than the limit" {
  var water = Water(city_of(["0 -900"]), PackedGrid.filled_by(2, 1, _ => max_depth))
  expect water.add_from_river(west, 1) fails TooDeep {}
  expect water.step(Physics { cell_size: 10_000, roughness: 0.03 }.step(50)) fails TooDeep {}
}

test "nor may a tide be deeper than that" {
  var water = Water(city_of(["0 -900"]), none)
  water.add_tide([west, east])
  water.hold_tides([100_000])
  expect water.hold_tides([100_001]) fails TooDeep {}
  step = Physics { cell_size: 10_000, roughness: 0.03 }.step(50)
  expect water.step(step, [9_000_000]) fails TooDeep {}
}

test "holding the tides in a step is the same as holding them after it" {
  var together = Water(city_of(["0 -1"]), PackedGrid.filled_by(2, 1, _ => 100_000))
  together.add_tide([east])
  var apart = copy together
  (step, level) = (Physics { cell_size: 10_000, roughness: 0.03 }.step(500), i32(each(-2000, 300)))
  together.step(step, [level])
  apart.step(step)
  apart.hold_tides([level])
  expect together.ledger() == apart.ledger() and together.surface.deepest == apart.surface.deepest
  expect together.surface.depth(east) == apart.surface.depth(east)
  expect together.surface.peak(east) == apart.surface.peak(east)
}
