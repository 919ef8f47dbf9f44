import ./fixtures { city_of }
import ./flow { Physics }

const west = Cell { x: 0, y: 0 }
const east = Cell { x: 1, y: 0 }

test "each way in and out has its own line in the books" {
  var water = Water(city_of(["0 -1"]), Grid<Depth>.filled_by(2, 1, _ => 100))
  water.add_from_river(west, 50)
  water.hold_at_tide(east, -998)
  water.pump(west, east, 20)
  water.pump(west, none, 30)
  water.hold_at_tide(east, -5000)
  water.end_spell(Weather { rain: 4, drain: 7 }, 1, 0)
  expect water.ledger == Ledger {
    started: 200,
    rain: 8,
    rivers: 50,
    tide_in: 1900,
    tide_out: 2020,
    drained: 11,
    pumped_out: 30,
    stored: 97,
  }
}

test "water may not be poured or flow deeper than the limit" {
  var water = Water(city_of(["0 -900"]), Grid<Depth>.filled_by(2, 1, _ => max_depth))
  expect water.add_from_river(west, 1) fails TooDeep {}
  expect water.step(Physics { cell_size: 10_000, roughness: 0.03 }.step(50)) fails TooDeep {}
}
