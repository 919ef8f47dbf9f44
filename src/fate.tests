import ./fixtures { city_of }
import ./invalid { Invalid }
import ./patch { Weather }
import ./road { Flood }
import ./streets

const calm = Weather { rain: 0, drain: 0 }

// A street's fate, apart from the street that it borrows.
data Found { peak: Depth, closures: List<Closure>, first_blocked: Cell? = none }

fn found(street: Street, seen: Sightings, surface: Surface) -> Found {
  fate = Fate.of_street(street, seen, surface)
  :street(_, peak, first_blocked) = fate.subject else panic("it's a street's")
  expect fate.name() == street.name
  Found { peak, closures: fate.closures, first_blocked }
}

test "a street closes when its first cell does, on any of its stretches" {
  city = city_of(["0 0 0", "0 0 0"])
  both = streets.read(
    `[{"name": "High", "line": [[5, 15]]}, {"name": "Low", "line": [[5, 5], [25, 5]]},`
      + `{"name": "High", "line": [[15, 15], [25, 15]]}]`,
    city,
  )
  var surface = Surface(city.ground, _ => 299)
  var seen = List.filled(2, Sightings {})
  for (x, depth, time) in [(2, 299, 0), (2, 300, 10), (0, 800, 20)] {
    surface.set_depth(Cell { x, y: 0 }, i32(depth), 0)
    _ = surface.end_spell(calm, 300, i32(time))
    for at, street in both {
      seen[at].add_spell(street, Flood { surface, variant: 0, flood_depth: 300 })
    }
  }

  expect found(both[0], seen[0], surface)
    == Found { peak: 800, closures: [Closure { from: 10 }], first_blocked: Cell { x: 2, y: 0 } }
  expect found(both[1], seen[1], surface) == Found { peak: 299, closures: [] }
}

// Returns how a street fares in one spell of these depths, in a city of one row.
fn fate_under(ground: Str, text: Str, depths: [Depth]) -> Found {
  city = city_of([ground])
  street = streets.read(text, city)[0]
  var surface = Surface(city.ground, cell => depths[cell.x]), seen = Sightings {}
  _ = surface.end_spell(calm, 300_000, 0)
  seen.add_spell(street, Flood { surface, variant: 0, flood_depth: 300_000 })
  found(street, seen, surface)
}

test "on a bridge, only water above the deck counts, or all of it where the ground is higher" {
  (river, bank, peak, mark) = each(
    (2_000_000, 0, 0, none),
    (3_299_999, 299_999, 299_999, none),
    (3_300_000, 900_000, 900_000, some(0)),
    (3_100_000, 300_000, 300_000, some(2)),
  )
  bridge = `[{"name": "B", "line": [[5, 5], [25, 5]], "deck_m": 2}]`
  fate = fate_under("-1 -9999 2.5", bridge, [i32(river), 0, i32(bank)])
  expect fate.peak == peak and fate.first_blocked == mark.map(x => Cell { x, y: 0 })
  expect fate.closures.is_empty() == (mark is none)
}

test "a street that passes under its own bridge counts the water there" {
  looped = `[{"name": "B", "line": [[5, 5]], "deck_m": 2}, {"name": "B", "line": [[5, 5]]}]`
  expect fate_under("0", looped, [400_000]).closures == [Closure { from: 0 }]
}

test "a deck may be at any level that the ground may" {
  bridge = `[{"name": "B", "line": [[5, 5]], "deck_m": 10000}]`
  expect fate_under("-10000", bridge, [units.max_depth]) == Found { peak: 0, closures: [] }
  expect fate_under("0", bridge.replace("10000", "10001"), [0]) fails Invalid {
    message: "B: 10001 isn't from -10000 to 10000 m",
  }
}
