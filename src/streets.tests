import ./fixtures { city_of }

test "a street closes when its first cell does, on any of its stretches" {
  city = city_of(["0 0 0", "0 0 0"])
  streets = read(
    `[{"name": "High", "line": [[5, 15]]}, {"name": "Low", "line": [[5, 5], [25, 5]]},`
      + `{"name": "High", "line": [[15, 15], [25, 15]]}]`,
    city,
  )
  var surface = Surface(city.ground, _ => 299)
  var seen = List.filled(2, Sightings {})
  for (x, depth) in [(2, 299), (2, 300), (0, 800)] {
    surface.set_depth(Cell { x, y: 0 }, i32(depth))
    for at, street in streets {
      seen[at].add_spell(street, Flood { surface, variant: 0, impassable: 300 })
    }
  }

  expect streets[0].fate(seen[0], surface)
    == Fate { peak: 800, closures: [Closure { from: 10 }], first_blocked: Cell { x: 2, y: 0 } }
  expect streets[1].fate(seen[1], surface) == Fate { peak: 299, closures: [] }
}
