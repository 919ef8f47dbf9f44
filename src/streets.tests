import ./fixtures { city_of }
import ./patch { Weather }

test "a street closes when its first cell does, on any of its stretches" {
  city = city_of(["0 0 0", "0 0 0"])
  streets = read(
    `[{"name": "High", "line": [[5, 15]]}, {"name": "Low", "line": [[5, 5], [25, 5]]},`
      + `{"name": "High", "line": [[15, 15], [25, 15]]}]`,
    city,
  )
  var surface = Surface(city.ground, _ => 299)
  for (x, depth, time) in [(2, 300, 10), (0, 800, 20)] {
    surface.set_depth(Cell { x, y: 0 }, i32(depth))
    _ = surface.end_spell(Weather { rain: 0, drain: 0 }, 300, i32(time))
  }

  expect streets.map(street => street.fate(surface))
    == [Fate { peak: 800, closes_at: 10 }, Fate { peak: 299, closes_at: none }]
}
