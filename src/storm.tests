import ./fixtures { city_of }

fn complaint(text: Str) -> Text {
  _ = Storm.read(text, city_of(["0"])) catch e { return e.message }
  "none"
}

test complaint {
  `{"minutes": 1}`                                => "none"
  `{"minutes": 0}`                                => `"minutes": must be at least 1`
  `{"minutes": 1, "river": []}`                   => "line 1: river isn't allowed here. Did you mean rivers?"
  `{"minutes": 1, "roughness": 0}`                => `"roughness": must be from 0.01 to 1`
  `{"minutes": 1, "rain_mm_per_hour": [[0, -1]]}` => "rain_mm_per_hour: -1 isn't from 0 to 10000 mm an hour"
  `{"minutes": 1, "rivers": [{"m3_per_second": [[0, -1]]}]}` => `"rivers[0].name": is needed`
}

test "where two tides meet, the first has the cell" {
  city = city_of(["0"])
  tide = `{"name": "t", "line": [[5, 5]], "level_m": [[0, 2]]}`
  storm = Storm.read(`{"minutes": 1, "tides": [` + "{tide}, {tide.replace("2", "1")}]}", city)
  var water = Water(city, none)
  storm.add_tides(edit water)
  water.hold_tides(storm.tide_levels(0))
  expect water.ledger().tide_in == 2_000_000 and water.ledger().tide_out == 0
}

test "rain that's just within the drains' capacity never wets a cell" {
  var storm = Storm.read(
    `{"minutes": 9, "rain_mm_per_hour": [[0, 9.9]], "drains_mm_per_hour": 10}`,
    city_of(["0"]),
  )
  for spell in 0..54 {
    weather = storm.weather(spell * 10_000, 10_000)
    expect 27 <= weather.rain <= weather.drain <= 28
  }
}

// Returns the units that fall on a pond's cell in a storm, and those that its drain takes.
fn rained_and_drained(text: Str) -> (Int, Int) {
  var storm = Storm.read(text, city_of(["0"]))
  spells = List.filled_by(storm.minutes * 6, spell => storm.weather(spell * 10_000, 10_000))
  (spells.sum(weather => Int(weather.rain)), spells.sum(weather => Int(weather.drain)))
}

test "drains that just match the rain take no more than their rate" {
  rain = `"rain_mm_per_hour": [[0, 0.03], [1, 0.9]]`
  expect rained_and_drained(`{"minutes": 60, "drains_mm_per_hour": 0.9, ` + rain + "}").1 == 900
}

test "rain and drains add up to their rates, however close those are" (
  drains: u16,
  differences: [i8; 30],
) {
  rates = differences.map(difference => max(Int(drains) + difference, 0))
  series = List.filled_by(30, minute => "[{minute}, {F64(rates[minute]) / 1000.0}]").join(", ")
  (rained, drained) = rained_and_drained("""
    \{"minutes": 30, "drains_mm_per_hour": {F64(drains) / 1000.0}, "rain_mm_per_hour": [{series}]}
    """)

  // Neither is ever ahead, or two units behind.
  expect 0 <= rates.sum() - 60 * rained < 2 * 60
  expect 0 <= 30 * Int(drains) - 60 * drained < 2 * 60
}
