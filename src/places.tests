import ./fixtures { city_of }
import ./surface { Surface }

// A street covers the first three cells, and a bridge goes on to the fourth. The sixth has a street
// of its own.
fn town() -> City { city_of(["0 0 0 0 0 0 -9999"]) }

fn read(text: Str) -> Places {
  stretches = `[{"name": "A", "line": [[5, 5], [25, 5]]}, {"name": "B", "line": [[55, 5]]}, `
    + `{"name": "A", "line": [[25, 5], [35, 5]], "deck_m": 2}]`
  Places.read(text, town(), streets.read(stretches, town()))
}

fn depot_and(fields: Str) -> Places {
  read(`[{"name": "Depot", "point": [5, 5], "base": true}, {` + fields + "}]")
}

test "a place that help could never reach is refused by name" {
  (east, reason) = each(
    (35, "it isn't on a street, and bridges don't count"),
    (45, "it isn't on a street, and bridges don't count"),
    (55, "no base can reach it, even with nothing blocked"),
    (65, "the ground has no data at (65, 5)"),
    (75, "(75, 5) is outside the grid"),
  )
  message = depot_and(`"name": "Farm", "point": ` + "[{east}, 5]").all[1].name catch e { e.message }
  expect message == "Farm: {reason}"
}

test "a list needs a base, and no name twice" {
  text = each("[]", `[{"name": "Farm", "point": [5, 5], "base": false}]`)
  expect read(text) fails Invalid { message: "no place is a base" }
  expect depot_and(`"name": "Depot", "point": [15, 5]`) fails Invalid {
    message: "two places are named Depot",
  }
}

test "a base needn't be within another's reach" {
  expect depot_and(`"name": "Farm", "point": [55, 5], "base": true`).blocked(none) == [false, false]
}

test "a place is blocked by water in its own cell, the base's, or one between them" {
  (wet, places) = (each(0..4), depot_and(`"name": "Farm", "point": [25, 5]`))
  surface = Surface(town().ground, cell => if cell.x == wet { 300 } else { 0 })
  expect places.blocked(Flood { surface, variant: 0, flood_depth: 300 }) == [wet == 0, wet <= 2]
}
