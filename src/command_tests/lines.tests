// Which cells a line covers, where it meets their sides and corners.
import server/scenarios { write_file }
import /src/fixtures { grid_text }
import /src/input_json { Point, StormJson, StreetJson, base, place, river, street }
import /src/main {
  tables_after, with_empty_disk, write_ground, write_places, write_storm, write_streets,
}

// The ground is 10 flat cells by 10, but for one pit with half a meter of water in it.
fn write_square_with_pit(row: Size, column: Size) {
  for (name, value) in [("ground", "-1"), ("water", "0.5")] {
    var rows = List.filled(10, "0 ".repeat(10))
    rows[row] = "0 ".repeat(column) + value + " 0".repeat(9 - column)
    write_file(name, grid_text(rows.map(text => text[..])))
  }

  write_storm(StormJson { minutes: 1 })
}

test "a junction or a place at a corner is on the diagonal street through it" with scenarios {
  with_empty_disk(() => {
    write_square_with_pit(9, 4)
    (from, to) = each((5.0, 95.0), (95.0, 5.0), (3.0, 97.0))
    var streets: List<StreetJson> = [
      street("High", [(from, from), (to, to)]),
      street("Low", [(5, 5), (95, 5)]),
    ]

    // The clinic is on High itself, or at the end of a street that leaves it there.
    has_side = each(true, false)
    if has_side { streets.insert(1, street("Side", [(50, 50), (95, 5)])) }
    write_streets(streets)
    write_places([
      base("Depot", (3, 3)),
      place("Clinic", if has_side { (95, 5) } else { (50, 50) }),
    ])
    command = "ground storm --water water --streets streets --places places"
    _ = tables_after(["impassable streets 1", "places cut off 0"], command)
  })
}

test "a street through a pit's corner closes only if the pit is south of that" with scenarios {
  with_empty_disk(() => {
    write_square_with_pit(5, 5)
    (a, b, count): (Point, Point, Int) = each(
      ((45, 45), (55, 55), 2),
      ((65, 45), (55, 55), 2),
      ((55, 35), (45, 45), 0),
      ((55, 35), (65, 45), 0),
    )
    write_streets([street("Up", [a, b]), street("Down", [b, a])])
    _ = tables_after(["impassable streets {count}"], "ground storm --water water --streets streets")
  })
}

test "a river that's drawn from bank to bank stays between them" with scenarios {
  with_empty_disk(() => {
    write_ground(["0 3 -2 -2 -2 3 0"], 5.0)
    write_storm(StormJson { minutes: 10, rivers: [river([(10, 2), (25, 2)], [(0, 0.2)])] })
    write_streets([street("West", [(2, 2)]), street("East", [(32, 2)])])
    counts = ["impassable streets 0", "impassable area, m2 75"]
    expect tables_after(counts, "ground storm --streets streets") == ""
  })
}
