import random
import ./fixtures { city_of }
import ./surface { Surface }
import ./units { Depth, wall }

// The stretches are as in a streets file, less their names and braces.
fn streets_of(city: City, stretches: [Text]) -> List<Street> {
  entries = stretches.map(stretch => `{"name": "S", "line": ` + stretch + "}")
  streets.read("[{entries.join(", ")}]", city)
}

// Whether help gets from the north-west cell to the south-east one, with a meter of water in some.
fn gets_across(ground: [Str], stretches: [Text], wet: [Cell] = []) -> Bool {
  city = city_of(ground)
  place_cells = [Cell { x: 0, y: 0 }, Cell { x: city.frame.width - 1, y: city.frame.height - 1 }]
  network = Network(city, streets_of(city, stretches), place_cells)
  ends = place_cells.map(cell => network.junction_on_ground(cell) else panic("a stretch covers it"))
  surface = Surface(city.ground, cell => if wet.has(cell) { 1_000_000 } else { 0 })
  network.reached([ends[0]], Flood { surface, variant: 0, flood_depth: 300_000 })[ends[1]]
}

test "stretches meet in a cell that they share, and not side by side" {
  expect gets_across(["0 0 0"], ["[[15, 5], [5, 5]]", "[[15, 5], [25, 5]]"])
  expect not gets_across(["0 0 0"], ["[[15, 5], [5, 5]]", "[[25, 5]]"])
}

test "a line that doubles back has no short cut, and needn't be followed into its dead end" {
  spur = "[[5, 15], [15, 15], [5, 15], [5, 5], [15, 5]]"
  expect gets_across(["0 0", "0 0"], [spur], [Cell { x: 1, y: 0 }])
  expect not gets_across(["0 0", "0 0"], [spur], [Cell { x: 0, y: 1 }])
}

test "cells with no data break a stretch, unless it's a bridge" {
  (west, east) = ("[[5, 5]]", "[[25, 5]]")
  expect not gets_across(["0 -9999 0"], ["[[5, 5], [25, 5]]"])
  expect gets_across(["0 -9999 0"], [west, east, `[[5, 5], [25, 5]], "deck_m": 0`])
}

test "bridges meet end to end over any water, but the ground has to be clear to leave one" {
  stretches: List<Text> = [
    "[[5, 5]]",
    "[[25, 5], [15, 5]]",
    `[[5, 5], [15, 5]], "deck_m": 2`,
    `[[25, 5], [15, 5]], "deck_m": 3`,
  ]
  expect gets_across(["0 -9999 0"], stretches)
  expect gets_across(["0 0 0"], stretches, [Cell { x: 1, y: 0 }])
  expect not gets_across(["0 0 0"], stretches, [Cell { x: 2, y: 0 }])
}

test "a bridge doesn't join a street or another bridge partway along it" {
  other = each("[[15, 5], [35, 5]]", `[[15, 5], [35, 5]], "deck_m": 2`)
  bridge = `[[5, 15], [5, 5], [25, 5], [25, 15]], "deck_m": 2`
  expect not gets_across(["0 0 0 0", "0 0 0 0"], ["[[5, 15]]", "[[35, 5]]", bridge, other])
}

// Help's place, so many cells along a stretch. It can change stretches only where it `may_turn`.
data Position { stretch: Int, along: Int, cell: Cell, deck: Height?, may_turn: Bool }

// The plain version, which has no sections. Returns the cells that help reaches on the ground.
fn plainly_reached(
  city: City,
  street: Street,
  bases: [Cell],
  depth: fn(Cell) -> Int,
) -> List<Cell> {
  var usable = List<Position>()
  for number, stretch in street.stretches {
    (path, deck) = (city.path_along("it", stretch.line), stretch.deck)
    for along, cell in path {
      ground = Int(city.ground.at(cell))
      over_road = ground * 1000 + depth(cell) - max(Int(deck else -9999), ground) * 1000
      if over_road >= 300_000 or (ground == wall and deck is none) { continue }
      may_turn = deck is none or cell == path.first() or cell == path.last()
      usable.push(Position { stretch: number, along, cell, deck, may_turn })
    }
  }

  var found = usable.filter(start => start.deck is none and bases.has(start.cell)), done = 0
  while done < found.size {
    from = found[done]
    for to in usable {
      leads = if to.stretch == from.stretch {
        (to.along - from.along).abs() == 1 or to.cell == from.cell
      } else {
        to.cell == from.cell and to.may_turn and from.may_turn
      }

      if leads and not found.has(to) { found.push(to) }
    }

    done += 1
  }

  found.filter(end => end.deck is none).map(end => end.cell)
}

test "help reaches what a plain version says, in any streets and water" (seed: u32) {
  set_time_limit(120s)
  var rng = random.new(seed)

  // The town is 6 cells by 4, and lies across the border between two patches.
  rows = List.filled_by(4, _ => {
    "0 ".repeat(29) + List.filled_by(6, _ => ["0", "0", "-1", "1", "-9999"][rng.below(5)]).join(" ")
  })

  city = city_of(rows.map(row => row[..]))
  land = List.filled_by(24, at => Cell { x: 29 + at % 6, y: at / 6 })
  stretches = List.filled_by(2 + rng.below(9), _ => {
    points = List.filled_by(1 + rng.below(4), _ => land[rng.below(24)])
    if not points.any(cell => city.is_open(cell)) { return "[[5, 5]]" }
    line = points.map(cell => "[{cell.x * 10 + 5}, {35 - cell.y * 10}]").join(", ")
    "[{line}]" + ["", "", `, "deck_m": 0`, `, "deck_m": 2`][rng.below(4)]
  })

  (town, place_cells) = (streets_of(city, stretches), land.filter(_ => rng.below(3) == 0))
  network = Network(city, town, place_cells)
  for _ in 0..6 {
    depths =
      List<Depth>.filled_by(24, _ => i32([299_999, 300_000, 1_300_000].get(rng.below(14)) else 0))
    surface = Surface(city.ground, cell => {
      if city.is_open(cell) and land.find(cell) is some(at) { depths[at] } else { 0 }
    })

    bases = place_cells.filter(_ => rng.below(4) == 0)
    expected = plainly_reached(city, town[0], bases, cell => surface.depth(cell))
    reached = network.reached(bases.filter_map(cell => network.junction_on_ground(cell)), Flood {
      surface,
      variant: 0,
      flood_depth: 300_000,
    })

    for cell in place_cells {
      expect (network.junction_on_ground(cell) is some(section) and reached[section])
        == expected.has(cell)
    }
  }
}
