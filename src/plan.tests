import ./fixtures { city_of }
import ./flow { Physics }
import ./grid { Cell }

// Works a plan for some seconds, on a row of flat cells whose first starts with this many units.
fn operated(plan_text: Str, start: Size, seconds: Int) -> (Plan, List<Int>) {
  city = city_of(["0 0 0 -9999 0"])
  var water = Water(city, none), plan = Plan.read(plan_text, city)
  water.add_from_river(Cell { x: 0, y: 0 }, start)
  for now in 0..seconds * 1000 by 500 {
    plan.begin_step(edit water, now, 500, 0)
    water.step(Physics { cell_size: 10_000, roughness: 0.1 }.step(500))
    plan.end_step(edit water, 500, 0)
  }

  (plan, List.filled_by(5, x => Int(water.surface.depth(Cell { x, y: 0 }))))
}

const pump = `{"name": "p", "intake": [5, 5], "outlet": [45, 5], "m3_per_second": 100, `
  + `"on_level_m": 1, "off_level_m": 0.4}`

fn gate(rule: Str) -> Text {
  `{"name": "g", "line": [[15, 5]], "crest_m": 2, ` + rule + "}"
}

test "a pump stays off just below its level" {
  (plan, depths) = operated(`{"pumps": [` + pump + "]}", 999_999, 5)
  expect plan.pumps.stations[0].pump.ran_ms == 0 and depths[4] == 0
}

test "a second pump at an intake sees what the first has left" {
  (plan, depths) = operated(`{"pumps": [` + "{pump}, {pump}, {pump}]}", 1_500_000, 1)
  expect plan.pumps.stations[1].pump.lifted == 500_000 and plan.pumps.stations[2].pump.ran_ms == 0
  expect depths[4] == plan.pumps.stations.sum(station => station.pump.lifted)
  expect depths.sum() == 1_500_000
}

test "a gate is closed for just its minutes" {
  text = `{"gates": [` + gate(`"closed_minutes": [[0, 1]]`) + "]}"
  expect operated(text, 1_000_000, 60).1[0] == 1_000_000
  (plan, depths) = operated(text, 1_000_000, 65)
  expect plan.gates.all[0].closed_ms == 60_000 and depths[2] > 0
}

test "a gate closes at its level" {
  rule = `"closed_by_level": {"gauge": [5, 5], "close_level_m": 1, "open_level_m": 0.5}`
  text = `{"gates": [` + gate(rule) + "]}"
  expect operated(text, 1_000_000, 5).1[2] == 0
  expect operated(text, 999_999, 5).1[2] > 0
}

test "a gate opens again when its level falls" {
  rule = `"closed_by_level": {"gauge": [5, 5], "close_level_m": 1, "open_level_m": 0.4}`
  (plan, depths) =
    operated(`{"pumps": [` + pump + `], "gates": [` + gate(rule) + "]}", 1_000_000, 5)
  expect plan.gates.all[0].closed_ms == 1000 and depths[2] > 0
}

test "a gate that opens leaves no gap in one that it meets" {
  gates = gate(`"closed_minutes": [[0, 9]]`) + ", " + gate(`"closed_minutes": [[0, 1]]`)
  expect operated(`{"gates": [` + gates + "]}", 1_000_000, 65).1[0] == 1_000_000
}

test "rules that are back to front are refused" {
  expect operated(`{"pumps": [` + pump.replace("0.4", "1") + "]}", 0, 0) fails Invalid { .. }
  expect operated(`{"gates": [` + gate(`"closed_minutes": [[2, 2]]`) + "]}", 0, 0) fails Invalid {
    ..,
  }
}

test "a pump and a gate go by their own plan's water" {
  city = city_of(["0 0 0 -9999 0"])
  rule = `"closed_by_level": {"gauge": [5, 5], "close_level_m": 1, "open_level_m": 0.4}`
  var water = Water(city, none)
  var plan = Plan.read(`{"pumps": [` + pump + `], "gates": [` + gate(rule) + "]}", city)
  (intake, lowered, operating) = (Cell { x: 0, y: 0 }, each(0, 1), each(0, 1))
  water.add_from_river(intake, 1_000_000)
  water.branch(0b11)
  water.pump(intake, none, 1, lowered)
  plan.begin_step(edit water, 0, 500, operating)
  busy_ms = if operating == lowered { 0 } else { 500 }
  expect plan.pumps.stations[0].pump.ran_ms == busy_ms and plan.gates.all[0].closed_ms == busy_ms
}
