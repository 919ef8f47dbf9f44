// These tests, and those in command_tests/, run the real main on a simulated machine.
import json
import server/scenarios { CommandResult, read_file, run_command, write_file }
import ./fixtures { grid_text }
import ./input_json { GateJson, PlaceJson, PlanJson, PumpJson, StormJson, StreetJson, street }

pub fn with_empty_disk(scene: fn()) { scenarios.run(main, autostart: false, scene) }

// Writes a small city and its storm: two yards with a wall between them, which get a millimeter of
// rain a second for a minute. Each has a street, and "water" leaves the west one nearly impassable.
// The plan pump.json keeps up with the rain there, and idle.json does nothing.
pub fn with_two_yards(scene: fn()) {
  with_empty_disk(() => {
    write_ground(["0 -9999 2"])
    write_water(["0.275 -9999 0"])
    write_storm(StormJson { minutes: 1, rain_mm_per_hour: [(0, 3600)] })
    write_streets([street("West", [(5, 5)]), street("East", [(25, 5)])])
    write_file("idle.json", "\{}")
    write_plan("pump.json", [PumpJson { intake: (5, 5), m3_per_second: 0.1 }])
    scene()
  })
}

pub fn write_ground(rows: [Str], cell_meters: F64 = 10.0) {
  write_file("ground", grid_text(rows, cell_meters))
}

pub fn write_water(rows: [Str], cell_meters: F64 = 10.0) {
  write_file("water", grid_text(rows, cell_meters))
}

pub fn write_storm(storm: StormJson, path: Str = "storm") { write_file(path, json.encode(storm)) }

pub fn write_plan(path: Str, pumps: [PumpJson] = [], gates: [GateJson] = []) {
  write_file(path, json.encode(PlanJson { pumps, gates }))
}

pub fn write_streets(take streets: List<StreetJson>, path: Str = "streets") {
  write_file(path, json.encode(streets))
}

pub fn write_places(take places: List<PlaceJson>, path: Str = "places") {
  write_file(path, json.encode(places))
}

pub const result_names: List<Text> = [
  "balance.csv", "closures.csv", "final.asc", "impassable.asc", "impassable.svg", "peak.asc",
  "peak.svg", "streets.csv",
]

pub fn results_in(folder: Str) -> List<Text?> {
  result_names.map(name => read_file("{folder}/{name}"))
}

pub fn saved_lines(path: Str) -> List<Text> {
  (read_file(path) else panic("{path} wasn't saved")).lines().map(line => "{line}")
}

pub fn refusal(exit_code: Int, message: Str) -> CommandResult {
  CommandResult { exit_code, stderr: "flood: {message}\n" }
}

// Returns the text's words with one space between them, however they were lined up.
pub fn squeezed(text: Str) -> Text { text.words().list().join(" ") }

// Returns what a run that succeeds prints after its totals, which begin with these counts.
pub fn tables_after(counts: [Str], command: Str) -> Text {
  result = run_command(command)
  expect result.exit_code == 0 and result.stderr == ""
  for at, line in result.stdout.lines()[1..=counts.size] { expect squeezed(line) == counts[at] }

  result.stdout.cut_text("\n\n").1 else ""
}

test "a run compares two plans, and saves each one's results" with scenarios {
  with_two_yards(() => {
    result = run_command("ground storm idle.json pump.json --streets streets --water water -o out")
    expect result == CommandResult {
      stdout: """
        Plan                 idle  pump
        impassable streets      1     0
        impassable area, m2   100     0
        starting water, m3     28    28
        + rain, m3             12    12
        + rivers, m3            0     0
        + from the sea, m3      0     0
        - to the sea, m3        0     0
        - drained, m3           0     0
        - pumped out, m3        0     6
        = stored, m3           40    34

        Impassable from     idle  pump
        West             0:00:20     -

        Open again from     idle  pump
        West             not yet     -

        Pumps and gates     time  m3
        pump: P ran      0:01:00   6

        """,
    }

    expect saved_lines("out/idle/final.asc")[6] == "0.335 -9999 0.06"
    expect saved_lines("out/idle/impassable.asc")[6] == "20 -9999 -9999"
    expect saved_lines("out/idle/streets.csv")[1..] == ["West,20,0.335", "East,,0.060"]
    expect saved_lines("out/idle/closures.csv")[1..] == ["street,West,20,"]
    expect saved_lines("out/pump/closures.csv") == ["kind,name,from_s,until_s"]
    expect saved_lines("out/pump/balance.csv")[7..] == ["pumped_out,60000,6", "stored,335000,34"]
  })
}

const with_places = "ground storm --streets streets --places places"

// These are at the west and east ends of the middle row, in a grid of 5 cells by 3.
const station_and_home = `{"name": "Fire station", "point": [5, 15], "base": true}, `
  + `{"name": "Care home", "point": [45, 15]}`

// A ring road crosses a creek to the north and another to the south, which have these levels.
fn write_ring_road(north: Str, south: Str) {
  write_file("ground", grid_text(["2 2 0 2 2", "2 2 2 2 2", "2 2 0 2 2"]))
  storm = """
    \{"minutes": 20, "tides": [\{"name": "North creek", "line": [[25, 25]], "level_m": {north}},
    \{"name": "South creek", "line": [[25, 5]], "level_m": {south}}]}
    """
  write_file("storm", storm)
  write_file(
    "streets",
    `[{"name": "North Road", "line": [[5, 25], [45, 25]]}, `
      + `{"name": "South Road", "line": [[5, 5], [45, 5]]}, `
      + `{"name": "West Road", "line": [[5, 5], [5, 25]]}, `
      + `{"name": "East Road", "line": [[45, 5], [45, 25]]}]`,
  )
  write_file("places", "[{station_and_home}, " + `{"name": "School", "point": [15, 25]}]`)
}

test "a place is cut off while every way to it is blocked" with scenarios {
  with_two_yards(() => {
    write_ring_road("[[0, 0], [5, 0.83], [10, 0]]", "[[0, 0], [3, 0], [8, 0.83], [13, 0]]")
    counts = ["impassable streets 2", "places cut off 1", "impassable area, m2 200"]
    expect tables_after(counts, with_places) == """
      Impassable from  no-plan
      North Road       0:01:40
      South Road       0:04:40

      Open again from  no-plan
      North Road       0:08:20
      South Road       0:11:20

      Cut off at  no-plan
      Care home   0:04:40

      Reachable from  no-plan
      Care home       0:08:20

      """
  })
}

test "it isn't if one way clears before the other is blocked" with scenarios {
  with_two_yards(() => {
    write_ring_road("[[0, 0], [3, 0.83], [6, 0]]", "[[0, 0], [5, 0], [8, 0.83], [11, 0]]")
    expect tables_after(["impassable streets 2", "places cut off 0"], with_places) == """
      Impassable from  no-plan
      North Road       0:01:00
      South Road       0:06:00

      Open again from  no-plan
      North Road       0:05:00
      South Road       0:10:00

      """
  })
}

fn write_bridge_and_towpath() {
  write_file("ground", grid_text(["4 4 4 4 4", "4 4 -1 4 4", "4 4 4 4 4"]))
  write_file(
    "streets",
    `[{"name": "Bridge Street", "line": [[5, 15], [15, 15]]}, `
      + `{"name": "Bridge Street", "line": [[15, 15], [35, 15]], "deck_m": 2}, `
      + `{"name": "Bridge Street", "line": [[35, 15], [45, 15]]}, `
      + `{"name": "Towpath", "line": [[25, 5], [25, 25]]}]`,
  )
}

test "a bridge stays open over a flooded towpath, until the river covers its deck" with scenarios {
  with_two_yards(() => {
    write_bridge_and_towpath()
    write_file(
      "storm",
      `{"minutes": 20, `
        + `"tides": [{"name": "River", "line": [[25, 15]], "level_m": [[0, 1], [6, 2.9], [12, 1]]}]}`,
    )
    write_file("places", "[{station_and_home}]")
    counts = ["impassable streets 2", "places cut off 1", "impassable area, m2 100"]
    expect tables_after(counts, "{with_places} -o out") == """
      Impassable from  no-plan
      Towpath          0:00:00
      Bridge Street    0:04:00

      Open again from  no-plan
      Towpath          not yet
      Bridge Street    0:08:00

      Cut off at  no-plan
      Care home   0:04:00

      Reachable from  no-plan
      Care home       0:08:00

      """
    expect saved_lines("out/no-plan/streets.csv")[1..]
      == ["Bridge Street,240,0.900", "Towpath,0,3.900"]
    expect saved_lines("out/no-plan/peak.asc")[7] == "0 0 3.9 0 0"
  })
}

test "places are refused if there are no streets, or none that lead to one" with scenarios {
  with_two_yards(() => {
    unreachable = "no base can reach it, even with nothing blocked"
    write_bridge_and_towpath()
    write_file("places", "[{station_and_home}, " + `{"name": "Boathouse", "point": [25, 5]}]`)
    expect run_command("ground storm --places places") == refusal(2, "--places needs --streets")
    expect run_command(with_places) == refusal(2, "places: Boathouse: {unreachable}")

    write_file("ground", grid_text(["0 0 0", "0 0 0"]))
    write_file(
      "streets",
      `[{"name": "North Road", "line": [[5, 15], [25, 15]]}, `
        + `{"name": "South Road", "line": [[5, 5], [25, 5]]}]`,
    )
    write_file(
      "places",
      `[{"name": "Fire station", "point": [5, 15], "base": true}, `
        + `{"name": "School", "point": [25, 5]}]`,
    )
    expect run_command(with_places) == refusal(2, "places: School: {unreachable}")
  })
}

test "a flooded base is cut off too, and a pump opens the way from another" with scenarios {
  with_two_yards(() => {
    write_file("ground", grid_text(["2 0 2 0 2"]))
    write_file("water", grid_text(["0 0.5 0 0.4 0"]))
    write_file("storm", `{"minutes": 10}`)
    write_file(
      "pump.json",
      `{"pumps": [{"name": "Dip", "intake": [35, 5], "m3_per_second": 0.08, `
        + `"on_level_m": 0.2, "off_level_m": 0.1}]}`,
    )
    write_file("streets", `[{"name": "Long Road", "line": [[5, 5], [45, 5]]}]`)
    write_file(
      "places",
      `[{"name": "Clinic", "point": [25, 5]}, `
        + `{"name": "Fire station", "point": [15, 5], "base": true}, `
        + `{"name": "Depot", "point": [45, 5], "base": true}, {"name": "Farm", "point": [5, 5]}]`,
    )
    counts = ["impassable streets 1 1", "places cut off 3 3"]
    expect tables_after(counts, "{with_places} idle.json pump.json --water water") == """
      Impassable from     idle     pump
      Long Road        0:00:00  0:00:00

      Open again from     idle     pump
      Long Road        not yet  not yet

      Cut off at       idle     pump
      Clinic        0:00:00  0:00:00
      Fire station  0:00:00  0:00:00
      Farm          0:00:00  0:00:00

      Reachable from     idle     pump
      Clinic          not yet  0:02:10
      Fire station    not yet  not yet
      Farm            not yet  not yet

      Pumps and gates     time  m3
      pump: Dip ran    0:06:15  30

      """
  })
}

// Makes the city one cell with a street in it, which the sea holds at these levels.
fn write_tidal_quay(minutes: Int, levels: Str, cell_meters: F64 = 10.0) {
  write_file("ground", grid_text(["0"], cell_meters))
  write_file("streets", `[{"name": "Quay", "line": [[5, 5]]}]`)
  storm = """
    \{"minutes": {minutes}, "tides": [\{"name": "Sea", "line": [[5, 5]], "level_m": {levels}}]}
    """
  write_file("storm", storm)
}

fn tables_from(start: Str, command: Str = "ground storm --streets streets") -> Text {
  tables_after([], "{command} --start {start}")
}

test "--start gives the time of day, and counts the midnights" with scenarios {
  (minutes, levels, cell_meters, start, closing, opening) = each(
    (8, "[[0, 0], [6, 0.425]]", 10.0, "09:05", "  09:09", "not yet"),
    (20, "[[0, 0], [5, 0.43], [13, 0]]", 10.0, "23:52", "  23:55", "00:00+1"),
    (1600, "[[0, 0], [600, 0.6], [1500, 0.35], [1560, 0]]", 100.0, "22:59", "03:58+1", "00:08+2"),
  )
  with_two_yards(() => {
    write_tidal_quay(minutes, levels, cell_meters)
    expect tables_from(start) == """
      Impassable from  no-plan
      Quay             {closing}

      Open again from  no-plan
      Quay             {opening}

      """
  })
}

test "the clock never shows a street or a place as open while it's blocked" with scenarios {
  with_two_yards(() => {
    write_ring_road("[[0, 0], [5, 0.83], [10, 0]]", "[[0, 0], [3, 0], [8, 0.83], [13, 0]]")

    // They close at 0:01:40 and 0:04:40, and open at 0:08:20 and 0:11:20.
    expect tables_from("09:00", with_places) == """
      Impassable from  no-plan
      North Road         09:01
      South Road         09:04

      Open again from  no-plan
      North Road         09:09
      South Road         09:12

      Cut off at  no-plan
      Care home     09:04

      Reachable from  no-plan
      Care home         09:09

      """
  })
}

fn write_slipway_and_care_home() {
  write_tidal_quay(30, "[[0, 0], [10, 0.5], [20, 0]]")
  write_file("ground", grid_text(["0 0 0.4 2"]))
  write_file("nothing.json", "\{}")
  write_file(
    "gate.json",
    `{"gates": [{"name": "Slipway", "line": [[5, 5]], "crest_m": 1.5, "closed_minutes": [[0, 25]]}]}`,
  )
  write_file(
    "streets",
    `[{"name": "Hill Road", "line": [[35, 5], [25, 5]]}, `
      + `{"name": "Low Road", "line": [[25, 5], [15, 5]]}]`,
  )
  write_file(
    "places",
    `[{"name": "Depot", "point": [35, 5], "base": true}, {"name": "Care home", "point": [15, 5]}]`,
  )
}

test "all four tables go by the clock, but not how long a gate was closed" with scenarios {
  with_two_yards(() => {
    write_slipway_and_care_home()
    expect run_command("{with_places} nothing.json gate.json --start 23:50") == CommandResult {
      stdout: """
        Plan                 nothing  gate
        impassable streets         1     0
        places cut off             1     0
        impassable area, m2      200   100
        starting water, m3         0     0
        + rain, m3                 0     0
        + rivers, m3               0     0
        + from the sea, m3       111    50
        - to the sea, m3         110    50
        - drained, m3              0     0
        - pumped out, m3           0     0
        = stored, m3               0     0

        Impassable from  nothing  gate
        Low Road           23:56     -

        Open again from  nothing  gate
        Low Road         00:04+1     -

        Cut off at  nothing  gate
        Care home     23:56     -

        Reachable from  nothing  gate
        Care home       00:04+1     -

        Pumps and gates              time  m3
        gate: Slipway was closed  0:25:00

        """,
    }
  })
}

test "streets that close in the same minute keep their order" with scenarios {
  with_two_yards(() => {
    write_file("ground", grid_text(["0 9 0.012"]))
    write_file(
      "storm",
      `{"minutes": 6, "tides": [{"name": "Sea", "line": [[5, 5]], "level_m": [[0, 0], [6, 0.58]]}, `
        + `{"name": "Creek", "line": [[25, 5]], "level_m": [[0, 0], [6, 0.58]]}]}`,
    )
    write_file(
      "streets",
      `[{"name": "Creek Road", "line": [[25, 5]]}, {"name": "Quay", "line": [[5, 5]]}]`,
    )
    expect tables_from("00:00") == """
      Impassable from  no-plan
      Quay               00:03
      Creek Road         00:03

      Open again from  no-plan
      Quay             not yet
      Creek Road       not yet

      """
  })
}

test "what's closed from the start has the start's time" with scenarios {
  with_two_yards(() => {
    write_tidal_quay(2, "[[0, 0.5]]")
    write_file("places", `[{"name": "Depot", "point": [5, 5], "base": true}]`)
    expect tables_from("23:59", with_places) == """
      Impassable from  no-plan
      Quay               23:59

      Open again from  no-plan
      Quay             not yet

      Cut off at  no-plan
      Depot         23:59

      Reachable from  no-plan
      Depot           not yet

      """
  })
}

test "a start that isn't a time of day is refused" with scenarios {
  with_two_yards(() => {
    result = run_command("ground storm --streets streets --start {each("24:00", "9:30")}")
    expect result.exit_code == 2 and result.stdout == "" and result.stderr.contains("--start")
  })
}

test "--start alters no grid or CSV file, nor how long a pump ran" with scenarios {
  with_two_yards(() => {
    write_slipway_and_care_home()
    plain = run_command("{with_places} pump.json -o plain").stdout
    timed = run_command("{with_places} pump.json -o timed --start 23:50").stdout
    expect timed != plain and timed.lines().last() == plain.lines().last()
    expect timed.contains("pump: P ran")
    for name in result_names.filter(name => not name.ends_with(".svg")) {
      expect saved_lines("timed/pump/{name}") == saved_lines("plain/pump/{name}")
    }
  })
}

test "both maps give the report's times" with scenarios {
  with_two_yards(() => {
    write_ring_road("[[0, 0], [5, 0.83], [10, 0]]", "[[0, 0], [3, 0], [8, 0.83], [13, 0]]")
    rows = tables_from("23:56", "{with_places} -o out").words().list().join(" ")
    expect rows.contains("from no-plan North Road 23:57 South Road 00:00+1 ")
    expect rows.contains("Cut off at no-plan Care home 00:00+1 ")
    for name in ["peak", "impassable"] {
      svg = saved_lines("out/no-plan/{name}.svg").join("\n")
      for (street, time) in [("North Road", "23:57"), ("South Road", "00:00+1")] {
        expect svg.contains(">{street} {time}</text>")
        expect svg.contains("<title>{street}: impassable from {time}</title>")
      }

      expect svg.contains(">Care home, cut off 00:00+1</text>")
      expect svg.contains("<title>Care home, cut off 00:00+1</title>")
      expect svg.contains(">by 00:16+1</text>") == (name == "impassable")
    }
  })
}
