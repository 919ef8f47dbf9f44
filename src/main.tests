// These tests, and those in command_tests/, run the real main on a simulated machine.
import json
import server/scenarios { CommandResult, read_file, run_command, write_file }
import ./fixtures { grid_text }
import ./input_json { GateJson, PlaceJson, PlanJson, PumpJson, StormJson, StreetJson, street }

pub fn with_empty_disk(scene: fn()) { scenarios.run(main, autostart: false, scene) }

// Writes a small city and its storm: two yards with a wall between them, which get a millimeter of
// rain a second for a minute. Each has a street, and "water" leaves the west one nearly impassable.
// The plan pump.json keeps up with the rain there, and idle.json does nothing.
pub fn with_two_yards(scene: fn()) {
  with_empty_disk(() => {
    write_ground(["0 -9999 2"])
    write_water(["0.275 -9999 0"])
    write_storm(StormJson { minutes: 1, rain_mm_per_hour: [(0, 3600)] })
    write_streets([street("West", [(5, 5)]), street("East", [(25, 5)])])
    write_file("idle.json", "\{}")
    write_plan("pump.json", [PumpJson { intake: (5, 5), m3_per_second: 0.1 }])
    scene()
  })
}

pub fn write_ground(rows: [Str], cell_meters: F64 = 10.0) {
  write_file("ground", grid_text(rows, cell_meters))
}

pub fn write_water(rows: [Str], cell_meters: F64 = 10.0) {
  write_file("water", grid_text(rows, cell_meters))
}

pub fn write_storm(storm: StormJson, path: Str = "storm") { write_file(path, json.encode(storm)) }

pub fn write_plan(path: Str, pumps: [PumpJson] = [], gates: [GateJson] = []) {
  write_file(path, json.encode(PlanJson { pumps, gates }))
}

pub fn write_streets(take streets: List<StreetJson>, path: Str = "streets") {
  write_file(path, json.encode(streets))
}

pub fn write_places(take places: List<PlaceJson>, path: Str = "places") {
  write_file(path, json.encode(places))
}

pub const result_names: List<Text> = [
  "balance.csv", "closures.csv", "final.asc", "impassable.asc", "impassable.svg", "peak.asc",
  "peak.svg", "streets.csv",
]

pub fn results_in(folder: Str) -> List<Text?> {
  result_names.map(name => read_file("{folder}/{name}"))
}

pub fn saved_lines(path: Str) -> List<Text> {
  (read_file(path) else panic("{path} wasn't saved")).lines().map(line => "{line}")
}

pub fn refusal(exit_code: Int, message: Str) -> CommandResult {
  CommandResult { exit_code, stderr: "flood: {message}\n" }
}

// Returns the text's words with one space between them, however they were lined up.
pub fn squeezed(text: Str) -> Text { text.words().list().join(" ") }

// Returns what a run that succeeds prints after its totals, which begin with these counts.
pub fn tables_after(counts: [Str], command: Str) -> Text {
  result = run_command(command)
  expect result.exit_code == 0 and result.stderr == ""
  for at, line in result.stdout.lines()[1..=counts.size] { expect squeezed(line) == counts[at] }

  result.stdout.cut_text("\n\n").1 else ""
}

test "a run compares two plans, and saves each one's results" with scenarios {
  with_two_yards(() => {
    result = run_command("ground storm idle.json pump.json --streets streets --water water -o out")
    expect result == CommandResult {
      stdout: """
        Plan                 idle  pump
        impassable streets      1     0
        impassable area, m2   100     0
        starting water, m3     28    28
        + rain, m3             12    12
        + rivers, m3            0     0
        + from the sea, m3      0     0
        - to the sea, m3        0     0
        - drained, m3           0     0
        - pumped out, m3        0     6
        = stored, m3           40    34

        Impassable from     idle  pump
        West             0:00:20     -

        Open again from     idle  pump
        West             not yet     -

        Pumps and gates     time  m3
        pump: P ran      0:01:00   6

        """,
    }

    expect saved_lines("out/idle/final.asc")[6] == "0.335 -9999 0.06"
    expect saved_lines("out/idle/impassable.asc")[6] == "20 -9999 -9999"
    expect saved_lines("out/idle/streets.csv")[1..] == ["West,20,0.335", "East,,0.060"]
    expect saved_lines("out/idle/closures.csv")[1..] == ["street,West,20,"]
    expect saved_lines("out/pump/closures.csv") == ["kind,name,from_s,until_s"]
    expect saved_lines("out/pump/balance.csv")[7..] == ["pumped_out,60000,6", "stored,335000,34"]
  })
}
