// What the command reports about gates.
import server/scenarios { CommandResult, run_command }
import /src/input_json {
  GateJson, Line, Point, PumpJson, StormJson, TideJson, TriggerJson, street, tide,
}
import /src/main {
  squeezed, with_empty_disk, with_two_yards, write_ground, write_plan, write_storm, write_streets,
  write_water,
}

// Runs the city in "ground", "water" and "streets" under these tides, with one gate that's closed
// throughout.
fn run_slipway(minutes: Int, tides: [TideJson], line: Line, crest_m: F64) -> CommandResult {
  write_storm(StormJson { minutes, tides })
  gate = GateJson { name: "Slipway", line, crest_m, closed_minutes: [(0, minutes)] }
  write_plan("gate.json", gates: [gate])
  run_command("ground storm gate.json --water water --streets streets")
}

// Returns the tides for a channel of seven cells, with the sea in the first three and an outfall in
// the last three. `point` gives the place that's so many cells along it.
fn sea_and_outfall(sea_level: F64, point: fn(F64) -> Point) -> List<TideJson> {
  [tide([point(0.5), point(2.5)], [(0, sea_level)]), tide([point(4.5), point(6.5)], [(0, -9)])]
}

test "a gate that closes too late shuts the flood in behind it" with scenarios {
  with_empty_disk(() => {
    write_ground(["-2 0 0.5 0.5"])
    write_water(["1.5 0 0 0"])
    sea = tide([(5, 5)], [(0, -0.5), (10, 1.23), (20, -0.5)])
    write_storm(StormJson { minutes: 30, tides: [sea] })
    write_streets([street("Quay", [(25, 5), (35, 5)])])
    write_plan("nothing")
    for (name, close_level_m) in [("early", 0.55), ("late", 0.75)] {
      closed_by_level = TriggerJson { gauge: (5, 5), close_level_m, open_level_m: 0.2 }
      gate = GateJson { name: "Slipway", line: [(15, 5)], crest_m: 2, closed_by_level }
      write_plan(name, gates: [gate])
    }

    command = "ground storm nothing early late --streets streets --water water --impassable 0.15"
    expect run_command(command) == CommandResult {
      stdout: """
        Plan                 nothing  early  late
        impassable streets         1      0     1
        impassable area, m2      400    200   400
        starting water, m3       150    150   150
        + rain, m3                 0      0     0
        + rivers, m3               0      0     0
        + from the sea, m3       449    237   300
        - to the sea, m3         449    237   299
        - drained, m3              0      0     0
        - pumped out, m3           0      0     0
        = stored, m3             150    150   150

        Impassable from  nothing  early     late
        Quay             0:06:50      -  0:06:50

        Open again from  nothing  early     late
        Quay             0:13:30      -  0:16:10

        Pumps and gates               time  m3
        early: Slipway was closed  0:09:52
        late: Slipway was closed   0:08:43

        """,
    }
  })
}

test "boards on an overtopped sill keep its ford closed only if they're higher" with scenarios {
  with_empty_disk(() => {
    write_ground(["0 0 -99"])
    write_water(["2 0 0"])
    write_storm(StormJson { minutes: 12, tides: [tide([(5, 5)], [(0, 2), (1, 2), (2, 0)])] })
    write_streets([street("Ford", [(15, 5)])])
    sill = GateJson { name: "Sill", line: [(15, 5)], crest_m: 1, closed_minutes: [(0, 12)] }
    write_plan("low", gates: [sill])
    for (name, crest_m) in [("lower", 0.5), ("higher", 3.0)] {
      boards = GateJson { ..sill, name: "Boards", crest_m, closed_minutes: [(1, 3)] }
      write_plan(name, gates: [sill, boards])
    }

    command = "ground storm low lower higher --streets streets --water water"
    expect run_command(command) == CommandResult {
      stdout: """
        Plan                   low  lower  higher
        impassable streets       1      1       1
        impassable area, m2    300    300     300
        starting water, m3     200    200     200
        + rain, m3               0      0       0
        + rivers, m3             0      0       0
        + from the sea, m3   1,139  1,139   1,020
        - to the sea, m3       153    153     200
        - drained, m3            0      0       0
        - pumped out, m3         0      0       0
        = stored, m3         1,186  1,186   1,020

        Impassable from      low    lower   higher
        Ford             0:00:00  0:00:00  0:00:00

        Open again from      low    lower   higher
        Ford             0:01:30  0:01:30  not yet

        Pumps and gates               time  m3
        low: Sill was closed       0:12:00
        lower: Sill was closed     0:12:00
        lower: Boards was closed   0:02:00
        higher: Sill was closed    0:12:00
        higher: Boards was closed  0:02:00

        """,
    }
  })
}

test "a pump on a closed gate's line drains only that cell" with scenarios {
  with_empty_disk(() => {
    write_ground(["0 0 0 0 0"])
    write_water(["0.5 0.5 0.5 0.5 0.5"])
    write_storm(StormJson { minutes: 10 })
    write_streets([street("Gate Lane", [(15, 5)]), street("Quay", [(25, 5), (45, 5)])])
    gate = GateJson { name: "Slipway", line: [(15, 5)], crest_m: 3, closed_minutes: [(0, 10)] }
    pump = PumpJson { name: "Marsh", intake: (15, 5), m3_per_second: 0.45 }
    write_plan("on-gate", [pump], [gate])
    write_plan("inland", [PumpJson { ..pump, intake: (25, 5) }], [gate])

    command = "ground storm on-gate inland --streets streets --water water"
    expect run_command(command) == CommandResult {
      stdout: """
        Plan                 on-gate  inland
        impassable streets         2       2
        impassable area, m2      500     500
        starting water, m3       250     250
        + rain, m3                 0       0
        + rivers, m3               0       0
        + from the sea, m3         0       0
        - to the sea, m3           0       0
        - drained, m3              0       0
        - pumped out, m3          40     118
        = stored, m3             210     132

        Impassable from  on-gate   inland
        Gate Lane        0:00:00  0:00:00
        Quay             0:00:00  0:00:00

        Open again from  on-gate   inland
        Gate Lane        0:00:50  not yet
        Quay             not yet  0:02:20

        Pumps and gates                 time   m3
        on-gate: Marsh ran           0:01:29   40
        on-gate: Slipway was closed  0:10:00
        inland: Marsh ran            0:04:21  118
        inland: Slipway was closed   0:10:00

        """,
    }
  })
}

test "an overtopped gate passes what a weir would" with scenarios {
  with_empty_disk(() => {
    write_ground(["0 0 0 0 0 0 0"], 5.0)
    write_water(["1.2 1.2 1.2 1 0 0 0"], 5.0)
    write_streets([])
    tides = sea_and_outfall(1.2, cells => (cells * 5.0, 2.5))
    result = run_slipway(10, tides, [(17.5, 2.5)], crest_m: 1)
    expect result.stdout.lines()[6] == "+ from the sea, m3    456"
  })
}

test "a gate in fine cells passes what a weir would, to the east or the north" with scenarios {
  with_empty_disk(() => {
    report = """
      Plan                 gate
      impassable streets      0
      impassable area, m2     1
      starting water, m3      1
      + rain, m3              0
      + rivers, m3            0
      + from the sea, m3      4
      - to the sea, m3        4
      - drained, m3           0
      - pumped out, m3        0
      = stored, m3            1

      Pumps and gates              time  m3
      gate: Slipway was closed  0:01:00

      """
    write_streets([])
    write_ground(["0 0 0 0 0 0 0"], 0.5)
    write_water(["1.19 1.19 1.19 1 0 0 0"], 0.5)
    eastward = sea_and_outfall(1.19, cells => (cells * 0.5, 0.25))
    expect run_slipway(1, eastward, [(1.75, 0.25)], crest_m: 1) == CommandResult { stdout: report }

    write_ground(["0"; 7], 0.25)
    write_water(["0", "0", "0", "1", "1.3", "1.3", "1.3"], 0.25)
    northward = sea_and_outfall(1.3, cells => (0.125, cells * 0.25))
    expect run_slipway(1, northward, [(0.125, 0.875)], crest_m: 1)
      == CommandResult { stdout: report.replace(" 1\n", " 0\n") }
  })
}

test "the sea that tops a gate floods the street behind it" with scenarios {
  with_empty_disk(() => {
    write_ground(["0 0 0 0 0"])
    write_water(["3.16 {each("0", "0.5")} 0 0 0"])
    write_streets([street("Quay", [(25, 5), (45, 5)])])
    sea = tide([(5, 5)], [(0, 3.16)])
    report = squeezed(run_slipway(4, [sea], [(15, 5)], crest_m: 3).stdout)
    expect report.contains("Quay 0:01:20") and report.contains("from the sea, m3 261")
  })
}

test "the sea that tops a thick gate floods the street to its north" with scenarios {
  with_empty_disk(() => {
    write_ground(["0"; 6], 5.0)
    write_water(["0", "0", "0", "0.4", "0.4", "3.16"], 5.0)
    write_streets([street("Quay", [(2, 17), (2, 27)])])
    sea = tide([(2, 2)], [(0, 3.16)])
    report = squeezed(run_slipway(3, [sea], [(2, 7), (2, 12)], crest_m: 3).stdout)
    expect report.contains("Quay 0:00:40") and report.contains("from the sea, m3 98")
  })
}

test "the report says how long each gate was closed, on any number of threads" with scenarios {
  with_two_yards(() => {
    write_plan("g.json", gates: [GateJson { line: [(5, 5)], crest_m: 1, closed_minutes: [(0, 5)] }])
    result = run_command("ground storm g.json --threads 1")
    expect result.stdout.lines().last() == "g: G was closed  0:01:00"
    expect run_command("ground storm g.json --threads 256 --redraw-every 2") == result
  })
}
