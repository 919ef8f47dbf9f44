// What the command reports about gates.
import server/scenarios { CommandResult, run_command }
import /src/input_json { GateJson, PumpJson, StormJson, TriggerJson, street, tide }
import /src/main {
  with_empty_disk, write_ground, write_plan, write_storm, write_streets, write_water,
}

test "a gate that closes too late shuts the flood in behind it" with scenarios {
  with_empty_disk(() => {
    write_ground(["-2 0 0.5 0.5"])
    write_water(["1.5 0 0 0"])
    sea = tide([(5, 5)], [(0, -0.5), (10, 1.23), (20, -0.5)])
    write_storm(StormJson { minutes: 30, tides: [sea] })
    write_streets([street("Quay", [(25, 5), (35, 5)])])
    write_plan("nothing")
    for (name, close_level_m) in [("early", 0.55), ("late", 0.75)] {
      closed_by_level = TriggerJson { gauge: (5, 5), close_level_m, open_level_m: 0.2 }
      gate = GateJson { name: "Slipway", line: [(15, 5)], crest_m: 2, closed_by_level }
      write_plan(name, gates: [gate])
    }

    command = "ground storm nothing early late --streets streets --water water --impassable 0.15"
    expect run_command(command) == CommandResult {
      stdout: """
        Plan                 nothing  early  late
        impassable streets         1      0     1
        impassable area, m2      400    200   400
        starting water, m3       150    150   150
        + rain, m3                 0      0     0
        + rivers, m3               0      0     0
        + from the sea, m3       449    237   300
        - to the sea, m3         449    237   299
        - drained, m3              0      0     0
        - pumped out, m3           0      0     0
        = stored, m3             150    150   150

        Impassable from  nothing  early     late
        Quay             0:06:50      -  0:06:50

        Open again from  nothing  early     late
        Quay             0:13:30      -  0:16:10

        Pumps and gates               time  m3
        early: Slipway was closed  0:09:52
        late: Slipway was closed   0:08:43

        """,
    }
  })
}

test "boards on an overtopped sill keep its ford closed only if they're higher" with scenarios {
  with_empty_disk(() => {
    write_ground(["0 0 -99"])
    write_water(["2 0 0"])
    write_storm(StormJson { minutes: 12, tides: [tide([(5, 5)], [(0, 2), (1, 2), (2, 0)])] })
    write_streets([street("Ford", [(15, 5)])])
    sill = GateJson { name: "Sill", line: [(15, 5)], crest_m: 1, closed_minutes: [(0, 12)] }
    write_plan("low", gates: [sill])
    for (name, crest_m) in [("lower", 0.5), ("higher", 3.0)] {
      boards = GateJson { ..sill, name: "Boards", crest_m, closed_minutes: [(1, 3)] }
      write_plan(name, gates: [sill, boards])
    }

    command = "ground storm low lower higher --streets streets --water water"
    expect run_command(command) == CommandResult {
      stdout: """
        Plan                   low  lower  higher
        impassable streets       1      1       1
        impassable area, m2    300    300     300
        starting water, m3     200    200     200
        + rain, m3               0      0       0
        + rivers, m3             0      0       0
        + from the sea, m3   1,139  1,139   1,020
        - to the sea, m3       153    153     200
        - drained, m3            0      0       0
        - pumped out, m3         0      0       0
        = stored, m3         1,186  1,186   1,020

        Impassable from      low    lower   higher
        Ford             0:00:00  0:00:00  0:00:00

        Open again from      low    lower   higher
        Ford             0:01:30  0:01:30  not yet

        Pumps and gates               time  m3
        low: Sill was closed       0:12:00
        lower: Sill was closed     0:12:00
        lower: Boards was closed   0:02:00
        higher: Sill was closed    0:12:00
        higher: Boards was closed  0:02:00

        """,
    }
  })
}

test "a pump on a closed gate's line drains only that cell" with scenarios {
  with_empty_disk(() => {
    write_ground(["0 0 0 0 0"])
    write_water(["0.5 0.5 0.5 0.5 0.5"])
    write_storm(StormJson { minutes: 10 })
    write_streets([street("Gate Lane", [(15, 5)]), street("Quay", [(25, 5), (45, 5)])])
    gate = GateJson { name: "Slipway", line: [(15, 5)], crest_m: 3, closed_minutes: [(0, 10)] }
    pump = PumpJson { name: "Marsh", intake: (15, 5), m3_per_second: 0.45 }
    write_plan("on-gate", [pump], [gate])
    write_plan("inland", [PumpJson { ..pump, intake: (25, 5) }], [gate])

    command = "ground storm on-gate inland --streets streets --water water"
    expect run_command(command) == CommandResult {
      stdout: """
        Plan                 on-gate  inland
        impassable streets         2       2
        impassable area, m2      500     500
        starting water, m3       250     250
        + rain, m3                 0       0
        + rivers, m3               0       0
        + from the sea, m3         0       0
        - to the sea, m3           0       0
        - drained, m3              0       0
        - pumped out, m3          40     118
        = stored, m3             210     132

        Impassable from  on-gate   inland
        Gate Lane        0:00:00  0:00:00
        Quay             0:00:00  0:00:00

        Open again from  on-gate   inland
        Gate Lane        0:00:50  not yet
        Quay             not yet  0:02:20

        Pumps and gates                 time   m3
        on-gate: Marsh ran           0:01:29   40
        on-gate: Slipway was closed  0:10:00
        inland: Marsh ran            0:04:21  118
        inland: Slipway was closed   0:10:00

        """,
    }
  })
}
