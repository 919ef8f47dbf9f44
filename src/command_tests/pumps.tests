// What the command reports about pumps, and the streets at their intakes.
import server/scenarios { CommandResult, run_command }
import /src/input_json { PumpJson, StormJson, street }
import /src/main {
  with_empty_disk, write_ground, write_plan, write_storm, write_streets, write_water,
}

test "five plans for an underpass each get their own pumps' results" with scenarios {
  with_empty_disk(() => {
    // The underpass lies across the border between two patches, and the last cell is a tank.
    write_ground(["2 ".repeat(30) + "0 0 0 0 2 -9999 -10"])
    write_water(["0 ".repeat(30) + "0.5 0.5 0.5 0.5 0 0 3.9"])
    write_storm(StormJson {
      minutes: 10,
      rain_mm_per_hour: [(0, 60), (2, 0)],
      drains_mm_per_hour: 60,
    })

    write_streets([street("Underpass", [(285, 5), (345, 5)])])

    small = PumpJson { name: "Dip", intake: (315, 5), m3_per_second: 0.3 }
    duty = PumpJson { ..small, name: "Duty", intake: (325, 5) }
    assist = PumpJson {
      name: "Assist",
      intake: (325, 5),
      outlet: (365, 5),
      m3_per_second: 0.6,
      on_level_m: 0.45,
      off_level_m: 0.35,
    }

    write_plan("nothing")
    write_plan("small", [small])
    write_plan("tank", [PumpJson { ..small, m3_per_second: 0.9, outlet: (365, 5) }])
    write_plan("pair", [duty, assist])
    write_plan("high", [PumpJson { ..small, m3_per_second: 0.9, on_level_m: 0.6 }])

    command = "ground storm nothing small tank pair high --streets streets --water water"
    expect run_command("{command} --threads 3 --redraw-every 2") == CommandResult {
      stdout: """
        Plan                 nothing  small  tank  pair  high
        impassable streets         1      1     1     1     1
        impassable area, m2      500    500   500   500   500
        starting water, m3       590    590   590   590   590
        + rain, m3                 7      7     7     7     7
        + rivers, m3               0      0     0     0     0
        + from the sea, m3         0      0     0     0     0
        - to the sea, m3           0      0     0     0     0
        - drained, m3             11     11    11    11    11
        - pumped out, m3           0    157     0   118     0
        = stored, m3             586    429   586   468   586

        Impassable from  nothing    small     tank     pair     high
        Underpass        0:00:00  0:00:00  0:00:00  0:00:00  0:00:00

        Open again from  nothing    small     tank     pair     high
        Underpass        not yet  0:04:30  0:01:40  0:02:30  not yet

        Pumps and gates      time   m3
        small: Dip ran    0:08:42  157
        tank: Dip ran     0:02:54  157
        pair: Duty ran    0:06:32  118
        pair: Assist ran  0:01:06   39
        high: Dip ran     0:00:00    0

        """,
    }
  })
}
