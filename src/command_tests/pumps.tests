// What the command reports about pumps, and the streets at their intakes.
import server/scenarios { CommandResult, run_command }
import /src/input_json { PumpJson, StormJson, street, tide }
import /src/main {
  saved_lines, tables_after, with_empty_disk, with_two_yards, write_ground, write_plan, write_storm,
  write_streets, write_water,
}

test "five plans for an underpass each get their own pumps' results" with scenarios {
  with_empty_disk(() => {
    // The underpass lies across the border between two patches, and the last cell is a tank.
    write_ground(["2 ".repeat(30) + "0 0 0 0 2 -9999 -10"])
    write_water(["0 ".repeat(30) + "0.5 0.5 0.5 0.5 0 0 3.9"])
    write_storm(StormJson {
      minutes: 10,
      rain_mm_per_hour: [(0, 60), (2, 0)],
      drains_mm_per_hour: 60,
    })

    write_streets([street("Underpass", [(285, 5), (345, 5)])])

    small = PumpJson { name: "Dip", intake: (315, 5), m3_per_second: 0.3 }
    duty = PumpJson { ..small, name: "Duty", intake: (325, 5) }
    assist = PumpJson {
      name: "Assist",
      intake: (325, 5),
      outlet: (365, 5),
      m3_per_second: 0.6,
      on_level_m: 0.45,
      off_level_m: 0.35,
    }

    write_plan("nothing")
    write_plan("small", [small])
    write_plan("tank", [PumpJson { ..small, m3_per_second: 0.9, outlet: (365, 5) }])
    write_plan("pair", [duty, assist])
    write_plan("high", [PumpJson { ..small, m3_per_second: 0.9, on_level_m: 0.6 }])

    command = "ground storm nothing small tank pair high --streets streets --water water"
    expect run_command("{command} --threads 3 --redraw-every 2") == CommandResult {
      stdout: """
        Plan                 nothing  small  tank  pair  high
        impassable streets         1      1     1     1     1
        impassable area, m2      500    500   500   500   500
        starting water, m3       590    590   590   590   590
        + rain, m3                 7      7     7     7     7
        + rivers, m3               0      0     0     0     0
        + from the sea, m3         0      0     0     0     0
        - to the sea, m3           0      0     0     0     0
        - drained, m3             11     11    11    11    11
        - pumped out, m3           0    157     0   118     0
        = stored, m3             586    429   586   468   586

        Impassable from  nothing    small     tank     pair     high
        Underpass        0:00:00  0:00:00  0:00:00  0:00:00  0:00:00

        Open again from  nothing    small     tank     pair     high
        Underpass        not yet  0:04:30  0:01:40  0:02:30  not yet

        Pumps and gates      time   m3
        small: Dip ran    0:08:42  157
        tank: Dip ran     0:02:54  157
        pair: Duty ran    0:06:32  118
        pair: Assist ran  0:01:06   39
        high: Dip ran     0:00:00    0

        """,
    }
  })
}

test "a street that starts under water is closed from the start, even if it drains" with scenarios {
  with_two_yards(() => {
    write_storm(StormJson { minutes: 1 })
    expect run_command(
      "ground storm pump.json --streets streets --water water -o out --impassable 0.275"
    ).exit_code == 0
    expect saved_lines("out/pump/streets.csv")[1] == "West,0,0.275"
    expect saved_lines("out/pump/peak.asc")[6] == "0.275 -9999 0"
    expect saved_lines("out/pump/final.asc")[6] == "0.215 -9999 0"
  })
}

test "a pump doesn't close the street that it drains" with scenarios {
  with_empty_disk(() => {
    (ground, water) = ("0 ".repeat(20), "0.28 ".repeat(20))
    write_ground(List.filled(20, ground[..]), 5.0)
    write_water(List.filled(20, water[..]), 5.0)
    write_storm(StormJson { minutes: 2 })
    write_streets([street("Low Road", [(1, 51), (99, 51)])])
    pump = PumpJson { name: "Marsh", intake: (51, 51), m3_per_second: 2, off_level_m: 0.05 }
    write_plan("pump.json", [pump])
    write_plan("idle.json")
    result = run_command("ground storm idle.json pump.json --water water --streets streets")
    expect result == CommandResult {
      stdout: """
        Plan                  idle   pump
        impassable streets       0      0
        impassable area, m2      0      0
        starting water, m3   2,800  2,800
        + rain, m3               0      0
        + rivers, m3             0      0
        + from the sea, m3       0      0
        - to the sea, m3         0      0
        - drained, m3            0      0
        - pumped out, m3         0    240
        = stored, m3         2,800  2,560

        Pumps and gates     time   m3
        pump: Marsh ran  0:02:00  240

        """,
    }
  })
}

test "a street that floods at a running pump's intake closes on time" with scenarios {
  with_empty_disk(() => {
    write_ground(["0 0"])
    write_water(["0.135 0.135"])
    write_storm(StormJson { minutes: 5, tides: [tide([(5, 5)], [(0, 0.135), (5, 0.435)])] })
    write_streets([street("Low Road", [(15, 5)])])
    pump = PumpJson {
      name: "Marsh",
      intake: (15, 5),
      m3_per_second: 0.02,
      on_level_m: 0.1,
      off_level_m: 0.05,
    }

    write_plan("pump.json", [pump])
    expect run_command("ground storm pump.json --water water --streets streets") == CommandResult {
      stdout: """
        Plan                 pump
        impassable streets      1
        impassable area, m2   200
        starting water, m3     27
        + rain, m3              0
        + rivers, m3            0
        + from the sea, m3     66
        - to the sea, m3        0
        - drained, m3           0
        - pumped out, m3        6
        = stored, m3           87

        Impassable from     pump
        Low Road         0:02:40

        Open again from     pump
        Low Road         not yet

        Pumps and gates     time  m3
        pump: Marsh ran  0:05:00   6

        """,
    }
  })
}

test "a pump doesn't delay a closing on a tide's line" with scenarios {
  with_empty_disk(() => {
    write_ground(["0"], 5.0)
    sea = tide([(2, 2)], [(0, 0.299)])
    write_storm(StormJson { minutes: 1, rain_mm_per_hour: [(0, 360)], tides: [sea] })
    write_streets([street("Quay", [(2, 2)])])
    pump = PumpJson { name: "Marsh", intake: (2, 2), m3_per_second: 1, off_level_m: 0.05 }
    write_plan("pump.json", [pump])
    write_plan("idle.json")
    expect tables_after([], "ground storm idle.json pump.json --streets streets") == """
      Impassable from     idle     pump
      Quay             0:00:00  0:00:00

      Open again from     idle     pump
      Quay             not yet  not yet

      Pumps and gates     time  m3
      pump: Marsh ran  0:01:00  60

      """
  })
}
