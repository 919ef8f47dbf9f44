// What --start changes, and what it doesn't.
import server/scenarios { CommandResult, run_command }
import /src/input_json { GateJson, PumpJson, Series, StormJson, base, place, street, tide }
import /src/main {
  result_names, saved_lines, squeezed, tables_after, with_empty_disk, with_two_yards, write_ground,
  write_places, write_plan, write_storm, write_streets,
}
import ./places { run_with_places, write_ring_road }

// Makes the city one cell with a street in it, which the sea holds at these levels.
fn write_tidal_quay(minutes: Int, levels: Series, cell_meters: F64 = 10.0) {
  write_ground(["0"], cell_meters)
  write_streets([street("Quay", [(5, 5)])])
  write_storm(StormJson { minutes, tides: [tide([(5, 5)], levels)] })
}

// The tide cuts off a care home for a while, unless gate.json shuts it out.
fn write_slipway_and_care_home() {
  write_ground(["0 0 0.4 2"])
  write_storm(StormJson { minutes: 30, tides: [tide([(5, 5)], [(0, 0), (10, 0.5), (20, 0)])] })
  write_plan("nothing.json")
  gate = GateJson { name: "Slipway", line: [(5, 5)], crest_m: 1.5, closed_minutes: [(0, 25)] }
  write_plan("gate.json", gates: [gate])
  write_streets([street("Hill Road", [(35, 5), (25, 5)]), street("Low Road", [(25, 5), (15, 5)])])
  write_places([base("Depot", (35, 5)), place("Care home", (15, 5))])
}

fn tables_from(start: Str, command: Str = "ground storm --streets streets") -> Text {
  tables_after([], "{command} --start {start}")
}

test "--start gives the time of day, and counts the midnights" with scenarios {
  (minutes, levels, cell_meters, start, closing, opening): (Int, Series, F64, Str, Str, Str) = each(
    (8, [(0, 0), (6, 0.425)], 10, "09:05", "  09:09", "not yet"),
    (20, [(0, 0), (5, 0.43), (13, 0)], 10, "23:52", "  23:55", "00:00+1"),
    (1600, [(0, 0), (600, 0.6), (1500, 0.35), (1560, 0)], 100, "22:59", "03:58+1", "00:08+2"),
  )
  with_empty_disk(() => {
    write_tidal_quay(minutes, levels, cell_meters)
    expect tables_from(start) == """
      Impassable from  no-plan
      Quay             {closing}

      Open again from  no-plan
      Quay             {opening}

      """
  })
}

test "the clock never shows a street or a place as open while it's blocked" with scenarios {
  with_empty_disk(() => {
    write_ring_road([(0, 0), (5, 0.83), (10, 0)], [(0, 0), (3, 0), (8, 0.83), (13, 0)])

    // They close at 0:01:40 and 0:04:40, and open at 0:08:20 and 0:11:20.
    expect tables_from("09:00", run_with_places) == """
      Impassable from  no-plan
      North Road         09:01
      South Road         09:04

      Open again from  no-plan
      North Road         09:09
      South Road         09:12

      Cut off at  no-plan
      Care home     09:04

      Reachable from  no-plan
      Care home         09:09

      """
  })
}

test "all four tables go by the clock, but not how long a gate was closed" with scenarios {
  with_empty_disk(() => {
    write_slipway_and_care_home()
    expect run_command("{run_with_places} nothing.json gate.json --start 23:50") == CommandResult {
      stdout: """
        Plan                 nothing  gate
        impassable streets         1     0
        places cut off             1     0
        impassable area, m2      200   100
        starting water, m3         0     0
        + rain, m3                 0     0
        + rivers, m3               0     0
        + from the sea, m3       111    50
        - to the sea, m3         110    50
        - drained, m3              0     0
        - pumped out, m3           0     0
        = stored, m3               0     0

        Impassable from  nothing  gate
        Low Road           23:56     -

        Open again from  nothing  gate
        Low Road         00:04+1     -

        Cut off at  nothing  gate
        Care home     23:56     -

        Reachable from  nothing  gate
        Care home       00:04+1     -

        Pumps and gates              time  m3
        gate: Slipway was closed  0:25:00

        """,
    }
  })
}

test "streets that close in the same minute keep their order" with scenarios {
  with_empty_disk(() => {
    write_ground(["0 9 0.012"])
    levels: Series = [(0, 0), (6, 0.58)]
    write_storm(StormJson { minutes: 6, tides: [tide([(5, 5)], levels), tide([(25, 5)], levels)] })
    write_streets([street("Creek Road", [(25, 5)]), street("Quay", [(5, 5)])])
    expect tables_from("00:00") == """
      Impassable from  no-plan
      Quay               00:03
      Creek Road         00:03

      Open again from  no-plan
      Quay             not yet
      Creek Road       not yet

      """
  })
}

test "what's closed from the start has the start's time" with scenarios {
  with_empty_disk(() => {
    write_tidal_quay(2, [(0, 0.5)])
    write_places([base("Depot", (5, 5))])
    expect tables_from("23:59", run_with_places) == """
      Impassable from  no-plan
      Quay               23:59

      Open again from  no-plan
      Quay             not yet

      Cut off at  no-plan
      Depot         23:59

      Reachable from  no-plan
      Depot           not yet

      """
  })
}

test "a start that isn't a time of day is refused" with scenarios {
  with_two_yards(() => {
    result = run_command("ground storm --streets streets --start {each("24:00", "9:30")}")
    expect result.exit_code == 2 and result.stdout == "" and result.stderr.contains("--start")
  })
}

test "--start alters no grid or CSV file, nor how long a pump ran" with scenarios {
  with_empty_disk(() => {
    write_slipway_and_care_home()
    write_plan("pump.json", [PumpJson { intake: (5, 5), m3_per_second: 0.1 }])
    plain = run_command("{run_with_places} pump.json -o plain").stdout
    timed = run_command("{run_with_places} pump.json -o timed --start 23:50").stdout
    expect timed != plain and timed.lines().last() == plain.lines().last()
    expect timed.contains("pump: P ran")
    for name in result_names.filter(name => not name.ends_with(".svg")) {
      expect saved_lines("timed/pump/{name}") == saved_lines("plain/pump/{name}")
    }
  })
}

test "both maps give the report's times" with scenarios {
  with_empty_disk(() => {
    write_ring_road([(0, 0), (5, 0.83), (10, 0)], [(0, 0), (3, 0), (8, 0.83), (13, 0)])
    rows = squeezed(tables_from("23:56", "{run_with_places} -o out"))
    expect rows.contains("from no-plan North Road 23:57 South Road 00:00+1 ")
    expect rows.contains("Cut off at no-plan Care home 00:00+1 ")
    for name in ["peak", "impassable"] {
      svg = saved_lines("out/no-plan/{name}.svg").join("\n")
      for (street, time) in [("North Road", "23:57"), ("South Road", "00:00+1")] {
        expect svg.contains(">{street} {time}</text>")
        expect svg.contains("<title>{street}: impassable from {time}</title>")
      }

      expect svg.contains(">Care home, cut off 00:00+1</text>")
      expect svg.contains("<title>Care home, cut off 00:00+1</title>")
      expect svg.contains(">by 00:16+1</text>") == (name == "impassable")
    }
  })
}
