// When places are cut off from help, over roads and bridges.
import server/scenarios { run_command }
import /src/input_json { PumpJson, Series, StormJson, StreetJson, base, place, street, tide }
import /src/main {
  refusal, saved_lines, tables_after, with_empty_disk, with_two_yards, write_ground, write_places,
  write_plan, write_storm, write_streets, write_water,
}

pub const run_with_places = "ground storm --streets streets --places places"

// These are at the west and east ends of the middle row, in a grid of 5 cells by 3.
const station = base("Fire station", (5, 15))
const care_home = place("Care home", (45, 15))

// A ring road crosses a creek to the north and another to the south, which have these levels.
pub fn write_ring_road(north: Series, south: Series) {
  write_ground(["2 2 0 2 2", "2 2 2 2 2", "2 2 0 2 2"])
  write_storm(StormJson { minutes: 20, tides: [tide([(25, 25)], north), tide([(25, 5)], south)] })
  write_streets([
    street("North Road", [(5, 25), (45, 25)]),
    street("South Road", [(5, 5), (45, 5)]),
    street("West Road", [(5, 5), (5, 25)]),
    street("East Road", [(45, 5), (45, 25)]),
  ])
  write_places([station, care_home, place("School", (15, 25))])
}

fn write_bridge_and_towpath() {
  write_ground(["4 4 4 4 4", "4 4 -1 4 4", "4 4 4 4 4"])
  write_streets([
    street("Bridge Street", [(5, 15), (15, 15)]),
    StreetJson { name: "Bridge Street", line: [(15, 15), (35, 15)], deck_m: 2 },
    street("Bridge Street", [(35, 15), (45, 15)]),
    street("Towpath", [(25, 5), (25, 25)]),
  ])
}

test "a place is cut off while every way to it is blocked" with scenarios {
  with_empty_disk(() => {
    write_ring_road([(0, 0), (5, 0.83), (10, 0)], [(0, 0), (3, 0), (8, 0.83), (13, 0)])
    counts = ["impassable streets 2", "places cut off 1", "impassable area, m2 200"]
    expect tables_after(counts, run_with_places) == """
      Impassable from  no-plan
      North Road       0:01:40
      South Road       0:04:40

      Open again from  no-plan
      North Road       0:08:20
      South Road       0:11:20

      Cut off at  no-plan
      Care home   0:04:40

      Reachable from  no-plan
      Care home       0:08:20

      """
  })
}

test "a place isn't cut off if one way to it clears before the other is blocked" with scenarios {
  with_empty_disk(() => {
    write_ring_road([(0, 0), (3, 0.83), (6, 0)], [(0, 0), (5, 0), (8, 0.83), (11, 0)])
    expect tables_after(["impassable streets 2", "places cut off 0"], run_with_places) == """
      Impassable from  no-plan
      North Road       0:01:00
      South Road       0:06:00

      Open again from  no-plan
      North Road       0:05:00
      South Road       0:10:00

      """
  })
}

test "a bridge stays open over a flooded towpath, until the river covers its deck" with scenarios {
  with_empty_disk(() => {
    write_bridge_and_towpath()
    write_storm(StormJson { minutes: 20, tides: [tide([(25, 15)], [(0, 1), (6, 2.9), (12, 1)])] })
    write_places([station, care_home])
    counts = ["impassable streets 2", "places cut off 1", "impassable area, m2 100"]
    expect tables_after(counts, "{run_with_places} -o out") == """
      Impassable from  no-plan
      Towpath          0:00:00
      Bridge Street    0:04:00

      Open again from  no-plan
      Towpath          not yet
      Bridge Street    0:08:00

      Cut off at  no-plan
      Care home   0:04:00

      Reachable from  no-plan
      Care home       0:08:00

      """
    expect saved_lines("out/no-plan/streets.csv")[1..]
      == ["Bridge Street,240,0.900", "Towpath,0,3.900"]
    expect saved_lines("out/no-plan/peak.asc")[7] == "0 0 3.9 0 0"
  })
}

test "places are refused if there are no streets, or none that lead to one" with scenarios {
  with_two_yards(() => {
    unreachable = "no base can reach it, even with nothing blocked"
    write_bridge_and_towpath()
    write_places([station, care_home, place("Boathouse", (25, 5))])
    expect run_command("ground storm --places places") == refusal(2, "--places needs --streets")
    expect run_command(run_with_places) == refusal(2, "places: Boathouse: {unreachable}")

    write_ground(["0 0 0", "0 0 0"])
    write_streets([
      street("North Road", [(5, 15), (25, 15)]),
      street("South Road", [(5, 5), (25, 5)]),
    ])
    write_places([station, place("School", (25, 5))])
    expect run_command(run_with_places) == refusal(2, "places: School: {unreachable}")
  })
}

test "a flooded base is cut off too, and a pump opens the way from another" with scenarios {
  with_empty_disk(() => {
    write_ground(["2 0 2 0 2"])
    write_water(["0 0.5 0 0.4 0"])
    write_storm(StormJson { minutes: 10 })
    write_plan("idle.json")
    write_plan("pump.json", [PumpJson { name: "Dip", intake: (35, 5), m3_per_second: 0.08 }])
    write_streets([street("Long Road", [(5, 5), (45, 5)])])
    write_places([
      place("Clinic", (25, 5)),
      base("Fire station", (15, 5)),
      base("Depot", (45, 5)),
      place("Farm", (5, 5)),
    ])
    counts = ["impassable streets 1 1", "places cut off 3 3"]
    expect tables_after(counts, "{run_with_places} idle.json pump.json --water water") == """
      Impassable from     idle     pump
      Long Road        0:00:00  0:00:00

      Open again from     idle     pump
      Long Road        not yet  not yet

      Cut off at       idle     pump
      Clinic        0:00:00  0:00:00
      Fire station  0:00:00  0:00:00
      Farm          0:00:00  0:00:00

      Reachable from     idle     pump
      Clinic          not yet  0:02:10
      Fire station    not yet  not yet
      Farm            not yet  not yet

      Pumps and gates     time  m3
      pump: Dip ran    0:06:15  30

      """
  })
}
