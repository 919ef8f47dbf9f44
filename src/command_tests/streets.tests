// When streets close and open again.
import server/scenarios
import /src/input_json { StormJson, street, tide }
import /src/main {
  saved_lines, tables_after, with_empty_disk, write_ground, write_storm, write_streets, write_water,
}

test "a street opens again only if its five clear minutes are all within the run" with scenarios {
  with_empty_disk(() => {
    write_ground(["0 -9999 0 -9999 0"])
    write_water(["0.306 0 0.305 0 0.299"])
    write_storm(StormJson { minutes: 6, drains_mm_per_hour: 360 })
    write_streets([
      street("Low Road", [(5, 5)]),
      street("Mill Lane", [(25, 5)]),
      street("High Street", [(45, 5)]),
    ])
    counts = ["impassable streets 2", "impassable area, m2 200"]
    expect tables_after(counts, "ground storm --water water --streets streets") == """
      Impassable from  no-plan
      Low Road         0:00:00
      Mill Lane        0:00:00

      Open again from  no-plan
      Low Road         not yet
      Mill Lane        0:01:00

      """
  })
}

test "a street that two tides close opens again after the second" with scenarios {
  with_empty_disk(() => {
    write_ground(["0 -9999 0.2 -9999 0.45"])
    sea = tide([(5, 5), (45, 5)], [(0, 0), (4, 0.83), (8, 0), (14, 0), (18, 0.61), (22, 0)])
    write_storm(StormJson { minutes: 30, tides: [sea] })
    write_streets([
      street("Cliff Road", [(45, 5)]),
      street("Mill Lane", [(25, 5)]),
      street("Quay Street", [(5, 5)]),
    ])
    expect tables_after(["impassable streets 3"], "ground storm --streets streets -o out") == """
      Impassable from  no-plan
      Quay Street      0:01:20
      Mill Lane        0:02:20
      Cliff Road       0:03:30

      Open again from  no-plan
      Quay Street      0:20:10
      Mill Lane        0:18:50
      Cliff Road       0:04:30

      """
    expect saved_lines("out/no-plan/closures.csv")[1..] == [
      "street,Cliff Road,210,270",
      "street,Mill Lane,140,340",
      "street,Mill Lane,1030,1130",
      "street,Quay Street,80,400",
      "street,Quay Street,950,1210",
    ]
  })
}
