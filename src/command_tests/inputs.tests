// How the command takes its options and files, and what it refuses.
import server/scenarios { CommandResult, run_command, write_file }
import /src/fixtures { grid_text }
import /src/input_json { StormJson, street }
import /src/main {
  refusal, saved_lines, with_empty_disk, with_two_yards, write_ground, write_plan, write_storm,
  write_streets, write_water,
}

test "the last --streets counts, and a street goes by its cells that have data" with scenarios {
  with_empty_disk(() => {
    write_ground(["0 -9999 -9999 0 9 0"])
    write_water(["0.1 0 0 0.3115 0 1"])
    write_storm(StormJson { minutes: 8, drains_mm_per_hour: 360 })
    write_streets([street("Pond Lane", [(55, 5)])], "first")
    write_streets([street("Causeway", [(5, 5), (35, 5)])])

    command = "ground storm --streets first --streets streets --water water"
    expect run_command(command) == CommandResult {
      stdout: """
        Plan                 no-plan
        impassable streets         1
        impassable area, m2      200
        starting water, m3       141
        + rain, m3                 0
        + rivers, m3               0
        + from the sea, m3         0
        - to the sea, m3           0
        - drained, m3             14
        - pumped out, m3           0
        = stored, m3             127

        Impassable from  no-plan
        Causeway         0:00:00

        Open again from  no-plan
        Causeway         0:02:00

        """,
    }
  })
}

test "plans with one name are refused, even from different folders" with scenarios {
  with_empty_disk(() => {
    write_ground(["0 0"])
    write_storm(StormJson { minutes: 1 })
    for day in ["monday", "tuesday"] { write_plan("{day}/pumps.json") }
    expect run_command("ground storm monday/pumps.json tuesday/pumps.json")
      == refusal(2, "two plans are named pumps")
  })
}

test "a misspelled field is refused by name" with scenarios {
  with_empty_disk(() => {
    write_ground(["0 0"])
    write_file("storm", `{"minutes": 1, "rain_mm_per_hr": [[0, 60]]}`)
    result = run_command("ground storm")
    expect result.exit_code == 2
      and result.stdout == ""
      and result.stderr.contains("rain_mm_per_hr")
  })
}

test "an input in a folder of results is refused" with scenarios {
  with_empty_disk(() => {
    write_ground(["0 0"])
    write_storm(StormJson { minutes: 1 })
    write_file("out/no-plan/final.asc", grid_text(["0.1 0.1"]))
    expect run_command("ground storm --water out/no-plan/final.asc --out out")
      == refusal(2, "out/no-plan/final.asc is in a folder that results are saved in")
  })
}

test "bad input is refused, with the file's name" with scenarios {
  with_two_yards(() => {
    expect run_command("ground x") == refusal(2, "x: no such file or folder")
    expect run_command("storm ground") == refusal(2, "storm: the header has no ncols")
    expect run_command("ground storm idle.json ./idle.json")
      == refusal(2, "two plans are named idle")
    expect run_command("ground storm --threads 0").exit_code == 2
    write_water(["0 0"])
    expect run_command("ground storm --water water")
      == refusal(2, "water: its header doesn't match the ground's")
    write_water(["0 1 0"])
    expect run_command("ground storm --water water")
      == refusal(2, "water: row 1, column 2: there's water where the ground has no data")
  })
}

test "a forecast can go on from another's water, but can't save over it" with scenarios {
  with_two_yards(() => {
    expect run_command("ground storm -o a").exit_code == 0
    expect run_command("ground storm --water a/no-plan/final.asc -o a")
      == refusal(2, "a/no-plan/final.asc is in a folder that results are saved in")
    expect run_command("ground storm --water a/no-plan/final.asc -o b").exit_code == 0
    expect saved_lines("b/no-plan/final.asc")[6] == "0.12 -9999 0.12"
  })
}
