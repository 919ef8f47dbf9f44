// What becomes of a run when a plan's water gets too deep.
import random
import server/scenarios { CommandResult, run_command, write_file }
import /src/input_json { PumpJson, StormJson, tide }
import /src/main {
  refusal, results_in, saved_lines, with_empty_disk, with_two_yards, write_ground, write_plan,
  write_storm, write_water,
}

// The sea is beside a walled-in cell. The pump of a mistyped plan fills that past 1,000 m in the
// long storm, but not in the short one.
fn with_quay_and_tank(scene: fn()) {
  with_empty_disk(() => {
    write_ground(["0 -9999 0"], 1.0)
    for (name, minutes) in [("short", 1), ("long", 10)] {
      write_storm(StormJson { minutes, tides: [tide([(0.5, 0.5)], [(0, 2)])] }, name)
    }

    pump = PumpJson { name: "Quay", intake: (0.5, 0.5), m3_per_second: 5, off_level_m: 0.05 }
    write_plan("idle.json")
    write_plan("pump.json", [pump])
    for name in ["typo", "slip"] {
      write_plan("{name}.json", [PumpJson { ..pump, outlet: (2.5, 0.5) }])
    }

    scene()
  })
}

fn too_deep(plan: Str) -> Text {
  "flood: {plan}: stopped, as some water got over 1000 m deep\n"
}

test "a forecast that can't finish or be saved says so" with scenarios {
  with_two_yards(() => {
    write_water(["1000 0 0"])
    expect run_command("ground storm --water water")
      == refusal(1, "no-plan: stopped, as some water got over 1000 m deep")
    expect run_command("ground storm -o streets").exit_code == 3
  })
}

test "one plan's failure doesn't lose the others" with scenarios {
  set_time_limit(120s)
  with_quay_and_tank(() => {
    expect run_command("ground long idle.json typo.json pump.json -o out") == CommandResult {
      exit_code: 1,
      stderr: too_deep("typo"),
      stdout: """
        Plan                 idle   pump
        impassable streets      0      0
        impassable area, m2     1      1
        starting water, m3      0      0
        + rain, m3              0      0
        + rivers, m3            0      0
        + from the sea, m3      2  3,002
        - to the sea, m3        0      0
        - drained, m3           0      0
        - pumped out, m3        0  3,000
        = stored, m3            2      2

        Pumps and gates     time     m3
        pump: Quay ran   0:10:00  3,000

        """,
    }

    expect saved_lines("out/pump/balance.csv")[7] == "pumped_out,3000000000,3000"
  })
}

test "if every plan fails, each is named and no table is printed" with scenarios {
  set_time_limit(120s)
  with_quay_and_tank(() => {
    expect run_command("ground long typo.json slip.json")
      == CommandResult { exit_code: 1, stderr: too_deep("typo") + too_deep("slip") }
  })
}

test "whichever plans fail, the rest come out as if those hadn't been given" (seed: u32)
    with scenarios {
  set_time_limit(120s)
  with_two_yards(() => {
    // A nearly full tank fails while its plan is still running with others, and an empty one later.
    var rng = random.new(seed)
    tank = [0, 990][rng.below(2)]
    write_ground(["0 -9999 0"], 100.0)
    write_water(["0 -9999 {tank}"], 100.0)
    write_storm(StormJson { minutes: 1, tides: [tide([(5, 5)], [(0, 200)])] })

    var all = "", sound = List<Text>(), errors = ""
    for number in reverse 0..1 + rng.below(7) {
      (name, rise) = ("p{number}", [0, 6, 300, 1200][rng.below(4)])
      m3_per_second = F64(rise * 10_000 / 60)
      write_plan(name, [
        PumpJson { intake: (5, 5), outlet: (205, 5), m3_per_second, on_level_m: 2, off_level_m: 1 },
      ])
      all += " {name}"
      if tank + rise > 1000 { errors += too_deep(name) } else { sound.push(name) }
    }

    command = "ground storm --water water --streets streets"
    stdout = if sound.is_empty() {
      ""
    } else {
      run_command("{command} {sound.join(" ")} -o a").stdout
    }

    expect run_command("{command} {all} -o b")
      == CommandResult { exit_code: Int(not errors.is_empty()), stdout, stderr: errors }
    for name in sound { expect results_in("b/{name}") == results_in("a/{name}") }
  })
}

test "a plan that fails doesn't keep an earlier storm's results" with scenarios {
  set_time_limit(120s)
  with_quay_and_tank(() => {
    expect run_command("ground short idle.json typo.json pump.json -o out") == CommandResult {
      stdout: """
        Plan                 idle  typo  pump
        impassable streets      0     0     0
        impassable area, m2     1     2     1
        starting water, m3      0     0     0
        + rain, m3              0     0     0
        + rivers, m3            0     0     0
        + from the sea, m3      2   302   302
        - to the sea, m3        0     0     0
        - drained, m3           0     0     0
        - pumped out, m3        0     0   300
        = stored, m3            2   302     2

        Pumps and gates     time   m3
        typo: Quay ran   0:01:00  300
        pump: Quay ran   0:01:00  300

        """,
    }

    expect run_command("ground long idle.json typo.json pump.json -o out").exit_code == 1
    expect results_in("out/typo").all(saved => saved is none)
    expect run_command("ground short --water out/typo/final.asc")
      == refusal(2, "out/typo/final.asc: no such file or folder")
  })
}

test "results that can't be saved outrank a failed plan" with scenarios {
  set_time_limit(120s)
  with_quay_and_tank(() => {
    write_file("out/idle/peak.asc/mine", "")
    result = run_command("ground long typo.json idle.json -o out")
    expect result.exit_code == 3 and result.stderr.starts_with(too_deep("typo"))
  })
}
