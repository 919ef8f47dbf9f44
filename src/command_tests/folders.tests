// What a plan's folder holds, however runs end or overlap.
import tasks
import server/scenarios { check_concurrent, read_file, run_command, write_file }
import /src/input_json { StormJson, base }
import /src/main {
  result_names, results_in, with_two_yards, write_places, write_storm, write_streets, write_water,
}

const light_rain = StormJson { minutes: 1, rain_mm_per_hour: [(0, 60)] }

fn write_earlier_results(plans: [Str]) {
  for plan in plans {
    for name in result_names { write_file("out/{plan}/{name}", "earlier") }
  }
}

test "however a run ends, no earlier result is left beside one of its own" with scenarios {
  set_time_limit(120s)
  with_two_yards(() => {
    write_earlier_results(["idle", "pump"])
    simulate(() => { _ = run_command("ground storm idle.json pump.json -o out") })
    found = (results_in("out/idle") + results_in("out/pump")).filter_map(saved => saved)
    expect found.all(text => text == "earlier") or found.all(text => text != "earlier")
  })
}

test "two runs at once with one --out don't mix their storms" with scenarios {
  set_time_limit(120s)
  with_two_yards(() => {
    write_storm(light_rain, "light")
    check_concurrent("ground storm -o out", "ground light -o out", busy: ["in use"])
  })
}

test "however runs overlap or end, no plan's folder holds results from two" with scenarios {
  set_time_limit(120s)
  with_two_yards(() => {
    write_storm(light_rain, "light")
    for storm in ["storm", "light"] {
      _ = run_command("ground {storm} idle.json pump.json -o alone-{storm}")
    }

    commands = ["storm idle.json pump.json", "light pump.json idle.json", "light pump.json"]
    simulate(() => {
      _ = tasks.map(commands, command => run_command("ground {command} -o out"))
    })

    for plan in ["idle", "pump"] {
      expect ["storm", "light"].any(storm => result_names.all(name => {
        saved = read_file("out/{plan}/{name}")
        saved is none or saved == read_file("alone-{storm}/{plan}/{name}")
      }))
    }
  })
}

test "a run whose plans all fail removes their results, and nothing else" with scenarios {
  with_two_yards(() => {
    write_earlier_results(["idle", "other"])
    others = ["out/peak.asc", "out/idle/mine.asc", "out/idle/a/peak.asc", "out/pump/peak.asc/a"]
    for path in others { write_file(path, "mine") }
    write_water(["0 -9999 1000"])
    expect run_command("ground storm idle.json pump.json --water water -o out").exit_code == 1
    expect results_in("out/idle").all(saved => saved is none)
    expect results_in("out/other").all(saved => saved == "earlier")
    for path in others { expect read_file(path) == "mine" }
  })
}

test "a run that's refused removes nothing" with scenarios {
  with_two_yards(() => {
    write_earlier_results(["idle", "pump"])
    write_streets([], "out/pump/streets")
    write_places([base("Depot", (5, 5))], "out/pump/places")
    mistake = each(
      "missing.json",
      "--water storm",
      "--streets out/pump/streets",
      "--streets streets --places storm",
      "--streets streets --places out/pump/places",
    )
    expect run_command("ground storm idle.json pump.json {mistake} -o out").exit_code == 2
    expect (results_in("out/idle") + results_in("out/pump")).all(saved => saved == "earlier")
  })
}
