// These tests run the real main on a simulated machine.
import server/scenarios { CommandResult, run_command, write_file }
import ./samples { small_json }

fn with_tool(scene: fn()) {
  scenarios.run(main, autostart: false, files: [("canal.json", small_json)], scene)
}

test "simulate shows each pier's waves, and exits with 1 if one is over its limit" with scenarios {
  with_tool(() => {
    expect run_command("simulate canal.json") == CommandResult {
      exit_code: 1,
      stdout: """
        Highest waves
        Pier      Limit  Boarding        At  Any time  Verdict
        Market  18.0 cm   45.0 cm  07:02:26   45.0 cm  OVER
        Temple  22.0 cm   37.0 cm  07:01:25   37.0 cm  OVER

        1,806 packets were released. When the last boat left, at 07:04:00,
        315 were traveling, 233 had faded and 1,258 were gone from the canal.

        Waves are over the limit during boarding at 2 piers.

        """,
    }
  })
}

test "simulate tries a plan that the operator wrote" with scenarios {
  with_tool(() => {
    write_file("slow.json", `{"slow_zones": [{"from_m": 0, "to_m": 301, "speed_kmh": 8}]}`)
    result = run_command("simulate canal.json --plan slow.json")
    expect result.exit_code == 0
    expect result.stdout.ends_with("Every pier meets its limit during boarding.\n")
  })
}

test "a speed outside the measured table is refused, in a timetable or a plan" with scenarios {
  with_tool(() => {
    write_file("fast.json", small_json.replace(`"speed_kmh": 16`, `"speed_kmh": 25`))
    expect run_command("simulate fast.json") == CommandResult {
      exit_code: 2,
      stderr: `wakes: fast.json: service "Back" would run at 25 km/h, but its boat's wake was `
        + "measured from 8 km/h to 18 km/h\n",
    }

    write_file("crawl.json", `{"slow_zones": [{"from_m": 0, "to_m": 50, "speed_kmh": 5}]}`)
    result = run_command("simulate canal.json --plan crawl.json")
    expect result.exit_code == 2 and result.stdout == "" and result.stderr.contains("at 5 km/h")
  })
}

test "a missing file or a wrong command exits with 2" with scenarios {
  with_tool(() => {
    expect run_command("simulate x")
      == CommandResult { exit_code: 2, stderr: "wakes: x: no such file or folder\n" }
    expect run_command("sail").exit_code == 2
    expect run_command("--help").stdout.contains("simulate")
  })
}
