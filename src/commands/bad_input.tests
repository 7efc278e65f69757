// A command line, a survey or a plan that's wrong is refused, with exit code 2.
import server/scenarios { CommandResult, run_command, write_file }
import ../main { run_on, with_small_survey }
import ../samples { bent, market, small_json }

test "a missing file or a wrong command exits with 2" with scenarios {
  with_small_survey(() => {
    expect run_command("simulate x")
      == CommandResult { exit_code: 2, stderr: "wakes: x: no such file or folder\n" }
    expect run_command("sail").exit_code == 2
    expect run_command("--help").stdout.contains("simulate")
  })
}

test "a speed outside the measured table is refused, in a timetable or a plan" with scenarios {
  with_small_survey(() => {
    write_file("fast.json", small_json.replace(`"speed_kmh": 16`, `"speed_kmh": 25`))
    expect run_command("simulate fast.json") == CommandResult {
      exit_code: 2,
      stderr: `wakes: fast.json: service "Back" would run at 25 km/h, but its boat's wake was `
        + "measured from 8 km/h to 18 km/h\n",
    }

    write_file("crawl.json", `{"slow_zones": [{"from_m": 0, "to_m": 50, "speed_kmh": 5}]}`)
    result = run_command("simulate canal.json --plan crawl.json")
    expect result.exit_code == 2 and result.stdout == "" and result.stderr.contains("at 5 km/h")
  })
}

test "plan refuses a speed that's only just over the measured table" with scenarios {
  var survey = market(290, 310, 50.0)
  survey.services[0].speed_kmh = 20.01
  expect run_on(survey, "plan canal.json") == CommandResult {
    exit_code: 2,
    stderr: `wakes: canal.json: service "Local" would run at 20.01 km/h, but its boat's wake was `
      + "measured from 8 km/h to 20 km/h\n",
  }
}

test "a plan whose wall covers a meter of an opening is refused" with scenarios {
  plan = `{"absorbing_walls": [{"bank": "right", "from_m": 200, "to_m": 271}]}`
  expect run_on(bent(), "simulate canal.json --plan plan.json", plan) == CommandResult {
    exit_code: 2,
    stderr: "wakes: plan.json: absorbing_walls[0] would block an opening\n",
  }
}

test "a departure is refused from 48:00" with scenarios {
  var survey = market(290, 310, 50.0)
  survey.services[0].departures = ["47:59:59", "48:00"]
  expect run_on(survey, "simulate canal.json") == CommandResult {
    exit_code: 2,
    stderr: `wakes: canal.json: "services[0].departures[1]": must be a time of day, such as 09:30`
      + "\n",
  }
}

test "a margin over 1,800 s is refused" with scenarios {
  var survey = market(290, 310, 55.0)
  survey.services[0].late_s = 1801
  expect run_on(survey, "simulate canal.json") == CommandResult {
    exit_code: 2,
    stderr: `wakes: canal.json: "services[0].late_s": must be 0 to 1800` + "\n",
  }
}
