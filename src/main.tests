// Runs the real main on a simulated machine, for the tests in commands/. It starts with a
// survey in canal.json.
import json
import server/scenarios { CommandResult, run_command, write_file }
import ./commands/warning_lines { end_warning }
import ./samples { market, sections_at, small_json }
import ./written { Service }

// Runs one command on a survey. The command can also read `plan`, as plan.json.
pub fn run_on(survey: written.Survey, command: Str, plan: Str? = none) -> CommandResult {
  var result: CommandResult? = none
  with_survey(survey, () => {
    if plan is some(text) { write_file("plan.json", text) }
    result = run_command(command)
  })

  result else panic("the command was run")
}

// For a test that runs several commands, or looks at the files.
pub fn with_survey(survey: written.Survey, scene: fn()) {
  with_survey_json(json.encode(survey), scene)
}

pub fn with_small_survey(scene: fn()) { with_survey_json(small_json, scene) }

fn with_survey_json(survey: Str, scene: fn()) {
  scenarios.run(main, autostart: false, files: [("canal.json", survey)], scene)
}

test "simulate shows each pier's waves, and exits with 1 if one is over its limit" with scenarios {
  with_small_survey(() => {
    expect run_command("simulate canal.json") == CommandResult {
      exit_code: 1,
      stdout: """
        Highest waves
        Pier      Limit  Boarding        At  Any time  Verdict
        Market  18.0 cm   45.0 cm  07:02:26   45.0 cm  OVER
        Temple  22.0 cm   37.0 cm  07:01:25   37.0 cm  OVER

        1,806 packets were released. When the last boat left, at 07:04:00,
        315 were traveling, 233 had faded and 1,258 were gone from the canal.

        Waves are over the limit during boarding at 2 piers.

        """,
      stderr: end_warning("Market") + end_warning("Temple"),
    }
  })
}

test "simulate tries a plan that the operator wrote" with scenarios {
  with_small_survey(() => {
    write_file("slow.json", `{"slow_zones": [{"from_m": 0, "to_m": 301, "speed_kmh": 8}]}`)
    result = run_command("simulate canal.json --plan slow.json")
    expect result.exit_code == 0
    expect result.stdout.ends_with("Every pier meets its limit during boarding.\n")
  })
}

test "a boat that leaves after midnight meets the evening's last one" with scenarios {
  var survey = market(290, 310, 50.0)
  survey.services[0].departures = ["23:59:50", "24:00:05"]
  with_small_survey(() => {
    write_file("night.json", json.encode(survey))
    expect run_command("simulate night.json") == CommandResult {
      exit_code: 1,
      stdout: """
        Highest waves
        Pier      Limit  Boarding        At  Any time  Verdict
        Market  50.0 cm   56.2 cm  24:01:08   56.2 cm  OVER

        2,400 packets were released. When the last boat left, at 24:02:33,
        2,148 were traveling, 116 had faded and 136 were gone from the canal.

        Waves are over the limit during boarding at 1 pier.

        """,
    }
  })
}

test "a departure is refused from 48:00" with scenarios {
  var survey = market(290, 310, 50.0)
  survey.services[0].departures = ["47:59:59", "48:00"]
  with_small_survey(() => {
    write_file("late.json", json.encode(survey))
    expect run_command("simulate late.json") == CommandResult {
      exit_code: 2,
      stderr: `wakes: late.json: "services[0].departures[1]": must be a time of day, such as 09:30`
        + "\n",
    }
  })
}

test "a boat's own wake moves with it, however wide its margins are" with scenarios {
  var survey = market(290, 310, 45.0)
  survey.services[0] = Service { ..survey.services[0], boarding_s: 2, early_s: 1800, late_s: 1800 }
  with_small_survey(() => {
    write_file("boats.json", json.encode(survey))
    expect run_command("simulate boats.json") == CommandResult {
      stdout: """
        Highest waves, with boats early or late
        Pier      Limit  On time  Boarding        At  Any time  Verdict
        Market  45.0 cm  27.9 cm   27.9 cm  12:00:56   49.3 cm  ok

        1,200 packets were released. When the last boat left, at 12:01:50,
        1,200 were traveling, 0 had faded and 0 were gone from the canal.

        Every pier meets its limit during boarding.

        """,
    }
  })
}

test "a margin over 1,800 s is refused" with scenarios {
  var survey = market(290, 310, 55.0)
  survey.services[0].late_s = 1801
  with_small_survey(() => {
    write_file("late.json", json.encode(survey))
    expect run_command("simulate late.json") == CommandResult {
      exit_code: 2,
      stderr: `wakes: late.json: "services[0].late_s": must be 0 to 1800` + "\n",
    }
  })
}

test "a speed outside the measured table is refused, in a timetable or a plan" with scenarios {
  with_small_survey(() => {
    write_file("fast.json", small_json.replace(`"speed_kmh": 16`, `"speed_kmh": 25`))
    expect run_command("simulate fast.json") == CommandResult {
      exit_code: 2,
      stderr: `wakes: fast.json: service "Back" would run at 25 km/h, but its boat's wake was `
        + "measured from 8 km/h to 18 km/h\n",
    }

    write_file("crawl.json", `{"slow_zones": [{"from_m": 0, "to_m": 50, "speed_kmh": 5}]}`)
    result = run_command("simulate canal.json --plan crawl.json")
    expect result.exit_code == 2 and result.stdout == "" and result.stderr.contains("at 5 km/h")
  })
}

test "sections a meter apart get the same report when the canal is moved by 0.7 m" with scenarios {
  var survey = market(290, 310, 50.0)
  survey.services[0].boarding_s = 30
  survey.sections = sections_at(each([0.0, 126.5, 127.5, 600.0], [0.7, 127.2, 128.2, 600.7]))
  with_small_survey(() => {
    write_file("close.json", json.encode(survey))
    expect run_command("simulate close.json") == CommandResult {
      stdout: """
        Highest waves
        Pier      Limit  Boarding        At  Any time  Verdict
        Market  50.0 cm   48.4 cm  12:01:04   48.4 cm  ok

        1,200 packets were released. When the last boat left, at 12:02:18,
        1,200 were traveling, 0 had faded and 0 were gone from the canal.

        Every pier meets its limit during boarding.

        """,
    }
  })
}

test "a missing file or a wrong command exits with 2" with scenarios {
  with_small_survey(() => {
    expect run_command("simulate x")
      == CommandResult { exit_code: 2, stderr: "wakes: x: no such file or folder\n" }
    expect run_command("sail").exit_code == 2
    expect run_command("--help").stdout.contains("simulate")
  })
}

test "a plan that's written by hand may have a wall of 1 m" with scenarios {
  with_small_survey(() => {
    write_file("market.json", json.encode(market(290, 310, 50.0)))
    write_file("panel.json", `{"absorbing_walls": [{"bank": "left", "from_m": 295, "to_m": 296}]}`)
    expect run_command("simulate market.json --plan panel.json").exit_code == 0
  })
}
