// What `simulate` reports, with or without a plan.
import server/scenarios { CommandResult, run_command, write_file }
import ../main { run_on, with_small_survey, with_survey }
import ../samples { bent, market, sections_at, temple }
import ../written { Service }
import ./warning_lines { end_warning }

test "simulate shows each pier's waves, and exits with 1 if one is over its limit" with scenarios {
  with_small_survey(() => {
    expect run_command("simulate canal.json") == CommandResult {
      exit_code: 1,
      stdout: """
        Highest waves
        Pier      Limit  Boarding        At  Any time  Verdict
        Market  18.0 cm   45.0 cm  07:02:26   45.0 cm  OVER
        Temple  22.0 cm   37.0 cm  07:01:25   37.0 cm  OVER

        1,806 packets were released. When the last boat left, at 07:04:00,
        315 were traveling, 233 had faded and 1,258 were gone from the canal.

        Waves are over the limit during boarding at 2 piers.

        """,
      stderr: end_warning("Market") + end_warning("Temple"),
    }
  })
}

test "simulate tries a plan that the operator wrote" with scenarios {
  with_small_survey(() => {
    write_file("slow.json", `{"slow_zones": [{"from_m": 0, "to_m": 301, "speed_kmh": 8}]}`)
    result = run_command("simulate canal.json --plan slow.json")
    expect result.exit_code == 0
    expect result.stdout.ends_with("Every pier meets its limit during boarding.\n")
  })
}

test "a bent canal is simulated with its own reflections, half-life and wake" with scenarios {
  plan = `{"absorbing_walls": [{"bank": "left", "from_m": 240, "to_m": 320}]}`
  expect run_on(bent(), "simulate canal.json --plan plan.json", plan) == CommandResult {
    exit_code: 1,
    stdout: """
      Highest waves
      Pier      Limit  Boarding        At  Any time  Verdict
      Market  30.0 cm   36.7 cm  12:01:13   36.7 cm  OVER
      Temple  45.0 cm   58.4 cm  12:02:14   58.4 cm  OVER

      2,600 packets were released. When the last boat left, at 12:04:16,
      1,112 were traveling, 606 had faded and 882 were gone from the canal.

      Waves are over the limit during boarding at 2 piers.

      """,
  }
}

test "when --plan is given twice, only the last one counts" with scenarios {
  var survey = market(290, 310, 50.0)
  survey.services[0].boarding_s = 30
  with_survey(survey, () => {
    write_file("zones.json", `{"slow_zones": [{"from_m": 0, "to_m": 600, "speed_kmh": 8}]}`)
    write_file("walls.json", `{"absorbing_walls": [{"bank": "left", "from_m": 200, "to_m": 400}]}`)
    expect run_command("simulate canal.json --plan zones.json --plan walls.json") == CommandResult {
      stdout: """
        Highest waves
        Pier      Limit  Boarding        At  Any time  Verdict
        Market  50.0 cm   39.1 cm  12:01:03   39.1 cm  ok

        1,200 packets were released. When the last boat left, at 12:02:18,
        683 were traveling, 517 had faded and 0 were gone from the canal.

        Every pier meets its limit during boarding.

        """,
    }
  })
}

test "a plan that's written by hand may have a wall of 1 m" with scenarios {
  survey = market(290, 310, 50.0)
  plan = `{"absorbing_walls": [{"bank": "left", "from_m": 295, "to_m": 296}]}`
  expect run_on(survey, "simulate canal.json --plan plan.json", plan).exit_code == 0
}

test "a boat that leaves after midnight meets the evening's last one" with scenarios {
  var survey = market(290, 310, 50.0)
  survey.services[0].departures = ["23:59:50", "24:00:05"]
  expect run_on(survey, "simulate canal.json") == CommandResult {
    exit_code: 1,
    stdout: """
      Highest waves
      Pier      Limit  Boarding        At  Any time  Verdict
      Market  50.0 cm   56.2 cm  24:01:08   56.2 cm  OVER

      2,400 packets were released. When the last boat left, at 24:02:33,
      2,148 were traveling, 116 had faded and 136 were gone from the canal.

      Waves are over the limit during boarding at 1 pier.

      """,
  }
}

test "a boat's own wake moves with it, however wide its margins are" with scenarios {
  var survey = market(290, 310, 45.0)
  survey.services[0] = Service { ..survey.services[0], boarding_s: 2, early_s: 1800, late_s: 1800 }
  expect run_on(survey, "simulate canal.json") == CommandResult {
    stdout: """
      Highest waves, with boats early or late
      Pier      Limit  On time  Boarding        At  Any time  Verdict
      Market  45.0 cm  27.9 cm   27.9 cm  12:00:56   49.3 cm  ok

      1,200 packets were released. When the last boat left, at 12:01:50,
      1,200 were traveling, 0 had faded and 0 were gone from the canal.

      Every pier meets its limit during boarding.

      """,
  }
}

test "sections a meter apart get the same report when the canal is moved by 0.7 m" with scenarios {
  var survey = market(290, 310, 50.0)
  survey.services[0].boarding_s = 30
  survey.sections = sections_at(each([0.0, 126.5, 127.5, 600.0], [0.7, 127.2, 128.2, 600.7]))
  expect run_on(survey, "simulate canal.json") == CommandResult {
    stdout: """
      Highest waves
      Pier      Limit  Boarding        At  Any time  Verdict
      Market  50.0 cm   48.4 cm  12:01:04   48.4 cm  ok

      1,200 packets were released. When the last boat left, at 12:02:18,
      1,200 were traveling, 0 had faded and 0 were gone from the canal.

      Every pier meets its limit during boarding.

      """,
  }
}

test "level piers are served in the order of stops, past sections just under a meter apart"
    with scenarios {
  var survey = market(290, 310, 23.3)
  survey.sections = sections_at([0.0, 100.0, 100.9995, 600.0])
  survey.piers.push(written.Pier { ..temple, from_m: 290, to_m: 310, limit_cm: 48.4 })
  survey.services[0] = Service { ..survey.services[0], stops: ["Temple", "Market"], boarding_s: 30 }
  expect run_on(survey, "simulate canal.json") == CommandResult {
    exit_code: 1,
    stdout: """
      Highest waves
      Pier      Limit  Boarding        At  Any time  Verdict
      Market  23.3 cm   23.3 cm  12:01:24   48.5 cm  ok
      Temple  48.4 cm   48.5 cm  12:01:04   48.5 cm  OVER

      1,200 packets were released. When the last boat left, at 12:02:48,
      1,014 were traveling, 140 had faded and 46 were gone from the canal.

      Waves are over the limit during boarding at 1 pier.

      """,
  }
}
