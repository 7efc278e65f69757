// What `plan` proposes, and what it shows when it finds nothing.
import server/scenarios { CommandResult, read_file, run_command, write_file }
import ../main { run_on, with_small_survey, with_survey }
import ../samples { crossing, market, rows, small_json, two_piers }
import ../written { Service }
import ./warning_lines { end_warning, margins_warning }

test "plan shows its measures with their minutes, and saves a plan that simulate passes"
    with scenarios {
  with_small_survey(() => {
    proposed = run_command("plan canal.json --out plan.json")
    expect proposed == CommandResult {
      stdout: """
        Measure                      From     To  Minutes added  Calms most
        Slow to 12 km/h              50 m  150 m   0.13 to 0.17  Market, 36.4 cm to 17.5 cm
        Slow to 12 km/h             200 m  250 m   0.06 to 0.08  Temple, 37.5 cm to 21.9 cm
        Absorbing wall, right bank    0 m  100 m           0.00  Market, 24.4 cm to 17.5 cm
        Absorbing wall, left bank   200 m  300 m           0.00  Temple, 27.1 cm to 21.9 cm
        Absorbing wall, right bank  200 m  250 m           0.00  Temple, 25.5 cm to 21.9 cm

        The plan has 250 m of absorbing wall.

        Service  Minutes added  Minutes in all
        Out               0.25            2.25
        Back              0.19            1.65

        Highest waves
        Pier      Limit  Boarding        At  Any time  Verdict
        Market  18.0 cm   17.5 cm  07:02:32   17.5 cm  ok
        Temple  22.0 cm   21.9 cm  07:01:40   21.9 cm  ok

        1,806 packets were released. When the last boat left, at 07:04:15,
        332 were traveling, 815 had faded and 659 were gone from the canal.

        Every pier meets its limit during boarding.

        """,
      stderr: end_warning("Market") + end_warning("Temple") + margins_warning,
    }

    replayed = run_command("simulate canal.json --plan plan.json")
    expect replayed.exit_code == 0 and proposed.stdout.ends_with(replayed.stdout)
  })
}

test "plan's options reach the search" with scenarios {
  with_small_survey(() => {
    expect run_command("plan canal.json --max-wall 0").stdout.contains("has 0 m of absorbing wall")
    expect run_command("plan canal.json --wall-per-minute 1").stdout.contains("has 0 m of")
    expect run_command("plan canal.json --max-wall 0 --step 1000").stdout.contains("0 m  301 m")
    expect run_command("plan canal.json --step 0").exit_code == 2
  })
}

test "a --step under 5 is refused" with scenarios {
  with_survey(market(290, 310, 50.0), () => {
    expect run_command("plan canal.json --step {each(1..5)}")
      == CommandResult { exit_code: 2, stderr: "wakes: --step must be 5 to 1000000 (see --help)\n" }
    expect run_command("plan canal.json --step 5").exit_code == 0
  })
}

test "a calm canal is said to need nothing" with scenarios {
  with_small_survey(() => {
    write_file("calm.json", small_json.replace(`"limit_cm": `, `"limit_cm": 1`))
    result = run_command("plan calm.json")
    expect result.exit_code == 0 and result.stdout.starts_with("No slow zones or absorbing walls")
  })
}

test "plan slows boats that only meet when one is late" with scenarios {
  var survey = crossing(290, 310, 55.0, "12:02")
  survey.boats[0].wakes.remove(0)
  survey.services[1].stops = ["Market"]
  for edit service in survey.services { service.late_s = 120 }
  expect run_on(survey, "plan canal.json --max-wall 0 --step 600") == CommandResult {
    stdout: """
      Measure          From     To  Minutes added  Calms most
      Slow to 14 km/h   0 m  600 m           0.77  Market, 68.3 cm to 36.4 cm

      The plan has 0 m of absorbing wall.

      Service  Minutes added  Minutes in all
      East              0.77            3.24
      West              0.77            3.24

      Highest waves, with boats early or late
      Pier      Limit  On time  Boarding        At  Any time  Verdict
      Market  55.0 cm  25.9 cm   36.4 cm  12:03:28   36.4 cm  ok

      2,400 packets were released. When the last boat left, at 12:05:14,
      1,320 were traveling, 542 had faded and 538 were gone from the canal.

      Every pier meets its limit during boarding.

      """,
  }
}

test "when the search with walls finds no plan, the one without them is proposed" with scenarios {
  set_time_limit(120s)
  var survey = two_piers(7.5, 390, 6.5, "12:02")
  survey.boats[0].wakes.insert(3, written.Row { speed_kmh: 17.0, height_cm: 36.0 })
  survey.boats.push(written.Boat {
    name: "Electric ferry",
    wakes: rows([(8.0, 4.0), (14.0, 14.0), (17.0, 24.0), (22.0, 20.0)]),
  })

  survey.services.push(Service {
    ..survey.services[0],
    name: "Express",
    boat: "Electric ferry",
    speed_kmh: 22.0,
    stops: ["Temple"],
    departures: ["12:02"],
  })

  expect run_on(survey, "plan canal.json --max-wall 100") == CommandResult {
    stdout: """
      Measure           From     To  Minutes added  Calms most
      Slow to 8 km/h   300 m  450 m   0.68 to 0.72  Temple, 49.9 cm to 6.4 cm
      Slow to 8 km/h   100 m  200 m   0.45 to 0.48  Market, 47.1 cm to 5.9 cm
      Slow to 11 km/h    0 m  100 m   0.25 to 0.27  Market, 23.9 cm to 5.9 cm
      Slow to 11 km/h  200 m  300 m   0.25 to 0.27  Market, 23.8 cm to 5.9 cm
      Slow to 11 km/h  450 m  550 m   0.25 to 0.27  Temple, 24.1 cm to 6.4 cm
      Slow to 8 km/h   550 m  600 m   0.23 to 0.24  Temple, 9.0 cm to 6.4 cm

      The plan has 0 m of absorbing wall.

      Service  Minutes added  Minutes in all
      East              2.09            4.89
      West              2.09            4.89
      Express           2.25            4.39

      Highest waves
      Pier     Limit  Boarding        At  Any time  Verdict
      Market  7.5 cm    5.9 cm  12:01:14    5.9 cm  ok
      Temple  6.5 cm    6.4 cm  12:03:41    6.4 cm  ok

      3,600 packets were released. When the last boat left, at 12:06:53,
      1,884 were traveling, 1,326 had faded and 390 were gone from the canal.

      Every pier meets its limit during boarding.

      """,
    stderr: margins_warning,
  }
}

test "with no --max-wall, a plan found without walls is joined and saved as with --max-wall 0"
    with scenarios {
  var survey = two_piers(10.0, 390, 11.0, "12:01:27")
  survey.boats[0].wakes = rows([(8.0, 20.0), (14.0, 22.0), (20.0, 33.0)])
  survey.half_life_s = 10.0
  survey.services[0].boarding_s = 10
  survey.services[1].boarding_s = 2
  command = "plan canal.json --step 100{each("", " --join 300")}"
  with_survey(survey, () => {
    unwalled = run_command("{command} --max-wall 0 --out unwalled.json")
    expect unwalled.exit_code == 0
    expect run_command("{command} --out plan.json") == unwalled
    expect read_file("plan.json") == read_file("unwalled.json")
  })
}

test "when no plan is found, nothing is proposed or saved" with scenarios {
  with_small_survey(() => {
    write_file("strict.json", small_json.replace(`"limit_cm": 18`, `"limit_cm": 1`))
    result = run_command("plan strict.json --out plan.json")
    expect result.exit_code == 1 and result.stdout.starts_with("No plan was found")
    expect result.stdout.contains("OVER") and not result.stdout.contains("Slow to")
    expect read_file("plan.json") is none
  })
}

test "when no plan holds for late boats, the table says how the piers do on time" with scenarios {
  var survey = crossing(290, 310, 55.0, "12:00:50")
  survey.boats[0].wakes.remove_range(0, 2)
  survey.services[0].late_s = 45
  expect run_on(survey, "plan canal.json --max-wall 0") == CommandResult {
    exit_code: 1,
    stdout: """
      No plan was found that meets every limit. This is where the search ended.

      Highest waves, with boats early or late
      Pier      Limit  On time  Boarding        At  Any time  Verdict
      Market  55.0 cm  48.5 cm   64.5 cm  12:01:50   64.5 cm  OVER

      """,
  }
}

test "when both searches fail, the table is from the one that was allowed wall" with scenarios {
  var survey = market(290, 310, 5.0)
  survey.boats[0].wakes = rows([(20.0, 33.0)])
  survey.services[0].boarding_s = 30
  (options, row) =
    each(("", "34.6 cm  12:01:03   34.6 cm"), (" --max-wall 0", "48.5 cm  12:01:04   48.5 cm"))

  expect run_on(survey, "plan canal.json --step 600{options}") == CommandResult {
    exit_code: 1,
    stdout: """
      No plan was found that meets every limit. This is where the search ended.

      Highest waves
      Pier     Limit  Boarding        At  Any time  Verdict
      Market  5.0 cm   {row}  OVER

      """,
    stderr: margins_warning,
  }
}
