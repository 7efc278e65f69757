// A long pier or a wide berth is judged by its roughest strip.
import json
import server/scenarios { CommandResult }
import ../main { run_on }
import ../samples { crossing, market }
import ../written { BankSection, Zone }

test "a long pier is over its limit if one stretch of it is" with scenarios {
  survey = market(270, 330, 40.0)
  expect run_on(survey, "simulate canal.json") == CommandResult {
    exit_code: 1,
    stdout: """
      Highest waves
      Pier      Limit  Boarding        At  Any time  Verdict
      Market  40.0 cm   49.4 cm  12:01:00   49.4 cm  OVER

      1,200 packets were released. When the last boat left, at 12:02:28,
      1,186 were traveling, 14 had faded and 0 were gone from the canal.

      Waves are over the limit during boarding at 1 pier.

      """,
  }
}

test "a long pier's last stretch ends where the pier does" with scenarios {
  var survey = market(288, 313, 47.0)
  survey.services[0].direction = "inbound"
  expect run_on(survey, "simulate canal.json") == CommandResult {
    exit_code: 1,
    stdout: """
      Highest waves
      Pier      Limit  Boarding        At  Any time  Verdict
      Market  47.0 cm   49.1 cm  12:01:03   49.1 cm  OVER

      1,200 packets were released. When the last boat left, at 12:02:28,
      1,188 were traveling, 12 had faded and 0 were gone from the canal.

      Waves are over the limit during boarding at 1 pier.

      """,
  }
}

test "a plan that calms only part of a long pier doesn't pass" with scenarios {
  survey = market(270, 330, 28.0)
  plan = json.encode(written.Plan {
    slow_zones: [Zone { from_m: 250, to_m: 350, speed_kmh: 14.0 }],
    absorbing_walls: [BankSection { bank: "left", from_m: 300, to_m: 350 }],
  })

  expect run_on(survey, "simulate canal.json --plan plan.json", plan) == CommandResult {
    exit_code: 1,
    stdout: """
      Highest waves
      Pier      Limit  Boarding        At  Any time  Verdict
      Market  28.0 cm   39.5 cm  12:01:04   39.5 cm  OVER

      1,200 packets were released. When the last boat left, at 12:02:35,
      903 were traveling, 297 had faded and 0 were gone from the canal.

      Waves are over the limit during boarding at 1 pier.

      """,
  }
}

test "a wide berth is over its limit if one strip of it is" with scenarios {
  var survey = market(290, 310, 46.0)
  survey.piers[0].width_m = 10.0
  survey.services[0].boarding_s = 30
  expect run_on(survey, "simulate canal.json") == CommandResult {
    exit_code: 1,
    stdout: """
      Highest waves
      Pier      Limit  Boarding        At  Any time  Verdict
      Market  46.0 cm   48.5 cm  12:01:04   48.5 cm  OVER

      1,200 packets were released. When the last boat left, at 12:02:18,
      1,200 were traveling, 0 had faded and 0 were gone from the canal.

      Waves are over the limit during boarding at 1 pier.

      """,
  }
}

test "a berth's last strip ends at its width, or at the middle of the canal" with scenarios {
  (width_m, exit_code, row, verdict) = each(
    (9.0, 0, "42.8 cm  12:01:04   50.7 cm  ok", "Every pier meets its limit during boarding."),
    (
      100.0,
      1,
      "43.6 cm  12:01:04   51.2 cm  OVER",
      "Waves are over the limit during boarding at 1 pier.",
    ),
  )

  var survey = crossing(290, 310, 43.0, "12:00:09")
  survey.piers[0].width_m = width_m
  for edit service in survey.services { service.boarding_s = 10 }
  plan = `{"absorbing_walls": [{"bank": "left", "from_m": 200, "to_m": 400}]}`
  expect run_on(survey, "simulate canal.json --plan plan.json", plan) == CommandResult {
    exit_code,
    stdout: """
      Highest waves
      Pier      Limit  Boarding        At  Any time  Verdict
      Market  43.0 cm   {row}

      2,400 packets were released. When the last boat left, at 12:01:58,
      1,677 were traveling, 717 had faded and 6 were gone from the canal.

      {verdict}

      """,
  }
}
