// `simulate --why` lists the boats behind a pier's highest wave during boarding.
import json
import server/scenarios { CommandResult, run_command }
import ../main { run_on, with_small_survey }
import ../samples { crossing, market, temple }
import ../written { BankSection, Service, Zone }

test "--why names the late boat that meets another" with scenarios {
  var survey = crossing(290, 310, 55.0, "12:00:50")
  survey.piers.push(temple)
  survey.services[0].late_s = 45
  expect run_on(survey, "simulate canal.json --why Market") == CommandResult {
    exit_code: 1,
    stdout: """
      Highest waves, with boats early or late
      Pier      Limit  On time  Boarding        At  Any time  Verdict
      Market  55.0 cm  48.5 cm   64.5 cm  12:01:50   64.5 cm  OVER
      Temple  30.0 cm        -         -         -   50.2 cm  no boat stops

      2,400 packets were released. When the last boat left, at 12:02:38,
      2,256 were traveling, 64 had faded and 80 were gone from the canal.

      Waves are over the limit during boarding at 1 pier.

      Boats behind the highest wave during boarding at Market
      Service  Departure    Running    Alone
      East      12:00:00  45 s late  47.0 cm
      West      12:00:50    on time  44.2 cm

      """,
  }
}

test "each departure of a service moves by itself, and may leave before midnight" with scenarios {
  var survey = crossing(440, 460, 55.0, "00:00:10")
  survey.services[0] = Service {
    ..survey.services[0],
    departures: ["00:00", "00:02"],
    early_s: 150,
  }

  expect run_on(survey, "simulate canal.json --why Market") == CommandResult {
    exit_code: 1,
    stdout: """
      Highest waves, with boats early or late
      Pier      Limit  On time  Boarding        At  Any time  Verdict
      Market  55.0 cm  49.0 cm   74.5 cm  00:01:00   74.5 cm  OVER

      3,600 packets were released. When the last boat left, at 00:04:28,
      1,122 were traveling, 1,142 had faded and 1,336 were gone from the canal.

      Waves are over the limit during boarding at 1 pier.

      Boats behind the highest wave during boarding at Market
      Service  Departure      Running    Alone
      East      00:00:00   31 s early  48.5 cm
      East      00:02:00  150 s early  48.1 cm
      West      00:00:10      on time  29.8 cm

      """,
  }
}

test "--why puts the boat that's boarding first, at a long pier under a plan" with scenarios {
  var survey = crossing(270, 330, 50.0, "12:01")
  survey.services[0] = Service { ..survey.services[0], stops: [], early_s: 60, late_s: 60 }
  survey.services[1] = Service { ..survey.services[1], stops: ["Market"], late_s: 20 }
  plan = json.encode(written.Plan {
    slow_zones: [Zone { from_m: 200, to_m: 300, speed_kmh: 14.0 }],
    absorbing_walls: [BankSection { bank: "left", from_m: 300, to_m: 350 }],
  })

  expect run_on(survey, "simulate canal.json --plan plan.json --why Market", plan)
    == CommandResult {
      exit_code: 1,
      stdout: """
        Highest waves, with boats early or late
        Pier      Limit  On time  Boarding        At  Any time  Verdict
        Market  50.0 cm  43.2 cm   53.5 cm  12:02:00   53.5 cm  OVER

        2,400 packets were released. When the last boat left, at 12:03:35,
        1,023 were traveling, 887 had faded and 490 were gone from the canal.

        Waves are over the limit during boarding at 1 pier.

        Boats behind the highest wave during boarding at Market
        Service  Departure    Running    Alone
        West      12:01:00    on time  40.5 cm
        East      12:00:00  46 s late  34.9 cm

        """,
    }
}

test "--why takes the roughest strip of a long and wide berth" with scenarios {
  var survey = crossing(275, 320, 60.0, "12:00:50")
  survey.piers[0].width_m = 7.0
  survey.services[1] = Service { ..survey.services[1], stops: ["Market"], early_s: 60, late_s: 60 }
  for edit service in survey.services { service.boarding_s = 30 }
  expect run_on(survey, "simulate canal.json --why Market") == CommandResult {
    exit_code: 1,
    stdout: """
      Highest waves, with boats early or late
      Pier      Limit  On time  Boarding        At  Any time  Verdict
      Market  60.0 cm  50.2 cm   67.9 cm  12:01:03   67.9 cm  OVER

      2,400 packets were released. When the last boat left, at 12:03:08,
      1,656 were traveling, 300 had faded and 444 were gone from the canal.

      Waves are over the limit during boarding at 1 pier.

      Boats behind the highest wave during boarding at Market
      Service  Departure     Running    Alone
      East      12:00:00     on time  49.1 cm
      West      12:00:50  52 s early  46.8 cm

      """,
  }
}

test "--why works without margins, and leaves out a boat whose wake has gone" with scenarios {
  var survey = crossing(290, 310, 60.0, "12:30:05")
  survey.services[0].departures = ["12:00", "12:30"]
  expect run_on(survey, "simulate canal.json --why Market") == CommandResult {
    exit_code: 1,
    stdout: """
      Highest waves
      Pier      Limit  Boarding        At  Any time  Verdict
      Market  60.0 cm   64.5 cm  12:31:05   64.5 cm  OVER

      3,600 packets were released. When the last boat left, at 12:32:28,
      2,128 were traveling, 578 had faded and 894 were gone from the canal.

      Waves are over the limit during boarding at 1 pier.

      Boats behind the highest wave during boarding at Market
      Service  Departure  Running    Alone
      East      12:30:00  on time  47.0 cm
      West      12:30:05  on time  44.2 cm

      """,
  }
}

test "--why says when no boat stops at its pier" with scenarios {
  var survey = market(290, 310, 55.0)
  survey.piers.push(temple)
  survey.services[0].early_s = 1
  expect run_on(survey, "simulate canal.json --why Temple") == CommandResult {
    stdout: """
      Highest waves, with boats early or late
      Pier      Limit  On time  Boarding        At  Any time  Verdict
      Market  55.0 cm  48.5 cm   48.5 cm  12:01:04   48.5 cm  ok
      Temple  30.0 cm        -         -         -   49.7 cm  no boat stops

      1,200 packets were released. When the last boat left, at 12:02:28,
      1,186 were traveling, 14 had faded and 0 were gone from the canal.

      Every pier meets its limit during boarding.

      No boat stops at Temple.

      """,
  }
}

test "a --why that names no pier is refused, with no report or warning" with scenarios {
  name = each("Palace", "market", "Out")
  with_small_survey(() => {
    expect run_command("simulate canal.json --why {name}")
      == CommandResult { exit_code: 2, stderr: "wakes: --why: no pier is named \"{name}\"\n" }
  })
}
