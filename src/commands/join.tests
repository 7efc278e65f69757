// `plan --join` joins slow zones that lie close together, where the piers' limits allow.
import json
import random
import server/scenarios { CommandResult, read_file, run_command, write_file }
import ../main { run_on, with_small_survey, with_survey }
import ../samples { two_piers }
import ../written { Service, Zone }
import ./plan_checks { expect_calm, expect_minutes, saved_plan }
import ./warning_lines { join_warning, margins_warning }

test "--join 0 leaves zones apart that don't touch" with scenarios {
  survey = two_piers(20.0, 390, 25.0, "12:10")
  expect run_on(survey, "plan canal.json --max-wall 0 --join 0") == CommandResult {
    stdout: """
      Measure           From     To  Minutes added  Calms most
      Slow to 11 km/h   50 m  250 m           0.49  Market, 48.5 cm to 17.8 cm
      Slow to 11 km/h  300 m  500 m           0.49  Temple, 48.3 cm to 18.8 cm

      The plan has 0 m of absorbing wall.

      Service  Minutes added  Minutes in all
      East              0.98            3.78
      West              0.98            3.78

      Highest waves
      Pier      Limit  Boarding        At  Any time  Verdict
      Market  20.0 cm   17.8 cm  12:00:54   17.8 cm  ok
      Temple  25.0 cm   18.8 cm  12:11:03   18.8 cm  ok

      2,400 packets were released. When the last boat left, at 12:13:46,
      968 were traveling, 900 had faded and 532 were gone from the canal.

      Every pier meets its limit during boarding.

      """,
    stderr: margins_warning,
  }
}

test "--join shows and saves the joined plan" with scenarios {
  with_survey(two_piers(20.0, 390, 25.0, "12:10"), () => {
    expect run_command("plan canal.json --max-wall 0 --join 50 --out plan.json") == CommandResult {
      stdout: """
        Measure          From     To  Minutes added  Calms most
        Slow to 11 km/h  50 m  500 m           1.10  Market, 48.5 cm to 17.8 cm

        The plan has 0 m of absorbing wall.

        Service  Minutes added  Minutes in all
        East              1.10            3.90
        West              1.10            3.90

        Highest waves
        Pier      Limit  Boarding        At  Any time  Verdict
        Market  20.0 cm   17.8 cm  12:00:54   17.8 cm  ok
        Temple  25.0 cm   18.8 cm  12:11:03   18.8 cm  ok

        2,400 packets were released. When the last boat left, at 12:13:54,
        1,000 were traveling, 942 had faded and 458 were gone from the canal.

        Every pier meets its limit during boarding.

        """,
      stderr: margins_warning,
    }

    expect run_command("simulate canal.json --plan plan.json") == CommandResult {
      stdout: """
        Highest waves
        Pier      Limit  Boarding        At  Any time  Verdict
        Market  20.0 cm   17.8 cm  12:00:54   17.8 cm  ok
        Temple  25.0 cm   18.8 cm  12:11:03   18.8 cm  ok

        2,400 packets were released. When the last boat left, at 12:13:54,
        1,000 were traveling, 942 had faded and 458 were gone from the canal.

        Every pier meets its limit during boarding.

        """,
    }
  })
}

test "--join joins across a gap of just its length, with walls and margins" with scenarios {
  var survey = two_piers(25.0, 440, 12.0, "12:01")
  for edit service in survey.services { service = Service { ..service, early_s: 60, late_s: 60 } }
  with_survey(survey, () => {
    expect run_command("plan canal.json --join 199") == CommandResult {
      stdout: """
        Measure                      From     To  Minutes added  Calms most
        Slow to 8 km/h              400 m  500 m           0.45  Temple, 48.9 cm to 11.1 cm
        Slow to 14 km/h             100 m  200 m           0.13  Market, 39.1 cm to 23.2 cm
        Absorbing wall, left bank   400 m  500 m           0.00  Temple, 22.1 cm to 11.1 cm
        Absorbing wall, left bank    50 m  250 m           0.00  Market, 34.1 cm to 23.2 cm
        Absorbing wall, right bank  400 m  500 m           0.00  Temple, 16.9 cm to 11.1 cm

        The plan has 400 m of absorbing wall.

        Service  Minutes added  Minutes in all
        East              0.58            3.38
        West              0.58            3.38

        Highest waves, with boats early or late
        Pier      Limit  On time  Boarding        At  Any time  Verdict
        Market  25.0 cm  23.2 cm   23.2 cm  12:00:41   23.2 cm  ok
        Temple  12.0 cm   8.0 cm   11.1 cm  12:02:16   11.1 cm  ok

        2,400 packets were released. When the last boat left, at 12:04:22,
        731 were traveling, 1,471 had faded and 198 were gone from the canal.

        Every pier meets its limit during boarding.

        """,
    }

    expect run_command("plan canal.json --join 200") == CommandResult {
      stdout: """
        Measure                      From     To  Minutes added  Calms most
        Slow to 8 km/h              100 m  500 m           1.80  Temple, 48.9 cm to 9.4 cm
        Absorbing wall, left bank    50 m  250 m           0.00  Market, 23.9 cm to 9.8 cm
        Absorbing wall, left bank   400 m  500 m           0.00  Temple, 16.7 cm to 9.4 cm
        Absorbing wall, right bank  400 m  500 m           0.00  Temple, 13.2 cm to 9.4 cm

        The plan has 400 m of absorbing wall.

        Service  Minutes added  Minutes in all
        East              1.80            4.60
        West              1.80            4.60

        Highest waves, with boats early or late
        Pier      Limit  On time  Boarding        At  Any time  Verdict
        Market  25.0 cm   9.8 cm    9.8 cm  12:00:45    9.8 cm  ok
        Temple  12.0 cm   8.0 cm    9.4 cm  12:02:45    9.4 cm  ok

        2,400 packets were released. When the last boat left, at 12:05:36,
        1,076 were traveling, 1,126 had faded and 198 were gone from the canal.

        Every pier meets its limit during boarding.

        """,
    }
  })
}

test "--join changes nothing when no measures are needed" with scenarios {
  survey = two_piers(90.0, 390, 90.0, "12:10")
  expect run_on(survey, "plan canal.json --join 1000000") == CommandResult {
    stdout: """
      No slow zones or absorbing walls are needed.

      Highest waves
      Pier      Limit  Boarding        At  Any time  Verdict
      Market  90.0 cm   48.5 cm  12:00:37   48.5 cm  ok
      Temple  90.0 cm   48.3 cm  12:10:46   48.3 cm  ok

      2,400 packets were released. When the last boat left, at 12:12:48,
      1,038 were traveling, 702 had faded and 660 were gone from the canal.

      Every pier meets its limit during boarding.

      """,
    stderr: margins_warning,
  }
}

test "--join changes nothing when no plan is found" with scenarios {
  survey = two_piers(1.0, 390, 25.0, "12:10")
  expect run_on(survey, "plan canal.json --max-wall 0 --join 100") == CommandResult {
    exit_code: 1,
    stdout: """
      No plan was found that meets every limit. This is where the search ended.

      Highest waves
      Pier      Limit  Boarding        At  Any time  Verdict
      Market   1.0 cm    5.6 cm  12:01:23    5.6 cm  OVER
      Temple  25.0 cm   13.7 cm  12:11:03   13.7 cm  ok

      """,
    stderr: margins_warning,
  }
}

test "a join that would put a pier over its limit is left out, with a warning" with scenarios {
  with_survey(two_piers(40.0, 390, 35.0, "12:02"), () => {
    write_file("joined.json", `{"slow_zones": [{"from_m": 100, "to_m": 450, "speed_kmh": 14}]}`)
    expect run_command("simulate canal.json --plan joined.json").exit_code == 1

    usual = run_command("plan canal.json --max-wall 0 --out usual.json")
    expect usual.stdout == """
      Measure           From     To  Minutes added  Calms most
      Slow to 14 km/h  100 m  200 m           0.13  Market, 48.5 cm to 33.9 cm
      Slow to 14 km/h  350 m  450 m           0.13  Temple, 49.1 cm to 34.8 cm

      The plan has 0 m of absorbing wall.

      Service  Minutes added  Minutes in all
      East              0.26            3.06
      West              0.26            3.06

      Highest waves
      Pier      Limit  Boarding        At  Any time  Verdict
      Market  40.0 cm   33.9 cm  12:00:43   33.9 cm  ok
      Temple  35.0 cm   34.8 cm  12:02:52   34.8 cm  ok

      2,400 packets were released. When the last boat left, at 12:05:03,
      1,004 were traveling, 798 had faded and 598 were gone from the canal.

      Every pier meets its limit during boarding.

      """

    expect run_command("plan canal.json --max-wall 0 --join 150 --out plan.json") == CommandResult {
      stdout: usual.stdout,
      stderr: margins_warning + join_warning("100 to 200", "350 to 450"),
    }

    expect read_file("plan.json") == read_file("usual.json")
  })
}

test "joins are all made if they're calm together, though none is calm alone" with scenarios {
  with_survey(two_piers(15.0, 340, 16.0, "12:01:05"), () => {
    _ = run_command("plan canal.json --max-wall 0 --out usual.json")
    expect saved_zones("usual.json") == "0-50 at 14, 50-450 at 11, 450-500 at 14"
    expect run_command("plan canal.json --max-wall 0 --join 0 --out plan.json").stderr
      == margins_warning
    expect saved_zones("plan.json") == "0-500 at 11"
  })
}

// The first join here is only calm after the last two.
test "when joins aren't calm together, as many are made as can be, one by one" with scenarios {
  with_survey(two_piers(20.0, 390, 22.0, "12:01:30"), () => {
    _ = run_command("plan canal.json --max-wall 0 --out usual.json")
    expect saved_zones("usual.json")
      == "50-100 at 14, 100-200 at 11, 200-250 at 14, 300-350 at 14, 350-500 at 11, 500-550 at 14"

    proposed = run_command("plan canal.json --max-wall 0 --join 0 --out plan.json")
    expect saved_zones("plan.json") == "50-200 at 11, 200-250 at 14, 300-550 at 11"
    expect proposed.exit_code == 0
      and proposed.stderr == margins_warning + join_warning("50 to 200", "200 to 250")

    replayed = run_command("simulate canal.json --plan plan.json")
    expect replayed.exit_code == 0 and proposed.stdout.ends_with(replayed.stdout)
  })
}

test "a drawn --join is calm, eases nothing, and leaves out only what it has to" (seed: u64)
    with scenarios {
  var rng = random.new(seed)
  (market_cm, temple_cm) = (F64(14 + rng.below(20)), F64(14 + rng.below(20)))
  var survey = two_piers(market_cm, 290 + rng.below(150), temple_cm, "12:01:{10 + rng.below(50)}")
  survey.half_life_s = 10.0
  survey.services[0].late_s = [0, 0, 5, 60][rng.below(4)]
  options = "--step {50 + rng.below(30)} --max-wall {[0, 0, 100][rng.below(3)]}"
  gap = [0, rng.below(300), 1_000_000][rng.below(3)]
  with_survey(survey, () => {
    expect run_command("plan canal.json {options} --out usual.json").exit_code == 0
    proposed = run_command("plan canal.json {options} --join {gap} --out plan.json")
    replayed = run_command("simulate canal.json --plan plan.json")
    expect proposed.exit_code == 0 and proposed.stdout.ends_with(replayed.stdout)

    (usual, plan) = (saved_plan("usual.json"), saved_plan("plan.json"))
    expect_calm(survey, plan)
    expect_minutes(survey, plan, proposed.stdout)
    expect plan.absorbing_walls == usual.absorbing_walls
    for meter in 0..600 { expect limit_at(plan, meter) <= limit_at(usual, meter) }

    // Wherever the piers allow it, the plan is the one that joining them all gives.
    all = joined_where(usual, (first, second) => second.from_m - first.to_m <= gap)
    expect (plan == all) == passes(all)

    // Otherwise it has some of those joins, and each of the others is rough and is warned of.
    expect plan == joined_where(usual, (first, second) => {
      second.from_m - first.to_m <= gap
        and not plan.slow_zones.any(zone => zone.from_m == second.from_m)
    })

    var warnings: Text = if survey.services[0].late_s == 0 { margins_warning } else { "" }
    for i in 1..plan.slow_zones.size {
      (first, second) = (plan.slow_zones[i - 1], plan.slow_zones[i])
      if second.from_m - first.to_m > gap { continue }
      expect not passes(joined_where(plan, (_, zone) => zone == second))
      warnings.add(
        join_warning("{first.from_m} to {first.to_m}", "{second.from_m} to {second.to_m}")
      )
    }

    expect proposed.stderr == warnings
  })
}

test "a --join that isn't whole meters from 0 to 1,000,000 is refused" with scenarios {
  with_small_survey(() => {
    result = run_command("plan canal.json --join {each("1000001", "-1", "1.5", "1e3", "far", "")}")
    expect result.exit_code == 2 and result.stdout == "" and result.stderr.contains("--join")
  })
}

test "only plan takes --join" with scenarios {
  with_small_survey(() => {
    expect run_command("plan --help").stdout.contains("--join METERS")
    result = run_command("simulate canal.json --join 0")
    expect result.exit_code == 2 and result.stdout == "" and result.stderr.contains("--join")
  })
}

fn saved_zones(path: Str) -> Text {
  saved_plan(path).slow_zones
    .map(zone => "{zone.from_m}-{zone.to_m} at {zone.speed_kmh}")
    .join(", ")
}

fn passes(plan: written.Plan) -> Bool {
  write_file("tried.json", json.encode(plan))
  run_command("simulate canal.json --plan tried.json").exit_code == 0
}

fn limit_at(plan: written.Plan, meter: Int) -> F64 {
  plan.slow_zones.first_where(zone => zone.from_m <= meter < zone.to_m)?.speed_kmh
    else F64.infinity()
}

fn joined_where(plan: written.Plan, is_joined: fn(Zone, Zone) -> Bool) -> written.Plan {
  var zones = List<Zone>()
  for zone in plan.slow_zones {
    if zones.last() is some(last) and is_joined(last, zone) {
      zones[zones.size - 1] = Zone {
        from_m: last.from_m,
        to_m: zone.to_m,
        speed_kmh: min(last.speed_kmh, zone.speed_kmh),
      }
    } else {
      zones.push(zone)
    }
  }

  written.Plan { ..plan, slow_zones: zones }
}
