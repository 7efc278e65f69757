// The warnings about a survey, which change neither the report nor the exit code.
import random
import server/scenarios { CommandResult, run_command }
import ../drawn
import ../main { run_on, with_survey }
import ../samples { crossing, market }
import ../written { Service }
import ./warning_lines { end_warning, margins_warning, midnight_warning }

test "a pier at an end of the survey gets a warning, and the usual report" with scenarios {
  survey = market(0, 20, 30.0)
  expect run_on(survey, "simulate canal.json") == CommandResult {
    stdout: """
      Highest waves
      Pier      Limit  Boarding        At  Any time  Verdict
      Market  30.0 cm   27.1 cm  12:00:10   27.1 cm  ok

      1,200 packets were released. When the last boat left, at 12:02:28,
      1,192 were traveling, 8 had faded and 0 were gone from the canal.

      Every pier meets its limit during boarding.

      """,
    stderr: end_warning("Market"),
  }
}

test "both commands warn of just the piers that come within 100 m of an end, in order" (seed: u64)
    with scenarios {
  var rng = random.new(seed), survey = market(0, 20, [1.0, 500.0][rng.below(2)]), warnings = ""
  for name in ["ท่าเรือ", "Wat Saket", "Bobae", "Asok"] {
    (size, gap) = (1 + rng.below(60), [0, 99, 100, 101, rng.below(300)][rng.below(5)])
    from_m = [gap, 600 - gap - size][rng.below(2)]
    survey.piers.push(written.Pier { ..survey.piers[0], name, from_m, to_m: from_m + size })
  }

  rng.shuffle(edit survey.piers)
  for pier in survey.piers {
    if [pier.from_m, pier.to_m].any(place => place < 100 or 600 - place < 100) {
      warnings.add(end_warning(pier.name))
    }
  }

  command = ["simulate canal.json", "plan canal.json --step 1000"][rng.below(2)]
  if command.starts_with("plan") { warnings.add(margins_warning) }
  expect run_on(survey, command).stderr == warnings
}

test "a boat at 00:00:10 after one at 23:59:55 gets a warning, and the usual report"
    with scenarios {
  var survey = market(290, 310, 50.0)
  survey.services[0] = Service {
    ..survey.services[0],
    name: "East",
    boarding_s: 30,
    departures: ["23:59:55", "00:00:10"],
  }

  expect run_on(survey, "simulate canal.json") == CommandResult {
    stdout: """
      Highest waves
      Pier      Limit  Boarding        At  Any time  Verdict
      Market  50.0 cm   48.5 cm  24:00:59   48.5 cm  ok

      2,400 packets were released. When the last boat left, at 24:02:13,
      1,200 were traveling, 564 had faded and 636 were gone from the canal.

      Every pier meets its limit during boarding.

      """,
    stderr: midnight_warning("East", "00:00:10"),
  }
}

test "both commands warn of just the departures that jump back over 12 hours, in order" (seed: u64)
    with scenarios {
  var rng = random.new(seed), survey = market(0, 20, [1.0, 500.0][rng.below(2)])
  var warnings = end_warning("Market")
  usual = Service { ..survey.services.remove(0), late_s: 1 + rng.below(60) }
  for name in ["West", "เรือด่วน", "East line"] {
    var departures = List<Text>(), before = 0
    for _ in 0..=rng.below(5) {
      back = [0, 43_199, 43_200, 43_201, 86_390, rng.below(172_800)][rng.below(6)]
      leaves = if back <= before { before - back } else { rng.below(172_800) }
      if before - leaves > 43_200 { warnings.add(midnight_warning(name, drawn.clock(leaves))) }
      departures.push(drawn.clock(leaves))
      before = leaves
    }

    survey.services.push(Service { ..usual, name, departures })
  }

  survey.half_life_s = 1.0
  command = ["simulate canal.json", "plan canal.json --step 1000 --max-wall 0"][rng.below(2)]
  expect run_on(survey, command).stderr == warnings
}

test "a plan without margins gets a warning, and the usual report" with scenarios {
  var survey = market(290, 310, 20.0)
  survey.boats[0].wakes.insert(1, written.Row { speed_kmh: 11.0, height_cm: 12.0 })
  survey.services[0] = Service { ..survey.services[0], name: "East", boarding_s: 30 }
  expect run_on(survey, "plan canal.json --max-wall 0") == CommandResult {
    stdout: """
      Measure           From     To  Minutes added  Calms most
      Slow to 11 km/h  200 m  300 m           0.25  Market, 48.5 cm to 18.9 cm

      The plan has 0 m of absorbing wall.

      Service  Minutes added  Minutes in all
      East              0.25            2.55

      Highest waves
      Pier      Limit  Boarding        At  Any time  Verdict
      Market  20.0 cm   18.9 cm  12:01:21   18.9 cm  ok

      1,200 packets were released. When the last boat left, at 12:02:32,
      1,168 were traveling, 32 had faded and 0 were gone from the canal.

      Every pier meets its limit during boarding.

      """,
    stderr: margins_warning,
  }
}

test "only plan warns of margins, once and last, and just when no service has any" with scenarios {
  // The pier needs no measures, some, or more than there are.
  var survey = crossing(0, 20, each(500.0, 15.0, 1.0), "12:05")
  survey.half_life_s = 1.0
  survey.services[1].departures = ["23:00", "01:00"]
  (service, early_s, late_s) = each((0, 0, 0), (0, 1, 0), (0, 0, 1), (1, 1, 0), (1, 0, 1800))
  survey.services[service] = Service { ..survey.services[service], early_s, late_s }
  others = end_warning("Market") + midnight_warning("West", "01:00:00")
  with_survey(survey, () => {
    expect run_command("simulate canal.json").stderr == others
    expect run_command("plan canal.json --step 1000").stderr
      == if early_s + late_s == 0 { others + margins_warning } else { others }
  })
}

test "a run that's refused gives no warning" with scenarios {
  var survey = market(0, 20, 50.0)
  survey.services[0].departures = ["23:59", "00:01"]
  command = each(
    "simulate canal.json --why Palace",
    "simulate canal.json --plan missing.json",
    "plan canal.json --out canal.json",
    "plan canal.json --out nodir/plan.json",
    "plan canal.json --step 1",
  )

  result = run_on(survey, command)
  expect result.exit_code >= 2 and not result.stderr.contains("warning")
}
