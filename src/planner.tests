import ./samples { small, small_with }

test "a canal that's calm enough needs no plan" {
  var survey = small()
  for edit pier in survey.piers { pier.limit_cm = 45 }
  expect propose(survey, Preferences {}) == Plan {}
}

test "a plan is found that the survey accepts, within the wall that may be built" {
  survey = small()
  max_wall: Meters? = each(none, 0, 60)
  plan = propose(survey, Preferences { max_wall })
  survey.check_plan(plan)
  expect simulate(survey, plan).meets_limits()
  expect plan.wall_length() <= (max_wall else 602)
}

test "walls take the place of slow zones when minutes are dear" {
  survey = small()
  patient = propose(survey, Preferences { wall_per_minute: 1 })
  hurried = propose(survey, Preferences { wall_per_minute: 10_000 })
  expect patient.absorbing_walls.is_empty() and hurried.wall_length() > 0

  service = survey.services[0]
  expect hurried.slow_zones.sum(zone => service.delay(zone))
    < patient.slow_zones.sum(zone => service.delay(zone))
}

test "no plan is proposed for a limit that's below the slowest wake" {
  expect propose(small_with(`"limit_cm": 18`, `"limit_cm": 1`), Preferences {}) fails NoPlan { .. }
}
