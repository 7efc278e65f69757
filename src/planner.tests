import json
import random
import ./drawn
import ./layout { Layout }
import ./samples { small, small_with }
import ./survey { set_wave_limit }
import ./units { Height }
import ./written { Boat, Pier, Row, Section, Service }

test "a canal that's calm enough needs no plan" {
  var survey = small()
  for pier in 0..survey.piers.size { set_wave_limit(edit survey, pier, 45) }
  expect propose(survey, Preferences {}) == Plan {}
}

test "a plan is found that the survey accepts, within the wall that may be built" {
  survey = small()
  max_wall: Meters? = each(none, 0, 60)
  plan = propose(survey, Preferences { max_wall })
  survey.check_plan(plan)
  expect simulate(survey, plan).meets_limits()
  expect plan.wall_length() <= (max_wall else 602)
}

test "walls take the place of slow zones when minutes are dear" {
  survey = small()
  patient = propose(survey, Preferences { wall_per_minute: 1 })
  hurried = propose(survey, Preferences { wall_per_minute: 10_000 })
  expect patient.absorbing_walls.is_empty() and hurried.wall_length() > 0

  service = survey.services[0]
  expect hurried.slow_zones.sum(zone => service.delay(zone))
    < patient.slow_zones.sum(zone => service.delay(zone))
}

test "no plan is proposed for a limit that's below the slowest wake" {
  expect propose(small_with(`"limit_cm": 18`, `"limit_cm": 1`), Preferences {}) fails NoPlan { .. }
}

test "a boat isn't slowed to the speed at which its wake is worst" {
  survey = small_with(`"height_cm": 15`, `"height_cm": 60`)
  plan = propose(survey, Preferences { max_wall: 0 })
  expect plan.slow_zones.size > 0 and plan.slow_zones.all(zone => zone.speed_kmh == 8)
}

test "short panels are built, though each calms a pier by less than a millimeter" {
  var survey = small()
  for edit service in survey.services { service.speed = 8 }
  for pier in 0..survey.piers.size { set_wave_limit(edit survey, pier, 4.1) }
  expect propose(survey, Preferences { step: each(50, 10, 5), max_wall: 150 }).wall_length() > 0
}

// A straight canal that's 3 m deep, with one pier of 20 m and one boat.
fn flume(width: F64, pier_at: Int, limit_cm: F64, wakes: [Row], services: [Service]) -> Survey {
  Survey.read(json.encode(written.Survey {
    sections: [0.0, 200.0].map(x => Section { left: [x, width], right: [x, 0.0], depth_m: 3.0 }),
    piers: [Pier { name: "Pier", bank: "left", from_m: pier_at, to_m: pier_at + 20, limit_cm }],
    boats: [Boat { name: "Boat", wakes: copy wakes }],
    services: copy services,
  }))
}

fn one_trip(direction: Text, speed_kmh: F64, departure: Text) -> Service {
  Service {
    name: direction,
    boat: "Boat",
    direction,
    speed_kmh,
    stops: ["Pier"],
    boarding_s: 30,
    departures: [departure],
  }
}

test "in a wide canal, the pier's own wall is lined, though no boat beside it rocks it" {
  wakes = [Row { speed_kmh: 12.0, height_cm: 30.0 }]
  survey = flume(50.0, 150, 24.0, wakes, [one_trip("outbound", 12.0, "00:00")])
  expect propose(survey, Preferences { max_wall: 50 }).wall_length() == 50
}

test "a plan is found if one limit everywhere would do, with every wall lined" {
  wakes = [
    Row { speed_kmh: 10.0, height_cm: 11.0 },
    Row { speed_kmh: 15.0, height_cm: 12.0 },
    Row { speed_kmh: 20.0, height_cm: 36.0 },
  ]
  services = [one_trip("outbound", 20.0, "00:00:02"), one_trip("inbound", 10.0, "00:00:30")]
  expect propose(flume(16.0, 130, 11.6, wakes, services), Preferences {}).slow_zones.size > 0
}

// Each pier's limit is set to just what a plain plan gives it, so a plan is known to exist.
fn expect_plain_plan_found(edit rng: random.Rng, source: written.Survey) {
  var survey = Survey.read(json.encode(source))
  speeds = survey.services.flat_map(service => service.wakes.map(row => row.speed_kmh))
  var plain = Layout(survey, survey.canal.length())
  plain.segments[0].limit = speeds.get(rng.below(speeds.size + 1))
  survey.check_plan(plain.plan()) catch _ { plain.segments[0].limit = none }
  known = if rng.below(3) == 0 { plain.plan() } else { plain.fully_lined().plan() }

  for pier, day in simulate(survey, known).days {
    set_wave_limit(edit survey, pier, Height.units(day.boarding_height() else continue))
  }

  plan = propose(survey, Preferences { step: 5 + rng.below(49), max_wall: known.wall_length() })
  expect simulate(survey, plan).meets_limits()
}

test "a plan is found whenever one limit or none would do, with every wall or none" (seed: u64) {
  var rng = random.new(seed)
  source = drawn.survey(edit rng, 0)
  expect_plain_plan_found(edit rng, source)
}

test "such a plan is also found when boats run early or late" (seed: u64) {
  var rng = random.new(seed)
  var source = drawn.survey(edit rng, 0)
  drawn.give_margins(edit rng, edit source)
  expect_plain_plan_found(edit rng, source)
}
