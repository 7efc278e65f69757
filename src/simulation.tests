import json
import random
import ./census { Census }
import ./drawn
import ./peak { boarding_peak }
import ./plan { BankSection, SlowZone }
import ./samples { heights_of, small, small_with }
import ./timeline { Timeline }
import ./traffic { Window }

// A straight canal with a short pier, where a boat with a 20 cm wake passes at each departure.
fn flume(reflection: Str, departures: Str, speed: Int = 12) -> PierDay {
  survey = Survey.read("""
    \{
      "sections": [
        \{"left": [0, 10], "right": [0, -10], "depth_m": 3},
        \{"left": [400, 10], "right": [400, -10], "depth_m": 3}
      ],
      "piers": [\{"name": "A", "bank": "left", "from_m": 300, "to_m": 306, "limit_cm": 9}],
      "boats": [\{"name": "B", "wakes": [\{"speed_kmh": {speed}, "height_cm": 20}]}],
      "services": [\{
        "name": "S", "boat": "B", "direction": "outbound", "speed_kmh": {speed},
        "stops": [], "boarding_s": 30, "departures": [{departures}]
      }],
      "wall_reflection": {reflection}, "absorber_reflection": 0, "half_life_s": 600, "wake_s": 20
    }
    """)
  simulate(survey, Plan {}).days[0]
}

test "with no reflections, a pier gets the height that was measured" {
  expect 195 <= flume("0", `"00:00"`, each(6, 12, 20, 30)).highest() <= 200
}

test "two boats together make twice the energy, and two that are far apart don't" {
  one = flume("0.5", `"00:00"`).highest()
  expect F64(flume("0.5", `"00:00", "00:00"`).highest()).is_near(F64(one) * F64.sqrt(2.0), 1.5)
  expect flume("0.5", `"23:59", "00:00"`).highest() == one
}

test "concrete walls keep a pier rocking after the boat has gone" {
  // The boat passes the pier after 91 s.
  expect heights_of(flume("0", `"00:00"`)).size < 125
  concrete = heights_of(flume("0.8", `"00:00"`))
  expect concrete[150] > 100 and concrete[..90].all(height => height == 0)
}

test "a slow zone and an absorbing wall each calm a pier" {
  survey = small()
  before = simulate(survey, Plan {})
  expect not before.meets_limits()

  slow = Plan { slow_zones: [SlowZone { from_m: 0, to_m: 301, speed_kmh: 8 }] }
  expect simulate(survey, slow).meets_limits()

  lined = Plan { absorbing_walls: [BankSection { bank: :left, from_m: 0, to_m: 100 }] }
  after = simulate(survey, lined).days[0]
  expect after.highest() < before.days[0].highest()
  unlined = heights_of(before.days[0])
  for second, height in heights_of(after) { expect height <= unlined[second] }
}

test "boarding is at each departure plus the time to the pier, with the plan's delays" {
  plan = Plan { slow_zones: [SlowZone { from_m: 100, to_m: 150, speed_kmh: 9 }] }
  temple = simulate(small(), plan).days[1]
  expect temple.boardings.map(window => (window.first - 7 * 3600, window.last - 7 * 3600))
    == [(86, 116), (206, 236), (85, 105)]
}

test "boats that are kept in step board as far apart as they did without the zone" {
  survey = small()
  plan = Plan { slow_zones: [SlowZone { from_m: 100, to_m: 150, speed_kmh: 9 }] }
  before = simulate(survey, Plan {}).days[1].boardings
  in_step = simulate_pier_in_step(survey, plan, Plan {}, 1, survey.canal.span).boardings
  expect in_step.map(window => window.first) == before.map(window => window.first + 10)
}

test "a boarding after midnight is judged like any other" {
  by_day = simulate(small_with(`["07:01:10"]`, `["12:00"]`), Plan {}).days[1]
  by_night = simulate(small_with(`["07:01:10"]`, `["23:59:59"]`), Plan {}).days[1]
  expect by_night.boardings.last()
    == Window { sailing: 2, first: 24 * 3600 + 14, last: 24 * 3600 + 34 }
  expect heights_of(by_night)[24 * 3600 - 1..] == heights_of(by_day)[12 * 3600..]
}

test "moving every departure by the same time changes no height, verdict or count" (seed: u64) {
  var rng = random.new(seed)
  has_margins = each(false, true)
  shift = [24 * 3600 - 30, 48 * 3600 - 60, rng.below(48 * 3600 - 60)][rng.below(3)]
  var same_rng = copy rng
  var written = drawn.survey(edit rng, 0), shifted = drawn.survey(edit same_rng, shift)
  if has_margins {
    drawn.give_margins(edit rng, edit written)
    drawn.give_margins(edit same_rng, edit shifted)
  }

  (early, late) = (Survey.read(json.encode(written)), Survey.read(json.encode(shifted)))
  plan = early.read_plan(json.encode(drawn.plan(edit rng, written)))
  (before, after) = (simulate(early, plan), simulate(late, plan))
  for pier, day in before.days {
    moved = after.days[pier]
    expect moved.any_time == Timeline { ..day.any_time, start: day.any_time.start + shift }
    expect moved.meets_limit() == day.meets_limit()
    expect boarding_peak(late, after.traces, pier, moved)
        .map(peak => (peak.millimeters, peak.second - shift, peak.move))
      == boarding_peak(early, before.traces, pier, day)
        .map(peak => (peak.millimeters, peak.second, peak.move))
  }

  expect Census(late.services, after.traces) == Census(early.services, before.traces)
}

test "a wide berth never looks calmer than it does at 4 m, 6 m or 8 m, in any second" (seed: u64) {
  var rng = random.new(seed)
  var source = drawn.survey(edit rng, 0)
  drawn.give_margins(edit rng, edit source)
  plan = json.encode(drawn.plan(edit rng, source))
  narrow = [4.0, 4.0, 6.0, 8.0][rng.below(4)]
  wide = [narrow + 0.001, narrow + 8.0 * rng.float(), 100.0][rng.below(3)]
  days = [narrow, wide].map(width_m => {
    for edit pier in source.piers { pier.width_m = width_m }
    survey = Survey.read(json.encode(source))
    simulate(survey, survey.read_plan(plan)).days
  })

  for pier, day in days[0] {
    for second in day.any_time.start..day.any_time.end() {
      expect days[1][pier].any_time.at(second) >= day.any_time.at(second)
      expect days[1][pier].while_boarding.at(second) >= day.while_boarding.at(second)
    }
  }
}
