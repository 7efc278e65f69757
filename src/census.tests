import json
import random
import ./plan { Plan }
import ./samples { market, small, small_with }
import ./simulation
import ./survey { Survey }
import ./timetable { Trip }

fn census_of(survey: Survey) -> Census {
  Census(survey.services, simulation.simulate(survey, Plan {}).traces)
}

test "a packet is traveling until the moment that it ends" {
  var census = Census {}
  census.add_trip(
    [
      Ending { fate: :faded, time: 10.0 },
      Ending { fate: :gone, time: 9.0 },
      Ending { fate: :gone, time: 0.0 },
      Ending { fate: :gone, time: 10.001 },
    ],
    10.0,
  )

  expect census == Census { released: 4, traveling: 1, faded: 1, gone: 2 }
}

test "the count is taken when the last boat leaves, and covers every trip" {
  survey = small()
  expect closing_time(survey.services, simulation.simulate(survey, Plan {}).traces)
    == (7 * 3600 + 120 + 60) * micros_per_second + 60_200_000

  census = census_of(survey)
  expect census.released == 3 * 2 * 301
  expect census.traveling > 0 and census.faded > 0 and census.gone > 0
}

test "a boat with no wake releases packets that have already faded" {
  var survey = small_with(`"height_cm": 30`, `"height_cm": 0`)
  survey.services.truncate(1)
  expect census_of(survey) == Census { released: 2 * 2 * 301, faded: 2 * 2 * 301 }
}

test "the count is the same at any hour, when two packets fade just as the boat leaves" {
  var written = market(290, 310, 50.0)
  written.half_life_s = 1.021067190103
  written.services[0].speed_kmh = 17.0
  at_noon = census_of(Survey.read(json.encode(written)))
  written.services[0].departures = [each("00:00", "23:00")]
  expect census_of(Survey.read(json.encode(written))) == at_noon
}

test "the count is taken at exactly the end of the last trip, whenever that leaves" (seed: u64) {
  var rng = random.new(seed)
  service = Service { ..small().services[0], departures: [rng.below(48 * 3600)] }
  trip = Trip { legs: [], boardings: [], duration: 1 + rng.below(3600 * micros_per_second) }
  end = F64(trip.duration) / 1e6
  just_after = F64.from_bits(end.bits() + 1)
  endings = [end, just_after].map(time => Ending { fate: :faded, time })
  trace = Trace { trip, released: 2, endings, exposures: [], sources: [] }
  expect Census([service], [trace]) == Census { released: 2, traveling: 1, faded: 1 }
}
