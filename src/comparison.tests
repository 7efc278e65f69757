// Compares the simulation with the full model, on canals that bend and change depth.
import json
import random
import ./census { Census }
import ./drawn
import ./full_model { Model, agrees }
import ./samples { heights_of, market, sections_at, small_json }
import ./simulation { simulate }
import ./survey { Survey }
import ./written { BankSection, Zone }

// It has sharp bends, shoals that turn waves back, piers on both banks and trips past midnight.
const bends_json: Str = embed "../test/bends.json"

fn compare(survey_json: Str, plan: written.Plan) {
  survey = Survey.read(survey_json)
  simulation = simulate(survey, survey.read_plan(json.encode(plan)))
  model = Model(json.decode_strict<written.Survey>(survey_json), plan)
  for pier, day in simulation.days {
    expect day.boardings.map(window => (window.first, window.last)) == model.boardings[pier]

    (heights, simulated) = (model.heights(pier), heights_of(day))
    for second in 0..max(heights.size, simulated.size) {
      expect agrees(heights.get(second) else 0.0, F64(simulated.get(second) else 0))
    }
  }

  census = Census(survey.services, simulation.traces)
  expect census.released == model.released
  expect model.traveling.at_least <= census.traveling <= model.traveling.at_most
  expect model.gone.at_least <= census.gone <= model.gone.at_most
}

test "the small survey matches the full model" { compare(small_json, written.Plan {}) }

test "a canal with sharp bends and shoals matches the full model, with or without a plan" {
  measures = written.Plan {
    slow_zones: [
      Zone { from_m: 60, to_m: 100, speed_kmh: 20.0 },
      Zone { from_m: 21, to_m: 60, speed_kmh: 9.35 },
    ],
    absorbing_walls: [
      BankSection { bank: "right", from_m: 20, to_m: 70 },
      BankSection { bank: "left", from_m: 81, to_m: 110 },
    ],
  }

  compare(bends_json, each(written.Plan {}, measures))
}

test "a whole day of long stops and slowly fading waves matches the full model" {
  day_json = bends_json
    .replace("23:59:21", "00:00")
    .replace(`"boarding_s": 9`, `"boarding_s": 3600`)
    .replace(`"half_life_s": 11`, `"half_life_s": 600`)
  compare(day_json, written.Plan {})
}

test "waves that fade within seconds match the full model" {
  compare(bends_json.replace(`"half_life_s": 11`, `"half_life_s": 1`), written.Plan {})
}

test "a canal with sections a meter apart at a pier matches the full model" {
  var survey = market(120, 135, 50.0)
  survey.sections = sections_at([0.7, 127.2, 128.2, 200.7])
  compare(json.encode(survey), written.Plan {})
}

test "a drawn survey matches the full model, under a drawn plan" (seed: u64) {
  var rng = random.new(seed)
  survey = drawn.survey(edit rng, [0, 7 * 3600, 24 * 3600 - 60, 24 * 3600 - 30][rng.below(4)])
  compare(json.encode(survey), drawn.plan(edit rng, survey))
}
