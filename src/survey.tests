import ./samples { small, small_json, small_with }
import ./units { Height }

// Other modules can't change a survey's piers, since its berths have to change with them.
pub fn with_piers(survey: Survey, take piers: List<Pier>) -> Survey {
  Survey { ..survey, berths: Berths(survey.canal, piers), piers }
}

pub fn set_wave_limit(edit survey: Survey, pier: Int, limit_cm: Height) {
  survey.piers[pier].limit_cm = limit_cm
}

fn complaint(before: Str, after: Str) -> Text {
  _ = small_with(before, after) catch e { return e.message }
  "accepted"
}

fn plan_complaint(source: Str) -> Text {
  _ = small().read_plan(source) catch e { return e.message }
  "accepted"
}

test "names are resolved, and what's left out has its default" {
  survey = small()
  expect survey.canal.length() == 301
  expect survey.services[1].stops == [Stop { pier: 1, at: 230 }]
  expect survey.services[1].departures == [7 * 3600 + 70]
  expect survey.wall_reflection == 0.8 and survey.wake_seconds == 10
  expect (-15.0 / survey.lifetime).exp().is_near(0.5, 1e-12)
}

test "a timetable speed outside the measured table is refused" {
  expect complaint(`"speed_kmh": 16`, `"speed_kmh": 18.01`)
    == `service "Back" would run at 18.01 km/h, but its boat's wake was measured from 8 km/h to 18 km/h`
  expect complaint(`"speed_kmh": 16`, `"speed_kmh": 7.99`).contains("would run at 7.99 km/h")
  expect complaint(`"speed_kmh": 16`, `"speed_kmh": 8`) == "accepted"
}

test "a mistake in a survey is named" {
  expect complaint(`["Temple"]`, `["Tempel"]`) == `service "Back": no pier is named "Tempel"`
  expect complaint(`["Temple"]`, `["Temple", "Temple"]`)
    == `two stops of service "Back" are named "Temple"`
  expect complaint(`"name": "Ferry"`, `"name": "Taxi"`) == `service "Out": no boat is named "Ferry"`
  expect complaint(`"name": "Temple"`, `"name": "Market"`) == `two piers are named "Market"`
  expect complaint(`"to_m": 240`, `"to_m": 302`)
    == "piers[1] goes past the end of the canal, at 301 m"
  expect complaint(`"to_m": 145`, `"to_m": 302`).starts_with("openings[0] goes past")
  expect complaint(`[182, -10]`, `[182, 30]`).starts_with("sections[1] and the one before it")
  expect complaint(`"half_life_s": 15`, `"wall_reflection": 0.1`)
    == "absorber_reflection is above wall_reflection"
}

test "a value out of range, or a misspelled field, is refused with its place" {
  expect complaint(`"half_life_s": 15`, `"wall_reflection": 1.001`).contains("wall_reflection")
  expect complaint(`"half_life_s"`, `"halflife_s"`).contains("halflife_s")
  expect complaint(`"depth_m": 3`, `"depth_m": 0`) == `"sections[0].depth_m": must be 0.1 to 100`
  expect complaint(`"to_m": 90`, `"to_m": 70`) == `"piers[0]": must have from_m before to_m`
  expect complaint(`["07:01:10"]`, each("[]", `["48:00"]`, `["07:01:10.5"]`)).contains("departures")
}

test "a service's margins are 0 unless they're given" {
  survey = small_with(`"boarding_s": 20`, `"boarding_s": 20, "early_s": 7, "late_s": 1800`)
  expect survey.services.map(service => service.moves)
    == [Moves { earliest: 0, latest: 0 }, Moves { earliest: -7, latest: 1800 }]
}

test "a margin that isn't 0 to 1,800 whole seconds is refused by name" {
  field = each("early_s", "late_s")
  value = each("-1", "1801", "0.5", `"30"`, "null", "true", "1e30")
  expect complaint(`"boarding_s": 20`, "\"boarding_s\": 20, \"{field}\": {value}")
    .starts_with("\"services[1].{field}\": ")
}

test "a plan's zones must be apart, inside the canal and at measured speeds" {
  zone = `{"from_m": 10, "to_m": 50, "speed_kmh": 8}`
  next = zone.replace("50", "301").replace("10", "50")
  expect plan_complaint("\{\"slow_zones\": [{zone}, {next}]}") == "accepted"
  expect plan_complaint("\{\"slow_zones\": [{zone}, {zone}]}")
    == "slow_zones[1] overlaps an earlier one"
  expect plan_complaint("\{\"slow_zones\": [{zone.replace("50", "302")}]}").contains("past the end")
  expect plan_complaint("\{\"slow_zones\": [{zone.replace("8", "7")}]}")
    .starts_with(`slow_zones[0]: service "Out" would run at 7 km/h`)
}

test "a plan's walls must be apart, and leave the openings open" {
  left = `{"bank": "left", "from_m": 100, "to_m": 131}`
  expect plan_complaint("\{\"absorbing_walls\": [{left}, {left}]}").contains("overlaps")
  expect plan_complaint("\{\"absorbing_walls\": [{left.replace("left", "right")}]}")
    == "absorbing_walls[0] would block an opening"

  survey = small()
  banks = survey.banks(survey.read_plan("\{\"absorbing_walls\": [{left}]}"))
  expect [99, 100, 130, 131].map(meter => banks.at(:left, meter))
    == [:wall(0.8), :wall(0.2), :wall(0.2), :wall(0.8)]
  expect [129, 130].map(meter => banks.at(:right, meter)) == [:wall(0.8), :opening]
}

test "the walls reflect as much as the survey says" {
  survey = small_with(`"half_life_s": 15`, `"wall_reflection": 0.95, "absorber_reflection": 0.6`)
  banks = survey.banks(Plan { absorbing_walls: [BankSection { bank: :right, from_m: 0, to_m: 9 }] })
  expect banks.at(:right, 8) == :wall(0.6)
  expect banks.at(:right, 9) == :wall(0.95) and banks.at(:left, 8) == :wall(0.95)
}

test "the half-life is 30 s unless it's given" {
  survey = small_with(`"half_life_s": 15`, `"wake_s": 10`)
  expect (-30.0 / survey.lifetime).exp().is_near(0.5, 1e-12)
}

test "a name that could mean two boats or two services is refused, and so is an empty timetable" {
  boat = `{"name": "Ferry", "wakes": [{"speed_kmh": 18, "height_cm": 1}]}`
  expect complaint(`"boats": [`, "\"boats\": [{boat},") == `two boats are named "Ferry"`
  expect complaint(`"name": "Back"`, `"name": "Out"`) == `two services are named "Out"`

  (start, _) = small_json.cut_text(`"services"`)
  expect Survey.read(start + `"services": []}`) fails Refusal {
    message: "the timetable has no services",
  }
}
