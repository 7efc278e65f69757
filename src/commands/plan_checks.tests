// Reads a plan that the tool saved, and checks it against the full model and the printed minutes.
import json
import server/scenarios { read_file }
import ../drawn
import ../full_model { Model, is_within }
import ../written { Service, Zone }

pub fn saved_plan(path: Str) -> written.Plan {
  json.decode_strict<written.Plan>(read_file(path) else panic("it was saved"))
}

pub fn expect_calm(survey: written.Survey, plan: written.Plan) {
  model = Model(survey, plan)
  for i, pier in survey.piers {
    for height in model.boarding_heights(i) { expect is_within(height, 10.0 * pier.limit_cm) }
  }
}

pub fn expect_minutes(survey: written.Survey, plan: written.Plan, printed: Text) {
  if plan == written.Plan {} { return }
  for zone in plan.slow_zones {
    added = survey.services.map(service => minutes_lost(service, zone))
    row = row_starting(printed, "Slow to {zone.speed_kmh} km/h {zone.from_m} m {zone.to_m} m ")
    expect is_shown(added.min() else panic("it has services"), row[0])
    expect is_shown(
      added.max() else panic("it has services"),
      if row[1] == "to" { row[2] } else { row[0] },
    )
  }

  for service in survey.services {
    added = plan.slow_zones.sum(zone => minutes_lost(service, zone))
    usual = 0.06 * F64(drawn.length_of(survey)) / service.speed_kmh
      + F64(service.stops.size * service.boarding_s) / 60.0
    row = row_starting(printed, "{service.name} ")
    expect is_shown(added, row[0]) and is_shown(usual + added, row[1])
  }
}

fn minutes_lost(service: Service, zone: Zone) -> F64 {
  kilometers = F64(zone.to_m - zone.from_m) / 1000.0
  60.0 * max(kilometers / zone.speed_kmh - kilometers / service.speed_kmh, 0.0)
}

// Minutes have two decimals, and each meter's time is rounded down to a microsecond.
fn is_shown(minutes: F64, cell: Text) -> Bool {
  cell.to_float() is some(shown) and shown.is_near(minutes, 0.00501)
}

// The remaining words of the row that starts with these ones.
pub fn row_starting(printed: Text, start: Text) -> List<Text> {
  for line in printed.lines() {
    if line.words().list().join(" ").strip_prefix(start) is some(rest) {
      return rest.words().map(word => copy word)
    }
  }

  panic("the report has this row")
}
