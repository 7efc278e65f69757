// What the commands warn of, in which order and in which words. No warning changes a report or an
// exit code.
import ./clock_time { clock_text }
import ./piers { end_margin_meters }
import ./plan { Plan, SlowZone }
import ./survey { Survey }
import ./units { Meters, Name }

pub type Warning =
  | near_an_end(pier: Name)
  | jumps_back(service: Name, departure: Int)
  | no_margins
  | not_joined(first: SlowZone, second: SlowZone)

pub fn Warning.message(self) -> Text {
  match self {
    :near_an_end(pier) => "{pier} is less than {end_margin_meters} m from an end of the survey, so "
      + "its waves may be shown too low"
    :jumps_back(service, departure) => "{service} leaves at {clock_text(departure)}, over 12 hours "
      + "before the departure listed before it; hours from 24 mean the next day"
    :no_margins => "no service has early_s or late_s, so the plan may fail if boats run a few "
      + "seconds early or late"
    :not_joined(first, second) => "the slow zones from {first.from_m} to {first.to_m} m and from "
      + "{second.from_m} to {second.to_m} m aren't joined, since that would put a pier over its limit"
  }
}

// Both commands give these.
pub fn about_survey(survey: Survey) -> List<Warning> {
  claim every pier in survey.piers {
    if pier.is_near_an_end(survey.canal) { result.has(:near_an_end(pier.name)) }
  }

  claim every service in survey.services {
    every departure in service.backward_departures() {
      result.has(:jumps_back(service.name, departure))
    }
  }

  var warnings = List<Warning>()
  for pier in survey.piers {
    if pier.is_near_an_end(survey.canal) { warnings.push(:near_an_end(pier.name)) }
  }

  for service in survey.services {
    for departure in service.backward_departures() {
      warnings.push(:jumps_back(service.name, departure))
    }
  }

  warnings
}

pub fn before_search(survey: Survey) -> List<Warning> {
  var warnings = about_survey(survey)
  if not survey.has_margins() { warnings.push(:no_margins) }
  warnings
}

// `join` is the gap across which the plan's zones were to be joined, if any.
pub fn after_search(plan: Plan, join: Meters?) -> List<Warning> {
  gap = join else return []
  var warnings = List<Warning>()
  for i in 1..plan.slow_zones.size {
    (first, second) = (plan.slow_zones[i - 1], plan.slow_zones[i])
    if first.is_within(gap, second) { warnings.push(:not_joined(first, second)) }
  }

  warnings
}
