// Proposes a plan: it runs the search, joins zones if that's asked for, and checks the result with
// a whole simulation, which has the last word.
part proofs/planner

import ./joining { join_zones }
import ./pier_day { covers_strips, holds_on_every_day, is_safe }
import ./plan { Plan }
import ./preferences { Preferences }
import ./search { best_plan }
import ./simulation { Simulation, judges_every_stop, simulate }
import ./survey { Survey }
import ./timetable { micros_per_second }
import ./trace { Trace }
import ./traffic { Traffic, sailings_of }
import ./units { Meters }

// `closest` is where the search ended, and doesn't meet the limits.
pub data NoPlan { closest: Plan }

pub fn propose(survey: Survey, preferences: Preferences) -> Plan {
  // No wave is over any pier's limit in any second of boarding, with the plan's own delays.
  claim if succeeds {
    every day in simulate(survey, result).days { is_safe(day) }
  }

  // The same from a passenger's side, without relying on what a pier's day lists or adds up.
  claim if succeeds {
    is_calm_at_every_stop(survey, result, simulate(survey, result).traces)
  }

  // It's a plan that `simulate --plan` accepts.
  claim if succeeds { survey.accepts(result) }
  claim if succeeds and preferences.max_wall is some(most) { result.wall_length() <= most }

  attempt(survey, preferences) catch stuck {
    if preferences.max_wall == 0 { fail stuck }

    // Walls can lead the search astray, and a plan without them is within any allowance.
    attempt(survey, Preferences { ..preferences, max_wall: 0 }) catch _ { fail stuck }
  }
}

// One search, whose plan is joined if that's asked for, and then checked.
fn attempt(survey: Survey, preferences: Preferences) -> Plan {
  // The search doesn't see `join`, so joining starts from the plan that's proposed without it.
  found = best_plan(survey, Preferences { ..preferences, join: none })
  plan = if preferences.join is some(gap) { join_zones(survey, found, gap) } else { found }
  checked(survey, preferences, plan)
}

// The final check. It fails with NoPlan if a pier is over its limit.
fn checked(survey: Survey, preferences: Preferences, take plan: Plan) -> Plan {
  survey.check_plan(plan) catch _ { panic("a layout only makes plans that its survey accepts") }
  if not preferences.can_build(plan) { panic("the search only adds walls that can be built") }
  simulation = simulate(survey, plan)
  if not simulation.meets_limits() { fail NoPlan { closest: plan } }
  proof safe_days_are_calm(survey, plan, simulation)
  plan
}

// Joining never raises or lifts a limit of the plan that's proposed without it, or changes a wall.
pub proof fn joining_eases_nothing(survey: Survey, preferences: Preferences, gap: Meters) {
  claim if propose(survey, Preferences { ..preferences, join: none }) returns usual
      and propose(survey, Preferences { ..preferences, join: gap }) returns joined {
    joined.is_as_strict_as(usual)
  }
}

// If a plan is found with no wall allowed, one is found whatever wall is allowed.
pub proof fn more_wall_loses_no_plan(survey: Survey, preferences: Preferences) {
  claim if propose(survey, Preferences { ..preferences, max_wall: 0 }) returns _ {
    not (propose(survey, preferences) fails _)
  }
}

// Whenever a timetabled boat stands at one of its piers, on any possible day, the waves at each
// strip of that pier are within its limit.
spec fn is_calm_at_every_stop(survey: Survey, plan: Plan, traces: [Trace]) -> Bool {
  every boat, sailing in sailings_of(survey.services) {
    service = survey.services[sailing.service]
    every k, stop in service.stops {
      every strip in 0..survey.piers[stop.pier].strips(survey.canal).size {
        is_calm_at(survey, plan, Traffic(survey, traces, stop.pier, strip), boat, service, k)
      }
    }
  }
}

spec fn is_calm_at(
  survey: Survey,
  plan: Plan,
  traffic: Traffic,
  boat: Int,
  service: timetable.Service,
  stop: Int,
) -> Bool {
  require 0 <= stop < service.stops.size, 0 <= service.stops[stop].pier < survey.piers.size
  require 0 <= boat < traffic.sailings.size

  arrives = service.arrival(survey.canal.length(), plan.slow_zones, stop)
  leaves = arrives + service.dwell()
  limit = survey.piers[service.stops[stop].pier].limit_cm
  traffic.stays_within(boat, arrives / micros_per_second, leaves / micros_per_second, limit.units)
}
