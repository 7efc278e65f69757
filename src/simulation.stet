// Runs the timetable under a plan.
import parallel
import ./packet { Water }
import ./pier_day { PierDay, covers_strips, has_window, is_safe }
import ./plan { Plan }
import ./survey { Survey }
import ./timetable { micros_per_second }
import ./trace { Trace }
import ./traffic { sailings_of }
import ./units { Span }

// It has a trace for each service, and a day for each pier.
pub data Simulation { traces: List<Trace>, days: List<PierDay> }

// The plan must be one that the survey accepts.
pub fn simulate(survey: Survey, plan: Plan) -> Simulation {
  // Every pier is judged, and by its own limit.
  claim result.days.size == survey.piers.size
  claim every i, day in result.days { day.limit == survey.piers[i].limit_cm }

  // No pier looks calmer than any of its strips is, on any possible day.
  claim every i, day in result.days { covers_strips(survey, result.traces, i, day) }

  // Each service runs its own trip under this plan, and leaves on time.
  claim result.traces.size == survey.services.size
  claim every i, service in survey.services {
    service.trip(survey.canal.length(), plan.slow_zones) returns trip
      and trip == result.traces[i].trip
  }

  // Every meter of every trip releases two packets, and each has one ending for the census to
  // count.
  claim if survey.accepts(plan) {
    every trace in result.traces { trace.endings.size == 2 * survey.canal.length() }
  }

  // Each stop of each departure is judged, for as long as the boat stands there.
  claim if survey.accepts(plan) { judges_every_stop(survey, plan, result.days) }

  traces = trace_services(survey, plan, survey.canal.span, _ => 0)
  days = parallel.filled_by(survey.piers.size, pier => PierDay(survey, traces, pier))
  Simulation { traces, days }
}

pub spec fn judges_every_stop(survey: Survey, plan: Plan, days: [PierDay]) -> Bool {
  every i, sailing in sailings_of(survey.services) {
    service = survey.services[sailing.service]
    every k, stop in service.stops {
      arrives = service.arrival(survey.canal.length(), plan.slow_zones, k)
      has_window(
        days[stop.pier].boardings,
        i,
        sailing,
        arrives / micros_per_second,
        (arrives + service.dwell()) / micros_per_second,
      )
    }
  }
}

// One pier's day, with only the packets that are shed in one part of the canal. It's much quicker
// than a whole simulation, and may only leave waves out.
pub fn simulate_pier(survey: Survey, plan: Plan, pier: Int, part: Span) -> PierDay {
  PierDay(survey, trace_services(survey, plan, part, _ => 0), pier)
}

// Like `simulate_pier`, but boats are held at their start, so that they pass the pier as far apart
// as they do under `other`. It shows what a plan does to the wakes, and not to which boats meet.
pub fn simulate_pier_in_step(
  survey: Survey,
  plan: Plan,
  other: Plan,
  pier: Int,
  part: Span,
) -> PierDay {
  place = survey.piers[pier].middle()
  lags = survey.services.map(service => {
    service.lateness(plan.slow_zones, place) - service.lateness(other.slow_zones, place)
  })

  longest = lags.max() else panic("a survey has a service")
  PierDay(survey, trace_services(survey, plan, part, i => longest - lags[i]), pier)
}

// Traces the packets that each service sheds in one part of the canal. `held` gives the
// microseconds by which a service's boats leave late.
fn trace_services(
  survey: Survey,
  plan: Plan,
  part: Span,
  held: pure fn(Int) -> Int,
) -> List<Trace> {
  water = Water { canal: survey.canal, banks: survey.banks(plan), lifetime: survey.lifetime }
  parallel.filled_by(survey.services.size, i => {
    service = survey.services[i]
    trip = service.trip(survey.canal.length(), plan.slow_zones, held(i)) catch _ {
      panic("a plan's speeds are checked before it's simulated")
    }

    Trace(survey, water, trip, service.direction, part)
  })
}

pub fn Simulation.meets_limits(self) -> Bool {
  claim result == every day in @days { is_safe(day) }

  @days.all(day => day.meets_limit())
}

// Whether every pier meets its limit under a plan.
pub fn is_calm(survey: Survey, plan: Plan) -> Bool { simulate(survey, plan).meets_limits() }

// The part of the canal whose packets reached a pier, or none if no wave did.
pub fn Simulation.sources(self, pier: Int) -> Span? {
  var all: Span? = none
  for trace in @traces {
    if trace.sources[pier] is some(span) { all = span.joined(all else span) }
  }

  all
}
