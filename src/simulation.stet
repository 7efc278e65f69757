// Runs the timetable under a plan.
import parallel
import ./packet { Water }
import ./pier_day { PierDay, is_safe }
import ./plan { Plan }
import ./survey { Survey }
import ./trace { Trace }
import ./units { Span }

// It has a trace for each service, and a day for each pier.
pub data Simulation { traces: List<Trace>, days: List<PierDay> }

// The plan must be one that the survey accepts.
pub fn simulate(survey: Survey, plan: Plan) -> Simulation {
  claim result.days.size == survey.piers.size

  traces = trace_services(survey, plan, survey.canal.span)
  days = parallel.filled_by(survey.piers.size, pier => PierDay(survey, traces, pier))
  Simulation { traces, days }
}

// Traces the packets that each service sheds in one part of the canal.
pub fn trace_services(survey: Survey, plan: Plan, part: Span) -> List<Trace> {
  water = Water { canal: survey.canal, banks: survey.banks(plan), lifetime: survey.lifetime }
  parallel.map(survey.services, service => {
    trip = service.trip(survey.canal.length(), plan.slow_zones) catch _ {
      panic("a plan's speeds are checked before it's simulated")
    }

    Trace(survey, water, trip, service.direction, part)
  })
}

pub fn Simulation.meets_limits(self) -> Bool {
  claim result == every day in @days { is_safe(day) }

  @days.all(day => day.meets_limit())
}
