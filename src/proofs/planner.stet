// Why a simulation that meets its limits is calm for every passenger, on every possible day.
part of planner

proof fn safe_days_are_calm(survey: Survey, plan: Plan, simulation: Simulation) {
  require simulation.traces.size == survey.services.size
  require simulation.days.size == survey.piers.size,
    judges_every_stop(survey, plan, simulation.days)
  require every i, day in simulation.days {
    day.limit == survey.piers[i].limit_cm
      and covers_strips(survey, simulation.traces, i, day)
      and is_safe(day)
  }

  claim is_calm_at_every_stop(survey, plan, simulation.traces)

  sailings = sailings_of(survey.services)
  prove every boat, sailing in sailings {
    every k, stop in survey.services[sailing.service].stops {
      every strip in 0..survey.piers[stop.pier].strips(survey.canal).size {
        is_calm_at(
          survey,
          plan,
          Traffic(survey, simulation.traces, stop.pier, strip),
          boat,
          survey.services[sailing.service],
          k,
        )
      }
    }
  } by {
    service = survey.services[sailing.service]
    arrives = service.arrival(survey.canal.length(), plan.slow_zones, k)
    holds_on_every_day(
      simulation.days[stop.pier],
      Traffic(survey, simulation.traces, stop.pier, strip),
      boat,
      arrives / micros_per_second,
      (arrives + service.dwell()) / micros_per_second,
      survey.piers[stop.pier].limit_cm.units,
    )
  }
}
