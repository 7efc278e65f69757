// What each measure of a plan does: the time that it costs, and the pier that it calms most.
import ./plan { BankSection, Plan, SlowZone }
import ./simulation { Simulation, simulate }
import ./survey { Survey }

pub type Measure = slow_zone(SlowZone) | absorbing_wall(BankSection)

// A pier's highest wave during boarding, in millimeters, under the whole plan and under the plan
// with one measure left out.
pub data Relief { pier: Int, planned: Int, without: Int }

// `delays` has the microseconds that the measure adds to a trip, for each service.
pub data Effect { measure: Measure, delays: List<Int>, relief: Relief? }

fn Relief.size(self) -> Int { @without - @planned }

// `planned` is the plan's simulation. The measures that calm a pier most come first.
pub fn effects(survey: Survey, plan: Plan, planned: Simulation) -> List<Effect> {
  // Each measure is listed once, with its own delay to each service.
  claim result.size == plan.slow_zones.size + plan.absorbing_walls.size
  claim every zone in plan.slow_zones {
    any effect in result { effect.measure == :slow_zone(zone) }
  }

  claim every wall in plan.absorbing_walls {
    any effect in result { effect.measure == :absorbing_wall(wall) }
  }

  claim every effect in result {
    effect.delays.size == survey.services.size and every i, service in survey.services {
      effect.delays[i] == if effect.measure is :slow_zone(zone) { service.delay(zone) } else { 0 }
    }
  }

  measures = plan.slow_zones.map(zone => Measure.slow_zone(zone))
    + plan.absorbing_walls.map(wall => Measure.absorbing_wall(wall))
  all = measures.map(measure => {
    var rest = plan
    delays = match measure {
      :slow_zone(zone) => {
        rest.slow_zones.retain(other => other != zone)
        survey.services.map(service => service.delay(zone))
      }
      :absorbing_wall(wall) => {
        rest.absorbing_walls.retain(other => other != wall)
        List.filled(survey.services.size, 0)
      }
    }

    Effect { measure, delays, relief: greatest_relief(planned, simulate(survey, rest)) }
  })

  all.sorted_by(effect => -(effect.relief.map(relief => relief.size()) else 0))
}

fn greatest_relief(planned: Simulation, without: Simulation) -> Relief? {
  var reliefs = List<Relief>()
  for pier, day in planned.days {
    low = day.boarding_height() else continue
    high = without.days[pier].boarding_height() else panic("a plan doesn't change where boats stop")
    if high > low { reliefs.push(Relief { pier, planned: low, without: high }) }
  }

  reliefs.max_by(relief => relief.size())
}
