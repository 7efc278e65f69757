// The most that the timetable's boats can do together at one stretch of a pier, when each may run
// early or late.
//
// Energies add, and each boat moves by itself. So the worst day for one second is the one on which
// every boat has the move that adds most just then, and no days need to be tried. The boats are
// always added in the survey's order, which makes even the rounding that of the day itself.
import ./piers { Exposure }
import ./survey { Survey }
import ./timeline { Timeline }
import ./timetable { Moves, Service, on_time }
import ./trace { Trace }
import ./waves { Density }

// One departure of one service.
pub data Sailing { service: Int, departure: Int, moves: Moves }

// One sailing's boarding, with its first and last second when it's on time, counted from midnight.
pub data Window { sailing: Int, first: Int, last: Int, moves: Moves = on_time }

// The first and last second in which the boat may be boarding.
pub fn Window.earliest(self) -> Int { @first + @moves.earliest }
pub fn Window.latest(self) -> Int { @last + @moves.latest }

// The timelines are for each service, and count from a timetabled departure.
pub type Traffic {
  pub readonly sailings: List<Sailing>,

  // The waves of a boat that's on time.
  pub readonly wakes: List<Timeline>,

  // The most that a boat can add in each second, with any of its moves.
  widest: List<Timeline>,
}

// In the survey's order.
pub fn sailings_of(services: [Service]) -> List<Sailing> {
  var sailings = List<Sailing>()
  for i, service in services {
    for departure in service.departures {
      sailings.push(Sailing { service: i, departure, moves: service.moves })
    }
  }

  sailings
}

// The first second in which any boat may be in the canal.
pub fn opening_time(sailings: [Sailing]) -> Int {
  sailings.map(sailing => sailing.departure + sailing.moves.earliest).min()
    else panic("a survey has a departure")
}

// `traces` has one trace for each of the survey's services.
pub fn Traffic.new(survey: Survey, traces: [Trace], pier: Int, stretch: Int) -> Traffic {
  wakes = traces.map(trace => spread(trace.exposures[pier][stretch], survey.wake_seconds))
  widest = List.filled_by(wakes.size, i => wakes[i].widened(survey.services[i].moves))
  Traffic { sailings: sailings_of(survey.services), wakes, widest }
}

// In each second, the highest waves of any possible day.
pub fn Traffic.any_time(self) -> Timeline {
  var total = Timeline { start: opening_time(@sailings) }
  for sailing in @sailings {
    wake = @widest[sailing.service]
    total.cover(sailing.departure + wake.start, sailing.departure + wake.end())
    total.add(wake, sailing.departure)
  }

  total
}

// In each second, the highest waves of the possible days on which one boat is boarding just then.
// Its own wake moves with it, so only the part of that which comes during its stop counts.
pub fn Traffic.while_boarding(self, window: Window) -> Timeline {
  boat = @sailings[window.sailing]
  own = @wakes[boat.service].part(window.first - boat.departure, window.last - boat.departure)
    .widened(window.moves)

  var total = Timeline { start: window.earliest() }
  total.cover(total.start, window.latest() + 1)
  for i, sailing in @sailings {
    total.add(if i == window.sailing { own } else { @widest[sailing.service] }, sailing.departure)
  }

  total
}

// A packet marks the front of a train of waves, so its energy is spread over the seconds that
// follow.
fn spread(exposure: Exposure, wake_seconds: Int) -> Timeline {
  start = exposure.keys().min() else return Timeline {}
  var densities = List<Density>()
  for second, density in exposure {
    densities.grow_to(second - start + wake_seconds, 0.0)
    for later in 0..wake_seconds {
      densities[second - start + later] += density / F64(wake_seconds)
    }
  }

  Timeline { start, densities }
}
