// The most that the timetable's boats can do together at one strip of a pier, when each may run
// early or late.
//
// Energies add, and each boat moves by itself. So the worst day for one second is the one on which
// every boat has the move that adds most just then, and no days need to be tried. The boats are
// always added in the survey's order, which makes even the rounding that of the day itself.
part proofs/traffic

import ./berths { Exposure }
import ./survey { Survey }
import ./timeline { Timeline, is_allowed_for }
import ./timetable { Moves, Service, on_time }
import ./trace { Trace }
import ./waves { Density, is_at_most }

// One departure of one service.
pub data Sailing { service: Int, departure: Int, moves: Moves }

// One sailing's boarding, with its first and last second when it's on time, counted from midnight.
pub data Window { sailing: Int, first: Int, last: Int, moves: Moves = on_time }

// The first and last second in which the boat may be boarding.
pub fn Window.earliest(self) -> Int { @first + @moves.earliest }
pub fn Window.latest(self) -> Int { @last + @moves.latest }

// The boarding on just the days when the boat has this move.
pub fn Window.moved(self, move: Int) -> Window { Window { ..self, moves: Moves.only(move) } }

// The timelines are for each service, and count from a timetabled departure.
pub type Traffic {
  pub readonly sailings: List<Sailing>,

  // The waves of a boat that's on time.
  pub readonly wakes: List<Timeline>,

  // The most that a boat can add in each second, with any of its moves.
  widest: List<Timeline>,
}
  claim @widest.size == @wakes.size and every sailing in @sailings {
    0 <= sailing.service < @wakes.size
      and @widest[sailing.service].allows_for(
        @wakes[sailing.service],
        sailing.moves.earliest,
        sailing.moves.latest,
      )
  }

// A day has a move for each sailing, and is possible if each is within that sailing's margins.
pub spec fn is_possible(sailings: [Sailing], day: [Int]) -> Bool {
  day.size == sailings.size
    and every i, sailing in sailings { sailing.moves.earliest <= day[i] <= sailing.moves.latest }
}

// The waves in one second of one day: the sum of the boats' wakes, each moved as its boat is.
pub spec fn Traffic.density_on(self, day: [Int], second: Int) -> F64 {
  claim result >= 0.0

  @sum_on(day, @sailings.size, second)
}

spec fn Traffic.sum_on(self, day: [Int], boats: Int, second: Int) -> F64 {
  claim result >= 0.0

  if boats <= 0 { return 0.0 }
  @sum_on(day, boats - 1, second) + @share_on(day, boats - 1, second)
}

spec fn Traffic.share_on(self, day: [Int], boat: Int, second: Int) -> Density {
  sailing = @sailings.get(boat) else return 0.0
  move = day.get(boat) else return 0.0
  @wakes[sailing.service].density(second - sailing.departure - move)
}

// Whether the boat stands at its pier in this second of some day.
pub spec fn Window.may_have(self, second: Int) -> Bool {
  @first + @moves.earliest <= second <= @last + @moves.latest
}

// Whether the boat stands at its pier in this second of this day.
pub spec fn Window.has(self, day: [Int], second: Int) -> Bool {
  day.get(@sailing) is some(move)
    and @moves.earliest <= move <= @moves.latest
    and @first + move <= second <= @last + move
}

// On every possible day, the waves are no higher than this from `first` to `last` seconds after one
// boat really leaves.
pub spec fn Traffic.stays_within(self, boat: Int, first: Int, last: Int, millimeters: Int) -> Bool {
  every day: List<Int> {
    every second: Int {
      if is_possible(@sailings, day)
          and first <= second - (@sailings[boat].departure + day[boat]) <= last {
        is_at_most(@density_on(day, second), millimeters)
      }
    }
  }
}

// No possible day has higher waves than these, in any second.
pub spec fn Traffic.is_never_above(self, waves: Timeline) -> Bool {
  @allows_for(@sailings.size, waves)
}

// Nor does any have higher waves while this boat is boarding.
pub spec fn Traffic.is_never_above_in(self, window: Window, waves: Timeline) -> Bool {
  @allows_for_in(@sailings.size, window, waves)
}

// In the survey's order.
pub fn sailings_of(services: [Service]) -> List<Sailing> {
  // Every departure is there once, with its service's margins.
  claim result == range_list(0, services.size).flat_map(i => {
    services[i].departures.map(departure => Sailing {
      service: i,
      departure,
      moves: services[i].moves,
    })
  })

  claim every i, service in services {
    every departure in service.departures {
      result.has(Sailing { service: i, departure, moves: service.moves })
    }
  }

  claim every sailing in result {
    services.get(sailing.service) is some(service)
      and service.departures.has(sailing.departure)
      and service.moves == sailing.moves
  }

  var sailings = List<Sailing>()
  for i, service in services {
    for departure in service.departures {
      sailings.push(Sailing { service: i, departure, moves: service.moves })
    }
  }

  sailings
}

// The first second in which any boat may be in the canal.
pub fn opening_time(sailings: [Sailing]) -> Int {
  sailings.map(sailing => sailing.departure + sailing.moves.earliest).min()
    else panic("a survey has a departure")
}

// `traces` has one trace for each of the survey's services.
pub fn Traffic.new(survey: Survey, traces: [Trace], pier: Int, strip: Int) -> Traffic {
  require traces.size == survey.services.size
  claim result.sailings == sailings_of(survey.services)
  claim result.wakes.size == traces.size and every i, trace in traces {
    identical(result.wakes[i], spread(trace.exposures[pier][strip], survey.wake_seconds))
  }

  wakes = traces.map(trace => spread(trace.exposures[pier][strip], survey.wake_seconds))
  widest = List.filled_by(wakes.size, i => wakes[i].widened(survey.services[i].moves))
  Traffic { sailings: sailings_of(survey.services), wakes, widest }
}

// In each second, the highest waves of any possible day.
pub fn Traffic.any_time(self) -> Timeline {
  claim @is_never_above(result)

  var total = Timeline { start: opening_time(@sailings) }
  for i, sailing in @sailings {
    // However the boats so far are moved, their waves are no higher than the total.
    invariant @allows_for(i, total)

    spec before = total
    wake = @widest[sailing.service]
    total.cover(sailing.departure + wake.start, sailing.departure + wake.end())
    total.add(wake, sailing.departure)
    proof one_more(self, i, before, total)
  }

  total
}

// In each second, the highest waves of the possible days on which one boat is boarding just then.
// Its own wake moves with it, so only the part of that which comes during its stop counts.
pub fn Traffic.while_boarding(self, window: Window) -> Timeline {
  claim @is_never_above_in(window, result)
  claim result.start == window.earliest()
  claim result.densities.size == max(window.latest() + 1 - window.earliest(), 0)

  boat = @sailings[window.sailing]
  stop = @wakes[boat.service].part(window.first - boat.departure, window.last - boat.departure)
  own = stop.widened(window.moves)

  var total = Timeline { start: window.earliest() }
  total.cover(total.start, window.latest() + 1)
  for i, sailing in @sailings {
    wake = if i == window.sailing { own } else { @widest[sailing.service] }
    spec before = total
    total.add(wake, sailing.departure)
    proof one_more_in(self, window, stop, wake, i, before, total)
  }

  total
}

// A packet marks the front of a train of waves, so its energy is spread over the seconds that
// follow.
fn spread(exposure: Exposure, wake_seconds: Int) -> Timeline {
  start = exposure.keys().min() else return Timeline {}
  var densities = List<Density>()
  for second, density in exposure {
    densities.grow_to(second - start + wake_seconds, 0.0)
    for later in 0..wake_seconds {
      densities[second - start + later] += density / F64(wake_seconds)
    }
  }

  Timeline { start, densities }
}
