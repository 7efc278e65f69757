// The waves at one pier through the whole timetable, and whether they let people board.
import ./piers { Exposure }
import ./survey { Survey }
import ./timeline { Timeline }
import ./trace { Trace }
import ./units { Height }
import ./waves { Density, energy_density, millimeters_for }

// The first and last second of one boarding, counted from midnight.
pub data Window { first: Int, last: Int }

// In each second, the waves are those of the stretch of the pier that's roughest just then.
pub data PierDay { limit: Height, waves: Timeline, boardings: List<Window> }

pub data Peak { millimeters: Int, second: Int }

// `traces` has one trace for each of the survey's services.
pub fn PierDay.new(survey: Survey, traces: [Trace], pier: Int) -> PierDay {
  claim result.limit == survey.piers[pier].limit_cm

  // It never looks calmer than any of its stretches.
  claim covers_stretches(survey, traces, pier, result.waves)

  // No stop of any departure is left out, at any hour.
  claim every i, service in survey.services {
    every departure in service.departures {
      every stop in traces[i].trip.boardings {
        if stop.pier == pier {
          has_window(result.boardings, departure + stop.first, departure + stop.last)
        }
      }
    }
  }

  // Nor is a pier judged at a time when no boat stands there.
  claim every window in result.boardings {
    any i, service in survey.services {
      any departure in service.departures {
        any stop in traces[i].trip.boardings {
          stop.pier == pier
            and window.first == departure + stop.first
            and window.last == departure + stop.last
        }
      }
    }
  }

  var boardings = List<Window>()
  for i, service in survey.services {
    stops = traces[i].trip.boardings.filter(boarding => boarding.pier == pier)
    for departure in service.departures {
      for stop in stops {
        boardings.push(Window { first: departure + stop.first, last: departure + stop.last })
      }
    }
  }

  waves = roughest_waves(survey, traces, pier)
  PierDay { limit: survey.piers[pier].limit_cm, waves, boardings }
}

pub spec fn covers_stretches(survey: Survey, traces: [Trace], pier: Int, waves: Timeline) -> Bool {
  every stretch in 0..survey.piers[pier].stretches().size {
    every second: Int {
      stretch_waves(survey, traces, pier, stretch).at(second) <= waves.at(second)
    }
  }
}

// In each second, the highest of the waves at a pier's stretches.
fn roughest_waves(survey: Survey, traces: [Trace], pier: Int) -> Timeline {
  claim covers_stretches(survey, traces, pier, result)

  var roughest = stretch_waves(survey, traces, pier, 0)
  for stretch in 1..survey.piers[pier].stretches().size {
    roughest.raise_to(stretch_waves(survey, traces, pier, stretch))
  }

  roughest
}

// The waves that all of the timetable's boats make together at one stretch of a pier.
pub fn stretch_waves(survey: Survey, traces: [Trace], pier: Int, stretch: Int) -> Timeline {
  var total = Timeline {}
  for i, service in survey.services {
    wake = spread(traces[i].exposures[pier][stretch], survey.wake_seconds)
    for departure in service.departures {
      total.cover(departure + wake.start, departure + wake.end())
      total.add(wake, departure)
    }
  }

  total
}

pub spec fn has_window(windows: [Window], first: Int, last: Int) -> Bool {
  any window in windows { window.first == first and window.last == last }
}

// A packet marks the front of a train of waves, so its energy is spread over the seconds that
// follow.
fn spread(exposure: Exposure, wake_seconds: Int) -> Timeline {
  start = exposure.keys().min() else return Timeline {}
  var densities = List<Density>()
  for second, density in exposure {
    densities.grow_to(second - start + wake_seconds, 0.0)
    for later in 0..wake_seconds {
      densities[second - start + later] += density / F64(wake_seconds)
    }
  }

  Timeline { start, densities }
}

// In millimeters, rounded up.
pub fn PierDay.height_at(self, second: Int) -> Int { millimeters_for(@waves.at(second)) }

// No wave is over the limit in any second of any boarding.
pub spec fn is_safe(day: PierDay) -> Bool {
  every window in day.boardings {
    every second in window.first..=window.last { day.height_at(second) <= day.limit.units }
  }
}

pub fn PierDay.meets_limit(self) -> Bool {
  claim result == is_safe(self)

  peak = @boarding_peak() else return true
  peak.millimeters <= @limit.units
}

// The highest wave during any boarding, or none if no boat stops here.
pub fn PierDay.boarding_peak(self) -> Peak? {
  claim every window in @boardings {
    every second in window.first..=window.last {
      result is some(peak) and @height_at(second) <= peak.millimeters
    }
  }

  claim if result is some(peak) {
    @height_at(peak.second) == peak.millimeters
      and any window in @boardings { window.first <= peak.second <= window.last }
  }

  var highest: Peak? = none
  for window in @boardings {
    for second in window.first..=window.last {
      millimeters = @height_at(second)
      if highest is some(peak) and peak.millimeters >= millimeters { continue }
      highest = Peak { millimeters, second }
    }
  }

  highest
}

// The highest wave at any time, in millimeters.
pub fn PierDay.highest(self) -> Int { millimeters_for(@waves.highest()) }

// How far the pier is from meeting its limit. It's the energy above the limit, added up over every
// second of boarding, so it falls with a change that helps only some boats. It isn't rounded, since
// a few meters of wall may calm a pier by less than a millimeter.
pub fn PierDay.excess(self) -> F64 {
  limit = energy_density(@limit)
  var total = 0.0
  for window in @boardings {
    for second in window.first..=window.last { total += max(@waves.at(second) - limit, 0.0) }
  }

  total
}
