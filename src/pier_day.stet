// The waves at one pier through the whole timetable, and whether they let people board.
import ./piers { Exposure }
import ./survey { Survey }
import ./trace { Trace }
import ./units { Height }
import ./waves { energy_density, millimeters_for }

// The first and last second of one boarding, counted from midnight.
pub data Window { first: Int, last: Int }

// `heights` has the wave height in millimeters for each second from midnight, until the last wave
// has gone and the last boarding is over. Each is rounded up from that second's density, which is
// in joules a square meter. Both are those of the stretch of the pier that's roughest just then.
pub data PierDay {
  limit: Height,
  densities: List<F64>,
  heights: List<Int>,
  boardings: List<Window>,
}

pub data Peak { millimeters: Int, second: Int }

// The densities and heights in each second from midnight, until the last wave has gone.
pub data Waves { densities: List<F64>, heights: List<Int> }

// `traces` has one trace for each of the survey's services.
pub fn PierDay.new(survey: Survey, traces: [Trace], pier: Int) -> PierDay {
  claim result.limit == survey.piers[pier].limit_cm

  // It never looks calmer than any of its stretches.
  claim covers_stretches(survey, traces, pier, result.heights)

  // No stop of any departure is left out, at any hour.
  claim every i, service in survey.services {
    every departure in service.departures {
      every stop in traces[i].trip.boardings {
        if stop.pier == pier {
          has_window(result.boardings, departure + stop.first, departure + stop.last)
        }
      }
    }
  }

  // Nor is a pier judged at a time when no boat stands there.
  claim every window in result.boardings {
    any i, service in survey.services {
      any departure in service.departures {
        any stop in traces[i].trip.boardings {
          stop.pier == pier
            and window.first == departure + stop.first
            and window.last == departure + stop.last
        }
      }
    }
  }

  var waves = roughest_waves(survey, traces, pier), boardings = List<Window>()
  for i, service in survey.services {
    stops = traces[i].trip.boardings.filter(boarding => boarding.pier == pier)
    for departure in service.departures {
      for stop in stops {
        boardings.push(Window { first: departure + stop.first, last: departure + stop.last })
        waves.grow_to(departure + stop.last + 1)
      }
    }
  }

  Waves { densities, heights } = take waves
  PierDay { limit: survey.piers[pier].limit_cm, densities, heights, boardings }
}

pub spec fn covers_stretches(survey: Survey, traces: [Trace], pier: Int, heights: [Int]) -> Bool {
  every stretch in 0..survey.piers[pier].stretches().size {
    is_never_above(stretch_waves(survey, traces, pier, stretch).heights, heights)
  }
}

pub spec fn is_never_above(heights: [Int], bounds: [Int]) -> Bool {
  heights.size <= bounds.size and every second, height in heights { height <= bounds[second] }
}

// In each second, the highest of the waves at a pier's stretches.
fn roughest_waves(survey: Survey, traces: [Trace], pier: Int) -> Waves {
  claim covers_stretches(survey, traces, pier, result.heights)

  var roughest = stretch_waves(survey, traces, pier, 0)
  for stretch in 1..survey.piers[pier].stretches().size {
    roughest.raise_to(stretch_waves(survey, traces, pier, stretch))
  }

  roughest
}

// The waves that all of the timetable's boats make together at one stretch of a pier.
pub fn stretch_waves(survey: Survey, traces: [Trace], pier: Int, stretch: Int) -> Waves {
  var densities = List<F64>()
  for i, service in survey.services {
    (start, passing) = spread(traces[i].exposures[pier][stretch], survey.wake_seconds)
    for departure in service.departures {
      densities.grow_to(departure + start + passing.size, 0.0)
      for second, density in passing { densities[departure + start + second] += density }
    }
  }

  heights = densities.map(density => if density == 0.0 { 0 } else { millimeters_for(density) })
  Waves { densities, heights }
}

fn Waves.grow_to(edit self, seconds: Int) {
  @densities.grow_to(seconds, 0.0)
  @heights.grow_to(seconds, 0)
}

fn Waves.raise_to(edit self, other: Waves) {
  claim is_never_above(old @heights, @heights) and is_never_above(other.heights, @heights)

  @grow_to(other.heights.size)
  for second, density in other.densities { @densities[second] = max(@densities[second], density) }
  for second, height in other.heights { @heights[second] = max(@heights[second], height) }
}

pub spec fn has_window(windows: [Window], first: Int, last: Int) -> Bool {
  any window in windows { window.first == first and window.last == last }
}

// A packet marks the front of a train of waves, so its energy is spread over the seconds that
// follow. Returns the first second with waves, and the energy density from then on.
fn spread(exposure: Exposure, wake_seconds: Int) -> (Int, List<F64>) {
  start = exposure.keys().min() else return (0, [])
  var densities = List<F64>()
  for second, density in exposure {
    densities.grow_to(second - start + wake_seconds, 0.0)
    for later in 0..wake_seconds {
      densities[second - start + later] += density / F64(wake_seconds)
    }
  }

  (start, densities)
}

// No wave is over the limit in any second of any boarding.
pub spec fn is_safe(day: PierDay) -> Bool {
  every window in day.boardings {
    every second in window.first..=window.last {
      0 <= second < day.heights.size and day.heights[second] <= day.limit.units
    }
  }
}

pub fn PierDay.meets_limit(self) -> Bool {
  claim result == is_safe(self)

  peak = @boarding_peak() else return true
  peak.millimeters <= @limit.units
}

// The highest wave during any boarding, or none if no boat stops here.
pub fn PierDay.boarding_peak(self) -> Peak? {
  claim every window in @boardings {
    every second in window.first..=window.last {
      0 <= second < @heights.size and result is some(peak) and @heights[second] <= peak.millimeters
    }
  }

  claim if result is some(peak) {
    @heights.get(peak.second) == peak.millimeters
      and any window in @boardings { window.first <= peak.second <= window.last }
  }

  var highest: Peak? = none
  for window in @boardings {
    for second in window.first..=window.last {
      if highest is some(peak) and peak.millimeters >= @heights[second] { continue }
      highest = Peak { millimeters: @heights[second], second }
    }
  }

  highest
}

// The highest wave at any time, in millimeters.
pub fn PierDay.highest(self) -> Int { @heights.max() else 0 }

// How far the pier is from meeting its limit. It's the energy above the limit, added up over every
// second of boarding, so it falls with a change that helps only some boats. It isn't rounded, since
// a few meters of wall may calm a pier by less than a millimeter.
pub fn PierDay.excess(self) -> F64 {
  limit = energy_density(@limit)
  var total = 0.0
  for window in @boardings {
    for density in @densities[window.first..window.last + 1] { total += max(density - limit, 0.0) }
  }

  total
}
