// The waves at one pier on every possible day, and whether they let people board.
import ./survey { Survey }
import ./timeline { Timeline }
import ./timetable { on_time }
import ./trace { Trace }
import ./traffic { Traffic, Window, opening_time, sailings_of }
import ./units { Height }
import ./waves { Density, energy_density, millimeters_for }

// In each second, the waves are the highest at any stretch of the pier, on any possible day.
pub type PierDay {
  pub readonly limit: Height,
  pub readonly boardings: List<Window>,
  pub readonly any_time: Timeline,

  // This only counts the days on which a boat is boarding in that second.
  pub readonly while_boarding: Timeline,
  highest_boarding: Density,
}

// `traces` has one trace for each of the survey's services.
pub fn PierDay.new(survey: Survey, traces: [Trace], pier: Int) -> PierDay {
  claim result.limit == survey.piers[pier].limit_cm

  // It never looks calmer than any of its stretches.
  claim covers_stretches(survey, traces, pier, result.any_time)

  // No stop of any departure is left out, at any hour.
  claim every i, service in survey.services {
    every departure in service.departures {
      every stop in traces[i].trip.boardings {
        if stop.pier == pier {
          has_window(result.boardings, departure + stop.first, departure + stop.last)
        }
      }
    }
  }

  // Nor is a pier judged at a time when no boat stands there.
  claim every window in result.boardings {
    any i, service in survey.services {
      any departure in service.departures {
        any stop in traces[i].trip.boardings {
          stop.pier == pier
            and window.first == departure + stop.first
            and window.last == departure + stop.last
        }
      }
    }
  }

  sailings = sailings_of(survey.services)
  var boardings = List<Window>()
  for i, sailing in sailings {
    for stop in traces[sailing.service].trip.boardings {
      if stop.pier != pier { continue }
      (first, last) = (sailing.departure + stop.first, sailing.departure + stop.last)
      boardings.push(Window { sailing: i, first, last, moves: sailing.moves })
    }
  }

  start = opening_time(sailings)
  var any_time = Timeline { start }, while_boarding = Timeline { start }
  for stretch in 0..survey.piers[pier].stretches().size {
    traffic = Traffic(survey, traces, pier, stretch)
    waves = traffic.any_time()
    any_time.raise_to(waves)
    for window in boardings {
      // A boat without margins boards in the same seconds on every day, which saves adding up
      // again.
      while_boarding.raise_to(
        if window.moves == on_time {
          waves.part(window.first, window.last)
        } else {
          traffic.while_boarding(window)
        }
      )
    }
  }

  limit = survey.piers[pier].limit_cm
  PierDay { limit, boardings, any_time, highest_boarding: while_boarding.highest(), while_boarding }
}

pub spec fn covers_stretches(survey: Survey, traces: [Trace], pier: Int, waves: Timeline) -> Bool {
  every stretch in 0..survey.piers[pier].stretches().size {
    every second: Int {
      Traffic(survey, traces, pier, stretch).any_time().at(second) <= waves.at(second)
    }
  }
}

pub spec fn has_window(windows: [Window], first: Int, last: Int) -> Bool {
  any window in windows { window.first == first and window.last == last }
}

// The highest wave during boarding in one second, in millimeters.
pub fn PierDay.height_at(self, second: Int) -> Int { millimeters_for(@while_boarding.at(second)) }

// No wave is over the limit in any second of any boarding.
pub spec fn is_safe(day: PierDay) -> Bool {
  every window in day.boardings {
    every second in window.earliest()..=window.latest() { day.height_at(second) <= day.limit.units }
  }
}

pub fn PierDay.meets_limit(self) -> Bool {
  claim result == is_safe(self)

  height = @boarding_height() else return true
  height <= @limit.units
}

// The highest wave during any boarding, in millimeters, or none if no boat stops here.
pub fn PierDay.boarding_height(self) -> Int? {
  claim every window in @boardings {
    every second in window.earliest()..=window.latest() {
      result is some(height) and @height_at(second) <= height
    }
  }

  claim if result is some(height) {
    any window in @boardings {
      any second in window.earliest()..=window.latest() { @height_at(second) == height }
    }
  }

  if @boardings.is_empty() { none } else { millimeters_for(@highest_boarding) }
}

// The highest wave at any time, in millimeters.
pub fn PierDay.highest(self) -> Int { millimeters_for(@any_time.highest()) }

// How far the pier is from meeting its limit. It's the energy above the limit, added up over every
// second in which each boat may be boarding, so it falls with a change that helps only some boats.
// It isn't rounded, since a few meters of wall may calm a pier by less than a millimeter.
pub fn PierDay.excess(self) -> F64 {
  limit = energy_density(@limit)
  var total = 0.0
  for window in @boardings {
    for second in window.earliest()..=window.latest() {
      total += max(@while_boarding.at(second) - limit, 0.0)
    }
  }

  total
}
