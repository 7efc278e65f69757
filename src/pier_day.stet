// The waves at one pier on every possible day, and whether they let people board.
part proofs/pier_day

import ./survey { Survey }
import ./timeline { Timeline }
import ./timetable { on_time }
import ./trace { Trace }
import ./traffic { Sailing, Traffic, Window, is_possible, opening_time, sailings_of }
import ./units { Height }
import ./waves { Density, calm_is_flat, energy_density, is_at_most, less_is_lower, millimeters_for }

// In each second, the waves are the highest at any strip of the pier, on any possible day.
pub type PierDay {
  pub readonly limit: Height,
  pub readonly boardings: List<Window>,
  pub readonly any_time: Timeline,

  // This only counts the days on which a boat is boarding in that second.
  pub readonly while_boarding: Timeline,
  highest_boarding: Density,
}
  claim every second: Int { @while_boarding.density(second) <= @highest_boarding }
  claim @highest_boarding == 0.0 or any second: Int {
    is_boarding(@boardings, second) and @while_boarding.density(second) == @highest_boarding
  }

// `traces` has one trace for each of the survey's services.
pub fn PierDay.new(survey: Survey, traces: [Trace], pier: Int) -> PierDay {
  require traces.size == survey.services.size
  claim result.limit == survey.piers[pier].limit_cm

  // It never looks calmer than any of its strips is, on any possible day.
  claim covers_strips(survey, traces, pier, result)

  // No stop of any departure is left out, at any hour.
  claim every i, sailing in sailings_of(survey.services) {
    every stop in traces[sailing.service].trip.boardings {
      if stop.pier == pier {
        has_window(result.boardings, i, sailing, stop.first, stop.last)
      }
    }
  }

  // Nor is a pier judged at a time when no boat can stand there.
  claim every window in result.boardings {
    sailings_of(survey.services).get(window.sailing) is some(sailing)
      and any stop in traces[sailing.service].trip.boardings {
        stop.pier == pier and is_stop_of(window, sailing, stop.first, stop.last)
      }
  }

  sailings = sailings_of(survey.services)
  boardings = windows_at(sailings, traces, pier)
  start = opening_time(sailings)
  var any_time = Timeline { start }, while_boarding = Timeline { start }
  for strip in 0..survey.berths.strip_count(pier) {
    // The waves so far cover each strip that's done.
    invariant every done in 0..strip {
      Traffic(survey, traces, pier, done) returns _
        and covers(Traffic(survey, traces, pier, done), boardings, any_time, while_boarding)
    }

    traffic = Traffic(survey, traces, pier, strip)
    waves = traffic.any_time()
    raise_boardings(edit while_boarding, boardings, traffic, waves)

    // Most piers have one strip, whose waves needn't be copied.
    if strip == 0 { any_time = waves } else { any_time.raise_to(waves) }
  }

  limit = survey.piers[pier].limit_cm
  PierDay { limit, boardings, any_time, highest_boarding: while_boarding.highest(), while_boarding }
}

fn windows_at(sailings: [Sailing], traces: [Trace], pier: Int) -> List<Window> {
  var windows = List<Window>()
  for i, sailing in sailings {
    for stop in traces[sailing.service].trip.boardings {
      if stop.pier != pier { continue }
      (first, last) = (sailing.departure + stop.first, sailing.departure + stop.last)
      windows.push(Window { sailing: i, first, last, moves: sailing.moves })
    }
  }

  windows
}

// Raises the waves to the highest that each boat may board in at one strip. `any_time` has that
// strip's highest waves on any day.
fn raise_boardings(edit waves: Timeline, windows: [Window], traffic: Traffic, any_time: Timeline) {
  claim is_nowhere_above(old waves, waves)
  claim if is_calm_between(windows, old waves) { is_calm_between(windows, waves) }
  claim if traffic.is_never_above(any_time) {
    every window in windows { traffic.is_never_above_in(window, waves) }
  }

  for window in windows {
    // A boat without margins boards in the same seconds on every day, which saves adding up again.
    found = if window.moves == on_time {
      any_time.part(window.first, window.last)
    } else {
      traffic.while_boarding(window)
    }

    waves.raise_to(found)
    prove if traffic.is_never_above(any_time) { traffic.is_never_above_in(window, found) }
  }
}

pub spec fn covers_strips(survey: Survey, traces: [Trace], pier: Int, day: PierDay) -> Bool {
  every strip in 0..survey.piers[pier].strips(survey.canal).size {
    Traffic(survey, traces, pier, strip) returns _
      and covers(
        Traffic(survey, traces, pier, strip),
        day.boardings,
        day.any_time,
        day.while_boarding,
      )
  }
}

pub spec fn covers(
  traffic: Traffic,
  windows: [Window],
  any_time: Timeline,
  while_boarding: Timeline,
) -> Bool {
  traffic.is_never_above(any_time)
    and every window in windows { traffic.is_never_above_in(window, while_boarding) }
}

// `first` and `last` count from the sailing's departure.
pub spec fn is_stop_of(window: Window, sailing: Sailing, first: Int, last: Int) -> Bool {
  window.first == sailing.departure + first
    and window.last == sailing.departure + last
    and window.moves == sailing.moves
}

pub spec fn has_window(windows: [Window], i: Int, sailing: Sailing, first: Int, last: Int) -> Bool {
  any window in windows {
    window.sailing == i and is_stop_of(window, sailing, first, last)
  }
}

// Whether a boat may be boarding in this second.
pub spec fn is_boarding(windows: [Window], second: Int) -> Bool {
  any window in windows { window.may_have(second) }
}

// No wave is higher than this in any second of any boarding.
pub spec fn PierDay.boards_within(self, millimeters: Int) -> Bool {
  every second: Int {
    if is_boarding(@boardings, second) { is_at_most(@while_boarding.density(second), millimeters) }
  }
}

pub spec fn is_safe(day: PierDay) -> Bool { day.boards_within(day.limit.units) }

pub fn PierDay.meets_limit(self) -> Bool {
  claim result == is_safe(self)

  height = @boarding_height() else return true
  height <= @limit.units
}

// The highest wave during any boarding, in millimeters, or none if no boat stops here.
pub fn PierDay.boarding_height(self) -> Int? {
  claim (result is none) == @boardings.is_empty()
  claim if result is some(height) { @boards_within(height) }
  claim if result is some(height) {
    height == 0 or any second: Int {
      is_boarding(@boardings, second)
        and not is_at_most(@while_boarding.density(second), height - 1)
    }
  }

  if @boardings.is_empty() { return none }
  height = millimeters_for(@highest_boarding)
  proof if @highest_boarding == 0.0 {
    calm_is_flat()
    less_is_lower(@highest_boarding, 0.0, 0)
  }

  prove every second: Int { is_at_most(@while_boarding.density(second), height) } by {
    less_is_lower(@while_boarding.density(second), @highest_boarding, height)
  }

  height
}

// No possible day has a higher wave than `boards_within` allows while a boat stands at the pier,
// which it does from `first` to `last` seconds after it leaves.
pub proof fn holds_on_every_day(
  pier_day: PierDay,
  traffic: Traffic,
  boat: Int,
  first: Int,
  last: Int,
  millimeters: Int,
) {
  require covers(traffic, pier_day.boardings, pier_day.any_time, pier_day.while_boarding)
  require 0 <= boat < traffic.sailings.size
  require has_window(pier_day.boardings, boat, traffic.sailings[boat], first, last)
  require pier_day.boards_within(millimeters)
  claim traffic.stays_within(boat, first, last, millimeters)

  prove every window in pier_day.boardings {
    every day: List<Int> {
      every second: Int {
        if is_possible(traffic.sailings, day) and window.has(day, second) {
          is_at_most(traffic.density_on(day, second), millimeters)
        }
      }
    }
  } by {
    less_is_lower(
      traffic.density_on(day, second),
      pier_day.while_boarding.density(second),
      millimeters,
    )
  }
}

// The highest wave at any time, in millimeters.
pub fn PierDay.highest(self) -> Int {
  claim every second: Int { is_at_most(@any_time.density(second), result) }

  density = @any_time.highest()
  height = millimeters_for(density)
  prove every second: Int { is_at_most(@any_time.density(second), height) } by {
    less_is_lower(@any_time.density(second), density, height)
  }

  height
}

// How far the pier is from meeting its limit. It's the energy above the limit, added up over every
// second in which each boat may be boarding, so it falls with a change that helps only some boats.
// It isn't rounded, since a few meters of wall may calm a pier by less than a millimeter.
pub fn PierDay.excess(self) -> F64 {
  limit = energy_density(@limit)
  var total = 0.0
  for window in @boardings {
    for second in window.earliest()..=window.latest() {
      total += max(@while_boarding.at(second) - limit, 0.0)
    }
  }

  total
}
