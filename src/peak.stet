// When a pier has its highest wave during boarding, and which boats make it.
import ./pier_day { PierDay }
import ./survey { Survey }
import ./timeline { Timeline }
import ./timetable { Moves }
import ./trace { Trace }
import ./traffic { Sailing, Traffic, Window }
import ./waves { Density, millimeters_for }

// `move` is the seconds by which the boat of this window runs late.
pub data Peak { millimeters: Int, second: Int, window: Window, move: Int }

// A boat behind a peak. `millimeters` is the height of its wake alone, there and then.
pub data Cause { sailing: Sailing, move: Int, millimeters: Int }

// It's none if no boat stops at the pier. Among equal heights, it takes the first sailing, its
// smallest move, late before early, and then the earliest second.
pub fn boarding_peak(survey: Survey, traces: [Trace], pier: Int, day: PierDay) -> Peak? {
  claim result?.millimeters == day.boarding_height()

  // It's a second in which one of the pier's boats is boarding, once that boat is moved.
  claim if result is some(peak) {
    day.boardings.has(peak.window)
      and peak.window.first + peak.move <= peak.second <= peak.window.last + peak.move
  }

  // With that move, the boat's highest wave in that second is the one that's shown.
  claim if result is some(peak) {
    waves = roughest(traffic_at(survey, traces, pier), peak.window.moved(peak.move))
    millimeters_for(waves.density(peak.second)) == peak.millimeters
  }

  millimeters = try day.boarding_height()
  strips = traffic_at(survey, traces, pier)

  // The day's own waves rule out most boats quickly, but may be those that another boat boards in.
  window = day.boardings.first_where(window => {
    reaches(day.while_boarding.part(window.earliest(), window.latest()), millimeters)
      and reaches(roughest(strips, window), millimeters)
  }) else panic("some boat is boarding when the highest wave comes")

  move = smallest_move(window.moves, moves => {
    reaches(roughest(strips, Window { ..window, moves }), millimeters)
  })

  waves = roughest(strips, window.moved(move))
  offset = waves.densities.find_where(density => millimeters_for(density) == millimeters)
    else panic("this move has the highest wave")
  Peak { millimeters, second: waves.start + offset, window, move }
}

// The boat that's boarding, and then each other one whose wake can reach the roughest strip in
// the peak's second, moved to where it adds most.
pub fn Peak.causes(self, survey: Survey, traces: [Trace], pier: Int) -> List<Cause> {
  boarding = @window.moved(@move)
  strips = traffic_at(survey, traces, pier)
  traffic = strips.max_by(strip => strip.while_boarding(boarding).at(@second))
    else panic("a pier has a strip")

  var causes = List<Cause>()
  for i, sailing in traffic.sailings {
    allowed = if i == boarding.sailing { boarding.moves } else { sailing.moves }
    most = most_added(traffic, sailing, allowed, @second)
    millimeters = millimeters_for(most)
    if i == boarding.sailing {
      causes.insert(0, Cause { sailing, move: @move, millimeters })
    } else if most > 0.0 {
      move = smallest_move(allowed, moves => most_added(traffic, sailing, moves, @second) == most)
      causes.push(Cause { sailing, move, millimeters })
    }
  }

  causes
}

// The most that one boat's wake adds in one second, with any of these moves.
fn most_added(traffic: Traffic, sailing: Sailing, moves: Moves, second: Int) -> Density {
  elapsed = second - sailing.departure
  traffic.wakes[sailing.service].part(elapsed - moves.latest, elapsed - moves.earliest).highest()
}

// For each of a pier's strips.
fn traffic_at(survey: Survey, traces: [Trace], pier: Int) -> List<Traffic> {
  List.filled_by(survey.berths.strip_count(pier), strip => Traffic(survey, traces, pier, strip))
}

// In each second, the highest waves that one boat may board in, at any of the strips.
fn roughest(strips: [Traffic], window: Window) -> Timeline {
  claim result.start == window.earliest()
  claim result.densities.size <= max(window.latest() + 1 - window.earliest(), 0)

  var waves = Timeline { start: window.earliest() }
  for traffic in strips { waves.raise_to(traffic.while_boarding(window)) }
  waves
}

fn reaches(waves: Timeline, millimeters: Int) -> Bool {
  millimeters_for(waves.highest()) == millimeters
}

// The smallest of the allowed moves that will do, late before early. `will_do` says whether any of
// some moves will, so it takes a binary search, and not a try of each one.
fn smallest_move(allowed: Moves, will_do: fn(Moves) -> Bool) -> Int {
  sizes = List.filled_by(max(-allowed.earliest, allowed.latest), size => size)
  least = sizes.partition_point(size => {
    not will_do(Moves { earliest: max(allowed.earliest, -size), latest: min(allowed.latest, size) })
  })

  if least <= allowed.latest and will_do(Moves.only(least)) { least } else { -least }
}
