// Why adding up the most that each boat can add covers every possible day.
part of traffic

// Rounding never turns a smaller sum into a larger one.
proof fn sums_keep_order(a: F64, b: F64, above_a: F64, above_b: F64) {
  require 0.0 <= a <= above_a, 0.0 <= b <= above_b
  claim a + b <= above_a + above_b

  prove a + b <= above_a + b
}

// The total allows for the first `done` boats on this day, and `wake` for the next.
proof fn one_more_boat(
  traffic: Traffic,
  day: [Int],
  done: Int,
  second: Int,
  total: F64,
  wake: F64,
) {
  require 0 <= done < traffic.sailings.size
  require traffic.sum_on(day, done, second) <= total, traffic.share_on(day, done, second) <= wake
  claim traffic.sum_on(day, done + 1, second) <= total + wake

  sums_keep_order(
    traffic.sum_on(day, done, second),
    traffic.share_on(day, done, second),
    total,
    wake,
  )
}

proof fn share_is_allowed_for(traffic: Traffic, day: [Int], i: Int, second: Int) {
  require is_possible(traffic.sailings, day), 0 <= i < traffic.sailings.size
  claim traffic.share_on(day, i, second)
    <= traffic.widest[traffic.sailings[i].service].density(second - traffic.sailings[i].departure)

  sailing = traffic.sailings[i]
  is_allowed_for(
    traffic.widest[sailing.service],
    traffic.wakes[sailing.service],
    sailing.moves.earliest,
    sailing.moves.latest,
    day[i],
    second - sailing.departure - day[i],
  )
}

// The total allows for the first `done` boats, in each second of each possible day.
spec fn Traffic.allows_for(self, done: Int, total: Timeline) -> Bool {
  every day: List<Int> {
    every second: Int {
      if is_possible(@sailings, day) { @sum_on(day, done, second) <= total.density(second) }
    }
  }
}

// The same, in just the seconds of one boarding.
spec fn Traffic.allows_for_in(self, done: Int, window: Window, total: Timeline) -> Bool {
  every day: List<Int> {
    every second: Int {
      if is_possible(@sailings, day) and window.has(day, second) {
        @sum_on(day, done, second) <= total.density(second)
      }
    }
  }
}

proof fn one_more(traffic: Traffic, i: Int, before: Timeline, after: Timeline) {
  require 0 <= i < traffic.sailings.size, traffic.allows_for(i, before)
  require every second: Int {
    after.density(second)
      == before.density(second) + traffic.widest[traffic.sailings[i].service].density(
        second - traffic.sailings[i].departure
      )
  }

  claim traffic.allows_for(i + 1, after)

  wake = traffic.widest[traffic.sailings[i].service]
  departure = traffic.sailings[i].departure
  prove every day: List<Int> {
    every second: Int {
      if is_possible(traffic.sailings, day) {
        traffic.sum_on(day, i + 1, second) <= after.density(second)
      }
    }
  } by {
    share_is_allowed_for(traffic, day, i, second)
    one_more_boat(traffic, day, i, second, before.density(second), wake.density(second - departure))
  }
}

// `stop` is the part of the boarding boat's own wake that comes while it stands at the pier.
proof fn one_more_in(
  traffic: Traffic,
  window: Window,
  stop: Timeline,
  wake: Timeline,
  i: Int,
  before: Timeline,
  after: Timeline,
) {
  require 0 <= i < traffic.sailings.size, traffic.allows_for_in(i, window, before)
  require if i == window.sailing {
    wake.allows_for(stop, window.moves.earliest, window.moves.latest)
      and every second in window.first - traffic.sailings[i].departure
          ..=window.last - traffic.sailings[i].departure {
            stop.density(second) == traffic.wakes[traffic.sailings[i].service].density(second)
          }
  } else {
    identical(wake, traffic.widest[traffic.sailings[i].service])
  }

  require every second in window.first + window.moves.earliest..=window.last + window.moves.latest {
    after.density(second)
      == before.density(second) + wake.density(second - traffic.sailings[i].departure)
  }

  claim traffic.allows_for_in(i + 1, window, after)

  departure = traffic.sailings[i].departure
  prove every day: List<Int> {
    every second: Int {
      if is_possible(traffic.sailings, day) and window.has(day, second) {
        traffic.sum_on(day, i + 1, second) <= after.density(second)
      }
    }
  } by {
    if i == window.sailing {
      is_allowed_for(
        wake,
        stop,
        window.moves.earliest,
        window.moves.latest,
        day[i],
        second - departure - day[i],
      )
    } else {
      share_is_allowed_for(traffic, day, i, second)
    }

    one_more_boat(traffic, day, i, second, before.density(second), wake.density(second - departure))
  }
}
