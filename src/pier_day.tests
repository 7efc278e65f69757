import random
import ./every_day { Line, Scene }

// One boat makes the waves, and another stands at the pier for each of the boardings.
fn day(boardings: [(Int, Int)]) -> PierDay {
  heights: List<Int> = [50, 10, 4, 10, 11, 0]
  wake = heights.map(height => energy_density(Height.units(height)))
  lines = [Line { departures: [0], stop: none, wakes: [wake] }]
  standing = boardings.map(stop => Line { departures: [0], stop, wakes: [[]] })
  (survey, traces) = Scene { lines: lines + standing }.staged()
  PierDay { ..PierDay(survey, traces, 0), limit: 1 }
}

test "a wave at the limit is allowed, and waves outside boarding don't count" {
  expect day([(1, 3)]).meets_limit()
  expect day([]).meets_limit() and day([]).boarding_height() is none
  expect day([]).highest() == 50
}

test "the first and last seconds of every boarding count" {
  expect not day([(0, 3)]).meets_limit()
  late = day([(5, 5), (2, 4)])
  expect not late.meets_limit() and late.boarding_height() == 11
}

expect day([(1, 3)]).excess() == 0.0
expect day([(1, 4)]).excess() == energy_density(1.1) - energy_density(1)

test "each second's waves are exactly the highest of all the possible days" (seed: u64) {
  var rng = random.new(seed)
  scene = every_day.draw(edit rng)
  (survey, traces) = scene.staged()
  found = PierDay(survey, traces, 0)
  for second in -6..24 {
    expect (found.any_time.at(second), found.while_boarding.at(second)) == scene.highest(second)
  }
}
