import random
import ./every_day { Line, Scene }

// The peak's height, sailing, move and second.
fn found_in(scene: Scene) -> (Int, Int, Int, Int)? {
  (survey, traces) = scene.staged()
  peak = try boarding_peak(survey, traces, 0, PierDay(survey, traces, 0))
  (peak.millimeters, peak.window.sailing, peak.move, peak.second)
}

test "the peak may be in the last second of the last boarding" {
  first = Line { departures: [0], stop: (3, 3), wakes: [[0.0, 1.0, 3.0]] }
  expect found_in(Scene { lines: [first, Line { ..first, stop: (0, 2), wakes: [[]] }] })
    == (50, 1, 0, 2)
}

test "a boat is late rather than early, if that's no bigger a move" {
  boarding = Line { departures: [100], early: 1800, late: 1800, stop: (0, 1), wakes: [[]] }
  passing = Line { departures: [40, 161], stop: none, wakes: [[3.0]] }
  expect found_in(Scene { lines: [boarding, passing] }) == (50, 0, 60, 161)
  expect found_in(Scene { lines: [boarding, Line { ..passing, departures: [40, 162] }] })
    == (50, 0, -60, 40)
}

test "a higher wave doesn't come before an earlier one that rounds to the same height" {
  line = Line { departures: [9, 0], stop: (0, 2), wakes: [[0.0, 3.0, 3.01]] }
  expect found_in(Scene { lines: [line] }) == (50, 0, 0, 10)
}

test "the peak is the first of the highest that trying every day finds" (seed: u64) {
  var rng = random.new(seed)
  for _ in 0..10 {
    scene = every_day.draw(edit rng)
    expected = scene.peak()
    expect found_in(scene) == expected.map(peak => (peak.height, peak.boat, peak.move, peak.second))

    // A clock can show it, though boats may leave before midnight.
    expect (expected?.second else 0) >= 0
  }
}

test "the boats behind a peak are those that trying every day finds" (seed: u64) {
  var rng = random.new(seed)
  for _ in 0..10 {
    scene = every_day.draw(edit rng)
    (survey, traces) = scene.staged()
    peak = boarding_peak(survey, traces, 0, PierDay(survey, traces, 0)) else continue
    found = peak.causes(survey, traces, 0)
    expect found.map(cause => (cause.sailing.departure, cause.move, cause.millimeters))
      == scene.causes(scene.peak() else panic("a boat stops"))
  }
}
