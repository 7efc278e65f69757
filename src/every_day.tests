// A slow, plain model of boats that run early or late, which tries every possible day. It's written
// from README.md and NOTES.md. Its wakes are made up, so that they're short and often tie.
import random { Rng }
import ./berths { Exposure }
import ./samples { small }
import ./survey { Survey, with_piers }
import ./timetable { Boarding, Moves, Service, Trip }
import ./trace { Trace }
import ./waves { millimeters_for }

// `stop` is the first and last second at the pier. `wakes` has a list of densities for each
// strip. Both count from the departure.
pub data Line {
  departures: List<Int>,
  early: Int = 0,
  late: Int = 0,
  stop: (Int, Int)?,
  wakes: List<List<F64>>,
}

// The services at one pier.
pub data Scene { lines: List<Line> }

data Boat { line: Line, departure: Int }

// Some of the densities round to the same height, and some sums depend on their order.
pub fn draw(edit rng: Rng) -> Scene {
  densities = [0.0, 0.0, 0.1, 0.2, 0.3, 10.0, 10.01, 20.0, 40.0]
  strips = 1 + rng.below(3)
  var lines = List<Line>()
  for count in [[1], [2], [3], [1, 1], [2, 1], [1, 2], [1, 1, 1]][rng.below(7)] {
    first = rng.below(5)
    lines.push(Line {
      departures: List.filled_by(count, _ => rng.below(9)),
      early: [0, rng.below(5)][rng.below(2)],
      late: [0, rng.below(5)][rng.below(2)],
      stop: if rng.below(4) == 0 { none } else { (first, first + 1 + rng.below(3)) },
      wakes: List.filled_by(strips, _ => {
        List.filled_by(rng.below(9), _ => densities[rng.below(densities.size)])
      }),
    })
  }

  Scene { lines }
}

// The scene as the program has it, at the survey's first pier.
pub fn Scene.staged(self) -> (Survey, List<Trace>) {
  // The berth is 4 m wide, so it has a strip for each of the pier's stretches.
  var piers = small().piers
  piers[0].to_m = piers[0].from_m + 10 + 10 * @strips()

  var survey = with_piers(small(), piers)
  survey.wake_seconds = 1
  survey.services = @lines.map(line => Service {
    ..small().services[0],
    departures: line.departures,
    moves: Moves { earliest: -line.early, latest: line.late },
  })

  traces = @lines.map(line => {
    var trip = Trip { legs: [], boardings: [], duration: 0 }
    if line.stop is some((first, last)) { trip.boardings.push(Boarding { pier: 0, first, last }) }
    exposures = line.wakes.map(wake => {
      Exposure.of_pairs(List.filled_by(wake.size, second => (second, wake[second])))
    })

    Trace { trip, released: 0, endings: [], exposures: [exposures], sources: [none] }
  })

  (survey, traces)
}

fn Scene.strips(self) -> Int { @lines[0].wakes.size }

fn Scene.boats(self) -> List<Boat> {
  @lines.flat_map(line => line.departures.map(departure => Boat { line, departure }))
}

// A day has a move for each boat.
fn Scene.days(self) -> List<List<Int>> {
  var days: List<List<Int>> = [[]]
  for boat in @boats() {
    days = days.flat_map(day => boat.moves().map(move => day + [move]))
  }

  days
}

// The smallest first, and late before early.
fn Boat.moves(self) -> List<Int> {
  [0, 1, -1, 2, -2, 3, -3, 4, -4].filter(move => -@line.early <= move <= @line.late)
}

fn Boat.adds(self, move: Int, strip: Int, second: Int) -> F64 {
  @line.wakes[strip].get(second - @departure - move) else 0.0
}

fn Boat.is_boarding(self, move: Int, second: Int) -> Bool {
  @line.stop is some((first, last)) and first <= second - @departure - move <= last
}

fn density(boats: [Boat], day: [Int], strip: Int, second: Int) -> F64 {
  var total = 0.0
  for i, boat in boats { total += boat.adds(day[i], strip, second) }
  total
}

// The highest density in one second on any day, and on any day that has a boat boarding just then.
pub fn Scene.highest(self, second: Int) -> (F64, F64) {
  boats = @boats()
  var any_time = 0.0, boarding = 0.0
  for day in @days() {
    for strip in 0..@strips() {
      found = density(boats, day, strip, second)
      any_time = max(any_time, found)
      for i, boat in boats {
        if boat.is_boarding(day[i], second) { boarding = max(boarding, found) }
      }
    }
  }

  (any_time, boarding)
}

pub data Peak { height: Int, boat: Int, move: Int, second: Int }

// The highest wave that any boat boards in, on any day.
pub fn Scene.peak(self) -> Peak? {
  boats = @boats()
  var all = List<Peak>()
  for day in @days() {
    for i, boat in boats {
      (first, last) = boat.line.stop else continue
      for second in boat.departure + day[i] + first..=boat.departure + day[i] + last {
        for strip in 0..@strips() {
          height = millimeters_for(density(boats, day, strip, second))
          all.push(Peak { height, boat: i, move: day[i], second })
        }
      }
    }
  }

  all.min_by(peak => (-peak.height, peak.boat, peak.move.abs(), -peak.move, peak.second))
}

// The boats behind a peak, each with its departure, its move and its height alone. They come from
// the roughest of the days that give the boarding boat its move.
pub fn Scene.causes(self, peak: Peak) -> List<(Int, Int, Int)> {
  boats = @boats()
  var roughest = 0, highest = 0.0
  for strip in 0..@strips() {
    for day in @days().filter(day => day[peak.boat] == peak.move) {
      found = density(boats, day, strip, peak.second)
      if found > highest {
        roughest = strip
        highest = found
      }
    }
  }

  var causes: List<(Boat, Int)> = [(boats[peak.boat], peak.move)]
  for i, boat in boats {
    var best = 0
    for move in boat.moves() {
      if boat.adds(move, roughest, peak.second) > boat.adds(best, roughest, peak.second) {
        best = move
      }
    }

    if i != peak.boat and boat.adds(best, roughest, peak.second) > 0.0 { causes.push((boat, best)) }
  }

  causes.map(((boat, move)) => {
    (boat.departure, move, millimeters_for(boat.adds(move, roughest, peak.second)))
  })
}
