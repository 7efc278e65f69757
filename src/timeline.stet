// The waves in one piece of water, second by second.
import ./timetable { Moves }
import ./waves { Density }

// It has a density for each second from `start`, and the water is calm at all other times.
pub data Timeline { start: Int = 0, densities: List<Density> = [] }

// The first second after its densities.
pub fn Timeline.end(self) -> Int { @start + @densities.size }

pub fn Timeline.at(self, second: Int) -> Density { @densities.get(second - @start) else 0.0 }

pub fn Timeline.highest(self) -> Density {
  var highest: Density = 0.0
  for density in @densities {
    if density > highest { highest = density }
  }

  highest
}

// Just the waves from the first second to the last.
pub fn Timeline.part(self, first: Int, last: Int) -> Timeline {
  Timeline { start: first, densities: List.filled_by(last + 1 - first, i => @at(first + i)) }
}

// Makes room for the seconds from `start` until `end`, and changes no wave.
pub fn Timeline.cover(edit self, start: Int, end: Int) {
  require @start <= start

  @densities.grow_to(end - @start, 0.0)
}

// Adds the other's waves, `delay` seconds later, in just the seconds that this one has room for.
pub fn Timeline.add(edit self, other: Timeline, delay: Int) {
  for second in max(@start, other.start + delay)..min(@end(), other.end() + delay) {
    @densities[second - @start] += other.densities[second - delay - other.start]
  }
}

// In each second, keeps the higher of the two. The other can't start before this one.
pub fn Timeline.raise_to(edit self, other: Timeline) {
  @cover(other.start, other.end())
  offset = other.start - @start
  for i, density in other.densities {
    @densities[offset + i] = max(@densities[offset + i], density)
  }
}

// In each second, the highest that these waves can be when they're moved by any of the moves.
pub fn Timeline.widened(self, moves: Moves) -> Timeline {
  var widest = Timeline { ..self, start: @start + moves.earliest }

  // Each round about doubles the moves that it covers, which are those up to `latest`.
  var latest = moves.earliest
  while latest < moves.latest {
    step = min(latest - moves.earliest + 1, moves.latest - latest)
    widest.raise_to(Timeline { start: widest.start + step, densities: copy widest.densities })
    latest += step
  }

  widest
}
