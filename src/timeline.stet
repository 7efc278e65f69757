// The waves in one piece of water, second by second.
part proofs/timeline

import ./timetable { Moves }
import ./waves { Density }

// It has a density for each second from `start`, and the water is calm at all other times.
pub data Timeline { start: Int = 0, densities: List<Density> = [] }

// The first second after its densities.
pub fn Timeline.end(self) -> Int { @start + @densities.size }

// What `at` gives, for claims, whose seconds have no limit.
pub spec fn Timeline.density(self, second: Int) -> Density {
  if @start <= second < @start + @densities.size { @densities[second - @start] } else { 0.0 }
}

pub fn Timeline.at(self, second: Int) -> Density {
  claim result == @density(second)

  @densities.get(second - @start) else 0.0
}

pub fn Timeline.highest(self) -> Density {
  claim every second: Int { @density(second) <= result }
  claim result == 0.0 or any second: Int { @density(second) == result }

  var highest: Density = 0.0
  for second in @start..@end() {
    density = @densities[second - @start]
    if density > highest { highest = density }
  }

  highest
}

// Just the waves from the first second to the last.
pub fn Timeline.part(self, first: Int, last: Int) -> Timeline {
  claim result.start == first and result.densities.size == last + 1 - first
  claim every second in first..=last { result.density(second) == @density(second) }

  Timeline { start: first, densities: List.filled_by(last + 1 - first, i => @at(first + i)) }
}

// Makes room for the seconds from `start` until `end`, and changes no wave.
pub fn Timeline.cover(edit self, start: Int, end: Int) {
  require @start <= start
  claim @start == old @start
    and @start + @densities.size == max(old @start + old @densities.size, end)
  claim every second: Int { @density(second) == (old self).density(second) }

  @densities.grow_to(end - @start, 0.0)
}

// Adds the other's waves, `delay` seconds later, in just the seconds that this one has room for.
pub fn Timeline.add(edit self, other: Timeline, delay: Int) {
  claim @start == old @start and @densities.size == old @densities.size
  claim every second in @start..@start + @densities.size {
    @density(second) == (old self).density(second) + other.density(second - delay)
  }

  for second in max(@start, other.start + delay)..min(@end(), other.end() + delay) {
    @densities[second - @start] += other.densities[second - delay - other.start]
  }
}

// In each second, keeps the higher of the two. The other can't start before this one.
pub fn Timeline.raise_to(edit self, other: Timeline) {
  claim @start == old @start
  claim @densities.size == max(old @densities.size, other.start + other.densities.size - @start)
  claim @allows_for(old self, 0, 0) and @allows_for(other, 0, 0)
  claim every second: Int {
    @density(second) == max((old self).density(second), other.density(second))
  }

  @cover(other.start, other.end())
  offset = other.start - @start
  for i, density in other.densities {
    @densities[offset + i] = max(@densities[offset + i], density)
  }
}

// It's never below the other, with any move from the earliest to the latest.
pub spec fn Timeline.allows_for(self, other: Timeline, earliest: Int, latest: Int) -> Bool {
  every move in earliest..=latest {
    every second in other.start..other.start + other.densities.size {
      other.density(second) <= @density(second + move)
    }
  }
}

// In each second, the highest that these waves can be when they're moved by any of the moves.
pub fn Timeline.widened(self, moves: Moves) -> Timeline {
  claim result.allows_for(self, moves.earliest, moves.latest)

  var widest = Timeline { ..self, start: @start + moves.earliest }

  var latest = moves.earliest
  while latest < moves.latest {
    // Each round doubles the moves that it allows for, until it has them all.
    invariant widest.allows_for(self, moves.earliest, latest)

    step = min(latest - moves.earliest + 1, moves.latest - latest)
    later = Timeline { start: widest.start + step, densities: copy widest.densities }
    spec before = widest
    widest.raise_to(later)
    proof one_round(self, before, later, widest, moves.earliest, latest, step)
    latest += step
  }

  widest
}
