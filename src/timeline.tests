const swell = Timeline { start: 5, densities: [1.0, 3.0, 2.0] }

expect [4, 5, 7, 8].map(second => swell.at(second)) == [0.0, 1.0, 2.0, 0.0]
expect swell.highest() == 3.0 and Timeline {}.highest() == 0.0
expect swell.part(6, 8) == Timeline { start: 6, densities: [3.0, 2.0, 0.0] }

test "waves are added only where there's room for them" {
  var total = copy swell
  total.add(swell, each(-3, 3))
  expect total == swell

  total.add(swell, -1)
  total.add(swell, 2)
  expect total == Timeline { start: 5, densities: [4.0, 5.0, 3.0] }
}

test "a timeline is raised to another that ends after it" {
  var highest = copy swell
  highest.raise_to(Timeline { start: 5, densities: [2.0, 2.0] })
  highest.raise_to(Timeline { start: 9, densities: [5.0] })
  expect highest == Timeline { start: 5, densities: [2.0, 3.0, 2.0, 0.0, 5.0] }
}

test "a widened timeline has the highest wave of any move" {
  moves = Moves { earliest: each(-9..=2), latest: each(2..=7) }
  widest = swell.widened(moves)
  for second in -10..20 {
    var highest = 0.0
    for move in moves.earliest..=moves.latest { highest = max(highest, swell.at(second - move)) }
    expect widest.at(second) == highest
  }
}
