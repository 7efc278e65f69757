fn day(boardings: [Window]) -> PierDay {
  heights: List<Int> = [50, 10, 4, 10, 11, 0]
  densities: List<Density> = heights.map(height => energy_density(Height.units(height)))
  PierDay { limit: 1, waves: Timeline { densities }, boardings: copy boardings }
}

test "a wave at the limit is allowed, and waves outside boarding don't count" {
  expect day([Window { first: 1, last: 3 }]).meets_limit()
  expect day([]).meets_limit() and day([]).boarding_peak() is none
  expect day([]).highest() == 50
}

test "the first and last seconds of every boarding count" {
  expect not day([Window { first: 0, last: 3 }]).meets_limit()
  late = day([Window { first: 5, last: 5 }, Window { first: 2, last: 4 }])
  expect not late.meets_limit() and late.boarding_peak() == Peak { millimeters: 11, second: 4 }
}

expect day([Window { first: 1, last: 3 }]).excess() == 0.0
expect day([Window { first: 1, last: 4 }]).excess() == energy_density(1.1) - energy_density(1)
