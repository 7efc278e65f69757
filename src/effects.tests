import ./samples { small }

test "each measure has its delays and the pier that it calms most, and the best comes first" {
  survey = small()
  idle = SlowZone { from_m: 290, to_m: 300, speed_kmh: 18 }
  approach = SlowZone { from_m: 0, to_m: 90, speed_kmh: 9 }
  wall = BankSection { bank: :right, from_m: 150, to_m: 280 }
  plan = Plan { slow_zones: [idle, approach], absorbing_walls: [wall] }
  found = effects(survey, plan, simulate(survey, plan))
  expect found.map(effect => effect.measure)
    == [:slow_zone(approach), :absorbing_wall(wall), :slow_zone(idle)]

  // 90 m takes 36 s at 9 km/h, 18 s at 18 km/h and 20.25 s at 16 km/h.
  expect found.map(effect => effect.delays) == [[18_000_000, 15_750_000], [0, 0], [0, 0]]
  expect found.map(effect => effect.relief?.pier) == [0, 1, none]
}
