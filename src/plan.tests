import random

fn zone(from_m: Meters, to_m: Meters, speed_kmh: Speed) -> SlowZone {
  SlowZone { from_m, to_m, speed_kmh }
}

test "zones are joined across a gap of at most the given length, at the lower limit" {
  plan = Plan { slow_zones: [zone(100, 200, 14), zone(400, 500, 8)] }
  expect plan.joined(200) == Plan { slow_zones: [zone(100, 500, 8)] }
  expect plan.joined(199) == plan
}

test "a gap of 0 joins just the zones that touch, and a joined zone is joined in turn" {
  plan = Plan {
    slow_zones: [zone(0, 50, 17), zone(50, 100, 11), zone(100, 200, 14), zone(201, 300, 8)],
  }

  expect plan.joined(0) == Plan { slow_zones: [zone(0, 200, 11), zone(201, 300, 8)] }
}

test "one zone can be joined to the one before it, and the rest left alone" {
  plan = Plan { slow_zones: [zone(0, 50, 17), zone(50, 100, 11), zone(150, 200, 14)] }
  expect plan.joined_at(1) == Plan { slow_zones: [zone(0, 100, 11), zone(150, 200, 14)] }
  expect plan.joined_at(2) == Plan { slow_zones: [zone(0, 50, 17), zone(50, 200, 11)] }
}

expect Plan {}.joined(1_000_000) == Plan {}

test "joined zones are the runs of zones with short gaps, and the walls stay" (seed: u64) {
  var rng = random.new(seed), end = 0
  var plan = Plan { absorbing_walls: [BankSection { bank: :left, from_m: 0, to_m: 9 }] }
  for _ in 0..rng.below(8) {
    from_m = end + rng.below(5)
    end = from_m + 1 + rng.below(3)
    plan.slow_zones.push(zone(from_m, end, Speed.units(100 + rng.below(4))))
  }

  (zones, gap) = (plan.slow_zones, rng.below(5))
  var expected = List<SlowZone>(), first = 0
  for i, last in zones {
    if zones.get(i + 1) is some(next) and next.from_m <= last.to_m + gap { continue }
    lowest = zones[first..i + 1].map(part => part.speed_kmh).sorted()[0]
    expected.push(zone(zones[first].from_m, last.to_m, lowest))
    first = i + 1
  }

  expect plan.joined(gap) == Plan { slow_zones: expected, absorbing_walls: plan.absorbing_walls }
}
