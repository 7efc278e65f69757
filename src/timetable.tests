import ./wake_table { Measurement }

// It runs at 5 m/s.
fn express(direction: Direction) -> Service {
  Service {
    name: "Express",
    wakes: [
      Measurement { speed_kmh: 9, height_cm: 6 },
      Measurement { speed_kmh: 18, height_cm: 30 },
    ],
    direction,
    speed: 18,
    stops: [Stop { pier: 1, at: 800 }, Stop { pier: 0, at: 100 }],
    boarding_seconds: 30,
    departures: [0],
  }
}

fn boardings(trip: Trip) -> List<(Int, Int, Int)> {
  trip.boardings.map(boarding => (boarding.pier, boarding.first, boarding.last))
}

test "a boat stops at its piers in the order that it reaches them" {
  expect boardings(express(:outbound).trip(1000, [])) == [(0, 20, 50), (1, 190, 220)]
  expect boardings(express(:inbound).trip(1000, [])) == [(1, 40, 70), (0, 210, 240)]
  expect express(each(Direction.all)).trip(1000, []).duration == 260 * micros_per_second
}

test "a boat stops at a pier at either end" {
  service = Service {
    ..express(:outbound),
    stops: [Stop { pier: 0, at: 0 }, Stop { pier: 1, at: 50 }],
  }

  expect boardings(service.trip(50, [])) == [(0, 0, 30), (1, 40, 70)]
}

test "a slow zone lowers the wake in it, and moves the boarding after it" {
  trip = express(:outbound).trip(1000, [SlowZone { from_m: 200, to_m: 300, speed_kmh: 9 }])
  expect boardings(trip) == [(0, 20, 50), (1, 210, 240)]
  expect trip.legs.map(leg => leg.height.units) == [300, 300, 60, 300, 300]
  expect trip.legs[2].time_at(200, :outbound).is_near(70.2, 1e-9)
}

expect express(:inbound).trip(1000, []).legs[0].time_at(999, :inbound).is_near(0.1, 1e-9)

test "a zone below the table is refused, and one above the boat's speed changes nothing" {
  service = express(:outbound)
  expect service.trip(1000, [
    SlowZone { from_m: 0, to_m: 1, speed_kmh: 8.99 },
  ]) fails UnmeasuredSpeed { service: "Express", speed: 8.99, slowest: 9, fastest: 18 }
  expect service.trip(1000, [SlowZone { from_m: 0, to_m: 100, speed_kmh: 50 }])
    == service.trip(1000, [])
}

type Limit = Speed where 9 <= it <= 25

test "the zones' delays add up to the time that the trip loses, and its legs cover the canal" (
  limits: [Limit?; 8],
  direction: Direction,
) {
  var zones = List<SlowZone>()
  for i, limit in limits {
    if limit is some(speed_kmh) {
      zones.push(SlowZone { from_m: 125 * i, to_m: 125 * i + 125, speed_kmh })
    }
  }

  service = express(direction)
  trip = service.trip(1000, zones)
  expect trip.duration - service.trip(1000, []).duration == zones.sum(zone => service.delay(zone))
  expect trip.legs.sum(leg => leg.span.size()) == 1000
}

test "a boat is late at a place by the part of each zone that it has been through" {
  zones = [SlowZone { from_m: 200, to_m: 300, speed_kmh: 9 }]
  expect express(:outbound).lateness(zones, 225) == 5 * micros_per_second
  expect express(:inbound).lateness(zones, 225) == 15 * micros_per_second
  expect express(:inbound).lateness(zones, 300) == 0
}
