import math { tau }
import random
import ./samples { corner, section }

test "places are measured along the middle, and a reach has the average depth of its ends" {
  bent = corner()
  expect bent.length() == 200
  expect bent.reaches.map(reach => (reach.span.from, reach.depth)) == [(0, 2.5), (100, 4.0)]
  expect [0, 99, 100, 199].map(meter => bent.reach_at(meter)) == [0, 0, 1, 1]
  expect bent.reaches[1].course() == vec2(0.0, 1.0)
  expect bent.reaches[1].crossing_at(150.0).middle() == vec2(100.0, 50.0)
}

test "the short and the long bank of a bend cover the same meters" {
  reach = corner().reaches[0]
  expect reach.meter_at(:left, vec2(45.1, 10.0)) == 50
  expect reach.meter_at(:right, vec2(55.1, -10.0)) == 50
  expect reach.meter_at(:right, vec2(110.0, -10.0)) == 99
}

test "rounding doesn't add up over many sections" {
  expect Canal(List.filled_by(101, i => section(F64(i) * 1.4))).length() == 140
}

test "a gap just under a meter is let through only by a millimeter, and only to a free meter" {
  expect place_of(100.9995, 0.9995, 100) == 101
  expect place_of(100.9985, 0.9985, 100) is none
  expect place_of(10.4995, 0.9995, 10) is none
  expect place_of(127.49999999999999, 0.99999999999999, 127) == 128
}

test "sections a meter or more apart keep their places, at any position and heading" (seed: u64) {
  var rng = random.new(seed)
  far = [0.0, 1.0, 1.5e6, 9.9e7][rng.below(4)]
  origin = vec2(far * (2.0 * rng.float() - 1.0), far * (2.0 * rng.float() - 1.0))
  heading = [0.0, tau * rng.float(), tau * rng.float()][rng.below(3)]
  (ahead, port) = (vec2(heading.cos(), heading.sin()), vec2(-heading.sin(), heading.cos()))

  // Most are a meter apart, at whole or half meters along the canal.
  var places: List<F64> = [0.0]
  for i in 0..100 {
    places.push(places[i] + [1.0, 1.0, 1.0, 1.0, 1.0, 1.5, 2.0, 100.5][rng.below(8)])
  }

  half_width = [0.5, 10.0][rng.below(2)]
  canal = Canal(places.map(place => {
    middle = origin + ahead.scale(place)
    (left, right) = (middle + port.scale(half_width), middle - port.scale(half_width))
    Section { left: [left.x, left.y], right: [right.x, right.y], depth_m: 3.0 }
  }))

  for i, reach in canal.reaches { expect F64(reach.span.to).is_near(places[i + 1], 0.5) }
}

test "an outline that isn't a canal is refused" {
  expect Canal([]) fails :too_few_sections
  expect Canal([section(0.0)]) fails :too_few_sections
  expect Canal([section(0.0), section(9.0), section(9.6)]) fails :too_close(2)
  expect Canal([section(0.0), section(9.5), section(10.4995)]) fails :too_close(2)
  expect Canal([section(50.0), section(0.0)]) fails :not_convex(1)
  expect Canal([section(0.0), section(50.0), section(20.0)]) fails :not_convex(2)
  expect Canal([section(0.0), section(1_000_001.0)]) fails :too_long
}

test "a sliver, in which a packet would bounce for hours, is refused" {
  sliver = [0.0, 300.0].map(x => Section { left: [x, 1e-5], right: [x, -1e-5], depth_m: 3.0 })
  expect Canal(sliver) fails :too_narrow(1)
}
