fn box() -> Quad {
  Quad.of([vec2(0.0, 0.0), vec2(8.0, 0.0), vec2(8.0, 4.0), vec2(0.0, 4.0)])
    else panic("it's convex")
}

expect box().area == 32.0

test "clockwise, dented and flat shapes are refused" {
  expect Quad.of([vec2(0.0, 0.0), vec2(0.0, 4.0), vec2(8.0, 4.0), vec2(8.0, 0.0)]) is none
  expect Quad.of([vec2(0.0, 0.0), vec2(8.0, 0.0), vec2(1.0, 1.0), vec2(0.0, 4.0)]) is none
  expect Quad.of([vec2(0.0, 0.0), vec2(0.0, 0.0), vec2(8.0, 4.0), vec2(0.0, 4.0)]) is none
}

test "a path leaves by the first edge in its way" {
  expect box().exit(vec2(2.0, 1.0), vec2(1.0, 0.0)) == Exit { edge: 1, distance: 6.0 }
  expect box().exit(vec2(2.0, 0.0), vec2(0.6, 0.8)) == Exit { edge: 2, distance: 5.0 }
}

test "a mirror turns around only the part of a heading that meets it" {
  expect box().edges[2].mirror(vec2(0.6, 0.8)) == vec2(0.6, -0.8)
}

test "a path is clipped to the part that's inside" {
  east = vec2(1.0, 0.0)
  expect box().clip(vec2(-3.0, 1.0), east, 20.0) == (3.0, 11.0)
  expect box().clip(vec2(1.0, 1.0), east, 2.0) == (0.0, 2.0)
  expect box().clip(vec2(-3.0, 1.0), east, 2.0) is none
  expect box().clip(vec2(-3.0, 5.0), east, 20.0) is none
}
