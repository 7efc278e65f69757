// Straight paths through convex quadrilaterals. Lengths are in meters.
import vectors { Vec2, vec2 }

pub type Point = Vec2<F64>

// The line through a side of a shape. `outward` has length 1.
pub data Edge { outward: Point, offset: F64 }

// Edge i runs from corner i to the next one, counterclockwise.
pub type Quad { pub readonly edges: [Edge; 4], pub readonly area: F64 }

pub data Exit { edge: Int, distance: F64 }

// A path this close to parallel never meets an edge. Without it, rounding could have a path bounce
// off the same edge forever.
const grazing = 1e-9

fn edge_between(from: Point, to: Point) -> Edge {
  along = to - from
  outward = vec2(along.y, -along.x).scale(1.0 / along.length())
  Edge { outward, offset: outward.dot(from) }
}

// How far the point is on the inner side of the edge.
pub fn Edge.clearance(self, point: Point) -> F64 { @offset - @outward.dot(point) }

pub fn Edge.mirror(self, heading: Point) -> Point {
  heading - @outward.scale(2.0 * heading.dot(@outward))
}

// Returns none unless the corners go counterclockwise around a convex shape.
pub fn Quad.of(corners: [Point; 4]) -> Quad? {
  for i in 0..4 {
    next = corners[(i + 1) % 4]
    if not ((next - corners[i]).cross(corners[(i + 2) % 4] - next) > 1e-9) { return none }
  }

  [a, b, c, d] = corners
  Quad {
    edges: [edge_between(a, b), edge_between(b, c), edge_between(c, d), edge_between(d, a)],
    area: (c - a).cross(d - b) / 2.0,
  }
}

// Finds where a path from inside leaves the shape. `heading` has length 1.
pub fn Quad.exit(self, from: Point, heading: Point) -> Exit {
  var nearest = Exit { edge: 0, distance: F64.infinity() }
  for i, edge in @edges {
    approach = heading.dot(edge.outward)
    if approach <= grazing { continue }

    // Rounding can leave a point just past an edge, and it then leaves at once.
    distance = max(edge.clearance(from), 0.0) / approach
    if distance < nearest.distance { nearest = Exit { edge: i, distance } }
  }

  nearest
}

// Returns the distances at which a path of the given length enters and leaves the shape.
pub fn Quad.clip(self, from: Point, heading: Point, length: F64) -> (F64, F64)? {
  var enters = 0.0, leaves = length
  for edge in @edges {
    approach = heading.dot(edge.outward)
    clearance = edge.clearance(from)
    if approach > grazing {
      leaves = min(leaves, clearance / approach)
    } else if approach < -grazing {
      enters = max(enters, clearance / approach)
    } else if clearance < 0.0 {
      return none
    }
  }

  if enters < leaves { (enters, leaves) } else { none }
}
