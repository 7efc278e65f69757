// The canal's outline and depths: a chain of four-sided reaches between surveyed cross-sections.
import json { Json }
import vectors { vec2 }
import ./geometry { Point, Quad }
import ./units { Meters, Span }

// As seen when facing the canal's end.
pub type Bank = left | right
pub Bank is Json

// Map coordinates in meters, with y a quarter turn counterclockwise from x.
pub type Coordinate = F64 where -1e8 <= it <= 1e8, "must be within 100,000 km of the origin"
pub type Depth = F64 where 0.1 <= it <= 100.0, "must be 0.1 to 100"

pub data Section { left: [Coordinate; 2], right: [Coordinate; 2], depth_m: Depth }
pub Section is Json

// A line across the water.
pub data Crossing { left: Point, right: Point }

// The sides of a reach, in the order of its outline's edges.
pub type Side = right_bank | ahead | left_bank | behind

// The water between two sections, which is as deep as their average.
pub data Reach { span: Span, start: Crossing, end: Crossing, outline: Quad, depth: F64 }

pub type Canal { pub readonly reaches: List<Reach>, pub readonly span: Span }
  // The reaches cover the canal in order, and each begins where the one before it ends.
  claim @reaches.size > 0
    and @reaches[0].span.from == @span.from == 0
    and @reaches[@reaches.size - 1].span.to == @span.to
  claim every i in 1..@reaches.size { @reaches[i - 1].span.to == @reaches[i].span.from }

// Each index is that of the later of two sections.
pub type OutlineError =
  | too_few_sections
  | too_close(Int)
  | not_convex(Int)
  | too_narrow(Int)
  | too_long

OutlineError is Shown {
  fn text(self) -> LogLine {
    match self {
      :too_few_sections => "a canal needs at least two sections"
      :too_close(at) => "sections[{at}] is less than a meter past the one before it"
      :not_convex(at) => "sections[{at}] and the one before it don't enclose a convex shape, or left and right are swapped"
      :too_narrow(at) => "the canal is less than a meter wide on the way to sections[{at}]"
      :too_long => "the canal is over 1,000 km long"
    }
  }
}

fn Section.crossing(self) -> Crossing {
  Crossing { left: vec2(@left[0], @left[1]), right: vec2(@right[0], @right[1]) }
}

pub fn Crossing.middle(self) -> Point { @left.mix(@right, 0.5) }
pub fn Crossing.width(self) -> F64 { (@right - @left).length() }

// Returns none unless the water between two lines is convex, with `end` ahead of `start`.
pub fn outline_between(start: Crossing, end: Crossing) -> Quad? {
  Quad.of([start.right, end.right, end.left, start.left])
}

// Sections have to be a meter apart, and the canal a meter wide on average between them. Both may
// fall short by a millimeter, since a survey's coordinates are rounded.
const least_gap = 0.999
const least_width = 0.999

// Two sections that are written a meter apart are at least this far apart once their coordinates
// have been rounded to floats, anywhere on the map.
const full_meter = 0.999999

// The whole meter along the canal at which a section is placed, or none if it's too close to the
// one before it, which was placed at `previous`. `distance` is how far along the canal the section
// really is, and `gap` is how far it is from the one before.
fn place_of(distance: F64, gap: F64, previous: Meters) -> Int? {
  if gap < least_gap { return none }

  // Rounding each section's own distance, and not the gaps, keeps the errors from adding up.
  nearest = distance.round().to_int() else panic("coordinates are bounded")
  if nearest > previous { return nearest }

  // That meter is taken. This can happen to sections a full meter apart, such as 126.5 and
  // 127.49999999999999, which must not be refused, so the later one takes the next meter. A gap
  // that's really under a meter gets no such help.
  if gap >= full_meter { previous + 1 } else { none }
}

pub fn Canal.new(sections: [Section]) -> Canal {
  var reaches = List<Reach>(), length = 0.0, from: Meters = 0
  for at in 1..sections.size {
    start = sections[at - 1].crossing()
    end = sections[at].crossing()
    gap = (end.middle() - start.middle()).length()
    length += gap
    place = place_of(length, gap, from) else fail OutlineError.too_close(at)
    to = Meters.of(place) else fail OutlineError.too_long
    outline = outline_between(start, end) else fail OutlineError.not_convex(at)
    if outline.area < least_width * gap { fail OutlineError.too_narrow(at) }
    depth = (sections[at - 1].depth_m + sections[at].depth_m) / 2.0
    reaches.push(Reach { span: Span { from, to }, start, end, outline, depth })
    from = to
  }

  if reaches.is_empty() { fail OutlineError.too_few_sections }
  Canal { reaches, span: Span { from: 0, to: from } }
}

pub fn Canal.length(self) -> Meters { @span.to }

// Returns the index of the reach that covers a meter of the canal.
pub fn Canal.reach_at(self, meter: Int) -> Int {
  require @span.has(meter)
  claim 0 <= result < @reaches.size and @reaches[result].span.has(meter)

  @reaches.partition_point(reach => reach.span.to <= meter)
}

// The canal is no wider than this anywhere in the span.
pub fn Canal.width_bound(self, span: Span) -> F64 {
  var widest = 0.0
  for reach in @reaches[@reach_at(span.from)..=@reach_at(span.to - 1)] {
    widest = max(widest, max(reach.start.width(), reach.end.width()))
  }

  widest
}

// `place` is a distance from the start of the canal.
pub fn Reach.crossing_at(self, place: F64) -> Crossing {
  part = (place - F64(@span.from)) / F64(@span.size())
  Crossing { left: @start.left.mix(@end.left, part), right: @start.right.mix(@end.right, part) }
}

// The heading of a boat that's bound for the canal's end.
pub fn Reach.course(self) -> Point {
  (@end.middle() - @start.middle()).normalize() else panic("sections are a meter apart")
}

// Returns the meter of the canal that a point on one of this reach's banks belongs to.
pub fn Reach.meter_at(self, bank: Bank, point: Point) -> Int {
  (from, to) = match bank {
    :left => (@start.left, @end.left)
    :right => (@start.right, @end.right)
  }

  part = (point - from).dot(to - from) / (to - from).length_squared()

  // A point in a corner belongs to this reach, whichever way it was rounded.
  @span.from + (part * F64(@span.size())).floor().to_int_clamped(0, @span.size() - 1)
}
