// Piers, and how the water in front of them is laid out. All of that water is the pier's berth.
// It's cut along the bank into stretches, and each stretch is cut from the wall outward into
// strips.
import json { Json }
import ./canal { Bank, Canal, Crossing, Reach, outline_between }
import ./geometry { Quad }
import ./units { Height, Meters, Name, Span }

pub type BerthWidth = F64 where 1.0 <= it <= 100.0, "must be 1 to 100"

pub data Pier {
  name: Name,
  bank: Bank,
  from_m: Meters,
  to_m: Meters,
  limit_cm: Height,
  width_m: BerthWidth = 4.0,
} where from_m < to_m, "must have from_m before to_m"

pub Pier is Json

pub fn Pier.span(self) -> Span { Span { from: @from_m, to: @to_m } }

// Where a boat stops.
pub fn Pier.middle(self) -> Meters { (@from_m + @to_m) / 2 }

pub const end_margin_meters = 100

// No waves come in from beyond the survey, so a pier near one of its ends may look too calm.
pub fn Pier.is_near_an_end(self, canal: Canal) -> Bool {
  @from_m < end_margin_meters or canal.length() - @to_m < end_margin_meters
}

const stretch_meters = 20
const stretch_spacing = 10

// People board at one spot, so a long pier is judged in overlapping stretches, and not by its
// average. A short pier is a single stretch.
pub fn Pier.stretches(self) -> List<Span> {
  // Each is 20 m of the pier, or all of a shorter one.
  claim every span in result {
    @from_m <= span.from and span.to <= @to_m and span.size() == min(@to_m - @from_m, 20)
  }

  // They run from one end to the other, 10 m apart, or less for the last.
  claim result.size > 0 and result[0].from == @from_m and result[result.size - 1].to == @to_m
  claim every i in 0..result.size - 1 {
    result[i].from == @from_m + 10 * i and 0 < result[i + 1].from - result[i].from <= 10
  }

  last = Span { from: max(@from_m, @to_m - stretch_meters), to: @to_m }
  var stretches = List<Span>()
  for from in @from_m..last.from by stretch_spacing {
    stretches.push(Span { from, to: from + stretch_meters })
  }

  stretches.push(last)
  stretches
}

const strip_meters = 4
const strip_spacing = 2

// How far from the wall each strip of a stretch ends. They stop once one reaches `middle`, since
// all that reach the middle of the canal cover the same water.
fn Pier.outer_edges(self, middle: F64) -> List<F64> {
  // They're at 4 m, 6 m and so on, and the last is at the berth's own edge or reaches the middle.
  claim every i, edge in result { edge == min(F64(4 + 2 * i), @width_m) }
  claim result.last() is some(last) and (last == @width_m or last >= middle)

  var edges = List<F64>()
  loop {
    edge = min(F64(strip_meters + strip_spacing * edges.size), @width_m)
    edges.push(edge)
    if edge == @width_m or edge >= middle { return edges }
  }
}

// The water along one stretch of a pier, in the 4 m up to `outer_edge` from the wall.
pub data Strip { stretch: Span, outer_edge: F64 }

// A wide berth is judged in overlapping strips, since its average can hide rough water. They're in
// order from `from_m`, and then from the wall, which is how --why settles a tie.
pub fn Pier.strips(self, canal: Canal) -> List<Strip> {
  // Every stretch has every strip.
  claim every stretch in @stretches() {
    every outer_edge in @outer_edges(canal.width_bound(@span()) / 2.0) {
      result.has(Strip { stretch, outer_edge })
    }
  }

  // However wide the berth is, the 4 m by the wall are judged by themselves.
  claim every stretch in @stretches() {
    result.has(Strip { stretch, outer_edge: min(4.0, @width_m) })
  }

  edges = @outer_edges(canal.width_bound(@span()) / 2.0)
  prove edges[0] == min(4.0, @width_m)
  @stretches().flat_map(stretch => edges.map(outer_edge => Strip { stretch, outer_edge }))
}

// The part of a strip that lies in one of the reaches along its stretch, or none if that's flat.
pub fn Pier.outline_in(self, reach: Reach, strip: Strip) -> Quad? {
  span = reach.span.overlap(strip.stretch) else panic("this reach covers a meter of the stretch")
  start = @narrow(reach.crossing_at(F64(span.from)), strip)
  end = @narrow(reach.crossing_at(F64(span.to)), strip)
  outline_between(start, end)
}

// Narrows a line across the canal to one strip, which ends at the middle if it would pass it.
fn Pier.narrow(self, across: Crossing, strip: Strip) -> Crossing {
  outer = min(strip.outer_edge / across.width(), 0.5)
  inner = max(outer - F64(strip_meters) / across.width(), 0.0)
  Crossing { left, right } = across
  match @bank {
    :left => Crossing { left: left.mix(right, inner), right: left.mix(right, outer) }
    :right => Crossing { left: right.mix(left, outer), right: right.mix(left, inner) }
  }
}
