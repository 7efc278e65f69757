// The quantities that an operator writes down. Their ranges are far wider than any canal needs, and
// are there to catch a wrong unit.

// In km/h.
pub type Speed = Decimal(2) where 1 <= it <= 200

pub fn speed_text(speed: Speed) -> Text { "{speed.text().without_trailing_zeros()} km/h" }

// From crest to trough, in centimeters.
pub type Height = Decimal(1) where 0 <= it <= 500

// A distance along the middle of the canal. A place is given by its distance from the start.
pub type Meters = Int where 0 <= it <= 1_000_000

// A part of the canal's length. It covers the meter that begins at `from`, but not the one at `to`.
pub data Span { from: Meters, to: Meters } where from < to

pub fn Span.size(self) -> Int { @to - @from }
pub fn Span.has(self, meter: Int) -> Bool { @from <= meter < @to }

pub fn Span.overlap(self, other: Span) -> Span? {
  from = max(@from, other.from)
  to = min(@to, other.to)
  if from < to { Span { from, to } } else { none }
}

// The shortest span that covers both.
pub fn Span.joined(self, other: Span) -> Span {
  Span { from: min(@from, other.from), to: max(@to, other.to) }
}

// The spans from each cut to the next, in order. The cuts may be in any order, and may repeat.
pub fn Span.between(take cuts: List<Meters>) -> List<Span> {
  claim every i in 1..result.size { result[i - 1].to == result[i].from }
  claim every span in result { (old cuts).has(span.from) and (old cuts).has(span.to) }
  claim every span in result {
    every cut in old cuts { cut <= span.from or span.to <= cut }
  }

  claim every cut in old cuts {
    if result.is_empty() {
      cut == (old cuts)[0]
    } else {
      result[0].from <= cut <= result[result.size - 1].to
    }
  }

  cuts.sort()
  cuts.dedup()
  prove every cut in old cuts { cuts[0] <= cut <= cuts[cuts.size - 1] }
  var spans = List<Span>()
  for i in 1..cuts.size {
    invariant spans.size == i - 1

    spans.push(Span { from: cuts[i - 1], to: cuts[i] })
  }

  spans
}

pub type Name = Text where not it.is_blank(), "can't be blank"
