import ./layout { Layout }
import ./samples { small }
import ./units { Span }

test "a search that found no plan isn't joined, even where that would be calm" {
  survey = small()
  ends = Layout(survey, 10)
    .changed(:slow(Span { from: 0, to: 10 }, 8))
    .changed(:slow(Span { from: 300, to: 301 }, 8))
    .plan()
  expect not is_calm(survey, ends) and is_calm(survey, ends.joined(1000))
  expect join_zones(survey, ends, 1000) == ends
}
