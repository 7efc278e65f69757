import ./samples { small }
import ./wake_table { Measurement }

test "panels stop short of an opening" {
  layout = Layout(small(), 100)
  expect layout.stretches.map(stretch => stretch.span.to) == [100, 200, 300, 301]
  right = layout.panels.filter(panel => panel.section.bank is :right)
  expect right.map(panel => (panel.section.from_m, panel.section.to_m))
    == [(0, 100), (100, 130), (145, 200), (200, 300), (300, 301)]
}

test "neighbors are joined, and slowing never raises a limit" {
  layout = Layout(small(), 100)
    .changed(:set_limit(2, 8))
    .changed(:slow(Span { from: 99, to: 300 }, 12))
    .changed(:set_lining(4, true))
    .changed(:set_lining(5, true))
    .changed(:set_lining(6, true))
  expect layout.plan() == Plan {
    slow_zones: [
      SlowZone { from_m: 0, to_m: 200, speed_kmh: 12 },
      SlowZone { from_m: 200, to_m: 300, speed_kmh: 8 },
    ],
    absorbing_walls: [
      BankSection { bank: :right, from_m: 0, to_m: 130 },
      BankSection { bank: :right, from_m: 145, to_m: 200 },
    ],
  }
}

test "a limit that one boat wasn't measured at isn't used" {
  var survey = small()
  expect usable_limits(survey) == [8, 12]
  survey.services[1].wakes = [
    Measurement { speed_kmh: 10, height_cm: 9 },
    Measurement { speed_kmh: 16, height_cm: 20 },
  ]
  expect usable_limits(survey) == [10, 12, 16]
}

type Step = Int where 1 <= it <= 400

test "any layout makes a plan that the survey accepts" (step: Step, picks: List<(u16, u8)>) {
  survey = small()
  limits = usable_limits(survey)
  var layout = Layout(survey, step)
  for (place, choice) in picks {
    layout = layout
      .changed(:set_limit(Int(place) % layout.stretches.size, limits.get(choice % 3)))
      .changed(:set_lining(Int(place) % layout.panels.size, true))
  }

  survey.check_plan(layout.plan())
}
