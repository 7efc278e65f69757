import json
import random
import ./drawn
import ./samples { small }
import ./wake_table { Measurement }

test "panels stop short of an opening" {
  layout = Layout(small(), 100)
  expect layout.segments.map(segment => segment.span.to) == [100, 200, 300, 301]
  right = layout.panels.filter(panel => panel.section.bank is :right)
  expect right.map(panel => (panel.section.from_m, panel.section.to_m))
    == [(0, 100), (100, 130), (145, 200), (200, 300), (300, 301)]
}

test "neighbors are joined, and slowing never raises a limit" {
  layout = Layout(small(), 100)
    .changed(:set_limit(2, 8))
    .changed(:slow(Span { from: 99, to: 300 }, 12))
    .changed(:set_lining(4, true))
    .changed(:set_lining(5, true))
    .changed(:set_lining(6, true))
  expect layout.plan() == Plan {
    slow_zones: [
      SlowZone { from_m: 0, to_m: 200, speed_kmh: 12 },
      SlowZone { from_m: 200, to_m: 300, speed_kmh: 8 },
    ],
    absorbing_walls: [
      BankSection { bank: :right, from_m: 0, to_m: 130 },
      BankSection { bank: :right, from_m: 145, to_m: 200 },
    ],
  }
}

test "a limit that one boat wasn't measured at isn't used" {
  var survey = small()
  expect usable_limits(survey) == [8, 12]
  survey.services[1].wakes = [
    Measurement { speed_kmh: 10, height_cm: 9 },
    Measurement { speed_kmh: 16, height_cm: 20 },
  ]
  expect usable_limits(survey) == [10, 12, 16]
}

type Step = Int where 1 <= it <= 400

test "any layout makes a plan that the survey accepts" (step: Step, picks: List<(u16, u8)>) {
  survey = small()
  limits = usable_limits(survey)
  var layout = Layout(survey, step)
  for (place, choice) in picks {
    layout = layout
      .changed(:set_limit(Int(place) % layout.segments.size, limits.get(choice % 3)))
      .changed(:set_lining(Int(place) % layout.panels.size, true))
  }

  survey.check_plan(layout.plan())
}

test "walls on opposite banks aren't joined" {
  layout = Layout(small(), 100).changed(:set_lining(0, true)).changed(:set_lining(5, true))
  expect layout.plan().absorbing_walls == [
    BankSection { bank: :left, from_m: 0, to_m: 100 },
    BankSection { bank: :right, from_m: 100, to_m: 130 },
  ]
}

test "any layout of a drawn survey makes a plan that it accepts, on the step's grid" (seed: u64) {
  var rng = random.new(seed)
  survey = Survey.read(json.encode(drawn.survey(edit rng, 0)))
  step = 1 + rng.below(40)
  limits = usable_limits(survey)
  var layout = Layout(survey, step)
  for edit segment in layout.segments { segment.limit = limits.get(rng.below(limits.size + 1)) }
  for edit panel in layout.panels { panel.is_lined = rng.below(2) == 0 }
  survey.check_plan(layout.plan())

  lined = layout.fully_lined().plan()
  survey.check_plan(lined)
  for bank in Bank.all {
    for meter in 0..survey.canal.length() {
      expect (lined.absorbing_walls + survey.openings).any(
        section => section.bank == bank and section.span().has(meter)
      )
    }
  }

  for zone in lined.slow_zones {
    expect zone.from_m % step == 0 and (zone.to_m % step == 0 or zone.to_m == survey.canal.length())
  }
}
