import ./planner { propose }
import ./samples { small, small_with }

test "no segment or panel of a plan can be eased" {
  survey = small()
  search = Search(survey, Preferences { step: each(20, 50), wall_per_minute: each(1, 200, 2000) })
  layout = search.best_layout()
  expect is_calm(survey, layout.plan())
  for easing in search.easings(layout) { expect not is_calm(survey, layout.changed(easing).plan()) }
}

test "the plan costs little more than the cheapest of all the layouts" {
  survey = small()
  search = Search(survey, Preferences { step: 61, max_wall: 0 })
  var cheapest = F64.infinity()
  for choices in 0..3.pow(5) {
    var layout = Layout(survey, 61)
    for i in 0..5 {
      layout.segments[i].limit = search.limits.get(choices / 3.pow(i) % 3)
    }

    if is_calm(survey, layout.plan()) { cheapest = min(cheapest, search.cost(layout.plan())) }
  }

  expect cheapest <= search.cost(propose(survey, search.preferences)) <= 1.1 * cheapest
}

test "a search that spent its wall too soon starts again" {
  survey = small_with(`"limit_cm": 22`, `"limit_cm": 4.5`)
  search = Search(survey, Preferences { max_wall: 50, wall_per_minute: 100_000 })
  expect not is_calm(survey, search.calmed(Layout(survey, 50)).plan())
  expect propose(survey, search.preferences).wall_length() == 50
}
