import ./pier_day { Window }
import ./samples { pier, small }
import ./timeline { Timeline }

// The waves are 5 cm in the first second, and 30 cm in the next.
fn day(boardings: [Window]) -> PierDay {
  PierDay { limit: 10, waves: Timeline { densities: [3.0, 110.0] }, boardings: copy boardings }
}

test "only waves during boarding count against a pier, but the highest at any time is shown" {
  var survey = small()
  survey.piers.push(pier("Closed", 150))
  simulation = Simulation {
    traces: [],
    days: [day([Window { first: 0, last: 0 }]), day([Window { first: 0, last: 1 }]), day([])],
  }

  expect piers_table(survey, simulation) == """
    Highest waves
    Pier      Limit  Boarding        At  Any time  Verdict
    Market  10.0 cm    5.0 cm  00:00:00   30.0 cm  ok
    Temple  10.0 cm   30.0 cm  00:00:01   30.0 cm  OVER
    Closed  10.0 cm         -         -   30.0 cm  no boat stops

    """
  expect verdict(simulation) == "Waves are over the limit during boarding at 1 pier.\n"
}
