import ./every_day { Line, Scene }
import ./samples { pier, small }

// The waves are 5 cm in the first second, and 30 cm in the next.
fn day(stop: (Int, Int)?) -> PierDay {
  (survey, traces) =
    Scene { lines: [Line { departures: [0], stop, wakes: [[3.0, 110.0]] }] }.staged()
  PierDay { ..PierDay(survey, traces, 0), limit: 10 }
}

test "only waves during boarding count against a pier, but the highest at any time is shown" {
  var survey = small()
  survey.piers.push(pier("Closed", 150))
  simulation = Simulation { traces: [], days: [day((0, 0)), day((0, 1)), day(none)] }

  expect piers_table(survey, simulation) == """
    Highest waves
    Pier      Limit  Boarding        At  Any time  Verdict
    Market  10.0 cm    5.0 cm  00:00:00   30.0 cm  ok
    Temple  10.0 cm   30.0 cm  00:00:01   30.0 cm  OVER
    Closed  10.0 cm         -         -   30.0 cm  no boat stops

    """
  expect verdict(simulation) == "Waves are over the limit during boarding at 1 pier.\n"
}
