import ./berths { Exposure }
import ./samples { pier, small }
import ./survey { set_wave_limit, with_piers }
import ./timetable { Boarding, Trip }
import ./trace { Trace }

test "only waves during boarding count against a pier, but the highest at any time is shown" {
  var survey = with_piers(small(), small().piers + [pier("Closed", 150)])
  for i in 0..survey.piers.size { set_wave_limit(edit survey, i, 10) }
  survey.services.truncate(1)
  survey.services[0].departures = [0]
  survey.wake_seconds = 1

  // At each pier, the waves are 5 cm in the first second, and 30 cm in the next.
  exposures = survey.piers.map(_ => List.filled(1, Exposure.of_pairs([(0, 3.0), (1, 110.0)])))
  boardings: List<Boarding> = [
    Boarding { pier: 0, first: 0, last: 0 },
    Boarding { pier: 1, first: 0, last: 1 },
  ]
  trip = Trip { legs: [], boardings, duration: 0 }
  traces: List<Trace> = [Trace { trip, released: 0, endings: [], exposures, sources: [] }]
  simulation = Simulation { traces, days: List.filled_by(3, i => PierDay(survey, traces, i)) }

  expect piers_table(survey, simulation) == """
    Highest waves
    Pier      Limit  Boarding        At  Any time  Verdict
    Market  10.0 cm    5.0 cm  00:00:00   30.0 cm  ok
    Temple  10.0 cm   30.0 cm  00:00:01   30.0 cm  OVER
    Closed  10.0 cm         -         -   30.0 cm  no boat stops

    """
  expect verdict(simulation) == "Waves are over the limit during boarding at 1 pier.\n"
}
