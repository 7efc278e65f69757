import ./plan { Plan }
import ./samples { small }

fn traced(survey: Survey, service: Int, part: Span) -> Trace {
  water = Water { canal: survey.canal, banks: survey.banks(Plan {}), lifetime: survey.lifetime }
  trip = survey.services[service].trip(survey.canal.length(), [])
  Trace(survey, water, trip, survey.services[service].direction, part)
}

test "a trip releases two packets in each meter" {
  survey = small()
  expect traced(survey, each(0, 1), survey.canal.span).released == 2 * 301
  expect traced(survey, each(0, 1), Span { from: 170, to: 200 }).released == 2 * 30
}

test "a pier's waves come from the side that the boat comes from" {
  survey = small()
  market = survey.piers[0]
  outbound = traced(survey, 0, survey.canal.span).sources[0] else panic("waves reach the pier")
  inbound = traced(survey, 1, survey.canal.span).sources[0] else panic("waves reach the pier")
  expect outbound.from == 0 and market.from_m < outbound.to <= market.to_m
  expect market.from_m <= inbound.from < market.to_m and inbound.to > 150
}

test "a pier's sources alone give it all of its waves" {
  survey = small()
  (service, pier) = (each(0, 1), each(0, 1))
  whole = traced(survey, service, survey.canal.span)
  sources = whole.sources[pier] else panic("waves reach the pier")
  expect traced(survey, service, sources).exposures[pier] == whole.exposures[pier]
}
