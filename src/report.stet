// The text that the commands print.
import unicode
import ./census { Census, closing_time }
import ./pier_day { PierDay }
import ./simulation { Simulation }
import ./survey { Survey }

pub fn simulation_report(survey: Survey, simulation: Simulation) -> Text {
  [piers_table(survey, simulation), packets_line(survey, simulation), verdict(simulation)].join(
    "\n"
  )
}

fn piers_table(survey: Survey, simulation: Simulation) -> Text {
  var rows: List<List<Text>> = [["Pier", "Limit", "Boarding", "At", "Any time", "Verdict"]]
  for i, day in simulation.days {
    peak = day.boarding_peak()
    rows.push([
      survey.piers[i].name,
      centimeters(day.limit.units),
      peak.map(highest => centimeters(highest.millimeters)) else "-",
      peak.map(highest => clock(highest.second)) else "-",
      centimeters(day.highest()),
      pier_verdict(day),
    ])
  }

  "Highest waves\n" + unicode.format_table(rows, [:left, :right, :right, :right, :right])
}

fn pier_verdict(day: PierDay) -> Str {
  if day.boardings.is_empty() { "no boat stops" } else if day.meets_limit() { "ok" } else { "OVER" }
}

fn packets_line(survey: Survey, simulation: Simulation) -> Text {
  census = Census(survey.services, simulation.traces)
  closing = closing_time(survey.services, simulation.traces).floor().to_int()
    else panic("a trip's time is finite")
  """
    {census.released.with_commas()} packets were released. When the last boat left, at {clock(closing)},
    {census.traveling.with_commas()} were traveling, {census.faded.with_commas()} had faded and {census.gone.with_commas()} were gone from the canal.

    """
}

fn verdict(simulation: Simulation) -> Text {
  if simulation.meets_limits() { return "Every pier meets its limit during boarding.\n" }
  over = simulation.days.count(day => not day.meets_limit())
  "Waves are over the limit during boarding at {over.with_noun("pier", "piers")}.\n"
}

fn centimeters(millimeters: Int) -> Text { "{millimeters / 10}.{millimeters % 10} cm" }

// The hours go on past 24 for a trip that ends after midnight.
fn clock(second: Int) -> Text {
  "{(second / 3600).zero_pad(2)}:{(second / 60 % 60).zero_pad(2)}:{(second % 60).zero_pad(2)}"
}

expect centimeters(5) == "0.5 cm" and centimeters(120) == "12.0 cm"
expect clock(59) == "00:00:59" and clock(24 * 3600 + 61) == "24:01:01"
