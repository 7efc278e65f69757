// The text that the commands print.
import parallel
import unicode
import ./census { Census, closing_time }
import ./clock_time { clock_text }
import ./effects { Effect, effects }
import ./peak { boarding_peak }
import ./pier_day { PierDay }
import ./plan { Plan }
import ./simulation { Simulation, simulate }
import ./survey { Survey }
import ./timetable { micros_per_second }
import ./units { speed_text }

pub fn simulation_report(survey: Survey, simulation: Simulation) -> Text {
  [piers_table(survey, simulation), packets_line(survey, simulation), verdict(simulation)].join(
    "\n"
  )
}

pub fn plan_report(survey: Survey, plan: Plan) -> Text {
  simulation = simulate(survey, plan)
  waves = simulation_report(survey, simulation)
  if plan == Plan {} {
    return "No slow zones or absorbing walls are needed.\n\n{waves}"
  }

  [
    measures_table(survey, effects(survey, plan, simulation)),
    "The plan has {plan.wall_length().with_commas()} m of absorbing wall.\n",
    trips_table(survey, plan, simulation),
    waves,
  ].join("\n")
}

// It doesn't show the measures, so that nobody takes them for a proposal.
pub fn no_plan_report(survey: Survey, closest: Plan) -> Text {
  "No plan was found that meets every limit. This is where the search ended.\n\n"
    + piers_table(survey, simulate(survey, closest))
}

// Which boats make the highest wave during boarding at one pier.
pub fn why_report(survey: Survey, simulation: Simulation, pier: Int) -> Text {
  name = survey.piers[pier].name
  peak = boarding_peak(survey, simulation.traces, pier, simulation.days[pier])
    else return "No boat stops at {name}.\n"

  var rows: List<List<Text>> = [["Service", "Departure", "Running", "Alone"]]
  for cause in peak.causes(survey, simulation.traces, pier) {
    rows.push([
      survey.services[cause.sailing.service].name,
      clock_text(cause.sailing.departure),
      running(cause.move),
      centimeters(cause.millimeters),
    ])
  }

  "Boats behind the highest wave during boarding at {name}\n"
    + unicode.format_table(rows, [:left, :right, :right, :right])
}

fn measures_table(survey: Survey, measures: [Effect]) -> Text {
  var rows: List<List<Text>> = [["Measure", "From", "To", "Minutes added", "Calms most"]]
  for effect in measures {
    (name, span) = match effect.measure {
      :slow_zone(zone) => ("Slow to {speed_text(zone.speed_kmh)}", zone.span())
      :absorbing_wall(wall) => ("Absorbing wall, {wall.bank.name} bank", wall.span())
    }

    relief = effect.relief.map(relief => {
      "{survey.piers[relief.pier].name}, {centimeters(relief.without)} to {centimeters(relief.planned)}"
    })

    rows.push([name, "{span.from} m", "{span.to} m", minutes_range(effect.delays), relief else "-"])
  }

  unicode.format_table(rows, [:left, :right, :right, :right])
}

fn trips_table(survey: Survey, plan: Plan, simulation: Simulation) -> Text {
  var rows: List<List<Text>> = [["Service", "Minutes added", "Minutes in all"]]
  for i, service in survey.services {
    added = service.total_delay(plan.slow_zones)
    rows.push([service.name, minutes(added), minutes(simulation.traces[i].trip.duration)])
  }

  unicode.format_table(rows, [:left, :right, :right])
}

// One column of the table of piers, with a cell for each pier.
data Column { heading: Text, align: unicode.Align = :right, cells: List<Text> }

fn piers_table(survey: Survey, simulation: Simulation) -> Text {
  days = simulation.days
  peaks = parallel.filled_by(days.size, i => boarding_peak(survey, simulation.traces, i, days[i]))

  var columns: List<Column> = [
    Column { heading: "Pier", align: :left, cells: survey.piers.map(pier => pier.name) },
    Column { heading: "Limit", cells: days.map(day => centimeters(day.limit.units)) },
  ]

  if survey.has_margins() { columns.push(on_time_column(survey, simulation)) }
  columns.append([
    Column { heading: "Boarding", cells: peaks.map(peak => height_cell(peak?.millimeters)) },
    Column { heading: "At", cells: peaks.map(peak => time_cell(peak?.second)) },
    Column { heading: "Any time", cells: days.map(day => centimeters(day.highest())) },
    Column { heading: "Verdict", align: :left, cells: days.map(day => pier_verdict(day)) },
  ])

  title = if survey.has_margins() {
    "Highest waves, with boats early or late"
  } else {
    "Highest waves"
  }

  "{title}\n{table_of(columns, days.size)}"
}

fn on_time_column(survey: Survey, simulation: Simulation) -> Column {
  punctual = survey.without_margins()
  cells = List.filled_by(survey.piers.size, pier => {
    height_cell(PierDay(punctual, simulation.traces, pier).boarding_height())
  })

  Column { heading: "On time", cells }
}

fn table_of(columns: [Column], row_count: Int) -> Text {
  var rows: List<List<Text>> = [columns.map(column => column.heading)]
  for row in 0..row_count { rows.push(columns.map(column => column.cells[row])) }
  unicode.format_table(rows, columns.map(column => column.align))
}

// These two cells are a dash at a pier where no boat stops.
fn height_cell(millimeters: Int?) -> Text { centimeters(millimeters else return "-") }
fn time_cell(second: Int?) -> Text { clock_text(second else return "-") }

fn pier_verdict(day: PierDay) -> Str {
  if day.boardings.is_empty() { "no boat stops" } else if day.meets_limit() { "ok" } else { "OVER" }
}

fn packets_line(survey: Survey, simulation: Simulation) -> Text {
  census = Census(survey.services, simulation.traces)
  closing = closing_time(survey.services, simulation.traces) / micros_per_second
  """
    {census.released.with_commas()} packets were released. When the last boat left, at {clock_text(closing)},
    {census.traveling.with_commas()} were traveling, {census.faded.with_commas()} had faded and {census.gone.with_commas()} were gone from the canal.

    """
}

fn verdict(simulation: Simulation) -> Text {
  if simulation.meets_limits() { return "Every pier meets its limit during boarding.\n" }
  over = simulation.days.count(day => not day.meets_limit())
  "Waves are over the limit during boarding at {over.with_noun("pier", "piers")}.\n"
}

fn centimeters(millimeters: Int) -> Text { "{millimeters / 10}.{millimeters % 10} cm" }

fn running(move: Int) -> Text {
  if move == 0 { "on time" } else if move > 0 { "{move} s late" } else { "{-move} s early" }
}

fn minutes(micros: Int) -> Text { (F64(micros) / F64(60 * micros_per_second)).to_fixed(2) }

// Services at different speeds lose different times in the same zone.
fn minutes_range(delays: [Int]) -> Text {
  least = minutes(delays.min() else panic("a survey has a service"))
  most = minutes(delays.max() else panic("a survey has a service"))
  if least == most { most } else { "{least} to {most}" }
}

expect centimeters(5) == "0.5 cm" and centimeters(120) == "12.0 cm"
