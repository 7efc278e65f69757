// The wakes command: it reads the files, runs a simulation, and prints the report.
import cli
import io
import system
import ./plan { Plan }
import ./report
import ./simulation { simulate }
import ./survey { Refusal, Survey }

// Follows boat wakes between a canal's walls, and finds what calms its piers.
type Command =
  | simulate(survey: cli.File, SimulateOptions)  // show the waves at each pier

data SimulateOptions {
  plan: cli.File?,  // with the slow zones and absorbing walls in this file
}

Command is cli.Cli
SimulateOptions is cli.Cli { plan as "--plan PLAN" }

// The ways that a run can fail. Each one holds the message for the user.
type Failure = bad_input(Text) | lost_output(Text)

fn load<T: Owned>(file: cli.File, parse: fn([u8]) -> T fails Refusal) -> T {
  source = io.read(file.path()) catch e { fail Failure.bad_input(e.unquoted()) }
  parse(source) catch e { fail Failure.bad_input("{file}: {e.message}") }
}

fn print(text: Str) {
  io.write_stdout(text) catch e { fail Failure.lost_output("the report is incomplete: {e}") }
}

fn run_simulate(survey_file: cli.File, options: SimulateOptions) -> u8 {
  survey = load(survey_file, source => Survey.read(source))
  plan = if options.plan is some(file) {
    load(file, source => survey.read_plan(source))
  } else {
    Plan {}
  }

  simulation = simulate(survey, plan)
  print(report.simulation_report(survey, simulation))
  if simulation.meets_limits() { 0 } else { 1 }
}

fn run(command: Command) -> u8 {
  match command {
    :simulate(survey, options) => run_simulate(survey, options)
  }
}

fn main() -> u8 {
  command = cli.read<Command>("wakes") catch e { return cli.report(e) }
  run(command) catch failure {
    match failure {
      :bad_input(message) => io.report(2, "wakes: {system.unquoted_line(message)}")
      :lost_output(message) => io.report(3, "wakes: {system.unquoted_line(message)}")
    }
  }
}
