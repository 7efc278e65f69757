// The wakes command: it reads the files, runs a simulation or a search, and prints the report.
import cli
import io
import json
import system
import unix { FileInfo }
import ./plan { Plan }
import ./planner { propose }
import ./preferences { Length, Preferences, Step, default_step, default_wall_per_minute }
import ./report
import ./simulation { simulate }
import ./survey { Refusal, Survey }
import ./units { Meters }
import ./warnings { Warning }

// Follows boat wakes between a canal's walls, and finds what calms its piers.
type Command =
  | simulate(survey: cli.File, SimulateOptions)  // show the waves at each pier
  | plan(survey: cli.File, PlanOptions)          // propose slow zones and absorbing walls

data SimulateOptions {
  plan: cli.File?,  // with the slow zones and absorbing walls in this file
  why: Text?,       // also list the boats behind the highest wave during boarding at this pier
}

data PlanOptions {
  out: cli.File?,     // also save the plan in this file
  max_wall: Meters?,  // build at most this much absorbing wall
  // the wall that's worth a minute a trip
  wall_per_minute: Length = default_wall_per_minute,
  step: Step = default_step,  // begin and end zones and walls at multiples of this
  join: Meters?,  // join slow zones that are at most this far apart, if the piers' limits allow
}

Command is cli.Cli
SimulateOptions is cli.Cli { plan as "--plan PLAN", why as "--why PIER" }

PlanOptions is cli.Cli {
  out as "--out PLAN",
  max_wall as "--max-wall METERS",
  wall_per_minute as "--wall-per-minute METERS",
  step as "--step METERS",
  join as "--join METERS"
}

fn PlanOptions.preferences(self) -> Preferences {
  Preferences { step: @step, max_wall: @max_wall, wall_per_minute: @wall_per_minute, join: @join }
}

// Only a plan that the planner has checked is ever saved or shown as a proposal.
claim before save_plan(_, saved) {
  any propose(_, _) returned proposed { proposed == saved }
}

claim before report.plan_report(_, shown) {
  any propose(_, _) returned proposed { proposed == shown }
}

claim never uses io.save except [save_plan]

// The ways that a run can fail. Each one holds the message for the user.
type Failure = bad_input(Text) | lost_output(Text)

// Returns the exit code.
fn report_failure(failure: Failure) -> u8 {
  match failure {
    :bad_input(message) => io.report(2, "wakes: {system.unquoted_line(message)}")
    :lost_output(message) => io.report(3, "wakes: {system.unquoted_line(message)}")
  }
}

fn load<T: Owned>(file: cli.File, parse: fn([u8]) -> T fails Refusal) -> T {
  source = io.read(file.path()) catch e { fail Failure.bad_input(e.unquoted()) }
  parse(source) catch e { fail Failure.bad_input("{file}: {e.message}") }
}

fn print(text: Str) {
  io.write_stdout(text) catch e { fail Failure.lost_output("the report is incomplete: {e}") }
}

fn warn_of(all: [Warning]) {
  for warning in all { warn(warning) }
}

fn warn(warning: Warning) {
  Log.line("wakes: warning: {system.unquoted_line(warning.message())}")
}

fn run_simulate(survey_file: cli.File, options: SimulateOptions) -> u8 {
  // A plan that the operator wrote is never simulated unless it can be carried out.
  claim before simulate(surveyed, tried) { surveyed.accepts(tried) }

  survey = load(survey_file, source => Survey.read(source))
  plan = if options.plan is some(file) {
    load(file, source => survey.read_plan(source))
  } else {
    Plan {}
  }

  why: Int? = if options.why is some(name) { pier_named(survey, name) } else { none }

  warn_of(warnings.about_survey(survey))
  simulation = simulate(survey, plan)
  print(report.simulation_report(survey, simulation))
  if why is some(pier) { print("\n" + report.why_report(survey, simulation, pier)) }
  if simulation.meets_limits() { 0 } else { 1 }
}

fn pier_named(survey: Survey, name: Str) -> Int {
  survey.piers.find_where(pier => pier.name == name)
    else fail Failure.bad_input("--why: no pier is named \"{name}\"")
}

fn run_plan(survey_file: cli.File, options: PlanOptions) -> u8 {
  // The plan is held to the wall that the operator allowed, and only joined as they asked.
  claim before propose(_, asked) {
    asked.max_wall == options.max_wall and asked.join == options.join
  }

  // Only one plan is proposed, so the one that's saved is the one that's shown.
  claim propose.calls.size <= 1

  // A plan that was found is always shown, whatever else fails.
  claim after propose(_, _) returned found { print_plan(plan: found) called }

  // The operator doesn't wait through a search to hear of a bad --out, or for the warnings.
  claim before propose(surveyed, _) {
    (options.out is none or check_out returned _)
      and every warning in warnings.about_survey(surveyed) { warn(warning) called }
  }

  // The operator is always told when the plan will count on boats being on time to the second.
  claim before propose(surveyed, _) { surveyed.has_margins() or warn(warning: :no_margins) called }

  survey = load(survey_file, source => Survey.read(source))
  if options.out is some(out) { check_out(out, survey_file) }
  warn_of(warnings.before_search(survey))
  plan = propose(survey, options.preferences()) catch e {
    print(report.no_plan_report(survey, e.closest))
    return 1
  }

  warn_of(warnings.after_search(plan, options.join))
  if options.out is some(out) {
    save_and_print(survey, plan, out)
  } else {
    print_plan(survey, plan)
  }

  0
}

// It neither makes nor changes the file, since the search may find no plan.
fn check_out(out: cli.File, survey_file: cli.File) {
  {
    if io.is_same_file(out.path(), survey_file.path()) {
      fail Failure.bad_input("--out would overwrite the survey")
    }

    if out.text().ends_with("/") or io.stat(out.path())?.kind == :folder {
      fail Failure.lost_output("the plan can't be saved: {out}: it's a folder")
    }
  } catch io.Error(e) {
    fail Failure.lost_output(e.unquoted())
  }

  // The program's limits allow this, and not a `stat` of the folder itself. Any other failure is
  // left for the save to report.
  if FileInfo.open_parent(out.path(), :read) is :failed(:missing | :not_folder) {
    fail Failure.lost_output("the plan can't be saved: {out}: its folder doesn't exist")
  }
}

// The plan is shown even if it can't be saved, so that the search isn't wasted.
fn save_and_print(survey: Survey, plan: Plan, out: cli.File) {
  save_plan(out.path(), plan) catch not_saved {
    print_plan(survey, plan) catch not_shown { _ = report_failure(not_shown) }
    fail not_saved
  }

  print_plan(survey, plan)
}

fn print_plan(survey: Survey, plan: Plan) { print(report.plan_report(survey, plan)) }

fn save_plan(path: Path, plan: Plan) {
  // The file holds this very plan.
  claim before io.save(_, contents, _) { json.means(contents, plan) }

  io.save(path, json.pretty(json.encode(plan)) + "\n") catch e {
    fail Failure.lost_output("the plan wasn't saved: {e.unquoted()}")
  }
}

fn run(command: Command) -> u8 {
  match command {
    :simulate(survey, options) => run_simulate(survey, options)
    :plan(survey, options) => run_plan(survey, options)
  }
}

fn main() -> u8 {
  command = cli.read<Command>("wakes") catch e { return cli.report(e) }
  run(command) catch failure { report_failure(failure) }
}
