// Runs the real main on a simulated machine, for the tests in commands/. It starts with a
// survey in canal.json.
import json
import server/scenarios { CommandResult, run_command, write_file }
import ./samples { small_json }
import ./written

// Runs one command on a survey. The command can also read `plan`, as plan.json.
pub fn run_on(survey: written.Survey, command: Str, plan: Str? = none) -> CommandResult {
  var result: CommandResult? = none
  with_survey(survey, () => {
    if plan is some(text) { write_file("plan.json", text) }
    result = run_command(command)
  })

  result else panic("the command was run")
}

// For a test that runs several commands, or looks at the files.
pub fn with_survey(survey: written.Survey, scene: fn()) {
  with_survey_json(json.encode(survey), scene)
}

pub fn with_small_survey(scene: fn()) { with_survey_json(small_json, scene) }

fn with_survey_json(survey: Str, scene: fn()) {
  scenarios.run(main, autostart: false, files: [("canal.json", survey)], scene)
}
