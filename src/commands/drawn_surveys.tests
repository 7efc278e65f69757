// Runs both commands on surveys that are drawn at random, and checks their answers.
import json
import random
import server/scenarios { read_file, run_command, write_file }
import ../drawn
import ../full_model { Model, agrees }
import ../main { with_small_survey, with_survey }
import ../written { Zone }
import ./plan_checks { expect_calm, expect_minutes, row_starting, saved_plan }

test "a drawn survey's plan can be carried out, calms every boarding and shows its true minutes" (
  seed: u64,
) with scenarios {
  var rng = random.new(seed)
  survey = drawn.survey(edit rng, 0)
  step = 10 + rng.below(40)
  max_wall = [0, rng.below(100), 1000][rng.below(3)]
  options = "--step {step} --max-wall {max_wall} --wall-per-minute {[1, 300, 5000][rng.below(3)]}"
  with_survey(survey, () => {
    proposed = run_command("plan canal.json --out plan.json {options}")
    if proposed.stdout.starts_with("No plan was found") {
      expect proposed.exit_code == 1 and read_file("plan.json") is none

      // The search may miss a plan, but never one as plain as a single limit everywhere.
      for boat in survey.boats {
        if survey.services.all(service => service.boat != boat.name) { continue }
        for row in boat.wakes {
          zone = Zone { from_m: 0, to_m: drawn.length_of(survey), speed_kmh: row.speed_kmh }
          write_file("slow.json", json.encode(written.Plan { slow_zones: [zone] }))
          expect run_command("simulate canal.json --plan slow.json").exit_code != 0
        }
      }

      return
    }

    replayed = run_command("simulate canal.json --plan plan.json")
    expect proposed.exit_code == 0 and replayed.exit_code == 0
    expect proposed.stdout.ends_with(replayed.stdout)

    plan = saved_plan("plan.json")
    expect plan.absorbing_walls.sum(wall => wall.to_m - wall.from_m) <= max_wall
    expect_calm(survey, plan)
    expect_minutes(survey, plan, proposed.stdout)
  })
}

test "no possible day is rougher than the report, and the day that --why lists is as rough" (
  seed: u64,
) with scenarios {
  var rng = random.new(seed)
  var survey = drawn.survey(edit rng, 1800)
  drawn.give_margins(edit rng, edit survey)
  plan = drawn.plan(edit rng, survey)
  with_small_survey(() => {
    write_file("plan.json", json.encode(plan))
    for i, pier in survey.piers {
      printed = simulated(survey, pier.name)
      shown = heights_shown(printed, pier.name)
      for _ in 0..3 {
        found = heights_shown(simulated(drawn.possible_day(edit rng, survey), pier.name), pier.name)
        expect found.boarding <= shown.boarding and found.any_time <= shown.any_time
      }

      on_time = heights_shown(simulated(drawn.on_day(survey, (_, _) => 0), pier.name), pier.name)
      expect on_time.boarding == shown.on_time

      worst = listed_day(survey, printed)
      expect heights_shown(simulated(worst, pier.name), pier.name).boarding == shown.boarding

      var highest = 0.0
      for height in Model(worst, plan).boarding_heights(i) { highest = max(highest, height) }
      expect agrees(highest, 10.0 * shown.boarding)
    }
  })
}

test "a plan for boats that run early or late calms their worst day, and others" (seed: u64)
    with scenarios {
  var rng = random.new(seed)
  var survey = drawn.survey(edit rng, 1800)
  drawn.give_margins(edit rng, edit survey)
  with_survey(survey, () => {
    proposed = run_command("plan canal.json --out plan.json --step {10 + rng.below(40)}")
    if proposed.stdout.starts_with("No plan was found") {
      expect proposed.exit_code == 1 and read_file("plan.json") is none
      return
    }

    expect proposed.exit_code == 0
    plan = saved_plan("plan.json")
    expect_minutes(survey, plan, proposed.stdout)
    expect_calm(drawn.possible_day(edit rng, survey), plan)
    for pier in survey.piers {
      expect_calm(listed_day(survey, simulated(survey, pier.name)), plan)
    }
  })
}

// What's printed for a survey under plan.json, with --why.
fn simulated(survey: written.Survey, pier: Str) -> Text {
  write_file("day.json", json.encode(survey))
  run_command("simulate day.json --plan plan.json --why \"{pier}\"").stdout
}

// In centimeters, and 0 where no boat stops.
data Heights { on_time: F64, boarding: F64, any_time: F64 }

fn heights_shown(printed: Text, pier: Str) -> Heights {
  cells = row_starting(printed, "{pier} ").filter_map(word => word.to_float())
  match cells {
    [_, any_time] => Heights { on_time: 0.0, boarding: 0.0, any_time }
    [_, boarding, any_time] => Heights { on_time: boarding, boarding, any_time }
    [_, on_time, boarding, any_time] => Heights { on_time, boarding, any_time }
    else => panic("a row has a limit and up to three heights")
  }
}

// The day on which the boats run as --why lists them, and the rest are on time.
fn listed_day(survey: written.Survey, printed: Text) -> written.Survey {
  var rows = printed.lines().map(line => line.words().list().join(" "))
  drawn.on_day(survey, (service, departure) => {
    start = "{service.name} {departure} "
    row = rows.remove(rows.find_where(line => line.starts_with(start)) else return 0)
    words = row.trim_prefix(start).words().list()
    seconds = words[0].to_int() else return 0
    if words[2] == "early" { -seconds } else { seconds }
  })
}
