// `plan --out` saves the plan, or says why it can't.
import json
import server/scenarios { CommandResult, check_all_or_nothing, read_file, run_command, write_file }
import ../main { run_on, with_small_survey, with_survey }
import ../samples { market, small_json }

test "a plan never overwrites its survey, and one that can't be saved exits with 3" with scenarios {
  with_small_survey(() => {
    expect run_command("plan canal.json --out ./canal.json")
      == CommandResult { exit_code: 2, stderr: "wakes: --out would overwrite the survey\n" }
    expect read_file("canal.json") == small_json
    expect run_command("plan canal.json --step 1000 --out missing/plan.json").exit_code == 3
  })
}

test "an --out in a missing folder is refused, before a search that would find nothing"
    with scenarios {
  survey = market(290, 310, 1.0)
  expect run_on(survey, "plan canal.json --out nodir/plan.json") == CommandResult {
    exit_code: 3,
    stderr: "wakes: the plan can't be saved: nodir/plan.json: its folder doesn't exist\n",
  }
}

test "an --out that's a folder, or isn't in one, is refused however it's written" with scenarios {
  (out, reason) = each(
    ("plans", "it's a folder"),
    ("plans/", "it's a folder"),
    ("nodir/", "it's a folder"),
    (".", "it's a folder"),
    ("plans/..", "it's a folder"),
    ("/nodir/plan.json", "its folder doesn't exist"),
    ("plans/nodir/plan.json", "its folder doesn't exist"),
    ("nodir/../plan.json", "its folder doesn't exist"),
    ("plans/old.json/plan.json", "its folder doesn't exist"),
  )

  with_survey(market(290, 310, each(1.0, 500.0)), () => {
    write_file("plans/old.json", "\{}")
    expect run_command("plan canal.json --step 1000 --out {out}")
      == CommandResult { exit_code: 3, stderr: "wakes: the plan can't be saved: {out}: {reason}\n" }
  })
}

test "an --out in another folder is saved, or left alone when there's no plan" with scenarios {
  with_small_survey(() => {
    write_file("plans/old.json", "old")
    write_file("strict.json", json.encode(market(290, 310, 1.0)))
    out = each("plans/old.json", "plans/new.json", "plans/../new.json")
    expect run_command("plan strict.json --step 1000 --out {out}").exit_code == 1
    expect read_file("plans/old.json") == "old"
    expect read_file("plans/new.json") is none and read_file("new.json") is none
    expect run_command("plan canal.json --step 1000 --out {out}").exit_code == 0
    expect run_command("simulate canal.json --plan {out}").exit_code == 0
  })
}

test "a plan that can't be saved is still shown in full" with scenarios {
  with_small_survey(() => {
    shown = run_command("plan canal.json --step 1000")
    write_file("plan.json", "\{}")
    scenarios.set_disk_fault(:full)
    expect run_command("plan canal.json --step 1000 --out plan.json") == CommandResult {
      exit_code: 3,
      stdout: shown.stdout,
      stderr: shown.stderr + "wakes: the plan wasn't saved: plan.json: the disk is full\n",
    }

    expect read_file("plan.json") == "\{}"
  })
}

test "whatever fails, the saved plan is the old one or the new one" with scenarios {
  with_small_survey(() => {
    write_file("plan.json", "\{}")
    check_all_or_nothing("plan canal.json --step 1000 --out plan.json")
  })
}
