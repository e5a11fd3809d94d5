import ./samples { clean_survey, pool_of }
import ./survey { Survey }

fn report_on(plan: Str, surveys: [Survey]) -> Text {
  (parts, pool) = (plans.parse(plan), pool_of(surveys))
  render(parts, assessment.judge(parts, pool), pool)
}

test "a violation cites every witness with its survey, in the order given" {
  var first = clean_survey(), last = clean_survey()
  first.findings[Int(Experiment.replace_race)].add_violation(:atomic_rename, "no file")
  first.findings[Int(Experiment.replace_kill)].add_violation(:atomic_rename, "no file")
  last.findings[Int(Experiment.rename_race)].add_violation(:atomic_rename, "no file")
  expect report_on("a: atomic-rename", [first, clean_survey(), last])
    .contains("  see replace-race in 0.json, replace-kill in 0.json, rename-race in 2.json\n")
}

test "a survey is listed with its warnings, but not its own thin races" {
  var survey = Survey { ..clean_survey(), was_interrupted: true }
  edit race = survey.findings[Int(Experiment.flock_race)]
  race.telling = 50
  race.preempted_micros = 1
  expect report_on("a: atomic-rename", [survey]).lines()[..9] == [
    "Check of /mnt/db",
    "",
    "0.json",
    "xfs (rw) on box, Linux 6.1, 4 CPUs",
    "Started 1970-01-01T00:00:00.000Z, with effort 1",
    "Racers were often preempted, as on a busy machine, so a clean race is weaker evidence.",
    "INTERRUPTED before it finished",
    "",
    "Verdicts",
  ]
}

test "the thin line and Next go by a survey's order, and aren't wrapped" {
  var survey = clean_survey()
  for edit finding in survey.findings { finding.telling = 20 }
  survey.findings.reverse()
  lines = report_on("a: append-to-journal range-lock-excludes replace-by-rename", [survey]).lines()
  races = [
    "rename-race", "append-race", "create-race", "range-lock-race", "replace-race", "journal-race",
  ]
  expect lines[6]
    == "Under 200 overlaps, so a rare violation could be missed: {races.join(", ")}. Try a higher --effort."
  expect lines.last() == "  surveyor survey /mnt/db --only {races.join(" --only ")} --effort 10"
}
