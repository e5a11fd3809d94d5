import ./assessment
import ./catalog { Experiment }
import ./samples { clean_survey, pool_of }
import ./survey { Survey }

fn report_on(plan: Str, surveys: [Survey]) -> Text {
  (parts, pool) = (plans.parse(plan), pool_of(surveys))
  render(parts, assessment.judge(parts, pool), pool)
}

test "a violation cites every witness with its survey, in the order given" {
  var first = clean_survey(), last = clean_survey()
  first.findings[Int(Experiment.replace_race)].add_violation(:atomic_rename, "no file")
  first.findings[Int(Experiment.replace_kill)].add_violation(:atomic_rename, "no file")
  last.findings[Int(Experiment.rename_race)].add_violation(:atomic_rename, "no file")
  expect report_on("a: atomic-rename", [first, clean_survey(), last])
    .contains("  see replace-race in 0.json, replace-kill in 0.json, rename-race in 2.json\n")
}

test "a survey is listed with its warnings, but not its own thin races" {
  var survey = Survey { ..clean_survey(), was_interrupted: true }
  edit race = survey.findings[Int(Experiment.flock_race)]
  race.telling = 50
  race.preempted_micros = 1
  expect report_on("a: atomic-rename", [survey]).lines()[..9] == [
    "Check of /mnt/db",
    "",
    "0.json",
    "xfs (rw) on box, Linux 6.1, 4 CPUs",
    "Started 1970-01-01T00:00:00.000Z, with effort 1",
    "Racers were often preempted, as on a busy machine, so a clean race is weaker evidence.",
    "INTERRUPTED before it finished",
    "",
    "Verdicts",
  ]
}
