import ./faults { Fault }
import ./samples { clean_survey, lines_of, passed }

test "a verdict leads to the experiment that decided it, and to a command that reruns it" {
  var survey = clean_survey()
  survey.findings[Int(Experiment.journal_race)].add_violation(:flock_excludes, "two held it")
  lines = lines_of(render(survey))
  expect lines.has("update-under-flock refuted not tested")
  expect lines.has("cache-by-mtime refuted not tested")
  expect lines.has("update-under-range-lock supported not tested")
  expect lines.has("VIOLATED flock-excludes see journal-race")
  expect lines.has("Broke flock-excludes 1 time. First, two held it.")
  expect lines.has("Rerun: surveyor survey /mnt/db --only journal-race")
}

test "a race that never overlapped says so" {
  var survey = clean_survey()
  survey.findings[Int(Experiment.rename_race)].telling = 0
  lines = lines_of(render(survey))
  expect lines.has("replace-by-rename inconclusive not tested")
  expect lines.has("rename-race: inconclusive")
  expect lines.has("Trials: 5,000, overlaps: 0, where a clean result needs 20")
}

test "whatever was found, power loss is only ever called untested" (findings: List<Finding>) {
  var survey = clean_survey()
  survey.findings.extend(findings)
  lines = lines_of(render(survey))
  for strategy in Strategy.all {
    expect lines.any(
      line => line.starts_with("{label(strategy.name)} ") and line.ends_with(" not tested")
    )
  }

  expect lines.join(" ").contains(power_loss_notice)
}

test "no experiment or strategy speaks of power or durability" {
  text = render(clean_survey()).lower_ascii()
  expect text.count("power") == 2  // the column and the notice
  expect not text.contains("durab")
}

test "a fault is announced at the top, and is part of each rerun" {
  fault = each(Fault.all)
  lines = lines_of(render(Survey { ..clean_survey(), faults: [fault], effort: 3 }))
  expect lines[3].starts_with("DEMONSTRATION")
  expect lines.has(
    "Rerun: surveyor survey /mnt/db --only names --effort 3 --fault {label(fault.name)}"
  )
  expect not render(clean_survey()).contains("DEMONSTRATION")
}

test "a survey on one CPU warns that its races are weak" {
  var survey = clean_survey()
  survey.site.cpus = each(1, 2)
  expect render(survey).contains("With one CPU") == (survey.site.cpus == 1)
}

test "a survey warns if preempted turns took a fifth of any race's time" {
  preempted_micros = each(0, 199, 200, 1000)
  var survey = clean_survey()
  survey.findings[Int(Experiment.rename_race)].turn_micros = 1_000_000
  survey.findings[Int(Experiment.overwrite_race)] = Finding {
    experiment: :overwrite_race,
    turn_micros: 1000,
    preempted_micros,
  }

  lines = lines_of(render(survey))
  is_crowded = preempted_micros >= 200
  expect lines[3].starts_with("Racers were often preempted") == is_crowded
  expect lines.count(line => line.starts_with("Its racers were often"))
    == if is_crowded { 1 } else { 0 }
}

// The lines between the one that says when it started and the verdicts.
fn warnings(survey: Survey) -> List<Text> {
  lines = lines_of(render(survey))
  lines[3..(lines.find("") else panic("a blank line comes before the verdicts"))]
}

fn thin_line(names: Str) -> Text {
  "Under 200 overlaps, so a rare violation could be missed: {names}. Try a higher --effort."
}

test "the races that passed on 20 to 199 overlaps are named at the top" {
  findings = [
    passed(:rename_race, 19),
    passed(:create_race, 200),
    passed(:replace_race, 20),
    passed(:journal_race, 199),
  ]

  expect warnings(Survey { ..clean_survey(), findings })
    == [thin_line("replace-race, journal-race")]
}

test "a thin race still supports its strategy" {
  findings = [
    passed(:append_race, 1731),
    passed(:write_kill, 8),
    passed(:visibility, 200),
    passed(:file_sync, 1),
    passed(:journal_race, 24),
    passed(:journal_kill, 18),
  ]

  survey = Survey { ..clean_survey(), findings }
  expect warnings(survey) == [thin_line("journal-race")]
  expect lines_of(render(survey)).has("append-to-journal supported not tested")
}

test "a kill isn't thin, and nor is a race that saw a violation or broke off" {
  var findings = [passed(:flock_kill, 5), passed(:replace_race, 50), passed(:flock_update_race, 50)]
  findings[1].add_violation(:writes_visible, "a reader missed a save that had already finished")
  findings[2].trouble = "a lock wasn't granted in 30s"
  expect warnings(Survey { ..clean_survey(), findings }) == []
}

test "thin races come after the warning about CPUs, and before an interruption and faults" {
  var survey = Survey { ..clean_survey(), faults: [:rename_gap], was_interrupted: true }
  survey.site.cpus = 1
  survey.findings = [passed(:append_race, 23), passed(:replace_race, 3)]
  survey.findings[1].charge([:atomic_rename, :replace_works], "a reader found no file")
  survey.findings[1].trouble = "the survey was interrupted"
  lines = warnings(survey)
  expect lines[0].starts_with("With one CPU") and lines[1] == thin_line("append-race")
  expect lines[2].starts_with("INTERRUPTED") and lines[3].starts_with("DEMONSTRATION")
}

test "thin races are named on one line in the report's order, after the warning about preemption" {
  findings = [
    Finding { ..passed(:range_update_race, 150), turn_micros: 1000, preempted_micros: 200 },
    passed(:flock_update_race, 160),
    passed(:rename_race, 200),
    passed(:journal_race, 85),
    passed(:append_race, 40),
  ]

  lines = warnings(Survey { ..clean_survey(), findings, effort: 10 })
  expect lines[0].starts_with("Racers were often preempted")
  expect lines[1..]
    == [thin_line("range-update-race, flock-update-race, journal-race, append-race")]
}

test shell_word {
  "/mnt/db-1"      => "/mnt/db-1"
  "/mnt/ann's $db" => `'/mnt/ann'\''s $db'`
  "/a\nb"          => `$'/a\x0ab'`
  "/a\u{10feff}"   => `$'/a\xff'`
}
