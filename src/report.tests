import ./catalog { Experiment }
import ./faults { Fault }
import ./samples { clean_survey }

// The report's lines, with each run of spaces cut to one.
fn lines_of(survey: Survey) -> List<Text> {
  render(survey).lines().map(line => line.words().list().join(" "))
}

test "a verdict leads to the experiment that decided it, and to a command that reruns it" {
  var survey = clean_survey()
  survey.findings[Int(Experiment.journal_race)].add_violation(:flock_excludes, "two held it")
  lines = lines_of(survey)
  expect lines.has("update-under-flock refuted not tested")
  expect lines.has("cache-by-mtime refuted not tested")
  expect lines.has("update-under-range-lock supported not tested")
  expect lines.has("VIOLATED flock-excludes see journal-race")
  expect lines.has("Broke flock-excludes 1 time. First, two held it.")
  expect lines.has("Rerun: surveyor survey /mnt/db --only journal-race")
}

test "a race that never overlapped says so" {
  var survey = clean_survey()
  survey.findings[Int(Experiment.rename_race)].telling = 0
  lines = lines_of(survey)
  expect lines.has("replace-by-rename inconclusive not tested")
  expect lines.has("rename-race: inconclusive")
  expect lines.has("Trials: 5,000, overlaps: 0, where a clean result needs 20")
}

test "whatever was found, power loss is only ever called untested" (findings: List<Finding>) {
  var survey = clean_survey()
  survey.findings.extend(findings)
  lines = lines_of(survey)
  for strategy in Strategy.all {
    expect lines.any(
      line => line.starts_with("{label(strategy.name)} ") and line.ends_with(" not tested")
    )
  }

  expect lines.join(" ").contains(power_loss_notice)
}

test "no experiment or strategy speaks of power or durability" {
  text = render(clean_survey()).lower_ascii()
  expect text.count("power") == 2  // the column and the notice
  expect not text.contains("durab")
}

test "a fault is announced at the top, and is part of each rerun" {
  fault = each(Fault.all)
  lines = lines_of(Survey { ..clean_survey(), faults: [fault], effort: 3 })
  expect lines[3].starts_with("DEMONSTRATION")
  expect lines.has(
    "Rerun: surveyor survey /mnt/db --only names --effort 3 --fault {label(fault.name)}"
  )
  expect not render(clean_survey()).contains("DEMONSTRATION")
}

test "a survey on one CPU warns that its races are weak" {
  var survey = clean_survey()
  survey.site.cpus = each(1, 2)
  expect render(survey).contains("With one CPU") == (survey.site.cpus == 1)
}

test "a survey warns if preempted turns took a fifth of any race's time" {
  preempted_micros = each(0, 199, 200, 1000)
  var survey = clean_survey()
  survey.findings[Int(Experiment.rename_race)].turn_micros = 1_000_000
  survey.findings[Int(Experiment.overwrite_race)] = Finding {
    experiment: :overwrite_race,
    turn_micros: 1000,
    preempted_micros,
  }

  lines = lines_of(survey)
  is_crowded = preempted_micros >= 200
  expect lines[3].starts_with("Racers were often preempted") == is_crowded
  expect lines.count(line => line.starts_with("Its racers were often"))
    == if is_crowded { 1 } else { 0 }
}

test shell_word {
  "/mnt/db-1"      => "/mnt/db-1"
  "/mnt/ann's $db" => `'/mnt/ann'\''s $db'`
  "/a\nb"          => `$'/a\x0ab'`
  "/a\u{10feff}"   => `$'/a\xff'`
}
