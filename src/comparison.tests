import ./catalog { Experiment }
import ./samples { clean_survey, lines_of }

test "surveys that differ only in their counts are the same" {
  var longer = clean_survey()
  for edit finding in longer.findings { finding.add_trials(900, 70) }
  comparison = compare(clean_survey(), longer)
  expect comparison.is_same
  expect lines_of(comparison.text).count(line => line == "None.") == 2
  expect lines_of(comparison.text).join(" ").contains(report.power_loss_notice)
}

test "a changed verdict is traced to its behavior and its experiment" {
  var worse = clean_survey()
  worse.findings[Int(Experiment.flock_kill)].add_violation(:flock_excludes, "granted twice")
  comparison = compare(clean_survey(), worse)
  lines = lines_of(comparison.text)
  expect not comparison.is_same
  expect lines.has("update-under-flock supported refuted because of flock-excludes")
  expect lines.has("append-to-journal supported supported")
  expect lines.has("flock-excludes held VIOLATED see flock-kill")
  expect comparison.text.contains("A clean run doesn't undo a violation.")
}

test "what one survey didn't run or measure isn't taken to agree" {
  var full = clean_survey()
  full.findings[Int(Experiment.timestamps)].measure("precision", "2 s")
  lines = lines_of(compare(Survey { ..clean_survey(), findings: [] }, full).text)
  expect lines.has("mtime-changes not run held see timestamps")
  expect lines.has("precision not measured 2 s")
}

test "a measurement alone makes a difference" {
  var a = clean_survey(), b = clean_survey()
  a.findings[0].measure("precision", "1 ns")
  b.findings[0].measure("precision", "2 s")
  expect not compare(a, b).is_same
}

test "a fault in either survey is announced" {
  (real, staged) = (clean_survey(), Survey { ..clean_survey(), faults: [:rename_gap] })
  expect compare(real, staged).text.contains("DEMONSTRATION")
  expect compare(staged, real).text.contains("DEMONSTRATION")
}

test "a thin race is named on its own side, and makes no difference" {
  var thin = clean_survey()
  thin.findings[Int(Experiment.journal_race)].telling = 24
  is_first = each(false, true)
  comparison = if is_first { compare(thin, clean_survey()) } else { compare(clean_survey(), thin) }
  expect comparison.is_same
  expect comparison.text.count("Under 200") == 1
  expect lines_of(comparison.text)[if is_first { 3 } else { 7 }]
    == "Under 200 overlaps, so a rare violation could be missed: journal-race. Try a higher --effort."
}
