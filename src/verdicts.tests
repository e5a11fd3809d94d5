import ./samples { clean_survey }

const million_clean = clean_survey(telling: 1_000_000)

fn judged(wanted: Verdict, findings: [Finding]) -> List<Strategy> {
  Strategy.all.filter(strategy => verdict(strategy, findings) == wanted)
}

fn refuted_by(behavior: Behavior) -> List<Strategy> {
  var findings = copy million_clean.findings
  findings[Int(each(Experiment.all))].add_violation(behavior, "once")
  judged(:refuted, findings)
}

test "clean findings support everything, and no findings support nothing" {
  expect judged(:supported, million_clean.findings) == Strategy.all
  expect judged(:inconclusive, []) == Strategy.all
  expect standing(:atomic_rename, []) == :not_run
}

test "one bad rename in a million refutes those that rename, whichever experiment saw it" {
  expect refuted_by(:atomic_rename) == [Strategy.replace_by_rename, :file_per_key]
}

test "one shared flock refutes those that take one" {
  expect refuted_by(:flock_excludes) == [Strategy.update_under_flock, :cache_by_mtime]
}

test "a behavior that few strategies need still refutes each of them" {
  (behavior, refuted): (Behavior, List<Strategy>) = each(
    (:range_lock_excludes, [:update_under_range_lock]),
    (:names_distinct, [:file_per_key]),
    (:mtime_changes, [:cache_by_mtime]),
    (:open_file_survives, [:replace_by_rename, :file_per_key]),
    (:folder_sync_accepted, [:replace_by_rename, :file_per_key]),
  )

  expect refuted_by(behavior) == refuted
}

test "every violation refutes something, apart from a filled hole" {
  behavior = each(Behavior.all)
  expect refuted_by(behavior).is_empty() == (behavior is :holes_survive_copy)
}

test "one stale read refutes everything" { expect refuted_by(:writes_visible) == Strategy.all }

test "a race needs 20 overlaps, however many trials it had" {
  var findings = copy million_clean.findings
  overlaps = each(0, 19, 20)
  findings[Int(Experiment.append_race)].telling = overlaps
  expect verdict(:append_to_journal, findings)
    == if overlaps == 20 { Verdict.supported } else { :inconclusive }
}

test "a kill experiment needs 5 kills mid-work, however many kills it had" {
  var findings = copy million_clean.findings
  mid_work = each(0, 4, 5)
  findings[Int(Experiment.journal_kill)].telling = mid_work
  expect verdict(:append_to_journal, findings)
    == if mid_work == 5 { Verdict.supported } else { :inconclusive }
}

test "an experiment that broke off supports nothing, but its violations count" {
  var findings = copy million_clean.findings
  findings[Int(Experiment.journal_kill)].trouble = "the disk is full"
  expect judged(:inconclusive, findings) == [Strategy.append_to_journal]
  findings[Int(Experiment.journal_kill)].add_violation(:journal_works, "lost")
  expect judged(:refuted, findings) == [Strategy.append_to_journal]
}
