// The command line: survey, show, compare and clean. check.tests has the command check.
import server/scenarios { CommandResult, read_file, run_command }
import ./evidence { Finding }
import ./machine { say, staged_worker, with_db }
import ./samples { clean_survey, passed, saved_survey, survey_at }

test "a survey reports, and leaves the folder as it was" with scenarios {
  with_db(() => {
    result = run_command("survey db --only names --only file-sync --fault refused-sync")
    expect (result.exit_code, result.stderr) == (0, "")
    expect result.stdout.contains("\nnames: no violation\n")
    expect result.stdout.contains("\nfile-sync: VIOLATION\n")
    expect result.stdout.contains("\nappend-to-journal: refuted\n")
    expect not result.stdout.contains("\ndeletion: ")
    expect read_file("db/main") == "mine"
    expect run_command("clean db").stdout == "Nothing to clean.\n"
  })
}

test "a survey needs a folder that exists, and an effort of at least 1" with scenarios {
  with_db(() => {
    result = run_command(each("survey absent", "survey db/main", "survey db --effort 0"))
    expect (result.exit_code, result.stdout) == (2, "")
  })
}

// Says that it has done each order, and does none.
fn idle_worker() -> u8 {
  staged_worker(_ => {
    say(:done)
    true
  })
}

test "a write that never shows is noticed by the old handle and by the new, every time"
    with scenarios {
  with_db(workers: idle_worker, () => {
    expect run_command("survey db --only visibility").stdout
      .contains("Broke writes-visible 200 times.")
  })
}

test "a saved survey shows the same report, faults and all" with scenarios {
  with_db(() => {
    first = run_command("survey db --only names --only deletion --fault folded-case --save a.json")
    expect first.stdout.contains("DEMONSTRATION")
    expect run_command("show a.json") == first
  })
}

test "a name that's taken is refused before the survey begins" with scenarios {
  with_db(() => {
    scenarios.write_file("taken.json", "mine\n")
    result = run_command("survey db --only names --save taken.json")
    expect (result.exit_code, result.stdout) == (2, "")
    expect result.stderr.contains("taken.json")
    expect read_file("taken.json") == "mine\n" and read_file("db/main") == "mine"
  })
}

test "a save never replaces a file, and one that fails still reports" with scenarios {
  with_db(() => {
    refused = run_command("survey db --only names --save db/main")
    expect (refused.exit_code, refused.stdout) == (2, "")
    expect read_file("db/main") == "mine"

    unsaved = run_command("survey db --only names --save absent/a.json")
    expect unsaved.exit_code == 2 and unsaved.stdout.contains("names: no violation")
    expect unsaved.stderr.starts_with("surveyor: the survey wasn't saved")
  })
}

test "show reads a saved survey, and refuses one that makes no sense" with scenarios {
  broken = each(
    saved_survey[..100],
    saved_survey.replace(`"trials":90`, `"trials":29`),
    saved_survey.replace(`"trials":90,"telling":30`, `"trials":19,"telling":20`),
    saved_survey.replace(`"count":1`, `"count":0`),
    saved_survey.replace(`"faults":[],`, ""),
    saved_survey.replace("violations", "violation"),
    saved_survey.replace("atomic_append", "survives_power_loss"),
  )

  scenarios.run(main, autostart: false, files: [("good", saved_survey), ("bad", broken)], () => {
    expect run_command("show good").stdout.contains("append-to-journal: refuted")
    result = run_command("show bad")
    expect (result.exit_code, result.stdout) == (2, "")
    expect result.stderr.contains("\"bad\" isn't a saved survey")
  })
}

const disk = "ext4 (rw,relatime; rw)"
const share = "cifs (rw,relatime; rw,vers=3.1.1)"

fn survey_of(folder: Str, file_system: Str, findings: [Finding], effort: Effort = 1) -> Survey {
  var survey = survey_at(9, effort, findings)
  survey.site.folder = folder
  survey.site.file_system = file_system
  survey
}

// Saves the surveys as 0.json, 1.json and so on, and runs the command on them.
fn expect_report(command: Str, surveys: [Survey], expected: CommandResult) {
  with_db(() => {
    for index, survey in surveys { scenarios.write_file("{index}.json", json.encode(survey)) }
    expect run_command(command) == expected
  })
}

const names_report: Str = embed "golden/show_names.txt"

test "show prints a whole report, with its measurements and a quoted rerun" with scenarios {
  var names = Finding { experiment: :names, trials: 10, telling: 9 }
  names.add_violation(:names_distinct, "names that differ by ASCII case collided", 2)
  names.measure("names that differ by ASCII case", "collide")
  names.measure("names that differ by a trailing dot", "collide")
  names.measure("names that differ by a colon for an underscore", "refused")
  survey = survey_of("/mnt/the team's db", share, [names], effort: 3)
  expect_report("show 0.json", [survey], CommandResult { stdout: names_report })
}

test "compare exits with 0 for the same, 1 for a difference and 2 for an error" with scenarios {
  other = saved_survey.replace(`"value":"v"`, `"value":"w"`)
  scenarios.run(main, autostart: false, files: [("a", saved_survey), ("b", other)], () => {
    expect run_command("compare a a").exit_code == 0
    expect run_command("compare a b").exit_code == 1
    expect run_command("compare a absent").exit_code == 2
  })
}

fn timestamps(trials: Size, precision: Str) -> Finding {
  var finding = Finding { experiment: :timestamps, trials, telling: trials }
  finding.measure("precision of a stored time", precision)
  finding
}

const verdicts_comparison: Str = embed "golden/compare_verdicts.txt"

test "compare traces each changed verdict to a behavior that broke, fell short or wasn't run"
    with scenarios {
  var a = survey_of("/srv/db", disk, clean_survey().findings)
  a.findings[Int(Experiment.timestamps)] = timestamps(200, "1 ns")
  a.findings[Int(Experiment.names)].measure("names that differ by ASCII case", "distinct")

  var b = survey_of("/mnt/share", share, clean_survey().findings)
  edit names = b.findings[Int(Experiment.names)]
  names.add_violation(:names_distinct, "names that differ by ASCII case collided", 2)
  names.measure("names that differ by ASCII case", "collide")
  b.findings[Int(Experiment.journal_kill)] = passed(:journal_kill, 4)
  b.findings.retain(finding => finding.experiment is not :timestamps)

  expected = CommandResult { exit_code: 1, stdout: verdicts_comparison }
  expect_report("compare 0.json 1.json", [a, b], expected)
}

const measurements_comparison: Str = embed "golden/compare_measurements.txt"

test "compare shows a measurement that differs, though no behavior does" with scenarios {
  a = survey_of("/srv/db", disk, [timestamps(200, "1 ns")])
  b = survey_of("/mnt/share", share, [timestamps(900, "100 ns")])
  expected = CommandResult { exit_code: 1, stdout: measurements_comparison }
  expect_report("compare 0.json 1.json", [a, b], expected)
}

test "clean says what it kept, and why" with scenarios {
  files: [(Str, [u8])] = [("tidy/notes", "mine"), ("odd/.surveyor-0123456789abcdef/notes", "mine")]
  scenarios.run(main, autostart: false, files: files, () => {
    expect run_command("clean tidy") == CommandResult { stdout: "Nothing to clean.\n" }
    expect run_command("clean odd") == CommandResult {
      exit_code: 1,
      stdout: "Kept .surveyor-0123456789abcdef: nothing shows that a survey made it (no such file or folder)\n",
    }

    expect run_command("clean absent")
      == CommandResult { exit_code: 2, stderr: "surveyor: \"absent\": no such file or folder\n" }
  })
}

fn expect_clean_to_keep(files: [(Str, [u8])], expected: CommandResult) {
  scenarios.run(main, autostart: false, files: files, () => {
    expect run_command("clean db") == expected
    for (name, contents) in files { expect scenarios.read_file_bytes(name) == contents }
  })
}

test "clean passes over folders whose names only look like a scratch folder's" with scenarios {
  files: [(Str, [u8])] = [
    ("db/main", "mine\n"),
    ("db/.surveyor-notes/main", "mine\n"),
    ("db/.surveyor-0123456789ABCDEF/main", "mine\n"),
  ]

  expect_clean_to_keep(files, CommandResult { stdout: "Nothing to clean.\n" })
}

test "clean keeps a scratch folder that has no marker, or another host's" with scenarios {
  marker = `{"token": "fedcba9876543210", "host": "another-box", "pid": 999999, "start_time": 1}`
  files: [(Str, [u8])] = [
    ("db/.surveyor-0123456789abcdef/notes", "mine\n"),
    ("db/.surveyor-fedcba9876543210/fedcba9876543210-marker", marker),
    ("db/.surveyor-fedcba9876543210/fedcba9876543210-main", "left over\n"),
  ]

  stdout = """
    Kept .surveyor-0123456789abcdef: nothing shows that a survey made it (no such file or folder)
    Kept .surveyor-fedcba9876543210: it was made on another-box, so clean it from there

    """
  expect_clean_to_keep(files, CommandResult { exit_code: 1, stdout })
}
