// The command line: survey, show, compare and clean. check.tests has the command check.
import server/scenarios { CommandResult, read_file, run_command }
import ./machine { say, staged_worker, with_db }
import ./samples { saved_survey }

test "a survey reports, and leaves the folder as it was" with scenarios {
  with_db(() => {
    result = run_command("survey db --only names --only file-sync --fault refused-sync")
    expect (result.exit_code, result.stderr) == (0, "")
    expect result.stdout.contains("\nnames: no violation\n")
    expect result.stdout.contains("\nfile-sync: VIOLATION\n")
    expect result.stdout.contains("\nappend-to-journal: refuted\n")
    expect not result.stdout.contains("\ndeletion: ")
    expect read_file("db/main") == "mine"
    expect run_command("clean db").stdout == "Nothing to clean.\n"
  })
}

test "a survey needs a folder that exists, and an effort of at least 1" with scenarios {
  with_db(() => {
    result = run_command(each("survey absent", "survey db/main", "survey db --effort 0"))
    expect (result.exit_code, result.stdout) == (2, "")
  })
}

// Says that it has done each order, and does none.
fn idle_worker() -> u8 {
  staged_worker(_ => {
    say(:done)
    true
  })
}

test "a write that never shows is noticed by the old handle and by the new, every time"
    with scenarios {
  with_db(workers: idle_worker, () => {
    expect run_command("survey db --only visibility").stdout
      .contains("Broke writes-visible 200 times.")
  })
}

test "a saved survey shows the same report, faults and all" with scenarios {
  with_db(() => {
    first = run_command("survey db --only names --only deletion --fault folded-case --save a.json")
    expect first.stdout.contains("DEMONSTRATION")
    expect run_command("show a.json") == first
  })
}

test "a save never replaces a file, and one that fails still reports" with scenarios {
  with_db(() => {
    refused = run_command("survey db --only names --save db/main")
    expect (refused.exit_code, refused.stdout) == (2, "")
    expect read_file("db/main") == "mine"

    unsaved = run_command("survey db --only names --save absent/a.json")
    expect unsaved.exit_code == 2 and unsaved.stdout.contains("names: no violation")
    expect unsaved.stderr.starts_with("surveyor: the survey wasn't saved")
  })
}

test "show reads a saved survey, and refuses one that makes no sense" with scenarios {
  broken = each(
    saved_survey[..100],
    saved_survey.replace(`"trials":90`, `"trials":29`),
    saved_survey.replace(`"count":1`, `"count":0`),
    saved_survey.replace(`"faults":[],`, ""),
    saved_survey.replace("violations", "violation"),
    saved_survey.replace("atomic_append", "survives_power_loss"),
  )

  scenarios.run(main, autostart: false, files: [("good", saved_survey), ("bad", broken)], () => {
    expect run_command("show good").stdout.contains("append-to-journal: refuted")
    result = run_command("show bad")
    expect (result.exit_code, result.stdout) == (2, "")
    expect result.stderr.contains("isn't a saved survey")
  })
}

test "compare exits with 0 for the same, 1 for a difference and 2 for an error" with scenarios {
  other = saved_survey.replace(`"value":"v"`, `"value":"w"`)
  scenarios.run(main, autostart: false, files: [("a", saved_survey), ("b", other)], () => {
    expect run_command("compare a a").exit_code == 0
    expect run_command("compare a b").exit_code == 1
    expect run_command("compare a absent").exit_code == 2
  })
}

test "clean says what it kept, and why" with scenarios {
  files: [(Str, [u8])] = [("tidy/notes", "mine"), ("odd/.surveyor-0123456789abcdef/notes", "mine")]
  scenarios.run(main, autostart: false, files: files, () => {
    expect run_command("clean tidy") == CommandResult { stdout: "Nothing to clean.\n" }
    expect run_command("clean odd") == CommandResult {
      exit_code: 1,
      stdout: "Kept .surveyor-0123456789abcdef: nothing shows that a survey made it (no such file or folder)\n",
    }

    expect run_command("clean absent")
      == CommandResult { exit_code: 2, stderr: "surveyor: \"absent\": no such file or folder\n" }
  })
}
