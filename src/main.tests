// These tests run the real main on a simulated machine. Experiments need real processes, so the
// scripts in test/ run those.
import server/scenarios { CommandResult, read_file, run_command }

test "clean says what it kept, and why" with scenarios {
  files: [(Str, [u8])] = [("tidy/notes", "mine"), ("odd/.surveyor-0123456789abcdef/notes", "mine")]
  scenarios.run(main, autostart: false, files: files, () => {
    expect run_command("clean tidy") == CommandResult { stdout: "Nothing to clean.\n" }
    expect run_command("clean odd") == CommandResult {
      exit_code: 1,
      stdout: "Kept .surveyor-0123456789abcdef: nothing shows that a survey made it (no such file or folder)\n",
    }

    expect run_command("clean absent")
      == CommandResult { exit_code: 2, stderr: "surveyor: \"absent\": no such file or folder\n" }
  })
}

test "a survey reports, and leaves the folder as it was" with scenarios {
  scenarios.run(main, autostart: false, files: [("db/main", "mine")], () => {
    result = run_command("survey db --only names --only file-sync --fault refused-sync")
    expect (result.exit_code, result.stderr) == (0, "")
    expect result.stdout.contains("\nnames: no violation\n")
    expect result.stdout.contains("\nfile-sync: VIOLATION\n")
    expect result.stdout.contains("\nappend-to-journal: refuted\n")
    expect not result.stdout.contains("\ndeletion: ")
    expect read_file("db/main") == "mine"
    expect run_command("clean db").stdout == "Nothing to clean.\n"
  })
}

test "a survey needs a folder that exists, and an effort of at least 1" with scenarios {
  scenarios.run(main, autostart: false, files: [("db/main", "mine")], () => {
    result = run_command(each("survey absent", "survey db/main", "survey db --effort 0"))
    expect (result.exit_code, result.stdout) == (2, "")
  })
}
