// These tests run the real main on a simulated machine. Experiments need real processes, so the
// scripts in test/ run those.
import server/scenarios { CommandResult, run_command }

test "clean says what it kept, and why" with scenarios {
  files: [(Str, [u8])] = [("tidy/notes", "mine"), ("odd/.surveyor-0123456789abcdef/notes", "mine")]
  scenarios.run(main, autostart: false, files: files, () => {
    expect run_command("clean tidy") == CommandResult { stdout: "Nothing to clean.\n" }
    expect run_command("clean odd") == CommandResult {
      exit_code: 1,
      stdout: "Kept .surveyor-0123456789abcdef: nothing shows that a survey made it (no such file or folder)\n",
    }

    expect run_command("clean absent")
      == CommandResult { exit_code: 2, stderr: "surveyor: \"absent\": no such file or folder\n" }
  })
}
