// For tests that run the real main on a simulated machine, and its workers too. Races need a clock
// that moves while processes compute, so the scripts in test/ run those in full.
import server/scenarios
import ./main

const files: List<(Str, [u8])> = [
  ("db/main", "mine"),
  ("/proc/thread-self/status", "\nnonvoluntary_ctxt_switches: 0\n"),
]

// Runs `scene` on a machine that has a folder db to survey, with one file of the user's in it. Its
// commands run `command`, and the processes that those start run `workers`.
pub fn with_db(
  command: concurrent fn() -> u8 = main.main,
  workers: concurrent fn() -> u8 = main.main,
  scene: fn(),
) {
  scenarios.run(command, autostart: false, files: files, other_programs: _ => workers(), scene)
}
