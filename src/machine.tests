// For tests that run the real main on a simulated machine, and its workers too. Races need a clock
// that moves while processes compute, so the scripts in test/ run those in full.
import io
import json
import system
import server/scenarios
import ./main
import ./worker

const files: List<(Str, [u8])> = [
  ("db/main", "mine"),
  ("/proc/thread-self/status", "\nnonvoluntary_ctxt_switches: 0\n"),
]

// Runs `scene` on a machine that has a folder db to survey, with one file of the user's in it. Its
// commands run `command`, and the processes that those start run `workers`.
pub fn with_db(
  command: concurrent fn() -> u8 = main.main,
  workers: concurrent fn() -> u8 = main.main,
  scene: fn(),
) {
  scenarios.run(command, autostart: false, files: files, other_programs: _ => workers(), scene)
}

pub fn say(reply: worker.Reply) {
  Console.print(json.encode(reply))
  _ = system.Stdout.flush()
}

// A worker that takes its briefing, and then leaves each order to `obey`, until that returns false.
pub fn staged_worker(obey: fn(worker.Order) -> Bool) -> u8 {
  var input = io.stdin()
  {
    _ = input.read_line()
    say(:done)
    while input.read_line() is some(line) and obey(json.decode<worker.Order>(line)) {}
  } catch _ {}

  1
}

// The behaviors that a report's experiments broke, in the order of their names.
pub fn broken_in(report: Str) -> Text {
  report.lines()
    .filter_map(line => line.strip_prefix("  Broke ")?.words().first())
    .filter(word => word != "off:")
    .sorted()
    .join(" ")
}
