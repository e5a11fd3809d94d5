import sim
import unix { Process }
import server/scenarios { CommandResult, read_file, run_command, start_command }
import ./bad_reads { BadRead, Spoil }
import ./catalog
import ./evidence { Finding }
import ./machine { with_db }
import ./storage { Trouble }
import ./turns { Outcome, Span, Turn }

test "clean says what it kept, and why" with scenarios {
  files: [(Str, [u8])] = [("tidy/notes", "mine"), ("odd/.surveyor-0123456789abcdef/notes", "mine")]
  scenarios.run(main, autostart: false, files: files, () => {
    expect run_command("clean tidy") == CommandResult { stdout: "Nothing to clean.\n" }
    expect run_command("clean odd") == CommandResult {
      exit_code: 1,
      stdout: "Kept .surveyor-0123456789abcdef: nothing shows that a survey made it (no such file or folder)\n",
    }

    expect run_command("clean absent")
      == CommandResult { exit_code: 2, stderr: "surveyor: \"absent\": no such file or folder\n" }
  })
}

test "a survey reports, and leaves the folder as it was" with scenarios {
  with_db(() => {
    result = run_command("survey db --only names --only file-sync --fault refused-sync")
    expect (result.exit_code, result.stderr) == (0, "")
    expect result.stdout.contains("\nnames: no violation\n")
    expect result.stdout.contains("\nfile-sync: VIOLATION\n")
    expect result.stdout.contains("\nappend-to-journal: refuted\n")
    expect not result.stdout.contains("\ndeletion: ")
    expect read_file("db/main") == "mine"
    expect run_command("clean db").stdout == "Nothing to clean.\n"
  })
}

test "a survey needs a folder that exists, and an effort of at least 1" with scenarios {
  with_db(() => {
    result = run_command(each("survey absent", "survey db/main", "survey db --effort 0"))
    expect (result.exit_code, result.stdout) == (2, "")
  })
}

test "a saved survey shows the same report, faults and all" with scenarios {
  with_db(() => {
    first = run_command("survey db --only names --only deletion --fault folded-case --save a.json")
    expect first.stdout.contains("DEMONSTRATION")
    expect run_command("show a.json") == first
  })
}

test "a save never replaces a file, and one that fails still reports" with scenarios {
  with_db(() => {
    refused = run_command("survey db --only names --save db/main")
    expect (refused.exit_code, refused.stdout) == (2, "")
    expect read_file("db/main") == "mine"

    unsaved = run_command("survey db --only names --save absent/a.json")
    expect unsaved.exit_code == 2 and unsaved.stdout.contains("names: no violation")
    expect unsaved.stderr.starts_with("surveyor: the survey wasn't saved")
  })
}

const saved_survey = `{"site":{"folder":"/db","file_system":"nfs4 (rw)","host":"box","kernel":"6.1","cpus":1},"started":"2027-01-06T09:00:00Z","effort":1,"faults":[],"findings":[{"experiment":"append_race","trials":90,"telling":30,"violations":[{"behavior":"atomic_append","count":1,"example":"torn"}],"measurements":[{"subject":"s","value":"v"}],"trouble":"full"}]}`

test "show reads a saved survey, and refuses one that makes no sense" with scenarios {
  broken = each(
    saved_survey[..100],
    saved_survey.replace(`"trials":90`, `"trials":29`),
    saved_survey.replace(`"count":1`, `"count":0`),
    saved_survey.replace(`"faults":[],`, ""),
    saved_survey.replace("violations", "violation"),
    saved_survey.replace("atomic_append", "survives_power_loss"),
  )

  scenarios.run(main, autostart: false, files: [("good", saved_survey), ("bad", broken)], () => {
    expect run_command("show good").stdout.contains("append-to-journal: refuted")
    result = run_command("show bad")
    expect (result.exit_code, result.stdout) == (2, "")
    expect result.stderr.contains("isn't a saved survey")
  })
}

test "compare exits with 0 for the same, 1 for a difference and 2 for an error" with scenarios {
  other = saved_survey.replace(`"value":"v"`, `"value":"w"`)
  scenarios.run(main, autostart: false, files: [("a", saved_survey), ("b", other)], () => {
    expect run_command("compare a a").exit_code == 0
    expect run_command("compare a b").exit_code == 1
    expect run_command("compare a absent").exit_code == 2
  })
}

// A simulated writer takes no time, so it has done all its saves before any random kill. That
// leaves four kills at its steps, two inside a save and two just after one.
test "kills that fell between saves don't count, however many there were" with scenarios {
  with_db(() => {
    report = run_command("survey db --only journal-kill").stdout
    expect report.contains("\njournal-kill: inconclusive\n")
    expect report.contains("Trials: 20, kills mid-work: 2, where a clean result needs 5\n")
  })
}

test "killing the holder of a lock that excludes nobody doesn't count" with scenarios {
  with_db(() => {
    command = "survey db --only {each("flock-kill", "range-lock-kill")}"
    expect run_command(command).stdout.contains("Trials: 8, kills mid-work: 8\n")
    expect run_command("{command} --fault ignored-locks").stdout
      .contains("Trials: 8, kills mid-work: 0\n")
  })
}

fn broken_worker(hangs: Bool) -> u8 {
  if hangs { _ = tasks.sleep(forever) }
  1
}

test "a worker that dies, or is silent for 60 s, leaves its experiment inconclusive"
    with scenarios {
  (experiment, hangs) =
    (each("rename-race", "journal-kill", "flock-kill", "visibility"), each(false, true))
  with_db(workers: () => broken_worker(hangs), () => {
    start = Clock.monotonic()
    result = run_command("survey db --only {experiment}")
    expect result.exit_code == 0
    expect result.stdout.contains("\n{experiment}: inconclusive\n")
    expect result.stdout.contains("Broke off: a worker ")
    expect (Clock.monotonic() - start).seconds() == if hangs { 60 } else { 0 }
    expect run_command("clean db").stdout == "Nothing to clean.\n"
  })
}

test "each signal ends a survey that still saves, reports and cleans up" with scenarios {
  (signal, exit_code) = each((unix.SignalKind.hup, 129), (:int, 130), (:term, 143))
  with_db(workers: () => broken_worker(true), () => {
    running = start_command("survey db --only visibility --only names --save a.json")
    expect running.wait_for_exit(1s) is none
    running.signal(signal)
    expect running.wait_for_exit(10s) == exit_code
    report = running.stdout()
    expect report.contains("\nINTERRUPTED")
      and report.contains("Broke off: the survey was interrupted.")
    expect not report.contains("\nnames: ")
    expect run_command("show a.json").stdout == report
    expect run_command("clean db").stdout == "Nothing to clean.\n"
    expect read_file("db/main") == "mine"
  })
}

test "a demonstration that's interrupted says so" with scenarios {
  with_db(workers: () => broken_worker(true), () => {
    running = start_command("demo db")
    expect running.wait_for_exit(1s) is none
    running.signal(:int)
    expect running.wait_for_exit(10s) == 130
    expect running.stdout().contains("\nINTERRUPTED")
    expect run_command("clean db").stdout == "Nothing to clean.\n"
  })
}

// Says that it has done each order, and does none.
fn idle_worker() -> u8 {
  staged_worker(_ => {
    say(:done)
    true
  })
}

test "a write that never shows is noticed by the old handle and by the new, every time"
    with scenarios {
  with_db(workers: idle_worker, () => {
    expect run_command("survey db --only visibility").stdout
      .contains("Broke writes-visible 200 times.")
  })
}

fn say(reply: worker.Reply) {
  Console.print(json.encode(reply))
  _ = system.Stdout.flush()
}

// A worker that takes its briefing, and then leaves each order to `obey`, until that returns false.
fn staged_worker(obey: fn(worker.Order) -> Bool) -> u8 {
  var input = io.stdin()
  {
    _ = input.read_line()
    say(:done)
    while input.read_line() is some(line) and obey(json.decode<worker.Order>(line)) {}
  } catch _ {}

  1
}

fn turn_of(process: Int, outcome: Outcome) -> Turn {
  span = Span { start: 10 * process, end: 10 * process + 5 }
  Turn { process, outcome, whole: span, contested: span }
}

// Each round takes it a second, in which it finds no file.
fn slow_racer() -> u8 {
  staged_worker(order => {
    :race(_, process, _) = order else return false
    _ = tasks.sleep(1s)
    say(:raced(worker.Log { turns: [turn_of(process, :missing)] }))
    true
  })
}

test "the round that Ctrl-C falls in is still judged" with scenarios {
  with_db(workers: slow_racer, () => {
    running = start_command("survey db --only rename-race")
    expect running.wait_for_exit(500ms) is none
    running.signal(:int)
    expect running.wait_for_exit(1s) == 130
    expect running.stdout().contains("\nreplace-by-rename: refuted\n")
    expect running.stdout().contains("Broke off: the survey was interrupted.")
  })
}

// Racer 0 takes a second to save, and racer 2 to miss that save. Those in `silent` never answer.
fn stale_racer(silent: [Int]) -> u8 {
  staged_worker(order => {
    :race(_, process, _) = order else return false
    _ = tasks.sleep(if silent.has(process) { forever } else { 1s })
    outcomes: [Outcome; 3] = [:saved, :saw(1), :saw(0)]
    say(:raced(worker.Log { turns: [turn_of(process, outcomes[process])] }))
    true
  })
}

test "an interrupted round is judged from every racer that still answers" with scenarios {
  silent = [0, 1, 2].filter(_ => each(false, true))
  with_db(workers: () => stale_racer(silent), () => {
    running = start_command("survey db --only rename-race --save a.json")
    expect running.wait_for_exit(500ms) is none
    running.signal(:int)
    expect running.wait_for_exit(10s) == 130
    report = running.stdout()
    expect report.contains("Broke off: the survey was interrupted.")
    expect report.contains("VIOLATION") == not (silent.has(0) or silent.has(2))
    expect run_command("show a.json").stdout == report
    expect run_command("clean db").stdout == "Nothing to clean.\n"
  })
}

// By this clock every round is over, so a real racer takes just one turn.
data LateClock {}

LateClock is Process {
  fn read_clock(self, _which: unix.SystemClock) -> Int { 1 << 50 }
  forward pid, user, group, identity, groups, is_alive, resource_limit, priority, host_name
  forward program_name, program_path, system, uname, cpu_count, cpus, resource_usage
}

// Lets the saver run before each reader, so that a load falls in the pause that a fault makes.
data SaverFirst {}

SaverFirst is system.Stdin {
  fn read_into(self, edit into: [u8]) -> system.Stdin.read_into {
    outcome = system.Stdin.read_into(edit into)
    if outcome is :ok(size) and into[..size].contains("load") { _ = tasks.sleep(0s) }
    outcome
  }

  forward read, open_file, stat_file
}

// How a racer's round ends. If the survey is interrupted, the racer hangs too. One that breaks off
// does so at the end of its only turn, as when it can't release a lock.
type Ending = dies | hangs | is_interrupted | breaks_off

// Loses a racer just before it would bring back its turns.
data LostOutput { ending: Ending }

LostOutput is Console {
  fn print(self, line: Str) {
    if json.try_decode<worker.Reply>(line) is not some(:raced(_)) { return Console.print(line) }
    if @ending is :dies { tasks.quit(1) }
    if @ending is :breaks_off {
      log = worker.Log { troubles: [Trouble { message: "a call failed" }] }
      Console.print(json.encode(worker.Reply.raced(log)))
    }
  }

  forward line
}

fn lost_racer(ending: Ending) -> u8 {
  with Process = LateClock {}, system.Stdin = SaverFirst {}, Console = LostOutput { ending } {
    main()
  }
}

test "however its racers are lost, a round has a violation just if one found no whole value"
    with scenarios {
  (race, fault, found) = each(
    ("rename-race", "rename-gap", "no file"),
    ("replace-race", "rename-gap", "no file"),
    ("overwrite-race", "split-writes", "a torn or empty value"),
  )

  (is_faulty, ending) = (each(false, true), each(Ending.all))

  sim.set_max_delay(0ms)
  with_db(workers: () => lost_racer(ending), () => {
    command = "survey db --only {race} --save a.json"
    running = start_command(if is_faulty { "{command} --fault {fault}" } else { command })
    if ending is :is_interrupted {
      expect running.wait_for_exit(1s) is none
      running.signal(:int)
      expect running.wait_for_exit(10s) == 130
    } else {
      expect running.wait_for_exit(200s) == 0
    }

    report = running.stdout()
    expect report.contains("Broke off: ")
    expect report.contains("VIOLATION") == is_faulty
    expect report.contains(" 2 times. First, a reader found {found}.") == is_faulty
    expect run_command("show a.json").stdout == report
    expect run_command("clean db").stdout == "Nothing to clean.\n"
  })
}

// Tells each worker which racer it is, since they're started in order.
port Roll {
  next_racer() -> Int
}

shared type RollCall { started: Int = 0 }

RollCall is Roll {
  fn next_racer(edit self) -> Int {
    @started += 1
    @started - 1
  }
}

with Roll = RollCall {}

fn racer_under_lock(spoiled: Int, spoil: Spoil, lost: Int, ending: Ending) -> u8 {
  racer = Roll.next_racer()
  with Disk = BadRead { spoil: if racer == spoiled { spoil } else { none } } {
    if racer == lost { return lost_racer(ending) }
    with Process = LateClock {}, system.Stdin = SaverFirst {} { main() }
  }
}

// Racer 0 saves, so the undo copy is whole. Then racer 1 saves, and racer 2 loads.
test "only a lost saver excuses a tear under the lock, and nothing excuses a missing file"
    with scenarios {
  rehearsal = each("flock-update", "range-update")
  (spoiled, spoil) = (each(1, 2), each(Spoil.torn, :missing))
  (lost, ending) = (each(0..3), each(Ending.dies, :hangs, :breaks_off))

  sim.set_max_delay(0ms)
  with_db(workers: () => racer_under_lock(spoiled, spoil, lost, ending), () => {
    running = start_command("survey db --only {rehearsal}-race")
    expect running.wait_for_exit(200s) == 0
    report = running.stdout()
    expect report.contains("Broke off: ")
    counts = spoil is :missing or lost == 2
    expect broken_in(report) == if counts { "{rehearsal}-works" } else { "" }
    expect report.contains(" 1 time. First, a reader found ") == counts
  })
}

// The behaviors that a report's experiments broke, in the order of their names.
fn broken_in(report: Str) -> Text {
  report.lines()
    .filter_map(line => line.strip_prefix("  Broke ")?.words().first())
    .filter(word => word != "off:")
    .sorted()
    .join(" ")
}

test "a kill is blamed for emptying a journal, and not for an append that was dropped"
    with scenarios {
  (fault, refuted) = each(("lost-append", 1), ("kill-loses-writes", 7))
  with_db(() => {
    report = run_command("survey db --only journal-kill --fault {fault}").stdout
    expect report.count(": refuted\n") == refuted
    expect report.contains("\nappend-to-journal: refuted\n")
  })
}

// Makes a writer report two saves for each that it makes, as if the storage dropped one.
data BoastfulOutput {}

BoastfulOutput is Console {
  fn print(self, line: Str) {
    if json.try_decode<worker.Reply>(line) is some(:saved) { Console.print(line) }
    Console.print(line)
  }

  forward line
}

fn boastful_writer() -> u8 {
  with Console = BoastfulOutput {} { main() }
}

test "in any rehearsal, a save that was never there counts against that rehearsal alone"
    with scenarios {
  rehearsal = each("replace", "journal", "flock-update", "range-update", "rewrite")
  with_db(workers: boastful_writer, () => {
    report = rehearse_kills(rehearsal)
    expect broken_in(report) == "{rehearsal}-works"
    expect not report.contains("Broke off: ")
  })
}

// The fault makes simulated saves take time, so that random kills fall inside them.
fn rehearse_kills(rehearsal: Str) -> Text {
  run_command("survey db --only {rehearsal}-kill --fault split-writes").stdout
}

fn spoiled_main(spoil: Spoil, nth: Int) -> u8 {
  with Disk = BadRead { spoil, nth } { main() }
}

// Spoils the survey's `nth` read in each trial. The first is its look just before the kill.
fn expect_kills_to_break(behaviors: Str, rehearsal: Str, spoil: Spoil, nth: Int = 1) {
  with_db(command: () => spoiled_main(spoil, nth), () => {
    expect broken_in(rehearse_kills(rehearsal)) == behaviors
  })
}

test "a file that's missing just before a kill counts, as does replace-kill's if it isn't whole"
    with scenarios {
  (rehearsal, spoil, behaviors): (Str, Spoil, Str) = each(
    ("replace", :missing, "atomic-rename replace-works"),
    ("replace", :empty, "atomic-rename replace-works"),
    ("replace", :torn, "atomic-rename replace-works"),
    ("journal", :missing, "atomic-append journal-works"),
    ("flock-update", :missing, "flock-update-works"),
    ("range-update", :missing, "range-update-works"),
  )

  expect_kills_to_break(behaviors, rehearsal, spoil)
}

// A trial looks, loads after the kill and reads its own save back. An update reads once more.
table Rehearsal | reads: Int | if_not_whole: Str {
  replace       | 3          | "atomic-rename replace-works"
  journal       | 3          | "atomic-append journal-works"
  flock_update  | 4          | "flock-update-works"
  range_update  | 4          | "range-update-works"
}

test "whichever read of a kill rehearsal finds no file, it counts as in the race" with scenarios {
  rehearsal = each(Rehearsal.all)
  nth = each(1..=rehearsal.reads)
  expect_kills_to_break(rehearsal.if_not_whole, catalog.label(rehearsal.name), :missing, nth)
}

test "whichever read of replace-kill finds no whole value, it counts as in the race"
    with scenarios {
  expect_kills_to_break(Rehearsal.replace.if_not_whole, "replace", :empty, each(1..=3))
}

test "whichever read of a kill rehearsal is stale, it breaks visibility and blames no kill"
    with scenarios {
  rehearsal = each(Rehearsal.all)
  name = catalog.label(rehearsal.name)
  expect_kills_to_break("{name}-works writes-visible", name, :stale, each(1..=rehearsal.reads))
}

test "a save that's half written at a kill, or when it's looked at, is no violation"
    with scenarios {
  rehearsal = catalog.label(each(Rehearsal.all).name)
  with_db(() => { expect broken_in(rehearse_kills(rehearsal)) == "" })
}

test "stale reads in a kill rehearsal refute every strategy" with scenarios {
  rehearsal = catalog.label(each(Rehearsal.all).name)
  with_db(() => {
    command = "survey db --only {rehearsal}-kill --fault stale-reads --fault split-writes"
    report = run_command(command).stdout
    expect report.count(": refuted\n") == 7
    expect broken_in(report).contains("writes-visible")
  })
}

const database_plan =
  "# my database\nlog: append-to-journal range-lock-excludes\ncheckpoint: log replace-by-rename\n"

fn passed(experiment: Experiment, telling: Size) -> Finding {
  Finding {
    experiment,
    trials: if experiment.method is :race { 4000 + telling } else { telling },
    telling,
  }
}

fn survey_at(hour: Int, effort: Effort, findings: [Finding]) -> Survey {
  Survey {
    site: site.Site {
      folder: "/srv/db",
      file_system: "nfs4 (rw,relatime)",
      host: "db1",
      kernel: "6.8.0",
      cpus: 4,
    },
    started: Moment.from_seconds(1_799_107_200) + 1h * hour,  // on 2027-01-05
    effort,
    faults: [],
    findings,
  }
}

// A whole survey of healthy storage, where only the control fails.
fn whole_survey(hour: Int) -> Survey {
  var findings = Experiment.all.map(experiment => {
    passed(experiment, match experiment.method {
      :race => 500
      :kill => 8
      :probe => 1
    })
  })

  for race in [Experiment.overwrite_race, :rewrite_race] {
    findings[Int(race)].add_violation(race.tests, "a reader found a torn or empty value")
  }

  survey_at(hour, 1, findings)
}

fn expect_check(plan: [u8], surveys: [(Str, Survey)], expected: CommandResult, options: Str = "") {
  scenarios.run(main, autostart: false, files: [("db.plan", plan)], () => {
    for (name, survey) in surveys { scenarios.write_file(name, json.encode(survey)) }
    operands = "db.plan " + surveys.map(named => named.0).join(" ")
    expect run_command("check {options} {operands}") == expected
    expect run_command("check {operands} {options}") == expected
  })
}

const supported_report: Str = embed "golden/supported.txt"

test "check supports a plan on a whole, healthy survey" with scenarios {
  expect_check(database_plan, [("first.json", whole_survey(9))], CommandResult {
    stdout: supported_report,
  })
}

const thin_report: Str = embed "golden/thin.txt"

test "a rerun with 200 overlaps ends a race's thinness" with scenarios {
  var first = whole_survey(9)
  for (race, overlaps) in [
    (Experiment.range_lock_race, 199),
    (:replace_race, 23),
    (:journal_race, 69),
    (:flock_update_race, 25),
  ] {
    first.findings[Int(race)] = passed(race, overlaps)
  }

  rerun = survey_at(10, 10, [passed(:replace_race, 200), passed(:journal_race, 719)])
  expect_check(database_plan, [("first.json", first), ("rerun.json", rerun)], CommandResult {
    stdout: thin_report,
  })
}

const refuted_report: Str = embed "golden/refuted.txt"

test "check remembers each violation, and asks nothing more for a refuted part" with scenarios {
  var first = Survey { ..survey_at(9, 1, [passed(:rename_race, 40)]), was_interrupted: true }
  first.findings[0].add_violation(:atomic_rename, "a reader found no file")
  first.findings[0].trouble = "the survey was interrupted"

  var second = whole_survey(10), replacing = passed(:replace_race, 300)
  replacing.charge([:replace_works, :atomic_rename], "a reader found no file")
  second.findings[Int(Experiment.replace_race)] = replacing
  second.findings[Int(Experiment.create_race)] = passed(:create_race, 30)
  second.findings[Int(Experiment.journal_kill)].telling = 4

  rerun = survey_at(11, 100, [passed(:rename_race, 90_000), passed(:replace_race, 20_000)])
  expect_check(
    "table: replace-by-rename\nlog: append-to-journal\n",
    [("first.json", first), ("second.json", second), ("rerun.json", rerun)],
    CommandResult { exit_code: 1, stdout: refuted_report },
  )
}

const common_three: List<Finding> = [
  passed(:write_kill, 8),
  passed(:visibility, 1),
  passed(:file_sync, 1),
]

const repeated_report: Str = embed "golden/repeated.txt"

test "check lists a survey that's given twice, and adds up no overlaps" with scenarios {
  races: List<Finding> = [passed(:create_race, 19), passed(:flock_race, 150)]
  var a = survey_at(9, 1, races + common_three)
  a.site.cpus = 1
  expect_check(
    "\r\n  pid-file :\texclusive-create  flock-excludes # one server\r\n",
    [("a.json", a), ("b.json", survey_at(10, 3, races)), ("a.json", a)],
    CommandResult { exit_code: 3, stdout: repeated_report },
  )
}

const not_run_report: Str = embed "golden/not_run.txt"

test "Next quotes the folder, and has no effort if nothing in it ran to its end" with scenarios {
  broken_off = Finding { ..passed(:flock_race, 900), trouble: "a worker ended unexpectedly" }
  var a = survey_at(9, 1, common_three + [passed(:journal_race, 500)])
  var b = survey_at(10, 5, [passed(:append_race, 500), broken_off, passed(:journal_kill, 8)])
  a.site.folder = "/srv/my db"
  b.site.folder = "/srv/my db"
  expect_check(
    "backup: file-sync-accepted holes-survive-copy\nlog: append-to-journal\nlock: flock-excludes\n",
    [("a.json", a), ("b.json", b)],
    CommandResult { exit_code: 3, stdout: not_run_report },
  )
}

fn refusal(message: Str) -> CommandResult {
  CommandResult { exit_code: 2, stderr: "surveyor: {message}\n" }
}

test "check refuses the first survey that's staged or of other storage" with scenarios {
  staged = Survey { ..survey_at(10, 1, [passed(:rename_race, 0)]), faults: [:no_overlap] }
  var laptop = survey_at(10, 1, [passed(:rename_race, 500)])
  laptop.site.host = "laptop"
  expect_check(
    database_plan,
    [("first.json", whole_survey(9)), ("staged.json", staged), ("laptop.json", laptop)],
    refusal(
      "\"staged.json\" can't be used: the fault no-overlap was injected, so it isn't how the storage behaves"
    ),
  )
  expect_check(
    database_plan,
    [("first.json", whole_survey(9)), ("laptop.json", laptop), ("staged.json", staged)],
    refusal("\"laptop.json\" can't be used: its host is laptop, but the first survey's is db1"),
  )
}

test "check refuses a bad plan before it looks at a survey" with scenarios {
  (plan, message) = each(
    (
      "# my database\n\ncheckpoint: log replace-by-rename\nlog: append-to-journal\n",
      "line 3: log isn't a behavior, a strategy or an earlier part",
    ),
    ("# my database\n", "the plan has no parts"),
  )

  var survey = whole_survey(9)
  if each(false, true) { survey.faults.push(:no_overlap) }
  expect_check(plan, [("first.json", survey)], refusal("\"db.plan\": {message}"))
}

test "a plan's comment needn't be UTF-8" with scenarios {
  latin1: List<u8> = ['#', 0xe9, '\n']
  expect_check(concat([latin1, database_plan]), [("first.json", whole_survey(9))], CommandResult {
    stdout: supported_report,
  })
}

test "check needs a survey, and files that it can read" with scenarios {
  (operands, why) = each(
    ("plan", "SURVEY"),
    ("absent good", "absent"),
    ("plan good absent", "absent"),
    ("plan good plan", "\"plan\" isn't a saved survey"),
  )

  scenarios.run(
    main,
    autostart: false,
    files: [("plan", database_plan), ("good", saved_survey)],
    () => {
      result = run_command("check {operands}")
      expect (result.exit_code, result.stdout) == (2, "")
      expect result.stderr.contains(why)
    },
  )
}

const small_plan = "log: atomic-append\ncheckpoint: atomic-rename\n"
const both_races: List<Finding> = [passed(:rename_race, 500), passed(:append_race, 500)]

// Each of these supports the small plan. They started at 09:00 on January 5 and on December 1.
const january = survey_at(9, 1, both_races + common_three)
const december = Survey { ..january, started: january.started - 24h * 35 }

const since_supported_report: Str = embed "golden/since_supported.txt"

test "--since marks an old survey, and the plan passes on a recent one" with scenarios {
  expect_check(
    small_plan,
    [("december.json", december), ("january.json", january)],
    CommandResult { stdout: since_supported_report },
    options: each("--since 2027-01-05", "--since 2028-01-01 --since=2027-01-05"),
  )
}

const since_thin_report: Str = embed "golden/since_thin.txt"

test "an old survey settles nothing, ends no thinness and doesn't raise the effort" with scenarios {
  recent = survey_at(9, 2, common_three + [passed(:rename_race, 50), passed(:create_race, 19)])
  var thorough = Survey { ..december, effort: 100 }
  thorough.findings.push(passed(:create_race, 500))
  expect_check(
    small_plan + "lease: exclusive-create\n",
    [("january.json", recent), ("december.json", thorough)],
    CommandResult { exit_code: 3, stdout: since_thin_report },
    options: "--since 2027-01-05",
  )
}

const since_boundary_report: Str = embed "golden/since_boundary.txt"

test "a survey that started at TIME counts, and one a microsecond earlier doesn't" with scenarios {
  var before = Survey { ..january, started: january.started + 250ms, was_interrupted: true }
  before.site.cpus = 1
  at = Survey {
    ..january,
    started: before.started + 1us,
    findings: common_three + [passed(:append_race, 500)],
  }

  expect_check(
    small_plan,
    [("before.json", before), ("at.json", at)],
    CommandResult { exit_code: 3, stdout: since_boundary_report },
    options: "--since 2027-01-05T10:00:00.250001+01:00",
  )
}

const since_all_old_report: Str = embed "golden/since_all_old.txt"

test "if every survey is old, nothing was run" with scenarios {
  expect_check(
    small_plan,
    [("december.json", Survey { ..december, effort: 10 })],
    CommandResult { exit_code: 3, stdout: since_all_old_report },
    options: "--since 2027-01-04T23:30:00-05:00",
  )
}

const since_refuted_report: Str = embed "golden/since_refuted.txt"

test "a violation refutes and is cited, whether its survey is recent or old" with scenarios {
  var surveys: List<(Str, Survey)> = [("december.json", december), ("january.json", january)]
  edit witness = surveys[each(0, 1)]
  witness.1.findings[0].add_violation(:atomic_rename, "a reader found no file")
  stdout = since_refuted_report.replace("in january.json", "in {witness.0}")
  expect_check(
    small_plan,
    surveys,
    CommandResult { exit_code: 1, stdout },
    options: "--since 2027-01-05T09:00:00.000Z",
  )
}

const hard_mount = "nfs (rw,relatime; rw,vers=3,hard,noac)"

fn mounted(file_system: Str, take survey: Survey) -> Survey {
  survey.site.file_system = file_system
  survey
}

fn kill_that_broke(experiment: Experiment, cause: catalog.Behavior, example: Str) -> Finding {
  var finding = passed(experiment, 8)
  finding.charge([cause, experiment.tests], example)
  finding
}

const since_stale_report: Str = embed "golden/since_stale.txt"

test "an old survey's stale read refutes a part that saves in another way" with scenarios {
  stale = kill_that_broke(:journal_kill, :writes_visible, "a reader missed a save")
  expect_check(
    "index: replace-by-rename\n",
    [
      ("december.json", mounted(hard_mount, Survey { ..december, findings: [stale] })),
      ("january.json", mounted(hard_mount, whole_survey(33))),
    ],
    CommandResult { exit_code: 1, stdout: since_stale_report },
    options: "--since 2027-01-05",
  )
}

const lock_plan = "p: update-under-flock\n"

const for_flock: List<Finding> = [passed(:flock_race, 500), passed(:flock_kill, 8)]

const flock_rehearsals: List<Finding> = [
  passed(:flock_update_race, 500),
  passed(:flock_update_kill, 8),
]

const mount_options_report: Str = embed "golden/mount_options.txt"

test "check pools surveys that recorded the same mount options" with scenarios {
  expect_check(
    lock_plan,
    [
      ("races.json", mounted(hard_mount, survey_at(9, 1, for_flock))),
      ("rest.json", mounted(hard_mount, survey_at(33, 1, common_three + flock_rehearsals))),
    ],
    CommandResult { stdout: mount_options_report },
  )
}

test "check refuses other mount options, and an older build's survey beside a new one"
    with scenarios {
  (first, second) = each(
    (hard_mount, "nfs (rw,relatime; rw,vers=3,soft,nolock)"),
    ("nfs (rw,relatime)", "nfs (rw,relatime; rw)"),
  )

  expect_check(
    lock_plan,
    [
      ("a.json", mounted(first, survey_at(9, 1, for_flock + common_three + flock_rehearsals))),
      ("b.json", mounted(second, survey_at(33, 1, [passed(:names, 1)]))),
    ],
    refusal(
      "\"b.json\" can't be used: its file system is \"{second}\", but the first survey's is \"{first}\""
    ),
  )
}

test "an old survey is still refused if it's staged or of other storage" with scenarios {
  var elsewhere = december
  elsewhere.site.host = "db2"
  expect_check(
    small_plan,
    [("january.json", january), ("elsewhere.json", elsewhere)],
    refusal("\"elsewhere.json\" can't be used: its host is db2, but the first survey's is db1"),
    options: "--since 2027-01-05",
  )
  expect_check(
    small_plan,
    [("january.json", january), ("staged.json", Survey { ..december, faults: [:no_overlap] })],
    refusal(
      "\"staged.json\" can't be used: the fault no-overlap was injected, so it isn't how the storage behaves"
    ),
    options: "--since 2027-01-05",
  )
}

test "a bad TIME is a mistake in the command line" with scenarios {
  scenarios.run(
    main,
    autostart: false,
    files: [("plan", small_plan), ("good", saved_survey)],
    () => {
      result = run_command(
        "check plan good --since "
          + each("2027-02-30", "2027-01-05T09:00:00", "soon --since 2027-01-05", "")
      )
      expect (result.exit_code, result.stdout) == (2, "")
      expect result.stderr.lines()[0].contains("--since")
    },
  )
}
