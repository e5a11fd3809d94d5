// Surveys whose workers die, hang or break off, and surveys that are interrupted.
import json
import sim
import system { Disk }
import tasks
import unix { Process }
import server/scenarios { read_file, run_command, start_command }
import ./bad_reads { BadRead, Spoil }
import ./machine { broken_in, say, staged_worker, with_db }
import ./main
import ./samples { load_turn, turn }
import ./storage { Trouble }
import ./worker

fn broken_worker(hangs: Bool) -> u8 {
  if hangs { _ = tasks.sleep(forever) }
  1
}

test "a worker that dies, or is silent for 60 s, leaves its experiment inconclusive"
    with scenarios {
  (experiment, hangs) =
    (each("rename-race", "journal-kill", "flock-kill", "visibility"), each(false, true))
  with_db(workers: () => broken_worker(hangs), () => {
    start = Clock.monotonic()
    result = run_command("survey db --only {experiment}")
    expect result.exit_code == 0
    expect result.stdout.contains("\n{experiment}: inconclusive\n")
    expect result.stdout.contains("Broke off: a worker ")
    expect (Clock.monotonic() - start).seconds() == if hangs { 60 } else { 0 }
    expect run_command("clean db").stdout == "Nothing to clean.\n"
  })
}

test "each signal ends a survey that still saves, reports and cleans up" with scenarios {
  (signal, exit_code) = each((unix.SignalKind.hup, 129), (:int, 130), (:term, 143))
  with_db(workers: () => broken_worker(true), () => {
    running = start_command("survey db --only visibility --only names --save a.json")
    expect running.wait_for_exit(1s) is none
    running.signal(signal)
    expect running.wait_for_exit(10s) == exit_code
    report = running.stdout()
    expect report.contains("\nINTERRUPTED")
      and report.contains("Broke off: the survey was interrupted.")
    expect not report.contains("\nnames: ")
    expect run_command("show a.json").stdout == report
    expect run_command("clean db").stdout == "Nothing to clean.\n"
    expect read_file("db/main") == "mine"
  })
}

test "a demonstration that's interrupted says so" with scenarios {
  with_db(workers: () => broken_worker(true), () => {
    running = start_command("demo db")
    expect running.wait_for_exit(1s) is none
    running.signal(:int)
    expect running.wait_for_exit(10s) == 130
    expect running.stdout().contains("\nINTERRUPTED")
    expect run_command("clean db").stdout == "Nothing to clean.\n"
  })
}

// Each round takes it a second, in which it finds no file.
fn slow_racer() -> u8 {
  staged_worker(order => {
    :race(_, process, _) = order else return false
    _ = tasks.sleep(1s)
    say(:raced(worker.RacerResult { turns: [load_turn(process, :missing, 10 * process)] }))
    true
  })
}

test "the round that Ctrl-C falls in is still judged" with scenarios {
  with_db(workers: slow_racer, () => {
    running = start_command("survey db --only rename-race")
    expect running.wait_for_exit(500ms) is none
    running.signal(:int)
    expect running.wait_for_exit(1s) == 130
    expect running.stdout().contains("\nreplace-by-rename: refuted\n")
    expect running.stdout().contains("Broke off: the survey was interrupted.")
  })
}

// Racer 0 takes a second to save, and racer 2 to miss that save. Those in `silent` never answer.
fn stale_racer(silent: [Int]) -> u8 {
  staged_worker(order => {
    :race(_, process, _) = order else return false
    _ = tasks.sleep(if silent.has(process) { forever } else { 1s })
    turns = [turn(0, :saved, 0), load_turn(1, :whole(1), 10), load_turn(2, :whole(0), 20)]
    say(:raced(worker.RacerResult { turns: [turns[process]] }))
    true
  })
}

test "an interrupted round is judged from every racer that still answers" with scenarios {
  silent = [0, 1, 2].filter(_ => each(false, true))
  with_db(workers: () => stale_racer(silent), () => {
    running = start_command("survey db --only rename-race --save a.json")
    expect running.wait_for_exit(500ms) is none
    running.signal(:int)
    expect running.wait_for_exit(10s) == 130
    report = running.stdout()
    expect report.contains("Broke off: the survey was interrupted.")
    expect report.contains("VIOLATION") == not (silent.has(0) or silent.has(2))
    expect run_command("show a.json").stdout == report
    expect run_command("clean db").stdout == "Nothing to clean.\n"
  })
}

// By this clock every round is over, so a real racer takes just one turn.
data LateClock {}

LateClock is Process {
  fn read_clock(self, _which: unix.SystemClock) -> Int { 1 << 50 }
  forward pid, user, group, identity, groups, is_alive, resource_limit, priority, host_name
  forward program_name, program_path, system, uname, cpu_count, cpus, resource_usage
}

// Lets the saver run before each reader, so that a load falls in the pause that a fault makes.
data SaverFirst {}

SaverFirst is system.Stdin {
  fn read_into(self, edit into: [u8]) -> system.Stdin.read_into {
    outcome = system.Stdin.read_into(edit into)
    if outcome is :ok(size) and into[..size].contains("load") { _ = tasks.sleep(0s) }
    outcome
  }

  forward read, open_file, stat_file
}

// How a racer's round ends. If the survey is interrupted, the racer hangs too. One that breaks off
// does so at the end of its only turn, as when it can't release a lock.
type Ending = dies | hangs | is_interrupted | breaks_off

// Loses a racer just before it would bring back its turns.
data LostOutput { ending: Ending }

LostOutput is Console {
  fn print(self, line: Str) {
    if json.try_decode<worker.Reply>(line) is not some(:raced(_)) { return Console.print(line) }
    if @ending is :dies { tasks.quit(1) }
    if @ending is :breaks_off {
      broken_off = worker.RacerResult { trouble: Trouble { message: "a call failed" } }
      Console.print(json.encode(worker.Reply.raced(broken_off)))
    }
  }

  forward line
}

fn lost_racer(ending: Ending) -> u8 {
  with Process = LateClock {}, system.Stdin = SaverFirst {}, Console = LostOutput { ending } {
    main.main()
  }
}

test "however its racers are lost, a round has a violation just if one found no whole value"
    with scenarios {
  (race, fault, found) = each(
    ("rename-race", "rename-gap", "no file"),
    ("replace-race", "rename-gap", "no file"),
    ("overwrite-race", "split-writes", "a torn or empty value"),
  )

  (is_faulty, ending) = (each(false, true), each(Ending.all))

  sim.set_max_delay(0ms)
  with_db(workers: () => lost_racer(ending), () => {
    command = "survey db --only {race} --save a.json"
    running = start_command(if is_faulty { "{command} --fault {fault}" } else { command })
    if ending is :is_interrupted {
      expect running.wait_for_exit(1s) is none
      running.signal(:int)
      expect running.wait_for_exit(10s) == 130
    } else {
      expect running.wait_for_exit(200s) == 0
    }

    report = running.stdout()
    expect report.contains("Broke off: ")
    expect report.contains("VIOLATION") == is_faulty
    expect report.contains(" 2 times. First, a reader found {found}.") == is_faulty
    expect run_command("show a.json").stdout == report
    expect run_command("clean db").stdout == "Nothing to clean.\n"
  })
}

// Tells each worker which racer it is, since they're started in order.
port Roll {
  next_racer() -> Int
}

shared type RollCall { started: Int = 0 }

RollCall is Roll {
  fn next_racer(edit self) -> Int {
    @started += 1
    @started - 1
  }
}

with Roll = RollCall {}

fn racer_under_lock(spoiled: Int, spoil: Spoil, lost: Int, ending: Ending) -> u8 {
  racer = Roll.next_racer()
  with Disk = BadRead { spoil: if racer == spoiled { spoil } else { none } } {
    if racer == lost { return lost_racer(ending) }
    with Process = LateClock {}, system.Stdin = SaverFirst {} { main.main() }
  }
}

// Racer 0 saves, so the undo copy is whole. Then racer 1 saves, and racer 2 loads.
test "only a lost saver excuses a tear under the lock, and nothing excuses a missing file"
    with scenarios {
  rehearsal = each("flock-update", "range-update")
  (spoiled, spoil) = (each(1, 2), each(Spoil.torn, :missing))
  (lost, ending) = (each(0..3), each(Ending.dies, :hangs, :breaks_off))

  sim.set_max_delay(0ms)
  with_db(workers: () => racer_under_lock(spoiled, spoil, lost, ending), () => {
    running = start_command("survey db --only {rehearsal}-race")
    expect running.wait_for_exit(200s) == 0
    report = running.stdout()
    expect report.contains("Broke off: ")
    counts = spoil is :missing or lost == 2
    expect broken_in(report) == if counts { "{rehearsal}-works" } else { "" }
    expect report.contains(" 1 time. First, a reader found ") == counts
  })
}
