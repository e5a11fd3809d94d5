// Whole surveys that kill their workers, above all the rehearsals.
import json
import system { Disk }
import server/scenarios { run_command }
import ./bad_reads { BadRead, Spoil }
import ./catalog
import ./machine { broken_in, with_db }
import ./main
import ./worker

// A simulated writer takes no time, so it has done all its saves before any random kill. That
// leaves four kills at its steps, two inside a save and two just after one.
test "kills that fell between saves don't count, however many there were" with scenarios {
  with_db(() => {
    report = run_command("survey db --only journal-kill").stdout
    expect report.contains("\njournal-kill: inconclusive\n")
    expect report.contains("Trials: 20, kills mid-work: 2, where a clean result needs 5\n")
  })
}

test "killing the holder of a lock that excludes nobody doesn't count" with scenarios {
  with_db(() => {
    command = "survey db --only {each("flock-kill", "range-lock-kill")}"
    expect run_command(command).stdout.contains("Trials: 8, kills mid-work: 8\n")
    expect run_command("{command} --fault ignored-locks").stdout
      .contains("Trials: 8, kills mid-work: 0\n")
  })
}

test "a kill is blamed for emptying a journal, and not for an append that was dropped"
    with scenarios {
  (fault, refuted) = each(("lost-append", 1), ("kill-loses-writes", 7))
  with_db(() => {
    report = run_command("survey db --only journal-kill --fault {fault}").stdout
    expect report.count(": refuted\n") == refuted
    expect report.contains("\nappend-to-journal: refuted\n")
  })
}

// The fault makes simulated saves take time, so that random kills fall inside them.
fn rehearse_kills(rehearsal: Str) -> Text {
  run_command("survey db --only {rehearsal}-kill --fault split-writes").stdout
}

// Makes a writer report two saves for each that it makes, as if the storage dropped one.
data BoastfulOutput {}

BoastfulOutput is Console {
  fn print(self, line: Str) {
    if json.try_decode<worker.Reply>(line) is some(:saved) { Console.print(line) }
    Console.print(line)
  }

  forward line
}

fn boastful_writer() -> u8 {
  with Console = BoastfulOutput {} { main.main() }
}

test "in any rehearsal, a save that was never there counts against that rehearsal alone"
    with scenarios {
  rehearsal = each("replace", "journal", "flock-update", "range-update", "rewrite")
  with_db(workers: boastful_writer, () => {
    report = rehearse_kills(rehearsal)
    expect broken_in(report) == "{rehearsal}-works"
    expect not report.contains("Broke off: ")
  })
}

fn spoiled_main(spoil: Spoil, nth: Int) -> u8 {
  with Disk = BadRead { spoil, nth } { main.main() }
}

// Spoils the survey's `nth` read in each trial. The first is its look just before the kill.
fn expect_kills_to_break(behaviors: Str, rehearsal: Str, spoil: Spoil, nth: Int = 1) {
  with_db(command: () => spoiled_main(spoil, nth), () => {
    expect broken_in(rehearse_kills(rehearsal)) == behaviors
  })
}

test "a file that's missing just before a kill counts, as does replace-kill's if it isn't whole"
    with scenarios {
  (rehearsal, spoil, behaviors): (Str, Spoil, Str) = each(
    ("replace", :missing, "atomic-rename replace-works"),
    ("replace", :empty, "atomic-rename replace-works"),
    ("replace", :torn, "atomic-rename replace-works"),
    ("journal", :missing, "atomic-append journal-works"),
    ("flock-update", :missing, "flock-update-works"),
    ("range-update", :missing, "range-update-works"),
  )

  expect_kills_to_break(behaviors, rehearsal, spoil)
}

// A trial looks, loads after the kill and reads its own save back. An update reads once more.
table Rehearsal | reads: Int | if_not_whole: Str {
  replace       | 3          | "atomic-rename replace-works"
  journal       | 3          | "atomic-append journal-works"
  flock_update  | 4          | "flock-update-works"
  range_update  | 4          | "range-update-works"
}

test "whichever read of a kill rehearsal finds no file, it counts as in the race" with scenarios {
  rehearsal = each(Rehearsal.all)
  nth = each(1..=rehearsal.reads)
  expect_kills_to_break(rehearsal.if_not_whole, catalog.label(rehearsal.name), :missing, nth)
}

test "whichever read of replace-kill finds no whole value, it counts as in the race"
    with scenarios {
  expect_kills_to_break(Rehearsal.replace.if_not_whole, "replace", :empty, each(1..=3))
}

test "whichever read of a kill rehearsal is stale, it breaks visibility and blames no kill"
    with scenarios {
  rehearsal = each(Rehearsal.all)
  name = catalog.label(rehearsal.name)
  expect_kills_to_break("{name}-works writes-visible", name, :stale, each(1..=rehearsal.reads))
}

test "a save that's half written at a kill, or when it's looked at, is no violation"
    with scenarios {
  rehearsal = catalog.label(each(Rehearsal.all).name)
  with_db(() => { expect broken_in(rehearse_kills(rehearsal)) == "" })
}

test "stale reads in a kill rehearsal refute every strategy" with scenarios {
  rehearsal = catalog.label(each(Rehearsal.all).name)
  with_db(() => {
    command = "survey db --only {rehearsal}-kill --fault stale-reads --fault split-writes"
    report = run_command(command).stdout
    expect report.count(": refuted\n") == 7
    expect broken_in(report).contains("writes-visible")
  })
}
