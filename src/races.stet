// The experiments in which three processes run at once. Each round gives them a shared start and
// end, and is judged from the turns that they bring back.
import tasks
import ./catalog { Behavior }
import ./crew { Launcher, Worker }
import ./evidence { Finding }
import ./protocols { Protocol }
import ./readings { Reading, Witness }
import ./records
import ./storage { LockKind, Storage, Trouble }
import ./turns { Span, Symptom, Turn }
import ./verdicts
import ./worker { RacerResult, Reply, Role }

const racers = 3
const min_rounds = 5

// Time for the orders to arrive, so that everyone starts together.
const head_start = 3ms

// A round that brings few overlaps is followed by a longer one, which suits slow storage.
const shortest_round = 30ms
const longest_round = 1s
const few_overlaps = 5

// A race goes on for a while to get plenty of overlaps, and for longer to get enough for a result.
const time_for_plenty = 1s
const time_for_enough = 5s

pub type Race = saving(Protocol) | locking(LockKind)

fn Race.role(self, process: Int) -> Role {
  match self {
    :saving(protocol) => if process < protocol.savers { :save(protocol) } else { :load(protocol) }
    :locking(kind) => :contend(kind)
  }
}

// What the survey has gathered of one round, from its racers and from its own look afterward.
data Round {
  turns: List<Turn> = [],
  troubles: List<Trouble> = [],
  has_every_save: Bool = true,  // no saver died or broke off
}

fn Round.add(edit self, brought: RacerResult, role: Role) {
  @turns.extend(brought.turns)
  if brought.trouble is some(trouble) {
    @troubles.push(trouble)
    if role is :save(_) { @has_every_save = false }
  }
}

pub fn run(
  race: Race,
  launcher: Launcher,
  edit storage: Storage,
  effort: Int,
  edit finding: Finding,
) {
  launcher.with_workers(racers, workers => {
    start = Clock.monotonic()
    var rounds = 0, length = shortest_round
    while rounds < min_rounds * effort or wants_more(finding, Clock.monotonic() - start, effort) {
      before = finding.telling
      run_round(race, edit workers, edit storage, length, edit finding)
      if finding.telling - before < few_overlaps { length = min(length * 2, longest_round) }
      rounds += 1
    }
  })
}

fn wants_more(finding: Finding, elapsed: Duration, effort: Int) -> Bool {
  if finding.saw_broken(finding.experiment.tests) { return false }
  if not verdicts.is_conclusive(finding) { return elapsed < time_for_enough * effort }

  // Crowded racers meet far less often, and so would miss a rare violation in the usual rounds.
  (finding.telling < verdicts.plenty * effort or finding.was_crowded())
    and elapsed < time_for_plenty * effort
}

fn run_round(
  race: Race,
  edit workers: [Worker],
  edit storage: Storage,
  length: Duration,
  edit finding: Finding,
) {
  // If any racer broke off, so does the experiment.
  claim if succeeds {
    every gather returned gathered { gathered.troubles.is_empty() }
  }

  storage.reset()
  match race {
    :saving(protocol) => protocol.prepare(storage)
    :locking(:flock | :range) => { _ = storage.create(:lock) }
    :locking(:lock_file) => {}
  }

  var round = gather(race, edit workers, length, in_turn: storage.faults.has(:no_overlap))
  note_time(round.turns, edit finding)
  conclude(race, edit round, edit storage, edit finding)
  if round.troubles.first() is some(first) { fail Trouble { message: first.message } }
  if tasks.is_canceled() { fail Trouble { message: "it was canceled" } }
}

// Judges a round by its turns, and by what it left in the file.
fn conclude(race: Race, edit round: Round, edit storage: Storage, edit finding: Finding) {
  claim round.troubles.size >= old round.troubles.size

  var flaws = List<records.Flaw>()
  if race is :saving(protocol) {
    is_finished = round.troubles.is_empty()
    flaws = inspect(protocol, is_finished, edit storage, edit round.turns) catch trouble {
      round.troubles.push(trouble)
      []
    }
  }

  judge(race, round, flaws, edit finding)
}

// A worker that's lost doesn't stop the others' turns from being collected.
fn gather(race: Race, edit workers: [Worker], length: Duration, in_turn: Bool) -> Round {
  var round = Round {}
  batch = if in_turn { 1 } else { racers }
  for first in 0..racers by batch {
    start = protocols.now() + head_start.micros() * 1000
    span = Span { start, end: start + length.micros() * 1000 }
    var racing = List<Int>()
    for process in first..first + batch {
      workers[process].send(:race(race.role(process), process, span)) catch trouble {
        round.add(RacerResult { trouble }, race.role(process))
        continue
      }

      racing.push(process)
    }

    for process in racing {
      round.add(await_result(edit workers[process], process), race.role(process))
    }
  }

  round
}

// A racer that's lost brings back no turns, and one that breaks off lacks its last. So its result
// gains the bad read that was witnessed, if no turn shows that.
fn await_result(edit worker: Worker, process: Int) -> RacerResult {
  var witness = Witness()
  loop {
    reply: Reply = worker.receive() catch trouble { :raced(RacerResult { trouble }) }
    match take reply {
      :witnessed(reading) => { _ = witness.note(reading) }
      :raced(sent) => {
        var brought = sent
        if witness.kept is some(bad)
            and not brought.turns.any(turn => turn.reading?.worst_part() == bad) {
          brought.turns.push(untimed(process, bad))
        }

        return brought
      }
      else => panic("a race is answered with its result")
    }
  }
}

// Stands for a load of which only the reading is known.
fn untimed(process: Int, reading: Reading) -> Turn {
  instant = Span { start: 0, end: 0 }
  Turn { process, outcome: :loaded, whole: instant, contested: instant, reading }
}

fn note_time(turns: [Turn], edit finding: Finding) {
  finding.turn_micros += micros_taken(turns)
  finding.preempted_micros += micros_taken(turns.filter(turn => not turn.ran_freely))
}

fn micros_taken(turns: [Turn]) -> Int {
  turns.sum(turn => turn.whole.end - turn.whole.start) / 1000
}

// Audits a journal record by record. If every racer finished, it first loads once more. One that
// broke off may have left a save half done, or still hold the lock.
fn inspect(
  protocol: Protocol,
  is_finished: Bool,
  edit storage: Storage,
  edit turns: List<Turn>,
) -> List<records.Flaw> {
  if is_finished { load_last(protocol, edit storage, edit turns) }
  if not protocol.is_journal { return [] }
  contents = storage.read_named(:main) else {
    turns.push(untimed(racers, :missing))
    fail Trouble { message: "the journal disappeared" }
  }

  appended = List.filled_by(protocol.savers, process => {
    Size(turns.count(turn => turn.process == process and turn.outcome is :saved))
  })

  records.scan(contents).flaws(appended, has_every_append: is_finished)
}

// Like a racer's load, this counts a bad read even if it then fails.
fn load_last(protocol: Protocol, edit storage: Storage, edit turns: List<Turn>) {
  var witness = Witness()
  turn = protocol.load(edit storage, racers, seen => { _ = witness.note(seen) }) catch trouble {
    if witness.kept is some(bad) { turns.push(untimed(racers, bad)) }
    fail trouble
  }

  turns.push(turn)
}

fn judge(race: Race, round: Round, flaws: [records.Flaw], edit finding: Finding) {
  claim finding.telling == old finding.telling + turns.count_meetings(round.turns)

  // A round never undoes what an earlier one saw.
  claim every behavior: Behavior {
    if (old finding).saw_broken(behavior) { finding.saw_broken(behavior) }
  }

  // One read that found no file or a tear is enough, whether or not it overlapped anything.
  claim if race is :saving(protocol) and round.turns.any(turn => {
    turns.found_no_file(turn) or turns.found_unexcused_tear(turn, round.has_every_save)
  }) {
    finding.saw_broken(protocol.keeps_whole)
      and if protocol.rehearses is some(whole) { finding.saw_broken(whole) }
  }

  // If what stopped a racer was itself a violation, such as a refused lock, that's recorded.
  claim every trouble in round.troubles {
    if trouble.violates is some(behavior) { finding.saw_broken(behavior) }
  }

  finding.add_trials(round.turns.size, turns.count_meetings(round.turns))
  found = turns.symptoms(round.turns, round.has_every_save)
  rehearsed = if race is :saving(protocol) { protocol.rehearses } else { none }
  for flaw in flaws {
    finding.charge([:atomic_append, rehearsed], flaw.description, flaw.count)
  }

  // A shared lock loses updates and a flawed journal loses records. Neither is a stale read.
  is_explained = found.has(:shared_lock) or not flaws.is_empty()
  for done, symptom in Symptom.all {
    invariant every earlier: Symptom {
      if Int(earlier) < done and found.has(earlier) {
        (if cause(race, earlier, is_explained) is some(behavior) { finding.saw_broken(behavior) })
          and if rehearsed is some(whole) { finding.saw_broken(whole) }
      }
    }

    count = found.count(one => one == symptom)
    if count == 0 { continue }
    finding.charge([cause(race, symptom, is_explained), rehearsed], symptom.description, count)
  }

  for trouble in round.troubles {
    if trouble.violates is some(behavior) { finding.add_violation(behavior, trouble.message) }
  }
}

// The behavior that a symptom counts against, if it isn't the result of another.
fn cause(race: Race, symptom: Symptom, is_explained: Bool) -> Behavior? {
  match race {
    :locking(kind) => kind.excludes
    :saving(protocol) => match symptom {
      :stale => if is_explained { none } else { :writes_visible }
      :shared_lock => protocol.lock?.excludes
      :missing | :torn | :invented => protocol.keeps_whole
    }
  }
}
