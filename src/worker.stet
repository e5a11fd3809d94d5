// A worker is another copy of this program. It takes orders on standard input and replies on
// standard output, with a line of JSON for each.
import error
import io
import json { Json }
import system
import tasks
import ./faults { Fault }
import ./preemption { Diary }
import ./protocols { Protocol }
import ./readings { Reading, Witness }
import ./records { Record }
import ./storage { File, Lock, LockKind, Storage, Trouble }
import ./turns { Span, Turn }
import ./workspace { Token, Workspace }

// These bound a round's memory, and the size of a journal.
const max_turns = 20_000

fn max_saves(protocol: Protocol) -> Int {
  if protocol.is_journal { 300 } else { max_turns }
}

// The first line that a worker reads.
pub data Briefing { token: Token, faults: List<Fault> }

pub type Order =
  | write(Text)                                  // overwrite the main file, and keep it open
  | lock(LockKind)                               // try for the lock, and keep it
  | race(Role, process: Int, Span)               // take turns from the span's start until its end
  | save_until_killed(Protocol, pause_at: Int?)  // and stop for good at that step, counting from 1

pub type Role = save(Protocol) | load(Protocol) | contend(LockKind)

pub type Reply =
  | done
  | refused
  | witnessed(Reading)  // a racer has just had this bad read
  | raced(RacerResult)
  | began   // a save has begun
  | saved   // a save has finished
  | paused  // it's waiting to be killed
  | trouble(Trouble)

// What a racer brings back from a round. Any trouble ended its round after these turns.
pub data RacerResult { turns: List<Turn> = [], trouble: Trouble? = none }

pub Briefing is Json
pub Order is Json
pub Reply is Json

// What a worker keeps open between orders, and so still has when it's killed.
type Holdings { file: File? = none, lock: Lock? = none }

pub fn serve(folder: Path) {
  var input = io.stdin(), holdings = Holdings {}
  briefing = json.decode<Briefing>(input.read_line() else fail error.other("no briefing came"))
  workspace = Workspace.join(io.Folder.open_to_edit(folder), briefing.token)
  send(:done)
  while input.read_line() is some(line) {
    var storage = Storage(workspace, briefing.faults)
    order = json.decode<Order>(line)
    send(obey(order, edit storage, edit holdings) catch trouble { :trouble(trouble) })
  }
}

fn send(reply: Reply) {
  Console.print(json.encode(reply))

  // If nobody is listening, the survey has ended and this process is next.
  _ = system.Stdout.flush()
}

fn obey(order: Order, edit storage: Storage, edit holdings: Holdings) -> Reply {
  match order {
    :write(text) => {
      file = holdings.file.take() else storage.open_to_write(:main)
      storage.write(file, 0, text)
      holdings.file = file
      :done
    }
    :lock(kind) => {
      lock = storage.open_lock(kind)
      if not storage.try_lock(lock) { return :refused }
      holdings.lock = lock
      :done
    }
    :race(role, process, span) => {
      var diary = Diary.open(), failure: Trouble? = none
      {
        race(role, process, span, edit storage, edit diary)
        diary.check()
      } catch trouble {
        failure = trouble
      }

      :raced(RacerResult { turns: diary.turns, trouble: failure })
    }
    :save_until_killed(protocol, pause_at) => {
      save_until_killed(protocol, pause_at, edit storage)
      :done
    }
  }
}

fn save_until_killed(protocol: Protocol, pause_at: Int?, edit storage: Storage) {
  var steps = 0
  for number in 1..=max_saves(protocol) {
    send(:began)
    turn = protocol.save(
      edit storage,
      Record { writer: 0, number },
      () => end_step(edit steps, pause_at),
    )
    if turn.outcome is not :saved {
      fail Trouble {
        message: "a lone writer couldn't read its own save",
        violates: protocol.rehearses,
      }
    }

    send(:saved)
    end_step(edit steps, pause_at)  // A save is most easily lost just after it has finished.
  }
}

fn end_step(edit steps: Int, pause_at: Int?) {
  steps += 1
  if pause_at == steps {
    send(:paused)
    _ = tasks.sleep(forever)
  }
}

fn race(role: Role, process: Int, span: Span, edit storage: Storage, edit diary: Diary) {
  var witness = Witness()
  match role {
    :save(protocol) => repeat(span, max_saves(protocol), number => {
      record = Record { writer: process, number }
      diary.add(protocol.save(edit storage, record, () => {}, seen => tell(seen, edit witness)))
      give_way(protocol)
    })
    :load(protocol) => repeat(span, max_turns, number => {
      diary.add(protocol.load(edit storage, process, seen => tell(seen, edit witness)))
      give_way(protocol)

      // Cached loads can be so quick that they'd all be over before one slow save is.
      spin_until(span.start + (span.end - span.start) / max_turns * number)
    })
    :contend(kind) => {
      lock = storage.open_lock(kind)
      repeat(span, max_turns, _ => {
        diary.add(protocols.contend(storage, lock, process))
        _ = tasks.sleep(10us)
      })
    }
  }
}

// Reports a missing or torn value at once, in case this process never finishes its round. What the
// witness keeps is enough for a verdict, and more could fill the pipe and stall the race.
fn tell(reading: Reading, edit witness: Witness) {
  if witness.note(reading) { send(:witnessed(reading)) }
}

// Locks aren't fair, so a process that came straight back could starve the others.
fn give_way(protocol: Protocol) {
  if protocol.lock is not none { _ = tasks.sleep(100us) }
}

// Takes turns numbered from 1, and at least one even if it starts late.
fn repeat<E>(span: Span, most: Int, take_turn: fn(Int) fails E) {
  spin_until(span.start)
  for number in 1..=most {
    take_turn(number)
    if protocols.now() >= span.end { break }
  }
}

// A sleep could overshoot by more than a whole race takes.
fn spin_until(time: Int) {
  while protocols.now() < time {}
}
