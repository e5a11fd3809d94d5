// The experiments that kill a process with SIGKILL. The kernel and its cache live on, so these show
// what a crash of the program does, and nothing more.
import tasks
import ./catalog { Behavior }
import ./crew { Launcher, Worker }
import ./evidence { Finding }
import ./protocols { Protocol, Sighting, saves_up_to }
import ./readings { Reading }
import ./records { Record }
import ./storage { LockKind, Storage, Trouble }
import ./turns { Symptom }
import ./worker { Reply }

const kills = 8
const random_kills = 16

// As the behaviors flock_freed and range_lock_freed state.
const release_limit = 2s

pub fn lock_holder(
  kind: LockKind,
  launcher: Launcher,
  edit storage: Storage,
  effort: Int,
  edit finding: Finding,
) {
  for _ in 0..kills * effort {
    storage.reset()
    _ = storage.create(:lock)
    launcher.with_workers(1, workers => {
      if workers[0].ask(:lock(kind)) is :refused {
        fail Trouble { message: "a lock that nobody held was refused" }
      }

      lock = storage.open_lock(kind)
      if storage.try_lock(lock) {
        finding.add_trials(1, 0)
        finding.add_violation(kind.excludes, "a lock was granted while another process held it")
        return
      }

      _ = workers[0].kill()
      is_freed = storage.wait_for_lock(lock, release_limit)
      finding.check(is_freed, Harm.lock_kept.description)
    })

    if finding.saw_broken(finding.experiment.tests) { break }  // Each repeat would be a long wait.
  }
}

pub fn writer(launcher: Launcher, edit storage: Storage, effort: Int, edit finding: Finding) {
  for trial in 0..kills * effort {
    storage.reset()
    _ = storage.create(:main)
    text = "{trial};".repeat(4.pow(trial % kills))
    launcher.with_workers(1, workers => {
      _ = workers[0].ask(:write(text))
      _ = workers[0].kill()
    })

    storage.after_kill()
    finding.check(
      storage.read_named(:main) == text.bytes,
      "a finished write was gone after the kill",
    )
  }
}

// How far a writer had got when it died, by its own last words.
data Progress { saved: Int = 0, is_mid_save: Bool = false }

fn Progress.note(edit self, reply: Reply) {
  claim @saved == old @saved + if reply is :saved { 1 } else { 0 }
  claim @is_mid_save == (reply is :began or (old @is_mid_save and reply is not :saved))

  if reply is :saved { @saved += 1 }
  if reply is :began | :saved { @is_mid_save = reply is :began }
}

// Kills a writer at each step of its first two saves, and then at random moments, which can also
// fall inside a call.
pub fn rehearse(
  protocol: Protocol,
  launcher: Launcher,
  edit storage: Storage,
  effort: Int,
  edit finding: Finding,
) {
  var step = 1
  while kill_and_recover(protocol, step, launcher, edit storage, edit finding).saved < 2 {
    step += 1
  }

  for _ in 0..random_kills * effort {
    _ = kill_and_recover(protocol, none, launcher, edit storage, edit finding)
  }
}

fn kill_and_recover(
  protocol: Protocol,
  at_step: Int?,
  launcher: Launcher,
  edit storage: Storage,
  edit finding: Finding,
) -> Progress {
  // A kill counts as mid-work just if the writer had begun a save and not finished it.
  claim if succeeds {
    finding.telling == old finding.telling + if result.is_mid_save { 1 } else { 0 }
  }

  storage.reset()
  protocol.prepare(storage)
  var progress = Progress {}, before = Look {}
  launcher.with_workers(1, workers => {
    workers[0].send(:save_until_killed(protocol, at_step))
    if at_step is none {
      await_random_moment(edit workers[0], edit progress)
    } else {
      await_reply(:paused, edit workers[0], edit progress)
    }

    before = look(protocol, progress, at_step is not none, edit storage, edit finding)
    for reply in workers[0].kill() { progress.note(reply) }
  })

  storage.after_kill()
  finding.add_trials(1, if progress.is_mid_save { 1 } else { 0 })
  recover(protocol, progress, before, edit storage, edit finding)
  progress
}

fn await_reply(wanted: Reply, edit worker: Worker, edit progress: Progress) {
  loop {
    reply = worker.receive()
    progress.note(reply)
    if reply == wanted { return }
  }
}

// Times the first save, and then waits for up to twice as long.
fn await_random_moment(edit worker: Worker, edit progress: Progress) {
  start = Clock.monotonic()
  await_reply(:saved, edit worker, edit progress)
  _ = tasks.sleep((Clock.monotonic() - start) * Random.below(2000) / 1000)
}

// All that a rehearsal can find wrong.
table Harm             | description: Text {
  missing_read         | Symptom.missing.description
  torn_read            | Symptom.torn.description
  stale_read           | Symptom.stale.description
  missed_by_look       | "a finished save was missing just before a kill"
  shown_by_kill        | "a finished save was missing until its writer was killed"
  lock_kept            | "a lock was still held {release_limit} after its holder was killed"
  unrepeatable_load    | "a load went wrong after a kill, and couldn't be repeated"
  lost_by_kill         | "a finished save was gone after a kill"
  never_there          | "a finished save was missing, and hadn't been seen before the kill"
  left_no_file         | "a kill left no file"
  left_torn            | "a kill left a torn or empty value"
  left_extra_save      | "a kill left a save that hadn't begun"
  left_disorder        | "a kill left records that were repeated or out of order"
  next_save_miscounted | "the first save after a kill didn't read back"
  next_save_unreadable | "the first save after a kill didn't read back"
}

// The behavior behind it, if that can be told.
fn Harm.cause(self, protocol: Protocol) -> Behavior? {
  match self {
    :missing_read | :torn_read | :left_no_file | :next_save_unreadable => protocol.keeps_whole
    :stale_read | :shown_by_kill => :writes_visible
    :lock_kept => protocol.lock?.freed_by_kill
    :lost_by_kill => :writes_survive_kill
    :left_disorder => :atomic_append
    :missed_by_look | :unrepeatable_load | :never_there => none
    :left_torn | :left_extra_save | :next_save_miscounted => none
  }
}

// Counts it against the rehearsal, and against its cause.
fn blame(harm: Harm, protocol: Protocol, edit finding: Finding) {
  // The rehearsal was charged for that save when the look missed it.
  rehearsal = if harm is :shown_by_kill { none } else { protocol.rehearses }
  finding.charge([rehearsal, harm.cause(protocol)], harm.description)
}

// Which of the first `finished` saves aren't among those that were `found`.
fn missing_from(found: [Int], finished: Int) -> List<Int> {
  Set.of(saves_up_to(finished)).difference(Set.of(found)).keys()
}

fn share_any(a: [Int], b: [Int]) -> Bool { Set.of(a).has_any(Set.of(b)) }

// What the files held just before a kill.
data Look {
  saves: List<Int> = [],   // the kill is to blame if one of these is gone afterward
  missed: List<Int> = [],  // the look was stale if one of these is there afterward
}

// Reads the files just before a kill, with no lock.
fn look(
  protocol: Protocol,
  progress: Progress,
  is_paused: Bool,
  edit storage: Storage,
  edit finding: Finding,
) -> Look {
  seen = protocol.find_saves(edit storage)
  is_torn = seen.reading is :torn(_)

  // A save that's made in place may be half written, but no save takes the file away.
  if seen.reading.found_no_file() { blame(:missing_read, protocol, edit finding) }
  if is_torn and protocol.saves_by_renaming { blame(:torn_read, protocol, edit finding) }
  if seen.reading.count() is none { return Look {} }

  missed = missing_from(seen.saves, progress.saved)
  if not missed.is_empty() { blame(:missed_by_look, protocol, edit finding) }
  Look {
    saves: if is_paused { seen.saves } else { before_first_gap(seen.saves) },

    // A tear that's seen without the lock says nothing about what's visible.
    missed: if is_torn { [] } else { missed },
  }
}

// A running writer may append again before the kill lands. Where each append overwrites the last,
// that loses a record that was just seen, so none is relied on past a gap.
fn before_first_gap(saves: [Int]) -> List<Int> {
  var intact = 0
  while saves.get(intact) == intact + 1 { intact += 1 }
  saves[..intact]
}

// Does what a restarted program would: loads, and saves again if what it loaded is sound.
fn recover(
  protocol: Protocol,
  progress: Progress,
  before: Look,
  edit storage: Storage,
  edit finding: Finding,
) {
  await_free_lock(protocol, storage, edit finding)
  loaded = load(protocol, progress.saved, edit storage, edit finding)
  if share_any(before.missed, loaded.saves) { blame(:shown_by_kill, protocol, edit finding) }
  match audit(protocol, progress, before, loaded) {
    some(harm) => blame(harm, protocol, edit finding)
    none => save_again(protocol, progress, loaded.reading, edit storage, edit finding)
  }
}

fn await_free_lock(protocol: Protocol, storage: Storage, edit finding: Finding) {
  lock = storage.open_lock(protocol.lock else return)
  if not storage.wait_for_lock(lock, release_limit) {
    blame(:lock_kept, protocol, edit finding)
    fail Trouble { message: "there's no way to recover without the lock" }
  }

  storage.unlock(lock)
}

// Loads after a kill. If the value is torn, or lacks one of the `finished` saves, a second try
// tells whether the fault lay with that read or with the file.
fn load(
  protocol: Protocol,
  finished: Int,
  edit storage: Storage,
  edit finding: Finding,
) -> Sighting {
  first = load_once(protocol, edit storage)
  was_torn = first.reading is :torn(:impossible)
  missed = if first.reading.count() is none { [] } else { missing_from(first.saves, finished) }
  if not was_torn and missed.is_empty() { return first }

  second = load_once(protocol, edit storage) catch trouble {
    blame(:unrepeatable_load, protocol, edit finding)
    fail trouble
  }

  if was_torn and second.reading.count() is not none { blame(:torn_read, protocol, edit finding) }
  if share_any(missed, second.saves) { blame(:stale_read, protocol, edit finding) }
  second
}

fn load_once(protocol: Protocol, edit storage: Storage) -> Sighting {
  if protocol.lock is none { return protocol.find_saves(edit storage) }
  Sighting.of_counter(protocol.load(edit storage, 1).reading else panic("a load reads"))
}

// What's wrong with what a kill left, if anything.
fn audit(protocol: Protocol, progress: Progress, before: Look, loaded: Sighting) -> Harm? {
  in_records = if protocol.is_journal { audit_journal(progress, before, loaded) } else { none }
  in_records else audit_count(progress, before, loaded.reading)
}

// A journal's count doesn't say which records it has, so one could stand in for another.
fn audit_journal(progress: Progress, before: Look, loaded: Sighting) -> Harm? {
  count = try loaded.reading.count()
  missing = missing_from(loaded.saves, progress.saved)
  if not missing.is_empty() { return explain_loss(missing, before) }
  if loaded.saves == saves_up_to(count) { none } else { :left_disorder }
}

fn audit_count(progress: Progress, before: Look, loaded: Reading) -> Harm? {
  // Every finished save has to be counted, and the one that was under way may be.
  claim (result is none)
    == (loaded is :whole(count) | :torn(:restored(count))
      and (count == progress.saved or (progress.is_mid_save and count == progress.saved + 1)))

  match loaded.count() {
    some(count) if count < progress.saved =>
      explain_loss(missing_from(saves_up_to(count), progress.saved), before)
    some(count) if count == progress.saved => none
    some(count) if progress.is_mid_save and count - 1 == progress.saved => none
    some(_) => :left_extra_save
    none => if loaded.found_no_file() { :left_no_file } else { :left_torn }
  }
}

fn explain_loss(missing: [Int], before: Look) -> Harm {
  if share_any(missing, before.saves) { :lost_by_kill } else { :never_there }
}

// Makes the first save after a kill, and reads it back.
fn save_again(
  protocol: Protocol,
  progress: Progress,
  loaded: Reading,
  edit storage: Storage,
  edit finding: Finding,
) {
  next = 1 + (loaded.count() else panic("the audit refuses a load with no count"))
  saving = protocol.save(edit storage, Record { writer: 1, number: next }, () => {})

  // An update begins with a read of its own.
  if saving.reading is some(own) {
    if own.count() is some(seen) and seen < progress.saved {
      return blame(:stale_read, protocol, edit finding)
    }

    // If the kill had left a tear, both would have found it.
    if (own is :torn(_)) != (loaded is :torn(_)) { blame(:torn_read, protocol, edit finding) }
  }

  match load(protocol, next, edit storage, edit finding).reading.count() {
    some(count) => if count != next { blame(:next_save_miscounted, protocol, edit finding) }
    none => blame(:next_save_unreadable, protocol, edit finding)
  }
}

test "a kill that fell between saves isn't mid-save" {
  var progress = Progress {}
  for reply in [Reply.began, :saved, :began, :paused] { progress.note(reply) }
  expect progress == Progress { saved: 1, is_mid_save: true }
  for reply in [Reply.saved, :paused] { progress.note(reply) }
  expect progress == Progress { saved: 2, is_mid_save: false }
}
