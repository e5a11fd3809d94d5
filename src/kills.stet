// The experiments that kill a process with SIGKILL. The kernel and its cache live on, so these show
// what a crash of the program does, and nothing more.
import tasks
import ./catalog { Behavior }
import ./crew { Launcher, Worker }
import ./evidence { Finding }
import ./protocols { Protocol, Sighting, saves_up_to }
import ./readings { Reading }
import ./records { Record }
import ./storage { LockKind, Storage, Trouble }
import ./turns { Symptom }
import ./worker { Reply }

const kills = 8
const random_kills = 16

// As the behaviors flock_freed and range_lock_freed state.
const release_limit = 2s

pub fn lock_holder(
  kind: LockKind,
  launcher: Launcher,
  edit storage: Storage,
  effort: Int,
  edit finding: Finding,
) {
  for _ in 0..kills * effort {
    storage.reset()
    _ = storage.create(:lock)
    launcher.with_workers(1, workers => {
      if workers[0].ask(:lock(kind)) is :refused {
        fail Trouble { message: "a lock that nobody held was refused" }
      }

      lock = storage.open_lock(kind)
      if storage.try_lock(lock) {
        finding.add_trials(1, 0)
        finding.add_violation(kind.excludes, "a lock was granted while another process held it")
        return
      }

      _ = workers[0].kill()
      is_freed = storage.wait_for_lock(lock, release_limit)
      finding.check(is_freed, "a lock was still held {release_limit} after its holder was killed")
    })

    if finding.saw_broken(finding.experiment.tests) { break }  // Each repeat would be a long wait.
  }
}

pub fn writer(launcher: Launcher, edit storage: Storage, effort: Int, edit finding: Finding) {
  for trial in 0..kills * effort {
    storage.reset()
    _ = storage.create(:main)
    text = "{trial};".repeat(4.pow(trial % kills))
    launcher.with_workers(1, workers => {
      _ = workers[0].ask(:write(text))
      _ = workers[0].kill()
    })

    storage.after_kill()
    finding.check(
      storage.read_named(:main) == text.bytes,
      "a finished write was gone after the kill",
    )
  }
}

// How far a writer had got when it died, by its own last words.
data Progress { saved: Int = 0, is_mid_save: Bool = false }

fn Progress.note(edit self, reply: Reply) {
  claim @saved == old @saved + if reply is :saved { 1 } else { 0 }
  claim @is_mid_save == (reply is :began or (old @is_mid_save and reply is not :saved))

  if reply is :saved { @saved += 1 }
  if reply is :began | :saved { @is_mid_save = reply is :began }
}

// Which of the first `finished` saves aren't among those that were `found`.
fn missing_from(found: [Int], finished: Int) -> List<Int> {
  Set.of(saves_up_to(finished)).difference(Set.of(found)).keys()
}

fn share_any(a: [Int], b: [Int]) -> Bool { Set.of(a).has_any(Set.of(b)) }

// What the files held just before a kill, and the finished saves that they seemed to lack. The kill
// answers only for `saves`.
data Look { saves: List<Int> = [], missed: List<Int> = [] }

fn Look.new(take saves: List<Int>, progress: Progress, is_paused: Bool) -> Look {
  missed = missing_from(saves, progress.saved)
  if is_paused { return Look { saves, missed } }

  // A running writer may append again before the kill lands. Where each append overwrites the last,
  // that loses a record that was just seen, so none is relied on past a gap.
  var intact = 0
  while saves.get(intact) == intact + 1 { intact += 1 }
  Look { saves: saves[..intact], missed }
}

// Kills a writer at each step of its first two saves, and then at random moments, which can also
// fall inside a call.
pub fn rehearse(
  protocol: Protocol,
  launcher: Launcher,
  edit storage: Storage,
  effort: Int,
  edit finding: Finding,
) {
  var step = 1
  while kill_and_recover(protocol, step, launcher, edit storage, edit finding).saved < 2 {
    step += 1
  }

  for _ in 0..random_kills * effort {
    _ = kill_and_recover(protocol, none, launcher, edit storage, edit finding)
  }
}

fn kill_and_recover(
  protocol: Protocol,
  at_step: Int?,
  launcher: Launcher,
  edit storage: Storage,
  edit finding: Finding,
) -> Progress {
  // A kill counts as mid-work just if the writer had begun a save and not finished it.
  claim if succeeds {
    finding.telling == old finding.telling + if result.is_mid_save { 1 } else { 0 }
  }

  storage.reset()
  protocol.prepare(storage)
  var progress = Progress {}, before = Look {}
  launcher.with_workers(1, workers => {
    workers[0].send(:save_until_killed(protocol, at_step))
    if at_step is none {
      await_random_moment(edit workers[0], edit progress)
    } else {
      await_reply(:paused, edit workers[0], edit progress)
    }

    before = look(protocol, progress, at_step is not none, edit storage, edit finding)
    for reply in workers[0].kill() { progress.note(reply) }
  })

  storage.after_kill()
  finding.add_trials(1, if progress.is_mid_save { 1 } else { 0 })
  recover(protocol, progress, before, edit storage, edit finding)
  progress
}

fn await_reply(wanted: Reply, edit worker: Worker, edit progress: Progress) {
  loop {
    reply = worker.receive()
    progress.note(reply)
    if reply == wanted { return }
  }
}

// Times the first save, and then waits for up to twice as long.
fn await_random_moment(edit worker: Worker, edit progress: Progress) {
  start = Clock.monotonic()
  await_reply(:saved, edit worker, edit progress)
  _ = tasks.sleep((Clock.monotonic() - start) * Random.below(2000) / 1000)
}

// Reads the files just before a kill, with no lock.
fn look(
  protocol: Protocol,
  progress: Progress,
  is_paused: Bool,
  edit storage: Storage,
  edit finding: Finding,
) -> Look {
  seen = protocol.find_saves(edit storage)
  if seen.reading.count() is none {
    // A save that's made in place may be half written, but no save takes the file away.
    if seen.reading.found_no_file() or protocol.keeps_whole is :atomic_rename {
      charge_bad_read(
        protocol,
        if seen.reading.found_no_file() { :missing } else { :torn },
        edit finding,
      )
    }

    return Look {}
  }

  var before = Look(seen.saves, progress, is_paused)
  if not before.missed.is_empty() {
    finding.charge([protocol.rehearses], "a finished save was missing just before a kill")
  }

  // A tear that's seen without the lock says nothing about what's visible.
  if seen.reading is :torn(_) { before.missed.clear() }
  before
}

// Counts a read that found no whole value as the strategy's race would.
fn charge_bad_read(protocol: Protocol, symptom: Symptom, edit finding: Finding) {
  finding.charge([protocol.rehearses, protocol.keeps_whole], symptom.description)
}

fn charge_stale_read(protocol: Protocol, edit finding: Finding) {
  finding.charge([protocol.rehearses, :writes_visible], Symptom.stale.description)
}

// Does what a restarted program would: loads, saves, and loads again.
fn recover(
  protocol: Protocol,
  progress: Progress,
  before: Look,
  edit storage: Storage,
  edit finding: Finding,
) {
  if protocol.lock is some(kind) {
    lock = storage.open_lock(kind)
    if not storage.wait_for_lock(lock, release_limit) {
      message = "a lock was still held {release_limit} after its holder was killed"
      finding.charge([protocol.rehearses, kind.freed_by_kill], message)
      fail Trouble { message: "there's no way to recover without the lock" }
    }

    storage.unlock(lock)
  }

  loaded = load(protocol, progress.saved, edit storage, edit finding)
  if share_any(before.missed, loaded.saves) {
    finding.add_violation(
      :writes_visible,
      "a finished save was missing until its writer was killed",
    )
  }

  audited = if protocol.is_journal { audit_journal(progress, before, loaded) } else { none }
  if (audited else harm(protocol, progress, before, loaded.reading)) is some((cause, description)) {
    return finding.charge([protocol.rehearses, cause], description)
  }

  count = loaded.reading.count() else panic("a load with no count is harm")
  saving = protocol.save(edit storage, Record { writer: 1, number: count + 1 }, () => {})

  // An update begins with a read of its own.
  if saving.reading?.count() is some(seen) and seen < progress.saved {
    return charge_stale_read(protocol, edit finding)
  }

  // If the kill had left a tear, both would have found it.
  if (saving.reading is some(:torn(_))) != (loaded.reading is :torn(_)) {
    charge_bad_read(protocol, :torn, edit finding)
  }

  reloaded = load(protocol, count + 1, edit storage, edit finding).reading.count()
  if reloaded != count + 1 {
    cause: Behavior? = if reloaded is none { protocol.keeps_whole } else { none }
    finding.charge([protocol.rehearses, cause], "the first save after a kill didn't read back")
  }
}

// Loads after a kill. If the value is torn, or lacks one of the `finished` saves, a second try
// tells whether the fault lay with that read or with the file.
fn load(
  protocol: Protocol,
  finished: Int,
  edit storage: Storage,
  edit finding: Finding,
) -> Sighting {
  first = load_once(protocol, edit storage)
  missed = if first.reading.count() is not none { missing_from(first.saves, finished) } else { [] }
  if first.reading is not :torn(:impossible) and missed.is_empty() { return first }
  second = load_once(protocol, edit storage) catch trouble {
    finding.charge([protocol.rehearses], "a load went wrong after a kill, and couldn't be repeated")
    fail trouble
  }

  if first.reading is :torn(:impossible) and second.reading.count() is not none {
    charge_bad_read(protocol, :torn, edit finding)
  }

  if share_any(missed, second.saves) { charge_stale_read(protocol, edit finding) }
  second
}

fn load_once(protocol: Protocol, edit storage: Storage) -> Sighting {
  if protocol.lock is none { return protocol.find_saves(edit storage) }
  Sighting.of_counter(protocol.load(edit storage, 1).reading else panic("a load reads"))
}

// What's wrong with what a kill left, and the behavior at fault if that can be told.
type Harm = (Behavior?, Str)

fn blame_for(missing: [Int], before: Look) -> Harm {
  if share_any(missing, before.saves) {
    (:writes_survive_kill, "a finished save was gone after a kill")
  } else {
    (none, "a finished save was missing, and hadn't been seen before the kill")
  }
}

// A journal's count doesn't say which records it has, so one could stand in for another.
fn audit_journal(progress: Progress, before: Look, loaded: Sighting) -> Harm? {
  count = loaded.reading.count() else return none
  missing = missing_from(loaded.saves, progress.saved)
  if not missing.is_empty() { return blame_for(missing, before) }
  if loaded.saves == saves_up_to(count) { return none }
  (:atomic_append, "a kill left records that were repeated or out of order")
}

fn harm(protocol: Protocol, progress: Progress, before: Look, loaded: Reading) -> Harm? {
  // Every finished save has to be counted, and the one that was under way may be.
  claim (result is none)
    == (loaded is :whole(count) | :torn(:restored(count))
      and (count == progress.saved or (progress.is_mid_save and count == progress.saved + 1)))

  if loaded.found_no_file() { return (protocol.keeps_whole, "a kill left no file") }
  count = loaded.count() else return (none, "a kill left a torn or empty value")
  if count < progress.saved {
    return blame_for(missing_from(saves_up_to(count), progress.saved), before)
  }

  if count == progress.saved or (progress.is_mid_save and count - 1 == progress.saved) {
    return none
  }

  (none, "a kill left a save that hadn't begun")
}

test "a kill that fell between saves isn't mid-save" {
  var progress = Progress {}
  for reply in [Reply.began, :saved, :began, :paused] { progress.note(reply) }
  expect progress == Progress { saved: 1, is_mid_save: true }
  for reply in [Reply.saved, :paused] { progress.note(reply) }
  expect progress == Progress { saved: 2, is_mid_save: false }
}
