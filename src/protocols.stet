// The ways of saving and loading the counter that turns.stet describes. The bare ones are single
// calls, for the races that test one behavior, and the rest are whole strategies.
import tasks
import unix { Process }
import ./catalog { Behavior }
import ./records { Record }
import ./storage { File, Lock, LockKind, Storage, Trouble }
import ./turns { Outcome, Span, Turn }
import ./workspace { Name }

// Several pages, so that a value can tear between them.
const value_bytes = 32 << 10

// Below a sector, below a page, just over one, and over 64 KiB.
const append_sizes: [records.RecordSize; 4] = [64, 1000, 4097, 70_000]

// Storage that keeps a save or a load waiting this long for its lock has hung.
const lock_patience = 30s

// `savers` is how many processes save at once. `keeps_whole` is the behavior that's at fault if a
// load finds no whole value, and `rehearses` is the one that says that the whole strategy works.
pub table Protocol | savers: Size | is_journal: Bool | keeps_whole: Behavior
    | rehearses: Behavior? = none | lock: LockKind? = none {
  bare_rename    | 1 | false | :atomic_rename
  bare_overwrite | 1 | false | :atomic_overwrite
  bare_append    | 3 | true  | :atomic_append
  replace        | 1 | false | :atomic_rename      | :replace_works
  journal        | 2 | true  | :atomic_append      | :journal_works
  flock_update   | 2 | false | :flock_update_works | :flock_update_works | :flock
  range_update   | 2 | false | :range_update_works | :range_update_works | :range
  rewrite        | 1 | false | :rewrite_works      | :rewrite_works
}

// The time in nanoseconds, which is the same for every process.
pub fn now() -> Int { Process.read_clock(:since_boot) }

fn timed<E>(work: fn() fails E) -> Span {
  start = now()
  work()
  Span { start, end: now() }
}

// The witness for a caller that just wants the turn.
pub fn nobody(_outcome: Outcome) {}

// Makes the files for a count of 0.
pub fn Protocol.prepare(self, storage: Storage) {
  _ = storage.create(
    :main,
    if @is_journal { [] } else { Record { writer: 0, number: 0 }.encode(value_bytes) },
  )
  if @lock is not none {
    _ = storage.create(:lock)
    _ = storage.create(:undo)
  }
}

// Adds 1 to the count. `record` has the process, and which of its saves this is, from 1. A strategy
// calls `between` at each point where its work is partly done, so that it can be killed there. An
// update has to load the count first, so it tells `witness` what it found as a load does.
pub fn Protocol.save(
  self,
  edit storage: Storage,
  record: Record,
  between: fn(),
  witness: fn(Outcome) = nobody,
) -> Turn {
  start = now()
  contested = match self {
    :bare_rename => {
      _ = storage.create(:draft, record.encode(value_bytes))
      timed(() => storage.rename(:draft, :main))
    }
    :bare_overwrite => {
      (file, value) = (storage.open_to_write(:main), record.encode(value_bytes))
      timed(() => storage.write(file, 0, value))
    }
    :bare_append => {
      (file, value) = (storage.open_to_append(:main), entry(record))
      timed(() => storage.append(file, value))
    }
    :replace => replace_by_rename(storage, record, between)
    :journal => add_to_journal(edit storage, record, between)
    :rewrite => truncate_and_rewrite(storage, record, between)
    :flock_update | :range_update => {
      kind = @lock else panic("an update has a lock")
      return under_lock(edit storage, kind, record.writer, witness, (locked, count, used_undo) => {
        update(locked, Record { writer: record.writer, number: count }, used_undo, between)
        :saved
      })
    }
  }

  Turn { process: record.writer, outcome: :saved, whole: Span { start, end: now() }, contested }
}

spec fn writes_are_synced() -> Bool {
  after Storage.write returned _ { Storage.sync returned _ }
}

// A real save often takes several writes, so this one does too.
fn write_and_sync(storage: Storage, file: File, record: Record, between: fn()) {
  claim if succeeds { Storage.write called and writes_are_synced() }

  value = record.encode(value_bytes)
  half = value_bytes / 2
  storage.write(file, 0, value[..half])
  between()
  storage.write(file, half, value[half..])
  between()
  storage.sync(file)
}

fn replace_by_rename(storage: Storage, record: Record, between: fn()) -> Span {
  // As its recipe says: write, sync, rename, and sync the folder.
  claim before Storage.rename(_, from, to) {
    from is :draft and to is :main and Storage.write called and writes_are_synced()
  }

  claim if succeeds {
    Storage.rename returned _ and after Storage.rename returned _ { Storage.sync_folder returned _ }
  }

  storage.remove(:draft)  // A killed save may have left one.
  draft = storage.create(:draft)
  between()
  write_and_sync(storage, draft, record, between)
  between()
  renaming = timed(() => storage.rename(:draft, :main))
  between()
  storage.sync_folder()
  renaming
}

fn add_to_journal(edit storage: Storage, record: Record, between: fn()) -> Span {
  // As its recipe says: one append, and a sync.
  claim if succeeds {
    Storage.append.calls.size == 1 and after Storage.append returned _ { Storage.sync returned _ }
  }

  (file, value) = (storage.open_to_append(:main), entry(record))
  appending = timed(() => storage.append(file, value))
  between()
  storage.sync(file)
  appending
}

fn truncate_and_rewrite(storage: Storage, record: Record, between: fn()) -> Span {
  file = storage.open_to_write(:main)
  timed(() => {
    file.resize(0)
    between()
    write_and_sync(storage, file, record, between)
  })
}

fn update(storage: Storage, current: Record, used_undo: Bool, between: fn()) {
  // If a kill tore the main file, the undo copy is the only whole value, and mustn't be touched.
  if not used_undo {
    write_and_sync(storage, storage.open_to_write(:undo), current, between)
    between()
  }

  next = Record { ..current, number: current.number + 1 }
  write_and_sync(storage, storage.open_to_write(:main), next, between)
}

fn read_count(edit storage: Storage, name: Name) -> Outcome {
  count_in(storage.read_named(name) else return :missing)
}

fn or_undo_copy(edit storage: Storage, main: Outcome) -> Outcome {
  if main is :damaged { read_count(edit storage, :undo) } else { main }
}

// What a read of a lone writer's files found, with the numbers of the saves that they held.
pub data Sighting { outcome: Outcome, saves: List<Int> = [], used_undo: Bool = false }

pub fn Sighting.of_counter(outcome: Outcome, used_undo: Bool) -> Sighting {
  Sighting {
    outcome,
    saves: if outcome is :saw(count) { saves_up_to(count) } else { [] },
    used_undo,
  }
}

// This takes no lock, since the writer may have it.
pub fn Protocol.find_saves(self, edit storage: Storage) -> Sighting {
  if @is_journal {
    contents = storage.read_named(:main) else return Sighting { outcome: :missing }
    saves = records.scan(contents).records.map(record => record.number)
    return Sighting { outcome: :saw(saves.size), saves }
  }

  main = read_count(edit storage, :main)
  if @lock is none { return Sighting.of_counter(main, false) }
  Sighting.of_counter(or_undo_copy(edit storage, main), main is :damaged)
}

pub fn saves_up_to(count: Int) -> List<Int> { List.filled_by(count, at => at + 1) }

// Loads the count, and hands it to `work` with whether it came from the undo copy.
fn under_lock(
  edit storage: Storage,
  kind: LockKind,
  process: Int,
  witness: fn(Outcome),
  work: fn(Storage, Int, Bool) -> Outcome fails Trouble,
) -> Turn {
  // A wait that ran out never passes for a turn that held the lock.
  claim if succeeds { Storage.wait_for_lock returned true }

  // The undo copy never hides a tear in the main file from the judge.
  claim if succeeds {
    every read_count(_, name) returned found {
      if name is :main { result.used_undo == (found is :damaged) }
    }
  }

  lock = storage.open_lock(kind)
  start = now()
  if not storage.wait_for_lock(lock, lock_patience) {
    fail Trouble { message: "a lock wasn't granted in {lock_patience}" }
  }

  granted = now()
  main = read_count(edit storage, :main)
  used_undo = main is :damaged
  if used_undo { witness(:torn) }
  loaded = or_undo_copy(edit storage, main)
  witness(loaded)
  outcome = if loaded is :saw(count) { work(storage, count, used_undo) } else { loaded }
  held = Span { start: granted, end: now() }
  storage.unlock(lock)
  Turn {
    process,
    outcome,
    whole: Span { start, end: now() },
    contested: Span { start, end: held.end },
    held,
    built_on: if outcome is :saved and loaded is :saw(count) { count } else { none },
    used_undo,
  }
}

fn entry(record: Record) -> List<u8> {
  record.encode(append_sizes[(record.number + record.writer) % append_sizes.size])
}

// Tells `witness` the outcome as soon as it's known, since releasing a lock may still fail or hang.
// So may reading the undo copy, so it's told :torn before that.
pub fn Protocol.load(
  self,
  edit storage: Storage,
  process: Int,
  witness: fn(Outcome) = nobody,
) -> Turn {
  if @lock is some(kind) {
    return under_lock(edit storage, kind, process, witness, (_, count, _) => :saw(count))
  }

  start = now()
  opened = storage.open(:main)
  opening = Span { start, end: now() }
  file = opened else {
    witness(:missing)
    return Turn { process, outcome: :missing, whole: opening, contested: opening }
  }

  contents = storage.read(file)
  reading = Span { start: opening.end, end: now() }
  outcome: Outcome = if @is_journal {
    :saw(records.scan(contents).records.size)
  } else {
    count_in(contents)
  }

  witness(outcome)
  Turn {
    process,
    outcome,
    whole: Span { start, end: reading.end },

    // A rename can only catch a reader out while it's looking up the name.
    contested: if @keeps_whole is :atomic_rename { opening } else { reading },
  }
}

fn count_in(contents: [u8]) -> Outcome {
  if records.decode(contents) is some(record) { :saw(record.number) } else { :damaged }
}

// Tries once for the lock. The winner sleeps while it holds it, so that even with one CPU another
// process gets to try.
pub fn contend(storage: Storage, lock: Lock, process: Int) -> Turn {
  start = now()
  is_won = storage.try_lock(lock)
  asking = Span { start, end: now() }
  if not is_won {
    return Turn { process, outcome: :refused, whole: asking, contested: asking }
  }

  held = timed(() => { _ = tasks.sleep(100us) })
  storage.unlock(lock)
  Turn {
    process,
    outcome: :locked,
    whole: Span { start, end: now() },

    // Storage that looks for a name and then creates it shows only if two creations meet.
    contested: if lock.kind is :lock_file { asking } else { Span { start, end: held.end } },
    held,
  }
}
