// The ways of saving and loading the counter that turns.stet describes. The bare ones are single
// calls, for the races that test one behavior, and the rest are whole strategies.
import tasks
import unix { Process }
import ./catalog { Behavior }
import ./readings { Reading }
import ./records { Record }
import ./storage { File, Lock, LockKind, Storage, Trouble }
import ./turns { Outcome, Span, Turn }
import ./workspace { Name }

// Several pages, so that a value can tear between them.
const value_bytes = 32 << 10

// Below a sector, below a page, just over one, and over 64 KiB.
const append_sizes: [records.RecordSize; 4] = [64, 1000, 4097, 70_000]

// Storage that keeps a save or a load waiting this long for its lock has hung.
const lock_patience = 30s

// `savers` is how many processes save at once. `keeps_whole` is the behavior that's at fault if a
// load finds no whole value, and `rehearses` is the one that says that the whole strategy works.
pub table Protocol | savers: Size | is_journal: Bool | saves_by_renaming: Bool
    | keeps_whole: Behavior | rehearses: Behavior? = none | lock: LockKind? = none {
  bare_rename    | 1 | false | true  | :atomic_rename
  bare_overwrite | 1 | false | false | :atomic_overwrite
  bare_append    | 3 | true  | false | :atomic_append
  replace        | 1 | false | true  | :atomic_rename      | :replace_works
  journal        | 2 | true  | false | :atomic_append      | :journal_works
  flock_update   | 2 | false | false | :flock_update_works | :flock_update_works | :flock
  range_update   | 2 | false | false | :range_update_works | :range_update_works | :range
  rewrite        | 1 | false | false | :rewrite_works      | :rewrite_works
}

// The time in nanoseconds, which is the same for every process.
pub fn now() -> Int { Process.read_clock(:since_boot) }

fn timed<E>(work: fn() fails E) -> Span {
  start = now()
  work()
  Span { start, end: now() }
}

// The witness for a caller that just wants the turn.
pub fn nobody(_reading: Reading) {}

// Makes the files for a count of 0.
pub fn Protocol.prepare(self, storage: Storage) {
  _ = storage.create(
    :main,
    if @is_journal { [] } else { Record { writer: 0, number: 0 }.encode(value_bytes) },
  )
  if @lock is not none {
    _ = storage.create(:lock)
    _ = storage.create(:undo)
  }
}

// Adds 1 to the count. `record` has the process, and which of its saves this is, from 1. A strategy
// calls `between` at each point where its work is partly done, so that it can be killed there. An
// update has to load the count first, so it tells `witness` what it found as a load does.
pub fn Protocol.save(
  self,
  edit storage: Storage,
  record: Record,
  between: fn(),
  witness: fn(Reading) = nobody,
) -> Turn {
  start = now()
  contested = match self {
    :bare_rename => {
      _ = storage.create(:draft, record.encode(value_bytes))
      timed(() => storage.rename(:draft, :main))
    }
    :bare_overwrite => {
      (file, value) = (storage.open_to_write(:main), record.encode(value_bytes))
      timed(() => storage.write(file, 0, value))
    }
    :bare_append => {
      (file, value) = (storage.open_to_append(:main), entry(record))
      timed(() => storage.append(file, value))
    }
    :replace => replace_by_rename(storage, record, between)
    :journal => add_to_journal(edit storage, record, between)
    :rewrite => truncate_and_rewrite(storage, record, between)
    :flock_update | :range_update => {
      kind = @lock else panic("an update has a lock")
      return under_lock(edit storage, kind, record.writer, witness, (locked, reading) => {
        update(locked, record.writer, reading, between)
      })
    }
  }

  Turn { process: record.writer, outcome: :saved, whole: Span { start, end: now() }, contested }
}

spec fn writes_are_synced() -> Bool {
  after Storage.write returned _ { Storage.sync returned _ }
}

// A real save often takes several writes, so this one does too.
fn write_and_sync(storage: Storage, file: File, record: Record, between: fn()) {
  claim if succeeds { Storage.write called and writes_are_synced() }

  value = record.encode(value_bytes)
  half = value_bytes / 2
  storage.write(file, 0, value[..half])
  between()
  storage.write(file, half, value[half..])
  between()
  storage.sync(file)
}

fn replace_by_rename(storage: Storage, record: Record, between: fn()) -> Span {
  // As its recipe says: write, sync, rename, and sync the folder.
  claim before Storage.rename(_, from, to) {
    from is :draft and to is :main and Storage.write called and writes_are_synced()
  }

  claim if succeeds {
    Storage.rename returned _ and after Storage.rename returned _ { Storage.sync_folder returned _ }
  }

  storage.remove(:draft)  // A killed save may have left one.
  draft = storage.create(:draft)
  between()
  write_and_sync(storage, draft, record, between)
  between()
  renaming = timed(() => storage.rename(:draft, :main))
  between()
  storage.sync_folder()
  renaming
}

fn add_to_journal(edit storage: Storage, record: Record, between: fn()) -> Span {
  // As its recipe says: one append, and a sync.
  claim if succeeds {
    Storage.append.calls.size == 1 and after Storage.append returned _ { Storage.sync returned _ }
  }

  (file, value) = (storage.open_to_append(:main), entry(record))
  appending = timed(() => storage.append(file, value))
  between()
  storage.sync(file)
  appending
}

fn truncate_and_rewrite(storage: Storage, record: Record, between: fn()) -> Span {
  file = storage.open_to_write(:main)
  timed(() => {
    file.resize(0)
    between()
    write_and_sync(storage, file, record, between)
  })
}

// Saves one more than the count that was read, if there was one.
fn update(storage: Storage, writer: Int, reading: Reading, between: fn()) -> Outcome {
  count = reading.count() else return :loaded

  // If a kill tore the main file, the undo copy is the only whole value, and mustn't be touched.
  if reading is :whole(_) {
    write_and_sync(storage, storage.open_to_write(:undo), Record { writer, number: count }, between)
    between()
  }

  next = Record { writer, number: count + 1 }
  write_and_sync(storage, storage.open_to_write(:main), next, between)
  :saved
}

// Reads one file, and falls back on no other.
fn read_count(edit storage: Storage, name: Name) -> Reading {
  count_in(storage.read_named(name) else return :missing)
}

// Reads an update's main file, and its undo copy if that's torn. Reading the copy may fail or hang,
// so `witness` hears of the tear first.
fn read_with_undo(edit storage: Storage, witness: fn(Reading)) -> Reading {
  main = read_count(edit storage, :main)
  if main is not :torn(_) { return main }
  witness(:torn(:pending))
  match read_count(edit storage, :undo) {
    :whole(count) => :torn(:restored(count))
    :missing => :torn(:copy_missing)
    :torn(_) => :torn(:impossible)
  }
}

// What a read of a lone writer's files found, with the numbers of the saves that they held.
pub data Sighting { reading: Reading, saves: List<Int> = [] }

pub fn Sighting.of_counter(reading: Reading) -> Sighting {
  Sighting { reading, saves: if reading.count() is some(count) { saves_up_to(count) } else { [] } }
}

// This takes no lock, since the writer may have it.
pub fn Protocol.find_saves(self, edit storage: Storage) -> Sighting {
  if @is_journal {
    contents = storage.read_named(:main) else return Sighting { reading: :missing }
    saves = records.scan(contents).records.map(record => record.number)
    return Sighting { reading: :whole(saves.size), saves }
  }

  if @lock is none { return Sighting.of_counter(read_count(edit storage, :main)) }
  Sighting.of_counter(read_with_undo(edit storage, nobody))
}

pub fn saves_up_to(count: Int) -> List<Int> { List.filled_by(count, at => at + 1) }

// Takes a turn that reads the counter under the lock, and then does `work` with what it found.
fn under_lock(
  edit storage: Storage,
  kind: LockKind,
  process: Int,
  witness: fn(Reading),
  work: fn(Storage, Reading) -> Outcome fails Trouble,
) -> Turn {
  // A wait that ran out never passes for a turn that held the lock.
  claim if succeeds { Storage.wait_for_lock returned true }

  // The undo copy never hides a tear in the main file from the judge.
  claim if succeeds {
    every read_count(_, name) returned found {
      if name is :main { (result.reading is some(:torn(_))) == (found is :torn(_)) }
    }
  }

  lock = storage.open_lock(kind)
  start = now()
  if not storage.wait_for_lock(lock, lock_patience) {
    fail Trouble { message: "a lock wasn't granted in {lock_patience}" }
  }

  granted = now()
  reading = read_with_undo(edit storage, witness)
  witness(reading)
  outcome = work(storage, reading)
  held = Span { start: granted, end: now() }
  storage.unlock(lock)
  Turn {
    process,
    outcome,
    whole: Span { start, end: now() },
    contested: Span { start, end: held.end },
    held,
    reading,
  }
}

fn entry(record: Record) -> List<u8> {
  record.encode(append_sizes[(record.number + record.writer) % append_sizes.size])
}

// Tells `witness` what it found as soon as that's known, since releasing a lock may still fail or
// hang.
pub fn Protocol.load(
  self,
  edit storage: Storage,
  process: Int,
  witness: fn(Reading) = nobody,
) -> Turn {
  if @lock is some(kind) {
    return under_lock(edit storage, kind, process, witness, (_, _) => :loaded)
  }

  start = now()
  opened = storage.open(:main)
  opening = Span { start, end: now() }
  file = opened else {
    witness(:missing)
    return Turn { process, outcome: :loaded, whole: opening, contested: opening, reading: :missing }
  }

  contents = storage.read(file)
  fetching = Span { start: opening.end, end: now() }
  reading: Reading = if @is_journal {
    :whole(records.scan(contents).records.size)
  } else {
    count_in(contents)
  }

  witness(reading)
  Turn {
    process,
    outcome: :loaded,
    whole: Span { start, end: fetching.end },

    // A rename can only catch a reader out while it's looking up the name.
    contested: if @saves_by_renaming { opening } else { fetching },
    reading,
  }
}

fn count_in(contents: [u8]) -> Reading {
  if records.decode(contents) is some(record) { :whole(record.number) } else { :torn(:impossible) }
}

// Tries once for the lock. The winner sleeps while it holds it, so that even with one CPU another
// process gets to try.
pub fn contend(storage: Storage, lock: Lock, process: Int) -> Turn {
  start = now()
  is_won = storage.try_lock(lock)
  asking = Span { start, end: now() }
  if not is_won {
    return Turn { process, outcome: :refused, whole: asking, contested: asking }
  }

  held = timed(() => { _ = tasks.sleep(100us) })
  storage.unlock(lock)
  Turn {
    process,
    outcome: :locked,
    whole: Span { start, end: now() },

    // Storage that looks for a name and then creates it shows only if two creations meet.
    contested: if lock.kind is :lock_file { asking } else { Span { start, end: held.end } },
    held,
  }
}
