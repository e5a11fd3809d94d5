// The ways of saving and loading the counter that turns.stet describes. The bare ones are single
// calls, for the races that test one behavior.
import tasks
import unix { Process }
import ./catalog { Behavior }
import ./records { Record }
import ./storage { Lock, Storage }
import ./turns { Outcome, Span, Turn }

// Several pages, so that a value can tear between them.
const value_bytes = 32 << 10

// Below a sector, below a page, just over one, and over 64 KiB.
const append_sizes: [records.RecordSize; 4] = [64, 1000, 4097, 70_000]

// `savers` is how many processes save at once. `keeps_whole` is the behavior that's at fault if a
// load finds no whole value.
pub table Protocol | savers: Size | is_log: Bool | keeps_whole: Behavior {
  bare_rename      | 1            | false        | :atomic_rename
  bare_overwrite   | 1            | false        | :atomic_overwrite
  bare_append      | 3            | true         | :atomic_append
}

// The time in nanoseconds, which is the same for every process.
pub fn now() -> Int { Process.read_clock(:since_boot) }

fn timed<E>(work: fn() fails E) -> Span {
  start = now()
  work()
  Span { start, end: now() }
}

// Makes the files for a count of 0.
pub fn Protocol.prepare(self, storage: Storage) {
  _ = storage.create(
    :main,
    if @is_log { [] } else { Record { writer: 0, number: 0 }.encode(value_bytes) },
  )
}

// Adds 1 to the count. `record` has the process, and which of its saves this is, from 1.
pub fn Protocol.save(self, edit storage: Storage, record: Record) -> Turn {
  start = now()
  contested = match self {
    :bare_rename => {
      _ = storage.create(:draft, record.encode(value_bytes))
      timed(() => storage.rename(:draft, :main))
    }
    :bare_overwrite => {
      (file, value) = (storage.open_to_write(:main), record.encode(value_bytes))
      timed(() => storage.write(file, 0, value))
    }
    :bare_append => {
      (file, value) = (storage.open_to_append(:main), entry(record))
      timed(() => storage.append(file, value))
    }
  }

  Turn { process: record.writer, outcome: :saved, whole: Span { start, end: now() }, contested }
}

fn entry(record: Record) -> List<u8> {
  record.encode(append_sizes[(record.number + record.writer) % append_sizes.size])
}

pub fn Protocol.load(self, edit storage: Storage, process: Int) -> Turn {
  start = now()
  opened = storage.open(:main)
  opening = Span { start, end: now() }
  file = opened else return Turn { process, outcome: :missing, whole: opening, contested: opening }
  contents = storage.read(file)
  reading = Span { start: opening.end, end: now() }
  Turn {
    process,
    outcome: if @is_log { :saw(records.scan(contents).records.size) } else { count_in(contents) },
    whole: Span { start, end: reading.end },

    // A rename can only catch a reader out while it's looking up the name.
    contested: if @keeps_whole is :atomic_rename { opening } else { reading },
  }
}

fn count_in(contents: [u8]) -> Outcome {
  if records.decode(contents) is some(record) { :saw(record.number) } else { :damaged }
}

// Tries once for the lock. The winner sleeps while it holds it, so that even with one CPU another
// process gets to try.
pub fn contend(storage: Storage, lock: Lock, process: Int) -> Turn {
  start = now()
  if not storage.try_lock(lock) {
    asking = Span { start, end: now() }
    return Turn { process, outcome: :refused, whole: asking, contested: asking }
  }

  held = timed(() => { _ = tasks.sleep(100us) })
  storage.unlock(lock)
  Turn {
    process,
    outcome: :locked,
    whole: Span { start, end: now() },
    contested: Span { start, end: held.end },
    held,
  }
}
