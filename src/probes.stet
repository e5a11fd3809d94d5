// The experiments that one process can run alone.
import system { FileTime }
import tasks
import ./evidence { Finding }
import ./storage { CopyMethod, File, Storage, Trouble }
import ./workspace { Name }

pub fn file_sync(storage: Storage, edit finding: Finding) {
  storage.sync(storage.create(:main, "contents"))
  finding.add_trials(1, 1)
}

pub fn folder_sync(storage: Storage, edit finding: Finding) {
  _ = storage.create(:main)
  storage.sync_folder()
  finding.add_trials(1, 1)
}

pub fn deletion(edit storage: Storage, edit finding: Finding) {
  deleted = storage.create(:main, "old")
  storage.remove(:main)

  // NFS and FUSE keep a deleted file under a hidden name for as long as it's open.
  finding.measure(
    "an open file that is deleted",
    if storage.list().is_empty() { "has no name" } else { "stays in the folder's listing" },
  )

  replaced = storage.create(:main, "new")
  check_usable(storage, deleted, "old", "deleted", edit finding)
  _ = storage.create(:draft, "end")
  storage.rename(:draft, :main)
  check_usable(storage, replaced, "new", "replaced", edit finding)
  finding.check(
    storage.read_named(:main) == "end".bytes,
    "a write to a nameless file reached the file that took its name",
  )
}

fn check_usable(storage: Storage, file: File, had: Str, fate: Str, edit finding: Finding) {
  finding.check(
    file.read_at(0, 100) == had.bytes,
    "an open file lost its contents when it was {fate}",
  )
  storage.write(file, 0, "later")
  finding.check(file.read_at(0, 100) == "later".bytes, "a write to a {fate} file didn't read back")
}

const quick_writes = 200

// Longer than the tick of the coarsest common file system, which is FAT's 2 s.
const longest_tick = 2500ms

pub fn timestamps(storage: Storage, effort: Int, edit finding: Finding) {
  file = storage.create(:main, "00000000")
  deadline = Clock.monotonic() + longest_tick
  var previous = storage.modified(file), smallest_step: i128? = none
  while finding.trials < quick_writes * effort
      or (smallest_step is none and Clock.monotonic() < deadline) {
    if not tasks.yield_now() { fail Trouble { message: "it was canceled" } }
    if finding.trials >= quick_writes * effort { _ = tasks.sleep(1ms) }
    storage.write(file, 0, finding.trials.zero_pad(8))
    time = storage.modified(file)
    finding.check(time != previous, "two writes in a row left the same modification time")
    step = nanos(time) - nanos(previous)
    if step > 0 { smallest_step = min(smallest_step else step, step) }
    previous = time
  }

  finding.measure("smallest step between modification times", describe_step(smallest_step))
  finding.measure("precision of a stored time", stored_precision(storage, file))
}

fn nanos(time: FileTime) -> i128 { i128(time.seconds) * 1_000_000_000 + time.subsecond_nanos }

// Below a millisecond the step mostly measures how fast the writes were, and would make any two
// surveys differ.
fn describe_step(step: i128?) -> Text {
  match step {
    none => "no step in {longest_tick}"
    some(small) if small < 900_000 => "under 1 ms"
    some(large) => "{(large + 500_000) / 1_000_000} ms"
  }
}

fn stored_precision(storage: Storage, file: File) -> Text {
  // This is the last nanosecond of an odd second, so what's cut off is one short of the precision.
  wanted = FileTime.from_seconds(1_700_000_001, 999_999_999)
  if not file.set_modified(wanted) { return "unknown, as times can't be set" }
  precision = nanos(wanted) - nanos(storage.modified(file)) + 1
  if precision < 1 { return "unknown, as a later time was stored" }
  for (unit, size) in [("s", 1_000_000_000), ("ms", 1_000_000), ("µs", 1000)] {
    if precision % size == 0 { return "{precision / size} {unit}" }
  }

  "{precision} ns"
}

const sparse_bytes = 16 << 20
const island_bytes = 64 << 10

table Copying | method: CopyMethod | subject: Str {
  by_kernel   | :kernel            | "holes after copy_file_range"
  by_clone    | :clone             | "holes after a reflink clone"
  by_hand     | :read_and_write    | "holes after reading and writing"
}

pub fn holes(edit storage: Storage, edit finding: Finding) {
  // Random bytes take up their full size even where the file system compresses.
  original = storage.create(:main, Random.bytes(island_bytes))
  storage.write(original, sparse_bytes - island_bytes, Random.bytes(island_bytes))
  if allocated(storage, original) == 0 {
    fail Trouble { message: "the file system doesn't say how much space a file takes" }
  }

  is_kept = is_sparse(storage, original)
  finding.measure("holes in a new file", if is_kept { "kept" } else { "filled" })
  finding.check(is_kept, "even the original took up the space of its hole")
  contents = original.read_at(0, sparse_bytes)
  for copying in Copying.all {
    storage.remove(:draft)
    duplicate = storage.create(:draft)
    if not storage.copy_file(original, duplicate, copying.method) {
      finding.measure(copying.subject, "not offered")
      if copying is :by_kernel { finding.check(false, "copy_file_range isn't offered") }
      continue
    }

    is_copy_sparse = is_sparse(storage, duplicate)
    finding.measure(copying.subject, if is_copy_sparse { "kept" } else { "filled" })
    finding.check(duplicate.read_at(0, sparse_bytes + 1) == contents, "a copy had other contents")
    if copying is :by_kernel {
      finding.check(is_copy_sparse, "copy_file_range filled the hole")
    }
  }
}

fn allocated(storage: Storage, file: File) -> Int {
  // Some file systems count blocks only once they're written out. A sync that fails may be
  // evidence too, so it ends the experiment.
  storage.sync(file)
  file.metadata().blocks * 512
}

fn is_sparse(storage: Storage, file: File) -> Bool { allocated(storage, file) < sparse_bytes / 2 }

table Pair       | first: Name | second: Name    | differ_by: Str {
  ascii_case     | :plain      | :upper          | "ASCII case"
  accented_case  | :composed   | :composed_upper | "the case of an accented letter"
  normalization  | :composed   | :decomposed     | "Unicode normalization"
  full_folding   | :sharp_s    | :double_s       | "ß and ss"
  invisible      | :plain      | :joined         | "a zero-width joiner"
  trailing_dot   | :plain      | :dotted         | "a trailing dot"
  trailing_space | :plain      | :spaced         | "a trailing space"
  punctuation    | :underscore | :colon          | "a colon for an underscore"
  raw_bytes      | :byte_fe    | :byte_ff        | "a byte that isn't UTF-8"
  last_byte      | :long_a     | :long_b         | "their 255th byte"
}

type Coexistence = distinct | collide | refused

pub fn names(edit storage: Storage, edit finding: Finding) {
  for pair in Pair.all {
    storage.reset()
    outcome = try_pair(storage, pair)
    finding.measure("names that differ by {pair.differ_by}", outcome.name)
    if outcome is :refused {
      finding.add_trials(1, 0)
    } else {
      finding.check(outcome is :distinct, "names that differ by {pair.differ_by} collided")
    }
  }
}

fn try_pair(storage: Storage, pair: Pair) -> Coexistence {
  first = match take storage.try_create(pair.first) {
    :created(file) => file
    :refused(_) => return :refused
    :taken => fail Trouble { message: "a name was taken before the experiment began" }
  }

  storage.write(first, 0, "1")
  match storage.try_create(pair.second) {
    :created(second) => storage.write(second, 0, "2")
    :refused(_) => return :refused
    :taken => return :collide
  }

  if storage.open(pair.first)?.read_at(0, 2) == "1".bytes { :distinct } else { :collide }
}
