// The file operations that experiments are made of, with any faults injected.
//
// These call the ports directly. std/io retries a read when the file changes, and makes saves
// atomic, which would hide just what the experiments look for.
import system { Disk, FileTime, FsError, OpenFile }
import tasks
import unix { FileControl, FileInfo }
import ./catalog { Behavior }
import ./faults { Fault }
import ./workspace { Name, Workspace }

// How long a fault leaves its work half done.
const fault_window = 200us

const copy_chunk_bytes = 1 << 20

// Why an experiment can't go on. Some failures are themselves evidence against a behavior.
pub data Trouble { message: Text, violates: Behavior? = none }

// `lock_file` is a name that's created exclusively, and deleted to release it.
pub table LockKind | excludes: Behavior   | freed_by_kill: Behavior? {
  flock            | :flock_excludes      | :flock_freed
  range            | :range_lock_excludes | :range_lock_freed
  lock_file        | :exclusive_create    | none
}

pub type File { name: Name, handle: OpenFile }

pub type Lock { pub readonly kind: LockKind, file: File? }

pub type Storage {
  workspace: read Workspace,
  pub readonly faults: List<Fault>,
  appends: Int = 0,
  reads: Int = 0,
  stale_copies: Map<Name, List<u8>> = Map(),
}

pub fn Storage.new(workspace: Workspace, faults: [Fault]) -> Storage {
  Storage { workspace, faults }
}

// Why a call failed. `errno` is the name of the system's own error, where there is one.
pub type Failure { reason: FsError, errno: Text? }

// Call this just after the call that failed.
fn Failure.new(reason: FsError) -> Failure {
  Failure { reason, errno: FileInfo.take_cause(reason)?.name() }
}

// Whether the file system doesn't offer that call, or doesn't take that name. std gives two such
// errors the same reason as a failing disk.
fn Failure.is_refusal(self) -> Bool {
  @reason is :unsupported | :invalid or @errno == "ENOSYS" or @errno == "EILSEQ"
}

// The surveyor only renames its own files, within one private folder. So storage that won't allow
// that has refused, as SMB may while the old file is open.
fn Failure.refuses_rename(self) -> Bool {
  @is_refusal() or @errno is some("EACCES" | "EPERM" | "EBUSY" | "EXDEV")
}

fn Failure.trouble(self, call: Str, violates: Behavior? = none) -> Trouble {
  Trouble {
    message: "{call} failed: {@reason}" + (@errno.map(name => " ({name})") else ""),
    violates,
  }
}

// A call that the file system doesn't offer counts against the behavior that needs it.
fn Failure.trouble_or_refusal(self, call: Str, needed_for: Behavior) -> Trouble {
  @trouble(call, if @is_refusal() { needed_for } else { none })
}

fn trouble(call: Str, reason: FsError, violates: Behavior? = none) -> Trouble {
  Failure(reason).trouble(call, violates)
}

fn Storage.spelled(self, name: Name) -> Name {
  match name {
    :upper if @faults.has(:folded_case) => :plain
    :composed_upper if @faults.has(:folded_case) => :composed
    else => name
  }
}

// Removes every file of the last experiment or round.
pub fn Storage.reset(edit self) {
  @workspace.sweep()
  @stale_copies.clear()
}

pub fn Storage.list(self) -> List<Text> {
  @workspace.list() catch reason { fail trouble("listing", reason) }
}

pub type Creation = created(File) | taken | refused(Failure)

pub fn Storage.try_create(self, name: Name) -> Creation {
  var mode = system.OpenMode.create_new
  if @faults.has(:racy_create) and @open(name) is none {
    _ = tasks.sleep(fault_window)
    mode = :open_or_create
  }

  handle = @workspace.open(@spelled(name), mode) catch reason {
    if reason is :exists { return :taken }
    failure = Failure(reason)
    if failure.is_refusal() or reason is :missing | :denied { return :refused(failure) }
    fail failure.trouble("create")
  }

  :created(File { name, handle })
}

pub fn Storage.create(self, name: Name, contents: [u8] = []) -> File {
  file = match take @try_create(name) {
    :created(created) => created
    :taken => fail trouble("create", :exists)
    :refused(failure) => fail failure.trouble("create")
  }

  if not contents.is_empty() { @write(file, 0, contents) }
  file
}

// Opens a file to read, or returns none if it's missing.
pub fn Storage.open(self, name: Name) -> File? {
  handle = @workspace.open(@spelled(name), :read) catch reason {
    if reason is :missing { return none }
    fail trouble("open", reason)
  }

  File { name, handle }
}

pub fn Storage.open_to_write(self, name: Name) -> File {
  File { name, handle: @workspace.open(name, :write) catch reason { fail trouble("open", reason) } }
}

pub fn Storage.open_to_append(self, name: Name) -> File {
  handle = @workspace.open_to_append(name) catch reason {
    fail Failure(reason).trouble_or_refusal("open to append", :atomic_append)
  }

  File { name, handle }
}

// Reads the whole file with one call, so that any tearing is the file system's doing.
pub fn Storage.read(edit self, file: File) -> List<u8> {
  @reads += 1
  if @reads % 3 == 0 and @stale_copies.get(file.name) is some(stale) { return stale }
  contents = file.read_at(0, file.metadata().size)
  if @faults.has(:stale_reads) { @stale_copies[file.name] = contents }
  contents
}

pub fn Storage.read_named(edit self, name: Name) -> List<u8>? { @read(try @open(name)) }

pub fn File.read_at(self, at: Int, size: Int) -> List<u8> {
  var buffer = List.filled(size, u8(0))
  match Disk.read_at(@handle, at, edit buffer) {
    :ok(count) => buffer.truncate(count)
    :failed(reason) => fail handle_trouble("read", reason)
  }

  buffer
}

pub fn File.metadata(self) -> unix.Metadata {
  match FileInfo.stat_of(@handle) {
    :ok(metadata) => metadata
    :failed(reason) => fail handle_trouble("fstat", reason)
  }
}

// An open file that has become stale or missing didn't survive whatever happened to its name.
fn handle_trouble(call: Str, reason: FsError) -> Trouble {
  failure = Failure(reason)
  is_gone = reason is :missing or failure.errno == "ESTALE"
  failure.trouble(call, if is_gone { :open_file_survives } else { none })
}

fn Storage.in_pieces(self, data: [u8], put: fn(Int, [u8]) fails Trouble) {
  if not @faults.has(:split_writes) { return put(0, data) }
  half = data.size / 2
  put(0, data[..half])
  _ = tasks.sleep(fault_window)
  put(half, data[half..])
}

pub fn Storage.write(self, file: File, at: Int, data: [u8]) {
  @in_pieces(data, (offset, piece) => {
    file.handle.write_at(at + offset, piece) catch reason { fail handle_trouble("write", reason) }
  })
}

pub fn Storage.append(edit self, file: File, data: [u8]) {
  @appends += 1
  if @faults.has(:lost_append) and @appends == 5 { return }
  @in_pieces(data, (_, piece) => {
    if FileControl.append(file.handle, piece) is :failed(reason) {
      fail Failure(reason).trouble_or_refusal("append", :atomic_append)
    }
  })
}

pub fn File.resize(self, size: Int) {
  @handle.resize(size) catch reason { fail trouble("truncate", reason) }
}

pub fn Storage.rename(self, from: Name, to: Name) {
  if @faults.has(:rename_gap) {
    @remove(to)
    _ = tasks.sleep(fault_window)
  }

  @workspace.rename(from, to) catch reason {
    failure = Failure(reason)
    fail failure.trouble("rename", if failure.refuses_rename() { :atomic_rename } else { none })
  }
}

pub fn Storage.remove(self, name: Name) {
  if @faults.has(:delete_truncates) and name is :main { @empty_main() }
  @workspace.remove(name) catch reason { fail trouble("delete", reason) }
}

fn Storage.empty_main(self) {
  if @open(:main) is not none { @open_to_write(:main).resize(0) }
}

// Call this once a process has been killed.
pub fn Storage.after_kill(self) {
  if @faults.has(:kill_loses_writes) { @empty_main() }
}

pub fn Storage.sync(self, file: File) {
  claim if succeeds { Disk.sync returned :done }

  @syncing("fsync", :file_sync_accepted, () => {
    if Disk.sync(file.handle, true) is :failed(reason) { fail reason }
  })
}

pub fn Storage.sync_folder(self) {
  claim if succeeds { Workspace.sync returned _ and Disk.sync returned :done }

  @syncing("fsync of the folder", :folder_sync_accepted, () => @workspace.sync())
}

fn Storage.syncing(self, call: Str, behavior: Behavior, sync: fn() fails FsError) {
  if @faults.has(:refused_sync) { fail trouble(call, :unsupported, behavior) }

  // A full disk says nothing about how the file system behaves.
  sync() catch reason {
    fail trouble(call, reason, if reason is :full { none } else { behavior })
  }
}

pub fn Storage.modified(self, file: File) -> FileTime {
  time = file.metadata().modified
  if @faults.has(:coarse_times) {
    FileTime.from_seconds(time.seconds.floor_div(2) * 2)
  } else {
    time
  }
}

// Returns false if the file system won't let it be set.
pub fn File.set_modified(self, time: FileTime) -> Bool {
  FileControl.set_times_in(@handle, [], time, time) is :done
}

pub type CopyMethod = kernel | clone | read_and_write

// Returns false if the file system doesn't offer that way of copying.
pub fn Storage.copy_file(self, from: File, to: File, method: CopyMethod) -> Bool {
  if method is :clone {
    return match FileControl.clone_file(from.handle, to.handle) {
      :done => true
      :failed(:unsupported | :invalid | :cross_device) => false
      :failed(reason) => fail trouble("clone", reason)
      else => fail trouble("clone", :canceled)
    }
  }

  size = from.metadata().size
  var at = 0
  while at < size {
    count = if method is :kernel and not @faults.has(:filled_holes) {
      match Disk.copy_range(from.handle, at, to.handle, at, copy_chunk_bytes) {
        :ok(copied) => copied
        :failed(:unsupported | :invalid | :cross_device) => 0
        :failed(reason) => fail trouble("copy_file_range", reason)
        else => fail trouble("copy_file_range", :canceled)
      }
    } else {
      chunk = from.read_at(at, copy_chunk_bytes)
      @write(to, at, chunk)
      chunk.size
    }

    if count == 0 { return false }
    at += count
  }

  true
}

// An flock or a range lock is taken on the file :lock, which has to exist.
pub fn Storage.open_lock(self, kind: LockKind) -> Lock {
  Lock { kind, file: if kind is :lock_file { none } else { @open_to_write(:lock) } }
}

// Takes the lock without waiting, or returns false.
pub fn Storage.try_lock(self, lock: Lock) -> Bool {
  if not @set_lock(lock, :exclusive) { return false }

  // This fault keeps a second record of the lock, which only an orderly release removes.
  if @faults.has(:stuck_locks) and @try_create(:ghost) is not :created(_) {
    _ = @set_lock(lock, :unlock)
    return false
  }

  true
}

// Returns false if the lock is still taken when `patience` runs out.
pub fn Storage.wait_for_lock(self, lock: Lock, patience: Duration) -> Bool {
  deadline = Clock.monotonic() + patience
  loop {
    // The last try comes after the deadline, so that a stall here isn't blamed on the lock.
    is_last_try = Clock.monotonic() >= deadline
    if @try_lock(lock) { return true }
    if is_last_try { return false }
    if tasks.sleep(20us) is not :woke { fail trouble("lock", :canceled) }
  }
}

pub fn Storage.unlock(self, lock: Lock) {
  if @faults.has(:stuck_locks) { @remove(:ghost) }
  if not @set_lock(lock, :unlock) { fail trouble("unlock", :busy) }
}

fn Storage.set_lock(self, lock: Lock, mode: system.Lock) -> Bool {
  file = lock.file else return @set_lock_file(mode)
  if @faults.has(:ignored_locks) { return true }
  reason = if lock.kind is :flock {
    :failed(why) = FileControl.flock(file.handle, mode) else return true
    why
  } else {
    :failed(why) = Disk.lock(file.handle, 0, 1, mode) else return true
    why
  }

  if reason is :busy { return false }
  fail Failure(reason).trouble_or_refusal("lock", lock.kind.excludes)
}

fn Storage.set_lock_file(self, mode: system.Lock) -> Bool {
  if mode is :unlock {
    @remove(:lock)
    return true
  }

  match @try_create(:lock) {
    :created(_) => true
    :taken => false
    :refused(failure) => fail failure.trouble_or_refusal("create", :exclusive_create)
  }
}
