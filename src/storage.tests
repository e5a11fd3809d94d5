import system { FakeDisk, Fs }
import unix { FakeMachine, FakeProcess }
import ./fixtures { with_storage }

with Fs, Disk, FileInfo, FileControl = FakeDisk.new(),
  Process = FakeProcess.new(),
  Machine = FakeMachine.new()

test "a lock has one holder at a time, unless locks are ignored" {
  is_ignored = each(false, true)
  with_storage(if is_ignored { [Fault.ignored_locks] } else { [] }, storage => {
    _ = storage.create(:lock)
    kind = each(LockKind.flock, :range)
    (first, second) = (storage.open_lock(kind), storage.open_lock(kind))
    expect storage.try_lock(first)
    expect storage.try_lock(second) == is_ignored
    storage.unlock(first)
    expect storage.try_lock(second)
  })
}

test "a lock file has one holder at a time" {
  with_storage([], storage => {
    lock = storage.open_lock(:lock_file)
    expect (storage.try_lock(lock), storage.try_lock(lock)) == (true, false)
    storage.unlock(lock)
    expect storage.try_lock(lock)
  })
}

test "a lock that isn't offered is a violation, and another failure isn't" {
  with_storage([], storage => {
    _ = storage.create(:lock)
    lock = storage.open_lock(:flock)
    FileControl.flock.answer_next(:failed(:unsupported))
    expect storage.try_lock(lock) fails Trouble { violates: some(:flock_excludes), .. }
    FileControl.flock.answer_next(:failed(:too_many))
    expect storage.try_lock(lock) fails Trouble { violates: none, .. }
  })
}

test "a rename or an append that isn't offered is a violation, and so is a handle that has gone" {
  with_storage([], storage => {
    file = storage.create(:main)
    Fs.rename.answer_next(:failed(:unsupported))
    expect storage.rename(:main, :draft) fails Trouble { violates: some(:atomic_rename), .. }
    FileControl.append.answer_next(:failed(:unsupported))
    expect storage.append(file, "a") fails Trouble { violates: some(:atomic_append), .. }
    Disk.read_at.answer_next(:failed(:missing))
    expect file.read_at(0, 1) fails Trouble { violates: some(:open_file_survives), .. }
    Disk.read_at.answer_next(:failed(:other))
    expect file.read_at(0, 1) fails Trouble { violates: none, .. }
  })
}

const eperm = 1
const eacces = 13
const ebusy = 16
const exdev = 18
const enosys = 38
const eilseq = 84

test "a rename that's denied, busy or across devices is a violation" {
  (reason, number): (FsError, Int) =
    each((:denied, eacces), (:denied, eperm), (:busy, ebusy), (:cross_device, exdev))
  with_storage([], storage => {
    Fs.rename.answer_next(:failed(reason))
    FileInfo.take_cause.answer_next(unix.SystemError { number })
    expect storage.rename(:draft, :main) fails Trouble { violates: some(:atomic_rename), .. }
  })
}

test "a rename is refused by just the errors that mean no, whichever case std gives them" {
  (reason, number) = (each(FsError.denied, :busy, :cross_device, :other), each(1..=133))
  is_refusal = [eperm, eacces, ebusy, exdev, enosys, eilseq].has(number)
  with_storage([], storage => {
    Fs.rename.answer_next(:failed(reason))
    FileInfo.take_cause.answer_next(unix.SystemError { number })
    expect violated_by(() => storage.rename(:draft, :main))
      == if is_refusal { some(Behavior.atomic_rename) } else { none }
  })
}

test "of the errors that std has no case for, just those that mean no refuse any other call" {
  number = each(1..=133)
  is_refusal = number == eilseq or number == enosys
  with_storage([], storage => {
    file = storage.create(:lock)
    for _ in 0..5 { FileInfo.take_cause.answer_next(unix.SystemError { number }) }
    FileControl.open_append.answer_next(:failed(:other))
    FileControl.append.answer_next(:failed(:other))
    FileControl.flock.answer_next(:failed(:other))
    lock = storage.open_lock(:flock)
    for _ in 0..2 { Disk.open.answer_next(:failed(:other)) }

    charged = [
      violated_by(() => { _ = storage.open_to_append(:main) }),
      violated_by(() => storage.append(file, "a")),
      violated_by(() => { _ = storage.try_lock(lock) }),
      violated_by(() => { _ = storage.try_lock(storage.open_lock(:lock_file)) }),
    ]

    expect charged.all(behavior => (behavior is not none) == is_refusal)
    is_name_refused = (storage.try_create(:main) is :refused(_)) catch _ { false }
    expect is_name_refused == is_refusal
  })
}

fn violated_by(call: fn() fails Trouble) -> Behavior? {
  call() catch trouble { return trouble.violates }
  panic("the call was made to fail")
}

test "a sync that fails is a violation, unless the disk is full" {
  with_storage([], storage => {
    file = storage.create(:main)
    Disk.sync.answer_next(:failed(:other))
    expect storage.sync(file) fails Trouble { violates: some(:file_sync_accepted), .. }
    Disk.sync.answer_next(:failed(:invalid))
    expect storage.sync_folder() fails Trouble { violates: some(:folder_sync_accepted), .. }
    Disk.sync.answer_next(:failed(:full))
    expect storage.sync(file) fails Trouble { violates: none, .. }
  })
}

test "faults change what reaches the file, and what comes back" {
  with_storage([:lost_append, :split_writes, :stale_reads], storage => {
    file = storage.create(:main)
    expect storage.read(file) == [] and storage.read(file) == []
    log = storage.open_to_append(:main)
    for number in 1..=6 { storage.append(log, "<{number}>") }
    expect storage.read_named(:main) == "".bytes
    expect storage.read_named(:main) == "<1><2><3><4><6>".bytes
  })
}

test "a wait for a lock gives up after its patience" {
  with_storage([], storage => {
    lock = storage.open_lock(:lock_file)
    start = Clock.monotonic()
    expect storage.wait_for_lock(lock, 5ms)
    expect not storage.wait_for_lock(lock, 5ms)
    expect Clock.monotonic() - start >= 5ms
  })
}
