import io
import system { Disk, FakeDisk, Fs }
import unix { FakeMachine, FakeProcess, FileControl, FileInfo, Machine }
import ./fixtures { TickingClock, with_storage }
import ./faults { Fault }
import ./turns
import ./workspace { Workspace }

with Fs, Disk, FileInfo, FileControl = FakeDisk.new(),
  Process = FakeProcess.new(),
  Machine = FakeMachine.new()

test "each save adds 1 to what a load sees" {
  protocol = each(Protocol.all)
  with_storage([], storage => {
    protocol.prepare(storage)
    for number in 1..=5 {
      expect protocol.load(edit storage, 1).reading == :whole(number - 1)
      expect protocol.save(edit storage, Record { writer: 0, number }, () => {}).outcome == :saved
    }
  })
}

test "a load tells a missing file from a torn one" {
  with_storage([], storage => {
    expect Protocol.bare_rename.load(edit storage, 1).reading == :missing
    _ = storage.create(:main, "rubbish")
    expect Protocol.bare_rename.load(edit storage, 1).reading == :torn(:impossible)
  })
}

test "every load tells its witness what it found" {
  protocol = each(Protocol.all)
  with_storage([], storage => {
    protocol.prepare(storage)
    if each(false, true) { storage.write(storage.open_to_write(:main), 0, "torn") }
    if each(false, true) { storage.remove(:main) }
    var told = List<Reading>()
    turn = protocol.load(edit storage, 1, seen => told.push(seen))
    found = turn.reading else panic("a load reads")
    tried_undo = protocol.lock is not none and found is :torn(_)
    expect told == if tried_undo { [Reading.torn(:pending), found] } else { [found] }
  })
}

test "a torn value is witnessed even if the lock then can't be released" {
  with_storage([], storage => {
    protocol = Protocol.flock_update
    protocol.prepare(storage)
    storage.write(storage.open_to_write(:main), 0, "torn")
    FileControl.flock.answer_next(:done)
    FileControl.flock.answer_next(:failed(:other))
    var told = List<Reading>()
    if each(false, true) {
      expect protocol.load(edit storage, 1, seen => told.push(seen)) fails
    } else {
      record = Record { writer: 0, number: 1 }
      expect protocol.save(edit storage, record, () => {}, seen => told.push(seen)) fails
    }

    expect told == [Reading.torn(:pending), :torn(:impossible)]
  })
}

test "an update recovers from a torn file, and keeps its undo copy until it has" {
  with_storage([], storage => {
    protocol = Protocol.flock_update
    protocol.prepare(storage)
    for number in 1..=2 {
      _ = protocol.save(edit storage, Record { writer: 0, number }, () => {})
    }

    storage.write(storage.open_to_write(:main), 100, "torn")
    undo = storage.read_named(:undo)
    expect protocol.load(edit storage, 1).reading == :torn(:restored(1))

    _ = protocol.save(edit storage, Record { writer: 1, number: 1 }, () => {})
    expect storage.read_named(:undo) == undo
    expect protocol.load(edit storage, 1).reading == :whole(2)
  })
}

// The calls that a recipe speaks of, in the order that they reached the system.
fn calls_so_far() -> List<Str> {
  var calls = List<(Int, Str)>()
  for call in Disk.open.calls { calls.push((call.start_index, "open")) }
  for call in Disk.read_at.calls { calls.push((call.start_index, "read")) }
  for call in Disk.write_at.calls { calls.push((call.start_index, "write")) }
  for call in Disk.resize.calls { calls.push((call.start_index, "truncate")) }
  for call in Disk.sync.calls { calls.push((call.start_index, "sync")) }
  for call in Fs.rename.calls { calls.push((call.start_index, "rename")) }
  for call in FileControl.append.calls { calls.push((call.start_index, "append")) }
  for call in FileControl.flock.calls {
    calls.push((call.start_index, if call.args.mode is :exclusive { "flock" } else { "unlock" }))
  }

  for call in Disk.lock.calls {
    calls.push((call.start_index, if call.args.mode is :exclusive { "fcntl" } else { "unlock" }))
  }

  calls.sorted().map(call => call.1)
}

// A bar is a point at which the writer can be killed.
table Recipe | protocol: Protocol | save: Str                                | load: Str {
  replace    | :replace           | "| write | write | sync | rename | sync" | "read"
  journal    | :journal           | "append | sync"                          | "read"
  flock      | :flock_update      | "flock read write | write | sync | write | write | sync unlock" | "flock read unlock"
  range      | :range_update      | "fcntl read write | write | sync | write | write | sync unlock" | "fcntl read unlock"
  rewrite    | :rewrite           | "truncate | write | write | sync"        | "read"
}

test "a rehearsal makes just the calls of the recipe that the report prints" {
  recipe = each(Recipe.all)
  with_storage([], storage => {
    recipe.protocol.prepare(storage)
    start = calls_so_far().size
    var pauses = List<Int>()
    _ = recipe.protocol.save(
      edit storage,
      Record { writer: 0, number: 1 },
      () => pauses.push(calls_so_far().size - start),
    )

    var saving = calls_so_far().split_off(start)
    end = start + saving.size
    for at in reverse pauses { saving.insert(at, "|") }
    expect without_opens(saving) == recipe.save

    _ = recipe.protocol.load(edit storage, 1)
    expect without_opens(calls_so_far()[end..]) == recipe.load
  })
}

fn without_opens(calls: [Str]) -> Text { calls.filter(call => call != "open").join(" ") }

// A clock that ticks at each call, so that a span says just which calls it covers.
type CallClock {}

CallClock is Process {
  fn read_clock(self, _which: unix.SystemClock) -> Int { calls_so_far().size }
  forward pid, user, group, identity, groups, is_alive, resource_limit, priority, host_name
  forward program_name, program_path, system, uname, cpu_count, cpus, resource_usage
}

fn calls_in(span: Span) -> Text { calls_so_far()[span.start..span.end].join(" ") }

test "only the calls that could collide count toward an overlap" {
  (protocol, saving, loading): (Protocol, Str, Str) = each(
    (:bare_rename, "rename", "open"),
    (:replace, "rename", "open"),
    (:bare_overwrite, "write", "read"),
    (:bare_append, "append", "read"),
    (:journal, "append", "read"),
    (:rewrite, "truncate write write sync", "read"),
    (
      :flock_update,
      "flock open read open write write sync open write write sync",
      "flock open read",
    ),
    (
      :range_update,
      "fcntl open read open write write sync open write write sync",
      "fcntl open read",
    ),
  )

  with Process = CallClock {} {
    with_storage([], storage => {
      protocol.prepare(storage)
      save = protocol.save(edit storage, Record { writer: 0, number: 1 }, () => {})
      load = protocol.load(edit storage, 1)
      expect calls_in(save.contested) == saving
      expect calls_in(load.contested) == loading

      // A load is judged by when the save had finished, and by when it began to look.
      expect calls_so_far()[save.whole.end..load.whole.start].all(call => call == "open")
      expect calls_in(load.whole).contains("open read")
      for turn in [save, load] {
        expect turn.held.map(held => "{calls_so_far()[turn.whole.start]} {calls_in(held)}")
          == protocol.lock.map(_ => calls_in(turn.contested))
      }
    })
  }
}

test "a try for a lock is contested until the release, and held only once it's granted" {
  with Process = CallClock {} {
    with_storage([], storage => {
      _ = storage.create(:lock)
      (ours, theirs) = (storage.open_lock(:flock), storage.open_lock(:flock))
      won = contend(storage, ours, 0)
      expect (won.outcome, calls_in(won.contested)) == (:locked, "flock")
      expect won.held == Span { start: won.contested.end, end: won.contested.end }

      expect storage.try_lock(theirs)
      lost = contend(storage, ours, 0)
      expect (lost.outcome, calls_in(lost.contested), lost.held) == (:refused, "flock", none)
    })
  }
}

// Two processes try to create the lock file, and the second begins `delay` after the first.
fn compete_to_create(storage: Storage, delay: Duration) -> List<Turn> {
  with Process = TickingClock {} {
    tasks.map([0, 1], process => {
      if process == 1 and delay > 0s { _ = tasks.sleep(delay) }
      contend(storage, storage.open_lock(:lock_file), process)
    })
  }
}

test "finding a name that was created earlier isn't a race to create it" {
  with_storage([], storage => {
    tries = compete_to_create(storage, 0s)
    expect tries.map(turn => turn.outcome) == [Outcome.locked, :refused]
    expect turns.count_overlaps(tries) == 0
  })
}

test "tries to create a name overlap just if both looked for it before either created it" {
  faults: List<Fault> = each([], [:racy_create])
  with_storage(faults, storage => {
    start = Disk.open.calls.size
    tries = compete_to_create(storage, each(0s, 1ms, 2ms, 3ms))
    have_met = Disk.open.calls[start..start + 2].all(call => call.args.mode is :read)
    expect turns.count_overlaps(tries) == if have_met { 1 } else { 0 }
    if have_met { expect tries.all(turn => turn.outcome is :locked) }
  })
}

// No survey can tell whether a rehearsal syncs the right file, since a kill loses nothing that's
// cached. The fake disk can: it forgets what wasn't synced.
test "each recipe but the control's syncs all that it needs, wherever the disk stops" {
  protocol = each(Protocol.replace, :journal, :flock_update, :range_update)
  (changes, seed) = (each(0..=12), each(0..4))
  token = start_counting(protocol)
  Disk.power_loss_after = changes
  is_finished = {
    save_in(token, protocol, 2)
    true
  } catch _ {
    false
  }

  if changes == 12 { expect is_finished }  // So no point in the save was left out.
  Disk.restart(seed)
  workspace = Workspace.join(io.Folder.open_to_edit("top"), token)
  var storage = Storage(workspace, [])
  loaded = protocol.load(edit storage, 1).reading?.count()
  expect loaded == 2 or (loaded == 1 and not is_finished)
}

// Leaves a count of 1 in a workspace that's safely on the disk.
fn start_counting(protocol: Protocol) -> workspace.Token {
  workspace = Workspace.create(io.Folder.open_or_create("top"))
  protocol.prepare(Storage(workspace, []))
  save_in(workspace.token, protocol, 1)
  io.sync_tree("top")
  workspace.token
}

fn save_in(token: workspace.Token, protocol: Protocol, number: Int) {
  workspace = Workspace.join(io.Folder.open_to_edit("top"), token)
  var storage = Storage(workspace, [])
  _ = protocol.save(edit storage, Record { writer: 0, number }, () => {})
}
