import system { Disk, FakeDisk, Fs }
import unix { FakeMachine, FakeProcess, FileControl, FileInfo, Machine, Process }
import ./bad_reads { BadRead, Spoil }
import ./fixtures { with_storage }
import ./samples { broken_behaviors, finding_for }

with Fs, Disk, FileInfo, FileControl = FakeDisk.new(),
  Process = FakeProcess.new(),
  Machine = FakeMachine.new()

// In the catalog's order, since it doesn't matter which read showed a fault first.
fn blamed(finding: Finding) -> List<Behavior> {
  broken_behaviors(finding).sorted_by(behavior => Int(behavior))
}

fn save_times(count: Int, protocol: Protocol, edit storage: Storage) {
  protocol.prepare(storage)
  for number in 1..=count {
    _ = protocol.save(edit storage, Record { writer: 0, number }, () => {})
  }
}

fn saw(count: Int) -> Look { Look { saves: saves_up_to(count) } }

test "what a kill left counts against the strategy, and against the cause if that's known" {
  var finding = Finding { experiment: :replace_kill }
  (saved, is_removed, expected): (Int, Bool, List<Behavior>) = each(
    (2, false, []),
    (3, false, [:writes_survive_kill, :replace_works]),
    (1, false, [:replace_works]),
    (2, true, [:atomic_rename, :replace_works]),
  )

  with_storage([], storage => {
    save_times(2, :replace, edit storage)
    if is_removed { storage.remove(:main) }
    recover(:replace, Progress { saved }, saw(saved), edit storage, edit finding)
  })

  expect blamed(finding) == expected
}

test "a save that was under way doesn't make up for a finished one that's gone" {
  var finding = Finding { experiment: :journal_kill }
  with_storage([:lost_append], storage => {
    save_times(6, :journal, edit storage)  // The kill falls in the sixth, and loses the fifth.
    recover(:journal, Progress { saved: 5, is_mid_save: true }, saw(5), edit storage, edit finding)
  })

  expect blamed(finding) == [Behavior.writes_survive_kill, :journal_works]
}

test "the first save after a kill has to read back" {
  var finding = Finding { experiment: :journal_kill }
  with_storage([:lost_append], storage => {
    save_times(4, :journal, edit storage)
    recover(:journal, Progress { saved: 4 }, saw(4), edit storage, edit finding)
  })

  expect blamed(finding) == [Behavior.journal_works]
}

test "a lock that's still held 2 s after a kill counts against the lock and the strategy" {
  var finding = Finding { experiment: :flock_update_kill }
  with_storage([], storage => {
    save_times(1, :flock_update, edit storage)
    stuck = storage.open_lock(:flock)
    expect storage.try_lock(stuck)
    start = Clock.monotonic()
    expect recover(:flock_update, Progress { saved: 1 }, saw(1), edit storage, edit finding) fails
    expect (Clock.monotonic() - start).seconds() == 2
    storage.unlock(stuck)
  })

  expect blamed(finding) == [Behavior.flock_freed, :flock_update_works]
}

// What the storage did with a finished save, and how much it has of the one that the kill fell in.
type Fate = kept | doubled | lost_by_kill | never_there | shown_by_kill
type LastSave = not_begun | not_written | half_written | written

test "a journal passes a kill just if it has each finished save once, before and after" (
  fates: List<Fate>,
  last: LastSave,
) {
  var seen = List<u8>(), contents = List<u8>(), finding = Finding { experiment: :journal_kill }
  for at, fate in fates {
    record = Record { writer: 0, number: at + 1 }.encode(64)
    if fate is :kept | :doubled | :lost_by_kill { seen.extend(record) }
    if fate is :kept | :doubled | :shown_by_kill { contents.extend(record) }
    if fate is :doubled { contents.extend(record) }
  }

  under_way = Record { writer: 0, number: fates.size + 1 }.encode(64)
  if last is :half_written { contents.extend(under_way[..32]) }
  if last is :written { contents.extend(under_way) }
  with_storage([], storage => {
    progress = Progress { saved: fates.size, is_mid_save: last is not :not_begun }
    _ = storage.create(:main, seen)
    before = look(:journal, progress, true, edit storage, edit finding)
    storage.reset()
    _ = storage.create(:main, contents)
    recover(:journal, progress, before, edit storage, edit finding)
  })

  expect finding.saw_broken(:writes_survive_kill) == fates.has(:lost_by_kill)
  expect finding.saw_broken(:writes_visible) == fates.has(:shown_by_kill)
  expect finding.violations.is_empty() == fates.all(fate => fate is :kept)
  expect finding.saw_broken(:journal_works) == not finding.violations.is_empty()
}

test "in any rehearsal, a kill is blamed just if it left fewer saves than were there" {
  protocol = each(Protocol.all.filter(one => one.rehearses is not none))
  there = each(0..=3)
  left = each(0..=there)
  var finding = finding_for(protocol, :kill)
  with_storage([], storage => {
    progress = Progress { saved: 3 }
    save_times(there, protocol, edit storage)
    before = look(protocol, progress, each(false, true), edit storage, edit finding)
    storage.reset()
    save_times(left, protocol, edit storage)
    recover(protocol, progress, before, edit storage, edit finding)
  })

  causes: List<Behavior?> = if left < there {
    [:writes_survive_kill, protocol.rehearses]
  } else if left < 3 {
    [protocol.rehearses]
  } else {
    []
  }

  expect blamed(finding).map(behavior => some(behavior)) == causes
}

test "a record that the next append overwrote, after the look, wasn't lost by the kill" {
  var finding = Finding { experiment: :journal_kill }
  with_storage([], storage => {
    _ = storage.create(:main, Record { writer: 0, number: 2 }.encode(64))
    var of_look = copy finding
    before = look(:journal, Progress { saved: 1 }, false, edit storage, edit of_look)
    storage.reset()
    _ = storage.create(:main, Record { writer: 0, number: 3 }.encode(64))
    recover(:journal, Progress { saved: 3 }, before, edit storage, edit finding)
  })

  expect blamed(finding) == [Behavior.journal_works]
}

test "the control may be empty just before a kill, but not missing" {
  spoil = each(Spoil.missing, :empty)
  var finding = Finding { experiment: :rewrite_kill }
  with_storage([], storage => {
    save_times(1, :rewrite, edit storage)
    progress = Progress { saved: 1, is_mid_save: true }
    with Disk = BadRead { spoil } {
      _ = look(:rewrite, progress, true, edit storage, edit finding)
    }
  })

  expect blamed(finding) == if spoil is :missing { [Behavior.rewrite_works] } else { [] }
}

test "a tear that only one read finds after a kill isn't the kill's, though the undo copy is whole" {
  protocol = each(Protocol.flock_update, :range_update)
  var finding = finding_for(protocol, :kill)
  with_storage([], storage => {
    save_times(2, protocol, edit storage)

    // The kill fell just after the third save had made its undo copy.
    storage.write(storage.open_to_write(:undo), 0, storage.read_named(:main) else [])
    progress = Progress { saved: 2, is_mid_save: true }
    with Disk = BadRead { spoil: :torn, nth: each(1, 2) } {
      recover(protocol, progress, saw(2), edit storage, edit finding)
    }
  })

  expect blamed(finding) == [protocol.keeps_whole]
}

test "a tear that's seen before a kill isn't a stale read, though the undo copy lacks a save" {
  (protocol, spoil) = (each(Protocol.flock_update, :range_update), each(Spoil.torn, :empty))
  var finding = finding_for(protocol, :kill)
  with_storage([], storage => {
    save_times(2, protocol, edit storage)
    progress = Progress { saved: 2 }
    before = with Disk = BadRead { spoil } {
      look(protocol, progress, true, edit storage, edit finding)
    }

    recover(protocol, progress, before, edit storage, edit finding)
  })

  expect blamed(finding) == [protocol.keeps_whole]
}

test "a save that's missed after a kill counts even if the second read fails" {
  var finding = Finding { experiment: :replace_kill }
  with_storage([], storage => {
    save_times(1, :replace, edit storage)
    Disk.read_at.answer_next(:ok(0))
    Disk.read_at.answer_next(:failed(:other))
    expect recover(:replace, Progress { saved: 1 }, saw(1), edit storage, edit finding) fails
  })

  expect blamed(finding) == [Behavior.replace_works]
}
