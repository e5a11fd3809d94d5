// For tests of storage that answers one read wrongly. Unlike a fault, it can hit a single process.
import system { At, Disk, FileAccess, OpenFile, OpenMode }
import ./evidence { Positive }
import ./records { Record }

// A torn read has half of the current value and half of the one before. A stale one lacks the
// latest save.
pub type Spoil = missing | empty | torn | stale

// Spoils the `nth` read of the main file, and counts from 1 again whenever that file is created.
// With no `spoil`, it's healthy.
pub type BadRead {
  pub spoil: Spoil?,
  pub nth: Positive = 1,
  pub reads: Int = 0,
  pub is_due: Bool = false,
}

pub BadRead is Disk {
  fn open(edit self, at: At, mode: OpenMode, access: FileAccess) -> Disk.open {
    if at is :below(_, name) and name.ends_with("-main") {
      if mode is :create_new { @reads = 0 }
      if mode is :read { @reads += 1 }
      if mode is :read and @reads == @nth {
        if @spoil is some(:missing) { return :failed(:missing) }
        @is_due = true
      }
    }

    Disk.open(at, mode, access)
  }

  fn read_at(edit self, f: OpenFile, at: Int, edit into: [u8]) -> Disk.read_at {
    outcome = Disk.read_at(f, at, edit into)
    if replace(edit @is_due, false) and @spoil is some(spoil) and outcome is :ok(size) {
      answer = spoiled(into[..size], spoil)
      for index, byte in answer { into[index] = byte }
      return :ok(answer.size)
    }

    outcome
  }

  forward open_like, open_to_change, open_above, save_target, draft, draft_in_turn, draft_like
  forward create_to_replace, publish, copy_range, read_at_yielding, write_at, sync, sync_yielding
  forward resize, reserve, truncate_and_reopen, size, stat_file, lock, is_locked, sync_parent
  forward unlink, keep_open, free_space, close, real_path
}

fn spoiled(contents: [u8], spoil: Spoil) -> List<u8> {
  half = contents.size / 2
  match spoil {
    :missing | :empty => []
    :torn => contents[..half] + without_latest_save(contents)[half..]
    :stale => without_latest_save(contents)
  }
}

const counter_bytes = 32 << 10

// A counter that's at 0, or that's torn already, stays as it is.
fn without_latest_save(contents: [u8]) -> List<u8> {
  if contents.size != counter_bytes {
    var end = 0
    while contents.slice(end + 1, contents.size)?.find_bytes("SRVY") is some(gap) { end += 1 + gap }
    return contents[..end]
  }

  if records.decode(contents) is some(record) and record.number > 0 {
    return Record { ..record, number: record.number - 1 }.encode(counter_bytes)
  }

  contents
}
