import system { Disk, FakeDisk, FileId, Fs, OpenFile }
import unix { FakeMachine, FakeProcess, FileControl, FileInfo, Machine, Process }
import ./fixtures { with_storage }

with Fs, Disk, FileInfo, FileControl = FakeDisk.new(),
  Process = FakeProcess.new(),
  Machine = FakeMachine.new()

fn measured(finding: Finding, value: Str) -> List<Text> {
  finding.measurements.filter(it_was => it_was.value == value).map(it_was => it_was.subject)
}

test "names collide only where case is folded" {
  var healthy = Finding { experiment: :names }, folded = Finding { experiment: :names }
  with_storage([], storage => names(edit storage, edit healthy))
  expect healthy.violations == []
  expect measured(healthy, "distinct").size == Pair.all.size

  with_storage([:folded_case], storage => names(edit storage, edit folded))
  expect folded.saw_broken(:names_distinct)
  expect measured(folded, "collide")
    == ["names that differ by ASCII case", "names that differ by the case of an accented letter"]
}

test "a name that's refused is reported, and is no collision" {
  var finding = Finding { experiment: :names }
  with_storage([], storage => {
    Disk.open.answer_next(:failed(:invalid))
    names(edit storage, edit finding)
  })

  expect measured(finding, "refused") == ["names that differ by ASCII case"]
  expect (finding.trials, finding.telling, finding.violations.size) == (10, 9, 0)
}

test "a name that's refused with EILSEQ, as ZFS does, doesn't end the experiment" {
  var finding = Finding { experiment: :names }
  with_storage([], storage => {
    Disk.open.answer_next(:failed(:other))
    FileInfo.take_cause.answer_next(unix.SystemError { number: 84 })
    names(edit storage, edit finding)
  })

  expect measured(finding, "refused").size == 1
  expect (finding.trials, finding.telling, finding.violations.size) == (10, 9, 0)
}

test "an open file survives deletion, unless deleting empties it" {
  var healthy = Finding { experiment: :deletion }, faulty = Finding { experiment: :deletion }
  with_storage([], storage => deletion(edit storage, edit healthy))
  expect (healthy.telling, healthy.violations.size) == (5, 0)

  with_storage([:delete_truncates], storage => deletion(edit storage, edit faulty))
  expect faulty.violations[0].example == "an open file lost its contents when it was deleted"
}

test "coarse times are measured, and hide writes" {
  var finding = Finding { experiment: :timestamps }
  with_storage([:coarse_times], storage => timestamps(storage, 1, edit finding))
  expect finding.saw_broken(:mtime_changes)
  expect measured(finding, "2 s") == ["precision of a stored time"]
}

// The fake disk has no holes. On this one a file takes only the space that was written, and the
// kernel's copy skips zeros, which ext4's doesn't.
type SparseDisk { writes: List<(FileId, Int)> = [] }

fn SparseDisk.write(edit self, file: OpenFile, at: Int, data: [u8]) -> Disk.write_at {
  @writes.push((file.id(), data.size))
  Disk.write_at(file, at, data)
}

SparseDisk is Disk {
  fn write_at(edit self, file: OpenFile, at: Int, data: [u8]) -> Disk.write_at {
    @write(file, at, data)
  }

  fn copy_range(
    edit self,
    from: OpenFile,
    at: Int,
    to: OpenFile,
    to_at: Int,
    count: Int,
  ) -> Disk.copy_range {
    var chunk = List.filled(count, u8(0))
    :ok(size) = Disk.read_at(from, at, edit chunk) else return :failed(:other)
    if chunk != List.filled(count, u8(0)) { _ = @write(to, to_at, chunk[..size]) }
    :ok(size)
  }

  forward open, open_like, open_to_change, open_above, save_target, draft, draft_in_turn, draft_like
  forward create_to_replace, publish, read_at, read_at_yielding, sync, sync_yielding, resize
  forward reserve, truncate_and_reopen, size, stat_file, lock, is_locked, sync_parent, unlink
  forward keep_open, free_space, close, real_path
}

SparseDisk is FileInfo {
  fn stat_of(self, file: OpenFile) -> FileInfo.stat_of {
    :ok(metadata) = FileInfo.stat_of(file) else return :failed(:other)
    written = @writes.sum(((id, size)) => if id == file.id() { size } else { 0 })
    :ok(unix.Metadata { ..metadata, blocks: written / 512 })
  }

  forward stat, id_of, open_parent, read_folder, read_names, read_link_in, disk_space, get_attribute
  forward read_attributes, check_access, has_writer_in, real_path_of, take_cause, forget_causes
  forward are_new_files_private
}

test "a copy that writes out the hole is a violation, and one that keeps it isn't" {
  var healthy = Finding { experiment: :holes }, finding = Finding { experiment: :holes }
  with Disk, FileInfo = SparseDisk {} {
    with_storage([], storage => holes(edit storage, edit healthy))
    with_storage([:filled_holes], storage => holes(edit storage, edit finding))
  }

  expect healthy.violations == []
  expect measured(healthy, "kept") == ["holes in a new file", "holes after copy_file_range"]
  expect finding.saw_broken(:holes_survive_copy)
  expect finding.violations[0].example == "copy_file_range filled the hole"
  expect measured(finding, "filled").has("holes after copy_file_range")
}

test describe_step {
  none            => "no step in 2.5s"
  some(1200)      => "under 1 ms"
  some(999_998)   => "1 ms"
  some(4_000_031) => "4 ms"
}

test "each sync probe makes its call, and a refusal counts against its own behavior" {
  is_folder = each(false, true)
  var finding = Finding { experiment: if is_folder { :folder_sync } else { :file_sync } }
  with_storage([], storage => {
    Disk.sync.answer_next(:failed(:unsupported))
    _ = (if is_folder {
      folder_sync(storage, edit finding)
    } else {
      file_sync(storage, edit finding)
    }) catch trouble {
      expect trouble.violates == finding.experiment.tests
    }
  })

  expect finding.telling == 0
}

test "each read of the deletion probe is checked" {
  var finding = Finding { experiment: :deletion }
  with_storage([], storage => {
    for _ in 0..5 { Disk.read_at.answer_next(:ok(0)) }
    deletion(edit storage, edit finding)
  })

  expect finding.violations.map(violation => violation.count) == [5]
}

test "names collide if the second is accepted and the first loses its contents" {
  var finding = Finding { experiment: :names }
  with_storage([], storage => {
    Disk.read_at.answer_next(:ok(0))
    names(edit storage, edit finding)
  })

  expect finding.saw_broken(:names_distinct)
  expect measured(finding, "collide") == ["names that differ by ASCII case"]
}
