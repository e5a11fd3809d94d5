import system { Disk, FakeDisk, Fs }
import unix { FakeMachine, FakeProcess, FileControl, FileInfo, Machine, Process }
import ./bench { with_storage }

with Fs, Disk, FileInfo, FileControl = FakeDisk.new(),
  Process = FakeProcess.new(),
  Machine = FakeMachine.new()

fn measured(finding: Finding, value: Str) -> List<Text> {
  finding.measurements.filter(it_was => it_was.value == value).map(it_was => it_was.subject)
}

test "names collide only where case is folded" {
  var healthy = Finding { experiment: :names }, folded = Finding { experiment: :names }
  with_storage([], storage => names(edit storage, edit healthy))
  expect healthy.violations == []
  expect measured(healthy, "distinct").size == Pair.all.size

  with_storage([:folded_case], storage => names(edit storage, edit folded))
  expect folded.saw_broken(:names_distinct)
  expect measured(folded, "collide")
    == ["names that differ by ASCII case", "names that differ by the case of an accented letter"]
}

test "a name that's refused is reported, and is no collision" {
  var finding = Finding { experiment: :names }
  with_storage([], storage => {
    Disk.open.answer_next(:failed(:invalid))
    names(edit storage, edit finding)
  })

  expect measured(finding, "refused") == ["names that differ by ASCII case"]
  expect (finding.trials, finding.telling, finding.violations.size) == (10, 9, 0)
}

test "an open file survives deletion, unless deleting empties it" {
  var healthy = Finding { experiment: :deletion }, faulty = Finding { experiment: :deletion }
  with_storage([], storage => deletion(edit storage, edit healthy))
  expect (healthy.telling, healthy.violations.size) == (5, 0)

  with_storage([:delete_truncates], storage => deletion(edit storage, edit faulty))
  expect faulty.violations[0].example == "an open file lost its contents when it was deleted"
}

test "coarse times are measured, and hide writes" {
  var finding = Finding { experiment: :timestamps }
  with_storage([:coarse_times], storage => timestamps(storage, 1, edit finding))
  expect finding.saw_broken(:mtime_changes)
  expect measured(finding, "2 s") == ["precision of a stored time"]
}

test "a copy that writes out the hole is a violation" {
  var finding = Finding { experiment: :holes }
  with_storage([:filled_holes], storage => holes(edit storage, edit finding))
  expect finding.saw_broken(:holes_survive_copy)
  expect measured(finding, "filled").has("holes after copy_file_range")
}

test describe_step {
  none            => "no step in 2.5s"
  some(1200)      => "under 1 ms"
  some(999_998)   => "1 ms"
  some(4_000_031) => "4 ms"
}
