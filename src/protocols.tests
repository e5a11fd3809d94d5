import system { Disk, FakeDisk, Fs }
import unix { FakeMachine, FakeProcess, FileControl, FileInfo, Machine }
import ./bench { with_storage }

with Fs, Disk, FileInfo, FileControl = FakeDisk.new(),
  Process = FakeProcess.new(),
  Machine = FakeMachine.new()

test "each save adds 1 to what a load sees" {
  protocol = each(Protocol.all)
  with_storage([], storage => {
    protocol.prepare(storage)
    for number in 1..=5 {
      expect protocol.load(edit storage, 1).outcome == :saw(number - 1)
      expect protocol.save(edit storage, Record { writer: 0, number }, () => {}).outcome == :saved
    }
  })
}

test "a load tells a missing file from a damaged one" {
  with_storage([], storage => {
    expect Protocol.bare_rename.load(edit storage, 1).outcome == :missing
    _ = storage.create(:main, "rubbish")
    expect Protocol.bare_rename.load(edit storage, 1).outcome == :damaged
  })
}

test "an update recovers from a torn file, and keeps its undo copy until it has" {
  with_storage([], storage => {
    protocol = Protocol.flock_update
    protocol.prepare(storage)
    for number in 1..=2 {
      _ = protocol.save(edit storage, Record { writer: 0, number }, () => {})
    }

    storage.write(storage.open_to_write(:main), 100, "torn")
    undo = storage.read_named(:undo)
    expect protocol.load(edit storage, 1).outcome == :saw(1)

    _ = protocol.save(edit storage, Record { writer: 1, number: 1 }, () => {})
    expect storage.read_named(:undo) == undo
    expect protocol.load(edit storage, 1).outcome == :saw(2)
  })
}
