// For tests that need a Storage. Their file provides the fake disk.
import io
import ./faults { Fault }
import ./storage { Storage }
import ./workspace { Workspace }

pub fn with_storage<E>(faults: [Fault], run: fn(edit Storage) fails E) {
  workspace = Workspace.create(io.Folder.open_or_create("top")) catch e { panic("{e}") }
  var storage = Storage(workspace, faults)
  run(edit storage)
}
