// A Storage and a clock for tests that run experiments' steps. Their file provides the fake disk.
import io
import unix { Process }
import ./faults { Fault }
import ./storage { Storage }
import ./workspace { Workspace }

pub fn with_storage<E>(faults: [Fault], run: fn(edit Storage) fails E) {
  workspace = Workspace.create(io.Folder.open_or_create("top")) catch e { panic("{e}") }
  var storage = Storage(workspace, faults)
  run(edit storage)
}

// A clock that ticks each time that it's read, so that no two times tie.
pub shared type TickingClock { pub ticks: Int = 0 }

pub TickingClock is Process {
  fn read_clock(edit self, _which: unix.SystemClock) -> Int {
    @ticks += 1
    @ticks
  }

  forward pid, user, group, identity, groups, is_alive, resource_limit, priority, host_name
  forward program_name, program_path, system, uname, cpu_count, cpus, resource_usage
}
