// The experiments that kill a process with SIGKILL. The kernel and its cache live on, so these show
// what a crash of the program does, and nothing more.
import ./crew { Launcher }
import ./evidence { Finding }
import ./storage { LockKind, Storage, Trouble }

const kills = 8

// As the behaviors flock_freed and range_lock_freed state.
const release_limit = 2s

pub fn lock_holder(
  kind: LockKind,
  launcher: Launcher,
  edit storage: Storage,
  effort: Int,
  edit finding: Finding,
) {
  for _ in 0..kills * effort {
    storage.reset()
    _ = storage.create(:lock)
    launcher.with_workers(1, workers => {
      if workers[0].ask(:lock(kind)) is :refused {
        fail Trouble { message: "a lock that nobody held was refused" }
      }

      lock = storage.open_lock(kind)
      if storage.try_lock(lock) {
        finding.add_trials(1, 0)
        finding.add_violation(kind.excludes, "a lock was granted while another process held it")
        return
      }

      _ = workers[0].kill()
      is_freed = storage.wait_for_lock(lock, release_limit)
      finding.check(is_freed, "a lock was still held {release_limit} after its holder was killed")
    })

    if finding.saw_broken(finding.experiment.tests) { break }  // Each repeat would be a long wait.
  }
}

pub fn writer(launcher: Launcher, edit storage: Storage, effort: Int, edit finding: Finding) {
  for trial in 0..kills * effort {
    storage.reset()
    _ = storage.create(:main)
    text = "{trial};".repeat(4.pow(trial % kills))
    launcher.with_workers(1, workers => {
      _ = workers[0].ask(:write(text))
      _ = workers[0].kill()
    })

    storage.after_kill()
    finding.check(
      storage.read_named(:main) == text.bytes,
      "a finished write was gone after the kill",
    )
  }
}
