// The experiments in which two processes take strict turns, so that nothing is left to timing.
import ./crew { Launcher }
import ./evidence { Finding }
import ./storage { Storage }

const writes = 100

pub fn visibility(launcher: Launcher, edit storage: Storage, effort: Int, edit finding: Finding) {
  old_handle = storage.create(:main)
  launcher.with_workers(1, workers => {
    for number in 1..=writes * effort {
      // Every tenth write makes the file longer, since a cached size goes stale separately.
      text = number.zero_pad(10 + number / 10)
      _ = workers[0].ask(:write(text))
      finding.check(
        storage.read(old_handle) == text.bytes,
        "an open handle missed a finished write",
      )
      finding.check(storage.read_named(:main) == text.bytes, "a new handle missed a finished write")
    }
  })
}
