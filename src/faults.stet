// Faults make healthy storage misbehave, to show that the experiments would notice. A fault changes
// what the file operations really do. No code that judges a trial knows which ones are on.
import ./catalog { Experiment }

// `exposed_by` is the experiment that a demonstration runs.
pub table Fault     | exposed_by: Experiment | effect: Str {
  rename_gap        | :rename_race           | "Rename deletes the old file first."
  split_writes      | :append_race           | "Each write and append is made in two halves."
  lost_append       | :append_race           | "Each process's fifth append reports success and writes nothing."
  racy_create       | :create_race           | "Exclusive creation looks first and creates afterward."
  ignored_locks     | :flock_race            | "Every request for a lock is granted."
  stuck_locks       | :range_lock_kill       | "A lock outlives a holder that was killed."
  stale_reads       | :visibility            | "Every third read of a file repeats the one before."
  kill_loses_writes | :write_kill            | "Killing a writer empties its file."
  delete_truncates  | :deletion              | "Deleting a file empties it, even if it's open."
  refused_sync      | :file_sync             | "fsync fails."
  coarse_times      | :timestamps            | "Modification times are rounded down to 2 s."
  filled_holes      | :holes                 | "The kernel's copy writes out every hole."
  folded_case       | :names                 | "Names that differ only in case are the same name."
  no_overlap        | :rename_race           | "Racing processes take turns, so a race shows nothing."
}
