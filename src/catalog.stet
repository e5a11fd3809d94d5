// What the surveyor knows before it runs anything: the behaviors that it looks for, the experiments
// that test them, and the strategies that rely on them.
//
// No behavior here is about power loss, and none may be added. A killed process leaves the kernel's
// cache intact, so no experiment could be evidence for one.

pub table Behavior     | statement: Str {
  atomic_rename        | "A name that is replaced by rename always leads to a whole file."
  atomic_overwrite     | "A reader sees all of one write or none of it."
  atomic_append        | "Appends from several processes each land once, whole and in order."
  exclusive_create     | "Only one process at a time can create a name exclusively."
  flock_excludes       | "Only one process at a time holds an exclusive flock."
  range_lock_excludes  | "Only one process at a time holds an exclusive fcntl range lock."
  flock_freed          | "An flock is free within 2 s of its holder being killed."
  range_lock_freed     | "A range lock is free within 2 s of its holder being killed."
  writes_visible       | "A finished write is seen at once by other processes."
  writes_survive_kill  | "A finished write is still there after its writer is killed."
  open_file_survives   | "An open file stays usable after its name is deleted or replaced."
  file_sync_accepted   | "fsync on a file reports success."
  folder_sync_accepted | "fsync on a folder reports success."
  mtime_changes        | "Every write changes the file's modification time."
  holes_survive_copy   | "A sparse file stays sparse when the kernel copies it."
  names_distinct       | "Different names, if both are accepted, lead to different files."
  replace_works        | "Replacing by rename loses and damages no save."
  journal_works        | "Appending to a journal loses and damages no save."
  flock_update_works   | "Updating in place under an flock loses and damages no save."
  range_update_works   | "Updating in place under a range lock loses and damages no save."
  rewrite_works        | "Truncating and rewriting loses and damages no save."
}

// A trial is telling if it could have shown a violation. `needed` is how many of those it takes
// before a clean result counts, and `telling` is the report's word for them.
pub table Method | needed: Int | telling: Str {
  probe          | 1           | "completed"
  race           | 20          | "overlaps"
  kill           | 5           | "kills mid-work"
}

pub table Experiment | method: Method | tests: Behavior | procedure: Str {
  rename_race        | :race          | :atomic_rename
    | "One process renames new versions over a file while two others open and read it."
  overwrite_race     | :race          | :atomic_overwrite
    | "One process overwrites 32 KiB with single writes while two others read it."
  append_race        | :race          | :atomic_append
    | "Three processes append records of 64 to 70,000 bytes to one file, with O_APPEND."
  create_race        | :race          | :exclusive_create
    | "Three processes compete to create one name with O_EXCL, and the winner deletes it."
  flock_race         | :race          | :flock_excludes
    | "Three processes compete for one flock, and note when they hold it."
  range_lock_race    | :race          | :range_lock_excludes
    | "Three processes compete for one range lock, and note when they hold it."
  flock_kill         | :kill          | :flock_freed
    | "A process is killed while it holds an flock that another was just refused."
  range_lock_kill    | :kill          | :range_lock_freed
    | "A process is killed while it holds a range lock that another was just refused."
  write_kill         | :kill          | :writes_survive_kill
    | "A process writes, and is killed before it syncs or closes the file."
  visibility         | :probe         | :writes_visible
    | "One process writes and keeps the file open. Another reads, by an old and a new handle."
  deletion           | :probe         | :open_file_survives
    | "An open file is deleted or replaced, and then read and written through its handle."
  file_sync          | :probe         | :file_sync_accepted
    | "A new file is synced. What the device does with that request can't be seen from here."
  folder_sync        | :probe         | :folder_sync_accepted
    | "A changed folder is synced. What the device does with that request can't be seen from here."
  timestamps         | :probe         | :mtime_changes
    | "A file is written in quick succession, and its modification time is read after each write."
  holes              | :probe         | :holes_survive_copy
    | "A 16 MiB file that is nearly all hole is copied in three ways."
  names              | :probe         | :names_distinct | "Pairs of similar names are created side by side."
  replace_race       | :race          | :replace_works  | "One process saves by rename while two others load."
  replace_kill       | :kill          | :replace_works
    | "A process that saves by rename is killed after each step, and at random moments."
  journal_race       | :race          | :journal_works  | "Two processes save to one journal while a third loads."
  journal_kill       | :kill          | :journal_works
    | "A process that saves to a journal is killed after each step, and at random moments."
  flock_update_race  | :race          | :flock_update_works
    | "Two processes add to one counter under an flock while a third loads."
  flock_update_kill  | :kill          | :flock_update_works
    | "A process that updates under an flock is killed after each step, and at random moments."
  range_update_race  | :race          | :range_update_works
    | "Two processes add to one counter under a range lock while a third loads."
  range_update_kill  | :kill          | :range_update_works
    | "A process that updates under a range lock is killed after each step, and at random moments."
  rewrite_race       | :race          | :rewrite_works
    | "One process truncates and rewrites a file while two others load."
  rewrite_kill       | :kill          | :rewrite_works
    | "A process that truncates and rewrites is killed after each step, and at random moments."
}

pub table Strategy  | recipe: Str {
  replace_by_rename | "Write a new file, sync it, rename it over the old one, and sync the folder."
  append_to_journal
    | "Append each checksummed record with one write, and sync. Readers skip torn records."
  update_under_flock
    | "Under an flock, sync an undo copy, then update in place and sync. Readers lock too."
  update_under_range_lock
    | "Under an fcntl lock, sync an undo copy, then update in place and sync. Readers lock too."
  file_per_key      | "Replace by rename, with a file for each key that is named after the key."
  cache_by_mtime
    | "Update under an flock, with readers that reload only when the modification time changes."
  truncate_and_rewrite
    | "Truncate the file, write it again and sync. This is the control, and is expected to fail."
}

// What every way of saving relies on.
pub const basics: List<Behavior> = [:writes_visible, :writes_survive_kill, :file_sync_accepted]

const for_replacing: List<Behavior> = [
  :replace_works,
  :atomic_rename,
  :exclusive_create,
  :open_file_survives,
  :folder_sync_accepted,
]

const for_flock: List<Behavior> = [:flock_update_works, :flock_excludes, :flock_freed]

pub fn Strategy.relies_on(self) -> List<Behavior> {
  claim every behavior: Behavior { result.has(behavior) == is_harmed(self, behavior) }

  own: List<Behavior> = match self {
    :replace_by_rename => for_replacing
    :append_to_journal => [:journal_works, :atomic_append]
    :update_under_flock => for_flock
    :update_under_range_lock => [:range_update_works, :range_lock_excludes, :range_lock_freed]
    :file_per_key => for_replacing + [Behavior.names_distinct]
    :cache_by_mtime => for_flock + [Behavior.mtime_changes]
    :truncate_and_rewrite => [:rewrite_works, :atomic_overwrite]
  }

  own + basics
}

// The same knowledge from the other side: what goes wrong, and for whom, when a behavior breaks.
spec fn is_harmed(strategy: Strategy, broken: Behavior) -> Bool {
  renames = strategy is :replace_by_rename | :file_per_key
  takes_flock = strategy is :update_under_flock | :cache_by_mtime
  match broken {
    // A save is missed, or lost, or can't be finished.
    :writes_visible | :writes_survive_kill | :file_sync_accepted => true

    // A reader finds no file, or loses the one that it has open.
    :atomic_rename | :open_file_survives => renames

    // Two writers share a draft, or the last step of a save fails.
    :exclusive_create | :folder_sync_accepted => renames

    // Two updates run at once, or none can run after a crash.
    :flock_excludes | :flock_freed => takes_flock
    :range_lock_excludes | :range_lock_freed => strategy is :update_under_range_lock

    // A record is lost, one key overwrites another, or a reader keeps an old value.
    :atomic_append => strategy is :append_to_journal
    :names_distinct => strategy is :file_per_key
    :mtime_changes => strategy is :cache_by_mtime

    // Only the control reads a file, with no lock, while it's being overwritten.
    :atomic_overwrite => strategy is :truncate_and_rewrite

    // A copy takes more space, and no save is harmed.
    :holes_survive_copy => false

    // Its own rehearsal failed, or that of the strategy that it's built on.
    :replace_works => renames
    :journal_works => strategy is :append_to_journal
    :flock_update_works => takes_flock
    :range_update_works => strategy is :update_under_range_lock
    :rewrite_works => strategy is :truncate_and_rewrite
  }
}

pub fn Behavior.experiments(self) -> List<Experiment> {
  Experiment.all.filter(experiment => experiment.tests == self)
}

// Spells a case's name as the command line and the reports do.
pub fn label(name: Str) -> Text { name.replace("_", "-") }

test "every behavior has an experiment" { expect not each(Behavior.all).experiments().is_empty() }

test "every strategy relies on a rehearsal, with both a race and kills" {
  expect each(Strategy.all).relies_on().any(behavior => {
    behavior.name.ends_with("_works")
      and behavior.experiments().map(experiment => experiment.method) == [Method.race, :kill]
  })
}
