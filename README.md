# Safe Saving Surveyor

Experiments inside a folder to learn how its file system behaves, and then says which ways of saving
data the evidence supports. It runs on Linux. A survey of a local disk takes a few seconds and some
tens of MB, all in a private scratch folder that it removes afterward.

    stet release -o out/surveyor && PATH="$PWD/out:$PATH"

    mkdir /tmp/db
    surveyor survey /tmp/db --save before.json                # survey, and keep the evidence
    surveyor survey /tmp/db --only rename-race --effort 10    # rerun one experiment, for longer
    surveyor survey /tmp/db --fault rename-gap --save after.json    # stage a failure
    surveyor compare before.json after.json
    surveyor show before.json                                 # print a saved report again
    surveyor check db.plan before.json                        # judge a plan on saved surveys
    surveyor check db.plan before.json --since 2027-01-05     # take no support from older ones
    surveyor demo /tmp/db                                     # stage every fault in turn
    surveyor clean /tmp/db                                    # tidy up after a killed survey

`surveyor survey --help` lists the experiments and the faults. A report begins with verdicts like
these, then traces each to its experiments, and gives the command that reruns each experiment.

    STRATEGY                 RACES AND KILLS  POWER LOSS
    replace-by-rename        supported        not tested
    append-to-journal        supported        not tested
    update-under-flock       supported        not tested
    update-under-range-lock  supported        not tested
    file-per-key             supported        not tested
    cache-by-mtime           supported        not tested
    truncate-and-rewrite     refuted          not tested

The exit code is 2 for an error. It's 1 if `compare` finds a difference, `check` refutes a part,
`demo` misses a fault or `clean` keeps something. It's 3 if `check` is inconclusive. A survey that
finishes exits with 0, whatever its verdicts. If standard output can't be written, the code is 101.

## How it reasons

Each strategy relies on some behaviors, such as "a name that is replaced by rename always leads to a
whole file", and each behavior has experiments. One behavior of every strategy is that a rehearsal
of it, under races and kills, loses nothing. file-per-key and cache-by-mtime share the rehearsals of
the strategies that they're built on. truncate-and-rewrite is a control that ought to fail anywhere.

- **Refuted:** some experiment saw one of its behaviors break, even once. A rehearsal's failure is
  traced to its cause, so a stale read in the journal's rehearsal also refutes replacing by rename.
  A rehearsal blames a kill for a missing save only if that save was seen just before the kill, and two
  reads miss it afterward. A finished save that one read misses and another finds was a stale read.
- **Supported:** nothing broke, and every experiment that it depends on ran to its end with at least
  20 overlaps in a race, or 5 kills that landed mid-work.
- **Inconclusive:** anything else. If a race had too few overlaps, try a higher `--effort`.

A race that finds no violation in 20 to 199 overlaps is thin, and could well have missed a rare one.
`survey`, `show` and each side of `compare` name the thin races at the top. That changes no verdict
or exit code.

Racing processes read one clock before and after each call, and an overlap is a pair of calls whose
times intersect, at least one of which changes something. Asking for an flock or a range lock while
another process holds it is an overlap too. None counts if either process was preempted, since the
calls may then never have met. Faults change what the file operations really do, and the code that
judges trials isn't told.

In a race under a lock, a load has to see every save that released the lock before the load got it. One
torn or empty read there breaks the rehearsal, even if the undo copy is whole. But in a round where a saver
died or broke off, a tear that the undo copy repairs is no violation.

## Checking a plan

`surveyor check PLAN SURVEY...` judges a design that mixes ways of saving, on all the surveys that you
give it, and writes no file. Each line of a plan has a part's name, a colon and its needs.

    # my database
    log: append-to-journal range-lock-excludes
    checkpoint: log replace-by-rename

A name has only a to z, digits and hyphens, and isn't that of a strategy, a behavior or another part.
A need is a behavior, or a strategy or an earlier part, which stands for all that it relies on. Every
part also relies on writes-visible, writes-survive-kill and file-sync-accepted.

A part is refuted if any survey saw one of its behaviors break, even an interrupted survey. Otherwise
it's supported if each of its experiments is settled, which means that some one survey ran it to its
end and met the bar above. Counts are never added across surveys, and the parts themselves aren't
rehearsed. The exit code is 0 if every part is supported, 1 if any is refuted, and else 3.

Here a race is thin if it's settled, but never with 200 overlaps. If parts that aren't refuted have
unsettled or thin experiments, the report ends with one command that runs them, at ten times the
highest effort at which any of them finished. Save that survey, and check again with it added.

A bad plan is refused with exit code 2. So is a survey with an injected fault, or one whose folder,
file system, host or kernel differs from the first survey's.

A file system is recorded as its type, its mount's flags and its own options, as the kernel lists them:
`nfs (rw,relatime; rw,vers=3,hard,noac)`. Only `user=` and `username=` options and the mount's source are
left out. `check` refuses any difference in that text. **Surveys from builds that didn't record those
options,** with no semicolon there, still open and pool with each other, whatever their options were. They
don't pool with newer ones, unless both call their file system "unknown" and so record no options at all.

`--since TIME`, before or after the files, sets aside the surveys that started before TIME. That's a
date such as `2027-01-05`, meaning midnight UTC, or an RFC 3339 timestamp such as
`2027-01-05T10:00:00+01:00`. A time pasted from a survey's Started line keeps that survey. An old survey
is still read, may be refused, and is listed as TOO OLD. It settles no experiment, keeps no race from
being thin and has no say in the next effort.

**A violation in an old survey still refutes a part,** and the report cites that survey. If it was seen
on a server that you've since replaced, leave that survey off the command line.

## What it can't show

- **Power loss.** A kill leaves the kernel's cache intact, and a sync may be acknowledged early.
- **Several machines.** Every process runs on this one, so they share one NFS or SMB client.
- **That a rare violation can't happen.** On a busy machine calls meet less often, so races run
  longer and the report warns that they're weaker. With one CPU, some are inconclusive: about 4 of
  the 11, depending on the storage. A pause that the kernel doesn't count, such as a hypervisor's,
  can still pass for an overlap.
- **On one CPU, that two requests for a lock can't both win.** A request for a held lock is an
  overlap, so the lock races pass there though no two requests may have met. They could miss a lock
  that looks first and grants afterward.
- **All that a lost racer saw.** A racer reports a missing or torn value at once, so that counts even
  if it then dies or hangs, or the survey is interrupted. Its timings come at the end of its round.
  So a violation that shows only in a lost racer's timings, such as a stale read or a shared lock,
  may go unnoticed. Being cut short is never itself a violation.
- **Whether an older build counted overlaps rightly.** Its saved surveys are trusted with no warning,
  though it may have counted preempted turns and unraced creations.
- **Other interfaces.** It doesn't try mmap or O_DIRECT, and its range locks are `F_OFD_SETLK` ones.

## Known limits

- A refused exclusive creation is a violation only in create-race. In any other experiment it's only
  inconclusive, and so is a rename that fails with EEXIST.
- A plan's lines must end with LF or CRLF. With CR alone, a comment hides every later part, and `check`
  can exit with 0.
- Deleting the scratch folder during a survey can be blamed on the storage.
- A survey that's dated in the future passes `--since`.
- A stale read in a race's journal audit is put down to atomic-append, and not to writes-visible.
- Reports show mount options such as `addr=` and `domain=`, so look before you share one.

## What's proved, and what's tested

The proofs about verdicts start from what a survey recorded, and end before the report is printed.
That an experiment notices a violation and records it is only tested, except where this list says
otherwise.

Proved of strategies:
- A strategy is refuted exactly when the survey recorded a violation of a behavior that it relies on.
  More results never undo that, and recording a violation never clears another broken behavior.
- A strategy is supported exactly when there's no such violation, and each of its experiments ran to
  its end with at least 20 overlaps, 5 kills mid-work or, for the other kinds, one completed trial.
- If a supported strategy depends on a race that had under 200 overlaps and saw no violation, that race
  is called thin. That no other race is called thin is only tested.
- What each strategy relies on agrees with a second table, of who is harmed when each behavior
  breaks. Both tables are the authors' judgment, as is which experiment tests which behavior.

Proved of `check`:
- A part is refuted exactly when some survey, however old, recorded a violation of a behavior that it
  relies on. It's supported exactly when none did, and each of its experiments was settled within one
  survey that didn't start before `--since`. Reordering or repeating surveys changes no verdict.
- A part that's supported with `--since` would be supported with the old surveys thrown away. Reading
  TIME from the command line, and that old surveys have no say in "not run", thin races or the command
  to run next, are only tested.
- `check` exits with 0 only if every part is supported, judged on all the surveys that it read together.
  Reading the right files, and choosing between exit codes 1 and 3, are only tested.
- None of those surveys has an injected fault, and all name one folder, file system, host and kernel.
  **That doesn't prove that they're of one storage.** A change of server or disk goes unnoticed unless
  the mount's options show it. Recording those options is only tested.
- A plan has at least one part, and each relies on writes-visible, writes-survive-kill and
  file-sync-accepted. Turning the plan's words into parts and their other behaviors is only tested.
- If a part that isn't refuted depends on a race that never finished with 200 overlaps, that race is
  among those to run next, and is called thin if it's settled. Gathering its runs from the surveys, and
  the rest of that command, are only tested.
- `check` uses files only to read them.

Proved of experiments:
- An experiment that breaks off is recorded as such, along with any violation that stopped it.
  Telling which errors are violations, and getting a worker's error to the survey, are only tested.
- When a round of a race between saves and loads is judged, one load that found no file or a torn value
  is recorded as a violation. A save or a load that finishes under a lock reports a torn main file even
  if the undo copy is whole. That's recorded as a violation if the round lost no saver. Telling whether it
  did, and excusing the tear if so, are only tested. So is that a load still gets judged if its process is
  lost or the survey is interrupted, and so are stale reads, shared locks and flawed journals.
- A race counts at most one overlap for every two calls that overlapped, as "How it reasons" defines
  that. Timing the calls, noticing preemptions and not counting too few are only tested.
- A rehearsal's kill counts as mid-work exactly when the writer had reported that it began a save, and
  not that it finished. The number of saves found afterward is accepted only if it's the number that
  finished, or one more if a save was under way. Collecting the writer's reports, checking that a journal
  has the right records, and telling whether the kill lost a save are only tested. So is what counts
  against the look just before the kill, and telling a stale read from a lost save.
- Replacing by rename writes and syncs before it renames, and syncs the folder afterward. A
  journal's save appends once and then syncs. Which file is synced, and the other recipes, are only
  tested.
- A save or a load under a lock finishes only if its wait for the lock succeeded. That it gives up
  after 30 s, with the files untouched and no violation, is only tested, on a simulated clock.

Proved of your files:
- In a scratch folder, a file is removed only under one of a fixed list of names, and only just
  after it was seen to be a regular file with one link. `clean` takes a scratch folder apart only
  after its check for a running survey has passed.
- Experiments open and rename only those names there, and can write to an existing file only if it
  was seen to have one link. A rename doesn't look at what it replaces.
- Apart from `--save`, no other code removes or renames a file, opens one to change it, or writes one
  by its path.

Checked at run time:
- A saved survey is refused if it has more telling trials than trials, or a violation counted 0
  times.
- The runtime denies any file that package.stet doesn't allow.

Only tested:
- The rest of the experiments, including tracing a violation to its cause. The judging of races is
  compared with a plain model, and every fault is run with real processes. A disk that fills holes by
  itself masks filled-holes, so that one is also run on a fake that doesn't. Single missing, empty, torn
  and stale reads are staged on a fake disk, in the races under a lock and in the kill rehearsals.
- The exact calls of each rehearsal's save and load, and which of them can count toward an overlap.
- All that reports print. That includes that they show the right verdicts, always call power loss
  untested, name the thin races, mark old surveys, announce any fault, and warn of a busy machine.
- That links aren't followed, that a scratch folder and a running survey are recognized, and that
  other files are unchanged after concurrent surveys, signals, kills and planted links.

test/experiments.sh needs two CPUs, and is skipped with one.

It has been run on ext4 and tmpfs, and on no network file system. The scratch folder keeps other
users out, but a process of yours that puts its own file under one of the surveyor's random names
there may lose that file.
