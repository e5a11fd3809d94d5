# Safe Saving Surveyor

Before you move a database onto unfamiliar storage, point the surveyor at a folder there. It experiments
inside that folder to learn how the file system behaves, and then says which ways of saving data the
evidence supports. It runs on Linux. A survey of a local disk takes a few seconds and some tens of MB,
all in a private scratch folder that it removes afterward. It says nothing about power loss.

## Running it

Build the program from the top of this project, and survey a folder. This example makes an empty one.

    stet release -o out/surveyor && PATH="$PWD/out:$PATH"
    cd "$(mktemp -d)" && mkdir db
    surveyor survey db --save before.json

The report begins with verdicts like these. It then traces each verdict to its experiments, and gives
the command that reruns each experiment. The last strategy is a control, which ought to fail anywhere.

    STRATEGY                 RACES AND KILLS  POWER LOSS
    replace-by-rename        supported        not tested
    append-to-journal        supported        not tested
    update-under-flock       supported        not tested
    update-under-range-lock  supported        not tested
    file-per-key             supported        not tested
    cache-by-mtime           supported        not tested
    truncate-and-rewrite     refuted          not tested

From there you can try the other commands. A *fault* makes healthy storage misbehave on purpose, to show
that the surveyor would notice. `surveyor survey --help` lists the experiments and the faults.

    surveyor show before.json                                  # print a saved report again
    surveyor survey db --only rename-race --effort 10          # rerun one experiment, for longer
    surveyor survey db --fault rename-gap --save after.json    # stage a failure
    surveyor compare before.json after.json                    # show how two surveys differ
    echo 'log: append-to-journal' > db.plan                    # describe your own design
    surveyor check db.plan before.json                         # judge it on saved surveys
    surveyor check db.plan before.json --since 2027-01-05      # take no support from older ones
    surveyor demo db                                           # stage every fault in turn
    surveyor clean db                                          # tidy up after a killed survey

| Exit code | Meaning |
|-|-|
| 0 | The command finished. A survey exits with 0 whatever its verdicts are. |
| 1 | `compare` found a difference, `check` refuted a part, `demo` missed a fault or `clean` kept something. |
| 2 | There was an error. |
| 3 | `check` was inconclusive. |
| 101 | Standard output couldn't be written. |

## How it reasons

- A **behavior** is something that a file system may or may not do, such as "a name that is replaced by
  rename always leads to a whole file". A **violation** is a time that one was seen to break.
- A **strategy** is a way of saving data, such as replacing a file by rename. It relies on several behaviors.
- An **experiment** tests one behavior. A *race* runs three processes at once, a *kill* stops a process
  in the middle of its work, and a *probe* makes its calls one after another.
- A **rehearsal** is an experiment that runs a whole strategy, in a race or under kills. Every strategy
  relies on its rehearsals losing nothing. file-per-key and cache-by-mtime share the rehearsals of the
  strategies that they're built on.
- An **overlap** is a pair of calls in a race whose times intersect, at least one of which changes
  something. Asking for an flock or a range lock while another process holds it is an overlap too. None
  counts if either process was preempted, since the calls may then never have met.

Each strategy gets one of three verdicts.

- It's **refuted** if any experiment saw one of its behaviors break, even once. A rehearsal's failure is
  traced to its cause, so a stale read in the journal's rehearsal also refutes replacing by rename.
- It's **supported** if nothing broke, and each experiment that it depends on is *settled*. That means
  that it ran to its end with at least 20 overlaps in a race, 5 kills that landed mid-work, or one
  completed trial of a probe.
- It's **inconclusive** otherwise. If a race had too few overlaps, try a higher `--effort`.

A race that finds no violation in 20 to 199 overlaps is *thin*, and could well have missed a rare one.
`survey`, `show` and each side of `compare` name the thin races at the top. That changes no verdict
or exit code.

A read is *stale* if it misses a save that had finished, and *torn* if it finds no whole value. In a race
under a lock, a load has to see every save that released the lock before the load got it. The strategies
that lock keep an *undo copy* of the last value, but one torn or empty read in their race breaks the
rehearsal even if that copy is whole. The exception is a round in which a saver died or broke off, where a
tear that the copy repairs is no violation.

A rehearsal blames a kill for a missing save only if that save was seen just before the kill, and two reads
miss it afterward. A finished save that one read misses and another finds was a stale read. Faults change
what the file operations really do, and the code that judges the results isn't told about them.

## Checking a plan

`surveyor check PLAN SURVEY...` judges a design that mixes ways of saving, on all the surveys that you
give it, and writes no file. Each line of a plan has a part's name, a colon and its needs.

    # my database
    log: append-to-journal range-lock-excludes
    checkpoint: log replace-by-rename

A name has only a to z, digits and hyphens, and isn't that of a strategy, a behavior or another part.
A need is a behavior, or a strategy or an earlier part, which stands for all that it relies on. Every
part also relies on writes-visible, writes-survive-kill and file-sync-accepted.

A part is refuted if any survey saw one of its behaviors break, even an interrupted survey. Otherwise
it's supported if each of its experiments was settled within some one survey. Counts are never added
across surveys, and the parts themselves aren't rehearsed. The exit code is 0 if every part is supported,
1 if any is refuted, and otherwise 3.

Here a race is thin if it's settled, but never with 200 overlaps. If parts that aren't refuted have
unsettled or thin experiments, the report ends with one command that runs them, at ten times the
highest effort at which any of them finished. Save that survey, and check again with it added.

### Which surveys it takes

A bad plan is refused with exit code 2. So is a survey with an injected fault, or one whose folder,
file system, host or kernel differs from the first survey's.

A file system is recorded as its type, its mount's flags and its own options, as the kernel lists them:
`nfs (rw,relatime; rw,vers=3,hard,noac)`. Only `user=` and `username=` options and the mount's source are
left out, and `check` refuses any difference in that text. Surveys from builds that didn't record those
options have no semicolon there. They still open, and can be checked together whatever their options were.
They can't be checked with newer ones, unless both call their file system "unknown".

### Setting old surveys aside

`--since TIME`, before or after the files, sets aside the surveys that started before TIME. That's a
date such as `2027-01-05`, meaning midnight UTC, or an RFC 3339 timestamp such as
`2027-01-05T10:00:00+01:00`. A time pasted from a survey's Started line keeps that survey. An old survey
is still read, may be refused, and is listed as TOO OLD. It settles no experiment, keeps no race from
being thin and has no say in the next effort.

**A violation in an old survey still refutes a part,** and the report cites that survey. If it was seen
on a server that you've since replaced, leave that survey off the command line.

## What it can't show

- **It can't show what a power loss does.** A kill leaves the kernel's cache intact, and a sync may be
  acknowledged early.
- **It can't show what several machines would see.** Every process runs on this one, so they share one
  NFS or SMB client.
- **It can't rule out a rare violation.** On a busy machine calls meet less often, so races run longer
  and the report warns that they're weaker. A pause that the kernel doesn't count, such as a hypervisor's,
  can still pass for an overlap.
- **It shows less with one CPU.** About 4 of the 11 races are then inconclusive, depending on the storage.
  The lock races pass, since a request for a held lock is an overlap, but no two requests may have met.
  So they could miss a lock that looks first and grants afterward.
- **It may not learn all that a lost process saw.** A racer reports a missing or torn value at once, so
  that counts even if it then dies or hangs, or the survey is interrupted. Its timings come at the end of
  its round, so a stale read or a shared lock that shows only in them may go unnoticed. Being cut short
  is never itself a violation.
- **It doesn't try mmap or O_DIRECT,** and its range locks are `F_OFD_SETLK` ones.

## Known limits

- A refused exclusive creation is a violation only in create-race. In any other experiment it's only
  inconclusive, and so is a rename that fails with EEXIST.
- A plan's lines must end with LF or CRLF. With CR alone, a comment hides every later part, and `check`
  can exit with 0.
- Deleting the scratch folder during a survey can be blamed on the storage.
- A survey that's dated in the future passes `--since`.
- After each round of a race on a journal, the surveyor audits its records. A stale read in that audit
  is put down to atomic-append, and not to writes-visible.
- Reports show mount options such as `addr=` and `domain=`, so look before you share one.
- A survey that an older build saved is trusted with no warning, though that build may have counted
  preempted calls and unraced creations as overlaps.
- The scratch folder keeps other users out, but a process of yours that puts its own file under one of
  the surveyor's random names there may lose that file.
- The surveyor has been run on ext4 and tmpfs, and on no network file system.

## What's proved, and what's tested

The step from what a survey recorded to its verdicts is proved. Most of what comes before that, where an
experiment notices a violation, is only tested, and so is all that a report prints. `stet prove --thorough`
checks the proofs, and `stet test --thorough --scripts` runs the tests.

### Verdicts on strategies

These are proved:
- A strategy is refuted exactly when the survey recorded a violation of a behavior that it relies on.
  More results never undo that, and recording a violation never clears another.
- A strategy is supported exactly when there's no such violation, and each of its experiments is settled.
- If a supported strategy depends on a race that had under 200 overlaps and saw no violation, that race
  counts as thin.
- What each strategy relies on agrees with a second table, of who is harmed when each behavior breaks.
  Both tables are the authors' judgment, as is which experiment tests which behavior.

These are only tested:
- No other race counts as thin.
- Reports show the right verdicts, always call power loss untested, name the thin races, mark old
  surveys, announce any fault and warn of a busy machine.

### Checking a plan

These are proved:
- A part is refuted exactly when some survey, however old, recorded a violation of a behavior that it
  relies on. It's supported exactly when none did, and each of its experiments was settled within one
  survey that didn't start before `--since`.
- Reordering or repeating surveys changes no verdict. A part that's supported with `--since` would be
  supported with the old surveys thrown away.
- `check` exits with 0 only if every part is supported, judged on all the surveys that it read.
- None of those surveys has an injected fault, and all name one folder, file system, host and kernel.
  **That doesn't prove that they're of one storage.** A change of server or disk goes unnoticed unless
  the mount's options show it.
- A plan has at least one part, and each relies on writes-visible, writes-survive-kill and
  file-sync-accepted.
- If a part that isn't refuted depends on a race that never finished with 200 overlaps, that race is
  among those to run next, and counts as thin if it's settled.
- `check` uses files only to read them.

These are only tested:
- It reads the right files and the right TIME, and turns the plan's words into the right parts and needs.
- It chooses rightly between exit codes 1 and 3.
- It gathers each race's runs from the surveys, and gets the rest of the next command right. Old surveys
  have no say in that command, in thin races or in "not run".
- A survey records its mount's options.

### Experiments

These are proved:
- An experiment that breaks off is recorded as such, along with any violation that stopped it.
- When a round of saves and loads is judged, one read that found no file or a torn value is recorded as a
  violation. The proof leaves out a tear under a lock in a round that lost a saver, unless the undo copy
  was torn too.
- A save or a load that finishes under a lock had been granted that lock. It reports a torn file even if
  the undo copy is whole.
- A race counts at most one overlap for every two calls that overlapped.
- A rehearsal's kill counts as mid-work exactly when the writer had reported that it began a save, and
  not that it finished. The check on the number of saves found afterward passes only the number that
  finished, or one more if a save was under way.
- Replacing by rename writes and syncs before it renames, and syncs the folder afterward. A journal's
  save appends once and then syncs.

These are only tested:
- Errors are told from violations, and a worker's errors, reports and bad reads reach the survey, even if
  the worker is lost or the survey is interrupted. A lost saver is noticed, and excuses a repaired tear.
- Stale reads, shared locks and flawed journals are noticed, and each violation is traced to its cause.
- The right calls are timed, preemptions are noticed, and overlaps aren't undercounted.
- The reads around a kill are judged rightly, a journal has the right records, and a stale read is told
  from a save that the kill lost.
- Each rehearsal makes just the calls of its recipe, and syncs the right file.
- A wait for a lock gives up after 30 s, with the files untouched and no violation.
- The probes and the other experiments notice what they look for.

The judging of races is compared with a plain model. Single missing, empty, torn and stale reads are
staged on a fake disk, and long waits on a simulated clock. Every fault is run with real processes by
test/experiments.sh, which needs two CPUs and is skipped with one. A disk that fills holes by itself masks
the fault filled-holes, so that one is also run on a fake that doesn't.

### Your files

These are proved:
- In a scratch folder, a file is removed only under one of a fixed list of names, and only just after it
  was seen to be a regular file with one link.
- Experiments open and rename only those names there, and can write to an existing file only if it was
  seen to have one link. A rename doesn't look at what it replaces.
- `clean` takes a scratch folder apart only after its check for a running survey has passed.
- Apart from `--save`, no other code removes or renames a file, opens one to change it, or writes one
  by its path.

These are checked as the program runs:
- The runtime denies any file that package.stet doesn't allow.
- A saved survey is refused if it has more overlaps, kills mid-work or completed trials than it has
  trials, or a violation that's counted 0 times.

These are only tested:
- Links aren't followed, and a scratch folder and a running survey are recognized.
- Other files are unchanged after concurrent surveys, signals, kills and planted links.
