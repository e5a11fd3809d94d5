# Reviews

## 2027-01-06, at 5778493

Tried on the built program, on ext4 and tmpfs, with four CPUs and with one:
- `--since` with 39 times, valid and not, including a microsecond's difference from a Started line.
- Odd plans and folder names. Saved surveys that were cut short, doubled or piped in. A plan of 200,000
  parts on 5,000 surveys, which took 2 s.
- `demo`, and a whole survey under each of 12 faults. Errors from flock, fsync and copying, injected by
  strace. Low limits on open files and file size. A `--save` name that was taken during the survey.
- 416 runs over all 26 experiments, each ended by a signal, half of them after killing a worker or
  freezing the survey. None invented a violation, lost its save or left a file behind.

### Bugs, worst first

**1. `check` pools surveys that were made under different mount options.**
- Input: two surveys of one folder. Its line in /proc/self/mountinfo ends with the first of these for a
  whole survey, and with the second for `--only names`. Then `check` the plan `p: update-under-flock`
  on both. Nothing could be mounted here, so strace pointed the program's open of mountinfo at a file
  with that line.

      rw,relatime - nfs box:/x rw,vers=3,hard,noac,local_lock=none
      rw,relatime - nfs box:/x rw,vers=3,soft,nolock,nocto,local_lock=all

- Right answer: exit code 2. NOTES.md says "A file system's mount options are part of it, so `check`
  refuses surveys with different ones", and rule 9 asks for one storage. These are the very options that
  decide how locks and caches behave.
- What it did: called both `nfs (rw,relatime)`, called the part supported and exited with 0, though no
  lock was tried under `nolock`. The loss shows without strace too: a survey of a real ext4 mount that
  has `discard` is saved as just `ext4 (rw,relatime)`.

**2. replace-kill finds its file missing or empty just before a kill, and reports no violation.**
- Input: `strace -e trace=openat2,kill surveyor survey DIR --only replace-kill --fault rename-gap`. In
  one run of 60, the only open of the main file that got ENOENT came just before a kill. To get that
  every time, leave out `--fault` and add `-e inject=openat2:error=ENOENT:when=N`, where the Nth openat2
  is the last before the first kill, in a run with the same arguments. For an empty value, inject
  `preadv2:retval=0` into the read that follows that open instead.
- Right answer: a violation, with replace-by-rename and file-per-key refuted. A reader found no whole
  file under a name that's only ever replaced by rename. SPEC.md and rule 1 say that one observed
  violation counts, whichever experiment saw it.
- What it did: printed `replace-kill: no violation` in all three cases. Given the survey with the injected
  ENOENT and a whole healthy one, `check` exited with 0 for `p: replace-by-rename`.

**3. A stale read in a rehearsal with kills doesn't count against the other strategies.**
- Input: `surveyor survey DIR --only journal-kill --fault stale-reads`.
- Right answer: writes-visible is VIOLATED and replace-by-rename is refuted, as with journal-race.
  README.md says "a stale read in the journal's rehearsal also refutes replacing by rename".
- What it did: broke journal-works 7 or 8 times ("the first save after a kill didn't read back"), called
  writes-visible "not run" and left replace-by-rename inconclusive. replace-kill and flock-update-kill
  likewise refute only their own strategies. NOTES.md's line on saves that are missing around a kill
  could be stretched to cover this later save. If the owner means it to, README.md's sentence is what's
  wrong.

### For the owner to decide

Each was seen, and is either stated in the notes or could fairly be wanted.
- **A violation in a TOO OLD survey still refutes a part.** An old survey that broke atomic-rename and a
  whole clean new one give exit code 1. TICKET.md says that "the plan is judged on the rest", which gives
  0. So a script that passes the whole folder fails for good after a bad server is replaced. This is the
  open question in NOTES.md.
- **An old survey from another kernel makes `check` exit with 2, even with `--since`.** The ticket asks
  for that, but the same script then stops at the first kernel upgrade.
- **A survey that's dated in the future passes `--since` with no warning.** One dated 2099 supported a
  plan, so a survey made with a wrong clock would outlive any upgrade of the server.
- **In a plan whose lines end with CR alone, a comment hides every later part.**
  `a: append-to-journal # c\rb: truncate-and-rewrite\r` exits with 0 and lists only `a`. With CRLF it
  exits with 1. Only LF and CRLF are promised, but this passes where it could be refused.
- **Deleting the scratch folder during a survey is blamed on the storage.** In 8 of 12 runs of
  journal-race it broke atomic-append, and in 2 of those file-sync-accepted, which refutes everything.

## 2027-01-06, at d0c1945

A second review of the same code, which looked where the first didn't. Tried on the built program, on
ext4 and tmpfs:
- Torn and stale reads that only a race's reader meets. The built-in faults also hit the savers.
- All 91 pairs of faults. Injected errors from creating, renaming, cloning, truncating and long names,
  a full disk, a rename that does nothing, and an fsync that takes 50 ms.
- `show` and `compare` on 20 healthy surveys. `--save` with odd targets, and into the surveyed folder.
- nohup, ignored, blocked and doubled signals, closed standard streams, and a folder that was renamed
  and replaced during its survey.
- `clean` on a scratch folder that was copied, is inside another, or has a pipe or a cut file for a marker.

### Bugs, worst first

All three need storage that misbehaves, which was staged by changing what the program's calls return.

**1. A reader that holds the lock finds the file torn, and the strategy is still supported.**
- Input: `surveyor survey DIR --only flock-update-race --effort 5`, or range-update-race. While it runs,
  spoil one read by its reader, which is the last of the three workers:

      strace -p READER -P DIR/.surveyor-TOKEN/TOKEN-main -e inject=preadv2:retval=16384:when=20

  It was also tried with a true tear: a small ptrace wrapper gave the reader the first 16 KiB of the
  current value, followed by the previous count's filler.
- Right answer: a violation, with that strategy refuted. No process was killed and no save was under
  way, so only the storage could have torn the value. NOTES.md's rule 6 says "A missing or torn value
  that a racer saw counts". README.md lists as proved that "one load that found no file or a torn value
  is recorded as a violation".
- What it did: printed `no violation` in 18 of 20 runs under strace, and in 40 of 40 with the true tear.
  replace-race, given the same reads, found a violation in all 30 runs. In a whole survey, a read was
  torn whenever a save had been written while the reader waited for the lock, which was 318 times.
  update-under-flock, update-under-range-lock and cache-by-mtime were all supported, with no warning,
  and `check` exited with 0 for a plan of the first two.

**2. A reader that gets the lock after a save reads the value from before it, and that's no violation.**
- Input: the same two races. Take a load in which the reader is refused the lock, a saver writes, syncs
  and unlocks, and the reader then gets the lock. Have its preadv2 of the main file return a whole
  record, with a right CRC, whose count is one lower than the file's. The ptrace wrapper did that.
  It's what a cache would do that isn't refreshed when a lock is granted.
- Right answer: writes-visible is VIOLATED, and so every strategy is refuted. That behavior is "A
  finished write is seen at once by other processes", and the write was synced and its lock released
  before the reader even opened the file. SPEC.md says that one observed violation counts.
- What it did: with `--effort 3` and 476 such reads, printed `flock-update-race: no violation` on 600
  overlaps. range-update-race did the same with 484. A whole survey with 319 of them supported all but
  the control, with no warning, and `check` exited with 0 for a plan of both locking strategies.

**3. An exclusive creation that isn't offered is a violation in create-race, but not in other experiments.**
- Input: `surveyor survey DIR --only replace-race --effort 5`, and on its first worker,
  `strace -p SAVER -e inject=openat2:error=EOPNOTSUPP:when=1`. That fails the draft's open with O_EXCL.
- Right answer: exclusive-create is VIOLATED and replace-by-rename is refuted, as when create-race gets
  the same error. NOTES.md says that a refused call "is a violation, whichever experiment meets it", and
  names an exclusive creation.
- What it did: printed "Broke off: create failed: the disk or system doesn't support that (EOPNOTSUPP)",
  recorded no violation and called the strategy inconclusive. rename-race and deletion recorded none
  either. This one is minor, since that survey doesn't call the strategy supported.

### For the owner to decide

- **`--save` into a folder that doesn't exist fails only once the survey is over,** though a taken name
  is refused at once. The report is printed and the exit code is 2, but a typo costs a long survey its
  evidence for `check` and `compare`.
- **A rename that fails with EEXIST leaves rename-race inconclusive.** NOTES.md leaves EEXIST off its
  list of refusals. But storage that never renames over an existing file can't do replace-by-rename at all.
- **visibility's time grows faster than its effort:** 0.3 s at 100, 3.5 s at 1,000 and 112 s at 10,000.
- **`--fault ignored-locks --fault stuck-locks` passes flock-race.** The second fault hides the first,
  though the report says that every request for a lock is granted.
