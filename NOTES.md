# Notes

## Open questions
None.

## Rules that must always hold
1. One violation refutes every strategy, and every part of a plan, that relies on what broke. That holds
   whichever experiment saw it, however many trials passed and however old its survey is. One bad read
   that the surveyor saw, and the storage caused, is enough.
2. A strategy is never called supported on the strength of a race that didn't overlap, a kill that
   missed, or an experiment that broke off or wasn't run. No race supports one on under 200 overlaps
   without my being told.
3. Nothing is ever presented as evidence about power loss.
4. My files stay untouched: the surveyor changes and removes only what it made, and follows no link
   inside the folder, even when it cleans up after an interrupted survey.
5. A survey with an injected fault can't be mistaken for a survey of my storage.
6. A missing or torn value that a racer saw counts, however its round ends. But a tear that the undo
   copy repairs is never a violation if a kill left it, or if a saver died or broke off in that round.
7. Interrupting a survey, or losing a racer, never invents a violation.
8. `check` exits with 0 only if all that my plan relies on was put to the test, with no fault injected,
   and no survey that I gave saw any of it break. It pools only surveys of one storage, with the same
   recorded mount options. With `--since TIME`, no part is supported on the strength of a survey that
   started before TIME.
9. Reordering surveys, or giving one twice, changes no verdict.

## Other rules

### Running a survey
- Ctrl-C, SIGTERM or SIGHUP ends a survey early. It waits up to 3 s for each reply that a worker owes,
  and judges the round under way from the racers that answer. It then cleans up, saves and reports what
  it saw, marked as interrupted, and ends by that signal.
- `--save` never replaces a file or a link. If the save fails, the report is still printed.
- A saved survey holds observations and no verdicts, which are worked out again when it's read.
- The folder that's named on the command line may be a link.
- A survey never cleans up after another. `clean` keeps a scratch folder, and says why, if it has no
  valid marker, was made under another host name or may be in use. If it holds a stranger's files,
  only the surveyor's own are removed.

### Calls that fail
- A call that the file system refuses is a violation, whichever experiment meets it. That means a lock, a
  rename, an append or the kernel's copy that isn't offered, a rename that fails even once with EACCES,
  EPERM, EBUSY or EXDEV, or a sync that fails for any reason but a full disk. A refused exclusive
  creation is one only in create-race. Other errors only make the experiment inconclusive.
- An experiment is also inconclusive if a worker is silent for 60 s, if a racer waits 30 s for a lock, or
  if it's a race and the kernel doesn't count preemptions in /proc.
- A file name that's refused is reported, and isn't a collision.

### Races
- A violation counts even in an overlap that was preempted. A race is crowded if preempted turns took a
  fifth of its racers' time. It then runs for at least a second per unit of effort, unless it sees its
  violation, and the report warns at its top.
- Under a lock, the load that an update begins with is judged like any other. A missed save breaks
  writes-visible and that rehearsal. A torn or empty value breaks just the rehearsal, and the undo copy
  may be one save behind without being stale.
- A stale read in a round where a lock was shared, or the journal was flawed, is put down to that
  and not to the visibility of writes.
- A racer that's lost adds just one missing or torn value of that round to a violation's count. Where
  rule 6 excuses a tear, it also excuses one whose racer was lost before it could read the undo copy.
  With no undo copy, a tear counts even if a racer's death made it, so rule 6 outranks rule 7. That can
  only happen to what the control relies on.
- A journal is audited even if its round broke off. Only the appends that were reported as finished
  are then held against it.

### Reads around a kill
A rehearsal looks at its files just before each kill, with no lock, and loads them afterward. Each fault
below breaks that rehearsal, as well as any behavior that's named.
- **A missing file** counts as it would in that strategy's race, before the kill or after it.
- **A torn or empty value** counts as in the race if replace-kill's look finds it, or if one read after
  the kill finds it and the next doesn't, even if the undo copy is whole. In any other look it may be a
  half-written save, and is no violation. A kill that leaves no whole value breaks just the rehearsal,
  since the control does that on healthy storage.
- **A finished save that's missed** breaks writes-visible if a second read finds it. The look's second
  read is the load after the kill. The save breaks writes-survive-kill if the look saw it and it's gone
  afterward, and just the rehearsal if it's never found. While the writer is running, the look sees a
  journal's records only up to its first gap. Falling back on an undo copy that lacks the save is a miss,
  but in the look that breaks just the rehearsal. Only write-kill, which has no look, blames the kill for
  a write that was never there.

### Reports
- The line about thin races is never wrapped, and names them in the order of the Experiments section. It
  follows any warning about CPUs or preemption, and precedes INTERRUPTED and DEMONSTRATION. In one
  survey's report it leaves out a race that saw any violation, even of only another strategy's behavior.
  That's the one exception to rule 2, and takes a saved survey that was edited. `check` does call it thin.
- No strategy relies on holes surviving a copy, so that result only matters to a plan that names it.
- `demo` calls a fault masked, and not exposed, if the run without it went wrong in the same way, as
  filled-holes is on ext4. A masked fault isn't a missed one, so the exit code is still 0. An interrupted
  `demo` says so, and counts only the faults that it tried.
- `compare` ignores counts of trials, and never pools the two surveys' evidence.

### Checking a plan
- In a plan, strategies and behaviors are spelled as in reports, with hyphens. A part may have an
  experiment's name, and may repeat a need. A byte-order mark is skipped, and a comment needn't be UTF-8.
- `check` reports only the first thing that it refuses. Giving no survey is a mistake in the command
  line, which is refused before the plan is read.
- The surveys may differ in their numbers of CPUs. One that's given twice is listed twice, and its
  violations are cited twice.
- `--since` is compared to the microsecond, and every survey may be old. If it's given twice, the last
  one counts, and both have to be valid.
- A `--since` timestamp follows RFC 3339's grammar. So `t` and `z` may be lowercase, but a space for the
  `T`, or an offset such as `+01` or `+0100`, is refused. So is a time outside the years 0 to 9999 in UTC,
  which a Started line can't show. A leap second is read as the second after it.
