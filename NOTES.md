# Notes

## Open questions
None.

## Rules that must always hold
1. One violation refutes every strategy that relies on that behavior, whichever experiment saw it
   and however many trials passed.
2. A strategy is never called supported on the strength of a race that didn't overlap, a kill that
   missed, or an experiment that broke off or wasn't run.
3. Nothing is ever presented as evidence about power loss.
4. My files stay untouched: the surveyor changes and removes only what it made, and follows no link
   inside the folder, even when it cleans up after an interrupted survey.
5. A survey with an injected fault can't be mistaken for a survey of my storage.
6. A missing or torn value that a racer saw counts, however its round ends. The one exception is a tear
   that the undo copy repairs, in a round where a saver died or broke off.
7. Interrupting a survey, or losing a racer, never invents a violation.
8. No race supports a strategy on under 200 overlaps without my being told.
9. `check` exits with 0 only if all that my plan relies on was put to the test on one storage, with no
   fault injected, and no survey that I gave saw any of it break.
10. Reordering surveys, or giving one twice, changes no verdict.
11. With `--since TIME`, no part is supported on the strength of a survey that started before TIME.
12. A violation in a survey that's too old still refutes.
13. `check` never pools surveys that recorded different mount options.
14. One bad read that the surveyor saw, and the storage caused, refutes every strategy that relies on
    what broke.
15. A tear that a kill left, and the undo copy repairs, is never a violation.

## Other rules
- Ctrl-C, SIGTERM or SIGHUP ends a survey early. It still cleans up, saves and reports what it saw,
  marked as interrupted, and then ends by that signal. It first waits up to 3 s for each reply
  that a worker owes, and judges the round under way from the racers that answer.
- `--save` never replaces a file or a link. If the save fails, the report is still printed.
- A saved survey holds observations and no verdicts, which are worked out again when it's read.
- A survey that an older build saved isn't flagged. Its overlaps are trusted, though that build may
  have counted preempted turns and unraced creations.
- A preempted overlap doesn't count, though a violation in it does. A request for a held flock or
  range lock is an overlap.
- A survey's line about thin races is never wrapped, and names them in the order of the Experiments
  section. It follows any warning about CPUs or preemption, and precedes INTERRUPTED and DEMONSTRATION.
- That line leaves out a race that saw any violation, even of only another strategy's behavior. This is
  the one exception to rule 8, and takes a saved survey that was edited. `check` does call it thin.
- A survey never cleans up after another. `clean` keeps a scratch folder, and says why, if it has no
  valid marker, was made under another host name or may be in use. If it holds a stranger's files,
  only the surveyor's own are removed.
- The folder that's named on the command line may be a link. No link inside it is followed.
- In the races under a lock, a load must see every save that released the lock before the load got it.
  So must the load that an update begins with. One miss breaks writes-visible and that rehearsal.
- In those races, one torn or empty value that a reader or a saver reads breaks just that rehearsal, even
  if the undo copy is whole. That copy may be one save behind without being stale. Where rule 6's
  exception applies, a tear is also excused if its racer was lost before it could read the undo copy.
- A stale read in a round where a lock was shared, or the journal was flawed, is put down to that
  and not to the visibility of writes.
- A racer that's lost adds just one missing or torn value of that round to a violation's count.
- A torn value that a reader saw counts even if a racer's death tore it, so rule 6 outranks rule 7.
  That can only happen to what the control relies on.
- A journal is audited even if its round broke off. Only the appends that were reported as finished
  are then held against it.
- A rehearsal looks at its files just before each kill. A finished save that was seen then, and is
  gone afterward, breaks writes-survive-kill. Any other that's never found counts against just that
  rehearsal. If the writer is still running, a journal's records count as seen only up to its first gap.
- In a kill rehearsal, a finished save that one read misses and a second read finds breaks writes-visible,
  as well as that rehearsal. The second read for the look is the load after the kill. A load that falls
  back on an undo copy that lacks the save has missed it, but a look that does breaks just the rehearsal.
- In that look, a missing file in any rehearsal, or a torn or empty one in replace-kill, counts as it would
  in that strategy's race. A half-written update or append is no violation, since the look takes no lock.
- After a kill, a missing file counts as in the race too. So does a torn or empty value that's there for
  one read and not for the next, even if the undo copy is whole.
- A kill that leaves no whole value counts against its rehearsal, and not writes-survive-kill, since
  the control does that on healthy storage. So `--only replace-kill --fault kill-loses-writes` refutes
  just the two that rename.
- write-kill isn't a rehearsal, and doesn't look before it kills. It blames the kill even for a write
  that was never there.
- A call that the file system refuses is a violation, whichever experiment meets it: a lock, a
  rename, an append, an exclusive creation or the kernel's copy that isn't offered, a rename that
  fails even once with EACCES, EPERM, EBUSY or EXDEV, or a sync that fails for any reason but a full
  disk. Other errors only make the experiment inconclusive.
- A file name that's refused is reported, and isn't a collision.
- No strategy relies on holes surviving a copy, so that result only matters to a plan that names it.
- A race is inconclusive if the kernel doesn't count preemptions in /proc.
- A worker that's silent for 60 s, or a wait of 30 s for a lock in a race, ends its experiment as
  inconclusive.
- A race is crowded if preempted turns took a fifth of its racers' time. It then runs for at least a
  second per unit of effort, unless it sees its violation, and the report warns at its top.
- `demo` calls a fault masked, and not exposed, if the run without it went wrong in the same way, as
  filled-holes is on ext4. A masked fault isn't a missed one, so the exit code is still 0.
- An interrupted `demo` says so, and counts only the faults that it tried.
- `compare` ignores counts of trials, and never pools the two surveys' evidence.
- In a plan, strategies and behaviors are spelled as in reports, with hyphens. A part may have an
  experiment's name, and may repeat a need. A byte-order mark is skipped, and a comment needn't be UTF-8.
- `check` reports only the first thing that it refuses. Giving no survey is a mistake in the command
  line, which is refused before the plan is read.
- The surveys that `check` pools may differ in their numbers of CPUs.
- A survey that's given to `check` twice is listed twice, and its violations are cited twice.
- Two surveys whose file system is "unknown" are of one storage if the folder, host and kernel match,
  whichever builds saved them. Neither recorded any options.
- A survey is old if it started before `--since`, to the microsecond. It's read, refused and listed like
  any other, and marked TOO OLD. Only its violations count: it settles no experiment, keeps no race from
  being thin, and has no say in Next's effort. Every survey may be old.
- A `--since` timestamp follows RFC 3339's grammar. So `t` and `z` may be lowercase, but a space for the
  `T`, or an offset such as `+01` or `+0100`, is refused. So is a time outside the years 0 to 9999 in UTC,
  which a Started line can't show. A leap second is read as the second after it.
- If `--since` is given twice, the last one counts, and both have to be valid.
