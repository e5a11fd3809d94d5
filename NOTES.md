# Notes

## Open questions
- **Is a lock or a sync that the file system refuses a violation?** It's taken to be one, since a
  strategy that needs the call can't work there. Other errors, such as a full disk, only make the
  experiment inconclusive.
- **How much overlap is enough?** The spec only rules out none. A race needs 20 overlaps and a kill
  experiment needs 5 kills that landed mid-work, so that one lucky trial supports nothing.
- **Does an overlap count if a process was preempted?** It's taken not to, since the calls may never
  have met. A violation in it still counts. So with one CPU, most races are inconclusive.

## Rules that must always hold
1. One violation refutes every strategy that relies on that behavior, whichever experiment saw it
   and however many trials passed.
2. A strategy is never called supported on the strength of a race that didn't overlap, a kill that
   missed, or an experiment that broke off or wasn't run.
3. Nothing is ever presented as evidence about power loss.
4. My files stay untouched: the surveyor changes and removes only what it made, and follows no link
   inside the folder, even when it cleans up after an interrupted survey.
5. A survey with an injected fault can't be mistaken for a survey of my storage.

## Other rules
- Ctrl-C, SIGTERM or SIGHUP ends a survey early. It still cleans up, saves and reports what it saw,
  marked as interrupted, and then ends by that signal.
- `--save` never replaces a file or a link. If the save fails, the report is still printed.
- A saved survey holds observations and no verdicts, which are worked out again when it's read.
- A survey never cleans up after another. `clean` keeps a scratch folder, and says why, if it has no
  valid marker, was made under another host name or may be in use. If it holds a stranger's files,
  only the surveyor's own are removed.
- The folder that's named on the command line may be a link. No link inside it is followed.
- A stale read in a round where a lock was shared, or the journal was flawed, is put down to that
  and not to the visibility of writes.
- A file name that's refused is reported, and isn't a collision.
- No strategy relies on holes surviving a copy, so that result changes no verdict.
- A race is inconclusive if the kernel doesn't count preemptions in /proc.
- A worker that's silent for 60 s, or a wait of 30 s for a lock in a race, ends its experiment as
  inconclusive.
- A race is crowded if preempted turns took a fifth of its racers' time. It then runs for at least a
  second per unit of effort, unless it sees its violation, and the report warns at its top.
- `demo` calls a fault masked, and not exposed, if the run without it went wrong in the same way, as
  filled-holes is on ext4. A masked fault isn't a missed one, so the exit code is still 0.
- `compare` ignores counts of trials, and never pools the two surveys' evidence.
