# Notes

## Open questions
- **Is a lock or a sync that the file system refuses a violation?** It's taken to be one, since a
  strategy that needs the call can't work there. Other errors, such as a full disk, only make the
  experiment inconclusive.
- **How much overlap is enough?** The spec only rules out none. A race needs 20 overlaps and a kill
  experiment needs 5 kills that landed mid-work, so that one lucky trial supports nothing.

## Rules that must always hold
1. One violation refutes every strategy that relies on that behavior, whichever experiment saw it
   and however many trials passed.
2. A strategy is never called supported on the strength of a race that didn't overlap, a kill that
   missed, or an experiment that broke off or wasn't run.
3. Nothing is ever presented as evidence about power loss.
4. My files stay untouched: the surveyor changes and removes only what it made, and follows no link
   inside the folder, even when it cleans up after an interrupted survey.
5. A survey with an injected fault can't be mistaken for a survey of my storage.
