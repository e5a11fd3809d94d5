Check of /srv/db

first.json
nfs4 (rw,relatime) on db1, Linux 6.8.0, 4 CPUs
Started 2027-01-05T09:00:00.000Z, with effort 1

rerun.json
nfs4 (rw,relatime) on db1, Linux 6.8.0, 4 CPUs
Started 2027-01-05T10:00:00.000Z, with effort 10

Under 200 overlaps, so a rare violation could be missed: range-lock-race. Try a higher --effort.

Verdicts
========
PART        RACES AND KILLS  POWER LOSS
log         supported        not tested
checkpoint  supported        not tested

Supported means that all that a part relies on was put to the test and never broke, which is
evidence and not proof. The parts themselves were not rehearsed. Every process ran on one machine,
so this says nothing about clients on several.

Power loss was not tested, and no verdict covers it. A killed process leaves the kernel's cache
intact, and a sync that reports success may not have reached the device.

Reasons
=======

log: supported
    held  journal-works        see journal-race, journal-kill
    held  atomic-append        see append-race
    held  range-lock-excludes  see range-lock-race
    held  writes-visible       see visibility
    held  writes-survive-kill  see write-kill
    held  file-sync-accepted   see file-sync

checkpoint: supported
    held  journal-works         see journal-race, journal-kill
    held  atomic-append         see append-race
    held  range-lock-excludes   see range-lock-race
    held  replace-works         see replace-race, replace-kill
    held  atomic-rename         see rename-race
    held  exclusive-create      see create-race
    held  open-file-survives    see deletion
    held  folder-sync-accepted  see folder-sync
    held  writes-visible        see visibility
    held  writes-survive-kill   see write-kill
    held  file-sync-accepted    see file-sync

Next
====
Run this with --save, and check again with that survey added.
  surveyor survey /srv/db --only range-lock-race --effort 10
