Check of /srv/db

first.json
nfs4 (rw,relatime) on db1, Linux 6.8.0, 4 CPUs
Started 2027-01-05T09:00:00.000Z, with effort 1
INTERRUPTED before it finished

second.json
nfs4 (rw,relatime) on db1, Linux 6.8.0, 4 CPUs
Started 2027-01-05T10:00:00.000Z, with effort 1

rerun.json
nfs4 (rw,relatime) on db1, Linux 6.8.0, 4 CPUs
Started 2027-01-05T11:00:00.000Z, with effort 100

Verdicts
========
PART   RACES AND KILLS  POWER LOSS
table  refuted          not tested
log    inconclusive     not tested

Supported means that all that a part relies on was put to the test and never broke, which is
evidence and not proof. The parts themselves were not rehearsed. Every process ran on one machine,
so this says nothing about clients on several.

Power loss was not tested, and no verdict covers it. A killed process leaves the kernel's cache
intact, and a sync that reports success may not have reached the device.

Reasons
=======

table: refuted
    VIOLATED  replace-works         see replace-race in second.json
    VIOLATED  atomic-rename         see rename-race in first.json, replace-race in second.json
    held      exclusive-create      see create-race
    held      open-file-survives    see deletion
    held      folder-sync-accepted  see folder-sync
    held      writes-visible        see visibility
    held      writes-survive-kill   see write-kill
    held      file-sync-accepted    see file-sync

log: inconclusive
    inconclusive  journal-works        see journal-race, journal-kill
    held          atomic-append        see append-race
    held          writes-visible       see visibility
    held          writes-survive-kill  see write-kill
    held          file-sync-accepted   see file-sync

Next
====
Run this with --save, and check again with that survey added.
  surveyor survey /srv/db --only journal-kill --effort 10
