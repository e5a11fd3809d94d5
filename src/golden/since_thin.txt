Check of /srv/db

january.json
nfs4 (rw,relatime) on db1, Linux 6.8.0, 4 CPUs
Started 2027-01-05T09:00:00.000Z, with effort 2

december.json
nfs4 (rw,relatime) on db1, Linux 6.8.0, 4 CPUs
Started 2026-12-01T09:00:00.000Z, with effort 100
TOO OLD: started before 2027-01-05T00:00:00.000Z

Under 200 overlaps, so a rare violation could be missed: rename-race. Try a higher --effort.

Verdicts
========
PART        RACES AND KILLS  POWER LOSS
log         inconclusive     not tested
checkpoint  supported        not tested
lease       inconclusive     not tested

Supported means that all that a part relies on was put to the test and never broke, which is
evidence and not proof. The parts themselves were not rehearsed. Every process ran on one machine,
so this says nothing about clients on several.

Power loss was not tested, and no verdict covers it. A killed process leaves the kernel's cache
intact, and a sync that reports success may not have reached the device.

Reasons
=======

log: inconclusive
    not run  atomic-append        see append-race
    held     writes-visible       see visibility
    held     writes-survive-kill  see write-kill
    held     file-sync-accepted   see file-sync

checkpoint: supported
    held  atomic-rename        see rename-race
    held  writes-visible       see visibility
    held  writes-survive-kill  see write-kill
    held  file-sync-accepted   see file-sync

lease: inconclusive
    inconclusive  exclusive-create     see create-race
    held          writes-visible       see visibility
    held          writes-survive-kill  see write-kill
    held          file-sync-accepted   see file-sync

Next
====
Run this with --save, and check again with that survey added.
  surveyor survey /srv/db --only rename-race --only append-race --only create-race --effort 20
