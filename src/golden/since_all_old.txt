Check of /srv/db

december.json
nfs4 (rw,relatime) on db1, Linux 6.8.0, 4 CPUs
Started 2026-12-01T09:00:00.000Z, with effort 10
TOO OLD: started before 2027-01-05T04:30:00.000Z

Verdicts
========
PART        RACES AND KILLS  POWER LOSS
log         inconclusive     not tested
checkpoint  inconclusive     not tested

Supported means that all that a part relies on was put to the test and never broke, which is
evidence and not proof. The parts themselves were not rehearsed. Every process ran on one machine,
so this says nothing about clients on several.

Power loss was not tested, and no verdict covers it. A killed process leaves the kernel's cache
intact, and a sync that reports success may not have reached the device.

Reasons
=======

log: inconclusive
    not run  atomic-append        see append-race
    not run  writes-visible       see visibility
    not run  writes-survive-kill  see write-kill
    not run  file-sync-accepted   see file-sync

checkpoint: inconclusive
    not run  atomic-rename        see rename-race
    not run  writes-visible       see visibility
    not run  writes-survive-kill  see write-kill
    not run  file-sync-accepted   see file-sync

Next
====
Run this with --save, and check again with that survey added.
  surveyor survey /srv/db --only rename-race --only append-race --only write-kill --only visibility --only file-sync
