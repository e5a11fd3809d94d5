Check of /srv/db

before.json
nfs4 (rw,relatime) on db1, Linux 6.8.0, 1 CPU
Started 2027-01-05T09:00:00.250Z, with effort 1
With one CPU, calls overlap only when one is paused, so a clean race is weaker evidence.
INTERRUPTED before it finished
TOO OLD: started before 2027-01-05T09:00:00.250001Z

at.json
nfs4 (rw,relatime) on db1, Linux 6.8.0, 4 CPUs
Started 2027-01-05T09:00:00.250001Z, with effort 1

Verdicts
========
PART        RACES AND KILLS  POWER LOSS
log         supported        not tested
checkpoint  inconclusive     not tested

Supported means that all that a part relies on was put to the test and never broke, which is
evidence and not proof. The parts themselves were not rehearsed. Every process ran on one machine,
so this says nothing about clients on several.

Power loss was not tested, and no verdict covers it. A killed process leaves the kernel's cache
intact, and a sync that reports success may not have reached the device.

Reasons
=======

log: supported
    held  atomic-append        see append-race
    held  writes-visible       see visibility
    held  writes-survive-kill  see write-kill
    held  file-sync-accepted   see file-sync

checkpoint: inconclusive
    not run  atomic-rename        see rename-race
    held     writes-visible       see visibility
    held     writes-survive-kill  see write-kill
    held     file-sync-accepted   see file-sync

Next
====
Run this with --save, and check again with that survey added.
  surveyor survey /srv/db --only rename-race
