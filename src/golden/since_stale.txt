Check of /srv/db

december.json
nfs (rw,relatime; rw,vers=3,hard,noac) on db1, Linux 6.8.0, 4 CPUs
Started 2026-12-01T09:00:00.000Z, with effort 1
TOO OLD: started before 2027-01-05T00:00:00.000Z

january.json
nfs (rw,relatime; rw,vers=3,hard,noac) on db1, Linux 6.8.0, 4 CPUs
Started 2027-01-06T09:00:00.000Z, with effort 1

Verdicts
========
PART   RACES AND KILLS  POWER LOSS
index  refuted          not tested

Supported means that all that a part relies on was put to the test and never broke, which is
evidence and not proof. The parts themselves were not rehearsed. Every process ran on one machine,
so this says nothing about clients on several.

Power loss was not tested, and no verdict covers it. A killed process leaves the kernel's cache
intact, and a sync that reports success may not have reached the device.

Reasons
=======

index: refuted
    held      replace-works         see replace-race, replace-kill
    held      atomic-rename         see rename-race
    held      exclusive-create      see create-race
    held      open-file-survives    see deletion
    held      folder-sync-accepted  see folder-sync
    VIOLATED  writes-visible        see journal-kill in december.json
    held      writes-survive-kill   see write-kill
    held      file-sync-accepted    see file-sync
