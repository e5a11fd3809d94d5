Check of /srv/db

races.json
nfs (rw,relatime; rw,vers=3,hard,noac) on db1, Linux 6.8.0, 4 CPUs
Started 2027-01-05T09:00:00.000Z, with effort 1

rest.json
nfs (rw,relatime; rw,vers=3,hard,noac) on db1, Linux 6.8.0, 4 CPUs
Started 2027-01-06T09:00:00.000Z, with effort 1

Verdicts
========
PART  RACES AND KILLS  POWER LOSS
p     supported        not tested

Supported means that all that a part relies on was put to the test and never broke, which is
evidence and not proof. The parts themselves were not rehearsed. Every process ran on one machine,
so this says nothing about clients on several.

Power loss was not tested, and no verdict covers it. A killed process leaves the kernel's cache
intact, and a sync that reports success may not have reached the device.

Reasons
=======

p: supported
    held  flock-update-works   see flock-update-race, flock-update-kill
    held  flock-excludes       see flock-race
    held  flock-freed          see flock-kill
    held  writes-visible       see visibility
    held  writes-survive-kill  see write-kill
    held  file-sync-accepted   see file-sync
