Check of /srv/db

a.json
nfs4 (rw,relatime) on db1, Linux 6.8.0, 1 CPU
Started 2027-01-05T09:00:00.000Z, with effort 1
With one CPU, calls overlap only when one is paused, so a clean race is weaker evidence.

b.json
nfs4 (rw,relatime) on db1, Linux 6.8.0, 4 CPUs
Started 2027-01-05T10:00:00.000Z, with effort 3

a.json
nfs4 (rw,relatime) on db1, Linux 6.8.0, 1 CPU
Started 2027-01-05T09:00:00.000Z, with effort 1
With one CPU, calls overlap only when one is paused, so a clean race is weaker evidence.

Under 200 overlaps, so a rare violation could be missed: flock-race. Try a higher --effort.

Verdicts
========
PART      RACES AND KILLS  POWER LOSS
pid-file  inconclusive     not tested

Supported means that all that a part relies on was put to the test and never broke, which is
evidence and not proof. The parts themselves were not rehearsed. Every process ran on one machine,
so this says nothing about clients on several.

Power loss was not tested, and no verdict covers it. A killed process leaves the kernel's cache
intact, and a sync that reports success may not have reached the device.

Reasons
=======

pid-file: inconclusive
    inconclusive  exclusive-create     see create-race
    held          flock-excludes       see flock-race
    held          writes-visible       see visibility
    held          writes-survive-kill  see write-kill
    held          file-sync-accepted   see file-sync

Next
====
Run this with --save, and check again with that survey added.
  surveyor survey /srv/db --only create-race --only flock-race --effort 30
