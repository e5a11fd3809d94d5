A: survey of /srv/db
ext4 (rw,relatime; rw) on db1, Linux 6.8.0, 4 CPUs
Started 2027-01-05T09:00:00.000Z, with effort 1

B: survey of /mnt/share
cifs (rw,relatime; rw,vers=3.1.1) on db1, Linux 6.8.0, 4 CPUs
Started 2027-01-05T09:00:00.000Z, with effort 1

Verdicts on races and kills
===========================
STRATEGY                 A          B
replace-by-rename        supported  supported
append-to-journal        supported  inconclusive  because of journal-works
update-under-flock       supported  supported
update-under-range-lock  supported  supported
file-per-key             supported  refuted       because of names-distinct
cache-by-mtime           supported  inconclusive  because of mtime-changes
truncate-and-rewrite     supported  supported

Power loss was not tested, and no verdict covers it. A killed process leaves the kernel's cache
intact, and a sync that reports success may not have reached the device.

Behaviors that differ
=====================
BEHAVIOR        A     B
mtime-changes   held  not run       see timestamps
names-distinct  held  VIOLATED      see names
journal-works   held  inconclusive  see journal-race, journal-kill

A clean run doesn't undo a violation. If both surveys are of the same storage, with no fault
injected, then a strategy that either one refutes is refuted.

Measurements that differ
========================
MEASUREMENT                      A         B
precision of a stored time       1 ns      not measured
names that differ by ASCII case  distinct  collide
