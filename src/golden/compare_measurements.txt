A: survey of /srv/db
ext4 (rw,relatime; rw) on db1, Linux 6.8.0, 4 CPUs
Started 2027-01-05T09:00:00.000Z, with effort 1

B: survey of /mnt/share
cifs (rw,relatime; rw,vers=3.1.1) on db1, Linux 6.8.0, 4 CPUs
Started 2027-01-05T09:00:00.000Z, with effort 1

Verdicts on races and kills
===========================
STRATEGY                 A             B
replace-by-rename        inconclusive  inconclusive
append-to-journal        inconclusive  inconclusive
update-under-flock       inconclusive  inconclusive
update-under-range-lock  inconclusive  inconclusive
file-per-key             inconclusive  inconclusive
cache-by-mtime           inconclusive  inconclusive
truncate-and-rewrite     inconclusive  inconclusive

Power loss was not tested, and no verdict covers it. A killed process leaves the kernel's cache
intact, and a sync that reports success may not have reached the device.

Behaviors that differ
=====================
None.

Measurements that differ
========================
MEASUREMENT                 A     B
precision of a stored time  1 ns  100 ns
