Survey of /mnt/the team's db
cifs (rw,relatime; rw,vers=3.1.1) on db1, Linux 6.8.0, 4 CPUs
Started 2027-01-05T09:00:00.000Z, with effort 3

Verdicts
========
STRATEGY                 RACES AND KILLS  POWER LOSS
replace-by-rename        inconclusive     not tested
append-to-journal        inconclusive     not tested
update-under-flock       inconclusive     not tested
update-under-range-lock  inconclusive     not tested
file-per-key             refuted          not tested
cache-by-mtime           inconclusive     not tested
truncate-and-rewrite     inconclusive     not tested

Supported means that all that a strategy relies on was put to the test and never broke, which is
evidence and not proof. One violation refutes it. Every process ran on one machine, so this says
nothing about clients on several.

Power loss was not tested, and no verdict covers it. A killed process leaves the kernel's cache
intact, and a sync that reports success may not have reached the device.

Reasons
=======

replace-by-rename: inconclusive
  Write a new file, sync it, rename it over the old one, and sync the folder.
    not run  replace-works         see replace-race, replace-kill
    not run  atomic-rename         see rename-race
    not run  exclusive-create      see create-race
    not run  open-file-survives    see deletion
    not run  folder-sync-accepted  see folder-sync
    not run  writes-visible        see visibility
    not run  writes-survive-kill   see write-kill
    not run  file-sync-accepted    see file-sync

append-to-journal: inconclusive
  Append each checksummed record with one write, and sync. Readers skip torn records.
    not run  journal-works        see journal-race, journal-kill
    not run  atomic-append        see append-race
    not run  writes-visible       see visibility
    not run  writes-survive-kill  see write-kill
    not run  file-sync-accepted   see file-sync

update-under-flock: inconclusive
  Under an flock, sync an undo copy, then update in place and sync. Readers lock too.
    not run  flock-update-works   see flock-update-race, flock-update-kill
    not run  flock-excludes       see flock-race
    not run  flock-freed          see flock-kill
    not run  writes-visible       see visibility
    not run  writes-survive-kill  see write-kill
    not run  file-sync-accepted   see file-sync

update-under-range-lock: inconclusive
  Under an fcntl lock, sync an undo copy, then update in place and sync. Readers lock too.
    not run  range-update-works   see range-update-race, range-update-kill
    not run  range-lock-excludes  see range-lock-race
    not run  range-lock-freed     see range-lock-kill
    not run  writes-visible       see visibility
    not run  writes-survive-kill  see write-kill
    not run  file-sync-accepted   see file-sync

file-per-key: refuted
  Replace by rename, with a file for each key that is named after the key.
    not run   replace-works         see replace-race, replace-kill
    not run   atomic-rename         see rename-race
    not run   exclusive-create      see create-race
    not run   open-file-survives    see deletion
    not run   folder-sync-accepted  see folder-sync
    VIOLATED  names-distinct        see names
    not run   writes-visible        see visibility
    not run   writes-survive-kill   see write-kill
    not run   file-sync-accepted    see file-sync

cache-by-mtime: inconclusive
  Update under an flock, with readers that reload only when the modification time changes.
    not run  flock-update-works   see flock-update-race, flock-update-kill
    not run  flock-excludes       see flock-race
    not run  flock-freed          see flock-kill
    not run  mtime-changes        see timestamps
    not run  writes-visible       see visibility
    not run  writes-survive-kill  see write-kill
    not run  file-sync-accepted   see file-sync

truncate-and-rewrite: inconclusive
  Truncate the file, write it again and sync. This is the control, and is expected to fail.
    not run  rewrite-works        see rewrite-race, rewrite-kill
    not run  atomic-overwrite     see overwrite-race
    not run  writes-visible       see visibility
    not run  writes-survive-kill  see write-kill
    not run  file-sync-accepted   see file-sync

Experiments
===========

names: VIOLATION
  Tests names-distinct: Different names, if both are accepted, lead to different files.
  Pairs of similar names are created side by side.
  Trials: 10, completed: 9
  Broke names-distinct 2 times. First, names that differ by ASCII case collided.
    names that differ by ASCII case                 collide
    names that differ by a trailing dot             collide
    names that differ by a colon for an underscore  refused
  Rerun: surveyor survey '/mnt/the team'\''s db' --only names --effort 3
