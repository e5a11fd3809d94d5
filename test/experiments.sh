#!/bin/sh
# Runs experiments with real processes on real storage, both healthy and with faults. Races compete
# for CPUs, so they're all in this one script.
set -eu
if [ "$(nproc)" -lt 2 ]; then echo "calls can't meet on one CPU" > "$SKIP_FILE"; exit 0; fi
mkdir db
folder=db

# A folder whose calls never wait for a disk, if this machine has one.
in_memory=
if [ "$(stat -f -c %T /dev/shm)" = tmpfs ] && in_memory=$(mktemp -d -p /dev/shm); then
  trap 'rm -rf "$in_memory"' EXIT
fi

# Whatever a survey finds, power comes up only in the column and the notice that call it untested.
survey() {
  "$PROGRAM" survey "$folder" "$@" > report
  [ "$(grep -oiE 'power|durab' report | wc -l)" = 2 ] || { echo "power loss in:"; cat report; exit 1; }
}

# Looks for a line of the report that matches a pattern from end to end.
reports() {
  grep -qE "^ *$1\$" report || { echo "no line matches '$1' in:"; cat report; exit 1; }
}

survey --only visibility
reports 'visibility: no violation'
survey --only visibility --fault stale-reads
reports 'Broke writes-visible .*'
reports 'append-to-journal: refuted'

for race in rename-race append-race create-race flock-race range-lock-race; do
  survey --only "$race"
  reports "$race: no violation"
done

survey --only rename-race --fault rename-gap
reports 'Broke atomic-rename .* First, a reader found no file.'
reports 'replace-by-rename: refuted'
reports 'file-per-key: refuted'

# Sends $1 to both readers about 15 ms into the first round, and then any $2 to the survey. Fails if
# that came too late, which the overlaps of a finished round show, or too early for them to see a gap.
lose_readers() {
  "$PROGRAM" survey db --only rename-race --fault rename-gap --effort 100 > report &
  until [ -e db/.surveyor-*/*-main ]; do kill -0 $! || exit 1; done
  read -r _ readers < "/proc/$!/task/$!/children" || true
  sleep 0.015
  kill "-$1" $readers
  if [ $# = 2 ]; then kill "-$2" $!; fi
  wait $! 2> /dev/null || true
  grep -q 'overlaps: 0$' report && grep -q 'a reader found no file' report
}

# What readers saw counts, though they die or hang before their first round is over.
for signals in KILL 'KILL TERM' 'STOP TERM'; do
  for _ in $(seq 10); do lose_readers $signals && break; done
  reports 'replace-by-rename: refuted'
  reports 'Trials: .*, overlaps: 0'
  reports 'Broke off: .*'
done

survey --only overwrite-race --only append-race --fault split-writes
reports 'Broke atomic-overwrite .*'
reports 'Broke atomic-append .* First, appends were torn or interleaved.'

# A few lost appends outweigh thousands of good ones, and aren't taken for stale reads.
survey --only append-race --fault lost-append
reports 'append-to-journal: refuted'
reports 'replace-by-rename: inconclusive'

# That still holds if the storage runs out of room in the same round.
for race in append-race journal-race; do
  (ulimit -f 2000 && survey --only "$race" --fault lost-append)
  reports 'Broke atomic-append .*'
  reports 'replace-by-rename: inconclusive'
done

survey --only create-race --only flock-race --only range-lock-race --fault racy-create --fault ignored-locks
for behavior in exclusive-create flock-excludes range-lock-excludes; do
  reports "Broke $behavior .* First, two processes held the lock at once."
done

# The broken rename goes unseen when nobody overlaps it, and that must not count as a pass.
survey --only rename-race --fault rename-gap --fault no-overlap
reports 'rename-race: inconclusive'
reports 'Trials: .*, overlaps: 0, .*'

# On one CPU, calls that never wait for a disk overlap only when one is preempted, and never meet.
if [ -n "$in_memory" ]; then
  cpu=$(taskset -cp $$ | sed 's/.*[ ,-]//')
  taskset -c "$cpu" "$PROGRAM" survey "$in_memory" --only rename-race > report
  reports 'rename-race: inconclusive'
  reports 'Its racers were often preempted, .*'
fi

survey --only flock-kill --only range-lock-kill --only write-kill
for kill in flock-kill range-lock-kill write-kill; do reports "$kill: no violation"; done

survey --only flock-kill --only write-kill --fault stuck-locks --fault kill-loses-writes
reports 'Broke flock-freed .*'
reports 'Broke writes-survive-kill .*'

# A lock that excludes nobody can't show whether a kill frees it.
survey --only flock-kill --fault ignored-locks
reports 'VIOLATED +flock-excludes +see flock-kill'
reports 'inconclusive +flock-freed +see flock-kill'

for race in replace-race journal-race flock-update-race range-update-race; do
  survey --only "$race"
  reports "$race: no violation"
done

# A saver that's killed in a race often leaves a tear, with writes this slow. The undo copy repairs it.
for race in flock-update-race range-update-race; do
  for _ in $(seq 10); do
    "$PROGRAM" survey db --only "$race" --fault split-writes --effort 100 > report &
    until [ -e db/.surveyor-*/*-undo ]; do kill -0 $! || exit 1; done
    read -r saver _ < "/proc/$!/task/$!/children" || true
    sleep 0.015
    kill -KILL "$saver"
    wait $!
    reports "$race: inconclusive"
  done
done

survey --only rewrite-race
reports 'truncate-and-rewrite: refuted'

# What a rehearsal sees counts against other strategies that rely on the same behavior, and no more.
# A repeated read is stale only if a whole append and sync fell between the two, so syncs must be quick.
(folder=${in_memory:-db} && survey --only journal-race --fault stale-reads)
reports 'VIOLATED +writes-visible +see journal-race'
reports 'replace-by-rename: refuted'
survey --only flock-update-race --fault ignored-locks
reports 'VIOLATED +flock-excludes +see flock-update-race'
reports 'cache-by-mtime: refuted'
reports 'replace-by-rename: inconclusive'

survey --only replace-kill --only journal-kill --only flock-update-kill --fault kill-loses-writes
reports 'VIOLATED +writes-survive-kill +see journal-kill, flock-update-kill'
reports 'Broke replace-works .* First, a kill left a torn or empty value.'
for kill in replace-kill journal-kill flock-update-kill range-update-kill; do
  survey --only "$kill" --fault stale-reads
  reports "VIOLATED +writes-visible +see $kill"
  [ "$(grep -c ': refuted$' report)" = 7 ]
done
survey --only journal-kill --fault lost-append
[ "$(grep ': refuted$' report)" = 'append-to-journal: refuted' ]
survey --only range-update-kill --fault stuck-locks
reports 'VIOLATED +range-lock-freed +see range-update-kill'

# A whole survey of healthy storage. Whether cache-by-mtime is safe depends on the kernel.
survey
for strategy in replace-by-rename append-to-journal update-under-flock update-under-range-lock; do
  reports "$strategy +supported +not tested"
done
reports 'truncate-and-rewrite +refuted +not tested'
reports 'rewrite-kill: VIOLATION'

# Storage that fills holes or repeats times by itself masks those two faults. No other may be masked.
masked=
grep -q '^holes: VIOLATION' report && masked=filled-holes
grep -q '^timestamps: VIOLATION' report && masked="$masked coarse-times"

# Dropped appends change no verdict but the journal's.
grep 'not tested$' report | sed '/^append-to-journal/s/supported/refuted  /' > expected
survey --fault lost-append
grep 'not tested$' report | diff expected -

"$PROGRAM" demo db > report || { cat report; exit 1; }
for fault in $masked; do reports "$fault: masked, .*"; done
reports "$((14 - $(echo $masked | wc -w))) of 14 faults were exposed."

test -z "$(ls -A db)"
