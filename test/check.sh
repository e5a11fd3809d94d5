#!/bin/bash
# Checks plans against surveys that the built program saved, and tries a very large plan.
set -eu
mkdir 'my db' given

check() {
  local expected=$1 code=0
  shift
  "$PROGRAM" check "$@" > report 2> err || code=$?
  [ "$code" = "$expected" ] || { echo "expected $expected, but got $code"; head -50 report err; exit 1; }
}

surveyor() { "$PROGRAM" "$@" > /dev/null; }
started() { "$PROGRAM" show "$1" | sed -n 's/^Started \(.*\), with effort.*/\1/p'; }
snapshot() { find 'my db' given -printf '%p %i %s %T@ %C@\n' | sort; }

echo 'spool: open-file-survives' > given/plan
surveyor survey 'my db' --only file-sync --only deletion --save given/first.json
check 3 given/plan given/first.json

# The survey has the real mount's options, as findmnt lists them.
read -r kind flags options < <(findmnt -n -o FSTYPE,VFS-OPTIONS,FS-OPTIONS -T 'my db' | tail -1)
grep -qF "$kind ($flags; $options) on " report || { echo "no '$options' in:"; cat report; exit 1; }

# The command under Next runs as it's printed, and settles the rest.
eval "$(tail -1 report) --save given/next.json"
surveyor survey 'my db' --only deletion --fault delete-truncates --save given/staged.json
snapshot > before
check 0 given/plan given/first.json given/next.json
check 3 given/plan given/next.json
check 2 given/plan given/first.json given/next.json given/staged.json

# A time that's pasted from a Started line keeps that survey, and sets aside the earlier ones.
check 0 --since "$(started given/first.json)" given/plan given/first.json given/next.json
check 3 --since "$(started given/next.json)" given/plan given/first.json given/next.json
[ "$(grep -c '^TOO OLD' report)" = 1 ]
snapshot | diff before -

# Each part needs the one before it twice, which would double at every line if repeats were kept.
awk 'BEGIN { print "0: open-file-survives"; for (i = 1; i < 100000; i++) print i ":", i - 1, i - 1 }' > large
check 0 large $(yes given/first.json | head -1000) given/next.json
[ "$(grep -c ': supported$' report)" = 100000 ]
check 3 large $(yes given/first.json | head -1000) given/next.json --since "$(started given/next.json)"
[ "$(grep -c '^TOO OLD' report)" = 1000 ]
[ "$(grep -c ': inconclusive$' report)" = 100000 ]
