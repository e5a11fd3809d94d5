#!/bin/sh
# Runs experiments with real processes on real storage, both healthy and with faults. Races compete
# for CPUs, so they're all in this one script.
set -eu
mkdir db

survey() { "$PROGRAM" survey db "$@" > report; }

# Looks for a line of the report that matches a pattern from end to end.
reports() {
  grep -qE "^ *$1\$" report || { echo "no line matches '$1' in:"; cat report; exit 1; }
}

survey --only visibility
reports 'visibility: no violation'
survey --only visibility --fault stale-reads
reports 'Broke writes-visible .*'
reports 'append-to-journal: refuted'

test -z "$(ls -A db)"
