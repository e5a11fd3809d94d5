#!/bin/bash
# Checks that a survey leaves other files alone, however it ends and whatever has been planted.
set -eu

fail() { echo "$*"; exit 1; }

expect_exit() {
  local expected=$1 code=0
  shift
  "$@" > out 2> err || code=$?
  [ "$code" = "$expected" ] || fail "$*: expected exit code $expected, but got $code: $(cat out err)"
}

# Every name but the surveyed folder's own, with its kind, inode, times, link target and contents.
snapshot() {
  find db elsewhere ! -path db -printf '%p %y %i %m %T@ %C@ %l\n' | sort
  find db elsewhere -type f -exec cksum {} + | sort
}

unchanged() { snapshot | diff before - || fail "files changed: $1"; }

# Starts a survey that won't end by itself, and waits for its workers. Sets pid, scratch and token.
start_long_survey() {
  "$PROGRAM" survey db --only rename-race --effort 100 "$@" > long &
  pid=$!
  trap 'kill -9 $pid 2> /dev/null || true' EXIT
  for _ in $(seq 600); do
    scratch=$(find db -mindepth 2 -name '????????????????-main' -printf %h 2> /dev/null || true)
    workers=$(cat /proc/$pid/task/*/children)
    [ -n "$scratch" ] && [ "$(echo $workers | wc -w)" = 3 ] && break
    sleep 0.05
  done
  [ -n "$scratch" ] || fail "the survey didn't start"
  token=${scratch##*-}
}

is_running() { grep -qsE '^State:\s+[^Z[:space:]]' "/proc/$1/status"; }

kill_long_survey() {
  kill -9 $pid
  { wait $pid || true; } 2> /dev/null
  for worker in $workers; do
    for _ in $(seq 200); do is_running "$worker" && sleep 0.05; done
    if is_running "$worker"; then fail "a worker outlived its survey"; fi
  done
}

mkdir -p db/.surveyor-notes elsewhere
for name in db/main db/draft db/lock db/.surveyor-notes/main elsewhere/precious; do
  echo "$name" > $name
done
ln -s ../elsewhere db/link
ln -s ../elsewhere/absent db/dangling
snapshot > before

# Two surveys at once, one of them through a link that the user named.
ln -s db alias
"$PROGRAM" survey alias > first &
expect_exit 0 "$PROGRAM" survey db --fault delete-truncates --fault kill-loses-writes
wait $!
grep -q '^deletion: no violation' first || fail "one survey disturbed the other: $(cat first)"
unchanged "two surveys"

for target in db/main db/link db/dangling; do
  expect_exit 2 "$PROGRAM" survey db --only names --save $target
done
unchanged "saving over a name that's taken"

# A signal ends the survey tidily, and what it had seen is still reported and saved.
start_long_survey --fault rename-gap --save partial.json
expect_exit 1 "$PROGRAM" clean db
grep -q 'its survey is still running' out || fail "clean didn't spare a running survey"
sleep 2
kill -TERM $pid
expect_exit 143 wait $pid
grep -q '^INTERRUPTED' long && grep -q '^replace-by-rename: refuted' long || fail "$(cat long)"
"$PROGRAM" show partial.json | diff long -
unchanged "an interrupted survey"

start_long_survey
kill_long_survey
expect_exit 0 "$PROGRAM" clean db
unchanged "cleaning after a kill"

# Things that are planted in a leftover stay, even under the surveyor's own names.
start_long_survey
kill_long_survey
ln -sf ../../elsewhere/precious "$scratch/$token-main"
ln -s ../../elsewhere "$scratch/$token-undo"
ln elsewhere/precious "$scratch/$token-lock"
mkdir "$scratch/$token-key"
echo mine | tee "$scratch/$token-key/notes" > "$scratch/notes"
rm -f "$scratch/$token-draft"
ln -s ../elsewhere db/.surveyor-0123456789abcdef
snapshot > before
expect_exit 1 "$PROGRAM" clean db
[ "$(grep -c ^Kept out)" = 2 ] || fail "$(cat out)"
unchanged "cleaning around planted things"
