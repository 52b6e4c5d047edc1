#!/bin/sh
# Sends real signals to the built program, $PROGRAM, while it builds tables of the largest size.
set -eu
. "$(dirname "$0")/helpers.sh"

# A shell would have a command in the background ignore Ctrl-C.
start_build() {
  rm -rf tables
  mkdir tables
  env --default-signal "$PROGRAM" build "$1" tables/table > out &
}

# Sends a signal. The build has to end by it in under three seconds and leave nothing, unless it had
# already written the whole table.
stop_build() {
  sent=$(date +%s)
  kill -s "$1" $! || true
  status=0
  wait $! || status=$?
  if test "$(ls -A tables)" = table; then
    "$PROGRAM" check row tables/table > out
    return
  fi

  test -z "$(ls -A tables)" || fail "$1 left $(ls -A tables)"
  test "$status" -gt 128 && test "$(kill -l "$status")" = "$1" || fail "$1 gave exit code $status"
  test $(($(date +%s) - sent)) -le 2 || fail "$1 took too long to stop the build"
}

# This one has a long search.
printf '1 2 3 4\n5 6 7 8\n9 10 11 .\n' > eleven

# This one has next to none, and then 120 MB to write.
echo '1 2 3 4 5 6 7 8 9 10 11 .' > row

for signal in INT TERM HUP; do
  start_build eleven
  sleep 1
  stop_build "$signal"

  start_build row
  while test -z "$(find tables -type f -size +0 2> /dev/null)"; do kill -0 $!; done
  stop_build "$signal"
done

# Starts a build, and suspends it once so many hidden files are being written.
suspend_saving() {
  "$PROGRAM" build row tables/table > out &
  while test "$(find tables -name '.*' -size +0 2> /dev/null | wc -l)" -lt "$1"; do kill -0 $!; done
  kill -s STOP $!
}

# Two builds are saving, and the later is killed. Its file is gone after the next build.
rm -rf tables
mkdir tables
suspend_saving 1
earlier=$!
trap 'kill -s KILL "$earlier"' EXIT
suspend_saving 2
kill -s KILL $!
wait $! || true
kill -s CONT "$earlier"
wait "$earlier"
trap - EXIT
"$PROGRAM" build row tables/table > out
test "$(ls -A tables)" = table || fail "a killed build left $(ls -A tables)"
