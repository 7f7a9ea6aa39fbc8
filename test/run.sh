#!/bin/sh
# Tests the built program, $PROGRAM, with real sockets, processes and signals. It runs in an empty
# folder.
set -eu
example=$(dirname "$0")/../example

# wait_for TEST...: waits up to twenty seconds for the test to pass.
wait_for() {
  for _ in $(seq 400); do
    if "$@" > /dev/null 2>&1; then return; fi
    sleep 0.05
  done
  echo "still not true: $*"
  cat log
  exit 1
}

"$PROGRAM" serve --airfield "$example/airfield.json" --player "$example/speaker.sh" 2> log &
daemon=$!
trap 'kill $daemon 2> /dev/null || true' EXIT
wait_for "$PROGRAM" status
test "$(stat -c %a data)" = 700
"$PROGRAM" movement BA1 | grep -q 'holding: aircraft BA1'
kill -TERM $daemon
wait $daemon
