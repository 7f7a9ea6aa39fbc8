#!/bin/sh
# Tests the built program, $PROGRAM, with real sockets, processes and signals. It runs in an empty
# folder.
set -eu
example=$(dirname "$0")/../example

fail() { echo "$*"; cat log; exit 1; }

# wait_for TEST...: waits up to twenty seconds for the test to pass.
wait_for() {
  for _ in $(seq 400); do
    if "$@" > /dev/null 2>&1; then return; fi
    sleep 0.05
  done
  fail "still not true: $*"
}

# serve AIRFIELD PLAYER
serve() {
  "$PROGRAM" serve --airfield "$1" --player "$2" >> log 2>&1 &
  daemon=$!
  wait_for "$PROGRAM" status
}

has_played() { test "$(wc -l < plays)" -ge "$1"; }

# The player holds this lock for as long as any of its processes lives.
is_silent() { flock -n sounding true; }

cat > airfield.json <<'END'
{
  "runway": { "from": { "x": 0, "y": 0 }, "to": { "x": 2000, "y": 0 } },
  "speakers": [
    { "name": "verge", "at": { "x": 500, "y": 80 }, "reach": 500 },
    { "name": "fence", "at": { "x": 500, "y": 400 }, "reach": 500 }
  ],
  "sounds": [{ "name": "hawk", "seconds": 30, "rest_seconds": 2 }],
  "gap": { "min_seconds": 1, "max_seconds": 2 }
}
END

# The worst kind of player: it ignores SIGTERM, and leaves its work to a process in a new session.
cat > stubborn <<'END'
#!/bin/sh
trap '' TERM
exec 9> sounding
flock 9
setsid sleep 40 &
echo "$*" >> plays
wait
END
chmod +x stubborn
touch plays log

status=0
"$PROGRAM" serve --airfield airfield.json --player ./missing 2> log || status=$?
test $status = 1 && grep -q "can't run" log || fail "a missing player was accepted"

trap 'kill $daemon 2> /dev/null || true' EXIT
serve airfield.json ./stubborn
test "$(stat -c %a data)" = 700
"$PROGRAM" sighting gulls 500 200
wait_for has_played 1
if is_silent; then fail "the player isn't running"; fi
status=0
"$PROGRAM" movement BA1 2> reply || status=$?
is_silent || fail "a hold was answered while the player ran"
test $status = 1 && grep -q "speaker verge may still be on" reply || fail "the kill wasn't reported"

# The hold outlasts a crash.
kill -KILL $daemon
wait $daemon || true
serve airfield.json ./stubborn
sleep 4
if has_played 2; then fail "a play began during a hold"; fi
"$PROGRAM" clear BA1
wait_for has_played 2

# A daemon that's killed takes its player with it, and one that's asked to stop waits for it.
kill -KILL $daemon
wait $daemon || true
wait_for is_silent
serve airfield.json ./stubborn
wait_for has_played 3
kill -TERM $daemon
wait $daemon
is_silent || fail "the player outlived the daemon"
test "$(sort -u plays)" = "verge hawk 30" || fail "the wrong play: $(cat plays)"

# The stand-in plays, and the example loads even though the saved plays name other speakers.
serve airfield.json "$example/speaker.sh"
wait_for grep -q 'verge: hawk for 30 s' log
"$PROGRAM" quiet 1m
grep -q 'verge: cut off' log || fail "the stand-in wasn't told to stop"
kill -TERM $daemon
wait $daemon
serve "$example/airfield.json" "$example/speaker.sh"
"$PROGRAM" report | grep -q gull-distress
kill -TERM $daemon
wait $daemon
