#!/bin/sh
# Runs the built program, $PROGRAM, on the pretend rack in real time, and stops it with a signal.
set -eu

driver=$(dirname "$0")/../examples/pretend-rack
export PRETEND_RACK="$PWD/rack.json"

expect_line() {
  grep -qE -- "$1" report || { echo "expected '$1' in:"; cat report log; exit 1; }
}

"$driver" freeze HP-1 hub
"$driver" freeze HP-2 hub
"$driver" freeze HP-5 port

"$PROGRAM" run night --driver "$driver" --for 90s --poll-every 200ms --poll-timeout 30s \
  --boot-time 200ms > report 2> log &
reviver=$!

while kill -0 "$reviver" && [ "$("$PROGRAM" report night 2>&1 | grep -c 'testing$')" != 5 ]; do
  sleep 0.2
done

kill -TERM "$reviver"
wait "$reviver"

expect_line '^HP-1 +left/hub-a/3 .* 1 +testing$'
expect_line '^HP-1 .*  froze, hub cycle$'
expect_line '^HP-2 .*  froze, hub cycle$'
expect_line '^HP-3 .*  asked to save, saved, hub cycle$'
expect_line '^HP-4 .* 0 +testing$'
expect_line '^HP-5 .*  froze, soft reset, port cycle$'
"$PROGRAM" report night | diff report -
