#!/bin/sh
# Tries the built program, $PROGRAM, in an empty folder.
set -eu

"$PROGRAM" --help | grep -q usage

mkdir night
echo '{"accounts":{"A":{"place":["s","h","1"],"valid_ms":5400000}}}' > night/ledger.json
"$PROGRAM" report night | grep -q '^A  *s/h/1  *1.500 '
