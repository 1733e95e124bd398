#!/bin/sh
# Runs the built program, $PROGRAM, on a loop of a whole minute with nine tails of 24 joints.
set -eu
. "$(dirname "$0")/large_scene.sh"

tails=$(for tail in $(seq 9); do chain "tail $tail" "0.$tail"; done)
write_scene "$tails" 90 30 '{"at": [0, 0], "radius": 30}'
"$PROGRAM" follow scene.json --svg first.svg --table keys.csv --cycles 3
"$PROGRAM" play scene.json keys.csv --svg again.svg
cmp first.svg again.svg

# Her 120 keys and the closing row are there, and under a third of the 12,960 generated keys.
[ "$(grep -c ',artist,' keys.csv)" = 121 ]
[ "$(grep -c ',generated,' keys.csv)" -lt 4320 ]
