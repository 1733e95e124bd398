#!/bin/sh
# Runs the built program, $PROGRAM, to put a loop of a minute on fours, with a tail of 24 joints.
set -eu
. "$(dirname "$0")/large_scene.sh"

write_scene "$(chain tail 0.5)" 90 1
"$PROGRAM" follow scene.json --svg first.svg --table fours.csv --cycles 2 --step 4
"$PROGRAM" play scene.json fours.csv --svg again.svg
cmp first.svg again.svg
awk -F, '$1 == "tail" && $2 % 4 > 0 { exit 1 }' fours.csv

# With no tolerance, every key off the step is tried and put back. They all have the same numbers.
"$PROGRAM" follow scene.json --svg full.svg --table full.csv --cycles 2 --step 4 --tolerance 0
[ "$(grep -cxFf fours.csv full.csv)" = "$(grep -c . fours.csv)" ]
