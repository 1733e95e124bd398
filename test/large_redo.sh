#!/bin/sh
# Runs the built program, $PROGRAM, to redo part of a loop of a minute, with tails of 24 joints.
set -eu
. "$(dirname "$0")/large_scene.sh"

tails=$(chain left 0.5; chain right 0.5)
write_scene "$tails" 90 1
"$PROGRAM" follow scene.json --svg first.svg --table keys.csv --cycles 2
awk -F, '$1 == "right" || $1 == "left" && 200 < $2 && $2 < 1200' keys.csv > kept.csv
[ -s kept.csv ]

# With no tolerance, nearly every frame outside the range needs a key.
write_scene "$tails" 150 1
for options in '--tolerance 8' '--tolerance 0' '--tolerance 2 --step 4'; do
  "$PROGRAM" redo scene.json keys.csv --svg redone.svg --table redone.csv --force --cycles 2 \
    --only left --frames 1200-200 $options
  [ "$(grep -cxFf kept.csv redone.csv)" = "$(grep -c . kept.csv)" ]
  [ "$(grep -c '^right,' redone.csv)" = "$(grep -c '^right,' keys.csv)" ]
  "$PROGRAM" play scene.json redone.csv --svg again.svg
  cmp redone.svg again.svg
done
