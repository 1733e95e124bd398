#!/bin/sh
# Runs the built program, $PROGRAM, on a loop of a whole minute with nine tails of 24 joints.
set -eu

bends="180$(printf ', 2%.0s' $(seq 23))"
chains=$(for tail in $(seq 9); do
  printf ',{"name": "tail %s", "parent": "body", "length": 200, "bends": [%s],' "$tail" "$bends"
  printf ' "stiffness": 0.%s, "fill": "orange"}' "$tail"
done)
keys=$(for beat in $(seq 0 119); do
  printf ',{"frame": %s, "bones": {"body": {"y": %s, "angle": %s}}}' \
    $((beat * 12)) $((beat * 37 % 90)) $((beat * 11 % 30))
done)
cat > scene.json <<END
{"width": 800, "height": 600, "frames": 1440, "chains": [${chains#,}], "keys": [${keys#,}],
 "bones": [{"name": "body", "at": [400, 300], "solids": [{"at": [0, 0], "radius": 30}]}]}
END

"$PROGRAM" follow scene.json --svg first.svg --table keys.csv --cycles 3
"$PROGRAM" play scene.json keys.csv --svg again.svg
cmp first.svg again.svg

# Her 120 keys and the closing row are there, and under a third of the 12,960 generated keys.
[ "$(grep -c ',artist,' keys.csv)" = 121 ]
[ "$(grep -c ',generated,' keys.csv)" -lt 4320 ]
