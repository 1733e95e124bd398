#!/bin/sh
# Runs the built program, $PROGRAM, to redo part of a loop of a minute, with tails of 24 joints.
set -eu

bends="180$(printf ', 2%.0s' $(seq 23))"

# Writes a scene whose leaps are under $1 pixels.
write_scene() {
  chains=$(for tail in left right; do
    printf ',{"name": "%s", "parent": "body", "length": 200, "bends": [%s], "fill": "orange"}' \
      "$tail" "$bends"
  done)
  keys=$(for beat in $(seq 0 119); do
    printf ',{"frame": %s, "bones": {"body": {"y": %s}}}' $((beat * 12)) $((beat * 37 % $1))
  done)
  cat > scene.json <<END
{"width": 800, "height": 600, "frames": 1440, "chains": [${chains#,}], "keys": [${keys#,}],
 "bones": [{"name": "body", "at": [400, 300]}]}
END
}

write_scene 90
"$PROGRAM" follow scene.json --svg first.svg --table keys.csv --cycles 2
awk -F, '$1 == "right" || $1 == "left" && 200 < $2 && $2 < 1200' keys.csv > kept.csv
[ -s kept.csv ]

# With no tolerance, nearly every frame outside the range needs a key.
write_scene 150
for options in '--tolerance 8' '--tolerance 0' '--tolerance 2 --step 4'; do
  "$PROGRAM" redo scene.json keys.csv --svg redone.svg --table redone.csv --force --cycles 2 \
    --only left --frames 1200-200 $options
  [ "$(grep -cxFf kept.csv redone.csv)" = "$(grep -c . kept.csv)" ]
  [ "$(grep -c '^right,' redone.csv)" = "$(grep -c '^right,' keys.csv)" ]
  "$PROGRAM" play scene.json redone.csv --svg again.svg
  cmp redone.svg again.svg
done
