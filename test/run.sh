#!/bin/sh
# Runs the built program, $PROGRAM, in an empty folder.
set -eu

echo '{"width": 9, "height": 9, "frames": 2, "bones": []}' > scene.json
"$PROGRAM" follow scene.json --svg out.svg
grep -q '</svg>' out.svg

# A link to the scene is the scene.
ln -s scene.json link.svg
code=0
"$PROGRAM" follow scene.json --svg link.svg 2> err || code=$?
[ "$code" = 2 ]
grep -q 'would overwrite' err
