#!/bin/sh
# Runs the built program, $PROGRAM, in an empty folder.
set -eu

echo '{"width": 9, "height": 9, "frames": 2, "bones": []}' > scene.json
"$PROGRAM" follow scene.json --svg out.svg
grep -q '</svg>' out.svg

# Runs a command that has to be refused, and has to leave her files as they were.
refused() {
  code=0
  "$PROGRAM" "$@" 2> err || code=$?
  [ "$code" = 2 ]
  grep -q 'would overwrite' err
  cmp scene.json scene.kept
  cmp keys.csv keys.kept
}

"$PROGRAM" follow scene.json --svg out.svg --table keys.csv
cp scene.json scene.kept
cp keys.csv keys.kept

# A link to a file is that file, and so is a way round through a folder.
ln -s scene.json soft-scene.json
ln -s keys.csv soft-keys.csv
ln scene.json hard-scene.json
ln keys.csv hard-keys.csv
ln -s . here
mkdir below
for way in soft- hard- here/ below/../; do
  refused follow scene.json --svg "${way}scene.json"
  refused follow "${way}scene.json" --svg scene.json
  refused follow scene.json --svg out.svg --table "${way}scene.json"
  refused play scene.json keys.csv --svg "${way}scene.json"
  refused play scene.json keys.csv --svg "${way}keys.csv"
done

# This link leads nowhere until the picture has been saved.
ln -s new.svg new.csv
refused follow scene.json --svg new.svg --table new.csv
grep -q '</svg>' new.svg
