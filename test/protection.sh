#!/bin/sh
# Checks that the built program, $PROGRAM, overwrites none of her files, by any name.
set -eu

echo '{"width": 9, "height": 9, "frames": 2, "bones": []}' > scene.json
"$PROGRAM" follow scene.json --svg out.svg
grep -q '</svg>' out.svg

# Runs a command that has to be refused, and has to leave her files as they were.
refused() {
  code=0
  "$PROGRAM" "$@" 2> err || code=$?
  [ "$code" = 2 ]
  grep -q 'would overwrite' err
  cmp scene.json scene.kept
  cmp keys.csv keys.kept
}

"$PROGRAM" follow scene.json --svg out.svg --table keys.csv
cp scene.json scene.kept
cp keys.csv keys.kept

# A link to a file is that file, and so is a way round through a folder.
ln -s scene.json soft-scene.json
ln -s keys.csv soft-keys.csv
ln scene.json hard-scene.json
ln keys.csv hard-keys.csv
ln -s . here
mkdir below
for way in soft- hard- here/ below/../; do
  refused follow scene.json --svg "${way}scene.json"
  refused follow "${way}scene.json" --svg scene.json
  refused follow scene.json --svg out.svg --table "${way}scene.json"
  refused play scene.json keys.csv --svg "${way}scene.json"
  refused play scene.json keys.csv --svg "${way}keys.csv"
  refused redo scene.json keys.csv --force --svg "${way}scene.json"
  refused redo scene.json keys.csv --force --svg "${way}keys.csv"
  refused redo scene.json keys.csv --force --svg out.svg --table "${way}scene.json"
  refused redo scene.json keys.csv --force --svg out.svg --table "${way}keys.csv"
done

# This link leads nowhere until the picture has been saved.
ln -s new.svg new.csv
refused follow scene.json --svg new.svg --table new.csv
grep -q '</svg>' new.svg

# Without --force, a table is kept by whatever name it's given, and no picture is made.
in_the_way() {
  code=0
  "$PROGRAM" follow "$1" --svg unmade.svg --table "$2" 2> err || code=$?
  [ "$code" = 2 ]
  [ "$(cat err)" = "tails: $2 already exists; add --force to replace it" ]
  [ "$(cat "$2")" = edited ]
  [ ! -e unmade.svg ]
}

for way in '' soft- hard- here/ below/../; do
  echo edited > keys.csv
  in_the_way scene.json "${way}keys.csv"
done

# This table appears once the tool has begun to read the scene.
mkfifo scene.pipe
timeout 60 sh -c '{ echo edited > late.csv; cat scene.json; } > scene.pipe' &
in_the_way scene.pipe late.csv
wait

# With --force, a link is followed, but not to the scene or the picture.
"$PROGRAM" follow scene.json --svg out.svg --table soft-keys.csv --force
[ -L soft-keys.csv ]
cmp keys.csv keys.kept
refused follow scene.json --svg out.svg --table soft-scene.json --force
refused follow scene.json --svg new.svg --table new.csv --force

# None of these is a table that could be lost, so they need no --force.
"$PROGRAM" follow scene.json --svg out.svg --table /dev/null
for stream in /dev/stdout /dev/fd/1; do
  "$PROGRAM" follow scene.json --svg out.svg --table "$stream" > printed.csv
  cmp printed.csv keys.kept
done

mkfifo keys.pipe
timeout 60 cat keys.pipe > piped.csv &
"$PROGRAM" follow scene.json --svg out.svg --table keys.pipe
wait
cmp piped.csv keys.kept

ln -s unmade.csv dangling.csv
"$PROGRAM" follow scene.json --svg out.svg --table dangling.csv
cmp unmade.csv keys.kept
