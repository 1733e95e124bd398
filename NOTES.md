# Notes

## Rules that must always hold
1. The artist's poses are never changed, moved or dropped, and each plays exactly as she posed it.
   Those are the scene's keys, and for `redo`, the chains' `artist` rows in the table too.
2. Whatever is followed or redone, the loop ends on exactly the pose that it opens with, and a
   generated key is removed only if every frame stays within her tolerance without it.
3. The picture plays the keys in the table and nothing else, and shows every width of each chain.
4. Her files are never overwritten by what's made from them, and an existing table is never replaced
   unless she says `--force`.
5. No key that `follow` or `redo` makes bends a joint more than 150 degrees from its rest, unless
   it's easing into or out of a pose of hers that does, or, with `--frames`, the table's curve does
   on its frame. It then goes no further than that pose or curve, at that joint and on that side.
   The rows that `redo` keeps aren't limited, and nor is the curve between two keys.
6. `play` never plays keys of hers that differ from the scene's without telling her.
7. `redo` leaves alone what she didn't ask to have redone. Each such row of a chain comes out with
   the same frame, source and numbers. Outside the range, every frame of a chain that has rows stays
   within her tolerance of the table's curve, but for rounding.
8. The step changes where keys go, and never the motion. A key that's made on a given frame has the
   same numbers with any step, and `--step 1` is the same as leaving it out. A longer step never
   gives a chain more keys outside the range.

## Other rules

### Scenes and tables
- A scene whose last pose differs from its first is refused, even if that's by a whole turn.
- Names are unique among all parts, and can't begin with =, +, - or @, which a spreadsheet would
  run.
- An unknown field in a scene is refused, and so is a position or a size beyond a million.
- `play` takes every key from the table, hers included, and a part with no rows stays at rest.
- A chain that's followed or redone always has a key on frame 0. A part that has none there gets no
  closing row.
- Where two rows give the same key, as the opening and closing ones do, it's hers if either says so.
  If `redo` keeps them, each still says what it did.
- A table from a longer loop is refused, with the line of its first row that's outside this one.

### The motion
- A chain eases into one of her poses over 0.4 seconds, or from her last pose if that's nearer.
- A chain has settled when it has repeated a cycle, to within 0.05 pixels on every frame, for at
  least half a second. So a loop of a few frames may need more `--cycles`.
- A chain whose links are only a pixel or so long may crumple if the body leaps further than its
  length in two or three frames. Fewer joints cure that.
- The simulation only knows a chain's width at its joints and tip. So a tuft that's between them may
  overlap a solid, and doesn't count toward settling.
- Chains don't collide with one another, and don't pull on the body.
- A chain that's rooted inside a solid may stay inside it near the root, as long as it's heading
  out: each joint that's inside is further from the axis than the root, by half its way along the
  chain.
- Sliding happens in the simulation. Thinning, her own poses and the blending of unsettled cycles
  may each move a chain into a solid afterward.
- Generated bends are rounded to 0.01 degrees before thinning, and never past their limit. So where
  the table's curve sets that limit, it's rounded toward the rest. Her numbers are never rounded in
  the table.

### The picture
- Within a layer, bones are drawn before chains, each in the order listed.
- The SVG's coordinates are rounded to 0.01 pixels, and its bones' angles to 0.0001 degrees.
- The tolerance holds on whole frames. Between them, the SVG moves each point in a straight line.

### Redoing
- If `redo` keeps a row on frame 0 but there's none on the closing frame, or the reverse, it writes
  both.
- `redo` keeps an `artist` row with a bend beyond 360 degrees, though a scene couldn't hold it.
- The first and last frames of a range are on the table's curve, unless she has posed them, so a
  range of one or two frames takes none of the new motion. Half the range is half the way from the
  first to the last.
- A pose that's new in the scene is eased into from the range's end, if that's under 0.4 seconds
  away. So the nearer it is to the end, the more sudden that is.
- On a kept row's frame, the full motion is that row, neither rounded nor limited.
- If a table's curve swings past a million degrees between its rows, a key that's made there does
  too, and the new table is refused when it's next read.

### Saving
- The picture is saved before the table, and stays if the table can't be saved.
- `--table` needs no `--force` for a pipe, a device, a link that leads nowhere, or /dev/stdout.
- A table that appears while `follow` or `redo` runs is kept too. If that's at the last moment, the
  picture has already been saved.

### Messages
- A mistake in the scene or the table is reported before a `--svg` name that ends in `.csv`. After
  that come a `--step` that's out of range, `--only`, the range of `--frames`, and then a
  disagreement.
- In a warning or a disagreement about a key, the closing frame is frame 0.
- In the count of keys on the step, two rows that give one key count once.
- A kept chain's poses are warned of if they go the long way round, but it's never called stuck.
- A chain is only called stuck across a capsule if it's the same one on every frame. Coming within a
  millionth of a pixel of its axis is touching it, which isn't crossing it. A circle has no axis.
- To be stuck inside a bone, a chain may be in any of its solids on each frame. Depth is measured to
  the chain's middle line.
