# Notes

## Open questions about the spec
- **Should you be told of a bend that's stuck at its limit if the chain's `slides` is off?** Here
  you aren't, since you asked for that on a sliding chain's frames. But wind alone can fold one.
- **Should `--frames` leave a chain with no rows at rest outside the range?** Here it's still redone
  over the whole loop, as you asked earlier, so rule 14 doesn't cover it.

## Rules that must always hold
1. My own keyframes are never changed, moved or dropped, and each plays exactly as I posed it.
2. The loop ends on exactly the pose that it opens with.
3. A generated key is removed only if every frame stays within my tolerance without it.
4. The picture plays the keys in the table, and nothing else.
5. My files are never overwritten by what's made from them.
6. An existing table is never replaced unless I say `--force`.
7. No key that `follow` or `redo` makes bends a joint more than 150 degrees from its rest, except
   while easing into or out of a pose of mine that does. A row that `redo` keeps may. With a range,
   so may a key that's made, where the table's curve does on its frame, at that joint and on that
   side, and no further.
8. `play` never plays keys of mine that differ from the scene's without telling me.
9. A chain's row that I didn't ask to have redone comes out with the same frame, source and numbers.
10. `redo` never changes or drops a chain's pose of mine, whether from the scene or the table.
11. Whatever is redone, the loop closes exactly, and every frame is within my tolerance.
12. The step changes where keys go, and never the motion. A key that's made on a given frame has the
    same numbers with any step.
13. No step and `--step 1` agree.
14. Outside the range that I redo, every frame stays within my tolerance of the table's curve, but
    for rounding.
15. Every width that I give a chain shows in the picture.
16. For each chain, `--step` never adds more keys outside the range than the same command does
    without it.

## Other rules
- A scene whose last pose differs from its first is refused, even if that's by a whole turn.
- The tolerance is pixels on the canvas, between the outline of a chain as its remaining keys play
  it and its outline with a key on every frame.
- She may key a chain. Its angles are taken as written, even if that's the long way round.
- Where her shell sends a printed table is her affair.
- While it eases, a generated key may pass the 150 degrees only at a joint and on a side where that
  pose does, and no further. The limit is on the keys: the curve between two may swing past it.
- A chain eases into one of her poses over 0.4 seconds, or from her last pose if that's nearer.
- A chain has settled when it has repeated a cycle, to within 0.05 pixels on every frame, for at
  least half a second. So a loop of a few frames may need more `--cycles`.
- A chain whose links are only a pixel or so long may crumple if the body leaps further than its
  length in two or three frames. Fewer joints cure that.
- The simulation only knows a chain's width at its joints and tip. So a tuft that's between them may
  overlap a solid, and doesn't count toward settling.
- Chains don't collide with one another, and don't pull on the body.
- A chain that's rooted inside a solid may stay inside it near the root, as long as it's heading
  out: each joint that's inside is further from the axis than the root, by half its way along the
  chain.
- A chain that's drawn through a solid may stay there, or fold. It's warned of, and not moved.
- Sliding happens in the simulation. Thinning, her own poses and the blending of unsettled cycles
  may each move a chain into a solid afterward.
- Generated bends are rounded to 0.01 degrees before thinning, and never past their limit. Her
  numbers are never rounded in the table, though the SVG's are: coordinates to 0.01 pixels, and
  bones' angles to 0.0001 degrees.
- The tolerance holds on whole frames. Between them, the SVG moves each point in a straight line.
- A chain's pose that's moved in the scene stays on its old frame too, for as long as the table has
  it as an `artist` row. `redo` gives no warning.
- A chain that's followed or redone always has a key on frame 0. A part that has none there gets no
  closing row.
- If `redo` keeps a row on frame 0 but there's none on the closing frame, or the reverse, it writes
  both.
- `redo` keeps an `artist` row with a bend beyond 360 degrees, though a scene couldn't hold it.
- `play` takes every key from the table, hers included, and a part with no rows stays at rest.
- Within a layer, bones are drawn before chains, each in the order listed.
- Names are unique among all parts, and can't begin with =, +, - or @, which a spreadsheet would
  run.
- An unknown field in a scene is refused, and so is a position or a size beyond a million.
- The picture is saved before the table, and stays if the table can't be saved.
- `--table` needs no `--force` for a pipe, a device, a link that leads nowhere, or /dev/stdout.
- A table that appears while `follow` or `redo` runs is kept too. If that's at the last moment, the
  picture has already been saved.
- Where two rows give the same key, as the opening and closing ones do, it's hers if either says so.
  If `redo` keeps them, each still says what it did.
- In a warning or a disagreement about a key, the closing frame is frame 0.
- A table from a longer loop is refused, with the line of its first row that's outside this one.
- A mistake in the scene or the table is reported before a `--svg` name that ends in `.csv`. After
  that come a `--step` that's out of range, `--only`, the range of `--frames`, and then a
  disagreement.
- The count of keys on the step includes her poses and the rows that are kept. Two rows that give
  one key count once.
- The first and last frames of a range are on the table's curve, unless she has posed them, so a
  range of one or two frames takes none of the new motion. Half the range is half the way from the
  first to the last.
- A pose that's new in the scene is eased into from the range's end, if that's under 0.4 seconds
  away. So the nearer it is to the end, the more sudden that is.
- On a kept row's frame, the full motion is that row, neither rounded nor limited.
- Where the table's curve is past the limit, it's rounded toward the rest, so as to go no further.
- If a table's curve swings past a million degrees between its rows, a key that's made there does
  too, and the new table is refused when it's next read.
- A kept chain's poses are warned of if they go the long way round, but it's never called stuck.
- A chain is only called stuck across a capsule if it's the same one on every frame. Coming within a
  millionth of a pixel of its axis is touching it, which isn't crossing it. A circle has no axis.
- To be stuck inside a bone, a chain may be in any of its solids on each frame. Depth is measured to
  the chain's middle line, and only at its joints and tip.
