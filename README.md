# Tails That Follow Through

Give it a body's looping keyframes, and some tails, ears or scarves as jointed chains. It lets them
lag, whip and slide around the body until the motion repeats, closes the loop, and thins the result
to a few keys. It writes an animated SVG, which plays in a browser, and a table of the keys.

Build it with `stet build`, and try the nine-tailed fox:

    tmp/main follow examples/fox.json --svg tmp/fox.svg --table tmp/fox.csv

Each tail comes out with about 10 keys for its 40 frames. Change, add or delete rows in the table,
and then draw it again, with no simulation:

    tmp/main play examples/fox.json tmp/fox.csv --svg tmp/fox.svg

If you then change the scene, add the motion again without losing your edits:

    tmp/main redo examples/fox.json tmp/fox.csv --svg tmp/fox.svg --table tmp/fox2.csv

| Option of `follow` and `redo` | Meaning |
|-|-|
| `--table FILE` | Where to save the table. Without this, it's printed. If the file exists, the command refuses and saves nothing. |
| `--force` | Replace that file, along with any edits in it. It still can't be the scene, the picture or the table that `redo` reads. |
| `--tolerance N` | How many pixels a chain's outline may drift as keys are removed. The default is 1% of the canvas's longer side. |
| `--cycles N` | The most cycles to simulate, 40 by default. If a chain hasn't settled by then, its last two cycles are blended, and you're told. |
| `--step N` | Put the keys that are made on every Nth frame, wherever they can go. See "Keys on twos or fours". |

The exit code is 1 for a mistake in a scene or a table, 2 for a bad option, an unreadable file or a
table that already exists, and 3 if an output couldn't be saved.

Every command refuses a repeat of an option that takes a value, except `--only`, with exit 2 and
`OPTION is given twice`.

Every command refuses a `--svg` name that ends in `.csv`, in capitals or not, with exit 2, even with
`--force`. A table under another name isn't protected from `--svg`, unless the command reads it.

## The scene
Lengths are in pixels, y points down, and angles are in degrees, clockwise from the right.

```json
{
  "width": 400, "height": 300, "frames": 24,
  "bones": [{"name": "ball", "at": [240, 220], "solids": [{"at": [0, 0], "radius": 30}],
             "shapes": [{"path": "M-30 0a30 30 0 1 0 60 0a30 30 0 1 0-60 0", "fill": "coral"}]}],
  "chains": [{"name": "tail", "parent": "ball", "at": [-25, 0], "length": 140, "layer": -1,
              "bends": [190, 0, 0, 10, 10], "stiffness": 0.5, "widths": [8, 26, 0], "fill": "tomato"}],
  "keys": [{"frame": 0, "bones": {"ball": {"y": 0}}},
           {"frame": 12, "bones": {"ball": {"y": -80, "angle": 15}}}]
}
```

A scene may also have `fps` (24), a `title` and a `background`. Colors are written as in CSS. Parts
are drawn in order of their `layer` (0).

- **A bone** is rigid, and turns about `at`. If it has a `parent`, which has to be listed first, it
  moves with that. Its `shapes` are SVG paths, with a `fill`, `stroke` and `stroke_width`. Its
  `solids` are unseen circles that chains slide around, and a `to` stretches one into a capsule.
- **A key** poses any of the parts. A bone's `x`, `y` and `angle` are from where it was drawn, and
  are 0 if left out. To pose a chain yourself, add `"chains": {"tail": [220, 20, 20, 0, 0]}`. A loop
  of 24 frames ends on frame 24, which you needn't key, since it's frame 0 again.
- **A chain** is rooted at `at` on its `parent` bone:

| Field | Meaning |
|-|-|
| `length`, `bends` | Its rest pose, with one bend for each joint. The first is from the bone, and each other is from the link before. |
| `stiffness` (0.5) | From 0, a limp string, to 1, a stiff spring. Try 0.2 for a scarf. |
| `drag` (4) | How quickly the air slows it, per second. |
| `gravity` (0), `wind` ([0, 0]) | In pixels per second squared, and pixels per second. |
| `slides` (true) | If false, it ignores the solids. |
| `widths` ([8]) | Its thickness, spread evenly from root to tip. If there are more widths than joints and tip together, each is drawn at its own place. If not, they're blended to give a width at each joint. |
| `fill`, `tip_fill`, `stroke`, `stroke_width` | Its colors. Only `fill` is required. |

## The table
Each row is a key: its part, its frame, whether it's the `artist`'s or `generated`, and the pose. A
key on frame 0 is repeated on the last frame, so edit both rows. Between keys, each value follows a
cubic whose slope at a key is that of the parabola through the key and its two neighbors. A bone's
slopes are also limited, so that it never overshoots your poses.

## Keys on twos or fours
With `--step N`, `follow` and `redo` put the keys that they make on frames that are multiples of N.
Those count from frame 0, even with `--frames`. N is a whole number from 1 to the loop's length, and
needn't divide it. `--step 1` makes the same picture and table as no step.

    tmp/main follow examples/fox.json --svg tmp/fox.svg --table tmp/twos.csv --step 2

- The motion is the same, and still plays smoothly on every frame. A key on a given frame has the
  same numbers with any step.
- The keys are still thinned, so a frame on the step needn't have one.
- Every frame still stays within the tolerance, so a quick whip may need a key off the step. One is
  only left there if no choice of keys on the step's two frames on each side would do instead. A
  larger `--tolerance` usually leaves fewer.
- Your poses, and the rows that `redo` keeps, stay where they are. With `--frames`, a key stays off
  the step sooner than leave the range: no chain gets more keys outside it than it would with no
  step.

The report gains a line, `on the step: K of M chain keys`, which counts all the chains' keys in the
new table, but no closing row. The fox has 117 of 117 on twos, and 100 of 123 on fours.

## Redoing
`redo` reads a table as `play` does. A chain's `artist` rows count as poses in the scene, so it
makes just what `follow` would if you'd copied them there. Bones always come from the scene.

**`--only NAME`**, which may be repeated, redoes just those chains. Every other keeps its rows,
isn't simulated, and is reported as `NAME: kept`.

**`--frames A-B`** redoes just frames A to B, both included, which run over the loop's seam if A is
greater. Each is from 0 to one less than the loop's length. For each chain that's redone:
- Outside the range, every row is kept, and the full motion is the table's own curve, even where
  that passes the 150-degree limit. A key that's made, inside the range or out, may go as far as
  that curve does on its frame.
- Inside, the `generated` rows are replaced. The motion fades from the table's curve at each end to
  the new one, over 0.4 seconds or half the range if that's less, and still eases into your poses.
- A key is only added outside the range on frame 0, or where the tolerance needs it. That can happen
  because a new key changes its neighbors' slopes.
- If it has no rows, or the range is every frame, it's redone over the whole loop.

It never guesses which of your poses is newer. It saves nothing, and exits with 1 and
`NAME, frame F: the table and the scene disagree`, if the scene poses a chain:
- on a frame where the table has an `artist` row with other numbers, or
- where nothing is being redone, unless the table has that pose as an `artist` row.

## Warnings
Each is a line on standard error, and changes no file, printed table or exit code. `play` gives the
first two, and `follow` the others. `redo` gives them all, but the first only for a bone.

| Warning | Meaning |
|-|-|
| `NAME: the table differs from the scene on frame F` | That part's `artist` rows aren't the scene's keys. F is the earliest that's changed, missing or extra. `play` goes by the table, and `redo` by the scene. |
| `the table ends on frame L, but the loop ends on frame N` | The table has a row on frame 0 but none on the closing frame, so it may be from a shorter loop. |
| `NAME, frame F: bend J is more than half a turn from its rest` | `follow` takes your angles as written, so the joint swings the long way round. With a rest of 180, you may mean 190 and not -170. J counts from 1. |
| `NAME: stuck across a solid of BONE` | On every frame that `follow` simulated, the chain's middle line crosses the axis of one of that bone's capsules. Move the chain's root or its rest pose, or turn off `slides`. |
| `NAME: stuck inside a solid of BONE` | On every frame that was simulated, a joint or the tip is over 2 pixels inside one of that bone's solids. A chain that's rooted in a solid is allowed some depth as it heads out, which isn't counted. You aren't told this if it's stuck across that bone too. |
| `NAME: bend J is stuck at its limit` | On every frame that was simulated, that joint is within half a degree of the limit, 150 degrees from its rest, so the chain is folded double. |

Only a chain that slides is called stuck. It usually means that the chain was drawn through a solid,
and the tool doesn't guess which way round it should go. To cure it, change `bends` or `at` so that
the rest pose is clear of the solids, on the side that you want. If it's caught where two circles
overlap, join them into one capsule. If wind or gravity is what folds a joint, weaken that, raise
`stiffness`, or turn the rest pose the way that it's pushed.

## Limits
Very rarely, a chain that leans on a solid keeps trembling by up to half a pixel, even on a still
body. `follow` reports that it hasn't settled, and more `--cycles` may not help.

If you redo a range with a far tighter tolerance than the table was made with, the keys that are
added outside it can spread a long way, since each one changes the slopes beside it. They're all on
the table's curve, and none could be removed by itself.

With a step or without, a different choice of keys inside a range could sometimes spare one that's
added outside it.

`--step` tries the keys that are off the step one at a time, so moving several together could
sometimes leave fewer.

## What's proved, and what's tested
The proofs cover every input, in runs that finish. The numbers are those of the rules in NOTES.md.
Most proofs are about one stage of the work, such as reading a table or thinning. That the command
hands your files' contents to those stages, and saves just what they made, is only tested.

A chain's *full motion* is its motion with a key on every frame, before any are removed.

**1. Your keys are kept, and play as you posed them.**
- Proved: once a scene has been parsed and accepted, each pose that you keyed is among its part's
  keys, on its frame and with your numbers. Adding the motion changes no bone, keeps each of your
  chain poses, and marks every key that it adds as generated.
- Proved: on a key's frame, a part's curve gives exactly that pose, and a bone is placed on its
  parent by exactly those numbers.
- Only tested: parsing, that good scenes are accepted, that no key is made up as the scene is read,
  the arithmetic that carries a bone with its parent, and that the table's text has your numbers.

**2. The loop closes.**
- Proved: each curve and each bone ends exactly as it opens. Each list of values that's animated in
  the SVG has one for every frame, and its last is the same text as its first.
- Only tested: the markup around those lists, the text of the table's closing rows, and that the
  seam is smooth.

**3. Thinning stays within the tolerance.**
- Proved: thinning only removes generated keys, changes none, and leaves one on frame 0. On every
  frame, each corner of a chain's outline ends up within `--tolerance` of its full motion. That's
  made from the chain's own simulation, eased into your poses, rounded, and limited as in rule 7.
- Only tested: working out the corners and the distance between two of them, that the drawing
  between the corners drifts no further, the easing and the rounding, the default tolerance, and
  that no further key could be removed.

**4. The picture plays the table.**
- Proved: `follow` and `redo` make the picture and the table from the same keys. If a table is
  accepted, each row that isn't blank is read as a key of the part that it names, with that row's
  frame and numbers, and no part has any other key.
- Only tested: writing the table, that good tables are accepted, the curve between keys, and that
  the SVG draws each part where its keys put it.

**5. Your files aren't overwritten.**
- Proved: before a file is saved, the system has said that it's none of the files that were read.
  The tool changes files in no other way.
- Only tested: that this sees through links, and that the table doesn't replace the picture.
- Not checked: where your shell sends a table that's printed, as with `>> scene.json`.

**6. Your table is only replaced if you say `--force`.**
- Proved: without it, the table is only saved in a way that fails if a file is already there, or to
  something that the system has just said is no ordinary file, such as a pipe.
- Only tested: the message, that no picture is saved, links, that `--force` does replace it, and
  that a `--svg` name that ends in `.csv` is refused.
- Not checked: `--svg` can replace a table that the command isn't reading, if it's given a name for
  it that doesn't end in `.csv`, such as a link's.

**7. A joint isn't overbent.**
- Proved: no key that `follow` or `redo` makes, as rounded, bends a joint more than 150 degrees from
  its rest, unless your pose just before it or just after it is under 0.4 seconds away, and bends
  that joint at least as far on that side. With `--frames`, it's also allowed if the table's curve
  does so on that frame.
- Only tested: counting the frames between two keys, that the simulation's bends are numbers at all,
  and that a chain does follow you past the limit.
- Not limited: the rows that `redo` keeps, and the curve between two keys, which can swing further.

**8. `play` tells you when your keys differ from the scene's.**
- Proved: if a part's `artist` keys, as read from the table, aren't exactly the scene's, a warning
  is made for that part, no later than the earliest frame that differs. A line is printed for each
  warning before anything is drawn.
- Only tested: reading which rows say `artist`, the words that are printed, that a matching table
  gets no warning, and the warning about where the table ends.
- Not checked: rows that say `generated`, even a bone's.

**9. `redo` keeps the chains' rows that you didn't ask it to redo.**
- Proved: a chain that `--only` leaves out has exactly the keys that were read from the table. Any
  other keeps each key that's outside `--frames`, with its frame, source and numbers.
- Only tested: parsing the options, reading and writing each row's source, the text of the numbers,
  that the rows inside the range are replaced, and that no key that's added outside it could be
  removed by itself.

**10. `redo` keeps your poses.**
- Proved: unless it refuses, each chain has every `artist` key that was read from the table and
  every pose from the scene, on its frame, with its numbers and marked as yours. The bones' keys are
  exactly the scene's.
- Only tested: that it refuses no more than it should, which disagreement it names, and that with no
  options it makes what `follow` would.
- Not kept: your edits to a bone's rows, or to a redone row that still says `generated`. To keep an
  edit to a chain's row, change its source to `artist`.

**11. What's redone closes, and stays within the tolerance.**
- Proved: the loop closes as in rule 2. Each chain that's redone has a key on frame 0, and on every
  frame its outline is within `--tolerance` of its full motion, measured as in rule 3.
- Only tested: that with `--frames` the full motion fades to the new motion inside the range, and
  eases into your poses.

**12. The step never changes the motion.**
- Proved: the full motion is the same with any step, and each key of a chain that's followed or
  redone is exactly the full motion's key for that frame. The other rules' proofs cover every step.
- Only tested: that keys go on the step wherever they can, refusing a bad step, and the count.

**13. No step and `--step 1` agree.**
- Proved: with no step, the command asks for a step of 1, and the stage that moves keys moves none
  if it's given 1.
- Only tested: that the step reaches that stage unchanged, and that the picture, the table and the
  report are the same as with `--step 1`, but for the line that counts the keys.

**14. Outside the range, every frame stays within the tolerance of the table's curve.**
- Proved: there, each bend of the full motion is the curve's to about 0.01 degrees, wherever that's
  within a million degrees. By rule 11, each frame is within the tolerance of the full motion.
- Only tested: the curve between keys, and how many pixels the rounding comes to.
- Not covered: a chain with no rows, which is redone over the whole loop.

**15. Every width shows in the picture.**
- Only tested: that, and that a width between the joints doesn't change the simulation. The outline
  that rule 3 measures is the whole one that's drawn.

**16. `--step` adds no more keys outside the range.**
- Proved: from the same simulation, table and poses, a chain has no more keys outside the range with
  any step than with a step of 1. Its kept rows are there in both, by rule 9.
- Only tested: that the keys still go on the step wherever they then can.

The physics, the sliding, the settling and the warnings of `follow` and `redo` are only tested. The
range of each number in a scene or a table is checked as it's read.

The tests of rules 1 to 4 run the command on generated scenes, and read its SVG back. They judge it
by src/plain.tests, a second version of the curves, bones and outlines that shares no code with the
tool's. Those of rules 9 to 11 and 14 also use src/rework.tests, a second version of `redo`'s rules.
No test plays the picture in a real browser.
