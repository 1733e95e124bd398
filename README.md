# Tails That Follow Through

This command is for an illustrator who has animated a body, and doesn't want to animate its tails,
ears or scarves by hand. You give it a *scene*, which has the body's looping keyframes and describes
each tail as a *chain* of joints. It lets the chains lag, whip and slide around the body until the
motion repeats. That gives each one its *full motion*, with a key on every frame, which it then
thins to a few keys that you can edit. It saves an animated SVG, which plays in a browser, and a
table of the keys.

## Getting started
From this folder, build the program, and add the motion to a nine-tailed fox:

    stet build
    tmp/main follow examples/fox.json --svg tmp/fox.svg --table tmp/fox.csv

Open tmp/fox.svg to watch it. In tmp/fox.csv, each tail has about 10 keys for its 40 frames. To run
the command a second time, add `--force`, since it won't otherwise replace a table.

You can change, add or delete rows in the table, and then draw it again, with no simulation:

    tmp/main play examples/fox.json tmp/fox.csv --svg tmp/fox.svg

If you then change the scene, `redo` adds the motion again around your edits. **It only keeps an
edit to a redone row if that row is marked `artist`,** so change the `source` of each row that you
edit. Bones always come from the scene, so edit those there.

    tmp/main redo examples/fox.json tmp/fox.csv --svg tmp/fox.svg --table tmp/fox2.csv

## Options
| Option of `follow` and `redo` | Meaning |
|-|-|
| `--table FILE` | Where to save the table. Without this, it's printed. If the file exists, the command refuses and saves nothing. |
| `--force` | Replace that file, along with any edits in it. It still can't be the scene, the picture or the table that `redo` reads. |
| `--tolerance N` | How many pixels of the canvas a chain's outline may drift from its full motion as keys are removed. The default is 1% of the canvas's longer side. |
| `--cycles N` | The most cycles to simulate, 40 by default. If a chain hasn't settled by then, its last two cycles are blended, and you're told. |
| `--step N` | Put the keys that are made on every Nth frame, wherever they can go. See "Keys on twos or fours". |

The exit code is 1 for a mistake in a scene or a table, 2 for a bad option, an unreadable file or a
table that already exists, and 3 if an output couldn't be saved.

Every command refuses a repeat of an option that takes a value, except `--only`, with exit 2 and
`OPTION is given twice`.

Every command refuses a `--svg` name that ends in `.csv`, in capitals or not, with exit 2, even with
`--force`. A table under another name, such as a link's, isn't protected from `--svg`, unless the
command reads it. Nor does anything check where your shell sends a table that's printed, as with
`>> scene.json`.

## The scene
A scene is a JSON file. Lengths are in pixels, y points down, and angles are in degrees, clockwise
from the right. Every bend in a scene, at rest or in a key, has to be from -360 to 360.

```json
{
  "width": 400, "height": 300, "frames": 24,
  "bones": [{"name": "ball", "at": [240, 220], "solids": [{"at": [0, 0], "radius": 30}],
             "shapes": [{"path": "M-30 0a30 30 0 1 0 60 0a30 30 0 1 0-60 0", "fill": "coral"}]}],
  "chains": [{"name": "tail", "parent": "ball", "at": [-25, 0], "length": 140, "layer": -1,
              "bends": [190, 0, 0, 10, 10], "stiffness": 0.5, "widths": [8, 26, 0], "fill": "tomato"}],
  "keys": [{"frame": 0, "bones": {"ball": {"y": 0}}},
           {"frame": 12, "bones": {"ball": {"y": -80, "angle": 15}}}]
}
```

A scene may also have `fps` (24), a `title` and a `background`. Colors are written as in CSS. Parts
are drawn in order of their `layer` (0).

- **A bone** is rigid, and turns about `at`. If it has a `parent`, which has to be listed first, it
  moves with that. Its `shapes` are SVG paths, with a `fill`, `stroke` and `stroke_width`. Its
  `solids` are unseen circles that chains slide around, and a `to` stretches one into a capsule.
- **A key** poses any of the parts. A bone's `x`, `y` and `angle` are from where it was drawn, and
  are 0 if left out. To pose a chain yourself, add `"chains": {"tail": [220, 20, 20, 0, 0]}`. A loop
  of 24 frames ends on frame 24, which you needn't key, since it's frame 0 again.
- **A chain** is rooted at `at` on its `parent` bone:

| Field | Meaning |
|-|-|
| `length`, `bends` | Its rest pose, with one bend for each joint. The first is from the bone, and each other is from the link before. |
| `stiffness` (0.5) | From 0, a limp string, to 1, a stiff spring. Try 0.2 for a scarf. |
| `drag` (4) | How quickly the air slows it, per second. |
| `gravity` (0), `wind` ([0, 0]) | In pixels per second squared, and pixels per second. |
| `slides` (true) | If false, it ignores the solids. |
| `widths` ([8]) | Its thickness, spread evenly from root to tip. If there are more widths than joints and tip together, each is drawn at its own place. If not, they're blended to give a width at each joint. |
| `fill`, `tip_fill`, `stroke`, `stroke_width` | Its colors. Only `fill` is required. |

## The table
The table is a CSV file. Each row is a key, and gives its part, its frame, its source and its pose.
The source is `artist` or `generated`. A key on frame 0 is repeated on the last frame, so edit both
rows. Between keys, each value follows a cubic whose slope at a key is that of the parabola through
the key and its two neighbors. A bone's slopes are also limited, so that it never overshoots your
poses.

There's a `bend` column for each joint of the chain that has the most. If you add a chain with more
joints than any other, `play` and `redo` refuse the table until it has those columns too. Add their
names to the header, and an empty cell for each to every row.

## Keys on twos or fours
With `--step N`, `follow` and `redo` put the keys that they make on frames that are multiples of N.
Those count from frame 0, even with `--frames`. N is a whole number from 1 to the loop's length, and
needn't divide it. `--step 1` makes the same picture and table as no step.

    tmp/main follow examples/fox.json --svg tmp/fox.svg --table tmp/twos.csv --step 2

- The motion is the same, and still plays smoothly on every frame. A key on a given frame has the
  same numbers with any step.
- The keys are still thinned, so a frame on the step needn't have one.
- Every frame still stays within the tolerance, so a quick whip may need a key off the step. One is
  only left there if no choice of keys on the step's two frames on each side would do instead. A
  larger `--tolerance` usually leaves fewer.
- Your poses, and the rows that `redo` keeps, stay where they are. With `--frames`, a key stays off
  the step sooner than leave the range: no chain gets more keys outside it than it would with no
  step.

The report gains a line, `on the step: K of M chain keys`, which counts all the chains' keys in the
new table, including your poses and the rows that are kept, but no closing row. The fox has 117 of
117 on twos, and 100 of 123 on fours.

## Redoing
`redo` reads a table as `play` does. A chain's `artist` rows count as poses in the scene, so it
makes just what `follow` would if you'd copied them there. Bones always come from the scene.

If you move a chain's pose to another frame in the scene, move its `artist` row in the table too.
Otherwise `redo` keeps the pose on both frames, and gives no warning.

**`--only NAME`**, which may be repeated, redoes just those chains. Every other keeps its rows,
isn't simulated, and is reported as `NAME: kept`.

**`--frames A-B`** redoes just frames A to B, both included, which run over the loop's seam if A is
greater. Each is from 0 to one less than the loop's length. For each chain that's redone:
- Outside the range, every row is kept, and the full motion is the table's own curve, even where
  that passes a joint's limit of 150 degrees from its rest. A key that's made, inside the range or
  out, may go as far as that curve does on its frame.
- Inside, the `generated` rows are replaced. The motion fades from the table's curve at each end to
  the new one, over 0.4 seconds or half the range if that's less, and still eases into your poses.
- A key is only added outside the range on frame 0, or where the tolerance needs it. That can happen
  because a new key changes its neighbors' slopes.
- If it has no rows, or the range is every frame, it's redone over the whole loop.

It never guesses which of your poses is newer. It saves nothing, and exits with 1 and
`NAME, frame F: the table and the scene disagree`, if the scene poses a chain:
- on a frame where the table has an `artist` row with other numbers, or
- where nothing is being redone, unless the table has that pose as an `artist` row.

## Warnings
Each is a line on standard error, and changes no file, printed table or exit code. `play` gives the
first two, and `follow` the others. `redo` gives them all, but the first only for a bone.

| Warning | Meaning |
|-|-|
| `NAME: the table differs from the scene on frame F` | That part's `artist` rows aren't the scene's keys. F is the earliest that's changed, missing or extra. `play` goes by the table, and `redo` by the scene. |
| `the table ends on frame L, but the loop ends on frame N` | The table has a row on frame 0 but none on the closing frame, so it may be from a shorter loop. |
| `NAME, frame F: bend J is more than half a turn from its rest` | `follow` takes your angles as written, so the joint swings the long way round. With a rest of 180, you may mean 190 and not -170. J counts from 1. |
| `NAME: stuck across a solid of BONE` | On every frame that `follow` simulated, the chain's middle line crosses the axis of one of that bone's capsules. Move the chain's root or its rest pose, or turn off `slides`. |
| `NAME: stuck inside a solid of BONE` | On every frame that was simulated, a joint or the tip is over 2 pixels inside one of that bone's solids. A chain that's rooted in a solid is allowed some depth as it heads out, which isn't counted. You aren't told this if it's stuck across that bone too. |
| `NAME: bend J is stuck at its limit` | On every frame that was simulated, that joint is within half a degree of the limit, 150 degrees from its rest, so the chain is folded double. |

Only a chain that slides is called stuck. It usually means that the chain was drawn through a solid,
and the tool leaves it there sooner than guess which way round it should go. To cure it, change
`bends` or `at` so that the rest pose is clear of the solids, on the side that you want. If it's
caught where two circles overlap, join them into one capsule. If wind or gravity is what folds a
joint, weaken that, raise `stiffness`, or turn the rest pose the way that it's pushed.

## Limits
Very rarely, a chain that leans on a solid keeps trembling by up to half a pixel, even on a still
body. `follow` reports that it hasn't settled, and more `--cycles` may not help.

If you redo a range with a far tighter tolerance than the table was made with, the keys that are
added outside it can spread a long way, since each one changes the slopes beside it. They're all on
the table's curve, and none could be removed by itself.

With a step or without, a different choice of keys inside a range could sometimes spare one that's
added outside it.

`--step` tries the keys that are off the step one at a time, so moving several together could
sometimes leave fewer.

## What's proved, and what's only tested
The rules in this list are proved for every input, in runs that finish. Most of the proofs are about
one stage of the work, once the scene has been parsed and accepted.

- **Your poses are kept.** Each pose in the scene, and each `artist` key that `redo` reads for a
  chain, stays on its frame with your numbers, and the curve passes exactly through it.
- **The loop closes.** Each curve, and each list of values that the SVG animates, ends exactly as it
  opens.
- **The tolerance holds.** On every frame, each corner of a chain that's followed or redone is
  within `--tolerance` of its full motion.
- **No joint is overbent.** No key that's made bends a joint over 150 degrees from its rest, unless
  a pose that it's easing into or out of goes as far, or with `--frames`, the table's curve does.
- **`redo` keeps what you didn't ask it to redo.** Those keys of a chain come out as they were read.
  If a chain with rows is redone in a range, its full motion outside that is the table's curve, to
  about 0.01 degrees, for any bend within a million degrees.
- **The step only chooses among the full motion's keys.** It never leaves a chain more keys outside
  the range than a step of 1 does.
- **The table's keys are the picture's.** Both are made from the same keys, and a table that's
  accepted gives each part just the frames and numbers in its rows. Before `play` draws, it has a
  warning for each part whose `artist` keys differ from the scene's.
- **Your files are checked before anything is saved.** The system has to say that an output is none
  of the files that were read. Without `--force`, the table is only saved in a way that fails if a
  file is there, or to what the system has just said is no ordinary file, such as a pipe.

Everything else is only tested. That includes the physics, the easing, the curve between keys,
working out a chain's corners and the distance between them, and that the keys are few and on the
step. It includes parsing the scene and the options, reading a row's source, writing the table and
the SVG, the other warnings, and the words of every message. And it's only tested that good input is
accepted, that links are seen through, and that each command hands your files to the proved stages
and saves just what they made.

Many tests run the command on generated scenes, and read its SVG back. They judge it by a second
version of the curves, the outlines and `redo`'s rules, which shares no code with the tool's. No
test plays the picture in a real browser. `stet prove` checks the proofs, and `stet test --scripts`
runs the tests.
