# Reviews
Each describes the program as it was at its commit. The owner has since settled all their questions,
and README.md and NOTES.md say what holds today.

## 2027-01-07, of commit 6172d42
This one looked where the last didn't, mostly at sliding and drawing. I found three bugs. In two, a
chain is left inside the body with no warning. None loses a row or breaks the tolerance.

### What I tried
- Over 10,000 scenes with solids, at `--tolerance 0`, with each joint's place worked out separately
  from the table. They had floors, overlapping solids, chains drawn clear of a solid, into it or
  across it, and loops started on different frames. I also tried the fox's scarf at many angles.
  No chain that was drawn clear of the solids settled inside one.
- 292 scenes against their mirror images, which all matched, and a string's angle in a known wind.
- Widths against the number of joints, CSS's ways to write a color, names with commas, quotes or
  line breaks through `play` and `--only`, a pose given twice, and paths such as `t.csv/`.
- 200 joints, 500 chains, 20,000 frames, and 212 bones keyed on each of 1,200 frames. The slowest
  took 23 seconds, and `play` drew the same picture for each.
- Not tried: playing the picture in a browser, which this machine refused last time.

### Bugs
Run `follow s.json --svg a.svg` on this scene, with each bug's SOLIDS and CHAIN. The body is still.

```
{"width": 400, "height": 300, "frames": 24,
 "bones": [{"name": "body", "at": [240, 150], "solids": [SOLIDS]}],
 "chains": [{"name": "tail", "parent": "body", "fill": "red", CHAIN}]}
```

**1. A chain that's drawn across a capsule can fold back and stay inside it, with no warning.**
- SOLIDS: `{"at": [-50, 0], "to": [50, 0], "radius": 30}`
- CHAIN: `"at": [40, -35], "length": 100, "bends": [135, 0, 0, 0]`
- Right: it lies along the body, as it does with 134 or 136 for 135, or else it's called stuck.
  NOTES.md only lets a chain stay in a solid if it's rooted there and heading out, or if thinning,
  a pose or blending moved it. None of those applies.
- Got: bends of 5.57, **150**, -2.84 and 4.03, and `settled in 3 cycles`. It's bent double.
  Its last two links are inside the body, and its tip is 29 pixels deep, in a radius of 30.
- On a moving body, 35 of 573 chains that were drawn across a capsule ended up folded, or over 2
  pixels inside it, and were called settled and not stuck.
- The fox's scarf folds too. Change its first bend from 195 to 125, and its second is -150 on every
  key. With 95, two joints are locked at the limit. Without the head's solid, neither happens.

**2. A chain that's drawn where two solids overlap stays inside both, with no warning.**
- SOLIDS: `{"at": [-80, -25], "radius": 40}, {"at": [-80, 25], "radius": 40}`
- CHAIN: `"length": 160, "bends": [180, 0, 0, 0, 0, 0, 0, 0]`
- Right: it goes around them, for the same reason as in bug 1. It does with 160 for 180, or if one
  capsule joins the two centers. At the least, you should be told.
- Got: it runs through the middle of the body, with a kink of -65.77 at its fifth joint, which is 22
  pixels deep. It's `settled in 3 cycles`. With 170 for 180, it's the same.
- In 61 of 2,000 still scenes with two to four solids, a chain settled over 3 pixels inside one and
  wasn't called stuck. Each had been drawn touching a solid or inside one.

**3. Widths are dropped if a chain has few joints, so it can be invisible.**
- SOLIDS: none. CHAIN: `"length": 100, "bends": [180], "widths": [0, 30, 0]`
- Right: a leaf-shaped ear that's thickest halfway along. README.md says that the widths are "its
  thickness, spread evenly from root to tip", and doesn't tie them to the joints.
- Got: exit 0, and the path `M0 0L-50 0L-100 0L-100 0L-50 0L0 0Z`, which has no area. With
  README.md's own `[8, 26, 0]`, it's 4 pixels thick where it should be about 26. With three joints
  and `[4, 4, 4, 4, 4, 40, 0]`, the tuft is missing, and it's never over 4 thick.

### For the owner to decide
1. **May a fix for bugs 1 and 2 change the motion?** An earlier ticket said to leave the physics as
   it is, and rule 13 says that pictures stay as they were. The same goes for bug 3's drawing.
2. **Should `redo` tell you of a pose that's only in the table?** Move a chain's pose from frame 10
   to 14 in the scene, and `redo` gives you both, as `artist` rows, without a word. You asked for no
   warning about chains that differ, but it means that a pose can't be moved in the scene alone.
3. **Should a second `--frames` be refused?** `--only` may be repeated, but with
   `--frames 2-10 --frames 14-22` the first range is silently ignored, and its rows stay stale.
4. **Should you be told when blending puts a chain through a solid?** On a body that hops over a
   floor, 141 of 185 chains with a stiffness of 0.2 or less never settled. One of 0.2 was blended 57
   pixels into the floor. The report says how much was blended, but not that it's in a solid.
5. **May a joint come apart between frames?** Put a bone at the end of a wing of 150 pixels that
   turns 60 degrees a frame. By the SVG's numbers, the two are 20 pixels apart halfway between
   frames, since the wing swings in an arc and the other bone's pivot moves in a straight line.

## 2027-01-07, of commit 640abfc
I found two bugs, both small and both in where `redo --frames` puts its keys. In neither is a row
lost or the tolerance broken.

### What I tried
- 24,000 random scenes through `follow` and `redo --frames`, with and without `--step`, judged by a
  separate version of the curves and outlines. The tolerance, the kept rows, each key's numbers, the
  count and `play`'s picture were right in all. So was the rule for leaving a key off the step.
- 6,000 short ranges, against every choice of keys inside the range, and 200 ranges on the fox.
- 3,000 chains against a solid. None that settled had a joint a pixel inside it, unless it was
  called stuck, and none with a stiffness of 0.2 or more kept moving on a still body.
- Odd names, titles, colors, numbers and options. Tables that were empty, cut short, doubled or
  piped in from `follow`, or had a BOM or CR LF. Outputs through links and on standard output.
- Loops of 1,440 and 7,200 frames, with extreme steps and tolerances. The slowest took 5 seconds.
- Not tried: playing the picture in a browser.

### Bugs
Both use this s.json, and a t.csv with the header `part,frame,source,x,y,angle,bend1` and rows such
as `tail,8,generated,,,,170`. The tolerance is the default, 4 pixels.

```json
{"width": 400, "height": 300, "frames": 24, "bones": [{"name": "body"}],
 "chains": [{"name": "tail", "parent": "body", "length": 100, "bends": [180], "fill": "red"}],
 "keys": [{"frame": 0, "bones": {"body": {"y": 0}}}, {"frame": 8, "bones": {"body": {"y": -60}}}]}
```

**1. `--step` moves a key out of the range of `--frames`.**
- Input: generated rows of 180, 170, 180 and 180 on frames 0, 8, 12 and 24. Run
  `redo s.json t.csv --svg a.svg --frames 5-12 --step 2`.
- Right: the key on frame 5 stays there. README.md says "a key in the range stays off the step
  sooner than move out of the range", and NOTES.md says so too. Keys on 0, 5, 6, 8, 12 and 16 are
  within 3.96 pixels.
- Got: keys on 0, **4**, 6, 8, 12 and 16. Without `--step` they're on 0, 5, 6, 9, 11 and 15, with
  none added before the range.
- On the fox: make fox.csv with `follow`, change the scene's `"y": -112` to `-160`, and redo with
  `--only scarf --frames 38-4`. One key is added outside, on 6. With `--step 2` there's another on
  37, which is both outside the range and off the step.
- The step added to the number of keys outside in 422 of the 6,000 short ranges.

**2. A key is added outside the range where the tolerance doesn't need it,** even with no step.
- Input: the scene with `-120` for `-60`, and generated rows of 180, 150, 180 and 180 on frames 0,
  4, 8 and 24. Run `redo s.json t.csv --svg a.svg --frames 6-9`.
- Right: no new key outside frames 6 to 9. README.md says one is only added there "on frame 0, or
  where the tolerance needs it". The kept rows, with 162, 173.18 and 185.63 on frames 6, 7 and 9,
  play within 2.71 pixels of what `--tolerance 0` draws.
- Got: keys on 0, 4, 8 and **14**.
- Keys inside the range would have been enough in 378 of the 6,000 short ranges that I tried, and
  yet one was added outside. Their tables were sparse, and far from the new motion.

### For the owner to decide
These follow the rules as they're written, but could cost you work or surprise you.

1. **Should `redo` warn when it drops an edit?** README.md opens by saying that you can change rows,
   and that `redo` won't lose your edits. But a row that you changed and left as `generated` is
   replaced without a word. The table that was read still has it.
2. **Should the 150-degree limit apply outside the range?** It can put a jerk into frames that you
   didn't ask to have redone. Take a rest of 0, a loop of 48, and `artist` rows of 175 on frames 16
   and 40. `--frames 2-4` adds a dozen keys outside the range, and the held pose now snaps to 150 on
   frame 26 and back on 31. A kept `generated` row of 200 becomes a spike of one frame, from 150 and
   back. There's no warning, and the report says that every frame is within 4 pixels.
3. **Should `redo` read a table with too few bend columns?** Add a chain with more joints than any
   other, and the table is refused with `expected the columns …`, even with `--only` that chain. You
   have to add an empty cell to every row first.
4. **Should a table that's cut short get a warning?** Without the last 14 lines of the fox's table,
   `play` silently draws the ear from its first few keys and the scarf at rest. The warning about
   where a table ends isn't given while any part has a closing row.
5. **Should a bone's `generated` row get a warning?** Copy a row and forget its source, as in
   `body,12,generated,0,-200,0,`, and `play` moves the body by it, while `redo` drops it. Neither
   says anything.
6. **Should `--svg` refuse a link to a `.csv` file?** You settled that a table under another name
   isn't protected, and `--svg keys.txt` does replace one. So does `--svg link.svg`, where that leads
   to t.csv, with exit 0 and no `--force`.
7. **Is it enough to limit the keys?** Between two, a limp chain's joint reached 165 degrees from its
   rest, at the default tolerance and with no pose of yours.
