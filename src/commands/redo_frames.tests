// Tests of `redo --frames`. The last few judge it on generated scenes, by rework.tests.
import server/scenarios { CommandResult, read_file }
import ./fixtures { at_rest, eared, leaping, still, swaying, table_of, tail_table }
import ../main {
  disagree, failed, followed, redone, redone_from_json, saved_picture, with_tool, write_scene,
}
import ../plain { Row }
import ../rework { Rework, row_on }
import ../samples { Sample, posing }
import ../sketches { Sketch }
import ../viewer

test "--frames runs over the seam, and keeps rows that thinning could remove" with scenarios {
  with_tool(() => {
    rows = [0, 4, 5, 12, 19, 20, 24].map(frame => "tail,{frame},generated,,,,180")
    run = redone(still, table_of(rows), "--frames 20-4")
    expect run.stdout == table_of([0, 5, 12, 19, 24].map(frame => "tail,{frame},generated,,,,180"))
    expect run.stderr.starts_with("tail: 4 keys, settled in ")
  })
}

test "--frames plays the old table outside the range, and the new motion inside" with scenarios {
  with_tool(() => {
    longer = Sample { frames: 48 }
    table = table_of([
      "tail,0,generated,,,,200",
      "tail,5,generated,,,,210.125",
      "tail,24,generated,,,,230",
      "tail,40,generated,,,,205",
      "tail,48,generated,,,,200",
    ])
    run = redone(longer, table, "--frames 12-36 --table new.csv")
    expect run.exit_code == 0 and run.stdout == "" and run.stderr.contains("settled")

    drawn = longer.scene()
    before = plain.rows(table)
    after = plain.rows(read_file("new.csv") else panic("the table wasn't saved"))
    expect after.filter(row => not (12 <= row.frame <= 36)) == before.filter(row => row.frame != 24)
    tail = drawn.chains[0]
    for frame in 37..=48 + 11 {
      poses = [before, after].map(rows => plain.bends(drawn, rows, tail, frame % 48))
      expect plain.drift(tail, poses[0], poses[1]) <= 4.0
    }

    expect plain.drift(tail, [180.0], plain.bends(drawn, after, tail, 24)) <= 4.0
  })
}

// A still body in a loop of 48 frames, whose tail has one joint and rests at 0 degrees.
const long_loop = Sample { frames: 48, tail: `"length": 100, "bends": [0]` }

test "--frames leaves a pose that she holds beyond the limit alone" with scenarios {
  with_tool(() => {
    held = tail_table([(16, 175.0), (40, 175.0)], hers: [16, 40])
    expect redone(long_loop, held, "--frames 2-3").stdout
      == tail_table([0, 16, 40, 48].map(frame => (frame, 175.0)), hers: [16, 40])
  })
}

test "--frames doesn't turn a kept row that's beyond the limit into a spike" with scenarios {
  with_tool(() => {
    table = tail_table([0, 30, 48].map(frame => (frame, 200.0)))
    expect redone(long_loop, table, "--frames 10-11").stdout == table
  })
}

test "a range of every frame, or a chain with no rows, is redone over the whole loop"
    with scenarios {
  with_tool(() => {
    posed = Sample { ..eared, keys: [posing("ear", 2, [250.0])] }
    whole = redone(posed, table_of(swaying))
    expect redone(posed, table_of(swaying), "--frames {each("0-23", "7-6", "23-22")}") == whole
    expect redone(posed, table_of(swaying), "--frames 10-20 --only ear")
      == redone(posed, table_of(swaying), "--only ear")
    expect whole.exit_code == 0
  })
}

test "a chain with no rows takes a pose that's outside the range" with scenarios {
  with_tool(() => {
    run = redone(Sample { keys: [posing("tail", 12, [220.0])] }, table_of([]), "--frames 2-4")
    expect run.stdout
      == tail_table([(0, 180.0), (3, 180.45), (12, 220.0), (21, 180.45), (24, 180.0)], hers: [12])
  })
}

test "--frames has to be two frames of the loop" with scenarios {
  with_tool(() => {
    expect redone(still, table_of(at_rest), "--frames {each("0-24", "24-3")}")
      == failed(2, "--frames must be from 0 to 23")
    for range in [
      "",
      "3",
      "3-",
      "-3",
      "-1-3",
      "1--3",
      "1.5-3",
      "1-2-3",
      "a-b",
      "1-{"9".repeat(30)}",
    ] {
      expect redone(still, table_of(at_rest), "--frames={range}").exit_code == 2
    }
  })
}

test "a second --frames is refused" with scenarios {
  with_tool(() => {
    table = tail_table([(0, 180.0), (6, 160.0), (12, 180.0), (18, 160.0), (24, 180.0)])
    expect redone(still, table, "--frames 2-10 --frames 14-22")
      == failed(2, "--frames is given twice")
  })
}

test "a pose in the scene has to be in the range, or an artist row already" with scenarios {
  with_tool(() => {
    posed = Sample { keys: [posing("tail", 9, [210.0])] }
    expect redone(posed, table_of(at_rest), "--frames {each("10-20", "10-7")}")
      == disagree("tail", 9)
    for range in ["9-20", "20-9", "9-9"] {
      run = redone(posed, table_of(at_rest), "--frames {range}")
      expect run.stdout.contains("tail,9,artist,,,,210\n")
    }

    table = table_of(at_rest + ["tail,9,artist,,,,210"])
    expect redone(posed, table, "--frames 10-20").exit_code == 0
  })
}

test "redoing a range of a scene that hasn't changed adds no key outside it" with scenarios {
  with_tool(() => {
    write_scene(leaping)
    (table, _) = followed("--tolerance 0.5")
    (first, last) = (each(1, 3, 6, 8, 11), each(12, 14, 17, 22))
    run = redone(leaping, table, "--cycles 2 --tolerance 0.5 --frames {first}-{last}")
    outside = [table, run.stdout].map(text => {
      plain.rows(text).filter(row => not (first <= row.frame <= last))
    })

    expect outside[0] == outside[1]
  })
}

fn reworked(sketch: Sketch, work: Rework, options: Str) -> CommandResult {
  redone_from_json(sketch.json_with(work.posed), sketch.table(work.table), "--cycles 2 {options}")
}

test "whatever is redone, her poses and the other rows are kept, or else it's refused" (
  sketch: Sketch,
  seed: u64,
) with scenarios {
  with_tool(() => {
    work = Rework(sketch, seed)
    run = reworked(sketch, work, work.options() + each("", " --step {work.step}"))
    if work.disagreement() is some((name, frame)) {
      expect run == disagree(name.replace("\n", `\x0a`), frame)
      return
    }

    expect run.exit_code == 0
    rows = plain.rows(run.stdout)
    viewer.expect_plays(work.scene, rows, saved_picture())
    expect rows.filter(row => row.frame == sketch.frames)
      == rows.filter(row => row.frame == 0).map(row => Row { ..row, frame: sketch.frames })
    for chain in work.scene.chains {
      if work.is_named(chain) { expect row_on(rows, chain, 0) is not none }
      for frame in 0..sketch.frames {
        (before, after) = (row_on(work.table, chain, frame), row_on(rows, chain, frame))
        if work.pose_on(chain, frame) is some(hers) {
          expect after == hers
        } else if not work.is_named(chain) or before is not none and not work.redoes(chain, frame) {
          expect after == before
        } else if after is some(made) {
          expect made.source == "generated"

          // The two versions of the table's curve can differ in their last digits.
          for joint, bend in work.limited(chain, frame, made.pose) {
            expect made.pose[joint].is_near(bend, 1e-9)
          }

          expect made.pose.all(bend => bend.to_fixed(2).to_float() == bend)
        }
      }
    }
  })
}

test "whatever is redone stays close to the full motion, with no needless key outside the range" (
  sketch: Sketch,
  seed: u64,
  quarter_pixels: u8,
) with scenarios {
  with_tool(() => {
    work = Rework(sketch, seed)
    if work.disagreement() is not none { return }
    tolerance = F64(quarter_pixels) / 4.0
    fresh = plain.rows(reworked(sketch, work, "--tolerance 0").stdout)
    full = plain.rows(reworked(sketch, work, "--tolerance 0 {work.options()}").stdout)
    options = "--tolerance {tolerance} {work.options()}" + each("", " --step {work.step}")
    rows = plain.rows(reworked(sketch, work, options).stdout)
    for chain in work.scene.chains.filter(chain => work.is_named(chain)) {
      for frame in 0..sketch.frames {
        wanted = work.full_motion(chain, frame, fresh) else continue

        // Rounding goes the further way if the nearer would pass the limit.
        for joint, bend in plain.bends(work.scene, full, chain, frame) {
          expect bend.is_near(wanted[joint], 0.01001)
        }
      }

      expect work.drift(chain, rows, full) <= tolerance + 1e-9
      added = rows.filter(row => {
        row.part == chain.name
          and 0 < row.frame < sketch.frames
          and not (work.redoes(chain, row.frame) or work.table.has(row))
      })

      for key in added {
        for gone in [[copy key], added] {
          expect work.drift(chain, rows.filter(row => not gone.has(row)), full) > tolerance - 1e-9
        }
      }
    }
  })
}

test "outside the range, every frame stays within the tolerance of the table's curve" (
  sketch: Sketch,
  seed: u64,
  quarter_pixels: u8,
) with scenarios {
  with_tool(() => {
    work = Rework(sketch, seed)
    if work.disagreement() is not none { return }
    tolerance = F64(quarter_pixels) / 4.0
    options = "--tolerance {tolerance} {work.options()}" + each("", " --step {work.step}")
    rows = plain.rows(reworked(sketch, work, options).stdout)
    for chain in work.scene.chains {
      // Rounding turns each joint by up to 0.01 degrees.
      reach = chain.length + (chain.widths.max() else 0.0)
      rounding = (0.01 * F64(chain.bends.size)).to_radians() * reach
      for frame in 0..sketch.frames {
        if work.redoes(chain, frame) { continue }
        poses = [work.table, rows].map(table => plain.bends(work.scene, table, chain, frame))
        expect plain.drift(chain, poses[0], poses[1]) <= tolerance + rounding
      }
    }
  })
}
