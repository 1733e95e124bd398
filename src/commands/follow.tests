// Tests of `follow`: what it makes, what it reports and what it warns of.
import server/scenarios { CommandResult, read_file, run_command, write_file }
import ./fixtures { pinned, tail_table }
import ../main { failed, followed, long_way, redone, warnings_in, with_tool, write_scene }
import ../plain { Row }
import ../samples { Sample, hopping, leap, moving, posing }
import ../scene
import ../sketches { Sketch }
import ../viewer

test "follow saves a picture" with scenarios {
  with_tool(() => {
    expect run_command("follow in.json --svg out.svg").exit_code == 0
    expect read_file("out.svg") is some(saved) and saved.starts_with("<svg ")
  })
}

test "a last pose that's a whole turn from the first is refused" with scenarios {
  with_tool(() => {
    write_scene(Sample { keys: leap(24, `"angle": 360`) })
    expect run_command("follow in.json --svg out.svg")
      == failed(1, "in.json: body, frame 24: the loop's last pose has to equal its first")
    expect read_file("out.svg") is none
  })
}

test "a bend in the scene has to be from -360 to 360" with scenarios {
  with_tool(() => {
    sign = each(-1.0, 1.0)
    write_scene(Sample { keys: [posing("tail", 12, [sign * 361.0])] })
    run = run_command("follow in.json --svg out.svg")
    expect run.exit_code == 1 and run.stdout == "" and read_file("out.svg") is none
    expect run.stderr.contains("must be from -360 to 360")

    write_scene(Sample { keys: [posing("tail", 12, [sign * 360.0])] })
    expect run_command("follow in.json --svg out.svg").exit_code == 0
  })
}

test "the table is printed or saved, and each part ends as it begins" with scenarios {
  with_tool(() => {
    printed = run_command("follow in.json --svg out.svg").stdout
    expect run_command("follow in.json --svg out.svg --table out.csv").stdout == ""
    expect read_file("out.csv") == printed
    for part in ["body", "tail"] {
      rows = printed.lines().filter(line => line.starts_with(part))
      expect rows[0].starts_with("{part},0,")
      expect rows[rows.size - 1] == rows[0].replace("{part},0,", "{part},24,")
    }
  })
}

test "follow says whether each chain settled" with scenarios {
  with_tool(() => {
    expect run_command("follow in.json --svg out.svg").stderr.contains(" keys, settled in ")
    expect run_command("follow in.json --svg out.svg --cycles 2").stderr
      .contains("hadn't settled after 2")
    expect run_command("follow in.json --svg out.svg --cycles 1").exit_code == 2
  })
}

test "the tolerance decides how many keys are left" with scenarios {
  with_tool(() => {
    expect run_command("follow in.json --svg out.svg").stderr.contains("within 4 px")
    expect run_command("follow in.json --svg out.svg --tolerance 0").stderr
      .starts_with("tail: 24 keys,")
    expect run_command("follow in.json --svg out.svg --tolerance 999").stderr
      .starts_with("tail: 1 key,")
    expect run_command("follow in.json --svg out.svg --tolerance {each("-1", "nan")}").exit_code
      == 2
  })
}

test "the default tolerance is 1% of the canvas's longer side" with scenarios {
  with_tool(() => {
    write_scene(each(Sample { ..hopping, width: 900 }, Sample { ..hopping, height: 900 }))
    by_default = run_command("follow in.json --svg out.svg")
    expect by_default.stderr.contains("within 9 px")
    expect by_default == run_command("follow in.json --svg out.svg --tolerance 9")
  })
}

test "a chain with few joints has the shape that it would with more" with scenarios {
  with_tool(() => {
    (widths, few, more) = each(
      ("[0, 30, 0]", "[180]", "[180, 0]"),
      ("[4, 4, 4, 4, 4, 40, 0]", "[180, 0, 0]", "[180, 0, 0, 0, 0, 0]"),
      ("[4, 4, 4, 4, 4, 40, 0]", "[180, 20, -35]", "[180, 0, 20, 0, -35, 0]"),
    )
    pictures = [few, more].map(bends => {
      tail = "\"length\": 100, \"bends\": {bends}, \"widths\": {widths}, \"tip_fill\": \"white\""
      write_scene(Sample { tail })
      (table, svg) = followed("")
      expect table.contains("tail,0,generated,,,,{bends[1..bends.size - 1].replace(" ", "")}\n")
      svg
    })

    expect pictures[0] == pictures[1]
  })
}

// She keys the tail beyond the limit on frame 0, and at the limit as the body twists on frame 24.
const overbent = Sample {
  frames: 48,
  tail: `"length": 100, "bends": [0], "stiffness": 0.4`,
  keys: [
    moving(0, ""),
    moving(20, ""),
    moving(24, `"angle": 90`),
    moving(28, ""),
    posing("tail", 0, [200.0]),
    posing("tail", 24, [150.0]),
  ],
}

test "one pose beyond the limit doesn't loosen it for the rest of the loop" with scenarios {
  with_tool(() => {
    write_scene(overbent)
    run = run_command("follow in.json --svg out.svg --tolerance 0")
    expect warnings_in(run) == [long_way("tail", 0, 1)]
    tail = plain.rows(run.stdout).filter(row => row.part == "tail")
    for row in tail {
      expect row.pose[0].abs() <= if 10 <= row.frame <= 38 { 150.0 } else { 200.0 }
    }

    // It still eases into her pose, and out of it.
    for frame in [47, 1] {
      expect tail.any(row => row.frame == frame and row.pose[0] > 190.0)
    }
  })
}

test "follow warns of a bend that goes the long way round, and keeps it" with scenarios {
  with_tool(() => {
    keys: List<Text> = [posing("tail", 0, [180.0, 0.0]), posing("tail", 1, [-170.0, 180.0])]
    write_scene(Sample { frames: 2, tail: `"length": 100, "bends": [180, 0]`, keys })
    run = run_command("follow in.json --svg out.svg")
    expect warnings_in(run) == [long_way("tail", 1, 1)]
    expect run.stdout == """
      part,frame,source,x,y,angle,bend1,bend2
      tail,0,artist,,,,180,0
      tail,1,artist,,,,-170,180
      tail,2,artist,,,,180,0

      """
  })
}

test "follow warns of a chain that's pinned across a capsule" with scenarios {
  with_tool(() => {
    write_scene(pinned)
    run = run_command("follow in.json --svg out.svg --table keys.csv")
    expect warnings_in(run) == ["tail: stuck across a solid of body"] and run.stdout == ""

    // This one is swept off the capsule's end.
    write_scene(Sample { ..pinned, solids: `{"at": [55, -20], "to": [70, 45], "radius": 15}` })
    expect warnings_in(run_command("follow in.json --svg out.svg")) == []
  })
}

test "follow and redo warn of a chain that's folded double inside a capsule" with scenarios {
  with_tool(() => {
    folded = Sample {
      at: [240, 150],
      solids: `{"at": [-50, 0], "to": [50, 0], "radius": 30}`,
      tail: `"at": [40, -35], "length": 100, "bends": [135, 0, 0, 0]`,
    }

    write_scene(folded)
    run = run_command("follow in.json --svg out.svg")
    expect run.stdout == """
      part,frame,source,x,y,angle,bend1,bend2,bend3,bend4
      tail,0,generated,,,,5.57,150,-2.84,4.03
      tail,24,generated,,,,5.57,150,-2.84,4.03

      """
    expect warnings_in(run)
      == ["tail: stuck inside a solid of body", "tail: bend 2 is stuck at its limit"]
    expect redone(folded, run.stdout) == run
  })
}

test "follow warns of a chain that runs through two overlapping circles" with scenarios {
  with_tool(() => {
    circles = `{"at": [-80, -25], "radius": 40}, {"at": [-80, 25], "radius": 40}`
    tail = `"length": 160, "bends": [180, 0, 0, 0, 0, 0, 0, 0]`
    write_scene(Sample { at: [240, 150], solids: circles, tail })
    run = run_command("follow in.json --svg out.svg")
    pose = [182.61, -0.06, -0.64, 10.47, -65.77, 10.47, -4.72, 0.0]
    expect plain.rows(run.stdout)
      == [0, 24].map(frame => Row { part: "tail", frame, source: "generated", pose })
    expect warnings_in(run) == ["tail: stuck inside a solid of body"]
  })
}

test "a chain that doesn't slide isn't called stuck, even if wind folds it" with scenarios {
  with_tool(() => {
    tail = `"length": 100, "bends": [10], "stiffness": 0, "wind": [-300, 100], "slides": false`
    write_scene(Sample { tail })
    run = run_command("follow in.json --svg out.svg")
    expect run.stdout == tail_table([(0, 160.0), (24, 160.0)])
    expect run.stderr.starts_with("tail: 1 key, settled") and warnings_in(run) == []
  })
}

test "for any scene, the table has her keys and closes, and the picture plays it" (sketch: Sketch)
    with scenarios {
  with_tool(() => {
    write_file("in.json", sketch.json())
    (table, svg) = followed("")
    rows = plain.rows(table)
    frames = sketch.frames

    // Her keys are all there, to the last digit, and no others are called hers.
    hers = sketch.rows().map(row => Row { ..row, frame: row.frame % frames })
    marked = rows.filter(row => row.source == "artist" and row.frame < frames)
    expect marked.size == hers.size and hers.all(row => marked.has(row))

    openings = rows.filter(row => row.frame == 0)
    expect rows.filter(row => row.frame == frames)
      == openings.map(row => Row { ..row, frame: frames })

    drawn = scene.parse(sketch.json())
    for chain in drawn.chains { expect openings.any(row => row.part == chain.name) }
    for row in rows.filter(row => row.source != "artist") {
      expect row.source == "generated" and drawn.chains.any(chain => chain.name == row.part)
      expect row.pose.all(bend => bend.to_fixed(2).to_float() == bend)
    }

    viewer.expect_plays(drawn, rows, svg)
    write_file("keys.csv", table)
    expect run_command("play in.json keys.csv --svg again.svg") == CommandResult {}
    expect read_file("again.svg") == svg
  })
}

test "for any scene, no point of the picture drifts further than the tolerance" (
  sketch: Sketch,
  tolerance: u8,
) with scenarios {
  with_tool(() => {
    write_file("in.json", sketch.json())
    drawn = scene.parse(sketch.json())
    full = viewer.figures(drawn, followed("--tolerance 0").1)
    thinned = viewer.figures(drawn, followed("--tolerance {tolerance}").1)
    for at, figure in full {
      if figure.fill == "none" {
        expect thinned[at] == figure  // Only the bones' shapes have no fill.
        continue
      }

      for frame in 0..=sketch.frames {
        drift = plain.furthest_apart(figure.spots(frame), thinned[at].spots(frame))
        expect drift <= F64(tolerance) + viewer.rounding
      }
    }
  })
}
