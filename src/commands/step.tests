// Tests of `--step`, with `follow` and with `redo`.
import server/scenarios { CommandResult, read_file, run_command, write_file }
import ./fixtures { at_rest, ear_rows, eared, still, swaying, table_of, tail_table }
import ../main { failed, redone, saved_picture, with_tool, write_scene }
import ../plain
import ../rework { Rework }
import ../samples { Sample, leap, moving, posing }
import ../sketches { Sketch }
import ../viewer

// Checks that the count is the line just before the one about the tolerance.
fn expect_on_step(run: CommandResult, on_step: Int, total: Int) {
  expect run.exit_code == 0
  expect run.stderr.contains(
    "\non the step: {on_step} of {total} chain keys\nevery frame is within"
  )
}

test "--step puts follow's keys on its frames, and still thins them" with scenarios {
  with_tool(() => {
    write_scene(Sample { keys: [posing("tail", 12, [220.0])] })
    follow = "follow in.json --svg out.svg --step"
    fours = run_command("{follow} 4")
    expect fours.stdout
      == tail_table([(0, 180.0), (4, 182.96), (12, 220.0), (20, 182.96), (24, 180.0)], hers: [12])
    expect_on_step(fours, 4, 4)

    closer = run_command("{follow} 4 --tolerance 2")
    expect closer.stdout
      == tail_table(
        [
          (0, 180.0),
          (4, 182.96),
          (8, 204.95),
          (12, 220.0),
          (16, 204.95),
          (20, 182.96),
          (24, 180.0),
        ],
        hers: [12],
      )
    expect_on_step(closer, 6, 6)

    ones = run_command("{follow} 1")
    expect ones.stdout
      == tail_table([(0, 180.0), (3, 180.45), (12, 220.0), (21, 180.45), (24, 180.0)], hers: [12])
    expect_on_step(ones, 4, 4)
    expect run_command("follow in.json --svg out.svg") == CommandResult {
      stdout: ones.stdout,
      stderr: "tail: 4 keys, settled in 2 cycles\nevery frame is within 4 px of the full motion\n",
    }
  })
}

test "--step puts redo's keys on its frames" with scenarios {
  with_tool(() => {
    table = tail_table(
      [(0, 170.0), (5, 200.0), (8, 215.0), (17, 190.0), (20, 160.0), (24, 170.0)],
      hers: [8, 20],
    )
    run = redone(still, table, "--step 4")
    expect run.stdout
      == tail_table(
        [
          (0, 170.12),
          (4, 200.35),
          (8, 215.0),
          (12, 200.35),
          (16, 170.12),
          (20, 160.0),
          (24, 170.12),
        ],
        hers: [8, 20],
      )
    expect_on_step(run, 6, 6)

    level = tail_table([0, 4, 7, 13, 18, 24].map(frame => (frame, 180.0)))
    ranged = redone(still, level, "--frames 5-15 --step 2")
    expect ranged.stdout == tail_table([0, 4, 18, 24].map(frame => (frame, 180.0)))
    expect_on_step(ranged, 3, 3)
  })
}

test "--step leaves a key off the step sooner than add another outside the range" with scenarios {
  with_tool(() => {
    leaps = Sample { keys: leap(8, `"y": -60`) }
    table = tail_table([(0, 180.0), (8, 170.0), (12, 180.0), (24, 180.0)])
    keyed = ["", "--step 2"].map(step => {
      rows = plain.rows(redone(leaps, table, "--frames 5-12 {step}").stdout)
      rows.filter(row => row.part == "tail").map(row => row.frame)
    })

    (unstepped, twos) = (keyed[0], keyed[1])
    expect unstepped == [0, 5, 6, 9, 11, 15, 24]
    expect twos.count(frame => 0 < frame < 5 or 12 < frame < 24) == 1
    expect twos.filter(frame => frame % 2 == 1) == [5]
  })
}

test "the count has every chain's keys once, and no bone's" with scenarios {
  with_tool(() => {
    bone = moving(5, "")
    table = table_of(swaying + ear_rows + ["ear,15,generated,,,,270", "ear,24,artist,,,,270"])
    run = redone(Sample { ..eared, keys: [bone] }, table, "--only tail --step 5")
    expect run.stdout.contains("ear,3,generated,,,,260\near,7,generated,,,,281.125\n")
    expect_on_step(run, 3, 5)
  })
}

test "--step is from 1 to the loop's length, and isn't for play" with scenarios {
  with_tool(() => {
    write_scene(still)
    write_file("keys.csv", table_of(at_rest))
    command = "{each("follow in.json", "redo in.json keys.csv")} --svg out.svg --table new.csv"
    for step in ["0", "25", "-1", "4000000000"] {
      expect run_command("{command} --step {step}") == failed(2, "--step must be from 1 to 24")
    }

    malformed = ["", "2.5", "two", "1e1", "9".repeat(30)].map(step => "{command} --step {step}")
    for line in malformed + ["play in.json keys.csv --svg out.svg --step 2"] {
      run = run_command(line)
      expect run.exit_code == 2 and run.stdout == "" and run.stderr.contains("--step")
    }

    expect read_file("out.svg") is none and read_file("new.csv") is none
    expect_on_step(run_command("{command} --step {each(7, 24)}"), 1, 1)
  })
}

test "for any scene, the step moves keys but not the motion, and a step of 1 moves none" (
  sketch: Sketch,
  seed: u64,
  quarter_pixels: u8,
) with scenarios {
  with_tool(() => {
    work = Rework(sketch, seed)
    if work.disagreement() is not none { return }
    write_file("in.json", sketch.json_with(work.posed))
    write_file("keys.csv", sketch.table(work.table))
    tolerance = F64(quarter_pixels) / 4.0
    command = each("follow in.json", "redo in.json keys.csv {work.options()}")
    line = "{command} --svg out.svg --cycles 2 --tolerance"
    full = plain.rows(run_command("{line} 0").stdout)
    unstepped = run_command("{line} {tolerance}")
    drawing = saved_picture()
    ones = run_command("{line} {tolerance} --step 1")
    expect ones.stdout == unstepped.stdout and saved_picture() == drawing
    expect ones.stderr.lines().filter(said => not said.starts_with("on the step: "))
      == unstepped.stderr.lines()

    run = run_command("{line} {tolerance} --step {work.step}")
    rows = plain.rows(run.stdout)
    viewer.expect_plays(work.scene, rows, saved_picture())
    others = full + plain.rows(unstepped.stdout)
    for row in rows {
      expect others.all(other => other.part != row.part or other.frame != row.frame or other == row)
    }

    for chain in work.scene.chains {
      expect work.drift(chain, rows, full) <= tolerance + 1e-9
      if command.starts_with("follow") { continue }
      outside = [rows, plain.rows(unstepped.stdout)].map(table => {
        table.count(
          row => row.part == chain.name and not work.redoes(chain, row.frame % sketch.frames)
        )
      })

      expect outside[0] <= outside[1]
    }

    keys = rows.filter(row => sketches.is_chain(row.part) and row.frame < sketch.frames)
    count = "{keys.count(row => row.frame % work.step == 0)} of {keys.size}"
    expect run.stderr.contains("on the step: {count} chain keys\nevery frame is within")
  })
}
