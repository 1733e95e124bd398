// Tests of `play`: what it draws from a table, and what it warns of.
import random
import server/scenarios { CommandResult, read_file, run_command, write_file }
import ./fixtures { edited, leaping }
import ../main { differs, failed, saved_picture, with_tool, write_scene }
import ../plain { Row }
import ../samples { Sample, leap }
import ../scene
import ../sketches { Sketch }
import ../viewer

test "the table alone plays the same picture, and an edit changes it" with scenarios {
  with_tool(() => {
    keys = run_command("follow in.json --svg first.svg").stdout
    write_file("keys.csv", keys)
    expect run_command("play in.json keys.csv --svg again.svg") == CommandResult {}
    expect read_file("again.svg") == read_file("first.svg")

    write_file("keys.csv", keys.replace("generated,,,,1", "generated,,,,2"))
    expect run_command("play in.json keys.csv --svg again.svg") == CommandResult {}
    expect read_file("again.svg") != read_file("first.svg")
  })
}

test "play refuses a broken table, and never overwrites its inputs" with scenarios {
  with_tool(() => {
    write_file("keys.csv", run_command("follow in.json --svg out.svg").stdout + "tail,3\n")
    expect run_command("play in.json keys.csv --svg out.svg").exit_code == 1
    expect run_command("play in.json keys.csv --svg {each("keys.csv", "in.json")}").exit_code == 2
  })
}

// Plays a table, checks that the picture shows it, and returns the warnings.
fn warnings_on_playing(sample: Sample, table: Str) -> List<Text> {
  write_scene(sample)
  write_file("keys.csv", table)
  run = run_command("play in.json keys.csv --svg out.svg")
  expect run.exit_code == 0 and run.stdout == "" and read_file("keys.csv") == table
  viewer.expect_plays(sample.scene(), plain.rows(table), saved_picture())
  run.stderr.lines().map(line => copy line)
}

test "play says where her keys are extra, changed or missing" with scenarios {
  with_tool(() => {
    expect warnings_on_playing(leaping, edited) == [differs("tail", 9)]
    higher = Sample { ..leaping, keys: leap(12, `"y": -80`) }
    expect warnings_on_playing(higher, edited) == [differs("body", 12), differs("tail", 9)]

    unedited = edited.replace("tail,9,artist,,,,215\n", "")
    expect warnings_on_playing(leaping, unedited) == []
    expect warnings_on_playing(higher, unedited) == [differs("body", 12)]
    missing =
      unedited.replace("body,12,artist,0,-60,0,\n", each("", "body,12,generated,0,-60,0,\n"))
    expect warnings_on_playing(leaping, missing) == [differs("body", 12)]
  })
}

test "a key is hers if its opening row or its closing row says so" with scenarios {
  with_tool(() => {
    frame = each(0, 24)
    table = edited
      .replace("body,{frame},artist", "body,{frame},generated")
      .replace("tail,{frame},generated", "tail,{frame},artist")
    expect warnings_on_playing(leaping, table) == [differs("tail", 0)]
  })
}

test "play says if the table is from a shorter loop, and refuses one from a longer" with scenarios {
  with_tool(() => {
    longer = Sample { ..leaping, frames: 30 }
    ending = "the table ends on frame 24, but the loop ends on frame 30"
    expect warnings_on_playing(longer, edited)
      == [differs("body", 24), differs("tail", 9), copy ending]

    unkeyed = Sample { frames: 30 }
    opening = "part,frame,source,x,y,angle,bend1\ntail,0,generated,,,,180\n"
    expect warnings_on_playing(unkeyed, opening + "tail,24,generated,,,,180\n") == [ending]
    expect warnings_on_playing(unkeyed, opening + "tail,30,generated,,,,180\n") == []
    expect warnings_on_playing(unkeyed, opening.replace(",0,", ",{each(24, 30)},")) == []

    write_scene(Sample { ..leaping, frames: 20 })
    write_file("keys.csv", edited)
    expect run_command("play in.json keys.csv --svg out.svg")
      == failed(1, "keys.csv: line 4: the frame is outside the loop")
  })
}

// Works out what `play` has to say about these rows, by comparing them on every frame.
fn warnings_for(sketch: Sketch, rows: [Row]) -> Text {
  drawn = scene.parse(sketch.json())
  names = drawn.bones.map(bone => "{bone.name}") + drawn.chains.map(chain => "{chain.name}")
  var said = ""
  for name in names {
    for frame in 0..sketch.frames {
      poses = [sketch.rows(), copy rows].map(listed => {
        listed
          .first_where(
            row => row.part == name
              and row.source == "artist"
              and row.frame % sketch.frames == frame
          )
          .map(row => copy row.pose)
      })

      if poses[0] != poses[1] {
        said.add(differs(name.replace("\n", `\x0a`), frame) + "\n")
        break
      }
    }
  }

  if rows.any(row => row.frame == 0) and not rows.any(row => row.frame == sketch.frames) {
    last = rows.map(row => row.frame).max() else 0
    said.add("the table ends on frame {last}, but the loop ends on frame {sketch.frames}\n")
  }

  said
}

test "play draws any table that she writes, and none of the scene's own keys" (
  sketch: Sketch,
  seed: u64,
) with scenarios {
  var rng = random.new(seed)
  var rows = sketch.rows().filter(_ => rng.below(4) > 0)
  rng.shuffle(edit rows)
  for edit row in rows {
    if rng.below(2) == 0 { row.source = "generated" }
    for edit value in row.pose { value += (rng.float() - 0.5) * 90.0 }
  }

  with_tool(() => {
    write_file("in.json", sketch.json())
    write_file("keys.csv", sketch.table(rows))
    expect run_command("play in.json keys.csv --svg out.svg")
      == CommandResult { stderr: warnings_for(sketch, rows) }
    viewer.expect_plays(scene.parse(sketch.json()), rows, saved_picture())
  })
}

test "for any scene, play warns of just the parts whose artist rows were edited" (
  sketch: Sketch,
  seed: u64,
) with scenarios {
  var rng = random.new(seed), rows = List<Row>()
  for hers in sketch.rows() {
    var row = copy hers
    match rng.below(12) {
      0 => continue
      1 => row.source = "generated"
      2 => row.pose[rng.below(row.pose.size)] += 1e-9
      3 => row.frame = rng.below(sketch.frames + 1)
      else => {}
    }

    is_taken = rows.any(other => {
      other.part == row.part and other.frame % sketch.frames == row.frame % sketch.frames
    })

    if is_taken { continue }
    if rng.below(4) == 0 { rows.push(Row { ..row, source: "generated" }) }
    rows.push(row)
  }

  rng.shuffle(edit rows)
  with_tool(() => {
    write_file("in.json", sketch.json())
    write_file("keys.csv", sketch.table(rows))
    expect run_command("play in.json keys.csv --svg out.svg")
      == CommandResult { stderr: warnings_for(sketch, rows) }
  })
}
