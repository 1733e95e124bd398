// These tests run the real main on a simulated machine.
import random
import sim
import tasks
import server/scenarios { CommandResult, read_file, run_command, write_file }
import ./plain { Row }
import ./rework { Rework, row_on }
import ./samples { Sample, hopping, leap, moving, one_joint, posing }
import ./sketches { Sketch }
import ./viewer

fn with_tool(steps: fn()) {
  scenarios.run(main, autostart: false, () => {
    write_scene(hopping)
    steps()
  })
}

fn write_scene(sample: Sample) { write_file("in.json", sample.json()) }

fn failed(exit_code: u8, message: Str) -> CommandResult {
  CommandResult { exit_code, stderr: "tails: {message}\n" }
}

test "follow saves a picture" with scenarios {
  with_tool(() => {
    expect run_command("follow in.json --svg out.svg").exit_code == 0
    expect read_file("out.svg") is some(saved) and saved.starts_with("<svg ")
  })
}

test "each kind of failure has its exit code, and saves nothing" with scenarios {
  with_tool(() => {
    write_file("open.json", Sample { ..hopping, keys: leap(24, `"y": -60`) }.json())
    expect run_command("follow open.json --svg out.svg")
      == failed(1, "open.json: body, frame 24: the loop's last pose has to equal its first")
    expect run_command("follow x --svg out.svg") == failed(2, `"x": no such file or folder`)
    expect run_command("follow in.json").exit_code == 2
    expect run_command("follow in.json --svg nowhere/out.svg").exit_code == 3
    expect read_file("out.svg") is none
  })
}

test "no output overwrites the scene, or the other output" with scenarios {
  with_tool(() => {
    expect run_command("follow in.json --svg ./in.json")
      == failed(2, "saving ./in.json would overwrite in.json")
    expect run_command("follow in.json --svg out.svg --table in.json").exit_code == 2
    expect run_command("follow in.json --svg out --table ./out")
      == failed(2, "saving ./out would overwrite out")
    expect read_file("in.json") == hopping.json()
  })
}

test "the picture stays if the table can't be saved" with scenarios {
  with_tool(() => {
    expect run_command("follow in.json --svg out.svg --table nowhere/out.csv").exit_code == 3
    expect saved_picture().ends_with("</svg>\n")
  })
}

// A tail of one joint, on a body that leaps.
const leaping = Sample { ..hopping, tail: one_joint }

// A table for that scene, in which she has posed the tail on frame 9.
const edited = """
  part,frame,source,x,y,angle,bend1
  body,0,artist,0,0,0,
  body,12,artist,0,-60,0,
  body,24,artist,0,0,0,
  tail,0,generated,,,,180
  tail,9,artist,,,,215
  tail,24,generated,,,,180

  """

fn table_is_in_the_way() -> CommandResult {
  failed(2, "keys.csv already exists; add --force to replace it")
}

test "follow keeps a table that exists, and saves nothing" with scenarios {
  with_tool(() => {
    table = each(edited[..], "")
    write_scene(leaping)
    write_file("keys.csv", table)
    expect run_command("follow in.json --svg out.svg --table keys.csv") == table_is_in_the_way()
    expect read_file("keys.csv") == table
    expect read_file("out.svg") is none
  })
}

test "--force replaces the table, but never the scene or the picture" with scenarios {
  with_tool(() => {
    write_scene(leaping)
    write_file("keys.csv", edited)
    forced = "follow in.json --svg out.svg --force --table"
    expect run_command("{forced} keys.csv").exit_code == 0
    expect read_file("keys.csv") == run_command("follow in.json --svg out.svg").stdout

    drawn = saved_picture()
    hers = each("in.json", "out.svg")
    expect run_command("{forced} ./{hers}") == failed(2, "saving ./{hers} would overwrite {hers}")
    expect read_file("in.json") == leaping.json() and saved_picture() == drawn
  })
}

test "a picture is never given a table's name, even with --force" with scenarios {
  with_tool(() => {
    write_scene(leaping)
    write_file("keys.csv", edited)
    write_file("t.csv", edited)
    command = each(
      "follow in.json",
      "follow in.json --force --table new",
      "play in.json keys.csv",
      "redo in.json keys.csv --force --table new",
    )
    name = each("t.csv", "NEW.CSV", "new.svg.Csv", ".csv")
    before = read_file(name)
    expect run_command("{command} --svg {name}") == failed(2, "{name} is a table's name")
    expect read_file(name) == before and read_file("new") is none
    expect run_command("{command} --svg {name}.svg").exit_code == 0
  })
}

test "the other refusals come before the one for a table's name" with scenarios {
  with_tool(() => {
    write_file("keys.csv", edited)
    write_file("bad.json", "[")
    expect run_command("follow bad.json --svg t.csv").exit_code == 1
    expect run_command("follow x --svg t.csv") == failed(2, `"x": no such file or folder`)
    expect run_command("follow in.json --svg t.csv --table keys.csv") == table_is_in_the_way()
    command = each("play", "redo")
    expect run_command("{command} in.json keys.csv --svg t.csv").exit_code == 1
    expect run_command("{command} in.json keys.csv --svg keys.csv")
      == failed(2, "saving keys.csv would overwrite keys.csv")
  })
}

test "of two runs that save the same new table at once, one is refused" with scenarios {
  with_tool(() => {
    write_scene(leaping)
    follow = "follow in.json --svg out.svg --table keys.csv --cycles 2 --tolerance"
    scenarios.check_concurrent("{follow} 0", "{follow} 999", reads: [
      "play in.json keys.csv --svg /dev/stdout",
    ])
  })
}

test "a table that she saves while follow is running is kept" with scenarios {
  with_tool(() => {
    write_scene(leaping)
    operation = each(1..=60)
    (run, saved) = sim.pause_at_file_operation(
      operation,
      1m,
      () => run_command("follow in.json --svg out.svg --table keys.csv --cycles 2"),
      _ => {
        was_free = read_file("keys.csv") is none
        write_file("keys.csv", edited)
        was_free
      },
    )

    if operation == 60 { expect saved is none }  // So no operation was left out.
    was_free = saved else return
    expect read_file("keys.csv") == edited
    if was_free { expect run == table_is_in_the_way() } else { expect run.exit_code == 0 }
  })
}

test "a damaged scene is drawn or refused" (position: u16, new_byte: u8?) {
  var input = hopping.json().into_bytes()
  index = Int(position) % input.size
  if new_byte is some(byte) { input[index] = byte } else { input.truncate(index) }
  rig = Rig(scene.parse(input)) catch _ { return }
  expect not picture.svg(rig).contains("NaN")
}

test "follow says whether each chain settled" with scenarios {
  with_tool(() => {
    expect run_command("follow in.json --svg out.svg").stderr.contains(" keys, settled in ")
    expect run_command("follow in.json --svg out.svg --cycles 2").stderr
      .contains("hadn't settled after 2")
    expect run_command("follow in.json --svg out.svg --cycles 1").exit_code == 2
  })
}

test "the tolerance decides how many keys are left" with scenarios {
  with_tool(() => {
    expect run_command("follow in.json --svg out.svg").stderr.contains("within 4 px")
    expect run_command("follow in.json --svg out.svg --tolerance 0").stderr
      .starts_with("tail: 24 keys,")
    expect run_command("follow in.json --svg out.svg --tolerance 999").stderr
      .starts_with("tail: 1 key,")
    expect run_command("follow in.json --svg out.svg --tolerance {each("-1", "nan")}").exit_code
      == 2
  })
}

test "the default tolerance is 1% of the canvas's longer side" with scenarios {
  with_tool(() => {
    write_scene(each(Sample { ..hopping, width: 900 }, Sample { ..hopping, height: 900 }))
    by_default = run_command("follow in.json --svg out.svg")
    expect by_default.stderr.contains("within 9 px")
    expect by_default == run_command("follow in.json --svg out.svg --tolerance 9")
  })
}

test "the table is printed or saved, and each part ends as it begins" with scenarios {
  with_tool(() => {
    printed = run_command("follow in.json --svg out.svg").stdout
    expect run_command("follow in.json --svg out.svg --table out.csv").stdout == ""
    expect read_file("out.csv") == printed
    for part in ["body", "tail"] {
      rows = printed.lines().filter(line => line.starts_with(part))
      expect rows[0].starts_with("{part},0,")
      expect rows[rows.size - 1] == rows[0].replace("{part},0,", "{part},24,")
    }
  })
}

test "the table alone plays the same picture, and an edit changes it" with scenarios {
  with_tool(() => {
    keys = run_command("follow in.json --svg first.svg").stdout
    write_file("keys.csv", keys)
    expect run_command("play in.json keys.csv --svg again.svg") == CommandResult {}
    expect read_file("again.svg") == read_file("first.svg")

    write_file("keys.csv", keys.replace("generated,,,,1", "generated,,,,2"))
    expect run_command("play in.json keys.csv --svg again.svg") == CommandResult {}
    expect read_file("again.svg") != read_file("first.svg")
  })
}

test "play refuses a broken table, and never overwrites its inputs" with scenarios {
  with_tool(() => {
    write_file("keys.csv", run_command("follow in.json --svg out.svg").stdout + "tail,3\n")
    expect run_command("play in.json keys.csv --svg out.svg").exit_code == 1
    expect run_command("play in.json keys.csv --svg {each("keys.csv", "in.json")}").exit_code == 2
  })
}

// Plays a table, checks that the picture shows it, and returns the warnings.
fn warnings_on_playing(sample: Sample, table: Str) -> List<Text> {
  write_scene(sample)
  write_file("keys.csv", table)
  run = run_command("play in.json keys.csv --svg out.svg")
  expect run.exit_code == 0 and run.stdout == "" and read_file("keys.csv") == table
  viewer.expect_plays(sample.scene(), plain.rows(table), saved_picture())
  run.stderr.lines().map(line => copy line)
}

fn differs(part: Str, frame: Int) -> Text {
  "{part}: the table differs from the scene on frame {frame}"
}

test "play says where her keys are extra, changed or missing" with scenarios {
  with_tool(() => {
    expect warnings_on_playing(leaping, edited) == [differs("tail", 9)]
    higher = Sample { ..leaping, keys: leap(12, `"y": -80`) }
    expect warnings_on_playing(higher, edited) == [differs("body", 12), differs("tail", 9)]

    unedited = edited.replace("tail,9,artist,,,,215\n", "")
    expect warnings_on_playing(leaping, unedited) == []
    expect warnings_on_playing(higher, unedited) == [differs("body", 12)]
    missing =
      unedited.replace("body,12,artist,0,-60,0,\n", each("", "body,12,generated,0,-60,0,\n"))
    expect warnings_on_playing(leaping, missing) == [differs("body", 12)]
  })
}

test "a key is hers if its opening row or its closing row says so" with scenarios {
  with_tool(() => {
    frame = each(0, 24)
    table = edited
      .replace("body,{frame},artist", "body,{frame},generated")
      .replace("tail,{frame},generated", "tail,{frame},artist")
    expect warnings_on_playing(leaping, table) == [differs("tail", 0)]
  })
}

test "play says if the table is from a shorter loop, and refuses one from a longer" with scenarios {
  with_tool(() => {
    longer = Sample { ..leaping, frames: 30 }
    ending = "the table ends on frame 24, but the loop ends on frame 30"
    expect warnings_on_playing(longer, edited)
      == [differs("body", 24), differs("tail", 9), copy ending]

    unkeyed = Sample { frames: 30 }
    opening = "part,frame,source,x,y,angle,bend1\ntail,0,generated,,,,180\n"
    expect warnings_on_playing(unkeyed, opening + "tail,24,generated,,,,180\n") == [ending]
    expect warnings_on_playing(unkeyed, opening + "tail,30,generated,,,,180\n") == []
    expect warnings_on_playing(unkeyed, opening.replace(",0,", ",{each(24, 30)},")) == []

    write_scene(Sample { ..leaping, frames: 20 })
    write_file("keys.csv", edited)
    expect run_command("play in.json keys.csv --svg out.svg")
      == failed(1, "keys.csv: line 4: the frame is outside the loop")
  })
}

test "a crash or a failing disk leaves the old picture or the new one" with scenarios {
  with_tool(() => {
    write_file("keys.csv", "part,frame,source,x,y,angle,bend1,bend2,bend3,bend4\n")
    write_file("out.svg", "an earlier picture")
    scenarios.check_all_or_nothing("play in.json keys.csv --svg out.svg")
  })
}

// Runs `follow` on in.json, and returns the table and the picture.
fn followed(options: Str) -> (Text, Text) {
  run = run_command("follow in.json --svg out.svg --cycles 2 {options}")
  expect run.exit_code == 0
  (run.stdout, saved_picture())
}

fn saved_picture() -> Text { read_file("out.svg") else panic("the picture wasn't saved") }

test "one pose beyond the limit doesn't loosen it for the rest of the loop" with scenarios {
  with_tool(() => {
    write_scene(overbent)
    run = run_command("follow in.json --svg out.svg --tolerance 0")
    expect warnings_in(run) == [long_way("tail", 0, 1)]
    tail = plain.rows(run.stdout).filter(row => row.part == "tail")
    for row in tail {
      expect row.pose[0].abs() <= if 10 <= row.frame <= 38 { 150.0 } else { 200.0 }
    }

    // It still eases into her pose, and out of it.
    for frame in [47, 1] {
      expect tail.any(row => row.frame == frame and row.pose[0] > 190.0)
    }
  })
}

// She keys the tail beyond the limit on frame 0, and at the limit as the body twists on frame 24.
const overbent = Sample {
  frames: 48,
  tail: `"length": 100, "bends": [0], "stiffness": 0.4`,
  keys: [
    moving(0, ""),
    moving(20, ""),
    moving(24, `"angle": 90`),
    moving(28, ""),
    posing("tail", 0, [200.0]),
    posing("tail", 24, [150.0]),
  ],
}

// Returns what `follow` says after its summary.
fn warnings_in(run: CommandResult) -> List<Text> {
  expect run.exit_code == 0
  (_, some(rest)) = run.stderr.cut_text(" of the full motion\n") else panic("there's no summary")
  rest.lines().map(line => copy line)
}

fn long_way(chain: Str, frame: Int, bend: Int) -> Text {
  "{chain}, frame {frame}: bend {bend} is more than half a turn from its rest"
}

test "follow warns of a bend that goes the long way round, and keeps it" with scenarios {
  with_tool(() => {
    keys: List<Text> = [posing("tail", 0, [180.0, 0.0]), posing("tail", 1, [-170.0, 180.0])]
    write_scene(Sample { frames: 2, tail: `"length": 100, "bends": [180, 0]`, keys })
    run = run_command("follow in.json --svg out.svg")
    expect warnings_in(run) == [long_way("tail", 1, 1)]
    expect run.stdout == """
      part,frame,source,x,y,angle,bend1,bend2
      tail,0,artist,,,,180,0
      tail,1,artist,,,,-170,180
      tail,2,artist,,,,180,0

      """
  })
}

const pinned = Sample {
  solids: `{"at": [20, -100], "to": [20, 60], "radius": 25}`,
  tail: `"length": 120, "bends": [0, 0, 0]`,
}

test "follow warns of a chain that's pinned across a capsule" with scenarios {
  with_tool(() => {
    write_scene(pinned)
    run = run_command("follow in.json --svg out.svg --table keys.csv")
    expect warnings_in(run) == ["tail: stuck across a solid of body"] and run.stdout == ""

    // This one is swept off the capsule's end.
    write_scene(Sample { ..pinned, solids: `{"at": [55, -20], "to": [70, 45], "radius": 15}` })
    expect warnings_in(run_command("follow in.json --svg out.svg")) == []
  })
}

test "follow and redo warn of a chain that's folded double inside a capsule" with scenarios {
  with_tool(() => {
    folded = Sample {
      at: [240, 150],
      solids: `{"at": [-50, 0], "to": [50, 0], "radius": 30}`,
      tail: `"at": [40, -35], "length": 100, "bends": [135, 0, 0, 0]`,
    }

    write_scene(folded)
    run = run_command("follow in.json --svg out.svg")
    expect run.stdout == """
      part,frame,source,x,y,angle,bend1,bend2,bend3,bend4
      tail,0,generated,,,,5.57,150,-2.84,4.03
      tail,24,generated,,,,5.57,150,-2.84,4.03

      """
    expect warnings_in(run)
      == ["tail: stuck inside a solid of body", "tail: bend 2 is stuck at its limit"]
    expect redone(folded, run.stdout) == run
  })
}

test "follow warns of a chain that runs through two overlapping circles" with scenarios {
  with_tool(() => {
    circles = `{"at": [-80, -25], "radius": 40}, {"at": [-80, 25], "radius": 40}`
    tail = `"length": 160, "bends": [180, 0, 0, 0, 0, 0, 0, 0]`
    write_scene(Sample { at: [240, 150], solids: circles, tail })
    run = run_command("follow in.json --svg out.svg")
    pose = [182.61, -0.06, -0.64, 10.47, -65.77, 10.47, -4.72, 0.0]
    expect plain.rows(run.stdout)
      == [0, 24].map(frame => Row { part: "tail", frame, source: "generated", pose })
    expect warnings_in(run) == ["tail: stuck inside a solid of body"]
  })
}

test "a chain with few joints has the shape that it would with more" with scenarios {
  with_tool(() => {
    (widths, few, more) = each(
      ("[0, 30, 0]", "[180]", "[180, 0]"),
      ("[4, 4, 4, 4, 4, 40, 0]", "[180, 0, 0]", "[180, 0, 0, 0, 0, 0]"),
      ("[4, 4, 4, 4, 4, 40, 0]", "[180, 20, -35]", "[180, 0, 20, 0, -35, 0]"),
    )
    pictures = [few, more].map(bends => {
      tail = "\"length\": 100, \"bends\": {bends}, \"widths\": {widths}, \"tip_fill\": \"white\""
      write_scene(Sample { tail })
      (table, svg) = followed("")
      expect table.contains("tail,0,generated,,,,{bends[1..bends.size - 1].replace(" ", "")}\n")
      svg
    })

    expect pictures[0] == pictures[1]
  })
}

test "for any scene, the table has her keys and closes, and the picture plays it" (sketch: Sketch)
    with scenarios {
  with_tool(() => {
    write_file("in.json", sketch.json())
    (table, svg) = followed("")
    rows = plain.rows(table)
    frames = sketch.frames

    // Her keys are all there, to the last digit, and no others are called hers.
    hers = sketch.rows().map(row => Row { ..row, frame: row.frame % frames })
    marked = rows.filter(row => row.source == "artist" and row.frame < frames)
    expect marked.size == hers.size and hers.all(row => marked.has(row))

    openings = rows.filter(row => row.frame == 0)
    expect rows.filter(row => row.frame == frames)
      == openings.map(row => Row { ..row, frame: frames })

    drawn = scene.parse(sketch.json())
    for chain in drawn.chains { expect openings.any(row => row.part == chain.name) }
    for row in rows.filter(row => row.source != "artist") {
      expect row.source == "generated" and drawn.chains.any(chain => chain.name == row.part)
      expect row.pose.all(bend => bend.to_fixed(2).to_float() == bend)
    }

    viewer.expect_plays(drawn, rows, svg)
    write_file("keys.csv", table)
    expect run_command("play in.json keys.csv --svg again.svg") == CommandResult {}
    expect read_file("again.svg") == svg
  })
}

test "for any scene, no point of the picture drifts further than the tolerance" (
  sketch: Sketch,
  tolerance: u8,
) with scenarios {
  with_tool(() => {
    write_file("in.json", sketch.json())
    drawn = scene.parse(sketch.json())
    full = viewer.figures(drawn, followed("--tolerance 0").1)
    thinned = viewer.figures(drawn, followed("--tolerance {tolerance}").1)
    for at, figure in full {
      if figure.fill == "none" {
        expect thinned[at] == figure  // Only the bones' shapes have no fill.
        continue
      }

      for frame in 0..=sketch.frames {
        drift = plain.furthest_apart(figure.spots(frame), thinned[at].spots(frame))
        expect drift <= F64(tolerance) + viewer.rounding
      }
    }
  })
}

test "play draws any table that she writes, and none of the scene's own keys" (
  sketch: Sketch,
  seed: u64,
) with scenarios {
  var rng = random.new(seed)
  var rows = sketch.rows().filter(_ => rng.below(4) > 0)
  rng.shuffle(edit rows)
  for edit row in rows {
    if rng.below(2) == 0 { row.source = "generated" }
    for edit value in row.pose { value += (rng.float() - 0.5) * 90.0 }
  }

  with_tool(() => {
    write_file("in.json", sketch.json())
    write_file("keys.csv", sketch.table(rows))
    expect run_command("play in.json keys.csv --svg out.svg")
      == CommandResult { stderr: warnings_for(sketch, rows) }
    viewer.expect_plays(scene.parse(sketch.json()), rows, saved_picture())
  })
}

test "for any scene, play warns of just the parts whose artist rows were edited" (
  sketch: Sketch,
  seed: u64,
) with scenarios {
  var rng = random.new(seed), rows = List<Row>()
  for hers in sketch.rows() {
    var row = copy hers
    match rng.below(12) {
      0 => continue
      1 => row.source = "generated"
      2 => row.pose[rng.below(row.pose.size)] += 1e-9
      3 => row.frame = rng.below(sketch.frames + 1)
      else => {}
    }

    is_taken = rows.any(other => {
      other.part == row.part and other.frame % sketch.frames == row.frame % sketch.frames
    })

    if is_taken { continue }
    if rng.below(4) == 0 { rows.push(Row { ..row, source: "generated" }) }
    rows.push(row)
  }

  rng.shuffle(edit rows)
  with_tool(() => {
    write_file("in.json", sketch.json())
    write_file("keys.csv", sketch.table(rows))
    expect run_command("play in.json keys.csv --svg out.svg")
      == CommandResult { stderr: warnings_for(sketch, rows) }
  })
}

// Works out what `play` has to say about these rows, by comparing them on every frame.
fn warnings_for(sketch: Sketch, rows: [Row]) -> Text {
  drawn = scene.parse(sketch.json())
  names = drawn.bones.map(bone => "{bone.name}") + drawn.chains.map(chain => "{chain.name}")
  var said = ""
  for name in names {
    for frame in 0..sketch.frames {
      poses = [sketch.rows(), copy rows].map(listed => {
        listed
          .first_where(
            row => row.part == name
              and row.source == "artist"
              and row.frame % sketch.frames == frame
          )
          .map(row => copy row.pose)
      })

      if poses[0] != poses[1] {
        said.add(differs(name.replace("\n", `\x0a`), frame) + "\n")
        break
      }
    }
  }

  if rows.any(row => row.frame == 0) and not rows.any(row => row.frame == sketch.frames) {
    last = rows.map(row => row.frame).max() else 0
    said.add("the table ends on frame {last}, but the loop ends on frame {sketch.frames}\n")
  }

  said
}

// A tail of one joint that rests at 180 degrees, on a body that never moves.
const still = Sample {}

fn table_of(rows: [Text]) -> Text {
  "part,frame,source,x,y,angle,bend1\n" + rows.map(row => "{row}\n").join("")
}

// Runs `redo`, and checks that it leaves its inputs alone, and saves nothing if it's refused.
fn redone(sample: Sample, table: Str, options: Str = "") -> CommandResult {
  redone_from_json(sample.json(), table, options)
}

fn redone_from_json(scene_text: Str, table: Str, options: Str) -> CommandResult {
  write_file("in.json", scene_text)
  write_file("keys.csv", table)
  before = [read_file("out.svg"), read_file("new.csv")]
  run = run_command("redo in.json keys.csv --svg out.svg {options}")
  expect read_file("in.json") == scene_text and read_file("keys.csv") == table
  if run.exit_code != 0 {
    expect [read_file("out.svg"), read_file("new.csv")] == before
  }

  run
}

fn disagree(chain: Str, frame: Int) -> CommandResult {
  failed(1, "{chain}, frame {frame}: the table and the scene disagree")
}

test "redo takes her poses from the table and the scene, and bones from the scene" with scenarios {
  with_tool(() => {
    keys: List<Text> = [moving(0, `"y": 10`), posing("tail", 18, [160.0])]
    run = redone(Sample { keys }, table_of([
      "body,0,artist,0,0,0,",
      "body,24,artist,0,0,0,",
      "tail,0,generated,,,,170",
      "tail,6,artist,,,,215.125",
      "tail,18,generated,,,,190",
      "tail,24,generated,,,,170",
    ]))
    expect warnings_in(run) == [differs("body", 0)]
    expect run.stdout == table_of([
      "body,0,artist,0,10,0,",
      "body,24,artist,0,10,0,",
      "tail,0,generated,,,,184.79",
      "tail,3,generated,,,,206.75",
      "tail,6,artist,,,,215.125",
      "tail,9,generated,,,,206.75",
      "tail,15,generated,,,,165.03",
      "tail,18,artist,,,,160",
      "tail,21,generated,,,,165.03",
      "tail,24,generated,,,,184.79",
    ])
  })
}

test "for any scene, redo makes what follow would if her rows were in the scene" (
  sketch: Sketch,
  seed: u64,
) with scenarios {
  // Each pose of a chain is in the scene, in the table or in both.
  var rng = random.new(seed)
  in_scene = sketch.rows().filter(row => not sketches.is_chain(row.part) or rng.below(2) == 0)
  in_table = sketch.rows().map(row => {
    is_stale = sketches.is_chain(row.part) and in_scene.has(row) and rng.below(2) == 0
    if is_stale {
      Row { ..row, source: "generated", pose: row.pose.map(_ => 7.0) }
    } else {
      row
    }
  })

  with_tool(() => {
    write_file("in.json", sketch.json())
    (table, svg) = followed("--tolerance 3")
    run = redone_from_json(
      sketch.json_with(in_scene),
      sketch.table(in_table),
      "--cycles 2 --tolerance 3",
    )
    expect run.exit_code == 0 and run.stdout == table and saved_picture() == svg
  })
}

test "redo refuses two different poses for one frame, and names the earliest" with scenarios {
  with_tool(() => {
    table =
      table_of(["tail,0,generated,,,,180", "tail,9,artist,,,,215", "tail,24,generated,,,,180"])
    expect redone(Sample { keys: [posing("tail", 9, [210.0])] }, table) == disagree("tail", 9)
    expect warnings_in(redone(Sample { keys: [posing("tail", 9, [215.0])] }, table)) == []

    both = Sample { keys: [posing("tail", 9, [210.0]), posing("tail", 24, [181.0])] }
    expect redone(both, table.replace("24,generated", "24,artist")) == disagree("tail", 0)
  })
}

test "redo refuses the tables that play does" with scenarios {
  with_tool(() => {
    row = each("tail,25,generated,,,,180", "ear,3,artist,,,,0", "tail,3", "body,3,artist,0,0,x,")
    run = redone(still, table_of([row]))
    expect run.exit_code == 1 and run == run_command("play in.json keys.csv --svg out.svg")
  })
}

test "redo warns of a table that ends early, and of a far bend in one" with scenarios {
  with_tool(() => {
    run = redone(still, table_of(["tail,0,generated,,,,180", "tail,20,artist,,,,400"]))
    expect warnings_in(run)
      == [long_way("tail", 20, 1), "the table ends on frame 20, but the loop ends on frame 24"]
    expect run.stdout.contains("tail,20,artist,,,,400\n")
  })
}

test "redo never replaces the table that it reads, and another only with --force" with scenarios {
  with_tool(() => {
    force = each("", "--force")
    expect redone(leaping, edited, "--table ./keys.csv {force}")
      == failed(2, "saving ./keys.csv would overwrite keys.csv")

    write_file("new.csv", "earlier")
    expect redone(leaping, edited, "--table new.csv")
      == failed(2, "new.csv already exists; add --force to replace it")
    expect redone(leaping, edited, "--table new.csv --force").stdout == ""
    expect read_file("new.csv") == redone(leaping, edited).stdout
  })
}

// That scene with an ear too, which is listed after the tail and rests at 270 degrees.
const eared = Sample { has_ear: true }

const swaying: List<Text> = [
  "tail,0,generated,,,,170",
  "tail,12,generated,,,,190",
  "tail,24,generated,,,,170",
]

const at_rest: List<Text> = ["tail,0,generated,,,,180", "tail,24,generated,,,,180"]

const ear_rows: List<Text> = [
  "ear,3,generated,,,,260",
  "ear,7,generated,,,,281.125",
  "ear,15,artist,,,,270",
]

test "--only redoes the chains that it names, and keeps the rest" with scenarios {
  with_tool(() => {
    kept = each(ear_rows[..], [])
    table = table_of(swaying + kept)
    run = redone(eared, table, "--only tail")
    expect run.stdout == table_of(at_rest + kept)
    expect run.stderr.starts_with("tail: 1 key, settled in 2 cycles\near: kept\n")
    viewer.expect_plays(eared.scene(), plain.rows(run.stdout), saved_picture())
    expect redone(eared, table, "--only ear --only tail --only ear") == redone(eared, table)
  })
}

test "--only refuses a name that's no chain's" with scenarios {
  with_tool(() => {
    name = each("body", "Tail")
    expect redone(still, table_of(at_rest), "--only tail --only {name}")
      == failed(2, "no chain is named {name}")
  })
}

test "a kept chain's poses in the scene have to be artist rows already" with scenarios {
  with_tool(() => {
    table = table_of(swaying + ear_rows)
    expect redone(
      Sample { ..eared, keys: [posing("ear", 15, [270.0])] },
      table,
      "--only tail",
    ).exit_code == 0
    (frame, bend) = each((3, 260.0), (4, 270.0), (15, 271.0))
    ear = posing("ear", frame, [bend])
    expect redone(Sample { ..eared, keys: [ear] }, table, "--only tail") == disagree("ear", frame)

    // The first chain in the scene is named, though the ear's frame is earlier.
    both = Sample { ..eared, keys: [ear, posing("tail", 20, [170.0])] }
    expect redone(both, table + "tail,20,artist,,,,171\n", "--only tail") == disagree("tail", 20)
  })
}

test "redo only calls a chain stuck if it has simulated it" with scenarios {
  with_tool(() => {
    sample = Sample { ..pinned, has_ear: true }
    table = "part,frame,source,x,y,angle,bend1,bend2,bend3\ntail,3,generated,,,,0,0,0\n"
    expect warnings_in(redone(sample, table, "--only tail"))
      == ["tail: stuck across a solid of body"]
    expect warnings_in(redone(sample, table, "--only ear")) == []
  })
}

test "--frames runs over the seam, and keeps rows that thinning could remove" with scenarios {
  with_tool(() => {
    rows = [0, 4, 5, 12, 19, 20, 24].map(frame => "tail,{frame},generated,,,,180")
    run = redone(still, table_of(rows), "--frames 20-4")
    expect run.stdout == table_of([0, 5, 12, 19, 24].map(frame => "tail,{frame},generated,,,,180"))
    expect run.stderr.starts_with("tail: 4 keys, settled in ")
  })
}

test "--frames plays the old table outside the range, and the new motion inside" with scenarios {
  with_tool(() => {
    longer = Sample { frames: 48 }
    table = table_of([
      "tail,0,generated,,,,200",
      "tail,5,generated,,,,210.125",
      "tail,24,generated,,,,230",
      "tail,40,generated,,,,205",
      "tail,48,generated,,,,200",
    ])
    run = redone(longer, table, "--frames 12-36 --table new.csv")
    expect run.exit_code == 0 and run.stdout == "" and run.stderr.contains("settled")

    drawn = longer.scene()
    before = plain.rows(table)
    after = plain.rows(read_file("new.csv") else panic("the table wasn't saved"))
    expect after.filter(row => not (12 <= row.frame <= 36)) == before.filter(row => row.frame != 24)
    tail = drawn.chains[0]
    for frame in 37..=48 + 11 {
      poses = [before, after].map(rows => plain.bends(drawn, rows, tail, frame % 48))
      expect plain.drift(tail, poses[0], poses[1]) <= 4.0
    }

    expect plain.drift(tail, [180.0], plain.bends(drawn, after, tail, 24)) <= 4.0
  })
}

// A still body in a loop of 48 frames, whose tail has one joint and rests at 0 degrees.
const long_loop = Sample { frames: 48, tail: `"length": 100, "bends": [0]` }

test "--frames leaves a pose that she holds beyond the limit alone" with scenarios {
  with_tool(() => {
    held = tail_table([(16, 175.0), (40, 175.0)], hers: [16, 40])
    expect redone(long_loop, held, "--frames 2-3").stdout
      == tail_table([0, 16, 40, 48].map(frame => (frame, 175.0)), hers: [16, 40])
  })
}

test "--frames doesn't turn a kept row that's beyond the limit into a spike" with scenarios {
  with_tool(() => {
    table = tail_table([0, 30, 48].map(frame => (frame, 200.0)))
    expect redone(long_loop, table, "--frames 10-11").stdout == table
  })
}

test "a range of every frame, or a chain with no rows, is redone over the whole loop"
    with scenarios {
  with_tool(() => {
    posed = Sample { ..eared, keys: [posing("ear", 2, [250.0])] }
    whole = redone(posed, table_of(swaying))
    expect redone(posed, table_of(swaying), "--frames {each("0-23", "7-6", "23-22")}") == whole
    expect redone(posed, table_of(swaying), "--frames 10-20 --only ear")
      == redone(posed, table_of(swaying), "--only ear")
    expect whole.exit_code == 0
  })
}

test "--frames has to be two frames of the loop" with scenarios {
  with_tool(() => {
    expect redone(still, table_of(at_rest), "--frames {each("0-24", "24-3")}")
      == failed(2, "--frames must be from 0 to 23")
    for range in [
      "",
      "3",
      "3-",
      "-3",
      "-1-3",
      "1--3",
      "1.5-3",
      "1-2-3",
      "a-b",
      "1-{"9".repeat(30)}",
    ] {
      expect redone(still, table_of(at_rest), "--frames={range}").exit_code == 2
    }
  })
}

test "a second --frames is refused" with scenarios {
  with_tool(() => {
    table = tail_table([(0, 180.0), (6, 160.0), (12, 180.0), (18, 160.0), (24, 180.0)])
    expect redone(still, table, "--frames 2-10 --frames 14-22")
      == failed(2, "--frames is given twice")
  })
}

test "every command refuses a repeat of any option that takes a value, but --only" with scenarios {
  with_tool(() => {
    write_scene(still)
    write_file("keys.csv", table_of(at_rest))
    shared = "--table new.csv --tolerance 2 --cycles 3 --step 2 --force"
    line = each(
      "play in.json keys.csv --svg out.svg",
      "follow in.json --svg out.svg {shared}",
      "redo in.json keys.csv --svg out.svg --frames 2-10 --only tail {shared}",
    )
    words = line.words().list()
    for at, option in words {
      if not option.starts_with("--") or option is "--only" | "--force" { continue }
      for joiner in [" ", "="] {
        expect run_command("{line} {option}{joiner}{words[at + 1]}")
          == failed(2, "{option} is given twice")
      }
    }

    expect read_file("out.svg") is none and read_file("new.csv") is none
    repeated = line.replace("--force", "--force --force").replace("--only", "--only tail --only")
    expect run_command(repeated).exit_code == 0
  })
}

test "a pose in the scene has to be in the range, or an artist row already" with scenarios {
  with_tool(() => {
    posed = Sample { keys: [posing("tail", 9, [210.0])] }
    expect redone(posed, table_of(at_rest), "--frames {each("10-20", "10-7")}")
      == disagree("tail", 9)
    for range in ["9-20", "20-9", "9-9"] {
      run = redone(posed, table_of(at_rest), "--frames {range}")
      expect run.stdout.contains("tail,9,artist,,,,210\n")
    }

    table = table_of(at_rest + ["tail,9,artist,,,,210"])
    expect redone(posed, table, "--frames 10-20").exit_code == 0
  })
}

test "redoing a range of a scene that hasn't changed adds no key outside it" with scenarios {
  with_tool(() => {
    write_scene(leaping)
    (table, _) = followed("--tolerance 0.5")
    (first, last) = (each(1, 3, 6, 8, 11), each(12, 14, 17, 22))
    run = redone(leaping, table, "--cycles 2 --tolerance 0.5 --frames {first}-{last}")
    outside = [table, run.stdout].map(text => {
      plain.rows(text).filter(row => not (first <= row.frame <= last))
    })

    expect outside[0] == outside[1]
  })
}

test "two kept rows that give one key each keep their own source" with scenarios {
  with_tool(() => {
    sources = each(["generated", "artist"], ["artist", "generated"])
    ear: List<Text> = [
      "ear,0,{sources[0]},,,,270",
      "ear,5,{sources[0]},,,,270",
      "ear,5,{sources[1]},,,,270",
      "ear,24,{sources[1]},,,,270",
    ]
    table = table_of(at_rest + ear)
    expect redone(eared, table, each("--only tail", "--frames 9-12")).stdout == table

    // Once they're redone, they're simply her poses.
    expect redone(eared, table).stdout
      == table_of(at_rest + [0, 5, 24].map(frame => "ear,{frame},artist,,,,270"))
  })
}

test "a kept chain's opening key is written on the closing frame too" with scenarios {
  with_tool(() => {
    table = table_of(["ear,{each(0, 24)},artist,,,,260"])
    expect redone(eared, table, "--only tail").stdout
      == table_of(at_rest + ["ear,0,artist,,,,260", "ear,24,artist,,,,260"])
  })
}

fn reworked(sketch: Sketch, work: Rework, options: Str) -> CommandResult {
  redone_from_json(sketch.json_with(work.posed), sketch.table(work.table), "--cycles 2 {options}")
}

test "whatever is redone, her poses and the other rows are kept, or else it's refused" (
  sketch: Sketch,
  seed: u64,
) with scenarios {
  with_tool(() => {
    work = Rework(sketch, seed)
    run = reworked(sketch, work, work.options() + each("", " --step {work.step}"))
    if work.disagreement() is some((name, frame)) {
      expect run == disagree(name.replace("\n", `\x0a`), frame)
      return
    }

    expect run.exit_code == 0
    rows = plain.rows(run.stdout)
    viewer.expect_plays(work.scene, rows, saved_picture())
    expect rows.filter(row => row.frame == sketch.frames)
      == rows.filter(row => row.frame == 0).map(row => Row { ..row, frame: sketch.frames })
    for chain in work.scene.chains {
      if work.is_named(chain) { expect row_on(rows, chain, 0) is not none }
      for frame in 0..sketch.frames {
        (before, after) = (row_on(work.table, chain, frame), row_on(rows, chain, frame))
        if work.pose_on(chain, frame) is some(hers) {
          expect after == hers
        } else if not work.is_named(chain) or before is not none and not work.redoes(chain, frame) {
          expect after == before
        } else if after is some(made) {
          expect made.source == "generated"

          // The two versions of the table's curve can differ in their last digits.
          for joint, bend in work.limited(chain, frame, made.pose) {
            expect made.pose[joint].is_near(bend, 1e-9)
          }

          expect made.pose.all(bend => bend.to_fixed(2).to_float() == bend)
        }
      }
    }
  })
}

test "whatever is redone stays close to the full motion, with no needless key outside the range" (
  sketch: Sketch,
  seed: u64,
  quarter_pixels: u8,
) with scenarios {
  with_tool(() => {
    work = Rework(sketch, seed)
    if work.disagreement() is not none { return }
    tolerance = F64(quarter_pixels) / 4.0
    fresh = plain.rows(reworked(sketch, work, "--tolerance 0").stdout)
    full = plain.rows(reworked(sketch, work, "--tolerance 0 {work.options()}").stdout)
    options = "--tolerance {tolerance} {work.options()}" + each("", " --step {work.step}")
    rows = plain.rows(reworked(sketch, work, options).stdout)
    for chain in work.scene.chains.filter(chain => work.is_named(chain)) {
      for frame in 0..sketch.frames {
        wanted = work.full_motion(chain, frame, fresh) else continue

        // Rounding goes the further way if the nearer would pass the limit.
        for joint, bend in plain.bends(work.scene, full, chain, frame) {
          expect bend.is_near(wanted[joint], 0.01001)
        }
      }

      expect work.drift(chain, rows, full) <= tolerance + 1e-9
      added = rows.filter(row => {
        row.part == chain.name
          and 0 < row.frame < sketch.frames
          and not (work.redoes(chain, row.frame) or work.table.has(row))
      })

      for key in added {
        for gone in [[copy key], added] {
          expect work.drift(chain, rows.filter(row => not gone.has(row)), full) > tolerance - 1e-9
        }
      }
    }
  })
}

test "outside the range, every frame stays within the tolerance of the table's curve" (
  sketch: Sketch,
  seed: u64,
  quarter_pixels: u8,
) with scenarios {
  with_tool(() => {
    work = Rework(sketch, seed)
    if work.disagreement() is not none { return }
    tolerance = F64(quarter_pixels) / 4.0
    options = "--tolerance {tolerance} {work.options()}" + each("", " --step {work.step}")
    rows = plain.rows(reworked(sketch, work, options).stdout)
    for chain in work.scene.chains {
      // Rounding turns each joint by up to 0.01 degrees.
      reach = chain.length + (chain.widths.max() else 0.0)
      rounding = (0.01 * F64(chain.bends.size)).to_radians() * reach
      for frame in 0..sketch.frames {
        if work.redoes(chain, frame) { continue }
        poses = [work.table, rows].map(table => plain.bends(work.scene, table, chain, frame))
        expect plain.drift(chain, poses[0], poses[1]) <= tolerance + rounding
      }
    }
  })
}

// Returns the tail's rows, which are generated unless they're on one of `hers`.
fn tail_table(keys: [(Int, F64)], hers: [Int] = []) -> Text {
  table_of(keys.map(((frame, bend)) => {
    "tail,{frame},{if hers.has(frame) { "artist" } else { "generated" }},,,,{bend}"
  }))
}

// Checks that the count is the line just before the one about the tolerance.
fn expect_on_step(run: CommandResult, on_step: Int, total: Int) {
  expect run.exit_code == 0
  expect run.stderr.contains(
    "\non the step: {on_step} of {total} chain keys\nevery frame is within"
  )
}

test "--step puts follow's keys on its frames, and still thins them" with scenarios {
  with_tool(() => {
    write_scene(Sample { keys: [posing("tail", 12, [220.0])] })
    follow = "follow in.json --svg out.svg --step"
    fours = run_command("{follow} 4")
    expect fours.stdout
      == tail_table([(0, 180.0), (4, 182.96), (12, 220.0), (20, 182.96), (24, 180.0)], hers: [12])
    expect_on_step(fours, 4, 4)

    closer = run_command("{follow} 4 --tolerance 2")
    expect closer.stdout
      == tail_table(
        [
          (0, 180.0),
          (4, 182.96),
          (8, 204.95),
          (12, 220.0),
          (16, 204.95),
          (20, 182.96),
          (24, 180.0),
        ],
        hers: [12],
      )
    expect_on_step(closer, 6, 6)

    ones = run_command("{follow} 1")
    expect ones.stdout
      == tail_table([(0, 180.0), (3, 180.45), (12, 220.0), (21, 180.45), (24, 180.0)], hers: [12])
    expect_on_step(ones, 4, 4)
    expect run_command("follow in.json --svg out.svg") == CommandResult {
      stdout: ones.stdout,
      stderr: "tail: 4 keys, settled in 2 cycles\nevery frame is within 4 px of the full motion\n",
    }
  })
}

test "--step puts redo's keys on its frames" with scenarios {
  with_tool(() => {
    table = tail_table(
      [(0, 170.0), (5, 200.0), (8, 215.0), (17, 190.0), (20, 160.0), (24, 170.0)],
      hers: [8, 20],
    )
    run = redone(still, table, "--step 4")
    expect run.stdout
      == tail_table(
        [
          (0, 170.12),
          (4, 200.35),
          (8, 215.0),
          (12, 200.35),
          (16, 170.12),
          (20, 160.0),
          (24, 170.12),
        ],
        hers: [8, 20],
      )
    expect_on_step(run, 6, 6)

    level = tail_table([0, 4, 7, 13, 18, 24].map(frame => (frame, 180.0)))
    ranged = redone(still, level, "--frames 5-15 --step 2")
    expect ranged.stdout == tail_table([0, 4, 18, 24].map(frame => (frame, 180.0)))
    expect_on_step(ranged, 3, 3)
  })
}

test "--step leaves a key off the step sooner than add another outside the range" with scenarios {
  with_tool(() => {
    leaps = Sample { keys: leap(8, `"y": -60`) }
    table = tail_table([(0, 180.0), (8, 170.0), (12, 180.0), (24, 180.0)])
    keyed = ["", "--step 2"].map(step => {
      rows = plain.rows(redone(leaps, table, "--frames 5-12 {step}").stdout)
      rows.filter(row => row.part == "tail").map(row => row.frame)
    })

    (unstepped, twos) = (keyed[0], keyed[1])
    expect unstepped == [0, 5, 6, 9, 11, 15, 24]
    expect twos.count(frame => 0 < frame < 5 or 12 < frame < 24) == 1
    expect twos.filter(frame => frame % 2 == 1) == [5]
  })
}

test "the count has every chain's keys once, and no bone's" with scenarios {
  with_tool(() => {
    bone = moving(5, "")
    table = table_of(swaying + ear_rows + ["ear,15,generated,,,,270", "ear,24,artist,,,,270"])
    run = redone(Sample { ..eared, keys: [bone] }, table, "--only tail --step 5")
    expect run.stdout.contains("ear,3,generated,,,,260\near,7,generated,,,,281.125\n")
    expect_on_step(run, 3, 5)
  })
}

test "--step is from 1 to the loop's length, and isn't for play" with scenarios {
  with_tool(() => {
    write_scene(still)
    write_file("keys.csv", table_of(at_rest))
    command = "{each("follow in.json", "redo in.json keys.csv")} --svg out.svg --table new.csv"
    for step in ["0", "25", "-1", "4000000000"] {
      expect run_command("{command} --step {step}") == failed(2, "--step must be from 1 to 24")
    }

    malformed = ["", "2.5", "two", "1e1", "9".repeat(30)].map(step => "{command} --step {step}")
    for line in malformed + ["play in.json keys.csv --svg out.svg --step 2"] {
      run = run_command(line)
      expect run.exit_code == 2 and run.stdout == "" and run.stderr.contains("--step")
    }

    expect read_file("out.svg") is none and read_file("new.csv") is none
    expect_on_step(run_command("{command} --step {each(7, 24)}"), 1, 1)
  })
}

test "for any scene, the step moves keys but not the motion, and a step of 1 moves none" (
  sketch: Sketch,
  seed: u64,
  quarter_pixels: u8,
) with scenarios {
  with_tool(() => {
    work = Rework(sketch, seed)
    if work.disagreement() is not none { return }
    write_file("in.json", sketch.json_with(work.posed))
    write_file("keys.csv", sketch.table(work.table))
    tolerance = F64(quarter_pixels) / 4.0
    command = each("follow in.json", "redo in.json keys.csv {work.options()}")
    line = "{command} --svg out.svg --cycles 2 --tolerance"
    full = plain.rows(run_command("{line} 0").stdout)
    unstepped = run_command("{line} {tolerance}")
    drawing = saved_picture()
    ones = run_command("{line} {tolerance} --step 1")
    expect ones.stdout == unstepped.stdout and saved_picture() == drawing
    expect ones.stderr.lines().filter(said => not said.starts_with("on the step: "))
      == unstepped.stderr.lines()

    run = run_command("{line} {tolerance} --step {work.step}")
    rows = plain.rows(run.stdout)
    viewer.expect_plays(work.scene, rows, saved_picture())
    others = full + plain.rows(unstepped.stdout)
    for row in rows {
      expect others.all(other => other.part != row.part or other.frame != row.frame or other == row)
    }

    for chain in work.scene.chains {
      expect work.drift(chain, rows, full) <= tolerance + 1e-9
      if command.starts_with("follow") { continue }
      outside = [rows, plain.rows(unstepped.stdout)].map(table => {
        table.count(
          row => row.part == chain.name and not work.redoes(chain, row.frame % sketch.frames)
        )
      })

      expect outside[0] <= outside[1]
    }

    keys = rows.filter(row => sketches.is_chain(row.part) and row.frame < sketch.frames)
    count = "{keys.count(row => row.frame % work.step == 0)} of {keys.size}"
    expect run.stderr.contains("on the step: {count} chain keys\nevery frame is within")
  })
}
