// Tests of `redo`, of all the chains or with `--only`. Those of a range are in redo_frames.tests.
import random
import server/scenarios { run_command, write_file }
import ./fixtures { at_rest, ear_rows, eared, pinned, still, swaying, table_of, tail_table }
import ../main {
  differs, disagree, failed, followed, long_way, redone, redone_from_json, saved_picture,
  warnings_in, with_tool,
}
import ../plain { Row }
import ../samples { Sample, moving, posing }
import ../sketches { Sketch }
import ../viewer

test "redo takes her poses from the table and the scene, and bones from the scene" with scenarios {
  with_tool(() => {
    keys: List<Text> = [moving(0, `"y": 10`), posing("tail", 18, [160.0])]
    run = redone(Sample { keys }, table_of([
      "body,0,artist,0,0,0,",
      "body,24,artist,0,0,0,",
      "tail,0,generated,,,,170",
      "tail,6,artist,,,,215.125",
      "tail,18,generated,,,,190",
      "tail,24,generated,,,,170",
    ]))
    expect warnings_in(run) == [differs("body", 0)]
    expect run.stdout == table_of([
      "body,0,artist,0,10,0,",
      "body,24,artist,0,10,0,",
      "tail,0,generated,,,,184.79",
      "tail,3,generated,,,,206.75",
      "tail,6,artist,,,,215.125",
      "tail,9,generated,,,,206.75",
      "tail,15,generated,,,,165.03",
      "tail,18,artist,,,,160",
      "tail,21,generated,,,,165.03",
      "tail,24,generated,,,,184.79",
    ])
  })
}

test "for any scene, redo makes what follow would if her rows were in the scene" (
  sketch: Sketch,
  seed: u64,
) with scenarios {
  // Each pose of a chain is in the scene, in the table or in both.
  var rng = random.new(seed)
  in_scene = sketch.rows().filter(row => not sketches.is_chain(row.part) or rng.below(2) == 0)
  in_table = sketch.rows().map(row => {
    is_stale = sketches.is_chain(row.part) and in_scene.has(row) and rng.below(2) == 0
    if is_stale {
      Row { ..row, source: "generated", pose: row.pose.map(_ => 7.0) }
    } else {
      row
    }
  })

  with_tool(() => {
    write_file("in.json", sketch.json())
    (table, svg) = followed("--tolerance 3")
    run = redone_from_json(
      sketch.json_with(in_scene),
      sketch.table(in_table),
      "--cycles 2 --tolerance 3",
    )
    expect run.exit_code == 0 and run.stdout == table and saved_picture() == svg
  })
}

test "redo refuses two different poses for one frame, and names the earliest" with scenarios {
  with_tool(() => {
    table =
      table_of(["tail,0,generated,,,,180", "tail,9,artist,,,,215", "tail,24,generated,,,,180"])
    expect redone(Sample { keys: [posing("tail", 9, [210.0])] }, table) == disagree("tail", 9)
    expect warnings_in(redone(Sample { keys: [posing("tail", 9, [215.0])] }, table)) == []

    both = Sample { keys: [posing("tail", 9, [210.0]), posing("tail", 24, [181.0])] }
    expect redone(both, table.replace("24,generated", "24,artist")) == disagree("tail", 0)
  })
}

test "a pose that's only moved in the scene stays on its old frame too" with scenarios {
  with_tool(() => {
    table = tail_table([(0, 180.0), (5, 150.0), (10, 200.0), (24, 180.0)], hers: [10])
    run = redone(Sample { keys: [posing("tail", 14, [200.0])] }, table, "--tolerance 999")
    expect run.stdout
      == tail_table([(0, 180.0), (10, 200.0), (14, 200.0), (24, 180.0)], hers: [10, 14])
    expect warnings_in(run) == []
  })
}

test "a new chain with more joints than any other needs more columns" with scenarios {
  with_tool(() => {
    sample = Sample { other_chain: `"name": "ear", "length": 40, "bends": [270, 0]` }
    header = "part,frame,source,x,y,angle,bend1,bend2"
    expect redone(sample, table_of(at_rest), "--only ear")
      == failed(1, "keys.csv: line 1: expected the columns {header}")
    widened = "{header}\n" + at_rest.map(row => "{row},\n").join("")
    expect redone(sample, widened, "--only ear").exit_code == 0
  })
}

test "redo refuses the tables that play does" with scenarios {
  with_tool(() => {
    row = each("tail,25,generated,,,,180", "ear,3,artist,,,,0", "tail,3", "body,3,artist,0,0,x,")
    run = redone(still, table_of([row]))
    expect run.exit_code == 1 and run == run_command("play in.json keys.csv --svg out.svg")
  })
}

test "redo warns of a table that ends early, and of a far bend in one" with scenarios {
  with_tool(() => {
    run = redone(still, table_of(["tail,0,generated,,,,180", "tail,20,artist,,,,400"]))
    expect warnings_in(run)
      == [long_way("tail", 20, 1), "the table ends on frame 20, but the loop ends on frame 24"]
    expect run.stdout.contains("tail,20,artist,,,,400\n")
  })
}

test "--only redoes the chains that it names, and keeps the rest" with scenarios {
  with_tool(() => {
    kept = each(ear_rows[..], [])
    table = table_of(swaying + kept)
    run = redone(eared, table, "--only tail")
    expect run.stdout == table_of(at_rest + kept)
    expect run.stderr.starts_with("tail: 1 key, settled in 2 cycles\near: kept\n")
    viewer.expect_plays(eared.scene(), plain.rows(run.stdout), saved_picture())
    expect redone(eared, table, "--only ear --only tail --only ear") == redone(eared, table)
  })
}

test "a kept chain's rows are sorted and tidied after a spreadsheet has saved them" with scenarios {
  with_tool(() => {
    sample = Sample { other_chain: `"name": "ear, left", "length": 40, "bends": [270]` }
    saved = table_of(
      [`"ear, left",15,artist,,,,2.705E+02`]
        + at_rest
        + [`"ear, left",3,generated,,,,260.50`, ",,,,,,"]
    )
    run = redone(sample, "\u{feff}" + saved.replace("\n", "\r\n"), "--only tail")
    expect run.stdout
      == table_of(at_rest + [`"ear, left",3,generated,,,,260.5`, `"ear, left",15,artist,,,,270.5`])
    expect run.stderr.contains("ear, left: kept")
  })
}

test "--only refuses a name that's no chain's" with scenarios {
  with_tool(() => {
    name = each("body", "Tail")
    expect redone(still, table_of(at_rest), "--only tail --only {name}")
      == failed(2, "no chain is named {name}")
  })
}

test "a kept chain's poses in the scene have to be artist rows already" with scenarios {
  with_tool(() => {
    table = table_of(swaying + ear_rows)
    expect redone(
      Sample { ..eared, keys: [posing("ear", 15, [270.0])] },
      table,
      "--only tail",
    ).exit_code == 0
    (frame, bend) = each((3, 260.0), (4, 270.0), (15, 271.0))
    ear = posing("ear", frame, [bend])
    expect redone(Sample { ..eared, keys: [ear] }, table, "--only tail") == disagree("ear", frame)

    // The first chain in the scene is named, though the ear's frame is earlier.
    both = Sample { ..eared, keys: [ear, posing("tail", 20, [170.0])] }
    expect redone(both, table + "tail,20,artist,,,,171\n", "--only tail") == disagree("tail", 20)
  })
}

test "redo only calls a chain stuck if it has simulated it" with scenarios {
  with_tool(() => {
    sample = Sample { ..pinned, other_chain: eared.other_chain }
    table = "part,frame,source,x,y,angle,bend1,bend2,bend3\ntail,3,generated,,,,0,0,0\n"
    expect warnings_in(redone(sample, table, "--only tail"))
      == ["tail: stuck across a solid of body"]
    expect warnings_in(redone(sample, table, "--only ear")) == []
  })
}

test "two kept rows that give one key each keep their own source" with scenarios {
  with_tool(() => {
    sources = each(["generated", "artist"], ["artist", "generated"])
    ear: List<Text> = [
      "ear,0,{sources[0]},,,,270",
      "ear,5,{sources[0]},,,,270",
      "ear,5,{sources[1]},,,,270",
      "ear,24,{sources[1]},,,,270",
    ]
    table = table_of(at_rest + ear)
    expect redone(eared, table, each("--only tail", "--frames 9-12")).stdout == table

    // Once they're redone, they're simply her poses.
    expect redone(eared, table).stdout
      == table_of(at_rest + [0, 5, 24].map(frame => "ear,{frame},artist,,,,270"))
  })
}

test "a kept chain's opening key is written on the closing frame too" with scenarios {
  with_tool(() => {
    table = table_of(["ear,{each(0, 24)},artist,,,,260"])
    expect redone(eared, table, "--only tail").stdout
      == table_of(at_rest + ["ear,0,artist,,,,260", "ear,24,artist,,,,260"])
  })
}
