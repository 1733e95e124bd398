// Tests that no command loses a file. Real links and pipes are tried in test/protection.sh.
import sim
import server/scenarios { CommandResult, read_file, run_command, write_file }
import ./fixtures { edited, leaping }
import ../main { failed, redone, saved_picture, with_tool, write_scene }
import ../samples { hopping }

test "no output overwrites the scene, or the other output" with scenarios {
  with_tool(() => {
    expect run_command("follow in.json --svg ./in.json")
      == failed(2, "saving ./in.json would overwrite in.json")
    expect run_command("follow in.json --svg out.svg --table in.json").exit_code == 2
    expect run_command("follow in.json --svg out --table ./out")
      == failed(2, "saving ./out would overwrite out")
    expect read_file("in.json") == hopping.json()
  })
}

test "the picture stays if the table can't be saved" with scenarios {
  with_tool(() => {
    expect run_command("follow in.json --svg out.svg --table nowhere/out.csv").exit_code == 3
    expect saved_picture().ends_with("</svg>\n")
  })
}

fn table_is_in_the_way() -> CommandResult {
  failed(2, "keys.csv already exists; add --force to replace it")
}

test "follow keeps a table that exists, and saves nothing" with scenarios {
  with_tool(() => {
    table = each(edited[..], "")
    write_scene(leaping)
    write_file("keys.csv", table)
    expect run_command("follow in.json --svg out.svg --table keys.csv") == table_is_in_the_way()
    expect read_file("keys.csv") == table
    expect read_file("out.svg") is none
  })
}

test "--force replaces the table, but never the scene or the picture" with scenarios {
  with_tool(() => {
    write_scene(leaping)
    write_file("keys.csv", edited)
    forced = "follow in.json --svg out.svg --force --table"
    expect run_command("{forced} keys.csv").exit_code == 0
    expect read_file("keys.csv") == run_command("follow in.json --svg out.svg").stdout

    drawn = saved_picture()
    hers = each("in.json", "out.svg")
    expect run_command("{forced} ./{hers}") == failed(2, "saving ./{hers} would overwrite {hers}")
    expect read_file("in.json") == leaping.json() and saved_picture() == drawn
  })
}

test "redo never replaces the table that it reads, and another only with --force" with scenarios {
  with_tool(() => {
    force = each("", "--force")
    expect redone(leaping, edited, "--table ./keys.csv {force}")
      == failed(2, "saving ./keys.csv would overwrite keys.csv")

    write_file("new.csv", "earlier")
    expect redone(leaping, edited, "--table new.csv")
      == failed(2, "new.csv already exists; add --force to replace it")
    expect redone(leaping, edited, "--table new.csv --force").stdout == ""
    expect read_file("new.csv") == redone(leaping, edited).stdout
  })
}

test "a picture is never given a table's name, even with --force" with scenarios {
  with_tool(() => {
    write_scene(leaping)
    write_file("keys.csv", edited)
    write_file("t.csv", edited)
    command = each(
      "follow in.json",
      "follow in.json --force --table new",
      "play in.json keys.csv",
      "redo in.json keys.csv --force --table new",
    )
    name = each("t.csv", "NEW.CSV", "new.svg.Csv", ".csv")
    before = read_file(name)
    expect run_command("{command} --svg {name}") == failed(2, "{name} is a table's name")
    expect read_file(name) == before and read_file("new") is none
    expect run_command("{command} --svg {name}.svg").exit_code == 0
  })
}

test "the other refusals come before the one for a table's name" with scenarios {
  with_tool(() => {
    write_file("keys.csv", edited)
    write_file("bad.json", "[")
    expect run_command("follow bad.json --svg t.csv").exit_code == 1
    expect run_command("follow x --svg t.csv") == failed(2, `"x": no such file or folder`)
    expect run_command("follow in.json --svg t.csv --table keys.csv") == table_is_in_the_way()
    command = each("play", "redo")
    expect run_command("{command} in.json keys.csv --svg t.csv").exit_code == 1
    expect run_command("{command} in.json keys.csv --svg keys.csv")
      == failed(2, "saving keys.csv would overwrite keys.csv")
  })
}

test "of two runs that save the same new table at once, one is refused" with scenarios {
  with_tool(() => {
    write_scene(leaping)
    follow = "follow in.json --svg out.svg --table keys.csv --cycles 2 --tolerance"
    scenarios.check_concurrent("{follow} 0", "{follow} 999", reads: [
      "play in.json keys.csv --svg /dev/stdout",
    ])
  })
}

test "a table that she saves while follow is running is kept" with scenarios {
  with_tool(() => {
    write_scene(leaping)
    operation = each(1..=60)
    (run, saved) = sim.pause_at_file_operation(
      operation,
      1m,
      () => run_command("follow in.json --svg out.svg --table keys.csv --cycles 2"),
      _ => {
        was_free = read_file("keys.csv") is none
        write_file("keys.csv", edited)
        was_free
      },
    )

    if operation == 60 { expect saved is none }  // So no operation was left out.
    was_free = saved else return
    expect read_file("keys.csv") == edited
    if was_free { expect run == table_is_in_the_way() } else { expect run.exit_code == 0 }
  })
}

test "a crash or a failing disk leaves the old picture or the new one" with scenarios {
  with_tool(() => {
    write_file("keys.csv", "part,frame,source,x,y,angle,bend1,bend2,bend3,bend4\n")
    write_file("out.svg", "an earlier picture")
    scenarios.check_all_or_nothing("play in.json keys.csv --svg out.svg")
  })
}
