// Runs the real main on a simulated machine. The tests of each command are in commands/, and share
// the helpers here.
import server/scenarios { CommandResult, read_file, run_command, write_file }
import ./commands/fixtures { at_rest, still, table_of }
import ./samples { Sample, hopping, leap }

// The machine starts with a scene in in.json.
pub fn with_tool(steps: fn()) {
  scenarios.run(main, autostart: false, () => {
    write_scene(hopping)
    steps()
  })
}

pub fn write_scene(sample: Sample) { write_file("in.json", sample.json()) }

pub fn saved_picture() -> Text { read_file("out.svg") else panic("the picture wasn't saved") }

// Runs `follow` on in.json, and returns the table and the picture.
pub fn followed(options: Str) -> (Text, Text) {
  run = run_command("follow in.json --svg out.svg --cycles 2 {options}")
  expect run.exit_code == 0
  (run.stdout, saved_picture())
}

// Runs `redo`, and checks that it leaves its inputs alone, and saves nothing if it's refused.
pub fn redone(sample: Sample, table: Str, options: Str = "") -> CommandResult {
  redone_from_json(sample.json(), table, options)
}

pub fn redone_from_json(scene_text: Str, table: Str, options: Str) -> CommandResult {
  write_file("in.json", scene_text)
  write_file("keys.csv", table)
  before = [read_file("out.svg"), read_file("new.csv")]
  run = run_command("redo in.json keys.csv --svg out.svg {options}")
  expect read_file("in.json") == scene_text and read_file("keys.csv") == table
  if run.exit_code != 0 {
    expect [read_file("out.svg"), read_file("new.csv")] == before
  }

  run
}

// Returns what `follow` or `redo` says after its summary.
pub fn warnings_in(run: CommandResult) -> List<Text> {
  expect run.exit_code == 0
  (_, some(rest)) = run.stderr.cut_text(" of the full motion\n") else panic("there's no summary")
  rest.lines().map(line => copy line)
}

pub fn failed(exit_code: u8, message: Str) -> CommandResult {
  CommandResult { exit_code, stderr: "tails: {message}\n" }
}

pub fn disagree(chain: Str, frame: Int) -> CommandResult {
  failed(1, "{chain}, frame {frame}: the table and the scene disagree")
}

pub fn differs(part: Str, frame: Int) -> Text {
  "{part}: the table differs from the scene on frame {frame}"
}

pub fn long_way(chain: Str, frame: Int, bend: Int) -> Text {
  "{chain}, frame {frame}: bend {bend} is more than half a turn from its rest"
}

test "each kind of failure has its exit code, and saves nothing" with scenarios {
  with_tool(() => {
    write_file("open.json", Sample { ..hopping, keys: leap(24, `"y": -60`) }.json())
    expect run_command("follow open.json --svg out.svg")
      == failed(1, "open.json: body, frame 24: the loop's last pose has to equal its first")
    expect run_command("follow x --svg out.svg") == failed(2, `"x": no such file or folder`)
    expect run_command("follow in.json").exit_code == 2
    expect run_command("follow in.json --svg nowhere/out.svg").exit_code == 3
    expect read_file("out.svg") is none
  })
}

test "every command refuses a repeat of any option that takes a value, but --only" with scenarios {
  with_tool(() => {
    write_scene(still)
    write_file("keys.csv", table_of(at_rest))
    shared = "--table new.csv --tolerance 2 --cycles 3 --step 2 --force"
    line = each(
      "play in.json keys.csv --svg out.svg",
      "follow in.json --svg out.svg {shared}",
      "redo in.json keys.csv --svg out.svg --frames 2-10 --only tail {shared}",
    )
    words = line.words().list()
    for at, option in words {
      if not option.starts_with("--") or option is "--only" | "--force" { continue }
      for joiner in [" ", "="] {
        expect run_command("{line} {option}{joiner}{words[at + 1]}")
          == failed(2, "{option} is given twice")
      }
    }

    expect read_file("out.svg") is none and read_file("new.csv") is none
    repeated = line.replace("--force", "--force --force").replace("--only", "--only tail --only")
    expect run_command(repeated).exit_code == 0
  })
}
