// These tests run the real main on a simulated machine.
import tasks
import server/scenarios { CommandResult, read_file, run_command, write_file }
import ./samples { hop, scene_with, straight, with_tail }

fn sample() -> Text { scene_with(with_tail(hop, straight)) }

fn with_tool(steps: fn()) {
  scenarios.run(main, autostart: false, () => {
    write_file("in.json", sample())
    steps()
  })
}

fn failed(exit_code: u8, message: Str) -> CommandResult {
  CommandResult { exit_code, stderr: "tails: {message}\n" }
}

test "follow saves a picture" with scenarios {
  with_tool(() => {
    expect run_command("follow in.json --svg out.svg").exit_code == 0
    expect read_file("out.svg") is some(saved) and saved.starts_with("<svg ")
  })
}

test "each kind of failure has its exit code, and saves nothing" with scenarios {
  with_tool(() => {
    write_file("open.json", sample().replace(`"frame": 12`, `"frame": 24`))
    expect run_command("follow open.json --svg out.svg")
      == failed(1, "open.json: body, frame 24: the loop's last pose has to equal its first")
    expect run_command("follow x --svg out.svg") == failed(2, `"x": no such file or folder`)
    expect run_command("follow in.json").exit_code == 2
    expect run_command("follow in.json --svg nowhere/out.svg").exit_code == 3
    expect read_file("out.svg") is none
  })
}

test "the scene is never overwritten" with scenarios {
  with_tool(() => {
    expect run_command("follow in.json --svg ./in.json")
      == failed(2, "saving ./in.json would overwrite in.json")
    expect read_file("in.json") == sample()
  })
}

test "a damaged scene is drawn or refused" (position: u16, new_byte: u8?) {
  var input = sample().into_bytes()
  index = Int(position) % input.size
  if new_byte is some(byte) { input[index] = byte } else { input.truncate(index) }
  rig = Rig(scene.parse(input)) catch _ { return }
  expect not picture.svg(rig).contains("NaN")
}

test "follow says whether each chain settled" with scenarios {
  with_tool(() => {
    expect run_command("follow in.json --svg out.svg").stderr.contains(" keys, settled in ")
    expect run_command("follow in.json --svg out.svg --cycles 2").stderr
      .contains("hadn't settled after 2")
    expect run_command("follow in.json --svg out.svg --cycles 1").exit_code == 2
  })
}

test "the tolerance decides how many keys are left" with scenarios {
  with_tool(() => {
    expect run_command("follow in.json --svg out.svg --tolerance 0").stderr
      .starts_with("tail: 24 keys,")
    expect run_command("follow in.json --svg out.svg --tolerance 999").stderr
      .starts_with("tail: 1 key,")
    expect run_command("follow in.json --svg out.svg --tolerance {each("-1", "nan")}").exit_code
      == 2
  })
}
