import json
import ./samples { rig_with, straight, with_tail }

// A body that jumps 60 pixels and lands again. It's written out, so that tests can put mistakes in
// its text.
const hop = `
  "bones": [{"name": "body", "at": [200, 200], "shapes": [{"path": "M0 0h9v9z", "fill": "red"}]}],
  "keys": [{"frame": 0, "bones": {"body": {}}}, {"frame": 12, "bones": {"body": {"y": -60}}}]
  `

fn problem_with(fields: Str) -> Text {
  _ = rig_with(fields) catch e {
    return match e {
      Problem(problem) => problem.message()
      json.Error(reason) => "{reason}"
    }
  }

  "no problem"
}

expect rig_with(hop).placements(6)[0].origin == point(200.0, 170.0)

test "a bone moves and turns with its parent" {
  rig = rig_with(`
    "bones": [{"name": "body", "at": [100, 100]}, {"name": "head", "parent": "body", "at": [10, 0]}],
    "keys": [{"frame": 3, "bones": {"body": {"x": 5, "angle": 90}, "head": {"angle": 15}}}]
    `)
  head = rig.placements(3)[1]
  expect (head.origin - point(105.0, 110.0)).length() < 1e-9
  expect head.angle == 105.0
}

test "a solid moves and turns with its own bone" {
  rig = rig_with(`
    "bones": [{"name": "post"},
              {"name": "leg", "at": [100, 50], "solids": [{"at": [10, 0], "to": [30, 0], "radius": 4}]}],
    "keys": [{"frame": 3, "bones": {"leg": {"angle": 90}}}]
    `)
  solids = rig.solids(rig.placements(3))
  expect solids.size == 1 and solids[0].radius == 4.0
  expect (solids[0].from - point(100.0, 60.0)).length() < 1e-9
  expect (solids[0].to - point(100.0, 80.0)).length() < 1e-9
}

test "the simulation follows the body that's drawn, and the same curve between frames" {
  rig = rig_with(hop)
  frame = each(0..=24)
  expect rig.placements_at_time(F64(frame)) == rig.placements(frame)
  expect rig.placements_at_time(1.5)[0].origin == point(200.0, 200.0 - 60.0 * 11.0 / 256.0)
}

test "mistakes in the bones are named" {
  expect problem_with(`"bones": [{"name": "a"}, {"name": "a"}]`) == "two parts are named a"
  expect problem_with(`"bones": [{"name": "a", "parent": "a"}]`)
    == "a: its parent a isn't a bone that's listed before it"
  expect problem_with(`"bones": [{"name": "a", "at": [1e9, 0]}]`).contains("bones[0].at[0]")
  expect problem_with(`"bones": [{"name": "a", "parnet": "b"}]`).contains("parnet")
  expect problem_with(hop.replace("body", each(" ", "=1+1", "+1", "-1", "@a", " =1")))
    .contains("bones[0].name")
}

test "mistakes in the keys are named" {
  expect problem_with(hop.replace(`{"body": {}}`, `{"leg": {}}`))
    == "frame 0: there's no leg to pose"
  expect problem_with(hop.replace("12", "25")) == "body, frame 25: the frame is outside the loop"
  expect problem_with(hop.replace("12", "24"))
    == "body, frame 24: the loop's last pose has to equal its first"
  expect problem_with(hop.replace("-60", `"NaN"`)).contains("keys[1].bones")
}

test "mistakes in a chain are named" {
  fields = with_tail(hop, straight)
  expect problem_with(fields) == "no problem"
  expect problem_with(fields.replace(`"tail"`, `"body"`)) == "two parts are named body"
  expect problem_with(fields.replace(`"parent": "body"`, `"parent": "rump"`))
    == "tail: its parent rump isn't a bone that's listed before it"
  expect problem_with(fields.replace("180, 0, 0, 0", "")).contains("needs at least one joint")
  expect problem_with(fields.replace(`"frame": 12,`, `"frame": 12, "chains": {"tail": [1]},`))
    == "tail, frame 12: the pose has the wrong number of values"
}
