// Scenes that the tests of several modules use.
import json
import ./rig { Rig }
import ./scene { Chain }

// Returns a scene of one second, with these other fields.
pub fn scene_with(fields: Str) -> Text {
  `{"width": 400, "height": 300, "frames": 24, ` + fields + "}"
}

pub fn rig_with(fields: Str) -> Rig { Rig(scene.parse(scene_with(fields))) }

// A body that jumps 60 pixels and lands again.
pub const hop = `
  "bones": [{"name": "body", "at": [200, 200], "shapes": [{"path": "M0 0h9v9z", "fill": "red"}]}],
  "keys": [{"frame": 0, "bones": {"body": {}}}, {"frame": 12, "bones": {"body": {"y": -60}}}]
  `

// Returns a chain named tail, on the bone named body, with these other fields.
pub fn chain_with(fields: Str) -> Chain { json.decode_strict<Chain>(chain_text(fields)) }

fn chain_text(fields: Str) -> Text {
  `{"name": "tail", "parent": "body", "fill": "red", ` + fields + "}"
}

// Adds such a chain to a scene's fields.
pub fn with_tail(body: Str, fields: Str) -> Text {
  `"chains": [` + chain_text(fields) + "], {body}"
}

// A tail that points straight to the left.
pub const straight = `"length": 120, "bends": [180, 0, 0, 0]`

// The proportions of a chain, for a test to generate.
pub data Build { at: (i8, i8), length: u8, widths: Widths }
type Widths = List<u8> where 1 <= it.size <= 9

// Returns the fields of such a chain, which is straight at rest.
pub fn Build.fields(self, joints: Int) -> Text {
  bends = "0" + ", 0".repeat(joints - 1)
  "\"at\": [{@at.0}, {@at.1}], \"length\": {Int(@length) + 1}, \"widths\": {@widths.map(width => Int(width))}, \"bends\": [{bends}]"
}
