// Scenes that the tests of several modules use.
import json
import ./rig { Rig }
import ./scene { Chain, Scene }

// A scene with one bone, named body, which carries a chain named tail. Each Text is JSON.
pub data Sample {
  width: Int = 400,
  height: Int = 300,
  frames: Int = 24,
  fps: Int = 24,
  at: [Int; 2] = [0, 0],      // Where the body is.
  solids: Text = "",          // The body's, with commas between them.
  tail: Text? = one_joint,    // Its fields, other than its name, parent and color.
  other_chain: Text? = none,  // Its fields, other than its parent and color.
  keys: List<Text> = [],
}

// These tails point straight to the left.
pub const one_joint = `"length": 100, "bends": [180]`
pub const straight = `"length": 120, "bends": [180, 0, 0, 0]`

// A body that jumps 60 pixels and lands again.
pub const hopping = Sample { at: [200, 200], tail: straight, keys: leap(12, `"y": -60`) }

pub fn Sample.json(self) -> Text {
  var chains = List<Text>()
  if @tail is some(fields) { chains.push(tail_text(fields)) }
  if @other_chain is some(fields) { chains.push(chain_text(fields)) }
  """
    \{"width": {@width}, "height": {@height}, "frames": {@frames}, "fps": {@fps},
     "chains": [{chains.join(", ")}],
     "bones": [\{"name": "body", "at": {@at[..]}, "solids": [{@solids}],
                "shapes": [\{"path": "M0 0h9v9z", "fill": "red"}]}],
     "keys": [{@keys.join(", ")}]}
    """
}

pub fn Sample.scene(self) -> Scene { scene.parse(@json()) }

pub fn Sample.rig(self) -> Rig { Rig(@scene()) }

// Returns a key that gives the body a pose with these fields.
pub fn moving(frame: Int, fields: Str) -> Text {
  "\{\"frame\": {frame}, \"bones\": \{\"body\": \{{fields}}}}"
}

// Returns keys that take the body to that pose by this frame, and back by the end of the loop.
pub fn leap(frame: Int, fields: Str) -> List<Text> { [moving(0, ""), moving(frame, fields)] }

pub fn posing(chain: Str, frame: Int, bends: [F64]) -> Text {
  "\{\"frame\": {frame}, \"chains\": \{\"{chain}\": {bends}}}"
}

// Returns a scene of one second with these other fields, for a test that needs other bones.
pub fn rig_with(fields: Str) -> Rig {
  Rig(scene.parse(`{"width": 400, "height": 300, "frames": 24, ` + fields + "}"))
}

// Returns a chain named tail, on the bone named body, with these other fields.
pub fn chain_with(fields: Str) -> Chain { json.decode_strict<Chain>(tail_text(fields)) }

fn tail_text(fields: Str) -> Text { chain_text(`"name": "tail", ` + fields) }

fn chain_text(fields: Str) -> Text { `{"parent": "body", "fill": "red", ` + fields + "}" }

// Adds such a chain to a scene's fields.
pub fn with_tail(body: Str, fields: Str) -> Text { `"chains": [` + tail_text(fields) + "], {body}" }

// The proportions of a chain, for a test to generate.
pub data Build { at: (i8, i8), length: u8, widths: Widths }
type Widths = List<u8> where 1 <= it.size <= 9

// Returns the fields of such a chain, which is straight at rest.
pub fn Build.fields(self, joints: Int) -> Text {
  bends = "0" + ", 0".repeat(joints - 1)
  "\"at\": [{@at.0}, {@at.1}], \"length\": {Int(@length) + 1}, \"widths\": {@widths.map(width => Int(width))}, \"bends\": [{bends}]"
}
