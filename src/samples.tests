// Scenes that the tests of several modules use.
import ./rig { Rig }
import ./scene

// Returns a scene of one second, with these other fields.
pub fn scene_with(fields: Str) -> Text {
  `{"width": 400, "height": 300, "frames": 24, ` + fields + "}"
}

pub fn rig_with(fields: Str) -> Rig { Rig(scene.parse(scene_with(fields))) }

// A body that jumps 60 pixels and lands again.
pub const hop = `
  "bones": [{"name": "body", "at": [200, 200], "shapes": [{"path": "M0 0h9v9z", "fill": "red"}]}],
  "keys": [{"frame": 0, "bones": {"body": {}}}, {"frame": 12, "bones": {"body": {"y": -60}}}]
  `
