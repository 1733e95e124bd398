// The command line. The comments on its types are what --help prints.
import cli
import ./cycles { Cycles }
import ./failure { Failure, bad_usage }
import ./follow
import ./frame_range { FrameRange }
import ./scene { Amount, Scene }

// Adds trailing motion to the tails, ears and scarves of an animated body.
pub type Command =
  | follow(scene: cli.File, Follow)  // add the motion, and save it as a picture and a table of keys
  | play(scene: cli.File, table: cli.File, Play)  // draw a table of keys again, after editing it
  // add the motion again, and keep a table's edits
  | redo(scene: cli.File, table: cli.File, Follow, Redo)

pub data Play {
  svg: cli.File,  // where to save the animated picture
}

pub data Follow {
  svg: cli.File,        // where to save the animated picture
  table: cli.File?,     // where to save the keys, as CSV, instead of printing them
  force: Bool,          // replace the table if it already exists
  tolerance: Amount?,   // pixels a chain may drift as keys go (default: 1% of the canvas)
  cycles: Cycles = 40,  // the most cycles to simulate while the motion settles
  step: Int?,           // put keys on every Nth frame, wherever the tolerance lets them
}

pub data Redo {
  only: List<Text>,     // redo just this chain, and keep the others' rows
  frames: FrameRange?,  // redo just these frames, and keep the rows on the others
}

pub Command is cli.Cli
pub Follow is cli.Cli
pub Play is cli.Cli
pub Redo is cli.Cli { only as "--only NAME", frames as "--frames A-B" }

pub fn Follow.settings(self, scene: Scene) -> follow.Settings {
  tolerance: Amount = @tolerance else max(scene.width, scene.height) / 100.0
  step = @step else 1
  if not (1 <= step <= scene.frames) {
    fail Failure { exit_code: bad_usage, message: "--step must be from 1 to {scene.frames}" }
  }

  follow.Settings { max_cycles: @cycles, tolerance, step }
}
