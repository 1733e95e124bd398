// The command line: reads the artist's files, and saves what's made from them.
import cli
import csv
import file_changes { Snapshot }
import io
import json
import system
import ./cycles { Cycles, Motion }
import ./follow
import ./frame_range { FrameRange }
import ./key_table { Label, Table }
import ./picture
import ./placing { is_on_step }
import ./redo
import ./rig { Part, Rig }
import ./scene { Amount, Scene }
import ./track { Length }
import ./warnings { Warning }

// Adds trailing motion to the tails, ears and scarves of an animated body.
type Command =
  | follow(scene: cli.File, Follow)  // add the motion, and save it as a picture and a table of keys
  | play(scene: cli.File, table: cli.File, Play)  // draw a table of keys again, after editing it
  // add the motion again, and keep a table's edits
  | redo(scene: cli.File, table: cli.File, Follow, Redo)

data Play {
  svg: cli.File,  // where to save the animated picture
}

data Follow {
  svg: cli.File,        // where to save the animated picture
  table: cli.File?,     // where to save the keys, as CSV, instead of printing them
  force: Bool,          // replace the table if it already exists
  tolerance: Amount?,   // pixels a chain may drift as keys go (default: 1% of the canvas)
  cycles: Cycles = 40,  // the most cycles to simulate while the motion settles
  step: Int?,           // put keys on every Nth frame, wherever the tolerance lets them
}

data Redo {
  only: List<Text>,     // redo just this chain, and keep the others' rows
  frames: FrameRange?,  // redo just these frames, and keep the rows on the others
}

Command is cli.Cli
Follow is cli.Cli
Play is cli.Cli
Redo is cli.Cli { only as "--only NAME", frames as "--frames A-B" }

type Failure { exit_code: u8, message: Text }

const bad_input: u8 = 1
const bad_usage: u8 = 2
const not_saved: u8 = 3

// A file is only saved once it's been found to be none of the files that were read.
claim before io.save_or_print(destination, _) {
  if destination is some(output) { is_no_input(output) }
}

claim before io.save_new(output, _, _) { is_no_input(output) }
claim before Snapshot.replace_if_unchanged(_, output, _, _) { is_no_input(output) }

spec fn is_no_input(output: Path) -> Bool {
  every io.read_text(input, _) returned _ { io.is_same_file(output, input) returned false }
}

// Unless she says --force, nothing but the picture is saved over an ordinary file.
claim before io.save_or_print(destination, _) {
  if destination is some(output) {
    (any cli.read<Command>(_, _, _, _, _) returned command { may_replace(command, output) })
      or last io.stat(output) returned some(found) and found.kind is not :file
  }
}

spec fn may_replace(command: Command, output: Path) -> Bool {
  match command {
    :follow(_, options) | :redo(_, _, options, _) => options.force or output == options.svg.path()
    :play(_, _, options) => output == options.svg.path()
  }
}

// The other two ways to save both fail if there's a file.
claim before Snapshot.replace_if_unchanged(expected, _, _, _) { expected.bytes is none }

claim never uses files except [
  io.read_text,
  io.is_same_file,
  io.stat,
  io.exists,
  io.save_or_print,
  io.save_new,
  Snapshot.replace_if_unchanged,
]

// The picture and the table are made from the same keys.
claim before key_table.write(listed, _) {
  picture.svg called and every picture.svg(drawn) returned _ { identical(drawn, listed) }
}

spec fn Follow.are_obeyed_by(self, settings: follow.Settings) -> Bool {
  settings.max_cycles == @cycles
    and settings.step == (@step else 1)
    and if @tolerance is some(chosen) { settings.tolerance == chosen }
}

fn run_follow(scene_file: cli.File, options: Follow) {
  claim before follow.add_motion(_, settings) { options.are_obeyed_by(settings) }

  require_free_outputs(options, scene_file)
  var rig = read_rig(scene_file)
  require_picture_name(options.svg)
  settings = options.settings(rig.scene)
  motions = follow.add_motion(edit rig, settings).map(motion => some(motion))
  save_outputs(rig, options)
  report(rig, motions, options, settings)
  warn(warnings.about_following(rig, motions))
}

fn run_redo(scene_file: cli.File, table_file: cli.File, options: Follow, asked: Redo) {
  claim before redo.redo_chains(_, _, request, settings) {
    request.only == asked.only
      and request.frames == asked.frames
      and options.are_obeyed_by(settings)
  }

  require_apart(options.svg, table_file)
  require_apart(options.table, table_file)
  require_free_outputs(options, scene_file)
  var rig = read_rig(scene_file)
  table = read_table(rig, table_file)
  require_picture_name(options.svg)
  settings = options.settings(rig.scene)
  request = redo.Request { only: asked.only, frames: asked.frames }
  motions = redo.redo_chains(edit rig, table.rig.chains, request, settings) catch problem {
    exit_code = if problem is :disagree(_, _) { bad_input } else { bad_usage }
    fail Failure { exit_code, message: problem.message() }
  }

  save_outputs(rig, options, kept: table.labels.filter(row => request.keeps(table.rig.chains, row)))
  report(rig, motions, options, settings)
  warn(warnings.about_redoing(rig, motions, table))
}

fn Follow.settings(self, scene: Scene) -> follow.Settings {
  tolerance: Amount = @tolerance else max(scene.width, scene.height) / 100.0
  step = @step else 1
  if not (1 <= step <= scene.frames) {
    fail Failure { exit_code: bad_usage, message: "--step must be from 1 to {scene.frames}" }
  }

  follow.Settings { max_cycles: @cycles, tolerance, step }
}

// Returns where the table is saved, if that mustn't replace a file.
fn Follow.protected(self) -> cli.File? {
  if @force { none } else { unless_stdout(@table) }
}

fn require_free_outputs(options: Follow, scene_file: cli.File) {
  require_apart(options.svg, scene_file)
  require_apart(options.table, scene_file)
  require_apart(options.table, options.svg)
  require_no_table(options.protected())
}

fn save_outputs(rig: Rig, options: Follow, kept: [Label] = []) {
  proved require rig.fits_scene()

  drawing = picture.svg(rig)

  // The simulation can take minutes, and she may have saved a table meanwhile.
  require_no_table(options.protected())
  save(options.svg, drawing)

  // Two spellings of a new file can only be recognized once it exists.
  require_apart(options.table, options.svg)
  table = key_table.write(rig, kept)
  if options.protected() is some(file) {
    save_new_table(file, table)
  } else {
    save(unless_stdout(options.table), table)
  }
}

fn report(rig: Rig, motions: [Motion?], options: Follow, settings: follow.Settings) {
  for at, motion in motions { io.print_error(summary(rig.chains[at], motion)) }
  if options.step is not none { io.print_error(step_summary(rig.chains, settings.step)) }
  io.print_error("every frame is within {settings.tolerance} px of the full motion")
}

fn run_play(scene_file: cli.File, table_file: cli.File, options: Play) {
  // Nothing is drawn until each difference from the scene's keys has been warned of.
  claim before picture.svg(played) {
    last read_rig returned drawn and any warn(found) returned _ {
      warnings.covers(found, drawn.bones, played.bones)
        and warnings.covers(found, drawn.chains, played.chains)
    }
  }

  require_apart(options.svg, scene_file)
  require_apart(options.svg, table_file)
  drawn = read_rig(scene_file)
  table = read_table(drawn, table_file)
  require_picture_name(options.svg)
  warn(warnings.about_table(drawn, table.rig, table.labels))
  save(options.svg, picture.svg(table.rig))
}

// Each takes one line, even if a part's name has a line break.
fn warn(found: [Warning]) {
  claim io.print_error.calls.size == found.size

  for warning in found { io.print_error("{system.unquoted_line(warning.message())}") }
}

fn summary(chain: Part, simulated: Motion?) -> Text {
  motion = simulated else return "{chain.name}: kept"
  settling = if motion.has_settled {
    "settled in {motion.cycles} cycles"
  } else {
    "hadn't settled after {motion.cycles} cycles, so {motion.unsettled.to_fixed(2)} px was blended away"
  }

  "{chain.name}: {chain.track.keys.size.with_noun("key", "keys")}, {settling}"
}

fn step_summary(chains: [Part], step: Length) -> Text {
  frames = chains.flat_map(chain => chain.track.keys.map(key => key.frame))
  on_step = frames.count(frame => is_on_step(frame, step))
  "on the step: {on_step} of {frames.size} chain keys"
}

fn read_rig(file: cli.File) -> Rig {
  claim if succeeds { result.fits_scene() }

  source = read(file)
  Rig(scene.parse(source)) catch e {
    reason = match e {
      json.Error(error) => "{error}"
      rig.Problem(problem) => problem.message()
    }

    fail Failure { exit_code: bad_input, message: "{file.text()}: {reason}" }
  }
}

fn read_table(rig: Rig, file: cli.File) -> Table {
  source = read(file)
  key_table.read(rig, source) catch e {
    reason = match e {
      csv.ParseError(error) => "{error}"
      key_table.BadRow(row) => "line {row.line}: {row.reason}"
    }

    fail Failure { exit_code: bad_input, message: "{file.text()}: {reason}" }
  }
}

fn read(file: cli.File) -> Text {
  io.read_text(file.path()) catch e { fail Failure { exit_code: bad_usage, message: "{e}" } }
}

fn require_apart(destination: cli.File?, other: cli.File) {
  output = destination else return
  is_same = io.is_same_file(output.path(), other.path()) catch e {
    fail Failure { exit_code: bad_usage, message: "{e}" }
  }

  if is_same or output.text() == other.text() {
    message = "saving {output.text()} would overwrite {other.text()}"
    fail Failure { exit_code: bad_usage, message }
  }
}

// Every older refusal comes before this one, so call it once the inputs have been read.
fn require_picture_name(file: cli.File) {
  if file.text().lower_ascii().ends_with(".csv") {
    fail Failure { exit_code: bad_usage, message: "{file.text()} is a table's name" }
  }
}

// Saving to standard output is printing, even if the shell sends that to a file.
fn unless_stdout(destination: cli.File?) -> cli.File? {
  file = try destination
  if file.text() is "/dev/stdout" | "/dev/fd/1" { none } else { file }
}

fn require_no_table(destination: cli.File?) {
  file = destination else return
  found = io.stat(file.path()) catch e { fail Failure { exit_code: bad_usage, message: "{e}" } }
  if found?.kind is some(:file) { fail already_exists(file) }
}

fn already_exists(file: cli.File) -> Failure {
  Failure {
    exit_code: bad_usage,
    message: "{file.text()} already exists; add --force to replace it",
  }
}

// Saves the table, unless a file has taken its name, however recently.
fn save_new_table(file: cli.File, text: Str) {
  path = file.path()
  {
    match io.stat(path)?.kind {
      some(:file) => fail io.error(path, :exists)
      some(_) => io.save_or_print(path, add => add(text))  // It's a pipe or a device, say.

      // A link that leads nowhere is followed, which `save_new` wouldn't do.
      none if io.exists(path) => Snapshot { bytes: none }.replace_if_unchanged(path, text)
      none => io.save_new(path, text)
    }
  } catch e {
    if e.reason is :exists | :changed { fail already_exists(file) }
    fail Failure { exit_code: not_saved, message: "{e}" }
  }
}

fn save(file: cli.File?, text: Str) {
  io.save_or_print(file?.path(), add => add(text)) catch e {
    fail Failure { exit_code: not_saved, message: "{e}" }
  }
}

fn run(command: Command) {
  match command {
    :follow(scene_file, options) => run_follow(scene_file, options)
    :play(scene_file, table_file, options) => run_play(scene_file, table_file, options)
    :redo(scene_file, table_file, options, asked) =>
      run_redo(scene_file, table_file, options, asked)
  }
}

fn main() -> u8 {
  command = cli.read<Command>("tails", reject_repeats: true) catch e {
    if e.reason is :repeated {
      return io.report(bad_usage, "tails: {e.name} is given twice")
    }

    return cli.report(e)
  }

  run(command) catch failure {
    return io.report(failure.exit_code, "tails: {system.unquoted_line(failure.message)}")
  }

  0
}
