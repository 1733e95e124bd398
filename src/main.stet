// The three commands. Each reads the artist's files, and saves what's made from them.
import cli
import csv
import file_changes { Snapshot }
import io
import json
import system
import ./failure { Failure, bad_input, bad_usage }
import ./follow
import ./key_table { Label, Table }
import ./options { Command, Follow, Play, Redo }
import ./picture
import ./protection { require_apart, require_free_outputs, require_picture_name }
import ./redo
import ./report { warn }
import ./rig { Rig }
import ./scene
import ./warnings

// The rules at the margin cover the whole program, so they have to be in this file. The code that
// keeps those about files is in protection.stet.

// A file is only saved once it's been found to be none of the files that were read.
claim before io.save_or_print(destination, _) {
  if destination is some(output) { is_no_input(output) }
}

claim before io.save_new(output, _, _) { is_no_input(output) }
claim before Snapshot.replace_if_unchanged(_, output, _, _) { is_no_input(output) }

spec fn is_no_input(output: Path) -> Bool {
  every io.read_text(input, _) returned _ { io.is_same_file(output, input) returned false }
}

// Unless she says --force, nothing but the picture is saved over an ordinary file.
claim before io.save_or_print(destination, _) {
  if destination is some(output) {
    (any cli.read<Command>(_, _, _, _, _) returned command { may_replace(command, output) })
      or last io.stat(output) returned some(found) and found.kind is not :file
  }
}

spec fn may_replace(command: Command, output: Path) -> Bool {
  match command {
    :follow(_, options) | :redo(_, _, options, _) => options.force or output == options.svg.path()
    :play(_, _, options) => output == options.svg.path()
  }
}

// The other two ways to save both fail if there's a file.
claim before Snapshot.replace_if_unchanged(expected, _, _, _) { expected.bytes is none }

claim never uses files except [
  io.read_text,
  io.is_same_file,
  io.stat,
  io.exists,
  io.save_or_print,
  io.save_new,
  Snapshot.replace_if_unchanged,
]

// The picture and the table are made from the same keys.
claim before key_table.write(listed, _) {
  picture.svg called and every picture.svg(drawn) returned _ { identical(drawn, listed) }
}

spec fn obeys(settings: follow.Settings, options: Follow) -> Bool {
  settings.max_cycles == options.cycles
    and settings.step == (options.step else 1)
    and if options.tolerance is some(chosen) { settings.tolerance == chosen }
}

fn run_follow(scene_file: cli.File, options: Follow) {
  claim before follow.add_motion(_, settings) { obeys(settings, options) }

  require_free_outputs(options, scene_file)
  var rig = read_rig(scene_file)
  require_picture_name(options.svg)
  settings = options.settings(rig.scene)
  motions = follow.add_motion(edit rig, settings).map(motion => some(motion))
  save_outputs(rig, options)
  report.summarize(rig, motions, options, settings)
  warn(warnings.about_following(rig, motions))
}

fn run_redo(scene_file: cli.File, table_file: cli.File, options: Follow, asked: Redo) {
  claim before redo.redo_chains(_, _, request, settings) {
    request.only == asked.only and request.frames == asked.frames and obeys(settings, options)
  }

  require_apart(options.svg, table_file)
  require_apart(options.table, table_file)
  require_free_outputs(options, scene_file)
  var rig = read_rig(scene_file)
  table = read_table(rig, table_file)
  require_picture_name(options.svg)
  settings = options.settings(rig.scene)
  request = redo.Request { only: asked.only, frames: asked.frames }
  motions = redo.redo_chains(edit rig, table.rig.chains, request, settings) catch problem {
    exit_code = if problem is :disagree(_, _) { bad_input } else { bad_usage }
    fail Failure { exit_code, message: problem.message() }
  }

  save_outputs(rig, options, kept: table.labels.filter(row => request.keeps(table.rig.chains, row)))
  report.summarize(rig, motions, options, settings)
  warn(warnings.about_redoing(rig, motions, table))
}

fn run_play(scene_file: cli.File, table_file: cli.File, options: Play) {
  // Nothing is drawn until each difference from the scene's keys has been warned of.
  claim before picture.svg(played) {
    last read_rig returned drawn and any warn(found) returned _ {
      warnings.covers(found, drawn.bones, played.bones)
        and warnings.covers(found, drawn.chains, played.chains)
    }
  }

  require_apart(options.svg, scene_file)
  require_apart(options.svg, table_file)
  drawn = read_rig(scene_file)
  table = read_table(drawn, table_file)
  require_picture_name(options.svg)
  warn(warnings.about_table(drawn, table.rig, table.labels))
  protection.save(options.svg, picture.svg(table.rig))
}

fn save_outputs(rig: Rig, options: Follow, kept: [Label] = []) {
  proved require rig.fits_scene()

  drawing = picture.svg(rig)
  protection.save_both(options, drawing, key_table.write(rig, kept))
}

fn read_rig(file: cli.File) -> Rig {
  claim if succeeds { result.fits_scene() }

  source = read(file)
  Rig(scene.parse(source)) catch e {
    reason = match e {
      json.Error(error) => "{error}"
      rig.Problem(problem) => problem.message()
    }

    fail Failure { exit_code: bad_input, message: "{file.text()}: {reason}" }
  }
}

fn read_table(rig: Rig, file: cli.File) -> Table {
  source = read(file)
  key_table.read(rig, source) catch e {
    reason = match e {
      csv.ParseError(error) => "{error}"
      key_table.BadRow(row) => "line {row.line}: {row.reason}"
    }

    fail Failure { exit_code: bad_input, message: "{file.text()}: {reason}" }
  }
}

fn read(file: cli.File) -> Text {
  io.read_text(file.path()) catch e { fail Failure { exit_code: bad_usage, message: "{e}" } }
}

fn run(command: Command) {
  match command {
    :follow(scene_file, options) => run_follow(scene_file, options)
    :play(scene_file, table_file, options) => run_play(scene_file, table_file, options)
    :redo(scene_file, table_file, options, asked) =>
      run_redo(scene_file, table_file, options, asked)
  }
}

fn main() -> u8 {
  command = cli.read<Command>("tails", reject_repeats: true) catch e {
    if e.reason is :repeated {
      return io.report(bad_usage, "tails: {e.name} is given twice")
    }

    return cli.report(e)
  }

  run(command) catch failure {
    return io.report(failure.exit_code, "tails: {system.unquoted_line(failure.message)}")
  }

  0
}
