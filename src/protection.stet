// Saves what's made, and refuses to save over the artist's files. main.stet states the rules that
// this keeps.
import cli
import file_changes { Snapshot }
import io
import ./failure { Failure, bad_usage, not_saved }
import ./options { Follow }

pub fn require_free_outputs(options: Follow, scene_file: cli.File) {
  require_apart(options.svg, scene_file)
  require_apart(options.table, scene_file)
  require_apart(options.table, options.svg)
  require_no_table(protected_table(options))
}

pub fn require_apart(destination: cli.File?, other: cli.File) {
  output = destination else return
  is_same = io.is_same_file(output.path(), other.path()) catch e {
    fail Failure { exit_code: bad_usage, message: "{e}" }
  }

  if is_same or output.text() == other.text() {
    message = "saving {output.text()} would overwrite {other.text()}"
    fail Failure { exit_code: bad_usage, message }
  }
}

// A mistake in the scene or the table is reported sooner than this, so call it once they're read.
pub fn require_picture_name(file: cli.File) {
  if file.text().lower_ascii().ends_with(".csv") {
    fail Failure { exit_code: bad_usage, message: "{file.text()} is a table's name" }
  }
}

// Saves the picture, and then saves or prints the table.
pub fn save_both(options: Follow, drawing: Str, table: Str) {
  // The simulation can take minutes, and she may have saved a table meanwhile.
  require_no_table(protected_table(options))
  save(options.svg, drawing)

  // Two spellings of a new file can only be recognized once it exists.
  require_apart(options.table, options.svg)
  if protected_table(options) is some(file) {
    save_new_table(file, table)
  } else {
    save(unless_stdout(options.table), table)
  }
}

// Prints the text if there's no file.
pub fn save(file: cli.File?, text: Str) {
  io.save_or_print(file?.path(), add => add(text)) catch e {
    fail Failure { exit_code: not_saved, message: "{e}" }
  }
}

// Returns where the table is saved, if that mustn't replace a file.
fn protected_table(options: Follow) -> cli.File? {
  if options.force { none } else { unless_stdout(options.table) }
}

// Saving to standard output is printing, even if the shell sends that to a file.
fn unless_stdout(destination: cli.File?) -> cli.File? {
  file = try destination
  if file.text() is "/dev/stdout" | "/dev/fd/1" { none } else { file }
}

fn require_no_table(destination: cli.File?) {
  file = destination else return
  found = io.stat(file.path()) catch e { fail Failure { exit_code: bad_usage, message: "{e}" } }
  if found?.kind is some(:file) { fail already_exists(file) }
}

fn already_exists(file: cli.File) -> Failure {
  Failure {
    exit_code: bad_usage,
    message: "{file.text()} already exists; add --force to replace it",
  }
}

// Saves the table, unless a file has taken its name, however recently.
fn save_new_table(file: cli.File, text: Str) {
  path = file.path()
  {
    match io.stat(path)?.kind {
      some(:file) => fail io.error(path, :exists)
      some(_) => io.save_or_print(path, add => add(text))  // It's a pipe or a device, say.

      // A link that leads nowhere is followed, which `save_new` wouldn't do.
      none if io.exists(path) => Snapshot { bytes: none }.replace_if_unchanged(path, text)
      none => io.save_new(path, text)
    }
  } catch e {
    if e.reason is :exists | :changed { fail already_exists(file) }
    fail Failure { exit_code: not_saved, message: "{e}" }
  }
}
