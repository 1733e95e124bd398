// The keyframe table: CSV, with a row for each key of each part.
import csv
import ./rig { Part, Rig, same_parts }
import ./scene { Number }
import ./track { Key, Source, Track }

const label_columns: List<Text> = ["part", "frame", "source"]
const bone_columns: List<Text> = ["x", "y", "angle"]

fn bend_columns(joints: Int) -> List<Text> { List.filled_by(joints, at => "bend{at + 1}") }

fn header_for(rig: Rig) -> List<Text> {
  most_joints = rig.scene.chains.map(chain => chain.bends.size).max() else 0
  label_columns + bone_columns + bend_columns(most_joints)
}

// What a row says before its pose. Its frame tells a closing row from an opening one.
pub data Label { part: Text, frame: Int, source: Source }

// Two rows can give one key different sources. The `kept` rows are written with those that they
// had.
pub fn write(rig: Rig, kept: [Label] = []) -> Text {
  var sources = Map<(Text, Int), List<Source>>()
  for row in kept {
    sources.get_or_insert((row.part, row.frame), []).push_unique(row.source)
  }

  header = header_for(rig)
  var out = csv.Writer.for_programs(',', line_ending: :lf)
  out.write_row(header)
  for (parts, skipped) in [(rig.bones[..], 0), (rig.chains[..], bone_columns.size)] {
    for part in parts {
      for key in rows(part.track) {
        for source in sources.get((part.name, key.frame)) else [key.source] {
          var cells: List<Text> = [part.name, "{key.frame}", source.name]
          cells.grow_by(skipped, "")

          // These are the shortest digits that read back as exactly the same number.
          for value in key.pose { cells.push(value.without_exponent()) }
          cells.grow_to(header.size, "")
          out.write_row(cells)
        }
      }
    }
  }

  out.take_text()
}

// Returns a track's keys. One on the opening frame is shown on the closing frame too.
fn rows(track: Track) -> List<Key> {
  claim result.size >= track.keys.size and identical(result[..track.keys.size], track.keys[..])
  claim if track.keys.first() is some(opening) and opening.frame == 0 {
    result.last() is some(closing)
      and closing.frame == track.length
      and identical(closing.pose, opening.pose)
  }

  var keys = copy track.keys
  if track.key_at(0) is some(opening) { keys.push(Key { ..opening, frame: track.length }) }
  keys
}

pub data BadRow { line: Int, reason: Text }

// One row below the header, as it was written.
data Row { line: Int, cells: List<Text> }

fn Row.is_blank(self) -> Bool { @cells.all(cell => cell.is_blank()) }

fn Row.refused(self, reason: Str) -> BadRow { BadRow { line: @line, reason } }

// Whether a row has this frame, and this pose in its cells from position `first` on.
spec fn Row.says(self, first: Int, frame: Int, pose: [F64]) -> Bool {
  3 <= first
    and first + pose.size <= @cells.size
    and @cells[1].trim().to_int() == frame
    and every at in 0..pose.size {
      @cells[first + at].trim().to_float() is some(value) and value == pose[at]
    }
}

// Whether a row names this part and gives it this key. The closing frame is frame 0.
spec fn Row.gives(self, first: Int, part: Part, key: Key) -> Bool {
  @cells.size > 0
    and @cells[0] == part.name
    and (@says(first, key.frame, key.pose)
      or key.frame == 0 and @says(first, part.track.length, key.pose))
}

spec fn Row.is_kept_in(self, parts: [Part], first: Int) -> Bool {
  any part in parts {
    any key in part.track.keys { @gives(first, part, key) }
  }
}

// A bone's pose is in the cells from position 3 on, and a chain's is in those from 6 on.
spec fn keeps_rows(bones: [Part], chains: [Part], rows: [Row]) -> Bool {
  every row in rows {
    row.is_blank() or row.is_kept_in(bones, 3) or row.is_kept_in(chains, 6)
  }
}

spec fn has_only_rows(parts: [Part], first: Int, rows: [Row]) -> Bool {
  every part in parts {
    every key in part.track.keys {
      any row in rows { row.gives(first, part, key) }
    }
  }
}

// A table that's been read. A track holds each key once, so the labels keep what that loses: which
// rows were on the closing frame, and each row's source where two give the same key.
pub data Table {
  rig: Rig,  // It has the table's keys in place of the scene's.
  labels: List<Label>,
}

// The rows may be in any order.
pub fn read(take rig: Rig, text: Str) -> Table {
  claim if succeeds {
    identical(result.rig.scene, old rig.scene)
      and same_parts(result.rig.bones, old rig.bones)
      and same_parts(result.rig.chains, old rig.chains)
  }

  // Each row that isn't blank becomes a key of the part that it names, and there are no other keys.
  claim if succeeds {
    rows = rows_below(header_for(old rig), text)
    keeps_rows(result.rig.bones, result.rig.chains, rows)
      and has_only_rows(result.rig.bones, 3, rows)
      and has_only_rows(result.rig.chains, 6, rows)
  }

  header = header_for(rig)
  rows = rows_below(header, text)
  clear_keys(edit rig.bones)
  clear_keys(edit rig.chains)
  add_rows(edit rig.bones, edit rig.chains, rows, header)
  Table { rig, labels: labels_of(rows) }
}

fn labels_of(rows: [Row]) -> List<Label> {
  var labels = List<Label>()
  for row in rows {
    if row.is_blank() { continue }
    labels.push(Label { part: row.cells[0], frame: row.frame(), source: row.source() })
  }

  labels
}

fn rows_below(header: [Text], text: Str) -> List<Row> {
  require not header.is_empty()
  claim if succeeds {
    table = csv.table_of(csv.without_bom(text, true), ',')
    table.size == result.size + 1
      and every at in 0..result.size { csv.has_same_cells([result[at].cells], [table[at + 1]]) }
  }

  var reader = csv.named_reader(text, ','), rows = List<Row>()
  if reader.names != header {
    fail BadRow { line: 1, reason: "expected the columns {header.join(",")}" }
  }

  spec table = csv.table_of(csv.without_bom(text, true), ',')
  proof csv.table_splits_at_first_record(reader.names, csv.without_bom(text, true), ',')
  while reader.next() { rows.push(Row { line: reader.line, cells: reader.row }) }
  rows
}

fn clear_keys(edit parts: [Part]) {
  claim same_parts(parts, old parts) and every part in parts { part.track.keys.is_empty() }

  for edit part in parts { part.track.clear() }
}

fn add_rows(edit bones: [Part], edit chains: [Part], rows: [Row], header: [Text]) {
  proved require has_only_rows(bones, 3, rows) and has_only_rows(chains, 6, rows)
  claim has_only_rows(bones, 3, rows) and has_only_rows(chains, 6, rows)
  claim same_parts(bones, old bones) and same_parts(chains, old chains)
  claim if succeeds { keeps_rows(bones, chains, rows) }

  for at, row in rows {
    invariant keeps_rows(bones, chains, rows[..at])

    if row.is_blank() { continue }
    name = row.cells[0]
    if bones.find_where(part => part.name == name) is some(bone) {
      add_row(edit bones, bone, row, label_columns.size, header)
    } else if chains.find_where(part => part.name == name) is some(chain) {
      add_row(edit chains, chain, row, label_columns.size + bone_columns.size, header)
    } else {
      fail row.refused("the scene has no part named {name}")
    }
  }
}

fn add_row(edit parts: [Part], at: Size, row: Row, first: Int, header: [Text]) {
  require at < parts.size, 3 <= first <= 6, row.cells.size > 0, row.cells[0] == parts[at].name
  claim same_parts(parts, old parts)
  claim if succeeds { row.is_kept_in(parts, first) }
  claim every other: Row {
    if other.is_kept_in(old parts, first) { other.is_kept_in(parts, first) }
  }

  claim every index, part in parts {
    every key in part.track.keys {
      (old parts)[index].track.holds(key) or row.gives(first, part, key)
    }
  }

  key = row.key(first, parts[at].track.rest.size, header)
  parts[at].track.add(key) catch refusal { fail row.refused(refusal.message) }

  // An earlier row may have given the same key, and called it generated.
  if key.source is :artist { parts[at].track.credit_artist(key.frame) }
}

fn Row.frame(self) -> Int {
  @cells[1].trim().to_int() else fail @refused("frame must be a whole number")
}

fn Row.source(self) -> Source {
  Source.from_name(@cells[2].trim()) else fail @refused("source must be artist or generated")
}

// Reads a key whose pose is in `size` cells from position `first` on. The others have to be empty.
fn Row.key(self, first: Int, size: Size, header: [Text]) -> Key {
  require 3 <= first <= 6, first + size <= @cells.size
  claim if succeeds { @says(first, result.frame, result.pose) }

  frame = @frame()
  source = @source()
  for at in label_columns.size..@cells.size {
    if not (first <= at < first + size or @cells[at].is_blank()) {
      fail @refused("{@cells[0]} has no {header[at]}")
    }
  }

  var pose = List<F64>()
  for at in first..first + size {
    pose.push(
      parse_number(@cells[at].trim())
        else fail @refused("{header[at]} must be a number from -1000000 to 1000000")
    )
  }

  Key { frame, pose, source }
}

fn parse_number(cell: Str) -> Number? { Number.of(try cell.to_float()) }
