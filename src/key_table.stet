// The keyframe table: CSV, with a row for each key of each part.
import csv
import ./rig { Part, Rig, same_parts }
import ./scene { Number }
import ./track { Key, Source, Track }

const label_columns: List<Text> = ["part", "frame", "source"]
const bone_columns: List<Text> = ["x", "y", "angle"]

fn bend_columns(joints: Int) -> List<Text> { List.filled_by(joints, at => "bend{at + 1}") }

fn header_for(rig: Rig) -> List<Text> {
  most_joints = rig.scene.chains.map(chain => chain.bends.size).max() else 0
  label_columns + bone_columns + bend_columns(most_joints)
}

pub fn write(rig: Rig) -> Text {
  header = header_for(rig)
  var out = csv.Writer.for_programs(',', line_ending: :lf)
  out.write_row(header)
  for (parts, skipped) in [(rig.bones[..], 0), (rig.chains[..], bone_columns.size)] {
    for part in parts {
      for key in rows(part.track) {
        var cells: List<Text> = [part.name, "{key.frame}", key.source.name]
        cells.grow_by(skipped, "")

        // These are the shortest digits that read back as exactly the same number.
        for value in key.pose { cells.push(value.without_exponent()) }
        cells.grow_to(header.size, "")
        out.write_row(cells)
      }
    }
  }

  out.take_text()
}

// Returns a track's keys. One on the opening frame is shown on the closing frame too.
fn rows(track: Track) -> List<Key> {
  claim result.size >= track.keys.size and identical(result[..track.keys.size], track.keys[..])
  claim if track.keys.first() is some(opening) and opening.frame == 0 {
    result.last() is some(closing)
      and closing.frame == track.length
      and identical(closing.pose, opening.pose)
  }

  var keys = copy track.keys
  if track.key_at(0) is some(opening) { keys.push(Key { ..opening, frame: track.length }) }
  keys
}

pub data BadRow { line: Int, reason: Text }

// Returns the rig with the table's keys in place of its own. The rows may be in any order.
pub fn read(take rig: Rig, text: Str) -> Rig {
  claim if succeeds {
    identical(result.scene, old rig.scene)
      and same_parts(result.bones, old rig.bones)
      and same_parts(result.chains, old rig.chains)
  }

  header = header_for(rig)
  var reader = csv.named_reader(text, ',')
  if reader.names != header {
    fail BadRow { line: 1, reason: "expected the columns {header.join(",")}" }
  }

  for edit part in rig.bones { part.track.clear() }
  for edit part in rig.chains { part.track.clear() }
  while reader.next() {
    name = reader.row[0]
    if reader.row.all(cell => cell.is_blank()) { continue }
    if edit rig.bones.first_where(part => part.name == name) is some(bone) {
      add_row(edit bone, reader, bone_columns)
    } else if edit rig.chains.first_where(part => part.name == name) is some(chain) {
      add_row(edit chain, reader, bend_columns(chain.track.rest.size))
    } else {
      fail bad_row(reader, "the scene has no part named {name}")
    }
  }

  rig
}

fn add_row(edit part: Part, reader: csv.Reader, pose_columns: [Text]) {
  frame = reader.row[1].trim().to_int() else fail bad_row(reader, "frame must be a whole number")
  source = Source.from_name(reader.row[2].trim())
    else fail bad_row(reader, "source must be artist or generated")
  var pose = List<F64>()
  for at in label_columns.size..reader.row.size {
    column = reader.names[at]
    cell = reader.row[at].trim()
    if pose_columns.has(column) {
      pose.push(
        parse_number(cell)
          else fail bad_row(reader, "{column} must be a number from -1000000 to 1000000")
      )
    } else if not cell.is_empty() {
      fail bad_row(reader, "{part.name} has no {column}")
    }
  }

  part.track.add(Key { frame, pose, source }) catch refusal {
    fail bad_row(reader, refusal.message)
  }
}

fn parse_number(cell: Str) -> Number? { Number.of(try cell.to_float()) }

fn bad_row(reader: csv.Reader, reason: Str) -> BadRow { BadRow { line: reader.line, reason } }
