// Valid scenes of every kind, for tests to generate. Each field is a choice that can't be wrong.
import json
import ./plain { Row }
import ./samples { Build }

pub data Sketch { frames: Frames, is_slow: Bool, bones: Bones, chains: Chains }

type Frames = Int where 1 <= it <= 14
type Bones = List<BoneSketch> where 1 <= it.size <= 4
type Chains = List<ChainSketch> where it.size <= 3
type Layer = Int where -1 <= it <= 1
type Joints = Int where 1 <= it <= 4
type Poses = List<Pose> where it.size <= 5

// In two-hundredths, so that many numbers fall halfway between two that the SVG can show.
type Value = Int where -72_000 <= it <= 72_000

// `parent` chooses among the bones that could be one.
data BoneSketch { parent: u8?, at: (i8, i8), layer: Layer, is_unseen: Bool, poses: Poses }

data ChainSketch {
  parent: u8,
  build: Build,
  joints: Joints,
  layer: Layer,
  has_tip: Bool,
  poses: Poses,
}

data Pose { frame: u8, values: [Value; 4] }

// Some names need quotes in the table, and some begin with another part's.
const bone_names: List<Text> = ["body", "body, upper", " the \"head\" ", "part"]
const chain_names: List<Text> = ["tail", "tail 2", "écharpe\nrouge"]

pub fn is_chain(name: Str) -> Bool { chain_names.has(name) }

// Returns the artist's keys, each as a row. One for the opening pose may be on the closing frame.
pub fn Sketch.rows(self) -> List<Row> {
  var rows = List<Row>()
  for at, bone in @bones { rows.append(@rows_for(bone_names[at], bone.poses, 3)) }
  for at, chain in @chains {
    rows.append(@rows_for(chain_names[at], chain.poses, chain.joints))
  }

  rows
}

fn Sketch.rows_for(self, part: Str, poses: [Pose], size: Int) -> List<Row> {
  var rows = List<Row>()
  for pose in poses {
    frame = Int(pose.frame) % (@frames + 1)
    if rows.any(row => row.frame % @frames == frame % @frames) { continue }
    values = pose.values[..size].map(value => F64(value) / 200.0)
    rows.push(Row { part, frame, source: "artist", pose: values })
  }

  rows
}

pub fn Sketch.json(self) -> Text { @json_with(@rows()) }

// Returns the scene with these keys in place of its own.
pub fn Sketch.json_with(self, rows: [Row]) -> Text {
  bones = List.filled_by(@bones.size, at => @bone_json(at))
  chains = List.filled_by(@chains.size, at => @chain_json(at))
  keys = rows.map(row => key_json(row))
  """
    \{"width": 400, "height": 300, "frames": {@frames}, "fps": {if @is_slow { 12.5 } else { 30.0 }},
     "bones": [{bones.join(", ")}],
     "chains": [{chains.join(", ")}],
     "keys": [{keys.join(", ")}]}
    """
}

fn Sketch.bone_json(self, at: Int) -> Text {
  bone = @bones[at]
  var fields = "\"at\": [{bone.at.0}, {bone.at.1}], \"layer\": {bone.layer}"
  if at > 0 and bone.parent is some(parent) {
    fields.add(", \"parent\": {json.encode(bone_names[Int(parent) % at])}")
  }

  if not bone.is_unseen { fields.add(", \"shapes\": [\{\"path\": \"M{at} 0h9\"}]") }
  "\{\"name\": {json.encode(bone_names[at])}, {fields}, \"solids\": [\{\"at\": [0, 0], \"radius\": 9}]}"
}

fn Sketch.chain_json(self, at: Int) -> Text {
  chain = @chains[at]
  parent = json.encode(bone_names[Int(chain.parent) % @bones.size])
  var fields =
    "{chain.build.fields(chain.joints)}, \"layer\": {chain.layer}, \"fill\": \"#00000{at}\""
  if chain.has_tip { fields.add(", \"tip_fill\": \"#ff000{at}\"") }
  "\{\"name\": {json.encode(chain_names[at])}, \"parent\": {parent}, {fields}}"
}

fn key_json(row: Row) -> Text {
  (kind, pose) = if bone_names.has(row.part) {
    ("bones", "\{\"x\": {row.pose[0]}, \"y\": {row.pose[1]}, \"angle\": {row.pose[2]}}")
  } else {
    ("chains", "{row.pose}")
  }

  "\{\"frame\": {row.frame}, \"{kind}\": \{{json.encode(row.part)}: {pose}}}"
}

// Returns a table for this scene that has these rows, in this order.
pub fn Sketch.table(self, rows: [Row]) -> Text {
  joints = @chains.map(chain => Int(chain.joints)).max() else 0
  var table = "part,frame,source,x,y,angle"
  for joint in 0..joints { table.add(",bend{joint + 1}") }
  for row in rows {
    var cells = List.filled(if bone_names.has(row.part) { 0 } else { 3 }, copy "")
    for value in row.pose { cells.push("{value}") }
    cells.grow_to(3 + joints, "")
    table.add("\n\"{row.part.replace("\"", "\"\"")}\",{row.frame},{row.source},{cells.join(",")}")
  }

  table
}
