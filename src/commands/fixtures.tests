// The scenes and tables that the tests of several commands use.
import ../samples { Sample, hopping, one_joint }

// A tail of one joint that rests at 180 degrees, on a body that never moves.
pub const still = Sample {}

// A tail of one joint, on a body that leaps.
pub const leaping = Sample { ..hopping, tail: one_joint }

// The still scene with an ear too, which is listed after the tail and rests at 270 degrees.
pub const eared = Sample { other_chain: `"name": "ear", "length": 40, "bends": [270]` }

// A tail that's drawn across a capsule, too far from its ends to be swept off.
pub const pinned = Sample {
  solids: `{"at": [20, -100], "to": [20, 60], "radius": 25}`,
  tail: `"length": 120, "bends": [0, 0, 0]`,
}

// Returns a table for a scene whose chains each have one joint.
pub fn table_of(rows: [Text]) -> Text {
  "part,frame,source,x,y,angle,bend1\n" + rows.map(row => "{row}\n").join("")
}

// Returns a table of the tail's rows, which are generated unless they're on one of `hers`.
pub fn tail_table(keys: [(Int, F64)], hers: [Int] = []) -> Text {
  table_of(keys.map(((frame, bend)) => {
    "tail,{frame},{if hers.has(frame) { "artist" } else { "generated" }},,,,{bend}"
  }))
}

pub const at_rest: List<Text> = ["tail,0,generated,,,,180", "tail,24,generated,,,,180"]

pub const swaying: List<Text> = [
  "tail,0,generated,,,,170",
  "tail,12,generated,,,,190",
  "tail,24,generated,,,,170",
]

pub const ear_rows: List<Text> = [
  "ear,3,generated,,,,260",
  "ear,7,generated,,,,281.125",
  "ear,15,artist,,,,270",
]

// A table for `leaping`, in which she has posed the tail on frame 9.
pub const edited = """
  part,frame,source,x,y,angle,bend1
  body,0,artist,0,0,0,
  body,12,artist,0,-60,0,
  body,24,artist,0,0,0,
  tail,0,generated,,,,180
  tail,9,artist,,,,215
  tail,24,generated,,,,180

  """
