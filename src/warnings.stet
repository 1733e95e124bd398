// What the artist is told about when something looks wrong. None of it changes what's made.
import ./cycles { Motion }
import ./key_table { Label }
import ./outline
import ./rig { Part, Rig, same_parts }
import ./track { Key, Track }

// The trifle is there because 256.1 - 76.1, say, comes out a shade over 180.
const half_turn = 180.0 + 1e-12

pub type Warning =
  | differs(part: Text, frame: Int)
  | ends_early(last_frame: Int, closing_frame: Int)
  | long_way_round(chain: Text, frame: Int, joint: Int)
  | stuck(chain: Text, bone: Text)

pub fn Warning.message(self) -> Text {
  match self {
    :differs(part, frame) => "{part}: the table differs from the scene on frame {frame}"
    :ends_early(last, closing) =>
      "the table ends on frame {last}, but the loop ends on frame {closing}"
    :long_way_round(chain, frame, joint) =>
      "{chain}, frame {frame}: bend {joint + 1} is more than half a turn from its rest"
    :stuck(chain, bone) => "{chain}: stuck across a solid of {bone}"
  }
}

// Whether the artist has a key with this one's frame and numbers.
spec fn has_like(track: Track, key: Key) -> Bool {
  any own in track.keys {
    own.source is :artist and own.frame == key.frame and own.pose == key.pose
  }
}

// Whether one track has a key of the artist's on this frame, which the other lacks.
spec fn lacks(other: Track, track: Track, frame: Int) -> Bool {
  any key in track.keys {
    key.source is :artist and key.frame == frame and not has_like(other, key)
  }
}

spec fn differ_on(first: Track, second: Track, frame: Int) -> Bool {
  lacks(first, second, frame) or lacks(second, first, frame)
}

// Whether each part is warned of, if any key of the artist's is changed, missing or extra.
pub spec fn covers(found: [Warning], drawn: [Part], played: [Part]) -> Bool {
  played.size == drawn.size and every at in 0..drawn.size {
    every frame in 0..drawn[at].track.length {
      if differ_on(drawn[at].track, played[at].track, frame) {
        any warning in found {
          warning is :differs(name, first) and name == drawn[at].name and first <= frame
        }
      }
    }
  }
}

// Compares the scene's keys with a table's.
pub fn about_table(drawn: Rig, played: Rig, rows: [Label]) -> List<Warning> {
  proved require same_parts(played.bones, drawn.bones) and same_parts(played.chains, drawn.chains)
  claim covers(result, drawn.bones, played.bones) and covers(result, drawn.chains, played.chains)

  about_bones(drawn, played) + differences(drawn.chains, played.chains) + about_ending(drawn, rows)
}

pub fn about_bones(drawn: Rig, played: Rig) -> List<Warning> {
  differences(drawn.bones, played.bones)
}

pub fn about_ending(drawn: Rig, rows: [Label]) -> List<Warning> {
  closing = drawn.scene.frames
  row_frames = rows.map(row => row.frame)
  if row_frames.has(0) and row_frames.max() is some(last) and last < closing {
    return [:ends_early(last, closing)]
  }

  []
}

fn differences(drawn: [Part], played: [Part]) -> List<Warning> {
  require played.size == drawn.size
  claim covers(result, drawn, played)

  var found = List<Warning>()
  for at, part in drawn {
    if first_difference(part.track, played[at].track) is some(frame) {
      found.push(:differs(part.name, frame))
    }
  }

  found
}

fn first_difference(drawn: Track, played: Track) -> Int? {
  claim if result is some(first) { differ_on(drawn, played, first) }
  claim every frame in 0..drawn.length {
    if differ_on(drawn, played, frame) { result is some(first) and first <= frame }
  }

  (unmatched(drawn, played) + unmatched(played, drawn)).min()
}

// Returns the frames of the artist's keys that the other track lacks.
fn unmatched(track: Track, other: Track) -> List<Int> {
  claim every frame in result { lacks(other, track, frame) }
  claim every key in track.keys {
    if key.source is :artist and not has_like(other, key) { result.has(key.frame) }
  }

  var frames = List<Int>()
  for key in track.keys {
    if key.source is :generated { continue }
    is_matched =
      other.key_at(key.frame) is some(twin) and twin.source is :artist and twin.pose == key.pose
    if not is_matched { frames.push(key.frame) }
  }

  frames
}

// Finds each bend that the artist keyed more than half a turn from its rest.
pub fn about_bends(rig: Rig) -> List<Warning> {
  var found = List<Warning>()
  for chain in rig.chains {
    for key in chain.track.keys {
      if key.source is :generated { continue }
      for joint, bend in key.pose {
        if (bend - chain.track.rest[joint]).abs() > half_turn {
          found.push(:long_way_round(chain.name, key.frame, joint))
        }
      }
    }
  }

  found
}

// Finds each bone with a capsule that a sliding chain lies across on every frame of its motion.
// A chain that wasn't simulated has none.
pub fn about_motions(rig: Rig, motions: [Motion?]) -> List<Warning> {
  proved require rig.fits_scene()

  placements = List.filled_by(rig.scene.frames, frame => rig.placements(frame))
  var found = List<Warning>()
  for at, chain in rig.scene.chains {
    motion = motions[at] else continue
    if not chain.slides { continue }
    middle_lines = List.filled_by(placements.size, frame => {
      carrier = placements[frame][rig.chains[at].carrier()]
      outline.ribs(chain, motion.poses[frame]).map(rib => carrier.apply(rib.center()))
    })

    for owner, bone in rig.scene.bones {
      is_stuck = bone.solids.any(solid => {
        every frame in 0..placements.size {
          solid.placed(placements[frame][owner]).is_crossed_by_path(middle_lines[frame])
        }
      })

      if is_stuck { found.push(:stuck(chain.name, bone.name)) }
    }
  }

  found
}
