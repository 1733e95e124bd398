// What the artist is told about when something looks wrong. None of it changes what's made.
import ./cycles { Motion }
import ./geometry { Placement }
import ./key_table { Label, Table }
import ./rig { Part, Rig, same_parts }
import ./scene { Chain }
import ./stuck
import ./track { Key, Track }

// The trifle is there because 256.1 - 76.1, say, comes out a shade over 180.
const half_turn = 180.0 + 1e-12

pub type Warning =
  | differs(part: Text, frame: Int)
  | ends_early(last_frame: Int, closing_frame: Int)
  | long_way_round(chain: Text, frame: Int, joint: Int)
  | stuck_across(chain: Text, bone: Text)
  | stuck_inside(chain: Text, bone: Text)
  | stuck_at_limit(chain: Text, joint: Int)

pub fn Warning.message(self) -> Text {
  match self {
    :differs(part, frame) => "{part}: the table differs from the scene on frame {frame}"
    :ends_early(last, closing) =>
      "the table ends on frame {last}, but the loop ends on frame {closing}"
    :long_way_round(chain, frame, joint) =>
      "{chain}, frame {frame}: bend {joint + 1} is more than half a turn from its rest"
    :stuck_across(chain, bone) => "{chain}: stuck across a solid of {bone}"
    :stuck_inside(chain, bone) => "{chain}: stuck inside a solid of {bone}"
    :stuck_at_limit(chain, joint) => "{chain}: bend {joint + 1} is stuck at its limit"
  }
}

// Whether the artist has a key with this one's frame and numbers.
spec fn has_like(track: Track, key: Key) -> Bool {
  any own in track.keys {
    own.source is :artist and own.frame == key.frame and own.pose == key.pose
  }
}

// Whether one track has a key of the artist's on this frame, which the other lacks.
spec fn lacks(other: Track, track: Track, frame: Int) -> Bool {
  any key in track.keys {
    key.source is :artist and key.frame == frame and not has_like(other, key)
  }
}

spec fn differ_on(first: Track, second: Track, frame: Int) -> Bool {
  lacks(first, second, frame) or lacks(second, first, frame)
}

// Whether each part is warned of, if any key of the artist's is changed, missing or extra.
pub spec fn covers(found: [Warning], drawn: [Part], played: [Part]) -> Bool {
  played.size == drawn.size and every at in 0..drawn.size {
    every frame in 0..drawn[at].track.length {
      if differ_on(drawn[at].track, played[at].track, frame) {
        any warning in found {
          warning is :differs(name, first) and name == drawn[at].name and first <= frame
        }
      }
    }
  }
}

// What `follow` warns of.
pub fn about_following(rig: Rig, motions: [Motion?]) -> List<Warning> {
  proved require rig.fits_scene()

  about_bends(rig) + about_motions(rig, motions)
}

// What `redo` warns of. It expects a chain's keys to differ from the table's, but not a bone's.
pub fn about_redoing(rig: Rig, motions: [Motion?], table: Table) -> List<Warning> {
  proved require rig.fits_scene()

  about_following(rig, motions)
    + differences(rig.bones, table.rig.bones)
    + about_ending(rig, table.labels)
}

// What `play` warns of, as it compares the scene's keys with a table's.
pub fn about_table(drawn: Rig, played: Rig, rows: [Label]) -> List<Warning> {
  proved require same_parts(played.bones, drawn.bones) and same_parts(played.chains, drawn.chains)
  claim covers(result, drawn.bones, played.bones) and covers(result, drawn.chains, played.chains)

  differences(drawn.bones, played.bones)
    + differences(drawn.chains, played.chains)
    + about_ending(drawn, rows)
}

fn about_ending(drawn: Rig, rows: [Label]) -> List<Warning> {
  closing = drawn.scene.frames
  row_frames = rows.map(row => row.frame)
  if row_frames.has(0) and row_frames.max() is some(last) and last < closing {
    return [:ends_early(last, closing)]
  }

  []
}

fn differences(drawn: [Part], played: [Part]) -> List<Warning> {
  require played.size == drawn.size
  claim covers(result, drawn, played)

  var found = List<Warning>()
  for at, part in drawn {
    if first_difference(part.track, played[at].track) is some(frame) {
      found.push(:differs(part.name, frame))
    }
  }

  found
}

fn first_difference(drawn: Track, played: Track) -> Int? {
  claim if result is some(first) { differ_on(drawn, played, first) }
  claim every frame in 0..drawn.length {
    if differ_on(drawn, played, frame) { result is some(first) and first <= frame }
  }

  (unmatched(drawn, played) + unmatched(played, drawn)).min()
}

// Returns the frames of the artist's keys that the other track lacks.
fn unmatched(track: Track, other: Track) -> List<Int> {
  claim every frame in result { lacks(other, track, frame) }
  claim every key in track.keys {
    if key.source is :artist and not has_like(other, key) { result.has(key.frame) }
  }

  var frames = List<Int>()
  for key in track.keys {
    if key.source is :generated { continue }
    is_matched =
      other.key_at(key.frame) is some(twin) and twin.source is :artist and twin.pose == key.pose
    if not is_matched { frames.push(key.frame) }
  }

  frames
}

// Finds each bend that the artist keyed more than half a turn from its rest.
pub fn about_bends(rig: Rig) -> List<Warning> {
  var found = List<Warning>()
  for chain in rig.chains {
    for key in chain.track.keys {
      if key.source is :generated { continue }
      for joint, bend in key.pose {
        if (bend - chain.track.rest[joint]).abs() > half_turn {
          found.push(:long_way_round(chain.name, key.frame, joint))
        }
      }
    }
  }

  found
}

// Finds where each sliding chain is stuck. A chain that wasn't simulated has no motion.
pub fn about_motions(rig: Rig, motions: [Motion?]) -> List<Warning> {
  proved require rig.fits_scene()

  by_frame = List.filled_by(rig.scene.frames, frame => rig.placements(frame))
  by_bone = List.filled_by(rig.bones.size, bone => by_frame.map(placements => placements[bone]))
  var found = List<Warning>()
  for at, chain in rig.scene.chains {
    motion = motions[at] else continue
    if not chain.slides { continue }
    found.append(about_solids(rig, at, motion, by_bone))
    found.append(about_limits(chain, motion))
  }

  found
}

// Names each bone that the chain at this position is stuck on. `places` has where each bone is on
// each frame.
fn about_solids(rig: Rig, at: Int, motion: Motion, places: [List<Placement>]) -> List<Warning> {
  chain = rig.scene.chains[at]
  lines = stuck.middle_lines(chain, motion, places[rig.chains[at].carrier()])
  var found = List<Warning>()
  for owner, bone in rig.scene.bones {
    if stuck.is_across(lines, bone, places[owner]) {
      found.push(:stuck_across(chain.name, bone.name))
    } else if stuck.is_inside(chain, lines, bone, places[owner]) {
      found.push(:stuck_inside(chain.name, bone.name))
    }
  }

  found
}

fn about_limits(chain: Chain, motion: Motion) -> List<Warning> {
  var found = List<Warning>()
  for joint in 0..chain.bends.size {
    if stuck.is_at_limit(chain, motion, joint) { found.push(:stuck_at_limit(chain.name, joint)) }
  }

  found
}
