// Adds the trailing motion to a rig's chains, around the keys that the artist gave them.
import ./cycles { Cycles, Motion }
import ./rig { Rig, same_parts }
import ./scene { Amount }
import ./thinning
import ./track { Key, Track, ease }

// How long a chain takes to ease into a pose of the artist's, and out of it.
const easing_seconds = 0.4

pub data Settings { max_cycles: Cycles, tolerance: Amount }

spec fn keeps_artists_keys(after: Track, before: Track) -> Bool {
  after.length == before.length and every key in before.keys {
    if key.source is :artist { after.holds(key) }
  }
}

// Returns each chain's simulated motion.
pub fn add_motion(edit rig: Rig, settings: Settings) -> List<Motion> {
  claim identical(rig.scene, old rig.scene) and identical(rig.bones, old rig.bones)
  claim same_parts(rig.chains, old rig.chains)
  claim every at in 0..rig.chains.size {
    keeps_artists_keys(rig.chains[at].track, (old rig.chains)[at].track)
  }

  var motions = List<Motion>()
  for at in 0..rig.chains.size {
    motion = cycles.settle(rig, at, settings.max_cycles)
    reach = easing_seconds * rig.scene.fps
    full = key_every_frame(rig.chains[at].track, motion.poses, reach)
    rig.chains[at].track = thinning.thin(full, rig.scene.chains[at], settings.tolerance)
    motions.push(motion)
  }

  motions
}

// Generates a key for each frame that the artist hasn't keyed.
fn key_every_frame(artist: Track, simulated: [List<F64>], reach: F64) -> Track {
  claim result.is_like(artist) and artist.keys.all(key => result.holds(key))

  var keyed = copy artist
  for frame, pose in steered(artist, simulated, reach) {
    if artist.key_at(frame) is not none { continue }
    keyed.add(Key { frame, pose: rounded(pose), source: :generated }) catch _ {
      panic("each frame is keyed once, with a bend for each joint")
    }
  }

  keyed
}

// Bends the motion toward each of the artist's poses. A pose's pull fades out over `reach` frames,
// or by her next pose if that comes sooner.
fn steered(artist: Track, simulated: [List<F64>], reach: F64) -> List<List<F64>> {
  var poses = copy simulated
  for at, key in artist.keys {
    before = artist.frames_between(artist.keys[artist.previous(at)].frame, key.frame)
    after = artist.frames_between(key.frame, artist.keys[artist.next(at)].frame)
    for offset in 1 - before..after {
      fade = F64(offset.abs()) / min(reach, F64(if offset < 0 { before } else { after }))
      if fade >= 1.0 { continue }
      for joint, edit bend in poses[(key.frame + offset).floor_mod(artist.length)] {
        bend += (key.pose[joint] - simulated[key.frame][joint]) * (1.0 - ease(fade))
      }
    }
  }

  poses
}

// Generated bends are whole hundredths of a degree, so that they're easy to read and to retype.
// Adding zero turns -0 into 0.
fn rounded(pose: [F64]) -> List<F64> { pose.map(bend => bend.round_to(2) + 0.0) }
