// Adds the trailing motion to a rig's chains, around the keys that the artist gave them.
import ./cycles { Cycles, Motion }
import ./easing { easing_seconds }
import ./limit { bends_within_limit, is_within_limit }
import ./rig { Rig, same_parts }
import ./scene { Amount, Chain }
import ./stepping { Placing }
import ./thinning
import ./track {
  Key, Length, Track, is_keyed_on, keeps_artists_keys, only_adds_generated, takes_keys_from,
}

pub data Settings { max_cycles: Cycles, tolerance: Amount, step: Length = 1 }

// Returns each chain's simulated motion.
pub fn add_motion(edit rig: Rig, settings: Settings) -> List<Motion> {
  proved require rig.fits_scene()
  claim identical(rig.scene, old rig.scene) and identical(rig.bones, old rig.bones)
  claim same_parts(rig.chains, old rig.chains) and result.size == rig.chains.size
  claim every at in 0..rig.chains.size {
    keeps_artists_keys(rig.chains[at].track, (old rig.chains)[at].track)
  }

  claim every at in 0..rig.chains.size {
    only_adds_generated(rig.chains[at].track, (old rig.chains)[at].track)
  }

  claim every chain in rig.chains { is_keyed_on(chain.track, 0) }
  claim every at in 0..rig.chains.size {
    bends_within_limit(rig.chains[at].track, (old rig.chains)[at].track, 0.4 * rig.scene.fps)
  }

  // Each chain is simulated, and stays within the tolerance of that motion keyed on every frame.
  claim every at, motion in result {
    identical(motion, cycles.settle(old rig, at, settings.max_cycles))
  }

  claim every at, motion in result {
    full = key_every_frame((old rig.chains)[at].track, motion.poses, easing_seconds * rig.scene.fps)
    thinning.stays_close(rig.chains[at].track, full, rig.scene.chains[at], settings.tolerance)
  }

  // The step has no part in making that motion, so it only chooses among the same keys.
  claim every at, motion in result {
    full = key_every_frame((old rig.chains)[at].track, motion.poses, easing_seconds * rig.scene.fps)
    takes_keys_from(rig.chains[at].track, full)
  }

  motions = List.filled_by(rig.chains.size, at => cycles.settle(rig, at, settings.max_cycles))
  reach = easing_seconds * rig.scene.fps
  for at, motion in motions {
    rig.chains[at].track = key_sparsely(
      rig.chains[at].track,
      motion.poses,
      reach,
      rig.scene.chains[at],
      settings.tolerance,
      settings.step,
    )
  }

  motions
}

// Keys every frame of a motion around the artist's keys, and then thins it.
pub fn key_sparsely(
  artist: Track,
  simulated: [List<F64>],
  reach: F64,
  chain: Chain,
  tolerance: Amount,
  step: Length,
) -> Track {
  proved require simulated.size == artist.length
  claim result.is_like(artist) and is_keyed_on(result, 0)
  claim keeps_artists_keys(result, artist) and only_adds_generated(result, artist)
  claim bends_within_limit(result, artist, reach)
  claim thinning.stays_close(result, key_every_frame(artist, simulated, reach), chain, tolerance)
  claim takes_keys_from(result, key_every_frame(artist, simulated, reach))

  full = key_every_frame(artist, simulated, reach)
  unstepped = thinning.thin(full, chain, tolerance)
  stepping.onto_step(unstepped, full, Placing.whole_loop(step, full.length), chain, tolerance)
}

// Generates a key for each frame that the artist hasn't keyed.
pub fn key_every_frame(artist: Track, simulated: [List<F64>], reach: F64) -> Track {
  proved require simulated.size == artist.length
  claim result.is_like(artist) and artist.keys.all(key => result.holds(key))
  claim only_adds_generated(result, artist) and bends_within_limit(result, artist, reach)
  claim every frame in 0..artist.length { is_keyed_on(result, frame) }
  claim every key in result.keys {
    artist.holds(key) or identical(key.pose, steered(artist, simulated, key.frame, reach))
  }

  var keyed = copy artist
  for frame in 0..artist.length {
    if artist.key_at(frame) is not none { continue }
    pose = steered(artist, simulated, frame, reach)
    keyed.add(Key { frame, pose, source: :generated }) catch _ {
      panic("each frame is keyed once, with a bend for each joint")
    }
  }

  keyed
}

// Returns the pose for a frame that the artist hasn't keyed: the motion, bent toward her poses.
pub fn steered(artist: Track, simulated: [List<F64>], frame: Int, reach: F64) -> List<F64> {
  require 0 <= frame < artist.length
  claim if not is_keyed_on(artist, frame) {
    is_within_limit(result, frame, artist, reach, curve: none)
  }

  // A pull adds to the swing that's already there, so together they could overbend a joint.
  limit.limited(artist, easing.pulled(artist, simulated, frame, reach), frame, reach)
}
