// Adds the trailing motion to a rig's chains, around the keys that the artist gave them.
import ./cycles { Cycles, Motion }
import ./easing { easing_seconds }
import ./limit { bends_within_limit, is_within_limit }
import ./placing { Placing }
import ./rig { Rig, same_parts }
import ./scene { Amount, Chain }
import ./stepping
import ./thinning
import ./track {
  Key, Length, Track, is_keyed_on, keeps_artists_keys, only_adds_generated, takes_keys_from,
}

pub data Settings { max_cycles: Cycles, tolerance: Amount, step: Length = 1 }

// What a chain's full motion is made from.
pub data Steering {
  artist: Track,               // Her poses.
  simulated: List<List<F64>>,  // A pose for each frame.
  reach: F64,                  // How many frames it takes to ease into one of hers.
}

pub fn Steering.new(artist: Track, motion: Motion, fps: F64) -> Steering {
  Steering { artist, simulated: motion.poses, reach: easing_seconds * fps }
}

// Returns each chain's simulated motion.
pub fn add_motion(edit rig: Rig, settings: Settings) -> List<Motion> {
  proved require rig.fits_scene()
  claim identical(rig.scene, old rig.scene) and identical(rig.bones, old rig.bones)
  claim same_parts(rig.chains, old rig.chains) and result.size == rig.chains.size
  claim every at in 0..rig.chains.size {
    keeps_artists_keys(rig.chains[at].track, (old rig.chains)[at].track)
  }

  claim every at in 0..rig.chains.size {
    only_adds_generated(rig.chains[at].track, (old rig.chains)[at].track)
  }

  claim every chain in rig.chains { is_keyed_on(chain.track, 0) }
  claim every at in 0..rig.chains.size {
    bends_within_limit(rig.chains[at].track, (old rig.chains)[at].track, 0.4 * rig.scene.fps)
  }

  // Each chain is simulated, and stays within the tolerance of that motion keyed on every frame.
  // The step has no part in making that, so it only chooses among the same keys.
  claim every at, motion in result {
    identical(motion, cycles.settle(old rig, at, settings.max_cycles))
  }

  claim every at, motion in result {
    artist = (old rig.chains)[at].track
    reach = 0.4 * rig.scene.fps
    full = key_every_frame(Steering { artist, simulated: motion.poses, reach })
    thinning.stays_close(rig.chains[at].track, full, rig.scene.chains[at], settings.tolerance)
      and takes_keys_from(rig.chains[at].track, full)
  }

  motions = List.filled_by(rig.chains.size, at => cycles.settle(rig, at, settings.max_cycles))
  for at, motion in motions {
    steering = Steering(rig.chains[at].track, motion, rig.scene.fps)
    rig.chains[at].track = key_sparsely(steering, rig.scene.chains[at], settings)
  }

  motions
}

// Keys every frame of a motion around the artist's keys, and then thins it.
pub fn key_sparsely(steering: Steering, chain: Chain, settings: Settings) -> Track {
  spec artist = steering.artist
  proved require steering.simulated.size == artist.length
  claim result.is_like(artist) and is_keyed_on(result, 0)
  claim keeps_artists_keys(result, artist) and only_adds_generated(result, artist)
  claim bends_within_limit(result, artist, steering.reach)
  claim thinning.stays_close(result, key_every_frame(steering), chain, settings.tolerance)
  claim takes_keys_from(result, key_every_frame(steering))

  full = key_every_frame(steering)
  unstepped = thinning.thin(full, chain, settings.tolerance)
  stepping.onto_step(unstepped, Placing.whole_loop(full, chain, settings.tolerance), settings.step)
}

// Generates a key for each frame that the artist hasn't keyed.
pub fn key_every_frame(steering: Steering) -> Track {
  spec artist = steering.artist
  proved require steering.simulated.size == artist.length
  claim result.is_like(artist) and artist.keys.all(key => result.holds(key))
  claim only_adds_generated(result, artist) and bends_within_limit(result, artist, steering.reach)
  claim every frame in 0..artist.length { is_keyed_on(result, frame) }
  claim every key in result.keys {
    artist.holds(key) or identical(key.pose, steered(steering, key.frame))
  }

  var keyed = copy steering.artist
  for frame in 0..steering.artist.length {
    if steering.artist.key_at(frame) is not none { continue }
    keyed.add(Key { frame, pose: steered(steering, frame), source: :generated }) catch _ {
      panic("each frame is keyed once, with a bend for each joint")
    }
  }

  keyed
}

// Returns the pose for a frame that the artist hasn't keyed: the motion, bent toward her poses.
pub fn steered(steering: Steering, frame: Int) -> List<F64> {
  require 0 <= frame < steering.artist.length
  claim if not is_keyed_on(steering.artist, frame) {
    is_within_limit(result, frame, steering.artist, steering.reach, curve: none)
  }

  // A pull adds to the swing that's already there, so together they could overbend a joint.
  Steering { artist, simulated, reach } = steering
  limit.limited(artist, easing.pulled(artist, simulated, frame, reach), frame, reach)
}
