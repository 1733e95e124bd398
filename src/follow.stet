// Adds the trailing motion to a rig's chains, around the keys that the artist gave them.
import ./cycles { Cycles, Motion }
import ./rig { Rig, same_parts }
import ./rope
import ./scene { Amount, Chain }
import ./stepping { Placing }
import ./thinning
import ./track { Key, Length, Track, ease }

// How long a chain takes to ease into a pose of the artist's, and out of it.
pub const easing_seconds = 0.4

// How far a generated key may bend a joint from its rest, in degrees.
const bend_limit = rope.joint_limit.to_degrees()

pub data Settings { max_cycles: Cycles, tolerance: Amount, step: Length = 1 }

pub spec fn keeps_artists_keys(after: Track, before: Track) -> Bool {
  after.length == before.length and every key in before.keys {
    if key.source is :artist { after.holds(key) }
  }
}

// Whether every new key is marked as generated, so that none is passed off as the artist's.
pub spec fn only_adds_generated(after: Track, before: Track) -> Bool {
  every key in after.keys { key.source is :generated or before.holds(key) }
}

// Whether each key is the full motion's for its frame, number for number.
pub spec fn takes_keys_from(thinned: Track, full: Track) -> Bool {
  every key in thinned.keys { full.holds(key) }
}

pub spec fn is_keyed_on(track: Track, frame: Int) -> Bool {
  any key in track.keys { key.frame == frame }
}

// Whether each new key is within 150 degrees of the rest at every joint, or else is no further on
// that side than a pose of the artist's that the chain is easing into or out of.
spec fn bends_within_limit(after: Track, artist: Track, reach: F64) -> Bool {
  every key in after.keys {
    artist.holds(key) or is_within_limit(key.pose, key.frame, artist, reach, artist.rest)
  }
}

// Likewise for one pose, which may also go as far as the `allowed` one.
pub spec fn is_within_limit(
  pose: [F64],
  frame: Int,
  artist: Track,
  reach: F64,
  allowed: [F64],
) -> Bool {
  pose.size == artist.rest.size and allowed.size >= pose.size and every joint in 0..pose.size {
    (if pose[joint] > artist.rest[joint] + 150.0 {
      pose[joint] <= allowed[joint] or any hers in artist.keys {
        is_easing(artist, hers, frame, reach) and pose[joint] <= hers.pose[joint]
      }
    })
      and if pose[joint] < artist.rest[joint] - 150.0 {
        pose[joint] >= allowed[joint] or any hers in artist.keys {
          is_easing(artist, hers, frame, reach) and pose[joint] >= hers.pose[joint]
        }
      }
  }
}

// Whether this is her last pose before a frame or her first after it, and less than `reach` away.
spec fn is_easing(artist: Track, hers: Key, frame: Int, reach: F64) -> Bool {
  since = artist.frames_between(hers.frame, frame)
  until = artist.frames_between(frame, hers.frame)
  F64(since) < reach
      and (every other in artist.keys { artist.frames_between(other.frame, frame) >= since })
    or F64(until) < reach
      and every other in artist.keys { artist.frames_between(frame, other.frame) >= until }
}

// Returns each chain's simulated motion.
pub fn add_motion(edit rig: Rig, settings: Settings) -> List<Motion> {
  proved require rig.fits_scene()
  claim identical(rig.scene, old rig.scene) and identical(rig.bones, old rig.bones)
  claim same_parts(rig.chains, old rig.chains) and result.size == rig.chains.size
  claim every at in 0..rig.chains.size {
    keeps_artists_keys(rig.chains[at].track, (old rig.chains)[at].track)
  }

  claim every at in 0..rig.chains.size {
    only_adds_generated(rig.chains[at].track, (old rig.chains)[at].track)
  }

  claim every chain in rig.chains { is_keyed_on(chain.track, 0) }
  claim every at in 0..rig.chains.size {
    bends_within_limit(rig.chains[at].track, (old rig.chains)[at].track, 0.4 * rig.scene.fps)
  }

  // Each chain is simulated, and stays within the tolerance of that motion keyed on every frame.
  claim every at, motion in result {
    identical(motion, cycles.settle(old rig, at, settings.max_cycles))
  }

  claim every at, motion in result {
    full = key_every_frame((old rig.chains)[at].track, motion.poses, easing_seconds * rig.scene.fps)
    thinning.stays_close(rig.chains[at].track, full, rig.scene.chains[at], settings.tolerance)
  }

  // The step has no part in making that motion, so it only chooses among the same keys.
  claim every at, motion in result {
    full = key_every_frame((old rig.chains)[at].track, motion.poses, easing_seconds * rig.scene.fps)
    takes_keys_from(rig.chains[at].track, full)
  }

  motions = List.filled_by(rig.chains.size, at => cycles.settle(rig, at, settings.max_cycles))
  reach = easing_seconds * rig.scene.fps
  for at, motion in motions {
    rig.chains[at].track = key_sparsely(
      rig.chains[at].track,
      motion.poses,
      reach,
      rig.scene.chains[at],
      settings.tolerance,
      settings.step,
    )
  }

  motions
}

// Keys every frame of a motion around the artist's keys, and then thins it.
pub fn key_sparsely(
  artist: Track,
  simulated: [List<F64>],
  reach: F64,
  chain: Chain,
  tolerance: Amount,
  step: Length,
) -> Track {
  proved require simulated.size == artist.length
  claim result.is_like(artist) and is_keyed_on(result, 0)
  claim keeps_artists_keys(result, artist) and only_adds_generated(result, artist)
  claim bends_within_limit(result, artist, reach)
  claim thinning.stays_close(result, key_every_frame(artist, simulated, reach), chain, tolerance)
  claim takes_keys_from(result, key_every_frame(artist, simulated, reach))

  full = key_every_frame(artist, simulated, reach)
  unstepped = thinning.thin(full, chain, tolerance)
  stepping.onto_step(unstepped, full, Placing.whole_loop(step, full.length), chain, tolerance)
}

// Generates a key for each frame that the artist hasn't keyed.
pub fn key_every_frame(artist: Track, simulated: [List<F64>], reach: F64) -> Track {
  proved require simulated.size == artist.length
  claim result.is_like(artist) and artist.keys.all(key => result.holds(key))
  claim only_adds_generated(result, artist) and bends_within_limit(result, artist, reach)
  claim every frame in 0..artist.length { is_keyed_on(result, frame) }
  claim every key in result.keys {
    artist.holds(key) or identical(key.pose, steered(artist, simulated, key.frame, reach))
  }

  var keyed = copy artist
  for frame in 0..artist.length {
    if artist.key_at(frame) is not none { continue }
    pose = steered(artist, simulated, frame, reach)
    keyed.add(Key { frame, pose, source: :generated }) catch _ {
      panic("each frame is keyed once, with a bend for each joint")
    }
  }

  keyed
}

// How strongly one of the artist's poses draws a frame toward itself, from 0 to 1.
data Pull { key: Key, strength: F64 }

// A pose's pull fades out over `reach` frames, or by her next pose if that comes sooner.
fn pulls_on(artist: Track, frame: Int, reach: F64) -> List<Pull> {
  require 0 <= frame < artist.length
  claim if not is_keyed_on(artist, frame) {
    every pull in result {
      artist.holds(pull.key) and is_easing(artist, pull.key, frame, reach)
    }
  }

  var pulls = List<Pull>()
  (before, after) = artist.keys_around(frame) else return pulls
  span = min(reach, F64(artist.frames_between(before.frame, after.frame)))
  since = F64(artist.frames_between(before.frame, frame))
  until = F64(artist.frames_between(frame, after.frame))
  if since < span {
    pulls.push(Pull { key: before, strength: 1.0 - ease(since / span) })
  }

  if until < span {
    pulls.push(Pull { key: after, strength: 1.0 - ease(until / span) })
  }

  pulls
}

// Returns the pose for a frame that the artist hasn't keyed: the motion, bent toward her poses.
pub fn steered(artist: Track, simulated: [List<F64>], frame: Int, reach: F64) -> List<F64> {
  require 0 <= frame < artist.length
  claim if not is_keyed_on(artist, frame) {
    is_within_limit(result, frame, artist, reach, artist.rest)
  }

  // A pull adds to the swing that's already there, so together they could overbend a joint.
  limited(artist, pulled(artist, simulated, frame, reach), frame, reach, artist.rest)
}

// Bends a motion toward the keys around a frame that has none.
pub fn pulled(toward: Track, motion: [List<F64>], frame: Int, reach: F64) -> List<F64> {
  pulls = pulls_on(toward, frame, reach)
  List.filled_by(toward.rest.size, joint => {
    var bend = motion[frame][joint]
    for pull in pulls {
      bend += (pull.key.pose[joint] - motion[pull.key.frame][joint]) * pull.strength
    }

    bend
  })
}

// Rounds and limits a pose for a generated key on this frame. It may always go as far as the
// `allowed` pose, so pass the rest pose to allow nothing more.
pub fn limited(artist: Track, pose: [F64], frame: Int, reach: F64, allowed: [F64]) -> List<F64> {
  require 0 <= frame < artist.length, allowed.size == artist.rest.size
  claim if not is_keyed_on(artist, frame) { is_within_limit(result, frame, artist, reach, allowed) }
  claim every joint in 0..result.size {
    if pose[joint] == allowed[joint] { is_rounded(result[joint], pose[joint]) }
  }

  pulls = pulls_on(artist, frame, reach)
  List.filled_by(artist.rest.size, joint => {
    hers = pulls.map(pull => pull.key.pose[joint])
    (least, most) = bend_range(artist.rest[joint], hers + [allowed[joint]])
    rounded_within(pose[joint], least, most)
  })
}

// Whether a bend has only been moved to a hundredth beside it. Far beyond a million, a float can't
// hold those so exactly.
pub spec fn is_rounded(bend: F64, exact: F64) -> Bool {
  if -1e6 <= exact <= 1e6 { -0.0101 <= bend - exact <= 0.0101 }
}

// A joint may bend as far as the simulation lets it, or as any of the `allowed` bends.
fn bend_range(rest: F64, allowed: [F64]) -> (F64, F64) {
  claim identical(result.0, rest - 150.0) or any bend in allowed { identical(result.0, bend) }
  claim identical(result.1, rest + 150.0) or any bend in allowed { identical(result.1, bend) }
  claim every bend in allowed { not (bend < result.0 or bend > result.1) }

  var least = rest - bend_limit, most = rest + bend_limit
  for bend in allowed {
    if bend < least { least = bend }
    if bend > most { most = bend }
  }

  (least, most)
}

// Generated bends are whole hundredths of a degree, so that they're easy to read and to retype.
// This returns the nearest that's in the range. Adding zero turns -0 into 0.
fn rounded_within(bend: F64, least: F64, most: F64) -> F64 {
  // A table's rows are within a million, but its curve can swing much further between them.
  require -1e13 <= least, least + 1.0 <= most, most <= 1e13
  claim not (result < least or result > most)
  claim if least <= bend <= most { is_rounded(result, bend) }

  var hundredths = (bend.clamp(least, most) * 100.0).round()
  if hundredths / 100.0 < least {
    hundredths += 1.0
  } else if hundredths / 100.0 > most {
    hundredths -= 1.0
  }

  hundredths / 100.0 + 0.0
}
