// Puts a chain's new motion into a range of its frames, and keeps the table's rows on the others.
//
// Here `played` is the chain's track as the table has it. `artist` has all her poses: the table's,
// and any new ones from the scene, which are inside the range.
import ./easing
import ./follow { Settings, Steering }
import ./frame_range { FrameRange }
import ./limit { is_within_limit }
import ./placing { Placing, count_outside }
import ./rounding { is_rounded }
import ./scene { Amount, Chain }
import ./stepping
import ./thinning { frames_of }
import ./track { Key, Length, Track, ease, is_keyed_on, keeps_artists_keys, takes_keys_from }

// Whether her poses include each artist row of the table, and any others are inside the range.
pub spec fn agrees(artist: Track, played: Track, range: FrameRange) -> Bool {
  artist.is_like(played)
    and keeps_artists_keys(artist, played)
    and every hers in artist.keys { range.has(hers.frame) or played.holds(hers) }
}

pub spec fn keeps_outside(after: Track, played: Track, range: FrameRange) -> Bool {
  every row in played.keys { range.has(row.frame) or after.holds(row) }
}

// Whether each key is her pose, a row that's kept, or else is generated and within the limit. It
// may pass that as far as the table's curve does on its frame.
pub spec fn only_adds_limited(
  after: Track,
  artist: Track,
  played: Track,
  range: FrameRange,
  reach: F64,
) -> Bool {
  every key in after.keys {
    artist.holds(key)
      or not range.has(key.frame) and played.holds(key)
      or key.source is :generated
        and is_within_limit(key.pose, key.frame, artist, reach, played.pose_at(key.frame))
  }
}

// Whether each key outside the range is on the table's curve, but for rounding.
spec fn follows_curve_outside(after: Track, played: Track, range: FrameRange) -> Bool {
  every key in after.keys {
    range.has(key.frame) or is_rounded_pose(key.pose, played.pose_at(key.frame))
  }
}

spec fn is_rounded_pose(pose: [F64], exact: [F64]) -> Bool {
  pose.size == exact.size and every joint in 0..pose.size { is_rounded(pose[joint], exact[joint]) }
}

// Thins the full motion around the rows that are kept.
pub fn key_sparsely(
  steering: Steering,
  played: Track,
  range: FrameRange,
  chain: Chain,
  settings: Settings,
) -> Track {
  proved require agrees(steering.artist, played, range)
  claim result.is_like(steering.artist) and is_keyed_on(result, 0)
  claim keeps_artists_keys(result, steering.artist) and keeps_outside(result, played, range)
  claim only_adds_limited(result, steering.artist, played, range, steering.reach)

  spec motion = key_every_frame(steering, played, range)
  claim thinning.stays_close(result, motion, chain, settings.tolerance)
  claim takes_keys_from(result, motion)

  // No step leaves more keys outside the range than a step of 1 does.
  spec on_ones =
    thin_around_kept(placing_for(motion, played, range, chain, settings.tolerance), played)
  claim if settings.step == 1 { identical(result, on_ones) }
  claim count_outside(result, range) <= count_outside(on_ones, range)

  full = key_every_frame(steering, played, range)
  placing = placing_for(full, played, range, chain, settings.tolerance)
  stepping.onto_step(thin_around_kept(placing, played), placing, settings.step)
}

fn placing_for(
  take full: Track,
  played: Track,
  range: FrameRange,
  chain: Chain,
  tolerance: Amount,
) -> Placing {
  kept = frames_of(played.filter(row => not range.has(row.frame)))
  Placing { full, chain, tolerance, range, kept }
}

// Chooses the keys with no step. It takes the first of three tries that has no strays, or else the
// first of all.
fn thin_around_kept(placing: Placing, played: Track) -> Track {
  claim placing.is_met_by(result)

  inside = frames_of(placing.full.filter(key => placing.range.has(key.frame)))
  first_try = placing.thin_from(inside)
  if not placing.has_strays(first_try) { return first_try }

  // Each stray is needed, but maybe only because of the others, or because the keys inside have
  // moved. So see if it can do without them all.
  for preferred in [frames_of(first_try).intersection(inside), frames_of(played)] {
    other = placing.thin_from(preferred)
    if not placing.has_strays(other) { return other }
  }

  first_try
}

// Returns the full motion, which has a key on every frame.
pub fn key_every_frame(steering: Steering, played: Track, range: FrameRange) -> Track {
  proved require agrees(steering.artist, played, range)
  claim result.is_like(steering.artist) and steering.artist.keys.all(key => result.holds(key))
  claim keeps_outside(result, played, range) and follows_curve_outside(result, played, range)
  claim only_adds_limited(result, steering.artist, played, range, steering.reach)
  claim every frame in 0..steering.artist.length { is_keyed_on(result, frame) }

  Steering { artist, reach, .. } = steering
  curve = List.filled_by(played.length, frame => played.pose_at(frame))

  // The table's curve has to ease into a new pose too, but it can't be moved at the range's ends.
  var anchors = copy artist
  for frame in [range.first, range.last] {
    if anchors.key_at(frame) is none { generate(edit anchors, frame, curve[frame]) }
  }

  var keyed = copy artist
  for frame in 0..artist.length {
    invariant artist.keys.all(key => keyed.holds(key))
    invariant every key in keyed.keys { artist.holds(key) or key.frame < frame }
    invariant every done in 0..frame { is_keyed_on(keyed, done) }
    invariant every row in played.keys {
      row.frame >= frame or range.has(row.frame) or keyed.holds(row)
    }

    if artist.key_at(frame) is not none { continue }
    if not range.has(frame) and played.key_at(frame) is some(row) {
      generate(edit keyed, frame, row.pose)
      continue
    }

    var pose = copy curve[frame]
    if range.has(frame) {
      if anchors.key_at(frame) is none { pose = easing.pulled(anchors, curve, frame, reach) }
      share = new_share(range, frame, artist.length, reach)
      pose = mix(pose, follow.steered(steering, frame), share)
    }

    generate(edit keyed, frame, limit.limited(artist, pose, frame, reach, curve: curve[frame]))
  }

  keyed
}

fn generate(edit keyed: Track, frame: Int, take pose: List<F64>) {
  require 0 <= frame < keyed.length
  claim if not is_keyed_on(old keyed, frame) {
    keyed.holds(Key { frame, pose: old pose, source: :generated })
  }

  keyed.add(Key { frame, pose, source: :generated }) catch _ {
    panic("each frame is keyed once, with a bend for each joint")
  }
}

// How much of the new motion a frame in the range takes: none at either end, and all of it from
// `reach` frames in, or at the middle if that's nearer.
fn new_share(range: FrameRange, frame: Int, length: Length, reach: F64) -> F64 {
  depth = F64(range.depth(frame, length))
  fade = min(reach, F64(range.width(length)) / 2.0)
  if depth == 0.0 { 0.0 } else if depth >= fade { 1.0 } else { ease(depth / fade) }
}

fn mix(from: [F64], to: [F64], share: F64) -> List<F64> {
  List.filled_by(from.size, joint => from[joint] * (1.0 - share) + to[joint] * share)
}
