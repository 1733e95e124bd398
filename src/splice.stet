// Puts a chain's new motion into a range of its frames, and keeps the table's rows on the others.
//
// Here `played` is the chain's track as the table has it. `artist` has all her poses: the table's,
// and any new ones from the scene, which are inside the range.
import ./follow
import ./frame_range { FrameRange }
import ./scene { Amount, Chain }
import ./thinning
import ./track { Key, Length, Track, ease }

// Thins the full motion around the rows that are kept.
pub fn key_sparsely(
  artist: Track,
  played: Track,
  range: FrameRange,
  simulated: [List<F64>],
  reach: F64,
  chain: Chain,
  tolerance: Amount,
) -> Track {
  full = key_every_frame(artist, played, range, simulated, reach)
  kept = frames_of(played.filter(row => not range.has(row.frame)))
  inside = frames_of(full.filter(key => range.has(key.frame)))
  first_try = thinning.thin_from(full, kept, inside, chain, tolerance)
  if not adds_outside(first_try, kept, range) { return first_try }

  // Each key that was added outside the range is needed, but maybe only because of the others, or
  // because the keys inside have moved. So see if it can do without them all.
  for preferred in [frames_of(first_try).intersection(inside), frames_of(played)] {
    other = thinning.thin_from(full, kept, preferred, chain, tolerance)
    if not adds_outside(other, kept, range) { return other }
  }

  first_try
}

fn frames_of(track: Track) -> Set<Int> { Set.of(track.keys.map(key => key.frame)) }

fn adds_outside(thinned: Track, kept: Set<Int>, range: FrameRange) -> Bool {
  thinned.keys.any(key => key.frame != 0 and not kept.has(key.frame) and not range.has(key.frame))
}

// Returns the full motion, which has a key on every frame.
pub fn key_every_frame(
  artist: Track,
  played: Track,
  range: FrameRange,
  simulated: [List<F64>],
  reach: F64,
) -> Track {
  curve = List.filled_by(played.length, frame => played.pose_at(frame))

  // The table's curve has to ease into a new pose too, but it can't be moved at the range's ends.
  var anchors = copy artist
  for frame in [range.first, range.last] { key_if_free(edit anchors, frame, curve[frame]) }

  var keyed = copy artist
  for frame in 0..artist.length {
    if artist.key_at(frame) is not none { continue }
    pose = if range.has(frame) {
      before = if anchors.key_at(frame) is some(end) {
        copy end.pose
      } else {
        follow.pulled(anchors, curve, frame, reach)
      }

      after = follow.steered(artist, simulated, frame, reach)
      share = new_share(range, frame, artist.length, reach)
      follow.limited(artist, mix(before, after, share), frame, reach)
    } else if played.key_at(frame) is some(row) {
      copy row.pose
    } else {
      follow.limited(artist, curve[frame], frame, reach)
    }

    key_if_free(edit keyed, frame, pose)
  }

  keyed
}

fn key_if_free(edit track: Track, frame: Int, pose: [F64]) {
  if track.key_at(frame) is not none { return }
  track.add(Key { frame, pose, source: :generated }) catch _ {
    panic("the frame is in the loop, and there's a bend for each joint")
  }
}

// How much of the new motion a frame in the range takes: none at either end, and all of it from
// `reach` frames in, or at the middle if that's nearer.
fn new_share(range: FrameRange, frame: Int, length: Length, reach: F64) -> F64 {
  depth = F64(range.depth(frame, length))
  fade = min(reach, F64(range.width(length)) / 2.0)
  if depth == 0.0 { 0.0 } else if depth >= fade { 1.0 } else { ease(depth / fade) }
}

fn mix(from: [F64], to: [F64], share: F64) -> List<F64> {
  List.filled_by(from.size, joint => from[joint] * (1.0 - share) + to[joint] * share)
}
