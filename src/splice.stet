// Puts a chain's new motion into a range of its frames, and keeps the table's rows on the others.
//
// Here `played` is the chain's track as the table has it. `artist` has all her poses: the table's,
// and any new ones from the scene, which are inside the range.
import ./follow
import ./frame_range { FrameRange }
import ./track { Key, Length, Track, ease }

// Returns the full motion, which has a key on every frame.
pub fn key_every_frame(
  artist: Track,
  played: Track,
  range: FrameRange,
  simulated: [List<F64>],
  reach: F64,
) -> Track {
  curve = List.filled_by(played.length, frame => played.pose_at(frame))

  // The table's curve has to ease into a new pose too, but it can't be moved at the range's ends.
  var anchors = copy artist
  for frame in [range.first, range.last] { key_if_free(edit anchors, frame, curve[frame]) }

  var keyed = copy artist
  for frame in 0..artist.length {
    if artist.key_at(frame) is not none { continue }
    pose = if range.has(frame) {
      before = if anchors.key_at(frame) is some(end) {
        copy end.pose
      } else {
        follow.pulled(anchors, curve, frame, reach)
      }

      after = follow.steered(artist, simulated, frame, reach)
      share = new_share(range, frame, artist.length, reach)
      follow.limited(artist, mix(before, after, share), frame, reach)
    } else if played.key_at(frame) is some(row) {
      copy row.pose
    } else {
      follow.limited(artist, curve[frame], frame, reach)
    }

    key_if_free(edit keyed, frame, pose)
  }

  keyed
}

fn key_if_free(edit track: Track, frame: Int, pose: [F64]) {
  if track.key_at(frame) is not none { return }
  track.add(Key { frame, pose, source: :generated }) catch _ {
    panic("the frame is in the loop, and there's a bend for each joint")
  }
}

// How much of the new motion a frame in the range takes: none at either end, and all of it from
// `reach` frames in, or at the middle if that's nearer.
fn new_share(range: FrameRange, frame: Int, length: Length, reach: F64) -> F64 {
  depth = F64(range.depth(frame, length))
  fade = min(reach, F64(range.width(length)) / 2.0)
  if depth == 0.0 { 0.0 } else if depth >= fade { 1.0 } else { ease(depth / fade) }
}

fn mix(from: [F64], to: [F64], share: F64) -> List<F64> {
  List.filled_by(from.size, joint => from[joint] * (1.0 - share) + to[joint] * share)
}
