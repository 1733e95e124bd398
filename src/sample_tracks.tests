// The chains and tracks that the tests of choosing keys share, and a plain measure of a choice.
import ./plain
import ./samples { chain_with }
import ./scene { Chain }
import ./track { Key, Track }

// Returns a straight tail that's 100 pixels long.
pub fn tail(joints: Int = 1, width: Int = 8) -> Chain {
  chain_with("\"length\": 100, \"bends\": {List.filled(joints, 0)}, \"widths\": [{width}]")
}

// Returns a track that's straight at rest, with a key on every frame. The keys are generated unless
// they're on one of `hers`.
pub fn full_track(poses: [List<F64>], hers: [Int] = []) -> Track {
  var full = Track(poses.size, :free, poses[0].map(_ => 0.0))
  for frame, pose in poses {
    full.add(Key { frame, pose, source: if hers.has(frame) { :artist } else { :generated } })
  }

  full
}

// Returns how far a chain ever strays from its full motion, as plain.tests measures it.
pub fn plain_drift(chain: Chain, full: Track, thinned: Track) -> F64 {
  full.keys.map(key => plain.drift(chain, key.pose, thinned.pose_at(key.frame))).max() else 0.0
}

// Likewise for a tail of one joint that keeps the keys on just these frames.
pub fn drift_keeping(full: Track, frames: [Int]) -> F64 {
  plain_drift(tail(), full, full.filter(key => frames.has(key.frame)))
}
