import math { tau }
import ./plain
import ./samples { Build, chain_with }
import ./track { Key }

fn tail() -> Chain { chain_with(`"length": 100, "bends": [0, 0], "widths": [10]`) }

// Returns a track with a key on every frame.
fn full_track(poses: [(F64, F64)], is_artists: fn(Int) -> Bool) -> Track {
  var full = Track(poses.size, :free, [0.0, 0.0])
  for frame, (first, second) in poses {
    full.add(Key {
      frame,
      pose: [first, second],
      source: if is_artists(frame) { :artist } else { :generated },
    })
  }

  full
}

fn wave(frames: Int) -> Track {
  poses = List.filled_by(frames, frame => {
    phase = tau * F64(frame) / F64(frames)
    (30.0 * phase.sin(), 30.0 * phase.cos())
  })

  full_track(poses, _ => false)
}

fn is_close_throughout(full: Track, thinned: Track, tolerance: F64) -> Bool {
  for frame in 0..=full.length {
    if not (outline.drift(tail(), full.pose_at(frame), thinned.pose_at(frame)) <= tolerance) {
      return false
    }
  }

  true
}

test "a smooth wave needs only a few keys, and fewer as the tolerance grows" {
  counts = [0.0, 0.25, 2.0, 1000.0].map(tolerance => thin(wave(96), tail(), tolerance).keys.size)
  expect counts[0] == 96
    and counts[0] > counts[1] > counts[2]
    and counts[2] <= 10
    and counts[3] == 1
}

test "a still chain keeps its opening key and the artist's" {
  full = full_track(List.filled(500, (5.0, 5.0)), frame => frame == 77)
  expect thin(full, tail(), 0.0).keys.map(key => key.frame) == [0, 77]
}

test "a twitch of one frame survives" {
  full =
    full_track(List.filled_by(48, frame => (if frame == 47 { 5.0 } else { 0.0 }, 0.0)), _ => false)
  expect thin(full, tail(), 2.0).key_at(47) is not none
}

type Steps = List<(i8, i8, u8)> where not it.is_empty()

test "every frame stays close, her keys stay, and no other key could go" (
  steps: Steps,
  tolerance: u8,
) {
  full = full_track(steps.map(step => (F64(step.0), F64(step.1))), frame => steps[frame].2 % 5 == 1)
  thinned = thin(full, tail(), F64(tolerance))
  expect is_close_throughout(full, thinned, F64(tolerance))
  for key in full.keys.filter(key => key.source is :artist) { expect thinned.keys.has(key) }
  for at, key in thinned.keys {
    expect full.keys.has(key)
    if key.source is :artist or key.frame == 0 { continue }
    var fewer = copy thinned
    _ = fewer.remove(at)
    expect not is_close_throughout(full, fewer, F64(tolerance))
  }
}

test "pinned keys stay, and if they're enough, no other is taken" {
  pinned = Set.of(List.filled_by(12, at => at * 8))
  expect thin_from(wave(96), pinned, Set(), tail(), 2.0).keys.map(key => key.frame) == pinned.keys()
}

test "from any start, every frame stays close, pinned keys stay, and no other key could go" (
  steps: Steps,
  tolerance: u8,
) {
  full = full_track(steps.map(step => (F64(step.0), F64(step.1))), frame => steps[frame].2 % 7 == 1)
  frames = full.keys.map(key => key.frame)
  pinned = Set.of(frames.filter(frame => steps[frame].2 % 5 == 1))
  preferred = Set.of(frames.filter(frame => steps[frame].2 % 3 == 1))
  thinned = thin_from(full, pinned, preferred, tail(), F64(tolerance))
  expect is_close_throughout(full, thinned, F64(tolerance))
  expect thinned.keys.all(key => full.keys.has(key))
  for key in full.keys {
    if key.source is :artist or key.frame == 0 or pinned.has(key.frame) {
      expect thinned.keys.has(key)
    } else if thinned.keys.has(key) {
      fewer = thinned.filter(other => other.frame != key.frame)
      expect not is_close_throughout(full, fewer, F64(tolerance))
    }
  }
}

type Joints = Int where 1 <= it <= 5
type Sway = List<[i8; 5]> where 1 <= it.size <= 24

// Adding up small steps makes a motion that's smooth enough to lose some keys, and not all.
test "by a plain measure too, any chain stays close, and no other key could go" (
  build: Build,
  joints: Joints,
  sway: Sway,
  quarter_pixels: u8,
) {
  chain = chain_with(build.fields(joints))
  tolerance = F64(quarter_pixels) / 4.0
  var full = Track(sway.size, :free, chain.rest_pose())
  for frame in 0..sway.size {
    pose = List.filled_by(joints, joint => sway[..frame + 1].sum(step => F64(step[joint]) / 16.0))
    full.add(Key { frame, pose, source: :generated })
  }

  thinned = thin(full, chain, tolerance)
  expect plain_drift(chain, full, thinned) <= tolerance + 1e-9
  for at in 1..thinned.keys.size {
    var fewer = copy thinned
    _ = fewer.remove(at)
    expect plain_drift(chain, full, fewer) > tolerance - 1e-9
  }
}

fn plain_drift(chain: Chain, full: Track, thinned: Track) -> F64 {
  full.keys.map(key => plain.drift(chain, key.pose, thinned.pose_at(key.frame))).max() else 0.0
}
