import math { tau }
import ./sample_tracks { full_track, plain_drift, tail }
import ./samples { Build, chain_with }

fn two_joints() -> Chain { tail(joints: 2, width: 10) }

fn wave(frames: Int) -> Track {
  full_track(List.filled_by(frames, frame => {
    phase = tau * F64(frame) / F64(frames)
    [30.0 * phase.sin(), 30.0 * phase.cos()]
  }))
}

fn is_close_throughout(full: Track, thinned: Track, tolerance: F64) -> Bool {
  for frame in 0..=full.length {
    if not (outline.drift(two_joints(), full.pose_at(frame), thinned.pose_at(frame)) <= tolerance) {
      return false
    }
  }

  true
}

test "a smooth wave needs only a few keys, and fewer as the tolerance grows" {
  counts =
    [0.0, 0.25, 2.0, 1000.0].map(tolerance => thin(wave(96), two_joints(), tolerance).keys.size)
  expect counts[0] == 96
    and counts[0] > counts[1] > counts[2]
    and counts[2] <= 10
    and counts[3] == 1
}

test "a still chain keeps its opening key and the artist's" {
  full = full_track(List.filled(500, [5.0, 5.0]), hers: [77])
  expect thin(full, two_joints(), 0.0).keys.map(key => key.frame) == [0, 77]
}

test "a twitch of one frame survives" {
  full = full_track(List.filled_by(48, frame => [if frame == 47 { 5.0 } else { 0.0 }, 0.0]))
  expect thin(full, two_joints(), 2.0).key_at(47) is not none
}

type Steps = List<(i8, i8, u8)> where not it.is_empty()

// Each step has two bends, and a number that makes about one key in `rarity` the artist's.
fn track_of(steps: Steps, rarity: u8) -> Track {
  hers = List.filled_by(steps.size, frame => frame).filter(frame => steps[frame].2 % rarity == 1)
  full_track(steps.map(step => [F64(step.0), F64(step.1)]), hers)
}

test "every frame stays close, her keys stay, and no other key could go" (
  steps: Steps,
  tolerance: u8,
) {
  full = track_of(steps, rarity: 5)
  thinned = thin(full, two_joints(), F64(tolerance))
  expect is_close_throughout(full, thinned, F64(tolerance))
  for key in full.keys.filter(key => key.source is :artist) { expect thinned.keys.has(key) }
  for at, key in thinned.keys {
    expect full.keys.has(key)
    if key.source is :artist or key.frame == 0 { continue }
    var fewer = copy thinned
    _ = fewer.remove(at)
    expect not is_close_throughout(full, fewer, F64(tolerance))
  }
}

test "pinned keys stay, and if they're enough, no other is taken" {
  pinned = Set.of(List.filled_by(12, at => at * 8))
  expect thin_from(wave(96), pinned, Set(), two_joints(), 2.0).keys.map(key => key.frame)
    == pinned.keys()
}

test "from any start, every frame stays close, pinned keys stay, and no other key could go" (
  steps: Steps,
  tolerance: u8,
) {
  full = track_of(steps, rarity: 7)
  frames = full.keys.map(key => key.frame)
  pinned = Set.of(frames.filter(frame => steps[frame].2 % 5 == 1))
  preferred = Set.of(frames.filter(frame => steps[frame].2 % 3 == 1))
  thinned = thin_from(full, pinned, preferred, two_joints(), F64(tolerance))
  expect is_close_throughout(full, thinned, F64(tolerance))
  expect thinned.keys.all(key => full.keys.has(key))
  for key in full.keys {
    if key.source is :artist or key.frame == 0 or pinned.has(key.frame) {
      expect thinned.keys.has(key)
    } else if thinned.keys.has(key) {
      fewer = thinned.filter(other => other.frame != key.frame)
      expect not is_close_throughout(full, fewer, F64(tolerance))
    }
  }
}

type Joints = Int where 1 <= it <= 5
type Sway = List<[i8; 5]> where 1 <= it.size <= 24

// Adding up small steps makes a motion that's smooth enough to lose some keys, and not all.
test "by a plain measure too, any chain stays close, and no other key could go" (
  build: Build,
  joints: Joints,
  sway: Sway,
  quarter_pixels: u8,
) {
  chain = chain_with(build.fields(joints))
  tolerance = F64(quarter_pixels) / 4.0
  full = full_track(List.filled_by(sway.size, frame => {
    List.filled_by(joints, joint => sway[..frame + 1].sum(step => F64(step[joint]) / 16.0))
  }))

  thinned = thin(full, chain, tolerance)
  expect plain_drift(chain, full, thinned) <= tolerance + 1e-9
  for at in 1..thinned.keys.size {
    var fewer = copy thinned
    _ = fewer.remove(at)
    expect plain_drift(chain, full, fewer) > tolerance - 1e-9
  }
}
