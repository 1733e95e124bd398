import random
import ./sample_tracks { drift_keeping, full_track, tail }
import ./scene { Amount }
import ./track { Key }

fn keyed_frames(full: Track, step: Length, tolerance: Amount) -> List<Int> {
  placing = Placing.whole_loop(full, tail(), tolerance)
  unstepped = thinning.thin(full, tail(), tolerance)
  onto_step(unstepped, placing, step).keys.map(key => key.frame)
}

test "a twitch between the step's frames keeps a key" {
  full = full_track(List.filled_by(16, frame => [if frame == 7 { 3.0 } else { 0.0 }]))
  frames = keyed_frames(full, 2, 2.0)
  expect frames.filter(frame => frame % 2 == 1) == [7] and drift_keeping(full, frames) <= 2.0
}

test "some of the step's frames can be enough where all of them aren't" {
  full = full_track([0.0, 0.0, 2.0, 6.0, 6.0, 5.0, 4.0, 2.0].map(bend => [bend]))
  expect drift_keeping(full, [0, 2, 4, 6]) > 2.0
  expect keyed_frames(full, 2, 2.0) == [0, 4] and drift_keeping(full, [0, 4]) <= 2.0
}

type Frames = Int where 1 <= it <= 24

// A motion that's smooth enough for some steps and tolerances, and not for others.
fn sway(frames: Frames, edit rng: random.Rng) -> Track {
  var coarse = Track(frames, :free, [0.0])
  for frame in 0..frames {
    if rng.below(5) > 0 { continue }
    coarse.add(Key { frame, pose: [rng.float() * 40.0], source: :generated })
  }

  hers = List.filled_by(frames, frame => frame).filter(_ => rng.below(12) == 0)
  full_track(List.filled_by(frames, frame => coarse.pose_at(frame)), hers)
}

// Returns the frames of the step that are met first, going one way around the loop.
fn nearest_two(frame: Int, way: Int, step: Int, length: Int) -> List<Int> {
  around = List.filled_by(2 * length, at => (frame + way * (at + 1)).floor_mod(length))
  copy around.filter(other => other % step == 0)[..2]
}

test "a key is only off the step if the tolerance needs it, and no key could go" (
  length: Frames,
  seed: u64,
) {
  var rng = random.new(seed)
  full = sway(length, edit rng)
  (step, tolerance) = (1 + rng.below(min(length, 6)), rng.float() * 8.0)
  every_frame = full.keys.map(key => key.frame)
  fixed = every_frame.filter(frame => frame == 0 or full.keys[frame].source is :artist)
  frames = keyed_frames(full, step, tolerance)
  expect drift_keeping(full, frames) <= tolerance + 1e-9 and fixed.all(frame => frames.has(frame))

  made = frames.filter(frame => not fixed.has(frame))
  for gone in made {
    expect drift_keeping(full, frames.filter(frame => frame != gone)) > tolerance - 1e-9
  }

  off_step = made.filter(frame => frame % step != 0)
  if drift_keeping(full, fixed + every_frame.filter(frame => frame % step == 0))
      < tolerance - 1e-9 {
    expect off_step == []
  }

  for gone in off_step {
    near = nearest_two(gone, -1, step, length) + nearest_two(gone, 1, step, length)
    others = fixed + frames.filter(frame => frame != gone and not near.has(frame))
    for choice in 0..16 {
      chosen = [0, 1, 2, 3].filter(at => ((choice >> at) & 1) == 1).map(at => near[at])
      expect drift_keeping(full, others + chosen) > tolerance - 1e-9
    }
  }

  unstepped = keyed_frames(full, 1, tolerance)
  expect unstepped == thinning.thin(full, tail(), tolerance).keys.map(key => key.frame)
  expect frames.count(frame => frame % step != 0) <= unstepped.count(frame => frame % step != 0)
}
