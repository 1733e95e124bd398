import random
import ./sample_tracks { drift_keeping, tail }

// A track of one joint that rests at 0 degrees.
fn track_of(length: Length, source: track.Source, keys: [(Int, F64)]) -> Track {
  var made = Track(length, :free, [0.0])
  for (frame, bend) in keys { made.add(Key { frame, pose: [bend], source }) }
  made
}

// Easing takes 4 frames.
fn steering_for(simulated: [List<F64>], poses: [(Int, F64)] = []) -> Steering {
  Steering { artist: track_of(simulated.size, :artist, poses), simulated, reach: 4.0 }
}

fn at_rest(length: Length) -> List<List<F64>> { List.filled(length, [0.0]) }

// Returns the full motion if the simulation stays at rest.
fn bends(played: Track, poses: [(Int, F64)], range: FrameRange) -> List<F64> {
  steering = steering_for(at_rest(played.length), poses)
  key_every_frame(steering, played, range).keys.map(key => key.pose[0])
}

test "the motion fades in from each end of the range, even over the seam" {
  turn = each(0..14)
  range = FrameRange { first: (1 + turn) % 14, last: (11 + turn) % 14 }
  found = bends(track_of(14, :generated, [(0, 32.0)]), [], range)
  expect found[turn..] + found[..turn]
    == [32.0, 32.0, 27.0, 16.0, 5.0, 0.0, 0.0, 0.0, 5.0, 16.0, 27.0, 32.0, 32.0, 32.0]
}

test "a short range fades over half its width" {
  level = track_of(7, :generated, [(0, 32.0)])
  expect bends(level, [], FrameRange { first: 1, last: 5 })
    == [32.0, 32.0, 16.0, 0.0, 16.0, 32.0, 32.0]
  expect bends(level, [], FrameRange { first: 3, last: each(3, 4) }) == List.filled(7, 32.0)
}

test "a new pose near the range's end is eased into, with no jump at the end" {
  found =
    bends(track_of(14, :generated, [(0, 0.0)]), [(3, 32.0)], FrameRange { first: 1, last: 11 })
  expect found[..9] == [0.0, 0.0, 17.72, 32.0, 27.0, 16.0, 5.0, 0.0, 0.0]
}

test "outside the range, the table's curve is rounded but not limited, and its rows are neither" {
  range = FrameRange { first: 2, last: 2 }
  expect bends(track_of(4, :generated, [(1, 20.126)]), [], range) == [20.13, 20.126, 20.13, 20.13]

  // Past the limit, rounding doesn't take a key further than the curve.
  expect bends(track_of(4, :generated, [(1, 200.126)]), [], range)
    == [200.12, 200.126, 200.12, 200.12]
  expect bends(track_of(10, :artist, [(0, 170.0)]), [(0, 170.0)], FrameRange { first: 5, last: 5 })
    == List.filled(10, 170.0)
}

test "the motion fades from a curve that's beyond the limit, with no jump at the range's ends" {
  sign = each(-1.0, 1.0)
  expect bends(track_of(12, :generated, [(0, sign * 320.0)]), [], FrameRange { first: 1, last: 9 })
    == [320.0, 320.0, 270.0, 160.0, 50.0, 0.0, 50.0, 160.0, 270.0, 320.0, 320.0, 320.0].map(
      bend => sign * bend
    )
}

test "past the fades, the motion is just what follow would make, wherever her poses are" (
  seed: u64,
) {
  var rng = random.new(seed)
  first = rng.below(24)
  range = FrameRange { first, last: (first + 8 + rng.below(15)) % 24 }
  posed = List.filled_by(24, frame => frame).filter(frame => range.has(frame) and rng.below(6) == 0)
  poses = posed.map(frame => (frame, rng.float() * 400.0 - 200.0))
  played = track_of(24, :generated, [(3, rng.float() * 400.0), (15, rng.float() * -400.0)])
  swing: List<List<F64>> = List.filled_by(24, _ => [rng.float() * 300.0 - 150.0])
  steering = steering_for(swing, poses)
  full = key_every_frame(steering, played, range)
  for steps in 4..=range.width(24) - 4 {
    frame = (first + steps) % 24
    if posed.has(frame) { continue }
    expect full.pose_at(frame) == follow.steered(steering, frame)
  }
}

test "the full motion follows any table's curve up to the range, and passes the limit no further" (
  seed: u64,
) {
  var rng = random.new(seed)
  first = rng.below(24)
  range = FrameRange { first, last: (first + rng.below(23)) % 24 }
  widest = each(300.0, 1e6)
  rows = List.filled_by(24, frame => frame).filter(frame => frame == 5 or rng.below(5) == 0)
  played = track_of(24, :generated, rows.map(frame => (frame, (rng.float() * 2.0 - 1.0) * widest)))
  swing: List<List<F64>> = List.filled_by(24, _ => [rng.float() * 300.0 - 150.0])
  for key in key_every_frame(steering_for(swing), played, range).keys {
    (bend, curve) = (key.pose[0], played.pose_at(key.frame)[0])
    expect min(curve, -150.0) <= bend <= max(curve, 150.0)
    if not range.has(key.frame) or key.frame == range.first or key.frame == range.last {
      expect bend.is_near(curve, 0.01001)
    }
  }
}

// Returns the frames that have keys once a range has been brought to rest, to within 2 pixels.
fn keyed_frames(played: Track, range: FrameRange, step: Length = 1) -> List<Int> {
  steering = steering_for(at_rest(played.length))
  settings = Settings { max_cycles: 2, tolerance: 2.0, step }
  key_sparsely(steering, played, range, tail(), settings).keys.map(key => key.frame)
}

test "keys aren't left outside the range if they're only needed for one another" {
  played = track_of(16, :generated, [(0, 10.0), (5, 0.0), (10, 40.0)])
  expect keyed_frames(played, FrameRange { first: 2, last: 6 }) == [0, 2, 5, 10]
}

test "no key is added outside the range if the table's own frames would do" {
  played = track_of(12, :generated, [(0, 0.0), (3, 50.0), (11, 0.0)])
  expect keyed_frames(played, FrameRange { first: 10, last: 10 }) == [0, 3, 11]
}

test "keys are added outside the range on frame 0, but not because the curve passes the limit" {
  range = FrameRange { first: 5, last: 5 }
  expect keyed_frames(track_of(8, :generated, [(3, each(20.0, 200.0))]), range) == [0, 3]
}

test "the step counts from frame 0, and a key goes off it sooner than outside the range" (
  seed: u64,
) {
  var rng = random.new(seed)
  (first, step) = (rng.below(24), 2 + rng.below(4))
  range = FrameRange { first, last: (first + rng.below(20)) % 24 }
  every_frame = List.filled_by(24, frame => frame)
  rows = every_frame.filter(frame => frame == 0 or rng.below(4) == 0)
  played = track_of(24, :generated, rows.map(frame => (frame, rng.float() * 20.0)))
  fixed = rows.filter(frame => frame == 0 or not range.has(frame))
  made = keyed_frames(played, range, step).filter(frame => not fixed.has(frame))
  if keyed_frames(played, range).all(frame => fixed.has(frame) or range.has(frame)) {
    expect made.all(frame => range.has(frame))
  }

  full = key_every_frame(steering_for(at_rest(24)), played, range)
  on_step = every_frame.filter(frame => frame % step == 0 and range.has(frame))
  if drift_keeping(full, fixed + on_step) < 2.0 - 1e-9 {
    expect made.all(frame => on_step.has(frame))
  }

  // Nor could one be moved to the step's frame on either side, unless that would leave the range.
  for key in made.filter(frame => frame % step != 0) {
    for near in [key - key % step, min(key.round_up(step), 24) % 24] {
      if range.has(key) and not range.has(near) { continue }
      expect drift_keeping(full, fixed + made.filter(frame => frame != key) + [near]) >= 2.0 - 1e-9
    }
  }
}

test "the step never adds more keys outside the range than no step does" (seed: u64) {
  var rng = random.new(seed)
  first = rng.below(24)
  range = FrameRange { first, last: (first + rng.below(12)) % 24 }
  rows = List.filled_by(24, frame => frame).filter(frame => frame == 9 or rng.below(6) == 0)
  played = track_of(24, :generated, rows.map(frame => (frame, rng.float() * 60.0)))
  counts = [1, each(2, 3, 4)].map(step => {
    keyed_frames(played, range, step).count(frame => not range.has(frame) and not rows.has(frame))
  })

  expect counts[1] <= counts[0]
}

test "keys that are needed outside the range go on the step too" {
  played = track_of(16, :generated, [(0, 0.0), (8, 20.0)])
  range = FrameRange { first: 7, last: 12 }
  expect keyed_frames(played, range) == [0, 5, 7, 8, 9, 10, 11, 13]
  expect keyed_frames(played, range, step: 2) == [0, 6, 7, 8, 9, 10, 11, 14]
}
