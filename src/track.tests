type Frame = Int where 0 <= it <= 12

fn artist_key(frame: Int, value: F64) -> Key { Key { frame, pose: [value], source: :artist } }

// Builds a loop of 12 frames, and leaves out any key that clashes with an earlier one.
fn track_of(curve: Curve, keys: [(Frame, i8)]) -> Track {
  var track = Track(12, curve, [7.0])
  for (frame, value) in keys {
    track.add(artist_key(frame, F64(value))) catch _ {}
  }

  track
}

expect track_of(:free, []).pose_at(5) == [7.0]
expect track_of(:free, [(3, 2)]).pose_at(each(0..=12)) == [2.0]
expect track_of(:clamped, [(0, 0), (4, 32)]).pose_at(1) == [5.0]

test "the curve runs across the end of the loop" {
  track = track_of(:clamped, [(2, 32), (10, 0)])
  expect [11, 12, 0, 1].map(frame => track.pose_at(frame)[0]) == [5.0, 16.0, 16.0, 27.0]
}

test "a free curve follows a parabola through unevenly spaced keys" {
  track = track_of(:free, [(1, 1), (2, 4), (6, 36), (9, 81)])
  frame = each(2..=6)
  expect track.pose_at(frame)[0].is_near(F64(frame * frame), 1e-9)
}

test "keys that can't be honored are refused" {
  var track = track_of(:free, [(0, 1), (5, 2)])
  expect track.add(artist_key(each(-1, 13), 1.0)) fails :outside_loop
  expect track.add(Key { frame: 3, pose: [], source: :artist }) fails :wrong_size
  expect track.add(artist_key(5, 3.0)) fails :keyed_twice
  expect track.add(artist_key(12, 1.001)) fails :open_loop
  track.add(artist_key(12, 1.0))
  expect track.keys == [artist_key(0, 1.0), artist_key(5, 2.0)]
}

test "each key plays as it was posed, and the loop closes" (curve: Curve, keys: [(Frame, i8)]) {
  track = track_of(curve, keys)
  for key in track.keys { expect track.pose_at(key.frame) == key.pose }
  expect track.pose_at(12) == track.pose_at(0)
  for frame in 0..=12 {
    expect track.pose_at_time(F64(frame)) == track.pose_at(frame)
  }
}

test "a clamped curve stays between the keys on either side" (keys: [(Frame, i8)]) {
  track = track_of(:clamped, keys)
  for at, key in track.keys {
    next = track.keys[track.next(at)]
    for step in 0..track.frames_between(key.frame, next.frame) {
      value = track.pose_at((key.frame + step) % 12)[0]
      expect min(key.pose[0], next.pose[0]) - 1e-9 <= value <= max(key.pose[0], next.pose[0]) + 1e-9
    }
  }
}
