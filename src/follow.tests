import random
import ./samples { Sample, hopping, leap, posing, straight }

fn followed(sample: Sample, tolerance: Amount = 0.0) -> Rig {
  var rig = sample.rig()
  _ = add_motion(edit rig, Settings { max_cycles: 20, tolerance })
  rig
}

test "the tail moves, and the body is left alone" {
  rig = followed(hopping)
  expect rig.bones == hopping.rig().bones
  expect rig.chains[0].track.keys.size == 24
  expect rig.chains[0].track.pose_at(4) != rig.chains[0].track.pose_at(14)
}

test "a pose that the artist gave the tail is kept to the last digit, and eased into" {
  pose = posing("tail", 12, [120.123456, 0.0, 0.0, 0.0])
  free = followed(hopping).chains[0].track
  posed = followed(Sample { ..hopping, keys: hopping.keys + [pose] }).chains[0].track
  expect posed.key_at(12) == Key { frame: 12, pose: [120.123456, 0.0, 0.0, 0.0], source: :artist }
  expect posed.pose_at(1) == free.pose_at(1)
  for frame in 0..24 {
    expect (posed.pose_at(frame + 1)[0] - posed.pose_at(frame)[0]).abs() < 15.0
  }
}

test "a chain eases into her pose over 0.4 seconds, which is 9.6 frames" {
  pose = posing("tail", 12, [120.0, 0.0, 0.0, 0.0])
  track = followed(Sample { tail: straight, keys: [pose] }).chains[0].track
  frame = each(0..24)
  expect (track.pose_at(frame)[0] < 179.99) == (3 <= frame <= 21)
}

test "with no tolerance, the keys are the simulation to a hundredth of a degree" {
  var rig = hopping.rig()
  motions = add_motion(edit rig, Settings { max_cycles: 20, tolerance: 0.0 })
  for frame, simulated in motions[0].poses {
    for joint, bend in rig.chains[0].track.pose_at(frame) {
      expect bend.is_near(simulated[joint], 0.00501)
    }
  }
}

test "easing into her pose bends a joint no more than 150 degrees, unless she does" {
  sign = each(-1.0, 1.0)
  hers = each(100.0, 160.0)
  keys = leap(12, "\"y\": {sign * 400.0}") + [posing("tail", 2, [sign * hers, 0.0])]
  tail = `"length": 60, "bends": [0, 0], "stiffness": 0.2`
  track = followed(Sample { ..hopping, tail, keys }).chains[0].track
  expect track.keys.map(key => key.pose[0].abs()).max() == max(hers, 150.0)
}

test "rounding doesn't carry a bend past the limit" {
  tail = `"length": 100, "bends": [10.006], "stiffness": 0, "wind": [-300, 100]`
  track = followed(Sample { tail }).chains[0].track
  expect track.keys.all(key => key.pose[0] == 160.0)
}

type Frames = Int where 2 <= it <= 30
type Rest = Int where -360_000 <= it <= 360_000  // In thousandths of a degree.
type Posings = List<(u8, [Rest; 2])> where it.size <= 5

// The frames that she has keyed are found by stepping each way from a frame, as far as `reach`.
fn poses_in_reach(artist: Track, frame: Int, reach: F64) -> List<List<F64>> {
  [-1, 1].filter_map(way => {
    var steps = 1
    while F64(steps) < reach {
      at = (frame + way * steps).floor_mod(artist.length)
      if artist.keys.first_where(key => key.frame == at) is some(key) { return copy key.pose }
      steps += 1
    }

    none
  })
}

test "whatever the swing and her poses, a bend only passes the limit as it eases to one that does" (
  frames: Frames,
  rest: [Rest; 2],
  posings: Posings,
  half_frames: Frames,
  seed: u64,
) {
  var artist = Track(frames, :free, rest.map(bend => F64(bend) / 1000.0))
  for (frame, bends) in posings {
    if artist.key_at(Int(frame) % frames) is not none { continue }
    pose = bends.map(bend => F64(bend) / 1000.0)
    artist.add(Key { frame: Int(frame) % frames, pose, source: :artist })
  }

  // The simulation is often at one of its limits.
  var rng = random.new(seed)
  swing = List.filled_by(frames, _ => {
    artist.rest.map(bend => bend + (rng.float() * 600.0 - 300.0).clamp(-150.0, 150.0))
  })

  reach = F64(half_frames) / 2.0
  full = key_every_frame(Steering { artist, simulated: swing, reach })
  for key in full.keys.filter(key => key.source is :generated) {
    hers = poses_in_reach(artist, key.frame, reach)
    for joint, bend in key.pose {
      expect bend <= artist.rest[joint] + 150.0 or hers.any(pose => bend <= pose[joint])
      expect bend >= artist.rest[joint] - 150.0 or hers.any(pose => bend >= pose[joint])
      expect bend.to_fixed(2).to_float() == bend
    }
  }
}

test "a pose's pull crosses the seam, and stops at her next pose" {
  var artist = Track(8, :free, [0.0])
  artist.add(Key { frame: 0, pose: [32.0], source: :artist })
  artist.add(Key { frame: 2, pose: [0.0], source: :artist })
  still = List.filled(8, copy artist.rest)
  expect key_every_frame(Steering { artist, simulated: still, reach: 4.0 }).keys
      .map(key => key.pose[0])
    == [32.0, 16.0, 0.0, 0.0, 0.0, 5.0, 16.0, 27.0]
}

test "the tail's keys are thinned, but never the artist's" {
  pose = posing("tail", 12, [120.0, 0.0, 0.0, 0.0])
  expect 3 < followed(hopping, 2.0).chains[0].track.keys.size < 10
  posed = followed(Sample { ..hopping, keys: hopping.keys + [pose] }, 1e6).chains[0].track
  expect posed.keys.map(key => (key.frame, key.source.name)) == [(0, "generated"), (12, "artist")]
}
