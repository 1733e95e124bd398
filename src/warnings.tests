import random
import ./plain { Spot }
import ./samples { Sample, posing, rig_with, with_tail }
import ./scene

// A still body, whose tail rests with these bends and has these keys.
fn keyed(rest: [F64], keys: [(Int, List<F64>)]) -> Rig {
  Sample {
    tail: "\"length\": 100, \"bends\": {rest}",
    keys: keys.map(((frame, bends)) => posing("tail", frame, bends)),
  }.rig()
}

test "each far bend is warned of once, and the closing frame is frame 0" {
  rig = keyed([0.0, 90.0], [(24, [181.0, -91.0]), (5, [0.0, 271.0]), (0, [181.0, -91.0])])
  expect about_bends(rig)
    == [:long_way_round("tail", 0, 0), :long_way_round("tail", 0, 1), :long_way_round("tail", 5, 1)]
}

expect about_bends(keyed([76.1], [(3, [256.1])])) == []

type Millionths = Int where -179_000_000 <= it <= 179_000_000
type Excess = Int where -2 <= it <= 2

test "exactly half a turn from any rest gets no warning, and a little more does" (
  rest: Millionths,
  excess: Excess,
  is_clockwise: Bool,
) {
  bend = rest + (180_000_000 + excess) * if is_clockwise { 1 } else { -1 }
  rig = keyed([F64(rest) / 1e6], [(3, [F64(bend) / 1e6])])
  expect about_bends(rig).size == if excess > 0 { 1 } else { 0 }
}

// Returns the warnings if a tail that's 120 pixels long has this first bend on each of 24 frames.
fn stuck_with(body: Str, bends: [F64], slides: Bool = true) -> List<Warning> {
  rig = rig_with(with_tail(body, "\"length\": 120, \"bends\": [0, 0, 0], \"slides\": {slides}"))
  poses: List<List<F64>> = bends.map(bend => [bend, 0.0, 0.0])
  about_motions(rig, [Motion { poses, cycles: 2, unsettled: 0.0, has_settled: true }])
}

fn capsule(from: [Int], to: [Int]) -> Text { "\{\"at\": {from}, \"to\": {to}, \"radius\": 9}" }

fn bone(name: Str, solids: [Text]) -> Text {
  "\{\"name\": \"{name}\", \"at\": [213.7, 90.1], \"solids\": [{solids.join(", ")}]}"
}

const level = [0.0; 24]

test "a crossing counts even at a joint, and a touch doesn't, however the body is turned" (
  angle: i16,
) {
  across: List<Warning> = [:stuck_across("tail", "body")]
  inside: List<Warning> = [:stuck_inside("tail", "body")]
  clear = List<Warning>()
  (from, to, wanted) = each(
    ([20, -9], [20, 9], across),
    ([40, -9], [40, 9], across),    // It crosses at a joint.
    ([0, -9], [0, 9], clear),       // The root is on the axis.
    ([120, -9], [120, 9], inside),  // The tip is.
    ([20, 0], [20, 9], clear),      // The axis ends on a link.
    ([40, -9], [40, 0], inside),    // It ends on a joint.
    ([10, 0], [90, 0], inside),     // The chain lies along it.
    ([20, 1], [20, 9], clear),
    ([20, 0], [20, 0], clear),  // It's a circle.
  )
  keys = "[\{\"frame\": 0, \"bones\": \{\"body\": \{\"angle\": {F64(angle) / 100.0}}}}]"
  body = "\"bones\": [{bone("body", [capsule(from, to)])}], \"keys\": {keys}"
  expect stuck_with(body, level) == wanted
}

test "each bone that a sliding chain is stuck across is named once" {
  across = [capsule([20, -9], [20, 9]), capsule([60, -9], [60, 9])]
  bones = [bone("leg", across), bone("head", [capsule([20, 5], [20, 9])]), bone("body", across)]
  body = "\"bones\": [{bones.join(", ")}]"
  expect stuck_with(body, level) == [:stuck_across("tail", "leg"), :stuck_across("tail", "body")]
  expect stuck_with(body, level, slides: false) == []
}

test "a chain isn't stuck if it's off the capsule for one frame, even if it's across another" {
  solids = [capsule([20, -9], [20, 9]), capsule([-9, 20], [9, 20])]
  var bends = level
  bends[each(0, 11, 23)] = 90.0
  expect stuck_with("\"bones\": [{bone("body", solids)}]", bends) == []
}

test "a chain isn't stuck if the capsule's bone moves clear of it" {
  bones = [bone("body", []), bone("leg", [capsule([20, -9], [20, 9])])]
  lift = each(8, 10)
  keys = "[\{\"frame\": 0, \"bones\": \{\"leg\": \{}}}, \{\"frame\": 12, \"bones\": \{\"leg\": \{\"y\": {lift}}}}]"
  found = stuck_with("\"bones\": [{bones.join(", ")}], \"keys\": {keys}", level)
  expect found.size == if lift < 9 { 1 } else { 0 }
}

test "a chain is stuck inside if it's over 2 pixels deeper than its root excuses" {
  (center, radius, is_stuck) = each(
    ([120, 7], 9.0, false),  // The tip is just 2 pixels deep.
    ([120, 7], 9.01, true),
    ([0, 0], 500.0, false),  // It's all inside, and heading out.
    ([79, 0], 500.0, true),  // It's heading for the center.
  )
  solid = "\{\"at\": {center}, \"radius\": {radius}}"
  body = "\"bones\": [\{\"name\": \"body\", \"solids\": [{solid}]}]"
  expect stuck_with(body, level).size == if is_stuck { 1 } else { 0 }
}

test "a chain is stuck inside a bone even if it goes from one of its solids to another" {
  solids = [capsule([120, 0], [120, 0]), capsule([0, 120], [0, 120])]
  body = "\"bones\": [{bone("body", solids)}]"
  var bends = level
  bends[11] = 90.0
  expect stuck_with(body, bends) == [:stuck_inside("tail", "body")]
  bends[each(0, 23)] = 45.0
  expect stuck_with(body, bends) == []
}

test "a bend is stuck if it's within half a degree of its limit on every frame" {
  body = "\"bones\": [{bone("body", [])}]"
  sign = each(-1.0, 1.0)
  var bends = [sign * 149.5; 24]
  expect stuck_with(body, bends) == [:stuck_at_limit("tail", 0)]
  expect stuck_with(body, bends, slides: false) == []
  bends[each(0, 23)] = sign * 149.49
  expect stuck_with(body, bends) == []
}

// Two bones that move a little, each with up to three solids, and a tail that's drawn among them.
fn crowded(edit rng: random.Rng) -> Rig {
  var bones = List<Text>(), moves = List<Text>()
  for name in ["leg", "body"] {
    solids = List.filled_by(rng.below(4), _ => {
      ends = List.filled_by(2, _ => [rng.below(121) - 60, rng.below(121) - 60])
      "\{\"at\": {ends[0]}, \"to\": {ends[rng.below(2)]}, \"radius\": {5 + rng.below(40)}}"
    })

    bones.push(bone(name, solids))
    moves.push("\"{name}\": \{\"y\": {rng.below(12)}, \"angle\": {rng.below(12)}}")
  }

  keys = `{"frame": 0, "bones": {"leg": {}, "body": {}}}, {"frame": 12, "bones": {`
    + moves.join(", ")
    + "}}"
  bends = List.filled_by(1 + rng.below(5), joint => if joint == 0 { rng.below(360) } else { 0 })
  tail = """
    "at": [{rng.below(41) - 20}, 0], "length": {40 + rng.below(100)}, "bends": {bends},
    "widths": {List.filled_by(1 + rng.below(9), _ => rng.below(30))}, "slides": {rng.below(8) > 0}
    """
  rig_with(with_tail("\"bones\": [{bones.join(", ")}], \"keys\": [{keys}]", tail))
}

// Returns a motion in which each bend wavers about one angle, which is often near its limit.
fn wavering(rest: [F64], edit rng: random.Rng) -> Motion {
  strains = rest.map(_ => [-149.6, 149.6, rng.float() * 90.0, 0.0][rng.below(4)])
  waver = rng.float() * 0.4
  poses = List.filled_by(24, _ => {
    List.filled_by(rest.size, joint => rest[joint] + strains[joint] + (rng.float() - 0.5) * waver)
  })

  Motion { poses, cycles: 2, unsettled: 0.0, has_settled: true }
}

// Returns how deep the tail gets in a bone's solids on each frame, beyond what its root excuses.
fn plain_depths(rig: Rig, owner: scene.Bone, motion: Motion) -> List<F64> {
  (tail, rows) = (rig.scene.chains[0], plain.rows(key_table.write(rig)))
  List.filled_by(24, frame => {
    bends = motion.poses[frame]
    joints = plain.on_canvas(rig.scene, rows, "body", frame, plain.joints(tail, bends))
    var deepest = 0.0
    for solid in owner.solids {
      drawn = [solid.at, solid.to else solid.at].map(end => Spot { x: end[0], y: end[1] })
      ends = plain.on_canvas(rig.scene, rows, owner.name, frame, drawn)
      depths = joints.map(spot => solid.radius - plain.from_line(spot, ends[0], ends[1]))
      for joint, depth in depths {
        excused = max(depths[0] - tail.length * F64(joint) / F64(bends.size) / 2.0, 0.0)
        deepest = max(deepest, depth - excused)
      }
    }

    deepest
  })
}

test "wherever a sliding chain stays inside a bone's solids or folded, she's told just that" (
  seed: u64,
) {
  set_time_limit(120s)
  var rng = random.new(seed)
  rig = crowded(edit rng)
  tail = rig.scene.chains[0]
  motion = if each(true, false) {
    cycles.settle(rig, 0, 2)
  } else {
    wavering(tail.rest_pose(), edit rng)
  }

  said = about_motions(rig, [motion]).map(found => found.message())
  var wanted = List<Text>()
  for owner in rig.scene.bones {
    across = "tail: stuck across a solid of {owner.name}"
    if said.has(across) {
      wanted.push(across)
    } else if plain_depths(rig, owner, motion).all(depth => depth > 2.0) {
      wanted.push("tail: stuck inside a solid of {owner.name}")
    }
  }

  for joint, rest in tail.bends {
    if motion.poses.all(pose => 149.5 <= (pose[joint] - rest).abs() <= 150.5) {
      wanted.push("tail: bend {joint + 1} is stuck at its limit")
    }
  }

  if not tail.slides { wanted.clear() }
  expect said == wanted
}
