import json
import ./geometry { Capsule }
import ./plain
import ./samples { Sample, hopping, leap, moving, straight }

// The height of the tip above the root, on each frame.
fn tip_heights(rig: Rig, motion: Motion) -> List<F64> {
  motion.poses.map(pose => -outline.joint_ribs(rig.scene.chains[0], pose)[4].center().y)
}

test "a tail settles into a loop that peaks after the body does" {
  rig = hopping.rig()
  motion = settle(rig, 0, 50)
  expect motion.has_settled and 2 < motion.cycles < 10
  heights = tip_heights(rig, motion)
  expect heights.size == 24
  expect heights.find_max_by(height => height) is some(peak) and 12 < peak < 18
}

test "a chain settles on the first cycle that's within 0.05 pixels of the last, on every frame" {
  rig = Sample { ..hopping, tail: "\"drag\": {each(1, 2, 4)}, {straight}" }.rig()
  chain = rig.scene.chains[0]
  motion = settle(rig, 0, 50)
  var simulated = Rope(chain, rig.placements(0)[0])
  var earlier = run_cycle(edit simulated, rig, 0)
  for cycle in 2..=motion.cycles {
    latest = run_cycle(edit simulated, rig, 0)
    drifts = List.filled_by(24, frame => plain.drift(chain, earlier[frame], latest[frame]))
    expect drifts.all(drift => drift <= 0.05) == (cycle == motion.cycles)
    earlier = latest
  }
}

test "a chain follows its own bone, whatever other bones and chains there are" {
  scarf =
    `{"name": "scarf", "parent": "post", "at": [9, 9], "length": 50, "bends": [0], "fill": "red"}`
  var crowded = hopping.scene()
  crowded.bones.insert(0, scene.Bone { name: "post", parent: none })
  crowded.chains.insert(0, json.decode_strict<Chain>(scarf))
  expect settle(Rig(crowded), 1, 5) == settle(hopping.rig(), 0, 5)
}

test "a width that's between the joints doesn't change the motion, or when it settles" {
  motions = ["[8]", "[8, 8, 8, 8, 8, 8, 8, 9000, 8]"].map(widths => {
    settle(Sample { ..hopping, tail: "\"widths\": {widths}, {straight}" }.rig(), 0, 50)
  })

  expect motions[0] == motions[1]
}

test "turning the whole scene doesn't change how a chain bends" {
  turned = Sample {
    ..hopping,
    keys: [moving(0, `"angle": 90`), moving(12, `"x": 60, "angle": 90`)],
  }

  upright = hopping.rig()
  turned_poses = settle(turned.rig(), 0, 3).poses
  for frame, pose in settle(upright, 0, 3).poses {
    expect plain.drift(upright.scene.chains[0], pose, turned_poses[frame]) < 0.01
  }
}

test "a limp chain that's blown back on itself stops 150 degrees from its rest" {
  tail = `"length": 100, "bends": [10], "stiffness": 0, "wind": [-300, 100]`
  still = Sample { tail }.rig()
  expect settle(still, 0, 40).poses.all(pose => pose[0].is_near(160.0, 0.01))
}

test "a loop that hasn't settled still has no jump at its seam" {
  rig = Sample { ..hopping, tail: `"stiffness": 0.3, "drag": 0.2, ` + straight }.rig()
  motion = settle(rig, 0, 2)
  expect motion.cycles == 2 and motion.unsettled > 10.0
  heights = tip_heights(rig, motion)
  kinks = List.filled_by(24, at => {
    (heights[(at + 23) % 24] - 2.0 * heights[at] + heights[(at + 1) % 24]).abs()
  })

  expect kinks[1..23].max() is some(elsewhere) and max(kinks[0], kinks[23]) < 1.5 * elsewhere
}

test "the frame rate doesn't change the motion" {
  coarse = hopping.rig()
  fine = Sample { ..hopping, frames: 48, fps: 48, keys: leap(24, `"y": -60`) }.rig()
  fine_poses = settle(fine, 0, 50).poses
  for frame, pose in settle(coarse, 0, 50).poses {
    expect outline.drift(coarse.scene.chains[0], pose, fine_poses[frame * 2]) < 0.01
  }
}

test "the most violent scenes still give poses within the joints' limits" {
  keys = leap(1, each(`"y": -1e6`, `"angle": 1e6`, `"x": 120`))
  solids = `{"at": [60, 0], "radius": 30}`
  air = each(`"drag": 0`, `"drag": 1e6, "wind": [1e6, 0], "gravity": -1e6`)
  bends = List.filled(each(3, 12), 0)
  tail =
    "{air}, \"length\": {each(0.01, 120.0, 1e6)}, \"stiffness\": {each(0, 1)}, \"bends\": {bends}"
  motion = settle(Sample { ..hopping, solids, tail, keys }.rig(), 0, 2)
  expect motion.poses.all(pose => pose.all(bend => bend.abs() < 150.001))
}

test "a tiny, bent chain that's hurled across the canvas still has poses" {
  keys = leap(12, `"x": 69000, "y": -220, "angle": 10`)
  tail = `"length": 0.06, "bends": [180, 114], "stiffness": 1`
  motion = settle(Sample { ..hopping, tail, keys }.rig(), 0, 3)
  expect motion.poses.all(pose => (pose[0] - 180.0).abs() < 150.001)
}

// A limp rope that hangs from the hopping body, over a solid.
fn draped(solid: Str, rope_fields: Str = `"slides": true`) -> Rig {
  limp = `"length": 120, "bends": [0, 0, 0, 0, 0, 0], "stiffness": 0.1, "gravity": 900, `
  Sample { ..hopping, solids: solid, tail: limp + rope_fields, keys: leap(12, `"y": -20`) }.rig()
}

// Returns the least distance from the chain's spine to the first solid's surface, on any frame.
fn least_clearance(rig: Rig, from_joint: Int = 0) -> F64 {
  solid: Capsule = rig.solids([geometry.Placement {}])[0]
  var least = F64.infinity()
  for pose in settle(rig, 0, 40).poses {
    ribs = outline.joint_ribs(rig.scene.chains[0], pose)
    for joint in from_joint..pose.size {
      for tenth in 0..=10 {
        on_spine = ribs[joint].center().mix(ribs[joint + 1].center(), F64(tenth) / 10.0)
        least = min(least, (on_spine - solid.nearest_on_axis(on_spine)).length() - solid.radius)
      }
    }
  }

  least
}

test "a rope lies on a solid, half its width away" {
  solid = each(
    `{"at": [20, 40], "radius": 30}`,
    `{"at": [-20, 30], "to": [60, 30], "radius": 10}`,
    `{"at": [8, 30], "radius": 6}`,   // This is thinner than a link is long.
    `{"at": [50, 5], "radius": 20}`,  // The rope is drawn through this one.
  )
  expect least_clearance(draped(solid)).is_near(4.0, 0.3)
}

expect least_clearance(draped(`{"at": [5, 60], "radius": 30}`, `"slides": false`)) < -20.0

test "a chain that's rooted inside a solid finds its way out, and settles" {
  rig = draped(`{"at": [0, 0], "to": [0, 50], "radius": 15}`)
  expect settle(rig, 0, 40).has_settled
  expect least_clearance(rig, from_joint: 2).is_near(4.0, 0.3)
}

// Returns how far a chain gets from its opening pose, in pixels.
fn sway(chain: Chain, motion: Motion) -> F64 {
  motion.poses.map(pose => plain.drift(chain, motion.poses[0], pose)).max() else 0.0
}

test "a tail that leans on the solid that it's rooted in comes to rest" {
  rig = Sample {
    solids: `{"at": [15, 15], "radius": 30}`,
    tail: `"length": 120, "bends": [0, 0, 0, 0]`,
  }.rig()

  expect sway(rig.scene.chains[0], settle(rig, 0, 40)) < 0.5
}

test "a stiff tail that's forced aside by one end of a capsule isn't jogged by the other" {
  (solid, tail) = each(
    (
      `{"at": [11, 3], "to": [5, 1], "radius": 7}`,
      `"length": 40, "bends": [0, 0, 0, 0, 0], "stiffness": 0.7, "widths": [0, 1, 0]`,
    ),
    (
      `{"at": [3, 1], "to": [80, 40], "radius": 50}`,
      `"length": 51, "bends": [0, 0, 0, 0, 0, 0, 0, 0], "stiffness": 0.9, "widths": [24, 26, 4]`,
    ),
  )
  expect settle(Sample { solids: solid, tail }.rig(), 0, 40).has_settled
}

test "a tail that's drawn right across a capsule is swept off it" {
  tail = "\"length\": 120, \"bends\": {List.filled(each(3, 5, 8), 0)}"
  rig = Sample { solids: `{"at": [55, -20], "to": [70, 45], "radius": 15}`, tail }.rig()
  expect least_clearance(rig).is_near(4.0, 0.3)
}

type Across = Int where -80 <= it <= 80
type Aside = Int where 1 <= it <= 50
type Radius = Int where 5 <= it <= 50
type Joints = Int where 1 <= it <= 8
type Tenths = Int where 2 <= it <= 10
type Width = Int where 0 <= it <= 40

// A straight tail and a solid that may overlap it, root and all. The solid's axis stays on one
// side, since a chain that's drawn across an axis may stay pinned there.
data Leaning {
  at: (Across, Aside),
  to: (Across, Aside)?,
  radius: Radius,
  is_above: Bool,
  joints: Joints,
  length: u8,
  stiffness: Tenths,
  widths: [Width; 3],
  is_heavy: Bool,
}

fn Leaning.sample(self) -> Sample {
  ends = [@at, @to else @at].map(end => "[{end.0}, {if @is_above { -end.1 } else { end.1 }}]")
  Sample {
    solids: "\{\"at\": {ends[0]}, \"to\": {ends[1]}, \"radius\": {@radius}}",
    tail: """
      "length": {Int(@length) + 40}, "bends": {List.filled(@joints, 0)}, "widths": {@widths[..]},
      "stiffness": {F64(@stiffness) / 10.0}, "gravity": {if @is_heavy { 900 } else { 0 }}
      """,
  }
}

test "on a body that's standing still, a chain comes to rest wherever a solid is" (
  leaning: Leaning,
) {
  set_time_limit(120s)
  rig = leaning.sample().rig()
  chain = rig.scene.chains[0]
  motion = settle(rig, 0, 600)
  expect motion.has_settled and sway(chain, motion) < 0.5

  // Each joint is outside the solid, or else on its way out.
  solid = rig.solids(rig.placements(0))[0]
  distances = outline.joint_ribs(chain, motion.poses[0])
    .map(rib => (rib.center() - solid.nearest_on_axis(rib.center())).length())
  for joint, distance in distances {
    heading_out = distances[0] + chain.length * F64(joint) / F64(leaning.joints) / 2.0
    expect distance > min(solid.radius, heading_out) - 1.0
  }
}

test "a chain that's balanced almost upright hasn't settled until it has toppled" {
  tail = `"length": 220, "bends": [0, 0, 0], "widths": [0], "stiffness": 0.2, "gravity": 900`
  rig = Sample { solids: `{"at": [14, 10], "radius": 38}`, tail }.rig()
  expect not settle(rig, 0, 40).has_settled and settle(rig, 0, 600).has_settled
}

test "a chain is moved out of a solid even in a loop of two frames" {
  tail = `"length": 120, "bends": [0, 0, 0, 0, 0, 0]`
  rig = Sample { frames: 2, solids: `{"at": [80, 28], "radius": 35}`, tail }.rig()
  expect least_clearance(rig).is_near(4.0, 0.3)
}

type Frames = Int where 1 <= it <= 12
type Rate = Int where 12 <= it <= 120

test "a still body's chain settles in the same pose, however short the loop" (
  frames: Frames,
  fps: Rate,
  stiffness: Tenths,
  gravity: u8,
  has_solid: Bool,
) {
  set_time_limit(120s)
  still = Sample {
    solids: if has_solid { `{"at": [-80, 28], "radius": 35}` } else { "" },
    tail: "\"stiffness\": {F64(stiffness) / 10.0}, \"gravity\": {gravity}, {straight}",
  }

  long = Sample { ..still, frames: 48 }.rig()
  motion = settle(Sample { ..still, frames, fps }.rig(), 0, 10_000)
  expect motion.has_settled
  expect plain.drift(long.scene.chains[0], settle(long, 0, 40).poses[0], motion.poses[0]) < 0.5
}

// Returns the most that a joint's bend differs from the next one's, on any frame. The first joint
// is left out, since it also sets the chain's direction.
fn sharpest_kink(motion: Motion) -> F64 {
  var sharpest = 0.0
  for pose in motion.poses {
    for joint in 2..pose.size {
      sharpest = max(sharpest, (pose[joint] - pose[joint - 1]).abs())
    }
  }

  sharpest
}

test "an ear of many joints doesn't crumple as the body jumps" {
  ear = "\"length\": 68, \"bends\": [-108{", 0".repeat(23)}]"
  rig = Sample { ..hopping, tail: ear, keys: leap(5, `"y": -60`) }.rig()
  expect sharpest_kink(settle(rig, 0, 40)) < 15.0
}

test "a scarf of many joints stays out of the solid that it's dragged over" {
  set_time_limit(120s)
  solids = `{"at": [50, 50], "radius": 35}`
  scarf = "\"length\": 200, \"bends\": {List.filled(96, 0)}, \"stiffness\": 0.2, \"gravity\": 900"
  expect least_clearance(Sample { ..hopping, solids, tail: scarf }.rig()).is_near(4.0, 0.3)
}

type ManyJoints = Int where 16 <= it <= 48
type Reach = Int where 60 <= it <= 250
type Springy = Int where 4 <= it <= 10  // In tenths. A limper chain may really fold.
type Takeoff = Int where 3 <= it <= 12
type Shift = Int where -60 <= it <= 60
type Turn = Int where -30 <= it <= 30

test "a springy chain bends in a smooth curve, however finely it's jointed" (
  joints: ManyJoints,
  length: Reach,
  stiffness: Springy,
  frame: Takeoff,
  to: (Shift, Shift, Turn),
) {
  set_time_limit(120s)
  tail = """
    "length": {length}, "bends": {List.filled(joints, 0)}, "stiffness": {F64(stiffness) / 10.0}
    """
  keys = leap(frame, "\"x\": {to.0}, \"y\": {to.1}, \"angle\": {to.2}")
  rig = Sample { ..hopping, tail, keys }.rig()
  expect sharpest_kink(settle(rig, 0, 2)) < 15.0
}

test "a stiff tail is bent aside by a solid, and isn't dented where it touches" {
  tail = "\"length\": 120, \"bends\": {List.filled(16, 0)}, \"stiffness\": 1"
  rig = Sample { solids: `{"at": [80, 28], "radius": 35}`, tail }.rig()
  expect sharpest_kink(settle(rig, 0, 40)) < 2.0
}

test "a stiff tail rests against a solid in the same pose at 24 and 106 frames a second" {
  still = Sample { solids: `{"at": [-80, 28], "radius": 35}`, tail: `"stiffness": 1, ` + straight }
  slow = Sample { ..still, frames: 48 }.rig()
  fast = settle(Sample { ..still, frames: 1, fps: 106 }.rig(), 0, 10_000)
  expect plain.drift(slow.scene.chains[0], settle(slow, 0, 40).poses[0], fast.poses[0]) < 0.5
}

type Overlap = Int where 1 <= it <= 15
type Stiff = Int where 5 <= it <= 10  // In tenths.
type SomeJoints = Int where 4 <= it <= 16

// With no gravity or wind, the springs only balance the solid's push, so scaling them all alike
// changes nothing.
test "a weightless chain that's pressed by a solid takes one shape, however stiff it is" (
  joints: SomeJoints,
  stiffness: Stiff,
  overlap: Overlap,
  fps: Rate,
) {
  set_time_limit(120s)
  solid = "\{\"at\": [80, {39 - overlap}], \"radius\": 35}"
  tail = "\"length\": 120, \"bends\": {List.filled(joints, 0)}, \"stiffness\": "
  soft = Sample { solids: solid, tail: tail + "0.4" }.rig()
  stiff = Sample { frames: fps, fps, solids: solid, tail: tail + "{F64(stiffness) / 10.0}" }.rig()
  shapes = [soft, stiff].map(rig => settle(rig, 0, 40).poses[0])
  expect plain.drift(soft.scene.chains[0], shapes[0], shapes[1]) < 0.5
}
