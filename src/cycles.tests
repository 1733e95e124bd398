import ./samples { hop, rig_with, straight, with_tail }

// The height of the tip above the root, on each frame.
fn tip_heights(rig: Rig, motion: Motion) -> List<F64> {
  motion.poses.map(pose => -outline.ribs(rig.scene.chains[0], pose)[4].center().y)
}

test "a tail settles into a loop that peaks after the body does" {
  rig = rig_with(with_tail(hop, straight))
  motion = settle(rig, 0, 50)
  expect motion.has_settled() and 2 < motion.cycles < 10
  heights = tip_heights(rig, motion)
  expect heights.size == 24
  expect heights.find_max_by(height => height) is some(peak) and 12 < peak < 18
}

test "a loop that hasn't settled still has no jump at its seam" {
  rig = rig_with(with_tail(hop, `"stiffness": 0.3, "drag": 0.2, ` + straight))
  motion = settle(rig, 0, 2)
  expect motion.cycles == 2 and motion.unsettled > 10.0
  heights = tip_heights(rig, motion)
  kinks = List.filled_by(24, at => {
    (heights[(at + 23) % 24] - 2.0 * heights[at] + heights[(at + 1) % 24]).abs()
  })

  expect kinks[1..23].max() is some(elsewhere) and max(kinks[0], kinks[23]) < 1.5 * elsewhere
}

test "the frame rate doesn't change the motion" {
  fields = with_tail(hop, straight)
  coarse = rig_with(fields)
  doubled = samples.scene_with(`"fps": 48, ` + fields.replace("12,", "24,"))
  fine = Rig(scene.parse(doubled.replace(`"frames": 24`, `"frames": 48`)))
  fine_poses = settle(fine, 0, 50).poses
  for frame, pose in settle(coarse, 0, 50).poses {
    expect outline.drift(coarse.scene.chains[0], pose, fine_poses[frame * 2]) < 0.01
  }
}

test "the most violent scenes still give poses within the joints' limits" {
  body = hop.replace(`"y": -60`, each(`"y": -1e6`, `"angle": 1e6`, `"x": 120`)).replace("12,", "1,")
  air = each(`"drag": 0`, `"drag": 1e6, "wind": [1e6, 0], "gravity": -1e6`)
  tail =
    "{air}, \"length\": {each(0.01, 120.0, 1e6)}, \"stiffness\": {each(0, 1)}, \"bends\": [0, 0, 0]"
  motion = settle(rig_with(with_tail(body, tail)), 0, 2)
  expect motion.poses.all(pose => pose.all(bend => bend.abs() < 150.001))
}
