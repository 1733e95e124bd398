import ./samples { chain_with }

// Moves the carrier from the origin to `end` in a tenth of a second, and then holds it there.
fn pose_after(fields: Str, end: Placement, seconds: F64) -> List<F64> {
  chain = chain_with(fields)
  var rope = Rope(chain, Placement {})
  from = Hold(chain, Placement {})
  to = Hold(chain, end)
  rate = steps_per_second(chain)
  for step in 1..=(seconds * rate).to_int_clamped() {
    rope.step(1.0 / rate, from, to, min(F64(step) / rate * 10.0, 1.0))
  }

  rope.pose()
}

const level = `"length": 100, "bends": [0, 0, 0, 0]`
const lifted = Placement { origin: point(0.0, -20.0) }

test "a chain that's left alone keeps its pose" {
  pose = pose_after(`"length": 100, "bends": [200, -30, 45]`, Placement {}, 1.0)
  for at, bend in [200.0, -30.0, 45.0] { expect pose[at].is_near(bend, 1e-6) }
}

test "a chain trails behind the body, whips past, and comes to rest" {
  // The root has risen by 10 pixels, and the tip has yet to follow.
  trailing = outline.ribs(chain_with(level), pose_after(level, lifted, 0.05))
  expect trailing[4].center().y > 9.0
  expect outline.ribs(chain_with(level), pose_after(level, lifted, 0.4))[4].center().y < -5.0
  expect pose_after(level, lifted, 8.0).all(bend => bend.abs() < 0.01)
}

test "a stiffer chain sags less, and a limp one hangs" {
  sags = [0.0, 0.5, 0.7, 1.0].map(stiffness => {
    pose_after(`"gravity": 900, "stiffness": ` + "{stiffness}, {level}", Placement {}, 6.0)[0]
  })

  expect sags[0].is_near(90.0, 0.5)
  expect sags[0] > sags[1] > sags[2] > sags[3] > 0.0
}

test "the number of joints hardly changes a chain's stiffness" {
  droops = [6, 24].map(joints => {
    fields =
      `"length": 100, "gravity": 900, "stiffness": 0.7, "bends": [0` + ",0".repeat(joints - 1) + "]"
    outline.ribs(chain_with(fields), pose_after(fields, Placement {}, 3.0))[joints].center().y
  })

  expect 0.75 < droops[1] / droops[0] < 1.33
}

test "wind carries a limp chain" {
  pose = pose_after(`"stiffness": 0, "wind": [0, -300], ` + level, Placement {}, 6.0)
  expect pose[0].is_near(-90.0, 0.5)
}
