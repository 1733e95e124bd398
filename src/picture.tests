import ./key_table
import ./plain
import ./samples { Build, Sample, hopping, moving, posing, rig_with, with_tail }
import ./viewer

test "a bone is animated through every frame, and back to the first" {
  picture = svg(Sample { ..hopping, tail: none }.rig())
  expect picture.contains(`dur="1s" repeatCount="indefinite" values="200 200;200 198.82;`)
  expect picture.contains(`;200 198.82;200 200"/>`)
  expect picture.count(";") == 24
  expect not picture.contains(`type="rotate"`)
}

// Coming down from -60, the curve's arithmetic ends just short of 2.675, which rounds the other
// way.
test "a bone closes on exactly the numbers that it opens with" {
  keys: List<Text> = [moving(0, `"y": 2.675`), moving(12, `"y": -60`)]
  picture = svg(Sample { tail: none, keys }.rig())
  expect picture.contains(`values="0 2.68;`) and picture.contains(`;0 2.68"/>`)
}

test "higher layers are drawn later" {
  picture = svg(rig_with(`
    "bones": [{"name": "a", "layer": 1, "shapes": [{"path": "M1 1"}]},
              {"name": "b", "shapes": [{"path": "M2 2"}]}]
    `))
  expect picture.cut_text("M2 2").1 is some(later) and later.contains("M1 1")
}

test "the scene's text can't become markup" {
  picture = svg(rig_with(`
    "title": "<script>", "bones": [{"name": "a", "shapes": [{"path": "\"/><script>"}]}]
    `))
  expect not picture.contains("<script")
}

test "a chain is drawn around its joints, and bends as it's keyed" {
  keys = hopping.keys + [posing("tail", 0, [0.0, 0.0]), posing("tail", 12, [90.0, 0.0])]
  tail = `"length": 20, "bends": [0, 0], "widths": [4]`
  picture = svg(Sample { ..hopping, tail, keys }.rig())
  level = "M0 -2L5 -2Q10 -2 15 -2L20 -2L20 2L15 2Q10 2 5 2L0 2Z"
  expect picture.contains("values=\"{level};") and picture.contains(";{level}\"")
  expect picture.contains(";M2 0L2 5Q2 10 2 15L2 20L-2 20L-2 15Q-2 10 -2 5L-2 0Z;")
}

test "a chain of any size can have a colored tip" {
  bends = "0" + ", 0".repeat(each(0..5))
  tail = `"length": 20, "tip_fill": "#123456", "bends": ` + "[{bends}]"
  expect svg(Sample { ..hopping, tail }.rig()).contains(`fill="#123456"`)
}

test "a bone turns about its own place, and carries its children and their chains" {
  rig = rig_with(
    with_tail(
      `
        "bones": [{"name": "hip", "at": [100, 50]},
                  {"name": "body", "parent": "hip", "at": [10, 0], "shapes": [{"path": "M0 0h9"}]}],
        "keys": [{"frame": 0, "bones": {"hip": {}, "body": {}}},
                 {"frame": 12, "bones": {"hip": {"x": 5, "angle": 90}, "body": {"y": 3, "angle": 90}}}]
        `,
      `"at": [4, 0], "length": 20, "bends": [0], "widths": [0]`,
    )
  )
  picture = svg(rig)
  expect picture.contains(`values="110 50;`) and picture.contains(";102 60;")
  expect picture.contains(`values="0;`) and picture.contains(";180;")
  tip = viewer.figures(rig.scene, picture)[1].spots(12)[2]
  expect plain.apart(tip, plain.Spot { x: 78.0, y: 60.0 }) < 1e-9
  viewer.expect_plays(rig.scene, plain.rows(key_table.write(rig)), picture)
}

type Joints = Int where 1 <= it <= 8

test "every width shows in the picture, however many joints there are" (
  build: Build,
  joints: Joints,
) {
  pictures = List.filled_by(build.widths.size + 1, thickened => {
    var rig = Sample { ..hopping, tail: build.fields(joints) }.rig()
    if thickened < build.widths.size { rig.scene.chains[0].widths[thickened] += 40.0 }
    viewer.figures(rig.scene, svg(rig))[1].spots(0)
  })

  // Each side moves out by 20 pixels. If the widths are only shown at the joints, it's at least 10.
  least = if build.widths.size > joints + 1 { 20.0 } else { 10.0 }
  for thicker in pictures[..build.widths.size] {
    expect plain.furthest_apart(thicker, pictures[build.widths.size]) > least - viewer.rounding
  }
}

test "a damaged scene is drawn or refused" (position: u16, new_byte: u8?) {
  var input = hopping.json().into_bytes()
  index = Int(position) % input.size
  if new_byte is some(byte) { input[index] = byte } else { input.truncate(index) }
  rig = Rig(scene.parse(input)) catch _ { return }
  expect not svg(rig).contains("NaN")
}
