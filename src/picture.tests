import ./samples { hop, rig_with }

test "a bone is animated through every frame, and back to the first" {
  picture = svg(rig_with(hop))
  expect picture.contains(`dur="1s" repeatCount="indefinite" values="200 200;200 198.82;`)
  expect picture.contains(`;200 198.82;200 200"/>`)
  expect picture.count(";") == 24
  expect not picture.contains(`type="rotate"`)
}

test "higher layers are drawn later" {
  picture = svg(rig_with(`
    "bones": [{"name": "a", "layer": 1, "shapes": [{"path": "M1 1"}]},
              {"name": "b", "shapes": [{"path": "M2 2"}]}]
    `))
  expect picture.cut_text("M2 2").1 is some(later) and later.contains("M1 1")
}

test "the scene's text can't become markup" {
  picture = svg(rig_with(`
    "title": "<script>", "bones": [{"name": "a", "shapes": [{"path": "\"/><script>"}]}]
    `))
  expect not picture.contains("<script")
}
