// Reads an animated SVG back as a browser would play it, and compares that with a table of keys.
// It fails on anything that it doesn't know, since that might change how the picture moves.
import colors { Color }
import html { Tag }
import ./plain { Row, Spot, number }
import ./scene { Bone, Chain, Scene, Shape }

// Both a bone's place and a chain's own coordinates are rounded to 0.01 pixels.
pub const rounding = 0.015

// An attribute as it's written, and on each frame if it's animated.
data Attribute { still: Text, frames: List<Text> = [] }

fn Attribute.on(self, frame: Int) -> Text {
  if @frames.is_empty() { @still } else { @frames[frame] }
}

// A path, with the transforms of the groups around it, from the outermost in.
pub data Figure {
  fill: Text,
  stroke: Text,
  stroke_width: F64,
  path: Attribute,
  transforms: List<Attribute>,
}

pub fn figures(scene: Scene, svg: Str) -> List<Figure> {
  var found = List<Figure>(), groups = List<Attribute>()
  for token in html.tokens(svg) {
    if token is :end(name) and name == "g" { _ = groups.pop() }
    :start(tag) = token else continue
    match tag.name {
      "svg" => expect get(tag, "viewbox") == "0 0 {scene.width} {scene.height}"
      "title" | "rect" => expect found.is_empty() and groups.is_empty()
      "g" => groups.push(Attribute { still: get(tag, "transform") })
      "path" => {
        expect tag.attributes.size == 4
        found.push(Figure {
          fill: get(tag, "fill"),
          stroke: get(tag, "stroke"),
          stroke_width: number(get(tag, "stroke-width")),
          path: Attribute { still: get(tag, "d") },
          transforms: groups,
        })
      }
      "animatetransform" => {
        expect get(tag, "attributename") == "transform" and tag.attributes.size == 5
        groups[groups.size - 1].frames =
          values(scene, tag).map(value => "{get(tag, "type")}({value})")
      }
      else => {
        expect tag.name == "animate"
          and get(tag, "attributename") == "d"
          and tag.attributes.size == 4
        found[found.size - 1].path.frames = values(scene, tag)
      }
    }
  }

  // A viewer that doesn't animate shows the opening pose.
  for figure in found {
    for attribute in figure.transforms + [figure.path] { expect attribute.still == attribute.on(0) }
  }

  found
}

fn get(tag: Tag, name: Str) -> Text { tag.get(name) else panic("an attribute is missing") }

fn values(scene: Scene, animation: Tag) -> List<Text> {
  expect get(animation, "repeatcount") == "indefinite"
  expect get(animation, "dur").strip_suffix("s") is some(seconds)
    and (number(seconds) * scene.fps).is_near(F64(scene.frames), 1e-9)
  listed: List<Text> = get(animation, "values").split(';').map(value => copy value)
  expect listed.size == scene.frames + 1 and listed[scene.frames] == listed[0]
  listed
}

fn numbers(text: Str) -> List<F64> {
  text.split_in(ascii_set("MLQZ() ")).filter(word => not word.is_empty()).map(word => number(word))
}

fn Figure.on_canvas(self, frame: Int, spots: [Spot]) -> List<Spot> {
  var moved = copy spots
  for transform in @transforms.reversed() {
    text = transform.on(frame)
    (x, y, angle) = if text.strip_prefix("rotate") is some(rest) {
      (0.0, 0.0, numbers(rest)[0])
    } else {
      shift = numbers(text.trim_prefix("translate"))
      (shift[0], shift[1], 0.0)
    }

    for edit spot in moved { spot = spot.carried(x, y, angle) }
  }

  moved
}

// Returns every point of a chain's path on the canvas, its curves' control points included.
pub fn Figure.spots(self, frame: Int) -> List<Spot> {
  @on_canvas(frame, numbers(@path.on(frame)).chunks(2).map(pair => Spot { x: pair[0], y: pair[1] }))
}

fn Figure.is_painted(self, fill: Color?, stroke: Color?, stroke_width: F64) -> Bool {
  names = [fill, stroke].map(color => if color is some(chosen) { "{chosen}" } else { "none" })
  @fill == names[0] and @stroke == names[1] and @stroke_width == stroke_width
}

type Drawn = shape(Bone, Shape) | silhouette(Chain) | tip(Chain, Color)

// Lists what should be drawn, from the back to the front.
fn in_order(scene: Scene) -> List<Drawn> {
  layers = scene.bones.map(bone => bone.layer) + scene.chains.map(chain => chain.layer)
  var drawn = List<Drawn>()
  for layer in Set.of(layers).keys().sorted() {
    for bone in scene.bones.filter(bone => bone.layer == layer) {
      for shape in bone.shapes { drawn.push(:shape(bone, shape)) }
    }

    for chain in scene.chains.filter(chain => chain.layer == layer) {
      drawn.push(:silhouette(chain))
      if chain.tip_fill is some(color) { drawn.push(:tip(chain, color)) }
    }
  }

  drawn
}

// Expects the picture to show each part where the table puts it, on every frame, and nothing else.
pub fn expect_plays(scene: Scene, table: [Row], svg: Str) {
  shown = figures(scene, svg)
  wanted = in_order(scene)
  expect shown.size == wanted.size
  for at, drawn in wanted {
    for frame in 0..=scene.frames { expect_drawn(scene, table, drawn, shown[at], frame) }
  }
}

fn expect_drawn(scene: Scene, table: [Row], drawn: Drawn, figure: Figure, frame: Int) {
  match drawn {
    :shape(bone, shape) => {
      expect figure.path.on(frame) == shape.path
      expect figure.is_painted(shape.fill, shape.stroke, shape.stroke_width)
      marks = [Spot { x: 0.0, y: 0.0 }, Spot { x: 500.0, y: 0.0 }]
      wanted = plain.on_canvas(scene, table, bone.name, frame, marks)
      expect plain.furthest_apart(figure.on_canvas(frame, marks), wanted) < rounding
    }
    :silhouette(chain) => {
      expect figure.is_painted(chain.fill, chain.stroke, chain.stroke_width)
      wanted = around(plain.corners_on_canvas(scene, table, chain, frame))
      expect plain.furthest_apart(figure.spots(frame), wanted) < rounding
    }
    :tip(chain, color) => {
      expect figure.is_painted(color, chain.stroke, chain.stroke_width)
      spots = figure.spots(frame)
      for corner in plain.corners_on_canvas(scene, table, chain, frame).last_items(2) {
        expect spots.any(spot => plain.apart(spot, corner) < rounding)
      }
    }
  }
}

// Goes up a chain's left side and back down its right, by each corner and the middle of each link.
fn around(corners: [Spot]) -> List<Spot> {
  sides = [0, 1].map(side => {
    List.filled_by(corners.size - 1, half => {
      (inner, outer) = (corners[half / 2 * 2 + side], corners[(half + 1) / 2 * 2 + side])
      Spot { x: (inner.x + outer.x) / 2.0, y: (inner.y + outer.y) / 2.0 }
    })
  })

  sides[0] + sides[1].reversed()
}
