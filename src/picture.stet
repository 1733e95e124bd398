// Draws a rig as an SVG that loops forever. SVG can't express the tracks' curves, so they're
// sampled on every frame. A viewer that doesn't animate shows the opening pose.
import colors { Color }
import markup
import ./geometry { Placement, Point }
import ./rig { Rig }
import ./scene { Scene, Shape }

type Drawing { layer: Int, markup: Html }

pub fn svg(rig: Rig) -> Text {
  scene = rig.scene
  placements = List.filled_by(scene.frames + 1, frame => rig.placements(F64(frame)))
  var drawings = List<Drawing>()
  for at, bone in scene.bones {
    if bone.shapes.is_empty() { continue }
    markup = carried(scene, placements.map(all => all[at]), bone.shapes.map(shape => path(shape)))
    drawings.push(Drawing { layer: bone.layer, markup })
  }

  drawings.sort_by(drawing => drawing.layer)
  page: Html = """
    <svg xmlns="http://www.w3.org/2000/svg" viewBox="0 0 {scene.width} {scene.height}" stroke-linejoin="round" stroke-linecap="round">
    <title>{scene.title}</title>
    <rect width="100%" height="100%" fill="{paint(scene.background)}"/>
    {drawings.map(drawing => drawing.markup)}</svg>

    """
  page.xml()
}

fn path(shape: Shape) -> Html {
  "<path d=\"{shape.path}\" fill=\"{paint(shape.fill)}\" stroke=\"{paint(shape.stroke)}\" stroke-width=\"{shape.stroke_width}\"/>\n"
}

// Wraps what's drawn in a bone's coordinates, so that it moves with the bone.
fn carried(scene: Scene, placements: [Placement], content: [Html]) -> Html {
  origins = placements.map(placement => coordinates(placement.origin))
  angles = placements.map(placement => number(placement.angle, places: 4))
  """
    <g transform="translate({origins[0]})">{animation(scene, :translate, origins)}
    <g transform="rotate({angles[0]})">{animation(scene, :rotate, angles)}
    {content}</g></g>

    """
}

table Animated | opening: Str {
  translate    | `animateTransform attributeName="transform" type="translate"`
  rotate       | `animateTransform attributeName="transform" type="rotate"`
}

// An Html template can't fill in `values`, so this isn't escaped. Pass only numbers that were
// formatted here, and never text from the scene.
fn animation(scene: Scene, animated: Animated, frames: [Text]) -> Html {
  if frames.all(frame => frame == frames[0]) { return "" }
  seconds = (F64(scene.frames) / scene.fps).without_exponent()
  values = frames.join(";")
  markup.any_html(
    "<{animated.opening} dur=\"{seconds}s\" repeatCount=\"indefinite\" values=\"{values}\"/>"
  )
}

fn paint(color: Color?) -> Text {
  if color is some(chosen) { "{chosen}" } else { "none" }
}

fn coordinates(at: Point) -> Text { "{number(at.x)} {number(at.y)}" }

// Adding zero turns -0 into 0.
fn number(value: F64, places: Int = 2) -> Text { (value.round_to(places) + 0.0).without_exponent() }
