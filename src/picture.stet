// Draws a rig as an SVG that loops forever. SVG can't express the tracks' curves, so they're
// sampled on every frame. A viewer that doesn't animate shows the opening pose.
import colors { Color }
import markup
import ./geometry { Placement, Point }
import ./outline { Rib }
import ./rig { Rig, bones_close }
import ./scene { Chain, Scene, Shape }
import ./track { Track, loop_closes }

type Drawing { layer: Int, markup: Html }

pub fn svg(rig: Rig) -> Text {
  proved require rig.fits_scene()

  scene = rig.scene
  placements = List.filled_by(scene.frames + 1, frame => rig.placements(frame))
  proof bones_close(rig, placements[scene.frames], placements[0], rig.bones.size)
  var drawings = List<Drawing>()
  for at, bone in scene.bones {
    if bone.shapes.is_empty() { continue }
    markup = carried(scene, placements.map(all => all[at]), bone.shapes.map(shape => path(shape)))
    drawings.push(Drawing { layer: bone.layer, markup })
  }

  for at, chain in scene.chains {
    part = rig.chains[at]
    paths = chain_paths(scene, chain, part.track)
    markup = carried(scene, placements.map(all => all[part.carrier()]), paths)
    drawings.push(Drawing { layer: chain.layer, markup })
  }

  drawings.sort_by(drawing => drawing.layer)
  page: Html = """
    <svg xmlns="http://www.w3.org/2000/svg" viewBox="0 0 {scene.width} {scene.height}" stroke-linejoin="round" stroke-linecap="round">
    <title>{scene.title}</title>
    <rect width="100%" height="100%" fill="{paint(scene.background)}"/>
    {drawings.map(drawing => drawing.markup)}</svg>

    """
  page.xml()
}

fn path(shape: Shape) -> Html {
  "<path d=\"{shape.path}\" fill=\"{paint(shape.fill)}\" stroke=\"{paint(shape.stroke)}\" stroke-width=\"{shape.stroke_width}\"/>\n"
}

fn chain_paths(scene: Scene, chain: Chain, track: Track) -> List<Html> {
  proved require track.length == scene.frames

  proof loop_closes(track)
  frames = List.filled_by(scene.frames + 1, frame => outline.ribs(chain, track.pose_at(frame)))
  var paths: List<Html> = [morphing(scene, chain, chain.fill, frames.map(ribs => silhouette(ribs)))]
  if chain.tip_fill is some(color) {
    paths.push(morphing(scene, chain, color, frames.map(ribs => tip_patch(ribs))))
  }

  paths
}

fn morphing(scene: Scene, chain: Chain, fill: Color, frames: [Text]) -> Html {
  proved require is_loop(frames, scene)

  "<path d=\"{frames[0]}\" fill=\"{fill}\" stroke=\"{paint(chain.stroke)}\" stroke-width=\"{chain.stroke_width}\">{animation(scene, :path, frames)}</path>\n"
}

fn silhouette(ribs: [Rib]) -> Text {
  "M{coordinates(ribs[0].left)}L{around_tip(ribs)}L{coordinates(ribs[0].right)}Z"
}

// Covers the end of the chain. Its edge is a zigzag like fur, which lies between two ribs. With
// many ribs, that's about two thirds of the way to the tip, and with fewer it's usually nearer the
// root. With just two or three, it's between the first two, so the patch covers most of the chain.
fn tip_patch(ribs: [Rib]) -> Text {
  covered = ribs[(ribs.size - 2) * 2 / 3..]
  var path = "M{around_tip(covered)}"
  for (across, along) in [(0.2, 0.9), (0.35, 0.3), (0.5, 0.9), (0.65, 0.3), (0.8, 0.9)] {
    near = covered[0].right.mix(covered[0].left, across)
    far = covered[1].right.mix(covered[1].left, across)
    path.add("L{coordinates(near.mix(far, along))}")
  }

  path + "Z"
}

// Returns path data that starts halfway along the first link, and goes up the left side, across the
// tip and back down the right.
fn around_tip(ribs: [Rib]) -> Text {
  tip = ribs[ribs.size - 1]
  up = rounded(ribs.map(rib => rib.left))
  down = rounded(ribs.reversed().map(rib => rib.right))
  "{up}L{coordinates(tip.left)}L{coordinates(tip.right)}L{down}"
}

// Returns a curve from the middle of the first line to the middle of the last, rounding each
// corner.
fn rounded(corners: [Point]) -> Text {
  var path = coordinates(corners[0].mix(corners[1], 0.5))
  for at in 1..corners.size - 1 {
    path.add("Q{coordinates(corners[at])} {coordinates(corners[at].mix(corners[at + 1], 0.5))}")
  }

  path
}

// Wraps what's drawn in a bone's coordinates, so that it moves with the bone.
fn carried(scene: Scene, placements: [Placement], content: [Html]) -> Html {
  proved require is_loop(placements, scene)

  origins = placements.map(placement => coordinates(placement.origin))
  angles = placements.map(placement => number(placement.angle, places: 4))
  """
    <g transform="translate({origins[0]})">{animation(scene, :translate, origins)}
    <g transform="rotate({angles[0]})">{animation(scene, :rotate, angles)}
    {content}</g></g>

    """
}

table Animated | opening: Str {
  translate    | `animateTransform attributeName="transform" type="translate"`
  rotate       | `animateTransform attributeName="transform" type="rotate"`
  path         | `animate attributeName="d"`
}

// An Html template can't fill in `values`, so this isn't escaped. Pass only numbers that were
// formatted here, and never text from the scene.
fn animation(scene: Scene, animated: Animated, frames: [Text]) -> Html {
  // Whatever is animated has a value for every frame, and ends on the text that it opens with.
  proved require is_loop(frames, scene)

  if frames.all(frame => frame == frames[0]) { return "" }
  seconds = (F64(scene.frames) / scene.fps).without_exponent()
  values = frames.join(";")
  markup.any_html(
    "<{animated.opening} dur=\"{seconds}s\" repeatCount=\"indefinite\" values=\"{values}\"/>"
  )
}

// Whether there's a value for each frame and for the closing one, which is the same as the first.
spec fn is_loop<T: Exact>(values: [T], scene: Scene) -> Bool {
  values.size == scene.frames + 1 and identical(values[scene.frames], values[0])
}

fn paint(color: Color?) -> Text {
  if color is some(chosen) { "{chosen}" } else { "none" }
}

fn coordinates(at: Point) -> Text { "{number(at.x)} {number(at.y)}" }

// Adding zero turns -0 into 0.
fn number(value: F64, places: Int = 2) -> Text { (value.round_to(places) + 0.0).without_exponent() }
