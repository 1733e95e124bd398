// The scene file as the artist writes it. The types hold each value's range, and rig.stet checks
// how the parts refer to one another.
import colors { Color }
import json { Json }
import ./geometry { Capsule, Placement, Point, point }
import ./track { Length }

// The bounds on numbers are far beyond any drawing, and keep the arithmetic finite.
pub type Number = F64 where -1e6 <= it <= 1e6, "must be from -1000000 to 1000000"
pub type Amount = F64 where 0.0 <= it <= 1e6, "must be from 0 to 1000000"
pub type Extent = F64 where 0.01 <= it <= 1e6, "must be from 0.01 to 1000000"
pub type Name = Text where is_name(it), "can't be blank, or begin with =, +, - or @"
pub type Pair = [Number; 2]

// Names go in the table, where a spreadsheet would run one that looked like a formula.
fn is_name(text: Str) -> Bool { text.trim().get(0) is some(first) and not "=+-@".has(first) }

pub fn to_point(pair: Pair) -> Point { point(pair[0], pair[1]) }

pub data Scene is Json {
  title: Text = "Animation",
  width: Extent,
  height: Extent,
  background: Color?,
  frames: Length,
  fps: Extent = 24.0,
  bones: List<Bone>,
  chains: List<Chain> = [],
  keys: List<Keyframe> = [],
}

// A rigid part of the body. It turns about `at`, which is in its parent's coordinates.
pub data Bone is Json {
  name: Name,
  parent: Name?,
  at: Pair = [0.0, 0.0],
  layer: Int = 0,
  shapes: List<Shape> = [],
  solids: List<Solid> = [],
}

// What chains slide around: a circle at `at`, which is stretched into a capsule if there's a `to`.
pub data Solid is Json { at: Pair, to: Pair?, radius: Extent }

// Returns it in the canvas's coordinates, with its bone placed here.
pub fn Solid.placed(self, bone: Placement) -> Capsule {
  Capsule {
    from: bone.apply(to_point(@at)),
    to: bone.apply(to_point(@to else @at)),
    radius: @radius,
  }
}

// `path` is SVG path data, in the bone's coordinates.
pub data Shape is Json { path: Text, fill: Color?, stroke: Color?, stroke_width: Amount = 2.0 }

// A tail, an ear or a scarf: links of equal length, rooted at `at` on its parent bone. Its pose is
// a bend for each joint, in degrees from the link before it, or for the first, from the bone.
pub data Chain is Json {
  name: Name,
  parent: Name,
  at: Pair = [0.0, 0.0],
  length: Extent,
  bends: Bends,  // The pose that it springs back to.
  stiffness: Share = 0.5,
  drag: Amount = 4.0,       // How quickly the air slows it, per second.
  gravity: Number = 0.0,    // In pixels per second squared.
  wind: Pair = [0.0, 0.0],  // In pixels per second.
  slides: Bool = true,      // If false, it passes in front of the solids or behind them.
  widths: Widths = [8.0],
  layer: Int = 0,
  fill: Color,
  stroke: Color?,
  stroke_width: Amount = 2.0,
  tip_fill: Color?,
}

pub fn Chain.rest_pose(self) -> List<F64> { to_pose(@bends) }

pub fn to_pose(bends: [Bend]) -> List<F64> { bends.map(bend => F64(bend)) }

pub type Share = F64 where 0.0 <= it <= 1.0, "must be from 0 to 1"
pub type Bend = F64 where -360.0 <= it <= 360.0, "must be from -360 to 360"
pub type Bends = List<Bend> where not it.is_empty(), "needs at least one joint"
pub type Widths = List<Amount> where not it.is_empty(), "needs at least one width"

pub data Keyframe is Json {
  frame: Int,
  bones: Map<Text, Move> = Map(),
  chains: Map<Text, List<Bend>> = Map(),
}

// How far a bone is from where it was drawn.
pub data Move is Json { x: Number = 0.0, y: Number = 0.0, angle: Number = 0.0 }

pub fn Move.pose(self) -> List<F64> { [@x, @y, @angle] }

pub fn parse(source: [u8]) -> Scene { json.decode_strict<Scene>(source) }
