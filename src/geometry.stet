// Points and rigid moves on the canvas. As in SVG, y points down and angles run clockwise.
import vectors { Vec2 }

pub type Point = Vec2<F64>

pub fn point(x: F64, y: F64) -> Point { Vec2 { x, y } }

pub fn direction(degrees: F64) -> Point {
  radians = degrees.to_radians()
  Vec2 { x: radians.cos(), y: radians.sin() }
}

// Where a bone is: the position of its pivot, and how far it has turned, in degrees.
pub data Placement { origin: Point = Vec2.zero(), angle: F64 = 0.0 }

// Converts a point from the bone's own coordinates to the canvas's.
pub fn Placement.apply(self, local: Point) -> Point { @origin + local.rotate(direction(@angle)) }

pub fn Placement.then(self, child: Placement) -> Placement {
  Placement { origin: @apply(child.origin), angle: @angle + child.angle }
}

// Returns how far along a line, from 0 to 1, its nearest point to `target` is.
pub fn nearest_share(from: Point, to: Point, target: Point) -> F64 {
  along = to - from
  if along.length_squared() == 0.0 { return 0.0 }
  ((target - from).dot(along) / along.length_squared()).clamp(0.0, 1.0)
}

// All the points within `radius` of a line, which is its axis.
pub data Capsule { from: Point, to: Point, radius: F64 }

pub fn Capsule.nearest_on_axis(self, target: Point) -> Point {
  @from.mix(@to, nearest_share(@from, @to, target))
}

pub fn Capsule.mix(self, other: Capsule, share: F64) -> Capsule {
  Capsule { from: @from.mix(other.from, share), to: @to.mix(other.to, share), radius: @radius }
}
