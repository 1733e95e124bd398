// Points and rigid moves on the canvas. As in SVG, y points down and angles run clockwise.
import vectors { Vec2 }

pub type Point = Vec2<F64>

pub fn point(x: F64, y: F64) -> Point { Vec2 { x, y } }

pub fn direction(degrees: F64) -> Point {
  radians = degrees.to_radians()
  Vec2 { x: radians.cos(), y: radians.sin() }
}

// Where a bone is: the position of its pivot, and how far it has turned, in degrees.
pub data Placement { origin: Point = Vec2.zero(), angle: F64 = 0.0 }

// Converts a point from the bone's own coordinates to the canvas's.
pub fn Placement.apply(self, local: Point) -> Point { @origin + local.rotate(direction(@angle)) }

pub fn Placement.then(self, child: Placement) -> Placement {
  Placement { origin: @apply(child.origin), angle: @angle + child.angle }
}
