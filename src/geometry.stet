// Points and rigid moves on the canvas. As in SVG, y points down and angles run clockwise.
import vectors { Vec2 }

pub type Point = Vec2<F64>

pub fn point(x: F64, y: F64) -> Point { Vec2 { x, y } }

pub fn direction(degrees: F64) -> Point {
  radians = degrees.to_radians()
  Vec2 { x: radians.cos(), y: radians.sin() }
}

// Where a bone is: the position of its pivot, and how far it has turned, in degrees.
pub data Placement { origin: Point = Vec2.zero(), angle: F64 = 0.0 }

// Converts a point from the bone's own coordinates to the canvas's.
pub fn Placement.apply(self, local: Point) -> Point { @origin + local.rotate(direction(@angle)) }

pub fn Placement.then(self, child: Placement) -> Placement {
  Placement { origin: @apply(child.origin), angle: @angle + child.angle }
}

// Returns how far along a line, from 0 to 1, its nearest point to `target` is.
fn nearest_share(from: Point, to: Point, target: Point) -> F64 {
  along = to - from
  if along.length_squared() == 0.0 { return 0.0 }
  ((target - from).dot(along) / along.length_squared()).clamp(0.0, 1.0)
}

// All the points within `radius` of a line, which is its axis.
pub data Capsule { from: Point, to: Point, radius: F64 }

pub fn Capsule.nearest_on_axis(self, target: Point) -> Point {
  @from.mix(@to, nearest_share(@from, @to, target))
}

pub fn Capsule.distance_from_axis(self, target: Point) -> F64 {
  (target - @nearest_on_axis(target)).length()
}

// Whether the line between two points passes through its axis.
pub fn Capsule.is_crossed_by(self, from: Point, to: Point) -> Bool {
  divides(@from, @to, from, to) and divides(from, to, @from, @to)
}

// Whether the endless line through `from` and `to` has one of the other points on each side.
fn divides(from: Point, to: Point, first: Point, second: Point) -> Bool {
  (to - from).cross(first - from) * (to - from).cross(second - from) < 0.0
}

// Anything within this many pixels of an axis is on it. Turning a bone can leave a point that was
// drawn on one a rounding error to either side.
const touching = 1e-6

// Whether a path goes from one side of its axis to the other, between the axis's ends. Unlike
// `is_crossed_by`, it sees a crossing that's at a corner, and isn't misled by rounding.
pub fn Capsule.is_crossed_by_path(self, path: [Point]) -> Bool {
  heading = (@to - @from).normalize() else return false
  length = (@to - @from).length()
  var last_aside: Point? = none
  var meetings = List<F64>()  // How far along the axis's line the path has met it since then.
  for corner in path {
    // Here x is along the axis, and y is to one side of it.
    here = point(heading.dot(corner - @from), heading.cross(corner - @from))
    if here.y.abs() <= touching {
      meetings.push(here.x)
      continue
    }

    if last_aside is some(before) and before.y * here.y < 0.0 {
      if meetings.is_empty() {
        meetings.push(before.mix(here, before.y / (before.y - here.y)).x)
      }

      if meetings.all(along => touching < along < length - touching) { return true }
    }

    last_aside = here
    meetings.clear()
  }

  false
}

pub fn Capsule.mix(self, other: Capsule, share: F64) -> Capsule {
  Capsule { from: @from.mix(other.from, share), to: @to.mix(other.to, share), radius: @radius }
}

// Like a capsule, but its radius changes evenly from one end to the other.
pub data Taper { from: Point, to: Point, from_radius: F64, to_radius: F64 }

pub fn Taper.radius_at(self, share: F64) -> F64 {
  @from_radius + (@to_radius - @from_radius) * share
}

// Returns how far along it, from 0 to 1, `target` is deepest inside, or else nearest to being so.
// That's toward the wider end from the point opposite `target`, since the sides slope.
pub fn Taper.deepest_share(self, target: Point) -> F64 {
  along = @to - @from
  widening = @to_radius - @from_radius
  side_squared = along.length_squared() - widening * widening

  // It has no sides if the wider end's circle holds all the rest.
  if side_squared <= 0.0 {
    return if widening > 0.0 { 1.0 } else { 0.0 }
  }

  offset = target - @from
  shift = along.cross(offset).abs() * widening / side_squared.sqrt()
  ((offset.dot(along) + shift) / along.length_squared()).clamp(0.0, 1.0)
}
