// A slow, obvious version of what a chain looks like, for tests to judge the real code by. It must
// never call that code, or one slip would change both.
import math { pi }
import ./scene { Chain }

pub data Spot { x: F64, y: F64 }

pub fn apart(first: Spot, second: Spot) -> F64 { (first.x - second.x).hypot(first.y - second.y) }

// Returns the largest distance between two spots at the same position.
pub fn furthest_apart(first: [Spot], second: [Spot]) -> F64 {
  expect first.size == second.size
  List.filled_by(first.size, at => apart(first[at], second[at])).max() else 0.0
}

// Angles are in degrees, clockwise from the right, and y points down.
pub fn Spot.moved(self, distance: F64, angle: F64) -> Spot {
  Spot {
    x: @x + distance * (angle * pi / 180.0).cos(),
    y: @y + distance * (angle * pi / 180.0).sin(),
  }
}

// Returns the left corner and then the right one, at each joint and at the tip.
pub fn corners(chain: Chain, bends: [F64]) -> List<Spot> {
  links = bends.size
  headings = List.filled_by(links, link => bends[..link + 1].sum())
  var spots = List<Spot>()
  for joint in 0..=links {
    var center = Spot { x: chain.at[0], y: chain.at[1] }
    for heading in headings[..joint] { center = center.moved(chain.length / F64(links), heading) }
    facing = (headings[max(joint - 1, 0)] + headings[min(joint, links - 1)]) / 2.0
    width = width_along(chain, F64(joint) / F64(links))
    for side in [-90.0, 90.0] { spots.push(center.moved(width / 2.0, facing + side)) }
  }

  spots
}

// Each of the chain's widths counts in full at its own place, and not at all at its neighbors'.
fn width_along(chain: Chain, share: F64) -> F64 {
  place = share * F64(chain.widths.size - 1)
  var total = 0.0
  for at, width in chain.widths { total += width * max(1.0 - (place - F64(at)).abs(), 0.0) }
  total
}

pub fn drift(chain: Chain, first: [F64], second: [F64]) -> F64 {
  furthest_apart(corners(chain, first), corners(chain, second))
}
