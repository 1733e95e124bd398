// A slow, obvious version of how a table of keys plays, for tests to judge the real code by. It
// must never call that code, or one slip would change both.
import csv
import math { pi }
import ./scene { Chain, Scene }

pub data Spot { x: F64, y: F64 }

pub fn apart(first: Spot, second: Spot) -> F64 { (first.x - second.x).hypot(first.y - second.y) }

// Returns the largest distance between two spots at the same position.
pub fn furthest_apart(first: [Spot], second: [Spot]) -> F64 {
  expect first.size == second.size
  List.filled_by(first.size, at => apart(first[at], second[at])).max() else 0.0
}

// Angles are in degrees, clockwise from the right, and y points down.
pub fn Spot.moved(self, distance: F64, angle: F64) -> Spot {
  Spot {
    x: @x + distance * (angle * pi / 180.0).cos(),
    y: @y + distance * (angle * pi / 180.0).sin(),
  }
}

// Returns the middle of the chain at each joint and at the tip.
pub fn joints(chain: Chain, bends: [F64]) -> List<Spot> {
  var spots: List<Spot> = [Spot { x: chain.at[0], y: chain.at[1] }]
  for link in 0..bends.size {
    spots.push(spots[link].moved(chain.length / F64(bends.size), bends[..link + 1].sum()))
  }

  spots
}

// Returns how far a spot is from the nearest point of the line between two others.
pub fn from_line(spot: Spot, from: Spot, to: Spot) -> F64 {
  (near, far, length) = (apart(spot, from), apart(spot, to), apart(from, to))
  if (near * near - far * far).abs() >= length * length { return min(near, far) }
  ((to.x - from.x) * (spot.y - from.y) - (to.y - from.y) * (spot.x - from.x)).abs() / length
}

// Returns the left corner and then the right one, at each joint and at the tip. If the chain has
// more widths than those, it also has corners at each width's place.
pub fn corners(chain: Chain, bends: [F64]) -> List<Spot> {
  links = bends.size
  headings = List.filled_by(links, link => bends[..link + 1].sum())
  middle = joints(chain, bends)

  // With this many ticks to a link, each width that's drawn is on one.
  ticks = if chain.widths.size > links + 1 { chain.widths.size - 1 } else { 1 }
  var spots = List<Spot>()
  for tick in 0..=links * ticks {
    (joint, past) = (tick / ticks, tick % ticks)
    if past > 0 and tick % links > 0 { continue }
    facing = if past > 0 {
      headings[joint]
    } else {
      (headings[max(joint - 1, 0)] + headings[min(joint, links - 1)]) / 2.0
    }

    center = middle[joint].moved(chain.length * F64(past) / F64(links * ticks), facing)
    width = width_along(chain, F64(tick) / F64(links * ticks))
    for side in [-90.0, 90.0] { spots.push(center.moved(width / 2.0, facing + side)) }
  }

  spots
}

// Each of the chain's widths counts in full at its own place, and not at all at its neighbors'.
fn width_along(chain: Chain, share: F64) -> F64 {
  place = share * F64(chain.widths.size - 1)
  var total = 0.0
  for at, width in chain.widths { total += width * max(1.0 - (place - F64(at)).abs(), 0.0) }
  total
}

pub fn drift(chain: Chain, first: [F64], second: [F64]) -> F64 {
  furthest_apart(corners(chain, first), corners(chain, second))
}

pub data Row { part: Text, frame: Int, source: Text, pose: List<F64> }

pub fn rows(table: Str) -> List<Row> {
  var reader = csv.named_reader(table, ','), found = List<Row>()
  while reader.next() {
    columns = if cell(reader, "x").is_empty() {
      reader.names.filter(name => name.starts_with("bend") and not cell(reader, name).is_empty())
    } else {
      ["x", "y", "angle"]
    }

    found.push(Row {
      part: cell(reader, "part"),
      frame: cell(reader, "frame").to_int() else panic("a frame isn't a whole number"),
      source: cell(reader, "source"),
      pose: columns.map(name => number(cell(reader, name))),
    })
  }

  found
}

fn cell(reader: csv.Reader, column: Str) -> Text { reader.get(column) else panic("no such column") }

pub fn number(text: Str) -> F64 { text.to_float() else panic("that isn't a number") }

// Returns the pose that a part's rows give it on a frame, or none if it has no rows.
fn pose(scene: Scene, table: [Row], part: Str, frame: Int, is_bone: Bool) -> List<F64>? {
  own = table.filter(row => row.part == part)
  first = try own.first()
  List.filled_by(first.pose.size, channel => {
    // Repeating the loop on either side gives every key its neighbors.
    var knots = List<Knot>()
    for cycle in -2..=3 {
      for row in own {
        time = F64(row.frame % scene.frames + cycle * scene.frames)
        knots.push_unique(Knot { time, value: row.pose[channel] })
      }
    }

    curve(knots.sorted_by(knot => knot.time), F64(frame), is_bone)
  })
}

data Knot { time: F64, value: F64 }

// A Hermite spline, as the textbooks write it.
fn curve(knots: [Knot], time: F64, is_limited: Bool) -> F64 {
  at = knots.count(knot => knot.time <= time) - 1
  span = knots[at + 1].time - knots[at].time
  t = (time - knots[at].time) / span
  (2.0 * t.powi(3) - 3.0 * t * t + 1.0) * knots[at].value
    + (t.powi(3) - 2.0 * t * t + t) * span * slope(knots[at - 1..], is_limited)
    + (3.0 * t * t - 2.0 * t.powi(3)) * knots[at + 1].value
    + (t.powi(3) - t * t) * span * slope(knots[at..], is_limited)
}

// Returns the slope at the second knot, of the parabola through the first three.
fn slope(knots: [Knot], is_limited: Bool) -> F64 {
  chords = [0, 1].map(at => {
    (knots[at + 1].value - knots[at].value) / (knots[at + 1].time - knots[at].time)
  })

  bowing = (chords[1] - chords[0]) / (knots[2].time - knots[0].time)
  free = chords[0] + bowing * (knots[1].time - knots[0].time)
  if not is_limited { return free }
  if chords.all(chord => chord > 0.0) { return min(free, 3.0 * min(chords[0], chords[1])) }
  if chords.all(chord => chord < 0.0) { return max(free, 3.0 * max(chords[0], chords[1])) }
  0.0
}

// Turns a spot about the origin, and then moves it.
pub fn Spot.carried(self, x: F64, y: F64, angle: F64) -> Spot {
  Spot { x, y }.moved(@x, angle).moved(@y, angle + 90.0)
}

// Returns where spots on a bone are on the canvas, by way of each of its ancestors.
pub fn on_canvas(scene: Scene, table: [Row], name: Str, frame: Int, spots: [Spot]) -> List<Spot> {
  bone = scene.bones.first_where(bone => bone.name == name) else panic("no such bone")
  move = pose(scene, table, name, frame, is_bone: true) else [0.0, 0.0, 0.0]
  moved = spots.map(spot => spot.carried(bone.at[0] + move[0], bone.at[1] + move[1], move[2]))
  if bone.parent is some(parent) { on_canvas(scene, table, parent, frame, moved) } else { moved }
}

pub fn bends(scene: Scene, table: [Row], chain: Chain, frame: Int) -> List<F64> {
  pose(scene, table, chain.name, frame, is_bone: false) else chain.bends.map(bend => F64(bend))
}

pub fn corners_on_canvas(scene: Scene, table: [Row], chain: Chain, frame: Int) -> List<Spot> {
  on_canvas(scene, table, chain.parent, frame, corners(chain, bends(scene, table, chain, frame)))
}
