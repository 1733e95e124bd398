// The physics of one chain: beads on rigid links, with a damped spring at each joint. Each step
// moves the beads freely and then corrects them, by extended position-based dynamics (XPBD).
import math { pi, tau }
import ./banded
import ./geometry { Capsule, Placement, Point, Taper, direction, point }
import ./outline { link_length, width_at }
import ./scene { Chain, to_point }

// A step lasts no longer than one over this. Many joints and stiff springs need shorter steps.
pub fn steps_per_second(chain: Chain) -> F64 {
  per_joint = max(90.0, 500.0 * chain.stiffness.powi(2))
  max(1440.0, per_joint * F64(chain.bends.size))
}

// How fast a chain sways at a stiffness of 0 and of 1, in hertz.
const limpest_sway = 0.01
const stiffest_sway = 7.0

// The spring at the tip, as a share of the root's. A softer tip is what makes a tail whip.
const tip_softness = 0.08

// A joint's damping divided by its spring, in seconds. It quiets jitter, and leaves slow waves.
const joint_damping = 0.04

// After the springs have acted, the lengths and the solids nudge single beads. The damping holds on
// to this share of that. With all of it, the nudges would add up to a dent or a zigzag, and with
// none, a stiff chain would chatter against a solid. It was chosen by trial.
const kept_nudge = 0.1

// How far a joint can be forced from its rest, in radians. This keeps a limp chain from winding
// round and round, which no loop could close.
pub const joint_limit = pi * 5.0 / 6.0

// Solids swell to their full size over this many seconds, so that a chain that was drawn inside one
// is eased out and not flung.
const swelling_seconds = 0.25

// The body holds two beads: one behind the root, which gives the first joint something to bend
// against, and the root itself.
const held_beads = 2

// What the body is doing to a chain at one moment, in the canvas's coordinates.
pub data Hold { behind: Point, root: Point, solids: List<Capsule> }

pub fn Hold.new(chain: Chain, carrier: Placement, take solids: List<Capsule> = []) -> Hold {
  root = carrier.apply(to_point(chain.at))
  Hold { behind: root - direction(carrier.angle) * link_length(chain), root, solids }
}

type Bead { at: Point, velocity: Point = point(0.0, 0.0), was_at: Point }

// The angles are in radians.
type Joint {
  rest: F64,
  spring: F64,
  strain: F64 = 0.0,  // The bend beyond the rest, at the end of the last step.
  sprung: F64 = 0.0,  // The strain as the springs left it, before anything else moved the beads.
}

pub type Rope {
  beads: List<Bead>,
  joints: List<Joint>,     // Joint i is at bead i + 1.
  half_widths: List<F64>,  // At each joint, and at the tip.
  link: F64,
  drag: F64,
  gravity: Point,
  wind: Point,
  age: F64 = 0.0,
}

// Returns a chain that's still, in its rest pose.
pub fn Rope.new(chain: Chain, carrier: Placement) -> Rope {
  hold = Hold(chain, carrier)
  var places: List<Point> = [hold.behind]
  for rib in outline.joint_ribs(chain, chain.rest_pose()) {
    places.push(carrier.apply(rib.center()))
  }

  // This is the spring of a uniform beam that sways at that rate. It makes a stiffness mean about
  // the same at any length, and with any number of joints.
  count = F64(chain.bends.size)
  link = link_length(chain)
  sway = tau * (limpest_sway + (stiffest_sway - limpest_sway) * chain.stiffness.powi(2))
  root_spring = (sway * link * (count + 1.0).powi(2)).powi(2) / 12.4
  joints = List.filled_by(chain.bends.size, at => Joint {
    rest: chain.bends[at].to_radians(),
    spring: root_spring * tip_softness.pow(F64(at) / count),
  })

  Rope {
    beads: places.map(at => Bead { at, was_at: at }),
    joints,
    half_widths: List.filled_by(joints.size + 1, at => width_at(chain, at) / 2.0),
    link,
    drag: chain.drag,
    gravity: point(0.0, chain.gravity),
    wind: to_point(chain.wind),
  }
}

// Returns the bend at each joint, in degrees.
pub fn Rope.pose(self) -> List<F64> {
  @joints.map(joint => (joint.rest + joint.strain).to_degrees())
}

// Advances by `seconds`, while the body is `progress` of the way from one hold to the next.
pub fn Rope.step(edit self, seconds: F64, from: Hold, to: Hold, progress: F64) {
  @beads[0].at = from.behind.mix(to.behind, progress)
  @beads[1].at = from.root.mix(to.root, progress)
  for edit bead in @beads[held_beads..] {
    pushed = bead.velocity + (@gravity + @wind * @drag) * seconds
    bead.was_at = bead.at
    bead.at += pushed * (seconds / (1.0 + @drag * seconds))
  }

  @spring_back(seconds)
  for at in 0..@joints.size { @keep_within_limit(at) }
  @keep_lengths()
  @rein_in()

  @age += seconds
  for at, solid in from.solids { @slide_around(solid.mix(to.solids[at], progress)) }

  for edit bead in @beads[held_beads..] { bead.velocity = (bead.at - bead.was_at) / seconds }
  for at in 0..@joints.size {
    @joints[at].strain = @strain_now(at).clamp(-joint_limit, joint_limit)
  }
}

// A bead's inverse mass.
fn mobility(bead: Int) -> F64 {
  if bead < held_beads { 0.0 } else { 1.0 }
}

// Measures a joint's strain. Of the angles a whole turn apart, it's the nearest to the last step's.
fn Rope.strain_now(self, at: Int) -> F64 {
  inner = @beads[at + 1].at - @beads[at].at
  outer = @beads[at + 2].at - @beads[at + 1].at
  strain = inner.cross(outer).atan2(inner.dot(outer)) - @joints[at].rest
  strain - tau * ((strain - @joints[at].strain) / tau).round()
}

// How much a joint bends as each of its three beads moves. It's zero for a bead that's held.
type Leverage { inner: Point, middle: Point, outer: Point }

// How far the joint bends for a unit of impulse.
fn Leverage.give(self) -> F64 {
  @inner.length_squared() + @middle.length_squared() + @outer.length_squared()
}

fn Rope.leverage(self, at: Int) -> Leverage {
  inner = @turning(at)
  outer = @turning(at + 1)
  Leverage { inner: inner * mobility(at), middle: -(inner + outer) * mobility(at + 1), outer }
}

// How much the link after a bead turns as its far end moves. A jolt can crush a link to nothing for
// a step, and it then counts as pointing right, so that the joints' equations still have an answer.
fn Rope.turning(self, bead: Int) -> Point {
  along = @beads[bead + 1].at - @beads[bead].at
  if along.length() < @link * 1e-3 { return point(0.0, 1.0 / @link) }
  along.perpendicular() / along.length_squared()
}

fn Rope.bend(edit self, at: Int, leverage: Leverage, impulse: F64) {
  @beads[at].at += leverage.inner * impulse
  @beads[at + 1].at += leverage.middle * impulse
  @beads[at + 2].at += leverage.outer * impulse
}

// Applies the springs and their damping. Neighboring joints share beads, so their impulses are
// solved together. Taken one at a time, they'd make a chain of many joints act far too soft.
fn Rope.spring_back(edit self, seconds: F64) {
  damping = joint_damping / seconds
  levers = List.filled_by(@joints.size, at => @leverage(at))
  var rows = List.filled_by(@joints.size, at => {
    joint = @joints[at]
    own = levers[at]
    damped_toward = joint.sprung + (joint.strain - joint.sprung) * kept_nudge
    banded.Row {
      diagonal: own.give() + 1.0 / (joint.spring * seconds * seconds * (1.0 + damping)),
      next: levers.get(at + 1).map(next => own.middle.dot(next.inner) + own.outer.dot(next.middle))
        else 0.0,
      after_next: levers.get(at + 2).map(after => own.outer.dot(after.inner)) else 0.0,
      value: damped_toward * damping / (1.0 + damping) - @strain_now(at),
    }
  })

  banded.solve(edit rows)
  for at, row in rows { @bend(at, levers[at], row.value) }
  for at in 0..@joints.size { @joints[at].sprung = @strain_now(at) }
}

fn Rope.keep_within_limit(edit self, at: Int) {
  strain = @strain_now(at)
  if strain.abs() <= joint_limit { return }
  leverage = @leverage(at)
  @bend(at, leverage, (joint_limit.copysign(strain) - strain) / leverage.give())
}

// The link that follows each joint, from its inner end to its outer.
fn Rope.links(self) -> List<Point> {
  List.filled_by(@joints.size, at => @beads[at + 2].at - @beads[at + 1].at)
}

// Restores the links' lengths, which are also solved together. Taken one at a time, they'd let a
// chain of many joints stretch, and it wouldn't be where its bends say that it is.
fn Rope.keep_lengths(edit self) {
  links = @links()
  headings = links.map(link => link.normalize_or_zero())
  var rows = List.filled_by(links.size, at => banded.Row {
    diagonal: mobility(at + 1) + 1.0,
    next: headings.get(at + 1).map(next => -headings[at].dot(next)) else 0.0,
    after_next: 0.0,
    value: links[at].length() - @link,
  })

  banded.solve(edit rows)
  for at, row in rows {
    pull = headings[at] * row.value
    @beads[at + 1].at += pull * mobility(at + 1)
    @beads[at + 2].at -= pull
  }
}

// A violent jolt can stretch the links further with each step, until the numbers overflow. So once
// one is twice its length, they're all laid end to end from the root, with the same headings. That
// loses the pull of each link on the one before, so it mustn't be done to ordinary motion.
fn Rope.rein_in(edit self) {
  links = @links()
  if links.all(link => link.length() <= 2.0 * @link) { return }
  for at, link in links {
    @beads[at + 2].at = @beads[at + 1].at + link.normalize_or_zero() * @link
  }
}

// Pushes the chain out of a solid, with no friction. A link is deepest in a capsule either at one
// of its own ends or where it's deepest in one of the capsule's, so those are the places to try.
// Any others would let an overlap grow unseen, and then fling the chain as they came upon it.
fn Rope.slide_around(edit self, solid: Capsule) {
  root_distance = solid.distance_from_axis(@beads[1].at)
  for at in 0..@joints.size {
    link = Taper {
      from: @beads[at + 1].at,
      to: @beads[at + 2].at,
      from_radius: @clearance(at, solid, root_distance),
      to_radius: @clearance(at + 1, solid, root_distance),
    }

    // A point is only pushed out of the end that it was found for, since a push from the other
    // would come and go as the link turned. Across the axis, it takes the whole solid to free it.
    is_across = solid.is_crossed_by(link.from, link.to)
    for end in [solid.from, solid.to] {
      share = link.deepest_share(end)
      pushing = if is_across { solid } else { Capsule { ..solid, from: end, to: end } }

      // The inner end belongs to the link before, or else it's the root, which can't be pushed.
      if share > 1e-6 { @push_out(at, share, pushing, link.radius_at(share)) }
    }

    @push_out(at, 1.0, solid, link.to_radius)
  }
}

// How far a joint, or the tip, has to be from a solid's axis.
fn Rope.clearance(self, at: Int, solid: Capsule, root_distance: F64) -> F64 {
  enough = heading_out(root_distance, F64(at) * @link)
  min(solid.radius + @half_widths[at], enough) * min(@age / swelling_seconds, 1.0)
}

// A tail is usually rooted inside the body, so near the root it only has to be heading out. This is
// the distance from a solid's axis that's enough for a point that's `along` pixels from the root.
pub fn heading_out(root_distance: F64, along: F64) -> F64 { root_distance + along / 2.0 }

// Moves the point that's `share` of the way along a link to at least `clearance` from a solid's
// axis.
fn Rope.push_out(edit self, at: Int, share: F64, solid: Capsule, clearance: F64) {
  contact = @beads[at + 1].at.mix(@beads[at + 2].at, share)
  away = contact - solid.nearest_on_axis(contact)
  if away.length_squared() >= clearance * clearance { return }

  // Exactly on the axis, no way out is nearer than another, so it goes sideways.
  normal = away.normalize() else @turning(at + 1).normalize_or_zero()
  inner_share = (1.0 - share) * mobility(at + 1)
  push = normal * ((clearance - away.length()) / (inner_share * inner_share + share * share))
  @beads[at + 1].at += push * inner_share
  @beads[at + 2].at += push * share
}
