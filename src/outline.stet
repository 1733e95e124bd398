// The shape of a chain in a pose, in the coordinates of the bone that carries it.
import ./geometry { Point, direction }
import ./scene { Chain, to_point }

// A line across the chain. Every point that's drawn is a weighted average of the ribs' ends, so no
// part of the drawing moves further than they do.
pub data Rib { left: Point, right: Point }

pub fn Rib.center(self) -> Point { @left.mix(@right, 0.5) }

pub fn link_length(chain: Chain) -> F64 { chain.length / F64(chain.bends.size) }

// The chain's widths are spread evenly from its root, joint 0, to its tip.
pub fn width_at(chain: Chain, joint: Int) -> F64 {
  links = chain.bends.size
  scaled = joint * (chain.widths.size - 1)
  below = chain.widths[scaled / links]
  above = chain.widths[scaled.ceil_div(links)]
  below + (above - below) * F64(scaled % links) / F64(links)
}

// Returns the outline that's drawn, from the root to the tip. If the chain has more widths than its
// joints and tip can show, each one that's between them has a rib too.
pub fn ribs(chain: Chain, bends: [F64]) -> List<Rib> {
  claim result.size >= bends.size + 1
  claim if chain.widths.size <= bends.size + 1 { identical(result, joint_ribs(chain, bends)) }

  at_joints = joint_ribs(chain, bends)
  if chain.widths.size <= at_joints.size { return at_joints }

  // The chain is measured in ticks, with joint j on tick j * gaps, and width w on tick w * links.
  // Whole numbers tell exactly when a width is on a joint, whose rib already shows it.
  (links, gaps) = (bends.size, chain.widths.size - 1)
  var all = List<Rib>(), heading = 0.0
  for joint, bend in bends {
    (inner, outer) = (at_joints[joint], at_joints[joint + 1])
    all.push(inner)
    heading += bend

    // These are the widths that are strictly between this link's ends.
    (inner_tick, outer_tick) = (joint * gaps, (joint + 1) * gaps)
    first = inner_tick / links + 1
    last = outer_tick.ceil_div(links) - 1
    for at in first..=last {
      share = F64(at * links - inner_tick) / F64(gaps)
      all.push(rib_at(inner.center().mix(outer.center(), share), heading, chain.widths[at]))
    }
  }

  all.push(at_joints[links])
  all
}

// Returns one rib for each joint, and one for the tip. The simulation only knows of these.
pub fn joint_ribs(chain: Chain, bends: [F64]) -> List<Rib> {
  claim result.size == bends.size + 1

  var ribs = List<Rib>(), at = to_point(chain.at), heading = 0.0
  for joint, bend in bends {
    // A rib halves the angle between its two links. The root has only one.
    ribs.push(
      rib_at(at, if joint == 0 { bend } else { heading + bend / 2.0 }, width_at(chain, joint))
    )
    heading += bend
    at += direction(heading) * link_length(chain)
  }

  ribs.push(rib_at(at, heading, width_at(chain, bends.size)))
  ribs
}

fn rib_at(center: Point, heading: F64, width: F64) -> Rib {
  across = direction(heading).perpendicular() * (width / 2.0)
  Rib { left: center - across, right: center + across }
}

// Returns how many pixels apart a chain's outline is in two poses, where it's furthest apart.
pub fn drift(chain: Chain, first: [F64], second: [F64]) -> F64 {
  claim every limit: F64 {
    (result <= limit)
      == (0.0 <= limit and are_within(ribs(chain, first), ribs(chain, second), limit))
  }

  furthest_apart(ribs(chain, first), ribs(chain, second))
}

// Likewise, but only at the joints and the tip.
pub fn joint_drift(chain: Chain, first: [F64], second: [F64]) -> F64 {
  furthest_apart(joint_ribs(chain, first), joint_ribs(chain, second))
}

fn furthest_apart(own: [Rib], others: [Rib]) -> F64 {
  claim every limit: F64 {
    (result <= limit) == (0.0 <= limit and are_within(own, others, limit))
  }

  var furthest = 0.0
  for at, rib in own {
    furthest = max(furthest, (rib.left - others[at].left).length())
    furthest = max(furthest, (rib.right - others[at].right).length())
  }

  furthest
}

// Whether both ends of each rib are within `limit` of the same ends in the other outline.
pub spec fn are_within(own: [Rib], others: [Rib], limit: F64) -> Bool {
  own.size <= others.size and every at in 0..own.size {
    (own[at].left - others[at].left).length() <= limit
      and (own[at].right - others[at].right).length() <= limit
  }
}
