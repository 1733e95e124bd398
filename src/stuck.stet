// The three ways that a sliding chain can be stuck. Each has to hold on every frame of its motion.
//
// Here `places` is where a bone is on each frame, and `lines` is the chain's middle line on each.
import ./cycles { Motion }
import ./geometry { Capsule, Placement, Point }
import ./limit { bend_limit }
import ./outline
import ./rope
import ./scene { Bone, Chain }

// A chain may be this many pixels inside a solid without being called stuck there.
const harmless_depth = 2.0

// A bend is at its limit if it's within this many degrees of it.
const limit_margin = 0.5

// Returns where the joints and the tip are on the canvas. `places` are those of the chain's parent.
pub fn middle_lines(chain: Chain, motion: Motion, places: [Placement]) -> List<List<Point>> {
  List.filled_by(places.size, frame => {
    outline.joint_ribs(chain, motion.poses[frame]).map(rib => places[frame].apply(rib.center()))
  })
}

// It has to be across the same capsule throughout.
pub fn is_across(lines: [List<Point>], bone: Bone, places: [Placement]) -> Bool {
  bone.solids.any(solid => {
    every frame in 0..places.size { solid.placed(places[frame]).is_crossed_by_path(lines[frame]) }
  })
}

// It may go from one of the bone's solids to another.
pub fn is_inside(chain: Chain, lines: [List<Point>], bone: Bone, places: [Placement]) -> Bool {
  every frame in 0..places.size {
    bone.solids.any(solid => is_sunk_in(solid.placed(places[frame]), chain, lines[frame]))
  }
}

// Whether a joint or the tip is well inside a solid, beyond what being rooted there allows.
fn is_sunk_in(solid: Capsule, chain: Chain, middle_line: [Point]) -> Bool {
  root_distance = solid.distance_from_axis(middle_line[0])
  any joint in 0..middle_line.size {
    enough = rope.heading_out(root_distance, F64(joint) * outline.link_length(chain))
    min(solid.radius, enough) - solid.distance_from_axis(middle_line[joint]) > harmless_depth
  }
}

pub fn is_at_limit(chain: Chain, motion: Motion, joint: Int) -> Bool {
  motion.poses.all(pose => (pose[joint] - chain.bends[joint]).abs() >= bend_limit - limit_margin)
}
