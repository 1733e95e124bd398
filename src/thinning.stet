// Removes generated keys from a chain's track, for as long as every frame stays close to the motion
// that it started with. Each removal is judged against that motion, so errors can't pile up.
import ./outline
import ./scene { Amount, Chain }
import ./track { Track }

// What removing a key would do: how far the worst frame would drift, and how many frames would
// change. The second breaks ties, so that a still chain is thinned evenly, which is much quicker.
data Cost { drift: F64, frames: Int }

// A key's cost depends on this many keys on either side.
const cost_reach = 3

// Removes the keys that matter least first. The key on frame 0 stays, to open and close the loop.
pub fn thin(full: Track, chain: Chain, tolerance: Amount) -> Track {
  var thinned = copy full
  var costs = List<Cost?>()  // For each key, or none if it has to stay.
  for at in 0..thinned.keys.size { costs.push(removal_cost(edit thinned, at, full, chain)) }
  while cheapest(costs, tolerance) is some(at) {
    _ = thinned.remove(at)
    _ = costs.remove(at)
    for offset in -cost_reach..cost_reach {
      near = (at + offset).floor_mod(costs.size)
      costs[near] = removal_cost(edit thinned, near, full, chain)
    }
  }

  thinned
}

// Tries the track without a key, and puts the key back.
fn removal_cost(edit thinned: Track, at: Int, full: Track, chain: Chain) -> Cost? {
  if thinned.keys[at].source is :artist or thinned.keys[at].frame == 0 { return none }

  frames = thinned.frames_shaped_by(at)
  key = thinned.remove(at)
  var drift = 0.0
  for frame in frames {
    drift = max(drift, outline.drift(chain, full.pose_at(frame), thinned.pose_at(frame)))
  }

  thinned.add(key) catch _ { panic("the key was just removed") }
  Cost { drift, frames: frames.size }
}

fn cheapest(costs: [Cost?], tolerance: F64) -> Size? {
  var best: Size? = none, least = (tolerance, Int.max_value())
  for at, cost in costs {
    if cost is some(Cost { drift, frames }) and (drift, frames) < least {
      best = at
      least = (drift, frames)
    }
  }

  best
}
