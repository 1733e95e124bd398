// Runs a chain behind the body for cycle after cycle, until it repeats itself, and closes the loop.
import ./outline
import ./rig { Rig }
import ./rope { Hold, Rope }
import ./scene { Chain }
import ./track { ease }

// Closing the loop takes the last two cycles.
pub type Cycles = Int where it >= 2

// Two cycles count as the same if no frame differs by more pixels than this.
const settled_drift = 0.05

// A cycle has to be repeated for this long. In less, a chain may only seem still, at the turn of a
// swing or before the solids have swollen.
const settled_seconds = 0.5

// The body's curves are sampled once for this many steps of the rope: about every 4 ms, or sooner.
const steps_per_hold = 6

pub data Motion {
  poses: List<List<F64>>,  // One for each frame, from 0 to just before the loop's length.
  cycles: Int,
  unsettled: F64,  // How many pixels the last cycle differed from the one before.
  has_settled: Bool,
}

// Returns the looping motion of the rig's chain at this position.
pub fn settle(rig: Rig, at: Int, max_cycles: Cycles) -> Motion {
  claim result.poses.size == rig.scene.frames

  chain = rig.scene.chains[at]
  var simulated = Rope(chain, rig.placements_at_time(0.0)[rig.chains[at].carrier()])
  var earlier = run_cycle(edit simulated, rig, at), cycles = 1
  var pattern = earlier, repeats = 0  // A cycle, and how many in a row have matched it.
  loop {
    latest = run_cycle(edit simulated, rig, at)
    cycles += 1
    if largest_drift(chain, pattern, latest) <= settled_drift {
      repeats += 1
    } else {
      pattern = latest
      repeats = 0
    }

    has_settled = F64(repeats) * F64(rig.scene.frames) >= settled_seconds * rig.scene.fps
    if has_settled or cycles == max_cycles {
      unsettled = largest_drift(chain, earlier, latest)
      return Motion { poses: close_loop(earlier, latest), cycles, unsettled, has_settled }
    }

    earlier = latest
  }
}

// Returns the pose at the start of each frame.
fn run_cycle(edit simulated: Rope, rig: Rig, at: Int) -> List<List<F64>> {
  claim result.size == rig.scene.frames

  steps_per_frame = rope.steps_per_second(rig.scene.chains[at]) / rig.scene.fps
  holds_per_frame = (steps_per_frame / F64(steps_per_hold)).ceil().to_int()
    else panic("the frame rate is at least 0.01")
  seconds = 1.0 / (rig.scene.fps * F64(holds_per_frame * steps_per_hold))
  var poses = List<List<F64>>(), from = hold_at(rig, at, 0.0)
  for frame in 0..rig.scene.frames {
    poses.push(simulated.pose())
    for hold in 1..=holds_per_frame {
      to = hold_at(rig, at, F64(frame) + F64(hold) / F64(holds_per_frame))
      for step in 1..=steps_per_hold {
        simulated.step(seconds, from, to, F64(step) / F64(steps_per_hold))
      }

      from = to
    }
  }

  poses
}

fn hold_at(rig: Rig, at: Int, time: F64) -> Hold {
  chain = rig.scene.chains[at]
  placements = rig.placements_at_time(time)
  Hold(
    chain,
    placements[rig.chains[at].carrier()],
    if chain.slides { rig.solids(placements) } else { [] },
  )
}

fn largest_drift(chain: Chain, earlier: [List<F64>], latest: [List<F64>]) -> F64 {
  var largest = 0.0
  for frame, pose in latest {
    largest = max(largest, outline.joint_drift(chain, earlier[frame], pose))
  }

  largest
}

// Fades from the latest cycle into the one before it. That one ran straight on into the latest's
// first frame, so the seam has no jump in position or speed, even if the two cycles differ.
fn close_loop(earlier: [List<F64>], latest: [List<F64>]) -> List<List<F64>> {
  List.filled_by(latest.size, frame => {
    fade = ease(F64(frame) / F64(latest.size))
    List.filled_by(latest[frame].size, joint => {
      latest[frame][joint] + (earlier[frame][joint] - latest[frame][joint]) * fade
    })
  })
}
