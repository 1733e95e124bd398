// Moves a chain's generated keys onto every Nth frame, wherever the tolerance lets it.
//
// This only chooses frames. Each track that it returns is made from those by thinning, which takes
// the keys from the full motion and adds any that the tolerance needs.
import ./frame_range { FrameRange }
import ./scene { Amount, Chain }
import ./thinning { frames_of }
import ./track { Length, Track }

pub fn is_on_step(frame: Int, step: Length) -> Bool { frame % step == 0 }

// Where new keys belong: on the step, and in the range. The rows on the `kept` frames stay.
pub data Placing { step: Length, range: FrameRange, kept: Set<Int> }

pub fn Placing.whole_loop(step: Length, length: Length) -> Placing {
  Placing { step, range: FrameRange { first: 0, last: length - 1 }, kept: Set() }
}

pub fn Placing.adds_outside(self, thinned: Track) -> Bool {
  thinned.keys.any(key => @is_added_outside(key.frame))
}

fn Placing.is_added_outside(self, frame: Int) -> Bool {
  frame != 0 and not @kept.has(frame) and not @range.has(frame)
}

// Staying inside the range matters more than staying on the step.
fn Placing.misfit(self, thinned: Track) -> (Bool, Int) {
  (@adds_outside(thinned), thinned.keys.count(key => not is_on_step(key.frame, @step)))
}

// `unstepped` is the full motion, as it's thinned with no step.
pub fn onto_step(
  take unstepped: Track,
  full: Track,
  placing: Placing,
  chain: Chain,
  tolerance: Amount,
) -> Track {
  if placing.step == 1 { return unstepped }

  // Every frame on the step stays keyed until it's known which other keys are needed.
  on_step = frames_of(full.filter(key => {
    is_on_step(key.frame, placing.step) and placing.range.has(key.frame)
  }))

  filled = thinning.thin_from(full, placing.kept.union(on_step), Set(), chain, tolerance)
  stepped = thinning.thin_from(full, placing.kept, frames_of(filled), chain, tolerance)

  // That can do worse than no step, if the step is long or the range's ends are off it.
  if placing.misfit(unstepped) < placing.misfit(stepped) { unstepped } else { stepped }
}
