// Chooses frames for a chain's keys that are on every Nth frame, wherever the tolerance lets it.
//
// Every choice keeps the tolerance, her poses, the kept rows and the key on frame 0. Among those
// that are tried, this is the order of preference:
// 1. No more keys outside the range than there are with no step. This is never given up.
// 2. No strays, which are the movable keys outside the range.
// 3. The fewest keys off the step.
// 4. The one that was tried first.
import ./placing { Placing, count_outside, is_on_step }
import ./thinning { frames_of }
import ./track { Length, Track }
import ./trading

// `unstepped` is the choice that's made with no step.
pub fn onto_step(unstepped: Track, placing: Placing, step: Length) -> Track {
  proved require placing.is_met_by(unstepped)
  claim placing.is_met_by(result)
  claim if step == 1 { identical(result, unstepped) }
  claim count_outside(result, placing.range) <= count_outside(unstepped, placing.range)

  if step == 1 { return unstepped }

  // Starting from every frame of the step can end up worse, if the step is long or the range's ends
  // are off it.
  var choices: List<Track> = [
    trading.refined(keyed_on_each_step(placing, step), placing, step, allows: _ => true),
    trading.refined(unstepped, placing, step, allows: _ => true),
  ]

  // Holding every trade to rule 1 takes a third search, so that's only done if the better of those
  // two breaks it. The unstepped keys are the last resort.
  range = placing.range
  most = count_outside(unstepped, range)
  if count_outside(best_of(choices, placing, step), range) > most {
    choices.push(
      trading.refined(
        unstepped,
        placing,
        step,
        allows: draft => count_outside(draft, range) <= most,
      )
    )
    choices.push(unstepped)
    choices.retain(choice => count_outside(choice, range) <= most)
  }

  best_of(choices, placing, step)
}

// Rules 2 and 3 above, which are compared in this order. The less, the better.
data Misfit { has_strays: Bool, keys_off_step: Int }

Misfit is Ordered

fn best_of(choices: [Track], placing: Placing, step: Length) -> Track {
  claim any choice in choices { identical(result, choice) }

  choices.min_by(choice => Misfit {
    has_strays: placing.has_strays(choice),
    keys_off_step: choice.keys.count(key => not is_on_step(key.frame, step)),
  }) else panic("the unstepped keys always meet rule 1")
}

// Keys each of the step's frames in the range, and then any others that the tolerance needs.
fn keyed_on_each_step(placing: Placing, step: Length) -> Track {
  Placing { full, chain, tolerance, range, kept } = placing
  on_step = frames_of(full.filter(key => is_on_step(key.frame, step) and range.has(key.frame)))
  thinning.thin_from(full, kept.union(on_step), Set(), chain, tolerance)
}
