// What a command tells the artist on standard error, when it isn't refusing.
import io
import system
import ./cycles { Motion }
import ./follow
import ./options { Follow }
import ./placing { is_on_step }
import ./rig { Part, Rig }
import ./track { Length }
import ./warnings { Warning }

// A chain that `redo` kept has no motion.
pub fn summarize(rig: Rig, motions: [Motion?], options: Follow, settings: follow.Settings) {
  for at, motion in motions { io.print_error(summary(rig.chains[at], motion)) }
  if options.step is not none { io.print_error(step_summary(rig.chains, settings.step)) }
  io.print_error("every frame is within {settings.tolerance} px of the full motion")
}

// Each takes one line, even if a part's name has a line break.
pub fn warn(found: [Warning]) {
  claim io.print_error.calls.size == found.size

  for warning in found { io.print_error("{system.unquoted_line(warning.message())}") }
}

fn summary(chain: Part, simulated: Motion?) -> Text {
  motion = simulated else return "{chain.name}: kept"
  settling = if motion.has_settled {
    "settled in {motion.cycles} cycles"
  } else {
    "hadn't settled after {motion.cycles} cycles, so {motion.unsettled.to_fixed(2)} px was blended away"
  }

  "{chain.name}: {chain.track.keys.size.with_noun("key", "keys")}, {settling}"
}

fn step_summary(chains: [Part], step: Length) -> Text {
  frames = chains.flat_map(chain => chain.track.keys.map(key => key.frame))
  on_step = frames.count(frame => is_on_step(frame, step))
  "on the step: {on_step} of {frames.size} chain keys"
}
