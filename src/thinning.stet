// Removes generated keys from a chain's track, for as long as every frame stays close to the motion
// that it started with. Each removal is judged against that motion, so errors can't pile up.
import ./outline
import ./scene { Amount, Chain }
import ./track { Track }

// What removing a key would do: how far the worst frame would drift, and how many frames would
// change. The second breaks ties, so that a still chain is thinned evenly, which is much quicker.
data Cost { drift: F64, frames: Int }

// A key's cost depends on this many keys on either side.
const cost_reach = 3

// Whether every frame plays as it did in the full track, or within the tolerance of that.
pub spec fn stays_close(thinned: Track, full: Track, chain: Chain, tolerance: F64) -> Bool {
  thinned.length == full.length and every frame in 0..full.length {
    is_close(chain, full.pose_at(frame), thinned.pose_at(frame), tolerance)
  }
}

spec fn is_close(chain: Chain, wanted: List<F64>, played: List<F64>, tolerance: F64) -> Bool {
  identical(played, wanted) or outline.drift(chain, wanted, played) <= tolerance
}

// Whether no key was changed or added, and only generated ones after frame 0 were removed.
pub spec fn only_drops_generated(thinned: Track, full: Track) -> Bool {
  thinned.is_like(full) and thinned.keys.all(key => full.holds(key)) and every key in full.keys {
    if key.source is :artist or key.frame == 0 { thinned.holds(key) }
  }
}

pub spec fn keeps_pinned(thinned: Track, full: Track, pinned: Set<Int>) -> Bool {
  every key in full.keys {
    if pinned.has(key.frame) { thinned.holds(key) }
  }
}

pub fn thin(full: Track, chain: Chain, tolerance: Amount) -> Track {
  claim stays_close(result, full, chain, tolerance)
  claim only_drops_generated(result, full)

  remove_spare(full, Set(), full, chain, tolerance)
}

// Likewise, but the keys on the `pinned` frames stay, and it starts from just those and the ones on
// the `preferred` frames. It only takes another where they aren't enough.
pub fn thin_from(
  full: Track,
  pinned: Set<Int>,
  preferred: Set<Int>,
  chain: Chain,
  tolerance: Amount,
) -> Track {
  claim stays_close(result, full, chain, tolerance)
  claim only_drops_generated(result, full) and keeps_pinned(result, full, pinned)

  var sparse = full.filter(key => {
    key.frame == 0 or key.source is :artist or pinned.has(key.frame) or preferred.has(key.frame)
  })

  add_needed(edit sparse, full, chain, tolerance)
  remove_spare(sparse, pinned, full, chain, tolerance)
}

pub fn frames_of(track: Track) -> Set<Int> { Set.of(track.keys.map(key => key.frame)) }

// Wherever the curve strays between two keys, this keys the frame where it strays furthest. The
// full track has to have a key on every frame.
fn add_needed(edit sparse: Track, full: Track, chain: Chain, tolerance: Amount) {
  proved require only_drops_generated(sparse, full)
  claim stays_close(sparse, full, chain, tolerance) and only_drops_generated(sparse, full)
  claim every key in old sparse.keys { sparse.holds(key) }

  var unchecked = List.filled_by(full.length, frame => frame)
  while unchecked.last() is some(frame) {
    invariant only_drops_generated(sparse, full)
    invariant every other in 0..full.length {
      unchecked.has(other) or is_close(chain, full.pose_at(other), sparse.pose_at(other), tolerance)
    }

    if drift_at(frame, sparse, full, chain) <= tolerance {
      _ = unchecked.pop()
      continue
    }

    worst = sparse.span_around(frame).max_by(other => drift_at(other, sparse, full, chain))
      else panic("a span isn't empty")
    spec fewer = sparse

    // allow(slow-guard): finding that the frame has no key is a binary search.
    at = sparse.insert(full.key_at(worst) else panic("every frame has a key"))
    spec waiting = unchecked
    unchecked.append(sparse.frames_shaped_by(at))
    prove every other in 0..full.length {
      if waiting.has(other) or sparse.is_shaped_by(at, other) { unchecked.has(other) }
    }

    // The frames that aren't checked again can't have moved.
    prove every other in 0..full.length {
      if not sparse.is_shaped_by(at, other) {
        identical(fewer.pose_at(other), sparse.pose_at(other))
      }
    } by {
      track.removal_is_local(fewer, sparse, at, other)  // Their four nearest keys are the same.
    }
  }
}

// Removes the keys that matter least first. The first key stays, to open and close the loop.
fn remove_spare(
  start: Track,
  pinned: Set<Int>,
  full: Track,
  chain: Chain,
  tolerance: Amount,
) -> Track {
  proved require stays_close(start, full, chain, tolerance)
  proved require only_drops_generated(start, full) and keeps_pinned(start, full, pinned)
  claim stays_close(result, full, chain, tolerance)
  claim only_drops_generated(result, full) and keeps_pinned(result, full, pinned)

  var thinned = copy start
  var costs = List<Cost?>()  // For each key, or none if it has to stay.
  for at in 0..thinned.keys.size {
    costs.push(removal_cost(edit thinned, at, pinned, full, chain))
  }

  while cheapest(costs, tolerance) is some(at) {
    // Closeness is always to the full track, and never to the one that the last removal left.
    invariant stays_close(thinned, full, chain, tolerance)

    // The costs only choose the order. This measures again, and decides.
    if not remove_if_close(edit thinned, at, pinned, full, chain, tolerance) {
      costs[at] = none
      continue
    }

    _ = costs.remove(at)
    for offset in -cost_reach..cost_reach {
      near = (at + offset).floor_mod(costs.size)
      costs[near] = removal_cost(edit thinned, near, pinned, full, chain)
    }
  }

  thinned
}

fn has_to_stay(thinned: Track, at: Int, pinned: Set<Int>) -> Bool {
  at == 0 or thinned.keys[at].source is :artist or pinned.has(thinned.keys[at].frame)
}

// Returns whether the key was removed.
fn remove_if_close(
  edit thinned: Track,
  at: Int,
  pinned: Set<Int>,
  full: Track,
  chain: Chain,
  tolerance: F64,
) -> Bool {
  proved require stays_close(thinned, full, chain, tolerance)
    and only_drops_generated(thinned, full)
    and keeps_pinned(thinned, full, pinned)
  claim stays_close(thinned, full, chain, tolerance)
  claim only_drops_generated(thinned, full) and keeps_pinned(thinned, full, pinned)

  if has_to_stay(thinned, at, pinned) { return false }
  spec whole = thinned
  frames = thinned.frames_shaped_by(at)
  key = thinned.remove(at)
  if not frames.all(frame => drift_at(frame, thinned, full, chain) <= tolerance) {
    thinned.put_back(at, key)
    return false
  }

  // The frames that weren't measured can't have moved.
  prove every frame in 0..full.length {
    if not whole.is_shaped_by(at, frame) { identical(thinned.pose_at(frame), whole.pose_at(frame)) }
  } by {
    track.removal_is_local(thinned, whole, at, frame)  // Their four nearest keys are the same.
  }

  true
}

// Tries the track without a key, and puts the key back.
fn removal_cost(
  edit thinned: Track,
  at: Int,
  pinned: Set<Int>,
  full: Track,
  chain: Chain,
) -> Cost? {
  claim identical(thinned, old thinned)

  if has_to_stay(thinned, at, pinned) { return none }
  frames = thinned.frames_shaped_by(at)
  key = thinned.remove(at)
  var drift = 0.0
  for frame in frames { drift = max(drift, drift_at(frame, thinned, full, chain)) }
  thinned.put_back(at, key)
  Cost { drift, frames: frames.size }
}

pub fn drift_at(frame: Int, thinned: Track, full: Track, chain: Chain) -> F64 {
  outline.drift(chain, full.pose_at(frame), thinned.pose_at(frame))
}

fn cheapest(costs: [Cost?], tolerance: F64) -> Size? {
  var best: Size? = none, least = (tolerance, Int.max_value())
  for at, cost in costs {
    if cost is some(Cost { drift, frames }) and (drift, frames) < least {
      best = at
      least = (drift, frames)
    }
  }

  best
}
