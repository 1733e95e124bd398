// Improves one choice of a chain's keys, by trading each key that's off the step for some on it.
//
// This only chooses frames. The track that it returns is made from those by thinning, which takes
// the keys from the full motion and adds any that the tolerance needs.
import ./placing { Placing, is_on_step }
import ./thinning { frames_of }
import ./track { Key, Length, Track }

// Trades and thins in turn, since either can make room for the other. A trade is only made if
// `allows` accepts the keys that it leaves.
pub fn refined(start: Track, placing: Placing, step: Length, allows: fn(Track) -> Bool) -> Track {
  claim placing.is_met_by(result)

  var frames = traded(start, placing, step, allows)
  loop {
    thinned = placing.thin_from(frames)
    frames = traded(thinned, placing, step, allows)
    if frames == frames_of(thinned) { return thinned }
  }
}

// Returns the frames to key, once each key off the step has been traded for some on it, if it can
// be. The strays go first, if they're only needed for one another.
fn traded(start: Track, placing: Placing, step: Length, allows: fn(Track) -> Bool) -> Set<Int> {
  var draft = start.filter(key => not placing.is_stray(key))
  if not placing.full.keys.all(key => placing.is_close_on(key.frame, draft)) { draft = start }

  for key in start.keys {
    if is_on_step(key.frame, step) or not placing.is_movable(key) { continue }
    if draft.key_at(key.frame) is none { continue }
    trade(edit draft, key, placing, step, allows)
  }

  frames_of(draft)
}

// Looks for a choice among a key's alternatives that keeps the tolerance without it. Having them
// all isn't always best, since each sets the slopes beside it. If none will do, nothing changes.
fn trade(edit draft: Track, key: Key, placing: Placing, step: Length, allows: fn(Track) -> Bool) {
  others = alternatives(key.frame, placing, step)
  had = others.filter(other => draft.key_at(other.frame) is not none)
  choose(edit draft, others, others)
  affected = ([key] + others).flat_map(near => draft.frames_shaped_by(draft.position(near.frame)))
  _ = draft.remove(draft.position(key.frame))
  for chosen in subsets(others) {
    choose(edit draft, others, chosen)
    if affected.all(frame => placing.is_close_on(frame, draft)) and allows(draft) { return }
  }

  choose(edit draft, others, had)

  // allow(slow-guard): finding that the frame has no key is a binary search.
  _ = draft.insert(key)
}

// Returns the keys that might stand in for one that's off the step: those on the two frames of the
// step on each side. One in the range is never traded for one outside it.
fn alternatives(frame: Int, placing: Placing, step: Length) -> List<Key> {
  Placing { full, range, .. } = placing
  var keys = List<Key>()
  for offset in -1..=2 {
    near = (frame / step + offset).floor_mod(full.length.ceil_div(step)) * step
    key = full.key_at(near) else panic("every frame has a key")
    if placing.is_movable(key) and (range.has(near) or not range.has(frame)) {
      keys.push_unique(key)
    }
  }

  keys
}

// Of the `candidates`, this leaves the track with just those that are chosen.
fn choose(edit draft: Track, candidates: [Key], chosen: [Key]) {
  for key in candidates {
    is_keyed = draft.key_at(key.frame) is not none
    if chosen.has(key) and not is_keyed { _ = draft.insert(key) }
    if is_keyed and not chosen.has(key) { _ = draft.remove(draft.position(key.frame)) }
  }
}

// The smallest come first.
fn subsets(keys: [Key]) -> List<List<Key>> {
  var found: List<List<Key>> = [[]]
  for key in keys { found.append(found.map(subset => subset + [key])) }
  found.sorted_by(subset => subset.size)
}
