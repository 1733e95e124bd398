// Moves a chain's generated keys onto every Nth frame, wherever the tolerance lets it.
//
// This only chooses frames. Each track that it returns is made from those by thinning, which takes
// the keys from the full motion and adds any that the tolerance needs.
import ./frame_range { FrameRange }
import ./scene { Amount, Chain }
import ./thinning { drift_at, frames_of }
import ./track { Key, Length, Track }

pub fn is_on_step(frame: Int, step: Length) -> Bool { frame % step == 0 }

pub fn count_outside(thinned: Track, range: FrameRange) -> Int {
  thinned.keys.count(key => not range.has(key.frame))
}

// Where new keys belong: on the step, and in the range. The rows on the `kept` frames stay.
pub data Placing {
  step: Length,
  range: FrameRange,
  kept: Set<Int>,
  most_outside: Int? = none,  // No trade may leave more keys than this outside the range.
}

pub fn Placing.whole_loop(step: Length, length: Length) -> Placing {
  Placing { step, range: FrameRange { first: 0, last: length - 1 }, kept: Set() }
}

pub fn Placing.adds_outside(self, thinned: Track) -> Bool {
  thinned.keys.any(key => @is_added_outside(key.frame))
}

fn Placing.is_added_outside(self, frame: Int) -> Bool {
  frame != 0 and not @kept.has(frame) and not @range.has(frame)
}

fn Placing.allows(self, thinned: Track) -> Bool {
  most = @most_outside else return true
  count_outside(thinned, @range) <= most
}

fn Placing.is_movable(self, key: Key) -> Bool {
  key.frame != 0 and key.source is :generated and not @kept.has(key.frame)
}

// Returns the keys that might stand in for one that's off the step: those on the two frames of the
// step on each side. One in the range is never traded for one outside it.
fn Placing.alternatives(self, frame: Int, full: Track) -> List<Key> {
  var keys = List<Key>()
  for offset in -1..=2 {
    near = (frame / @step + offset).floor_mod(full.length.ceil_div(@step)) * @step
    key = full.key_at(near) else panic("every frame has a key")
    if @is_movable(key) and (@range.has(near) or not @range.has(frame)) { keys.push_unique(key) }
  }

  keys
}

// Staying inside the range matters more than staying on the step.
fn Placing.misfit(self, thinned: Track) -> (Bool, Int) {
  (@adds_outside(thinned), thinned.keys.count(key => not is_on_step(key.frame, @step)))
}

// Whether a track is within the tolerance of the full one, and has only lost keys that it may.
pub spec fn is_thinned(
  thinned: Track,
  full: Track,
  placing: Placing,
  chain: Chain,
  tolerance: F64,
) -> Bool {
  thinning.stays_close(thinned, full, chain, tolerance)
    and thinning.only_drops_generated(thinned, full)
    and thinning.keeps_pinned(thinned, full, placing.kept)
}

// `unstepped` is the full motion, as it's thinned with no step.
pub fn onto_step(
  unstepped: Track,
  full: Track,
  placing: Placing,
  chain: Chain,
  tolerance: Amount,
) -> Track {
  proved require is_thinned(unstepped, full, placing, chain, tolerance)
  claim is_thinned(result, full, placing, chain, tolerance)
  claim if placing.step == 1 { identical(result, unstepped) }
  claim count_outside(result, placing.range) <= count_outside(unstepped, placing.range)

  if placing.step == 1 { return unstepped }

  // Every frame on the step stays keyed until it's known which other keys are needed.
  on_step = frames_of(full.filter(key => {
    is_on_step(key.frame, placing.step) and placing.range.has(key.frame)
  }))

  filled = thinning.thin_from(full, placing.kept.union(on_step), Set(), chain, tolerance)
  stepped = refined(filled, full, placing, chain, tolerance)

  // That start can end up worse than the other, if the step is long or the range's ends are off it.
  moved = refined(unstepped, full, placing, chain, tolerance)
  best = if placing.misfit(moved) < placing.misfit(stepped) { moved } else { stepped }
  strict = Placing { ..placing, most_outside: count_outside(unstepped, placing.range) }
  if strict.allows(best) { return best }

  // That needs too many keys outside the range, so some may have to stay off the step.
  confined = refined(unstepped, full, strict, chain, tolerance)
  [stepped, moved, confined, unstepped]
      .filter(thinned => strict.allows(thinned))
      .min_by(thinned => placing.misfit(thinned))
    else panic("the unstepped keys are allowed")
}

// Trades and thins in turn, since either can make room for the other.
fn refined(start: Track, full: Track, placing: Placing, chain: Chain, tolerance: Amount) -> Track {
  claim is_thinned(result, full, placing, chain, tolerance)

  var frames = traded(start, full, placing, chain, tolerance)
  loop {
    thinned = thinning.thin_from(full, placing.kept, frames, chain, tolerance)
    frames = traded(thinned, full, placing, chain, tolerance)
    if frames == frames_of(thinned) { return thinned }
  }
}

// Returns the frames to key, once each key off the step has been traded for some on it, if it can
// be. The keys outside the range go first, if they're only needed for one another.
fn traded(start: Track, full: Track, placing: Placing, chain: Chain, tolerance: F64) -> Set<Int> {
  var draft = start.filter(key => not placing.is_added_outside(key.frame))
  if not full.keys.all(key => drift_at(key.frame, draft, full, chain) <= tolerance) {
    draft = start
  }

  for key in start.keys {
    if is_on_step(key.frame, placing.step) or not placing.is_movable(key) { continue }
    if draft.key_at(key.frame) is none { continue }
    trade(edit draft, key, full, placing, chain, tolerance)
  }

  frames_of(draft)
}

// Looks for a choice among a key's alternatives that keeps the tolerance without it. Having them
// all isn't always best, since each sets the slopes beside it. If none will do, nothing changes.
fn trade(edit draft: Track, key: Key, full: Track, placing: Placing, chain: Chain, tolerance: F64) {
  others = placing.alternatives(key.frame, full)
  had = others.filter(other => draft.key_at(other.frame) is not none)
  choose(edit draft, others, others)
  affected = ([key] + others).flat_map(near => draft.frames_shaped_by(draft.position(near.frame)))
  _ = draft.remove(draft.position(key.frame))
  for chosen in subsets(others) {
    choose(edit draft, others, chosen)
    is_close = affected.all(frame => drift_at(frame, draft, full, chain) <= tolerance)
    if is_close and placing.allows(draft) { return }
  }

  choose(edit draft, others, had)

  // allow(slow-guard): finding that the frame has no key is a binary search.
  _ = draft.insert(key)
}

// Of the `candidates`, this leaves the track with just those that are chosen.
fn choose(edit draft: Track, candidates: [Key], chosen: [Key]) {
  for key in candidates {
    is_keyed = draft.key_at(key.frame) is not none
    if chosen.has(key) and not is_keyed { _ = draft.insert(key) }
    if is_keyed and not chosen.has(key) { _ = draft.remove(draft.position(key.frame)) }
  }
}

// The smallest come first.
fn subsets(keys: [Key]) -> List<List<Key>> {
  var found: List<List<Key>> = [[]]
  for key in keys { found.append(found.map(subset => subset + [key])) }
  found.sorted_by(subset => subset.size)
}
