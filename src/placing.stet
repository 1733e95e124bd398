// The terms for choosing which frames of a chain's full motion keep their keys. stepping.stet says
// which choices are preferred.
import ./frame_range { FrameRange }
import ./scene { Amount, Chain }
import ./thinning
import ./track { Key, Length, Track }

pub data Placing {
  full: Track,  // It has a key on every frame.
  chain: Chain,
  tolerance: Amount,
  range: FrameRange,  // The frames that are being made, where new keys belong.
  kept: Set<Int>,     // The frames of the table's rows that are outside the range.
}

pub fn Placing.whole_loop(take full: Track, chain: Chain, tolerance: Amount) -> Placing {
  range = FrameRange { first: 0, last: full.length - 1 }
  Placing { full, chain, tolerance, range, kept: Set() }
}

// Whether a track is within the tolerance of the full one, and has only lost keys that it may.
pub spec fn Placing.is_met_by(self, thinned: Track) -> Bool {
  thinning.stays_close(thinned, @full, @chain, @tolerance)
    and thinning.only_drops_generated(thinned, @full)
    and thinning.keeps_pinned(thinned, @full, @kept)
}

// Thins from the keys on the `preferred` frames, and only takes others where they aren't enough.
pub fn Placing.thin_from(self, preferred: Set<Int>) -> Track {
  claim @is_met_by(result)

  thinning.thin_from(@full, @kept, preferred, @chain, @tolerance)
}

pub fn Placing.is_close_on(self, frame: Int, draft: Track) -> Bool {
  thinning.drift_at(frame, draft, @full, @chain) <= @tolerance
}

// Her poses, the kept rows and the key on frame 0 are in every choice. The others are movable.
pub fn Placing.is_movable(self, key: Key) -> Bool {
  key.frame != 0 and key.source is :generated and not @kept.has(key.frame)
}

// A stray is a movable key that's outside the range.
pub fn Placing.is_stray(self, key: Key) -> Bool { @is_movable(key) and not @range.has(key.frame) }

pub fn Placing.has_strays(self, thinned: Track) -> Bool { thinned.keys.any(key => @is_stray(key)) }

// This counts every key that's outside the range, whether or not it's a stray.
pub fn count_outside(thinned: Track, range: FrameRange) -> Int {
  thinned.keys.count(key => not range.has(key.frame))
}

pub fn is_on_step(frame: Int, step: Length) -> Bool { frame % step == 0 }
