// The keys of one part around a loop, and the curve that plays them.
//
// A loop of 48 frames runs from frame 0 to frame 48, which is frame 0 of the next cycle. A track
// stores that pose once, so the two ends can't disagree.

// The bound keeps sums of frames far from overflow. It's over a year at 24 frames a second.
pub type Length = Int where 1 <= it <= 1_000_000_000

pub type Source = artist | generated

// A bone's pose is x, y and an angle. A chain's is the bend at each joint.
pub data Key { frame: Int, pose: List<F64>, source: Source }

// A `clamped` curve never goes past its keys, so a planted foot stays planted. A `free` one swings
// through them, and so follows a tail with fewer keys.
pub type Curve = clamped | free

pub table Refusal | message: Str {
  outside_loop    | "the frame is outside the loop"
  wrong_size      | "the pose has the wrong number of values"
  keyed_twice     | "there are two different poses for this frame"
  open_loop       | "the loop's last pose has to equal its first"
}

pub type Track {
  pub readonly length: Length,
  pub readonly curve: Curve,
  pub readonly rest: List<F64>,  // The pose while there are no keys.
  pub readonly keys: List<Key> = [],
}
  claim every key in @keys { 0 <= key.frame < @length and key.pose.size == @rest.size }
  claim every i in 0..@keys.size {
    every j in 0..i { @keys[j].frame < @keys[i].frame }
  }

// Whether two tracks differ in nothing but their keys.
pub spec fn Track.is_like(self, other: Track) -> Bool {
  @length == other.length and @curve == other.curve and identical(@rest, other.rest)
}

pub spec fn Track.holds(self, key: Key) -> Bool {
  any own in @keys { identical(own, key) }
}

// Whether there's a key with exactly these numbers on this frame. The closing frame is frame 0.
pub spec fn Track.is_posed(self, frame: Int, pose: [F64]) -> Bool {
  any key in @keys {
    key.frame == frame % @length and (identical(key.pose[..], pose) or key.pose == pose)
  }
}

pub spec fn is_keyed_on(track: Track, frame: Int) -> Bool {
  any key in track.keys { key.frame == frame }
}

pub spec fn keeps_artists_keys(after: Track, before: Track) -> Bool {
  after.length == before.length and every key in before.keys {
    if key.source is :artist { after.holds(key) }
  }
}

// Whether every new key is marked as generated, so that none is passed off as the artist's.
pub spec fn only_adds_generated(after: Track, before: Track) -> Bool {
  every key in after.keys { key.source is :generated or before.holds(key) }
}

// Whether each key is the full motion's for its frame, number for number.
pub spec fn takes_keys_from(thinned: Track, full: Track) -> Bool {
  every key in thinned.keys { full.holds(key) }
}

pub proof fn loop_closes(track: Track) {
  claim identical(track.pose_at(track.length), track.pose_at(0))
}

pub fn Track.new(length: Length, curve: Curve, take rest: List<F64>) -> Track {
  Track { length, curve, rest }
}

// Adds a key, unless the track already has that pose on that frame.
pub fn Track.add(edit self, key: Key) {
  claim @is_like(old self)
  claim every kept in old @keys { @holds(kept) }
  claim if succeeds { @is_posed(key.frame, key.pose) }
  claim every own in @keys {
    (old self).holds(own) or identical(own, Key { ..key, frame: key.frame % @length })
  }

  if not (0 <= key.frame <= @length) { fail Refusal.outside_loop }
  if key.pose.size != @rest.size { fail Refusal.wrong_size }

  frame = @within_loop(key.frame)
  at = @count_before(frame)
  if at == @keys.size or @keys[at].frame != frame {
    @keys.insert(at, Key { ..key, frame })
  } else if @keys[at].pose != key.pose {
    fail if frame == 0 { Refusal.open_loop } else { Refusal.keyed_twice }
  }
}

// Marks the key on this frame, if there is one, as the artist's.
pub fn Track.credit_artist(edit self, frame: Int) {
  claim @is_like(old self) and @keys.size == (old @keys).size
  claim every at, key in old @keys {
    identical(
      @keys[at],
      if key.frame == @within_loop(frame) { Key { ..key, source: :artist } } else { key },
    )
  }

  at = @count_before(@within_loop(frame))
  if at < @keys.size and @keys[at].frame == @within_loop(frame) { @keys[at].source = :artist }
}

pub fn Track.clear(edit self) { @keys.clear() }

pub fn Track.filter(self, keeps: fn(Key) -> Bool) -> Track {
  Track { ..self, keys: @keys.filter(keeps) }
}

// Adds a key on a frame that has none, after the first key's, and returns its position.
pub fn Track.insert(edit self, take key: Key) -> Int {
  require key.frame < @length, key.pose.size == @rest.size, @key_at(key.frame) is none
  require not @keys.is_empty(), @keys[0].frame < key.frame
  claim is_without(old self, self, result) and identical(@keys[result], old key)
  claim every own in @keys { identical(own, old key) or (old self).holds(own) }
  claim every kept in old @keys { @holds(kept) }

  at = @count_before(key.frame)
  @put_back(at, key)
  at
}

pub fn Track.remove(edit self, at: Int) -> Key {
  require 0 < at < @keys.size
  claim identical(result, (old @keys)[at]) and is_without(self, old self, at)

  @keys.remove(at)
}

// Undoes `remove`.
pub fn Track.put_back(edit self, at: Int, take key: Key) {
  proved require 0 < at <= @keys.size and key.pose.size == @rest.size
  proved require @keys[at - 1].frame
    < key.frame
    < if at < @keys.size { @keys[at].frame } else { @length }
  claim is_without(old self, self, at) and identical(@keys[at], old key)

  @keys.insert(at, key)
}

// Whether `fewer` is `whole` without the key at this position, which isn't the first.
pub spec fn is_without(fewer: Track, whole: Track, at: Int) -> Bool {
  fewer.is_like(whole)
    and 0 < at < whole.keys.size
    and fewer.keys.size == whole.keys.size - 1
    and every i in 0..fewer.keys.size {
      identical(fewer.keys[i], whole.keys[if i < at { i } else { i + 1 }])
    }
}

// Whether a frame is on the key at this position, or between it and the next.
spec fn Track.is_in_span(self, at: Int, frame: Int) -> Bool {
  if at + 1 < @keys.size {
    @keys[at].frame <= frame < @keys[at + 1].frame
  } else {
    @keys[at].frame <= frame or frame < @keys[0].frame
  }
}

pub spec fn Track.is_shaped_by(self, at: Int, frame: Int) -> Bool {
  @is_in_span(@previous(@previous(at)), frame)
    or @is_in_span(@previous(at), frame)
    or @is_in_span(at, frame)
    or @is_in_span(@next(at), frame)
}

// This is why thinning only has to measure the frames near a key.
pub proof fn removal_is_local(fewer: Track, whole: Track, at: Int, frame: Int) {
  require is_without(fewer, whole, at), 0 <= frame < whole.length, not whole.is_shaped_by(at, frame)
  claim identical(fewer.pose_at(frame), whole.pose_at(frame))
}

// Returns the frames that could change if the key at this position were removed. It sets its
// neighbors' slopes, so it reaches two keys each way. On a track of few keys, frames may repeat.
pub fn Track.frames_shaped_by(self, at: Int) -> List<Int> {
  require 0 <= at < @keys.size
  claim every frame in 0..@length {
    if @is_shaped_by(at, frame) { result.has(frame) }
  }

  @span(@previous(@previous(at))) + @span(@previous(at)) + @span(at) + @span(@next(at))
}

// Returns the frames from the key before a frame that has none, to just before the key after it.
pub fn Track.span_around(self, frame: Int) -> List<Int> { @span(@previous(@count_before(frame))) }

// Returns the frames from a key to just before the next.
fn Track.span(self, at: Int) -> List<Int> {
  require 0 <= at < @keys.size
  claim every frame in 0..@length {
    if @is_in_span(at, frame) { result.has(frame) }
  }

  start = @keys[at].frame
  end = @keys[@next(at)].frame
  if start < end {
    frames_from(start, end)
  } else {
    frames_from(start, @length) + frames_from(0, end)
  }
}

fn frames_from(start: Int, end: Int) -> List<Int> {
  require start <= end
  claim every frame in start..end { result.has(frame) }

  List.filled_by(end - start, step => start + step)
}

pub fn Track.key_at(self, frame: Int) -> Key? {
  claim every key in @keys {
    if key.frame == frame { result is some(found) and identical(found, key) }
  }

  claim if result is some(found) { found.frame == frame and @holds(found) }

  key = try @keys.get(@count_before(frame))
  if key.frame == frame { key } else { none }
}

pub fn Track.position(self, frame: Int) -> Int {
  require @key_at(frame) is not none

  @count_before(frame)
}

// Returns the nearest keys before and after a frame that has none, around the loop.
pub fn Track.keys_around(self, frame: Int) -> (Key, Key)? {
  if @keys.is_empty() { return none }
  before = @previous(@count_before(frame))
  (@keys[before], @keys[@next(before)])
}

pub fn Track.pose_at(self, frame: Int) -> List<F64> {
  require 0 <= frame <= @length

  claim every key in @keys {
    if key.frame == frame { identical(result, key.pose) }
  }

  if @keys.is_empty() { return @rest }
  wrapped = @within_loop(frame)
  at = @count_before(wrapped)
  if at < @keys.size and @keys[at].frame == wrapped { return @keys[at].pose }

  @pose_after(@previous(at), F64(@frames_between(@keys[@previous(at)].frame, wrapped)))
}

// Returns the pose at a time from 0 to the loop's length, which needn't be a whole frame.
pub fn Track.pose_at_time(self, time: F64) -> List<F64> {
  if @keys.is_empty() { return @rest }
  from = @previous(@keys.partition_point(key => F64(key.frame) <= time))
  @pose_after(from, (time - F64(@keys[from].frame)).floor_mod(F64(@length)))
}

// Counts forward around the loop, so from a frame to itself is one whole loop.
pub fn Track.frames_between(self, from: Int, to: Int) -> Int { forward(@length, from, to) }

fn forward(length: Length, from: Int, to: Int) -> Int {
  if to > from { to - from } else { to - from + length }
}

// The positions of a key's neighbors around the loop.
pub fn Track.previous(self, at: Int) -> Int {
  if at == 0 { @keys.size - 1 } else { at - 1 }
}

pub fn Track.next(self, at: Int) -> Int {
  if at + 1 == @keys.size { 0 } else { at + 1 }
}

fn Track.within_loop(self, frame: Int) -> Int {
  if frame == @length { 0 } else { frame }
}

fn Track.count_before(self, frame: Int) -> Int { @keys.partition_point(key => key.frame < frame) }

// Returns the pose `elapsed` frames after the key at position `from`, on the way to the next key.
fn Track.pose_after(self, from: Int, elapsed: F64) -> List<F64> {
  to = @next(from)
  blend(@curve, @length, @keys[@previous(from)], @keys[from], @keys[to], @keys[@next(to)], elapsed)
}

// The curve between two keys depends only on them and on their outer neighbors.
fn blend(
  curve: Curve,
  length: Length,
  before: Key,
  from: Key,
  to: Key,
  after: Key,
  elapsed: F64,
) -> List<F64> {
  frames = F64(forward(length, from.frame, to.frame))
  t = elapsed / frames
  List.filled_by(from.pose.size, channel => {
    start = from.pose[channel]
    rise = to.pose[channel] - start
    leaving = slope_at(curve, length, before, from, to, channel) * frames
    arriving = slope_at(curve, length, from, to, after, channel) * frames
    start + rise * ease(t) + t * (1.0 - t) * (leaving * (1.0 - t) - arriving * t)
  })
}

// Returns the change per frame at a key: the slope of the parabola through it and its neighbors.
fn slope_at(curve: Curve, length: Length, before: Key, key: Key, after: Key, channel: Int) -> F64 {
  frames_in = F64(forward(length, before.frame, key.frame))
  frames_out = F64(forward(length, key.frame, after.frame))
  slope_in = (key.pose[channel] - before.pose[channel]) / frames_in
  slope_out = (after.pose[channel] - key.pose[channel]) / frames_out
  slope = (slope_in * frames_out + slope_out * frames_in) / (frames_in + frames_out)
  if curve is :free { return slope }
  if slope_in * slope_out <= 0.0 { return 0.0 }

  // A cubic can't overshoot while its ends are at most three times as steep as its chord.
  min(slope.abs(), 3.0 * min(slope_in.abs(), slope_out.abs())).copysign(slope)
}

// Rises from 0 to 1 as t does, and is level at both ends.
pub fn ease(t: F64) -> F64 { t * t * (3.0 - 2.0 * t) }
