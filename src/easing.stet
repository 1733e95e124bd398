// Bends a chain's motion toward the artist's poses, so that it eases into each one and out of it.
//
// Throughout the program, `reach` is how many frames that takes.
import ./track { Key, Track, ease, is_keyed_on }

// How long a chain takes to ease into a pose of the artist's, and out of it.
pub const easing_seconds = 0.4

// Whether this is her last pose before a frame or her first after it, and less than `reach` away.
pub spec fn is_easing(artist: Track, hers: Key, frame: Int, reach: F64) -> Bool {
  since = artist.frames_between(hers.frame, frame)
  until = artist.frames_between(frame, hers.frame)
  F64(since) < reach
      and (every other in artist.keys { artist.frames_between(other.frame, frame) >= since })
    or F64(until) < reach
      and every other in artist.keys { artist.frames_between(frame, other.frame) >= until }
}

// How strongly one of the artist's poses draws a frame toward itself, from 0 to 1.
pub data Pull { key: Key, strength: F64 }

// A pose's pull fades out over `reach` frames, or by her next pose if that comes sooner.
pub fn pulls_on(artist: Track, frame: Int, reach: F64) -> List<Pull> {
  require 0 <= frame < artist.length
  claim if not is_keyed_on(artist, frame) {
    every pull in result {
      artist.holds(pull.key) and is_easing(artist, pull.key, frame, reach)
    }
  }

  var pulls = List<Pull>()
  (before, after) = artist.keys_around(frame) else return pulls
  span = min(reach, F64(artist.frames_between(before.frame, after.frame)))
  since = F64(artist.frames_between(before.frame, frame))
  until = F64(artist.frames_between(frame, after.frame))
  if since < span {
    pulls.push(Pull { key: before, strength: 1.0 - ease(since / span) })
  }

  if until < span {
    pulls.push(Pull { key: after, strength: 1.0 - ease(until / span) })
  }

  pulls
}

// Bends a motion toward the keys around a frame that has none.
pub fn pulled(toward: Track, motion: [List<F64>], frame: Int, reach: F64) -> List<F64> {
  pulls = pulls_on(toward, frame, reach)
  List.filled_by(toward.rest.size, joint => {
    var bend = motion[frame][joint]
    for pull in pulls {
      bend += (pull.key.pose[joint] - motion[pull.key.frame][joint]) * pull.strength
    }

    bend
  })
}
