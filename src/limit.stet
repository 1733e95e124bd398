// How far a generated key may bend a joint from its rest.
import ./easing { is_easing }
import ./rope
import ./rounding { is_rounded, rounded_within }
import ./track { Track, is_keyed_on }

// The simulation's limit, in degrees.
pub const bend_limit = rope.joint_limit.to_degrees()

// Whether each new key is within the limit, where there's no table's curve to loosen it.
pub spec fn bends_within_limit(after: Track, artist: Track, reach: F64) -> Bool {
  every key in after.keys {
    artist.holds(key) or is_within_limit(key.pose, key.frame, artist, reach, curve: none)
  }
}

// Whether a pose is within 150 degrees of the rest at every joint, or else is no further on that
// side than the table's curve, or than a pose of the artist's that it's easing into or out of.
pub spec fn is_within_limit(
  pose: [F64],
  frame: Int,
  artist: Track,
  reach: F64,
  curve: [F64]?,
) -> Bool {
  pose.size == artist.rest.size
    and (if curve is some(played) { played.size >= pose.size })
    and every joint in 0..pose.size {
      (if pose[joint] > artist.rest[joint] + 150.0 {
        curve is some(played) and pose[joint] <= played[joint] or any hers in artist.keys {
          is_easing(artist, hers, frame, reach) and pose[joint] <= hers.pose[joint]
        }
      })
        and if pose[joint] < artist.rest[joint] - 150.0 {
          curve is some(played) and pose[joint] >= played[joint] or any hers in artist.keys {
            is_easing(artist, hers, frame, reach) and pose[joint] >= hers.pose[joint]
          }
        }
    }
}

// Limits and rounds a pose for a generated key on this frame. When a range is redone, `curve` is
// the pose that the table plays there, and a key may always go as far as that.
pub fn limited(
  artist: Track,
  pose: [F64],
  frame: Int,
  reach: F64,
  curve: [F64]? = none,
) -> List<F64> {
  require 0 <= frame < artist.length, if curve is some(played) { played.size == artist.rest.size }
  claim if not is_keyed_on(artist, frame) { is_within_limit(result, frame, artist, reach, curve) }

  // A bend that's on the table's curve, or at rest, is only rounded.
  claim every joint in 0..result.size {
    if curve is some(played) and pose[joint] == played[joint] {
      is_rounded(result[joint], pose[joint])
    }
  }

  claim every joint in 0..result.size {
    if pose[joint] == artist.rest[joint] { is_rounded(result[joint], pose[joint]) }
  }

  pulls = easing.pulls_on(artist, frame, reach)
  List.filled_by(artist.rest.size, joint => {
    var allowed = pulls.map(pull => pull.key.pose[joint])
    if curve is some(played) { allowed.push(played[joint]) }
    (least, most) = bend_range(artist.rest[joint], allowed)
    rounded_within(pose[joint], least, most)
  })
}

// A joint may bend as far as the simulation lets it, or as any of the `allowed` bends.
fn bend_range(rest: F64, allowed: [F64]) -> (F64, F64) {
  claim identical(result.0, rest - 150.0) or any bend in allowed { identical(result.0, bend) }
  claim identical(result.1, rest + 150.0) or any bend in allowed { identical(result.1, bend) }
  claim every bend in allowed { not (bend < result.0 or bend > result.1) }
  claim not (rest < result.0 or rest > result.1)

  var least = rest - bend_limit, most = rest + bend_limit
  for bend in allowed {
    if bend < least { least = bend }
    if bend > most { most = bend }
  }

  (least, most)
}
