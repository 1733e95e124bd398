// Makes a rig's chains again, around the work that the artist has done in a table.
import ./cycles { Motion }
import ./follow { Settings, Steering }
import ./frame_range { FrameRange }
import ./key_table { Label }
import ./limit { bends_within_limit }
import ./rig { Part, Rig, is_all_artists, same_parts }
import ./splice
import ./thinning
import ./track { Track, is_keyed_on, keeps_artists_keys, only_adds_generated, takes_keys_from }

// What she has asked to have redone. With no names it's every chain, and with no range, every
// frame.
pub data Request { only: List<Text> = [], frames: FrameRange? }

// How much of one chain is redone.
type Scope = nothing | within(FrameRange) | whole_loop

fn Request.scope(self, played: Part) -> Scope {
  if not (@only.is_empty() or @only.has(played.name)) { return :nothing }
  range = @frames else return :whole_loop
  is_every_frame = range.width(played.track.length) == played.track.length - 1
  if is_every_frame or played.track.keys.is_empty() { :whole_loop } else { :within(range) }
}

fn Scope.covers(self, frame: Int) -> Bool {
  match self {
    :nothing => false
    :within(range) => range.has(frame)
    :whole_loop => true
  }
}

// Whether a row is one of these chains', and isn't redone.
pub fn Request.keeps(self, table: [Part], row: Label) -> Bool {
  table.any(played => {
    played.name == row.part and not @scope(played).covers(row.frame % played.track.length)
  })
}

pub type Problem =
  | no_such_chain(name: Text)
  | outside_loop(length: Int)
  | disagree(chain: Text, frame: Int)

pub fn Problem.message(self) -> Text {
  match self {
    :no_such_chain(name) => "no chain is named {name}"
    :outside_loop(length) => "--frames must be from 0 to {length - 1}"
    :disagree(chain, frame) => "{chain}, frame {frame}: the table and the scene disagree"
  }
}

spec fn Request.names(self, chain: Part) -> Bool { @only.is_empty() or @only.has(chain.name) }

// Whether she asked for this frame of this chain. It's worded apart from `scope`, which it checks.
spec fn Request.asks_for(self, chain: Part, frame: Int) -> Bool {
  @names(chain)
    and if @frames is some(range) {
      if range.first > range.last {
        not (range.last < frame < range.first)
      } else {
        range.first <= frame <= range.last
      }
    }
}

// Whether each of the scene's poses is there, on its frame, with its numbers and marked as hers.
spec fn has_poses(after: Track, drawn: Track) -> Bool {
  every posed in drawn.keys {
    any key in after.keys {
      key.frame == posed.frame
        and key.source is :artist
        and (identical(key, posed) or key.pose == posed.pose)
    }
  }
}

// Returns each chain's simulated motion, or none if it's kept. `table` has the same chains as the
// rig, with the table's keys.
pub fn redo_chains(
  edit rig: Rig,
  table: [Part],
  request: Request,
  settings: Settings,
) -> List<Motion?> {
  proved require rig.fits_scene() and same_parts(table, rig.chains) and is_all_artists(rig.chains)
  claim identical(rig.scene, old rig.scene) and identical(rig.bones, old rig.bones)
  claim same_parts(rig.chains, old rig.chains)
  claim if succeeds { result.size == table.size }

  // What she didn't ask to have redone is kept.
  claim if succeeds {
    every at, played in table {
      (request.names(played)
          or identical(rig.chains[at].track, played.track) and result[at] is none)
        and every row in played.track.keys {
          request.asks_for(played, row.frame) or rig.chains[at].track.holds(row)
        }
    }
  }

  // So are her poses, from the table and from the scene.
  claim if succeeds {
    every at, played in table {
      keeps_artists_keys(rig.chains[at].track, played.track)
        and has_poses(rig.chains[at].track, (old rig.chains)[at].track)
    }
  }

  // Each chain that she named is simulated, so what `redo_chain` claims of its keys holds here.
  claim if succeeds {
    every at, played in table {
      if request.names(played) {
        (track, motion) = redo_chain(old rig, at, played.track, request.scope(played), settings)
        identical(rig.chains[at].track, track)
          and identical(result[at], motion)
          and motion is not none
      }
    }
  }

  check(rig, table, request)
  redone = List.filled_by(table.size, at => {
    redo_chain(rig, at, table[at].track, request.scope(table[at]), settings)
  })

  for at, (track, _) in redone { rig.chains[at].track = track }
  redone.map(((_, motion)) => motion)
}

fn redo_chain(
  rig: Rig,
  at: Int,
  played: Track,
  scope: Scope,
  settings: Settings,
) -> (Track, Motion?) {
  proved require rig.fits_scene() and 0 <= at < rig.chains.size
  proved require played.is_like(rig.chains[at].track) and agree(rig.chains[at].track, played, scope)
  claim result.0.is_like(played) and (result.1 is none) == (scope is :nothing)
  claim if scope is :nothing { identical(result.0, played) } else { is_keyed_on(result.0, 0) }
  claim every row in played.keys { scope.covers(row.frame) or result.0.holds(row) }
  claim keeps_artists_keys(result.0, played) and has_poses(result.0, rig.chains[at].track)
  claim if result.1 is some(motion) {
    artist = all_poses(rig.chains[at].track, played)
    reach = 0.4 * rig.scene.fps
    steering = Steering { artist, simulated: motion.poses, reach }
    full = if scope is :within(range) {
      splice.key_every_frame(steering, played, range)
    } else {
      follow.key_every_frame(steering)
    }

    identical(motion, cycles.settle(rig, at, settings.max_cycles))
      and thinning.stays_close(result.0, full, rig.scene.chains[at], settings.tolerance)
      and takes_keys_from(result.0, full)
      and if scope is :within(range) {
        splice.only_adds_limited(result.0, artist, played, range, reach)
      } else {
        only_adds_generated(result.0, artist) and bends_within_limit(result.0, artist, reach)
      }
  }

  if scope is :nothing { return (played, none) }
  motion = cycles.settle(rig, at, settings.max_cycles)
  steering = Steering(all_poses(rig.chains[at].track, played), motion, rig.scene.fps)
  track = if scope is :within(range) {
    splice.key_sparsely(steering, played, range, rig.scene.chains[at], settings)
  } else {
    follow.key_sparsely(steering, rig.scene.chains[at], settings)
  }

  (track, motion)
}

fn check(rig: Rig, table: [Part], request: Request) {
  proved require same_parts(table, rig.chains) and is_all_artists(rig.chains)
  claim if succeeds and request.frames is some(range) { range.fits(rig.scene.frames) }
  claim if succeeds {
    every at, played in table {
      agree(rig.chains[at].track, played.track, request.scope(played))
    }
  }

  for name in request.only {
    if not table.any(chain => chain.name == name) { fail Problem.no_such_chain(name) }
  }

  if request.frames is some(range) and not range.fits(rig.scene.frames) {
    fail Problem.outside_loop(rig.scene.frames)
  }

  for at, played in table {
    if first_disagreement(rig.chains[at].track, played.track, request.scope(played))
        is some(frame) {
      fail Problem.disagree(played.name, frame)
    }
  }
}

// Whether each of the scene's poses is an artist row, or else is to be redone and has no such row.
spec fn agree(drawn: Track, played: Track, scope: Scope) -> Bool {
  every posed in drawn.keys {
    posed.source is :artist
      and ((any row in played.keys {
        row.frame == posed.frame and row.source is :artist and row.pose == posed.pose
      })
        or scope.covers(posed.frame)
          and every row in played.keys { row.frame != posed.frame or row.source is :generated })
  }
}

// Returns the earliest frame on which the scene has a pose that the table contradicts, or that
// couldn't be added without changing what's to be kept.
fn first_disagreement(drawn: Track, played: Track, scope: Scope) -> Int? {
  proved require every posed in drawn.keys { posed.source is :artist }
  claim (result is none) == agree(drawn, played, scope)

  for posed in drawn.keys {
    agrees = match played.key_at(posed.frame) {
      some(row) if row.source is :artist => row.pose == posed.pose
      else => scope.covers(posed.frame)
    }

    if not agrees { return posed.frame }
  }

  none
}

// Returns her poses from both the table and the scene, which have to agree.
fn all_poses(drawn: Track, played: Track) -> Track {
  proved require drawn.is_like(played) and every posed in drawn.keys { posed.source is :artist }
  claim result.is_like(played) and keeps_artists_keys(result, played) and has_poses(result, drawn)
  claim every key in result.keys {
    key.source is :artist
      and (played.holds(key)
        or drawn.holds(key)
          and every row in played.keys { row.frame != key.frame or row.source is :generated })
  }

  var poses = played.filter(row => row.source is :artist)
  for key in drawn.keys {
    poses.add(key) catch _ { panic("the table and the scene agree") }
  }

  poses
}
