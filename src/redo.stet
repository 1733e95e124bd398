// Makes a rig's chains again, around the work that the artist has done in a table.
import ./cycles { Motion }
import ./follow { Settings, easing_seconds }
import ./frame_range { FrameRange }
import ./key_table { Label }
import ./rig { Part, Rig, same_parts }
import ./splice
import ./track { Track }

// What she has asked to have redone. With no names it's every chain, and with no range, every
// frame.
pub data Request { only: List<Text> = [], frames: FrameRange? }

// How much of one chain is redone.
type Scope = nothing | within(FrameRange) | whole_loop

fn Request.scope(self, played: Part) -> Scope {
  if not (@only.is_empty() or @only.has(played.name)) { return :nothing }
  range = @frames else return :whole_loop
  is_every_frame = range.width(played.track.length) == played.track.length - 1
  if is_every_frame or played.track.keys.is_empty() { :whole_loop } else { :within(range) }
}

fn Scope.covers(self, frame: Int) -> Bool {
  match self {
    :nothing => false
    :within(range) => range.has(frame)
    :whole_loop => true
  }
}

// Whether a row is one of these chains', and isn't redone.
pub fn Request.keeps(self, table: [Part], row: Label) -> Bool {
  table.any(played => {
    played.name == row.part and not @scope(played).covers(row.frame % played.track.length)
  })
}

pub type Problem =
  | no_such_chain(name: Text)
  | outside_loop(length: Int)
  | disagree(chain: Text, frame: Int)

pub fn Problem.message(self) -> Text {
  match self {
    :no_such_chain(name) => "no chain is named {name}"
    :outside_loop(length) => "--frames must be from 0 to {length - 1}"
    :disagree(chain, frame) => "{chain}, frame {frame}: the table and the scene disagree"
  }
}

// Returns each chain's simulated motion, or none if it's kept. `table` has the same chains as the
// rig, with the table's keys.
pub fn redo_chains(
  edit rig: Rig,
  table: [Part],
  request: Request,
  settings: Settings,
) -> List<Motion?> {
  proved require rig.fits_scene() and same_parts(table, rig.chains)

  check(rig, table, request)
  var motions = List<Motion?>()
  for at, played in table {
    (track, motion) = redo_chain(rig, at, played.track, request.scope(played), settings)
    rig.chains[at].track = track
    motions.push(motion)
  }

  motions
}

fn redo_chain(
  rig: Rig,
  at: Int,
  played: Track,
  scope: Scope,
  settings: Settings,
) -> (Track, Motion?) {
  if scope is :nothing { return (played, none) }
  motion = cycles.settle(rig, at, settings.max_cycles)
  artist = all_poses(rig.chains[at].track, played)
  reach = easing_seconds * rig.scene.fps
  chain = rig.scene.chains[at]
  track = if scope is :within(range) {
    splice.key_sparsely(artist, played, range, motion.poses, reach, chain, settings.tolerance)
  } else {
    follow.key_sparsely(artist, motion.poses, reach, chain, settings.tolerance)
  }

  (track, motion)
}

fn check(rig: Rig, table: [Part], request: Request) {
  for name in request.only {
    if not table.any(chain => chain.name == name) { fail Problem.no_such_chain(name) }
  }

  if request.frames is some(range) and not range.fits(rig.scene.frames) {
    fail Problem.outside_loop(rig.scene.frames)
  }

  for at, played in table {
    if first_disagreement(rig.chains[at].track, played.track, request.scope(played))
        is some(frame) {
      fail Problem.disagree(played.name, frame)
    }
  }
}

// Returns the earliest frame on which the scene has a pose that the table contradicts, or that
// couldn't be added without changing what's to be kept.
fn first_disagreement(drawn: Track, played: Track, scope: Scope) -> Int? {
  for posed in drawn.keys {
    agrees = match played.key_at(posed.frame) {
      some(row) if row.source is :artist => row.pose == posed.pose
      else => scope.covers(posed.frame)
    }

    if not agrees { return posed.frame }
  }

  none
}

// Returns her poses from both the table and the scene, which have to agree.
fn all_poses(drawn: Track, played: Track) -> Track {
  var poses = played.filter(row => row.source is :artist)
  for key in drawn.keys {
    poses.add(key) catch _ { panic("the table and the scene agree") }
  }

  poses
}
