// Makes a rig's chains again, around the work that the artist has done in a table.
import ./cycles { Motion }
import ./follow { Settings, easing_seconds }
import ./rig { Part, Rig, same_parts }
import ./track { Track }

// What she has asked to have redone. With no names, that's every chain.
pub data Request { only: List<Text> = [] }

// How much of one chain is redone.
type Scope = nothing | whole_loop

fn Request.scope(self, played: Part) -> Scope {
  if @only.is_empty() or @only.has(played.name) { :whole_loop } else { :nothing }
}

fn Scope.covers(self, _frame: Int) -> Bool { self is :whole_loop }

pub type Problem = no_such_chain(name: Text) | disagree(chain: Text, frame: Int)

pub fn Problem.message(self) -> Text {
  match self {
    :no_such_chain(name) => "no chain is named {name}"
    :disagree(chain, frame) => "{chain}, frame {frame}: the table and the scene disagree"
  }
}

// Returns each chain's simulated motion, or none if it's kept. `table` has the same chains as the
// rig, with the table's keys.
pub fn redo_chains(
  edit rig: Rig,
  table: [Part],
  request: Request,
  settings: Settings,
) -> List<Motion?> {
  proved require rig.fits_scene() and same_parts(table, rig.chains)

  check(rig, table, request)
  reach = easing_seconds * rig.scene.fps
  var motions = List<Motion?>()
  for at, played in table {
    if request.scope(played) is :nothing {
      rig.chains[at].track = played.track
      motions.push(none)
      continue
    }

    motion = cycles.settle(rig, at, settings.max_cycles)
    rig.chains[at].track = follow.key_sparsely(
      all_poses(rig.chains[at].track, played.track),
      motion.poses,
      reach,
      rig.scene.chains[at],
      settings.tolerance,
    )
    motions.push(motion)
  }

  motions
}

fn check(rig: Rig, table: [Part], request: Request) {
  for name in request.only {
    if not table.any(chain => chain.name == name) { fail Problem.no_such_chain(name) }
  }

  for at, played in table {
    if first_disagreement(rig.chains[at].track, played.track, request.scope(played))
        is some(frame) {
      fail Problem.disagree(played.name, frame)
    }
  }
}

// Returns the earliest frame on which the scene has a pose that the table contradicts, or that
// couldn't be added without changing what's to be kept.
fn first_disagreement(drawn: Track, played: Track, scope: Scope) -> Int? {
  for posed in drawn.keys {
    agrees = match played.key_at(posed.frame) {
      some(row) if row.source is :artist => row.pose == posed.pose
      else => scope.covers(posed.frame)
    }

    if not agrees { return posed.frame }
  }

  none
}

// Returns her poses from both the table and the scene, which have to agree.
fn all_poses(drawn: Track, played: Track) -> Track {
  var poses = Track(played.length, played.curve, played.rest)
  for key in played.keys.filter(key => key.source is :artist) + drawn.keys {
    poses.add(key) catch _ { panic("the table and the scene agree") }
  }

  poses
}
