// Makes a rig's chains again, around the work that the artist has done in a table.
import ./cycles { Motion }
import ./follow { Settings }
import ./rig { Part, Rig, same_parts }
import ./track { Track }

pub type Problem = disagree(chain: Text, frame: Int)

pub fn Problem.message(self) -> Text {
  match self {
    :disagree(chain, frame) => "{chain}, frame {frame}: the table and the scene disagree"
  }
}

// Returns each chain's simulated motion. `table` has the same chains, with the table's keys.
pub fn redo_chains(edit rig: Rig, table: [Part], settings: Settings) -> List<Motion> {
  proved require rig.fits_scene() and same_parts(table, rig.chains)

  for at, chain in rig.chains {
    if first_disagreement(chain.track, table[at].track) is some(frame) {
      fail Problem.disagree(chain.name, frame)
    }
  }

  for at, played in table {
    rig.chains[at].track = all_poses(rig.chains[at].track, played.track)
  }

  follow.add_motion(edit rig, settings)
}

// Returns the earliest frame on which the scene has a pose that the table contradicts.
fn first_disagreement(drawn: Track, played: Track) -> Int? {
  for pose in drawn.keys {
    if played.key_at(pose.frame) is some(row) and row.source is :artist and row.pose != pose.pose {
      return pose.frame
    }
  }

  none
}

// Returns her poses from both the table and the scene, which have to agree.
fn all_poses(drawn: Track, played: Track) -> Track {
  var poses = Track(played.length, played.curve, played.rest)
  for key in played.keys.filter(key => key.source is :artist) + drawn.keys {
    poses.add(key) catch _ { panic("the table and the scene agree") }
  }

  poses
}
