// A scene whose names have been resolved, and whose keyframes have been sorted into tracks.
import ./geometry { Capsule, Placement, point }
import ./scene { Keyframe, Scene, to_pose, to_point }
import ./track { Key, Track }

pub data Rig {
  scene: Scene,
  bones: List<Part>,   // One for each of the scene's bones, in order.
  chains: List<Part>,  // Likewise for its chains.
}

// `parent` is the position of a bone. A bone's comes before it, and every chain has one.
pub data Part { name: Text, parent: Size?, track: Track }

pub fn Part.carrier(self) -> Size { @parent else panic("every chain has a parent") }

pub type Problem =
  | same_name(name: Text)
  | no_parent(name: Text, parent: Text)
  | no_such_part(name: Text, frame: Int)
  | bad_key(name: Text, frame: Int, track.Refusal)

pub fn Problem.message(self) -> Text {
  match self {
    :same_name(name) => "two parts are named {name}"
    :no_parent(name, parent) => "{name}: its parent {parent} isn't a bone that's listed before it"
    :no_such_part(name, frame) => "frame {frame}: there's no {name} to pose"
    :bad_key(name, frame, refusal) => "{name}, frame {frame}: {refusal.message}"
  }
}

pub fn Rig.new(take scene: Scene) -> Rig {
  claim if succeeds { has_keyframes(result.bones, result.chains, old scene.keys) }

  var names = Set<Text>(), bones = List<Part>(), chains = List<Part>()
  for bone in scene.bones {
    reserve_name(edit names, bone.name)
    var parent: Size? = none
    if bone.parent is some(name) { parent = find_parent(bones, bone.name, name) }
    track = Track(scene.frames, :clamped, [0.0, 0.0, 0.0])
    bones.push(Part { name: bone.name, parent, track })
  }

  for chain in scene.chains {
    reserve_name(edit names, chain.name)
    parent = find_parent(bones, chain.name, chain.parent)
    track = Track(scene.frames, :free, chain.rest_pose())
    chains.push(Part { name: chain.name, parent, track })
  }

  add_keyframes(edit bones, edit chains, scene.keys)
  Rig { scene, bones, chains }
}

// Whether the part with this name has this pose on this frame.
spec fn has_pose(parts: [Part], name: Str, frame: Int, pose: [F64]) -> Bool {
  any part in parts { part.name == name and part.track.is_posed(frame, pose) }
}

// Whether every keyframe's poses are in the parts' tracks, in keys that are marked as the artist's.
spec fn has_keyframes(bones: [Part], chains: [Part], keyframes: [Keyframe]) -> Bool {
  is_all_artists(bones) and is_all_artists(chains) and every keyframe in keyframes {
    (every name, move in keyframe.bones { has_pose(bones, name, keyframe.frame, move.pose()) })
      and every name, bends in keyframe.chains {
        has_pose(chains, name, keyframe.frame, to_pose(bends))
      }
  }
}

spec fn is_all_artists(parts: [Part]) -> Bool {
  every part in parts {
    every key in part.track.keys { key.source is :artist }
  }
}

// Whether the same parts still have all the keys that they had.
spec fn keeps_keys(after: [Part], before: [Part]) -> Bool {
  after.size == before.size and every at in 0..after.size {
    after[at].name == before[at].name
      and after[at].track.length == before[at].track.length
      and every key in before[at].track.keys { after[at].track.holds(key) }
  }
}

fn add_keyframes(edit bones: [Part], edit chains: [Part], keyframes: [Keyframe]) {
  proved require is_all_artists(bones) and is_all_artists(chains)
  claim if succeeds { has_keyframes(bones, chains, keyframes) }

  for at, keyframe in keyframes {
    invariant has_keyframes(bones, chains, keyframes[..at])

    add_moves(edit bones, keyframe)
    add_bends(edit chains, keyframe)
  }
}

fn add_moves(edit bones: [Part], keyframe: Keyframe) {
  proved require is_all_artists(bones)
  claim is_all_artists(bones) and keeps_keys(bones, old bones)
  claim if succeeds {
    every name, move in keyframe.bones { has_pose(bones, name, keyframe.frame, move.pose()) }
  }

  for name, move in keyframe.bones { add_key(edit bones, name, keyframe.frame, move.pose()) }
}

fn add_bends(edit chains: [Part], keyframe: Keyframe) {
  proved require is_all_artists(chains)
  claim is_all_artists(chains) and keeps_keys(chains, old chains)
  claim if succeeds {
    every name, bends in keyframe.chains { has_pose(chains, name, keyframe.frame, to_pose(bends)) }
  }

  for name, bends in keyframe.chains { add_key(edit chains, name, keyframe.frame, to_pose(bends)) }
}

fn reserve_name(edit names: Set<Text>, name: Str) {
  if names.has(name) { fail Problem.same_name(name) }
  names.add(name)
}

fn find_parent(bones: [Part], child: Str, name: Str) -> Size {
  bones.find_where(bone => bone.name == name) else fail Problem.no_parent(child, name)
}

fn add_key(edit parts: [Part], name: Str, frame: Int, pose: [F64]) {
  proved require is_all_artists(parts)
  claim is_all_artists(parts) and keeps_keys(parts, old parts)
  claim if succeeds { has_pose(parts, name, frame, pose) }

  at = parts.find_where(part => part.name == name) else fail Problem.no_such_part(name, frame)
  parts[at].track.add(Key { frame, pose, source: :artist }) catch refusal {
    fail Problem.bad_key(name, frame, refusal)
  }
}

// Returns where each bone is on the canvas, on a frame from 0 to the closing one.
pub fn Rig.placements(self, frame: Int) -> List<Placement> {
  @place(@bones.map(bone => bone.track.pose_at(frame)))
}

// Likewise between frames, for the simulation. This can miss a key by a rounding error, so nothing
// is drawn from it.
pub fn Rig.placements_at_time(self, time: F64) -> List<Placement> {
  @place(@bones.map(bone => bone.track.pose_at_time(time)))
}

fn Rig.place(self, poses: [List<F64>]) -> List<Placement> {
  var placed = List<Placement>()
  for at, bone in @scene.bones {
    pose = poses[at]
    own = Placement { origin: to_point(bone.at) + point(pose[0], pose[1]), angle: pose[2] }
    placed.push(if @bones[at].parent is some(parent) { placed[parent].then(own) } else { own })
  }

  placed
}

// Returns the solids of all the bones, in the canvas's coordinates.
pub fn Rig.solids(self, placements: [Placement]) -> List<Capsule> {
  var capsules = List<Capsule>()
  for at, bone in @scene.bones {
    for solid in bone.solids {
      from = placements[at].apply(to_point(solid.at))
      to = placements[at].apply(to_point(solid.to else solid.at))
      capsules.push(Capsule { from, to, radius: solid.radius })
    }
  }

  capsules
}
