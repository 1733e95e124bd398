// A scene whose names have been resolved, and whose keyframes have been sorted into tracks.
import ./geometry { Capsule, Placement, point }
import ./scene { Chain, Keyframe, Scene, to_pose, to_point }
import ./track { Key, Track }

pub data Rig {
  scene: Scene,
  bones: List<Part>,   // One for each of the scene's bones, in order.
  chains: List<Part>,  // Likewise for its chains.
}

// `parent` is the position of a bone. A bone's comes before it, and every chain has one.
pub data Part { name: Text, parent: Size?, track: Track }

pub fn Part.carrier(self) -> Size { @parent else panic("every chain has a parent") }

// Whether each part stands for the scene's bone or chain at its position, on the scene's loop.
pub spec fn Rig.fits_scene(self) -> Bool {
  @bones.size == @scene.bones.size
    and @chains.size == @scene.chains.size
    and (every at in 0..@bones.size { is_bone(@bones[at], at, @scene) })
    and every at in 0..@chains.size { is_chain(@chains[at], @scene.chains[at], @scene) }
}

spec fn is_bone(bone: Part, at: Int, scene: Scene) -> Bool {
  bone.name == scene.bones[at].name
    and bone.track.length == scene.frames
    and bone.track.rest.size == 3
    and if scene.bones[at].parent is some(name) {
      bone.parent is some(parent) and parent < at and scene.bones[parent].name == name
    } else {
      bone.parent is none
    }
}

spec fn is_chain(part: Part, chain: Chain, scene: Scene) -> Bool {
  part.name == chain.name
    and part.track.length == scene.frames
    and part.track.rest.size == chain.bends.size
    and part.parent is some(parent)
    and parent < scene.bones.size
    and scene.bones[parent].name == chain.parent
}

// Whether these are the same parts, apart from their keys.
pub spec fn same_parts(after: [Part], before: [Part]) -> Bool {
  after.size == before.size and every at in 0..after.size {
    after[at].name == before[at].name
      and after[at].parent == before[at].parent
      and after[at].track.is_like(before[at].track)
  }
}

pub type Problem =
  | same_name(name: Text)
  | no_parent(name: Text, parent: Text)
  | no_such_part(name: Text, frame: Int)
  | bad_key(name: Text, frame: Int, track.Refusal)

pub fn Problem.message(self) -> Text {
  match self {
    :same_name(name) => "two parts are named {name}"
    :no_parent(name, parent) => "{name}: its parent {parent} isn't a bone that's listed before it"
    :no_such_part(name, frame) => "frame {frame}: there's no {name} to pose"
    :bad_key(name, frame, refusal) => "{name}, frame {frame}: {refusal.message}"
  }
}

pub fn Rig.new(take scene: Scene) -> Rig {
  claim if succeeds { identical(result.scene, old scene) and result.fits_scene() }
  claim if succeeds { has_keyframes(result.bones, result.chains, old scene.keys) }

  var names = Set<Text>(), bones = List<Part>(), chains = List<Part>()
  for bone in scene.bones {
    reserve_name(edit names, bone.name)
    var parent: Size? = none
    if bone.parent is some(name) { parent = find_parent(bones, bone.name, name) }
    track = Track(scene.frames, :clamped, [0.0, 0.0, 0.0])
    bones.push(Part { name: bone.name, parent, track })
  }

  for chain in scene.chains {
    reserve_name(edit names, chain.name)
    parent = find_parent(bones, chain.name, chain.parent)
    track = Track(scene.frames, :free, chain.rest_pose())
    chains.push(Part { name: chain.name, parent, track })
  }

  add_keyframes(edit bones, edit chains, scene.keys)
  Rig { scene, bones, chains }
}

// Whether the part with this name has this pose on this frame.
spec fn has_pose(parts: [Part], name: Str, frame: Int, pose: [F64]) -> Bool {
  any part in parts { part.name == name and part.track.is_posed(frame, pose) }
}

// Whether every keyframe's poses are in the parts' tracks, in keys that are marked as the artist's.
spec fn has_keyframes(bones: [Part], chains: [Part], keyframes: [Keyframe]) -> Bool {
  is_all_artists(bones) and is_all_artists(chains) and every keyframe in keyframes {
    (every name, move in keyframe.bones { has_pose(bones, name, keyframe.frame, move.pose()) })
      and every name, bends in keyframe.chains {
        has_pose(chains, name, keyframe.frame, to_pose(bends))
      }
  }
}

pub spec fn is_all_artists(parts: [Part]) -> Bool {
  every part in parts {
    every key in part.track.keys { key.source is :artist }
  }
}

// Whether the same parts still have all the keys that they had.
spec fn keeps_keys(after: [Part], before: [Part]) -> Bool {
  same_parts(after, before) and every at in 0..after.size {
    every key in before[at].track.keys { after[at].track.holds(key) }
  }
}

fn add_keyframes(edit bones: [Part], edit chains: [Part], keyframes: [Keyframe]) {
  proved require is_all_artists(bones) and is_all_artists(chains)
  claim same_parts(bones, old bones) and same_parts(chains, old chains)
  claim if succeeds { has_keyframes(bones, chains, keyframes) }

  for at, keyframe in keyframes {
    invariant has_keyframes(bones, chains, keyframes[..at])

    add_moves(edit bones, keyframe)
    add_bends(edit chains, keyframe)
  }
}

fn add_moves(edit bones: [Part], keyframe: Keyframe) {
  proved require is_all_artists(bones)
  claim is_all_artists(bones) and keeps_keys(bones, old bones)
  claim if succeeds {
    every name, move in keyframe.bones { has_pose(bones, name, keyframe.frame, move.pose()) }
  }

  for name, move in keyframe.bones { add_key(edit bones, name, keyframe.frame, move.pose()) }
}

fn add_bends(edit chains: [Part], keyframe: Keyframe) {
  proved require is_all_artists(chains)
  claim is_all_artists(chains) and keeps_keys(chains, old chains)
  claim if succeeds {
    every name, bends in keyframe.chains { has_pose(chains, name, keyframe.frame, to_pose(bends)) }
  }

  for name, bends in keyframe.chains { add_key(edit chains, name, keyframe.frame, to_pose(bends)) }
}

fn reserve_name(edit names: Set<Text>, name: Str) {
  if names.has(name) { fail Problem.same_name(name) }
  names.add(name)
}

fn find_parent(bones: [Part], child: Str, name: Str) -> Size {
  bones.find_where(bone => bone.name == name) else fail Problem.no_parent(child, name)
}

fn add_key(edit parts: [Part], name: Str, frame: Int, pose: [F64]) {
  proved require is_all_artists(parts)
  claim is_all_artists(parts) and keeps_keys(parts, old parts)
  claim if succeeds { has_pose(parts, name, frame, pose) }

  at = parts.find_where(part => part.name == name) else fail Problem.no_such_part(name, frame)
  parts[at].track.add(Key { frame, pose, source: :artist }) catch refusal {
    fail Problem.bad_key(name, frame, refusal)
  }
}

// Returns where each bone is on the canvas, on a frame from 0 to the closing one.
pub fn Rig.placements(self, frame: Int) -> List<Placement> {
  proved require @fits_scene() and 0 <= frame <= @scene.frames
  claim @is_placed_on(result, frame)

  // On a key's frame, the bone is placed by exactly that key's numbers.
  claim every at, bone in @bones {
    every key in bone.track.keys {
      if key.frame == frame % @scene.frames { @is_placed(result, at, key.pose) }
    }
  }

  @place(@bones.map(bone => bone.track.pose_at(frame)))
}

// Whether each bone is placed by the pose that its track plays on this frame.
pub spec fn Rig.is_placed_on(self, placed: [Placement], frame: Int) -> Bool {
  placed.size == @bones.size
    and every at in 0..@bones.size { @is_placed(placed, at, @bones[at].track.pose_at(frame)) }
}

// Whether the bone at this position is moved and turned by this pose, and carried by its parent.
spec fn Rig.is_placed(self, placed: [Placement], at: Int, pose: [F64]) -> Bool {
  drawn_at = @scene.bones[at].at
  own = Placement { origin: point(drawn_at[0] + pose[0], drawn_at[1] + pose[1]), angle: pose[2] }
  identical(
    placed[at],
    if @bones[at].parent is some(parent) { placed[parent].then(own) } else { own },
  )
}

// Every bone ends the loop exactly where it began. A parent comes before its children, so this
// takes the first `count` bones, one at a time.
pub proof fn bones_close(rig: Rig, closing: [Placement], opening: [Placement], count: Int) {
  require rig.fits_scene(), 0 <= count <= rig.bones.size
  require rig.is_placed_on(closing, rig.scene.frames), rig.is_placed_on(opening, 0)
  claim every at in 0..count { identical(closing[at], opening[at]) }

  if count > 0 {
    bones_close(rig, closing, opening, count - 1)
    track.loop_closes(rig.bones[count - 1].track)  // Its parent closes, and so does its own pose.
  }
}

// Likewise between frames, for the simulation. This can miss a key by a rounding error, so nothing
// is drawn from it.
pub fn Rig.placements_at_time(self, time: F64) -> List<Placement> {
  @place(@bones.map(bone => bone.track.pose_at_time(time)))
}

fn Rig.place(self, poses: [List<F64>]) -> List<Placement> {
  claim if @fits_scene() {
    result.size == @bones.size and every at in 0..result.size { @is_placed(result, at, poses[at]) }
  }

  var placed = List<Placement>()
  for at, bone in @scene.bones {
    pose = poses[at]
    own = Placement { origin: to_point(bone.at) + point(pose[0], pose[1]), angle: pose[2] }
    placed.push(if @bones[at].parent is some(parent) { placed[parent].then(own) } else { own })
  }

  placed
}

// Returns the solids of all the bones, in the canvas's coordinates.
pub fn Rig.solids(self, placements: [Placement]) -> List<Capsule> {
  var capsules = List<Capsule>()
  for at, bone in @scene.bones {
    for solid in bone.solids { capsules.push(solid.placed(placements[at])) }
  }

  capsules
}
