// A scene and a table that she has worked on, for tests to generate, and a slow, obvious version of
// what `redo` owes her for them. Like plain.tests, it must never call the code that it judges.
import random
import ./plain { Row }
import ./scene { Chain, Scene }
import ./sketches { Sketch }

// No row here is on the closing frame. `range` lists its frames in order.
pub data Rework {
  scene: Scene,
  posed: List<Row>,  // The scene's keys.
  table: List<Row>,
  only: List<Text>,
  range: List<Int>,
  step: Int,  // For the tests that try one.
}

pub fn Rework.new(sketch: Sketch, seed: u64) -> Rework {
  var rng = random.new(seed)
  drawn = scene.parse(sketch.json())
  hers = sketch.rows().map(row => Row { ..row, frame: row.frame % drawn.frames })
  first = rng.below(drawn.frames)
  range = List.filled_by(1 + rng.below(drawn.frames), step => (first + step) % drawn.frames)
  only = drawn.chains.map(chain => "{chain.name}").filter(_ => rng.below(3) == 0)
  var table = hers.filter(row => rng.below(if range.has(row.frame) { 3 } else { 12 }) > 0)
  for edit row in table {
    if rng.below(40) == 0 { row.pose[0] += 1e-9 }
  }

  for chain in drawn.chains {
    (spacing, swing) = (1 + rng.below(8), if rng.below(3) == 0 { 400.0 } else { 60.0 })
    for frame in 0..drawn.frames {
      if rng.below(spacing) > 0 or row_on(table, chain, frame) is not none { continue }
      pose = chain.bends.map(_ => (rng.float() - 0.5) * swing)
      table.push(Row { part: chain.name, frame, source: "generated", pose })
    }
  }

  rng.shuffle(edit table)
  posed = hers.filter(_ => rng.below(3) > 0)
  Rework { scene: drawn, posed, table, only, range, step: 1 + rng.below(drawn.frames) }
}

pub fn row_on(rows: [Row], chain: Chain, frame: Int) -> Row? {
  rows.first_where(row => row.part == chain.name and row.frame == frame)
}

pub fn Rework.options(self) -> Text {
  only = @only.map(name => " --only '{name}'").join("")
  "--frames {@range[0]}-{@range[@range.size - 1]}{only}"
}

pub fn Rework.is_named(self, chain: Chain) -> Bool { @only.is_empty() or @only.has(chain.name) }

fn Rework.is_whole(self, chain: Chain) -> Bool {
  @range.size == @scene.frames or not @table.any(row => row.part == chain.name)
}

pub fn Rework.redoes(self, chain: Chain, frame: Int) -> Bool {
  @is_named(chain) and (@is_whole(chain) or @range.has(frame))
}

// Returns her pose on this frame, from the table or else the scene.
pub fn Rework.pose_on(self, chain: Chain, frame: Int) -> Row? {
  row_on(@table.filter(row => row.source == "artist") + @posed, chain, frame)
}

pub fn Rework.disagreement(self) -> (Text, Int)? {
  for chain in @scene.chains {
    for frame in 0..@scene.frames {
      posed = row_on(@posed, chain, frame) else continue
      if @table.has(posed) { continue }
      if @pose_on(chain, frame) != posed or not @redoes(chain, frame) { return (chain.name, frame) }
    }
  }

  none
}

// Returns a redone chain's full motion, before it's rounded. `fresh` is a table of its new motion.
// This is none in a fade, if the chain has a new pose to ease into as well.
pub fn Rework.full_motion(self, chain: Chain, frame: Int, fresh: [Row]) -> List<F64>? {
  if @pose_on(chain, frame) is some(hers) { return hers.pose }
  after = plain.bends(@scene, fresh, chain, frame)
  if @is_whole(chain) { return after }

  before = plain.bends(@scene, @table, chain, frame)
  position = @range.find(frame) else return before
  seconds_in = F64(min(position, @range.size - 1 - position)) / @scene.fps
  fade = min(0.4, F64(@range.size - 1) / 2.0 / @scene.fps)
  if seconds_in == 0.0 { return before }
  if seconds_in >= fade { return after }
  if @posed.any(row => row.part == chain.name and not @table.has(row)) { return none }
  share = 3.0 * (seconds_in / fade).powi(2) - 2.0 * (seconds_in / fade).powi(3)
  mixed = List.filled_by(before.size, at => before[at] + (after[at] - before[at]) * share)
  @limited(chain, frame, mixed)
}

// Brings each bend within 150 degrees of its rest, or as far as a pose that's being eased into, or
// with a range, as far as the table's curve.
pub fn Rework.limited(self, chain: Chain, frame: Int, pose: [F64]) -> List<F64> {
  var near = [-1, 1].filter_map(way => {
    var steps = 1
    while F64(steps) < 0.4 * @scene.fps {
      hers = @pose_on(chain, (frame + way * steps).floor_mod(@scene.frames))
      if hers is some(row) { return copy row.pose }
      steps += 1
    }

    none
  })

  if not @is_whole(chain) { near.push(plain.bends(@scene, @table, chain, frame)) }
  List.filled_by(pose.size, joint => {
    var least = chain.bends[joint] - 150.0, most = chain.bends[joint] + 150.0
    for hers in near {
      least = min(least, hers[joint])
      most = max(most, hers[joint])
    }

    pose[joint].clamp(least, most)
  })
}

// Returns how far a chain ever is from where it is in another table.
pub fn Rework.drift(self, chain: Chain, rows: [Row], others: [Row]) -> F64 {
  drifts = List.filled_by(@scene.frames, frame => {
    poses = [rows, others].map(table => plain.bends(@scene, table, chain, frame))
    plain.drift(chain, poses[0], poses[1])
  })

  drifts.max() else panic("a loop has a frame")
}
