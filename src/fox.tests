// Tries the whole job on the example that README.md uses.
import ./cycles
import ./follow
import ./key_table
import ./outline
import ./picture
import ./plain
import ./rig { Rig }
import ./scene
import ./track
import ./viewer
import ./warnings

const fox: [u8] = embed "../examples/fox.json"

fn followed(tolerance: scene.Amount, step: track.Length = 1) -> Rig {
  var rig = Rig(scene.parse(fox))
  motions = follow.add_motion(edit rig, follow.Settings { max_cycles: 40, tolerance, step })
  expect motions.all(motion => motion.has_settled)
  expect warnings.about_bends(rig) == []
    and warnings.about_motions(rig, motions.map(motion => some(motion))) == []
  rig
}

test "the fox's table has few keys, keeps hers, and plays within the tolerance" {
  drawn = Rig(scene.parse(fox))
  full = followed(0.0)
  thinned = followed(9.0)
  table = key_table.write(thinned)
  viewer.expect_plays(drawn.scene, plain.rows(table), picture.svg(thinned))
  key_table.Table { rig: played, labels } = key_table.read(drawn, table)
  expect played.bones == drawn.bones
  expect warnings.about_table(drawn, played, labels) == []
  for at, chain in drawn.scene.chains {
    track = played.chains[at].track
    expect 3 <= track.keys.size <= 12
    for frame in 0..=40 {
      expect outline.drift(chain, full.chains[at].track.pose_at(frame), track.pose_at(frame)) <= 9.0
    }
  }
}

test "the fox's keys go on twos, and mostly on fours, with the numbers of its full motion" {
  full = followed(0.0)
  for (step, on_step, total) in [(1, 114, 114), (2, 117, 117), (4, 100, 123)] {
    chains = followed(9.0, step).chains
    frames = chains.flat_map(chain => chain.track.keys.map(key => key.frame))
    expect (frames.count(frame => frame % step == 0), frames.size) == (on_step, total)
    for at, chain in full.scene.chains {
      (wanted, played) = (full.chains[at].track, chains[at].track)
      expect played.keys.all(key => wanted.keys.has(key))
      for frame in 0..=40 {
        expect plain.drift(chain, wanted.pose_at(frame), played.pose_at(frame)) <= 9.0
      }
    }
  }
}

test "a scarf that's folded double is warned of" {
  var drawn = scene.parse(fox)
  drawn.chains.retain(chain => chain.name == "scarf")
  drawn.chains[0].bends[0] = 125.0
  rig = Rig(drawn)
  expect warnings.about_motions(rig, [cycles.settle(rig, 0, 40)]).map(found => found.message())
    == ["scarf: bend 2 is stuck at its limit"]
}
