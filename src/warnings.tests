import ./samples { rig_with, with_tail }

// A still body, whose tail rests with these bends and has these keys.
fn keyed(rest: [F64], keys: [(Int, List<F64>)]) -> Rig {
  listed = keys.map(((frame, bends)) => "\{\"frame\": {frame}, \"chains\": \{\"tail\": {bends}}}")
  body = "\"bones\": [\{\"name\": \"body\"}], \"keys\": [{listed.join(", ")}]"
  rig_with(with_tail(body, "\"length\": 100, \"bends\": {rest}"))
}

test "each far bend is warned of once, and the closing frame is frame 0" {
  rig = keyed([0.0, 90.0], [(24, [181.0, -91.0]), (5, [0.0, 271.0]), (0, [181.0, -91.0])])
  expect about_bends(rig)
    == [:long_way_round("tail", 0, 0), :long_way_round("tail", 0, 1), :long_way_round("tail", 5, 1)]
}

expect about_bends(keyed([76.1], [(3, [256.1])])) == []

type Millionths = Int where -179_000_000 <= it <= 179_000_000
type Excess = Int where -2 <= it <= 2

test "exactly half a turn from any rest gets no warning, and a little more does" (
  rest: Millionths,
  excess: Excess,
  is_clockwise: Bool,
) {
  bend = rest + (180_000_000 + excess) * if is_clockwise { 1 } else { -1 }
  rig = keyed([F64(rest) / 1e6], [(3, [F64(bend) / 1e6])])
  expect about_bends(rig).size == if excess > 0 { 1 } else { 0 }
}
