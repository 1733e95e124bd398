import ./geometry { point }
import ./plain { Spot }
import ./samples { Build, chain_with }
import ./scene { Bend }

test "each bend turns the rest of the chain" {
  chain = chain_with(`"at": [5, 5], "length": 20, "bends": [0, 0], "widths": [4]`)
  outline = ribs(chain, [0.0, 90.0])
  expect outline[0] == Rib { left: point(5.0, 3.0), right: point(5.0, 7.0) }
  expect (outline[1].center() - point(15.0, 5.0)).length() < 1e-9
  expect (outline[2].left - point(17.0, 15.0)).length() < 1e-9
}

test "widths are spread from the root to the tip" {
  chain = chain_with(`"length": 20, "bends": [0, 0, 0, 0], "widths": [4, 10, 0]`)
  expect List.filled_by(5, joint => width_at(chain, joint)) == [4.0, 7.0, 10.0, 5.0, 0.0]
}

test "drift is measured at the outline's furthest corner" {
  chain = chain_with(`"length": 4, "bends": [0], "widths": [6]`)
  expect drift(chain, [30.0], [30.0]) == 0.0
  expect drift(chain, [0.0], [180.0]).is_near(10.0, 1e-9)
}

test "a bulge is measured, even if the root and the tip stay where they are" {
  chain = chain_with(`"length": 30, "bends": [0, 0, 0], "widths": [0]`)
  expect drift(chain, [90.0, -90.0, -90.0], [-90.0, 90.0, 90.0]).is_near(20.0, 1e-9)
}

test "a swing is measured at the corner that's further out, on either side" {
  chain = chain_with(`"length": 20, "bends": [0, 0], "widths": [0, 0, 10]`)
  hook = each(-90.0, 90.0)

  // The tip's outer corner is 15 along and 10 across, and half a turn takes it to the opposite
  // side.
  expect drift(chain, [0.0, hook], [180.0, hook]).is_near(2.0 * 325.0.sqrt(), 1e-9)
}

type BendPairs = List<(Bend, Bend)> where 1 <= it.size <= 8

test "the corners and the drift agree with a plain version" (build: Build, bends: BendPairs) {
  chain = chain_with(build.fields(bends.size))
  first = bends.map(pair => F64(pair.0))
  second = bends.map(pair => F64(pair.1))
  ends = ribs(chain, first)
    .flat_map(rib => [rib.left, rib.right].map(end => Spot { x: end.x, y: end.y }))
  expect plain.furthest_apart(ends, plain.corners(chain, first)) < 1e-9
  expect drift(chain, first, second).is_near(plain.drift(chain, first, second), 1e-9)
}
