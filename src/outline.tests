import ./geometry { point }
import ./samples { chain_with }

test "each bend turns the rest of the chain" {
  chain = chain_with(`"at": [5, 5], "length": 20, "bends": [0, 0], "widths": [4]`)
  outline = ribs(chain, [0.0, 90.0])
  expect outline[0] == Rib { left: point(5.0, 3.0), right: point(5.0, 7.0) }
  expect (outline[1].center() - point(15.0, 5.0)).length() < 1e-9
  expect (outline[2].left - point(17.0, 15.0)).length() < 1e-9
}

test "widths are spread from the root to the tip" {
  chain = chain_with(`"length": 20, "bends": [0, 0, 0, 0], "widths": [4, 10, 0]`)
  expect List.filled_by(5, joint => width_at(chain, joint)) == [4.0, 7.0, 10.0, 5.0, 0.0]
}

test "drift is measured at the outline's furthest corner" {
  chain = chain_with(`"length": 4, "bends": [0], "widths": [6]`)
  expect drift(chain, [30.0], [30.0]) == 0.0
  expect drift(chain, [0.0], [180.0]).is_near(10.0, 1e-9)
}
