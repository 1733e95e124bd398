const upright = Capsule { from: point(0.0, -10.0), to: point(0.0, 10.0), radius: 1.0 }

fn crosses(corners: [(F64, F64)]) -> Bool {
  upright.is_crossed_by_path(corners.map(((x, y)) => point(x, y)))
}

test "a path that meets the axis only crosses it if it leaves by the other side" {
  expect not crosses([(-5.0, 0.0), (0.0, 0.0), (-5.0, 5.0)])
  expect crosses([(-5.0, 0.0), (0.0, 0.0), (0.0, 5.0), (5.0, 5.0)])
  expect not crosses([(-5.0, 0.0), (0.0, 0.0), (0.0, 15.0), (5.0, 15.0)])
}

test "a path may go round the axis's end, and cross on its way back" {
  expect not crosses([(-5.0, 0.0), (0.0, 15.0), (5.0, 0.0)])
  expect crosses([(-5.0, 0.0), (0.0, 15.0), (5.0, 0.0), (-5.0, -5.0)])
}

// Whole numbers this small have no rounding errors, and odd ones keep every corner off the axis.
test "a path with no corner on the axis crosses it just if one of its lines does" (
  corners: [(i8, i8)],
) {
  path = corners.map(((x, y)) => point(F64(x) * 2.0 + 1.0, F64(y)))
  expect upright.is_crossed_by_path(path)
    == any at in 1..path.size { upright.is_crossed_by(path[at - 1], path[at]) }
}
