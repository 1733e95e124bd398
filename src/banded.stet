// Solves a symmetric, positive definite system in which each unknown is tied only to the two on
// either side of it, in linear time.

// One equation: its entry on the diagonal, the two to the right of that, and what it has to equal.
pub data Row { diagonal: F64, next: F64, after_next: F64, value: F64 }

// Leaves each unknown in its row's `value`.
pub fn solve(edit rows: [Row]) {
  for at in 0..rows.size {
    row = rows[at]
    if edit rows.get(at + 1) is some(below) {
      factor = row.next / row.diagonal
      below.diagonal -= factor * row.next
      below.next -= factor * row.after_next
      below.value -= factor * row.value
    }

    if edit rows.get(at + 2) is some(below) {
      factor = row.after_next / row.diagonal
      below.diagonal -= factor * row.after_next
      below.value -= factor * row.value
    }
  }

  var next = 0.0, after_next = 0.0
  for at in reverse 0..rows.size {
    edit row = rows[at]
    row.value = (row.value - row.next * next - row.after_next * after_next) / row.diagonal
    after_next = next
    next = row.value
  }
}

test "recovers the unknowns that a system was made from" (unknowns: [i8]) {
  unknown_values = unknowns.map(unknown => F64(unknown))
  var rows = List.filled_by(unknowns.size, at => {
    value = [(-2, 1.0), (-1, -4.0), (0, 7.0), (1, -4.0), (2, 1.0)].sum(((offset, weight)) => {
      weight * (unknown_values.get(at + offset) else 0.0)
    })

    Row { diagonal: 7.0, next: -4.0, after_next: 1.0, value }
  })

  solve(edit rows)
  for at, row in rows { expect (row.value - unknown_values[at]).abs() < 1e-9 }
}
