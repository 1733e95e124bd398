// Generated bends are whole hundredths of a degree, so that they're easy to read and to retype.

// Whether a bend has only been moved to a hundredth beside it. Far beyond a million, a float can't
// hold those so exactly.
pub spec fn is_rounded(bend: F64, exact: F64) -> Bool {
  if -1e6 <= exact <= 1e6 { -0.0101 <= bend - exact <= 0.0101 }
}

// Returns the nearest hundredth that's in the range. Adding zero turns -0 into 0.
pub fn rounded_within(bend: F64, least: F64, most: F64) -> F64 {
  // A table's rows are within a million, but its curve can swing much further between them.
  require -1e13 <= least, least + 1.0 <= most, most <= 1e13
  claim not (result < least or result > most)
  claim if least <= bend <= most { is_rounded(result, bend) }

  var hundredths = (bend.clamp(least, most) * 100.0).round()
  if hundredths / 100.0 < least {
    hundredths += 1.0
  } else if hundredths / 100.0 > most {
    hundredths -= 1.0
  }

  hundredths / 100.0 + 0.0
}
