// Calls that line up two arrays, which have to match on the levels that both have.

part of jagged

// Fails unless the levels that both arrays have are the same.
pub fn Jagged.check_match<T: Owned, U: Owned>(self, other: Jagged<U>) fails Mismatch {
  claim succeeds == @shape.matches(other.shape)

  if @shape.first_mismatch(other.shape) is some(mismatch) { fail mismatch }
}
