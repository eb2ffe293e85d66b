// Small steps with counts of elements that are in memory, and with sizes that may be far larger.

import big { Nat }

pub fn nat(count: Size) -> Nat { Nat.from_u64(u64(count)) }

// Returns a size, or the limit if that's less.
pub fn capped(size: Nat, limit: Size) -> Size {
  claim result == min(size.value(), limit)

  if size.to_u64() is some(small) and small < limit { Int(small) } else { limit }
}

// Raises a size to another, if it's lower.
pub fn raise_to(edit size: Nat, other: Nat) {
  claim size.value() == max(old size.value(), other.value())

  if other.compare(size) > 0 { size = other }
}
