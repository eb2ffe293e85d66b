// Converts between a count of elements that are in memory, and a size that may be far larger.

import big { Nat }

pub fn nat(count: Size) -> Nat { Nat.from_u64(u64(count)) }

// Returns a size, or the limit if that's less.
pub fn capped(size: Nat, limit: Size) -> Size {
  claim result == min(size.value(), limit)

  if size.to_u64() is some(small) and small < limit { Int(small) } else { limit }
}
