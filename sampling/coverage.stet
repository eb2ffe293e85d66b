// Turns what was seen of a target's sample into estimates of how much of the target is covered.

import big { Integer, Nat }
import ./counts { nat }
import ./estimates { Confidence, Estimate }

// A part of a target, from 0 to 1. The true share is from `low` to `high`, with the confidence that
// was asked for.
pub data Share { value: F64, low: F64, high: F64 }

// The numbers of a target's elements that are covered and missed, and the share that's covered.
pub data Coverage { covered: Estimate, missed: Estimate, share: Share }

// Scales up a sample of a target that has `size` elements, in which `covered` were seen to be
// covered and `missed` to be missed. The sets' sizes say that the union has at most `union_limit`.
pub fn coverage_from_sample(
  size: Nat,
  covered: Size,
  missed: Size,
  union_limit: Nat,
  confidence: Confidence,
) -> Coverage {
  proved require covered + missed <= size.value(), if size.value() > 0 { covered + missed > 0 }
  claim adds_up(result, size.value())
  claim is_within_limits(result.covered, size.value(), covered, missed, union_limit.value())

  at_least = nat(covered)
  not_missed = minus(size, nat(missed))
  is_limited = at_least.compare(union_limit) <= 0 and union_limit.compare(not_missed) < 0
  at_most = if is_limited { union_limit } else { not_missed }
  estimate = scaled_up(size, covered, missed, confidence).within(at_least, at_most)
  Coverage { covered: estimate, missed: rest_of(size, estimate), share: share_of(size, estimate) }
}

// Estimates the number covered from the sample alone. Each end may be wrong half of the time that
// the confidence allows.
fn scaled_up(size: Nat, covered: Size, missed: Size, confidence: Confidence) -> Estimate {
  held = nat(covered).add(nat(missed))

  // Only an empty target has an empty sample. Adding half of the divisor rounds to the nearest.
  middle = size.mul(nat(covered)).add(held.shr(1)).div_rem(held) else return estimates.exactly(size)
  exponent = (2.0 / (1.0 - confidence)).ln()
  Estimate {
    size: middle.quotient,
    low: part_of(size, least_share(covered, missed, exponent)),
    high: minus(size, part_of(size, least_share(missed, covered, exponent))),
    is_exact: false,
  }
}

// Returns the least share of a target that could plausibly give a sample with this many `hits` and
// `others`. With any smaller one, so many hits have a probability below e^-exponent. That's
// Chernoff's bound, which also holds for draws that never repeat (Hoeffding, 1963, section 6).
fn least_share(hits: Size, others: Size, exponent: F64) -> F64 {
  if hits == 0 { return 0.0 }

  held = F64(hits) + F64(others)
  var too_low = 0.0, plausible = F64(hits) / held
  for _ in 0..share_bits {
    share = (too_low + plausible) / 2.0
    if surprise(hits, held * share) + surprise(others, held * (1.0 - share)) > exponent {
      too_low = share
    } else {
      plausible = share
    }
  }

  too_low
}

// One count's term in the exponent of Chernoff's bound.
fn surprise(count: Size, expected: F64) -> F64 {
  if count == 0 { 0.0 } else { F64(count) * (F64(count) / expected).ln() }
}

// A share is worked out to this many bits, which is more than a float near 1 has.
const share_bits = 64

// Returns size * share, rounded down, which can only widen a range.
fn part_of(size: Nat, share: F64) -> Nat {
  fraction = Integer.from_float(share.ldexp(share_bits)) else panic("a share is finite")
  size.mul(fraction.magnitude).shr(share_bits)
}

// Estimates the elements of a target that `part` leaves out.
fn rest_of(size: Nat, part: Estimate) -> Estimate {
  Estimate {
    size: minus(size, part.size),
    low: minus(size, part.high),
    high: minus(size, part.low),
    is_exact: part.is_exact,
  }
}

fn share_of(size: Nat, part: Estimate) -> Share {
  if size.is_zero() { return Share { value: 1.0, low: 1.0, high: 1.0 } }

  // A high end that's too small for a float mustn't say that nothing is covered.
  least_high = if part.high.is_zero() { 0.0 } else { 0.0.nextafter(1.0) }
  Share {
    value: ratio(part.size, size),
    low: ratio(part.low, size),
    high: max(ratio(part.high, size), least_high),
  }
}

// Divides two numbers that may each be too large for a float.
fn ratio(part: Nat, whole: Nat) -> F64 {
  (top, top_shift) = leading_bits(part)
  (bottom, bottom_shift) = leading_bits(whole)
  (top / bottom).ldexp(top_shift - bottom_shift)
}

// Returns x and k such that n is about x * 2^k.
fn leading_bits(n: Nat) -> (F64, Size) {
  shift = max(n.bit_length() - share_bits, 0)
  (n.shr(shift).to_integer().to_float() else panic("64 bits fit in a float"), shift)
}

fn minus(size: Nat, part: Nat) -> Nat {
  size.checked_sub(part) else panic("a part of a target is no larger than the whole")
}

// Covered and missed are two views of one answer about a target of this size.
pub spec fn adds_up(coverage: Coverage, size: Int) -> Bool {
  coverage.covered.size.value() + coverage.missed.size.value() == size
    and coverage.covered.low.value() + coverage.missed.high.value() == size
    and coverage.covered.high.value() + coverage.missed.low.value() == size
    and coverage.covered.is_exact == coverage.missed.is_exact
}

// What was seen is certain. So is the union's limit, unless what was seen shows that it's false.
pub spec fn is_within_limits(
  estimate: Estimate,
  size: Int,
  covered: Int,
  missed: Int,
  union_limit: Int,
) -> Bool {
  most = if union_limit < covered { size - missed } else { min(size - missed, union_limit) }
  covered <= estimate.low.value() <= estimate.size.value() <= estimate.high.value() <= most
    and estimate.is_exact == (covered == most)
}
