// Turns the number of elements in a sample into an estimate with an error range.

import big { Integer, Nat }
import ./counts { nat }

// How often an error range has to hold the true size, such as 0.95.
pub type Confidence = F64 where 0.0 < it < 1.0

// The true size is from `low` to `high`, including both, with the confidence that was asked for.
// If `is_exact` is true, then it's certain, and all three numbers are the same.
pub data Estimate { size: Nat, low: Nat, high: Nat, is_exact: Bool }

// An exact size is shown in full, and others to three digits, as in "about 3.07e6 (2.87e6 to
// 3.28e6)".
Estimate is Shown {
  fn text(self) -> Text {
    if @is_exact { return "exactly {@size}" }
    "about {shortened(@size, :nearest)} ({shortened(@low, :down)} to {shortened(@high, :up)})"
  }
}

// A range's ends are rounded outward, so that it's never shown as narrower than it is.
type Rounding = down | nearest | up

fn shortened(n: Nat, rounding: Rounding) -> Text {
  digits = n.decimal()
  if digits.size <= 6 { return digits }

  rest = digits.bytes[3..]
  rounds_up = match rounding {
    :down => false
    :nearest => rest[0] >= '5'
    :up => rest.any(digit => digit != '0')
  }

  // Rounding 999 up adds a digit.
  leading = "{(digits[..3].to_int() else panic("these are digits")) + Int(rounds_up)}"
  "{leading[..1]}.{leading[1..3]}e{rest.size + leading.size - 1}"
}

pub fn exactly(size: Nat) -> Estimate { Estimate { size, low: size, high: size, is_exact: true } }

// Scales up a sample that has `count` elements, and was taken at the rate 2^-halvings.
//
// At one rate, the count is binomial with the mean m = size / 2^halvings. The range has each m
// that isn't ruled out by Bernstein's bound on high counts or Chernoff's on low ones, and each of
// those is wrong with probability at most e^-exponent.
pub fn from_sample(
  count: Size,
  halvings: Size,
  capacity: Size,
  confidence: Confidence,
) -> Estimate {
  claim not result.is_exact and result.size.value() == count * big.power(2, halvings)

  x = F64(count)
  exponent = (F64(ways_to_miss(capacity)) / (1.0 - confidence)).ln()
  skew = 2.0 * exponent / 3.0
  low = x + skew - (skew * skew + 2.0 * exponent * x).sqrt()
  high = x + exponent + (exponent * exponent + 2.0 * exponent * x).sqrt()

  Estimate {
    size: nat(count).shl(halvings),
    low: if low < 1.0 { Nat.zero() } else { scaled(low, halvings) },
    high: scaled(high, halvings),
    is_exact: false,
  }
}

// The rate isn't fixed, since it depends on how the draws fell, so the range has to hold at every
// rate that the stream could end with. Only a few need counting, however long the stream is.
// - The low end can only be too high if m < capacity. One miss covers all the rates with m < 1,
//   since a low end under 1 becomes 0, and a count that's too high at one is so at the fastest.
// - The high end can only be too low if m > 2 * exponent. One miss covers all the rates with
//   m > 2 * (capacity + exponent), since a sample that fits at one also fits at the slowest.
// On each side, that leaves no more rates than the capacity has bits. Earlier capacities don't
// matter, since all that this asks of the sample is that it fits now.
fn ways_to_miss(capacity: Size) -> Int { 2 * (u64(capacity).bit_width() + 1) }

// Returns x * 2^halvings, rounded down. That's safe at either end, as a size is a whole number.
fn scaled(x: F64, halvings: Size) -> Nat {
  // x is at least 1, so these bits hold all of its fraction.
  fraction_bits = 52
  whole = Integer.from_float(x.ldexp(fraction_bits)) else panic("the range's ends are finite")
  whole.magnitude.shl(halvings).shr(fraction_bits)
}

// Moves the estimate and its range inside limits that are certain, which can only bring them
// closer to the truth.
pub fn Estimate.within(self, at_least: Nat, at_most: Nat) -> Estimate {
  proved require at_least.value() <= at_most.value()
  claim at_least.value() <= result.low.value() <= result.size.value()
  claim result.size.value() <= result.high.value() <= at_most.value()
  claim result.size.value() == min(max(@size.value(), at_least.value()), at_most.value())
  claim result.low.value() == min(max(@low.value(), at_least.value()), result.size.value())
  claim result.high.value() == min(max(@high.value(), result.size.value()), at_most.value())
  claim result.is_exact == (at_least.value() == at_most.value())

  // A range that held the true size still does.
  claim every truth: Nat {
    if max(@low.value(), at_least.value()) <= truth.value() <= min(@high.value(), at_most.value()) {
      result.low.value() <= truth.value() <= result.high.value()
    }
  }

  size = clamped(@size, at_least, at_most)
  Estimate {
    size,
    low: clamped(@low, at_least, size),
    high: clamped(@high, size, at_most),
    is_exact: at_least.compare(at_most) == 0,
  }
}

fn clamped(n: Nat, low: Nat, high: Nat) -> Nat {
  if n.compare(low) < 0 { low } else if n.compare(high) > 0 { high } else { n }
}
