import ../tests/helpers { range_holds_big }

fn rough(low: u64, size: u64, high: u64) -> Estimate {
  Estimate {
    size: Nat.from_u64(size),
    low: Nat.from_u64(low),
    high: Nat.from_u64(high),
    is_exact: false,
  }
}

test "a range matches one that was worked out by hand" {
  expect from_sample(3000, 10, 4096, 0.95) == rough(2_876_743, 3_072_000, 3_278_114)
}

// Each end is the mean m whose bound on this count has just the allowed chance, so this puts the
// ends back into the bounds that `from_sample` solves.
test "a range's ends are where Bernstein's and Chernoff's bounds meet, for a sample of any size" {
  bits = each(6..48)
  confidence = each(0.5, 0.95, 0.999_999)
  count = 3 << (bits - 2)
  estimate = from_sample(count, 40, (1 << bits) - 1, confidence)
  allowed = (1.0 - confidence) / F64(2 * (bits + 1))

  low = mean_of(estimate.low, 40)
  excess = F64(count) - low
  expect excess > 0.0
  expect ((-excess * excess / (2.0 * low + 2.0 * excess / 3.0)).exp() / allowed).is_near(1.0, 1e-5)

  high = mean_of(estimate.high, 40)
  shortfall = high - F64(count)
  expect shortfall > 0.0
  expect ((-shortfall * shortfall / (2.0 * high)).exp() / allowed).is_near(1.0, 1e-5)
}

fn mean_of(size: Nat, halvings: Size) -> F64 {
  (size.to_integer().to_float() else panic("the test's sizes fit in a float")).ldexp(-halvings)
}

test "an empty sample doesn't claim that the union is empty" {
  expect from_sample(0, 10, 1, 0.95) == rough(0, 0, 8974)
}

test "a low end of under one held element is 0, which the range's confidence relies on" {
  lows = List.filled_by(8, count => from_sample(count, 10, 1, 0.95).low)
  expect lows == [0, 0, 0, 0, 0, 0, 1129, 1599].map(low => nat(low))
}

test "scaling a range's end loses nothing" {
  halvings = each(52, 64, 100_000)
  expect scaled(1.0.nextafter(2.0), halvings) == nat((1 << 52) + 1).shl(halvings - 52)
  expect scaled(2.9, 1) == nat(5)
}

test "more confidence gives a wider range, up to the very ends of the scale" {
  levels = [F64.smallest_normal(), 0.5, 0.95, 0.999, 1.0.nextafter(0.0)]
  at = each(1..5)
  narrow = from_sample(500, 2000, 1000, levels[at - 1])
  wide = from_sample(500, 2000, 1000, levels[at])
  expect wide.low.compare(narrow.low) < 0 and wide.high.compare(narrow.high) > 0
}

test "certain limits cut the range, and may move the estimate" {
  expect rough(80, 100, 120).within(nat(0), nat(999)) == rough(80, 100, 120)
  expect rough(80, 100, 120).within(nat(90), nat(110)) == rough(90, 100, 110)
  expect rough(80, 100, 120).within(nat(105), nat(999)) == rough(105, 105, 120)
  expect rough(80, 100, 120).within(nat(0), nat(70)) == rough(70, 70, 70)
  expect rough(80, 100, 120).within(nat(97), nat(97)) == exactly(nat(97))
}

// Returns the probability that a count with this mean fits and gets a range that misses. It uses
// Poisson's law, which is what the count follows in a huge union.
fn chance_of_missing(mean: F64, capacity: Size, confidence: Confidence) -> F64 {
  var chance = 0.0
  for count in 0..=capacity {
    chance += chance_of_missing_with(count, mean, capacity, confidence)
  }

  chance
}

fn chance_of_missing_with(count: Size, mean: F64, capacity: Size, confidence: Confidence) -> F64 {
  truth = nat(mean.ldexp(30).to_int() else panic("the mean is small"))
  estimate = from_sample(count, 30, capacity, confidence)
  if range_holds_big(estimate, truth) { return 0.0 }
  (F64(count) * mean.ln() - mean - F64(count + 1).ln_gamma()).exp()
}

test "the misses at all rates together are as rare as was promised" {
  capacity = each(1, 7, 100)
  confidence = each(0.5, 0.95, 0.9999)
  mean = each(1.0, 1.2, 1.4, 1.7)
  var chance = 0.0
  for doublings in -25..15 {
    chance += chance_of_missing(mean.ldexp(doublings), capacity, confidence)
  }

  expect 0.0 < chance <= 1.0 - confidence
}

// A caller who looks at the answers could lower the capacity to whatever the sample holds.
test "they still are if each count gets the capacity that makes its range narrowest" {
  confidence = each(0.5, 0.95, 0.9999)
  mean = each(1.0, 1.2, 1.4, 1.7)
  var chance = 0.0
  for doublings in -25..15 {
    at_rate = mean.ldexp(doublings)
    most = (2.0 * at_rate).to_int() else panic("the mean is small")
    for count in 0..most + 100 {
      chance += chance_of_missing_with(count, at_rate, max(count, 1), confidence)
    }
  }

  expect 0.0 < chance <= 1.0 - confidence
}

test shortened {
  nat(999_999), :up          => "999999"
  nat(1_000_000), :up        => "1.00e6"
  nat(1_000_001), :up        => "1.01e6"
  nat(1_234_999), :nearest   => "1.23e6"
  nat(1_235_000), :nearest   => "1.24e6"
  nat(9_999_999), :down      => "9.99e6"
  nat(9_999_999), :nearest   => "1.00e7"
  nat(1).shl(100_000), :down => "9.99e30102"
  nat(1).shl(100_000), :up   => "1.00e30103"
}

test "an estimate is shown with its range, and an exact size in full" {
  expect "{rough(2_879_999, 3_072_000, 3_270_001)}" == "about 3.07e6 (2.87e6 to 3.28e6)"
  expect "{exactly(nat(123_456_789))}" == "exactly 123456789"
}

// Reads a number such as "3.07e6", and also returns what its last digit is worth.
fn read_shortened(text: Str) -> (i128, i128) {
  (digits, exponent) = text.cut('e')
  places = (exponent else "2").to_int() else panic("an exponent is a number")
  unit = i128(Int(10).pow(places - 2))
  (i128(digits.replace(".", "").to_int() else panic("these are digits")) * unit, unit)
}

test "a shown range is never narrower than it is, or a whole digit wider" (
  leading: u16,
  zeros: u8,
  last: u8,
) {
  // A digit that follows a run of zeros is the easiest to overlook.
  n = u64(leading) * u64(10).pow(zeros % 15) + u64(last)
  ["about", size, low, "to", high] = "{rough(n, n, n)}"
      .replace("(", "")
      .replace(")", "")
      .words()
      .list() else {
    panic("an estimate has five words")
  }

  (shown_low, unit) = read_shortened(low)
  expect 0 <= i128(n) - shown_low < unit
  expect 0 <= read_shortened(high).0 - i128(n) < unit
  expect 2 * (read_shortened(size).0 - i128(n)).abs() <= unit
}
