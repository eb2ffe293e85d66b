import ../tests/helpers { low_size_high, small }

// The union is so large that it limits nothing.
fn unlimited(size: Nat, covered: Size, missed: Size, confidence: Confidence = 0.95) -> Coverage {
  coverage_from_sample(size, covered, missed, size, confidence)
}

test "a range matches one that was worked out by hand" {
  // With nothing missed, the low end's share p has p^1000 = 0.025.
  coverage = unlimited(nat(1_000_000), 1000, 0)
  expect low_size_high(coverage.covered) == (996_317, 1_000_000, 1_000_000)
  expect low_size_high(coverage.missed) == (0, 0, 3683)
  expect coverage.share == Share { value: 1.0, low: 0.996_317, high: 1.0 }

  // With half missed, each end's has (4p(1 - p))^500 = 0.025.
  expect low_size_high(unlimited(nat(1_000_000), 500, 500).covered) == (457_132, 500_000, 542_868)
}

test "an estimate is rounded to the nearest element" {
  expect small(unlimited(nat(100), 1, 2).covered.size) == 33
  expect small(unlimited(nat(100), 2, 1).covered.size) == 67
}

test "a target that's held in full is exact, whatever the sets' sizes say" (
  covered: u8,
  missed: u8,
  union_limit: u8,
) {
  size = nat(covered).add(nat(missed))
  coverage = coverage_from_sample(size, covered, missed, nat(union_limit), 0.95)
  expect coverage.covered == estimates.exactly(nat(covered))
  expect coverage.missed == estimates.exactly(nat(missed))

  share = if size.is_zero() { 1.0 } else { F64(covered) / F64(small(size)) }
  expect coverage.share == Share { value: share, low: share, high: share }
}

test "what was seen and the union's size cut the range" {
  expect low_size_high(unlimited(nat(12), 4, 6).covered) == (4, 5, 6)
  expect low_size_high(coverage_from_sample(nat(1000), 4, 6, nat(300), 0.95).covered).2 == 300
  expect coverage_from_sample(nat(1000), 4, 6, nat(4), 0.95).covered == estimates.exactly(nat(4))
}

test "a limit that what was seen shows to be false is ignored" {
  coverage = coverage_from_sample(nat(1000), 4, 6, nat(each(0, 3)), 0.95)
  expect coverage == unlimited(nat(1000), 4, 6) and not coverage.covered.is_exact
}

test "at a capacity of 10,000 the range is within 3%, or 0.1% if nothing is missed" {
  size = each(10_001, 10_500, 19_999, 1_000_000, 1 << 50)
  for missed in 0..=10_000 by 25 {
    (low, _, high) = low_size_high(unlimited(nat(size), 10_000 - missed, missed).missed)
    expect 100 * (high - low) <= 3 * size
    if missed == 0 { expect 0 < 1000 * high <= size }
  }
}

fn ln_choose(n: Int, k: Int) -> F64 {
  F64(n + 1).ln_gamma() - F64(k + 1).ln_gamma() - F64(n - k + 1).ln_gamma()
}

test "for every true number covered, each end is wrong as rarely as was promised" {
  (size, held) = each((2, 1), (50, 1), (50, 7), (50, 49), (2000, 30), (2000, 200))
  confidence = each(0.01, 0.5, 0.95, 0.9999)
  ranges = List.filled_by(held + 1, seen => {
    low_size_high(unlimited(nat(size), seen, held - seen, confidence).covered)
  })

  for truth in 0..=size {
    var too_high = 0.0, too_low = 0.0
    for seen in max(0, held - (size - truth))..=min(held, truth) {
      ways = ln_choose(truth, seen) + ln_choose(size - truth, held - seen)
      chance = (ways - ln_choose(size, held)).exp()
      if ranges[seen].0 > truth { too_high += chance }
      if ranges[seen].2 < truth { too_low += chance }
    }

    expect max(too_high, too_low) <= (1.0 - confidence) / 2.0
  }
}

test "more confidence gives a wider range, up to the very ends of the scale" {
  levels = [F64.smallest_normal(), 0.5, 0.95, 0.999, 1.0.nextafter(0.0)]
  at = each(1..5)
  count = each(100, 1 << 40)
  narrow = unlimited(nat(1).shl(2000), count, count, levels[at - 1]).share
  wide = unlimited(nat(1).shl(2000), count, count, levels[at]).share
  expect 0.0 < wide.low < narrow.low < 0.5 < narrow.high < wide.high < 1.0
}

test "a share is in order and from 0 to 1, for any sample of any target" (
  covered: u32,
  missed: u32,
  extra: u64,
  doublings: u16,
  union_limit: Nat,
  confidence: Confidence,
) {
  size = nat(covered).add(nat(Int(missed) + 1)).add(Nat.from_u64(extra)).shl(doublings)
  share = coverage_from_sample(size, covered, Int(missed) + 1, union_limit, confidence).share
  expect 0.0 <= share.low <= share.value <= share.high <= 1.0
}

test "a share doesn't depend on how huge the target is" {
  share = unlimited(nat(1_000_003).shl(each(30, 44, 45, 1024, 1_000_000)), 500, 500).share
  expect share.value == 0.5
  expect share.low.is_near(0.457_132, 1e-6) and share.high.is_near(0.542_868, 1e-6)
}

test "a tiny share's high end is only 0 if nothing can be covered" {
  expect coverage_from_sample(nat(1).shl(200), 0, 10, nat(8), 0.95).share.high == 1.0.ldexp(-197)
  expect coverage_from_sample(nat(1).shl(100_000), 0, 10, nat(8), 0.95).share.high > 0.0
  expect coverage_from_sample(nat(1).shl(100_000), 0, 10, nat(0), 0.95).share.high == 0.0
}

test "a range is as narrow as the README's table says" {
  (capacity, margin, gap) =
    each((1000, 0.043, 0.0037), (10_000, 0.014, 0.000_37), (100_000, 0.0043, 0.000_037))
  size = nat(1 << 50)
  expect unlimited(size, capacity, 0).share.low >= 1.0 - gap
  for missed in 0..=capacity by capacity / 100 {
    share = unlimited(size, capacity - missed, missed).share
    expect share.high - share.low <= 2.0 * margin
  }
}
