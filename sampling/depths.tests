import random

test ticket_depth {
  1.0    => 0
  0.5    => 0
  0.4999 => 1
  0.25   => 1
  0.001  => 9
}

test "depths come deepest first" (seed: Int, size: u16, shift: u8, halvings: u8) {
  var rng = random.new(seed)
  depths = deepest(Nat.from_u64(size).shl(shift), halvings, 50, edit rng)
  expect depths.reversed().is_sorted()
}

test "at the full rate every element has a depth, up to the limit" {
  size = each(0, 1, 9, 10, 11)
  var rng = random.new(1)
  expect deepest(Nat.from_u64(u64(size)), 0, 10, edit rng).size == min(size, 10)
}

const trials = 10_000

// Checks how often each count comes up against its probability, to 4.5 standard deviations.
fn expect_counts(size: Nat, halvings: Size, probabilities: [F64]) {
  var rng = random.new(7), tally = List.filled(101, 0)
  for _ in 0..trials { tally[deepest(size, halvings, 100, edit rng).size] += 1 }
  for count, probability in probabilities {
    expected = F64(trials) * probability
    expect F64(tally[count]).is_near(expected, 4.5 * (expected * (1.0 - probability)).sqrt())
  }
}

test "a small set's count is that of tossing coins for each element" {
  expect_counts(Nat.from_u64(1), 1, [0.5, 0.5, 0.0])
  expect_counts(Nat.from_u64(4), 1, [0.0625, 0.25, 0.375, 0.25, 0.0625, 0.0])
  expect_counts(Nat.from_u64(3), 2, [27.0, 27.0, 9.0, 1.0, 0.0].map(ways => ways / 64.0))
}

test "a huge set's count follows Poisson's law, on both sides of the scaling" {
  halvings = each(40, 63, 126, 127, 5000)
  probabilities = [1.0, 3.0, 4.5, 4.5, 3.375, 2.025, 1.0125].map(term => term * (-3.0).exp())
  expect_counts(Nat.from_u64(3).shl(halvings), halvings, probabilities)
}

test "a large sample's count is as far from its mean as chance allows, and no further" {
  // The count is binomial, with the mean 50,000.
  halvings = each(1, 3, 40, 200)
  var rng = random.new(7)
  count = deepest(Nat.from_u64(50_000).shl(halvings), halvings, 100_000, edit rng).size
  expect F64(count).is_near(50_000.0, 4.5 * (50_000.0 * (1.0 - 1.0.ldexp(-halvings))).sqrt())
}

test "a sample of a million isn't skewed by scaling the set's size" {
  halvings = each(40, 200)
  var rng = random.new(7)
  count = deepest(Nat.from_u64(1_000_000).shl(halvings), halvings, 2_000_000, edit rng).size
  expect F64(count).is_near(1_000_000.0, 4500.0)
}

test "tickets are fine enough for one small set among very many" {
  // Two of 1000 random 52-bit numbers are the same once in 2^33 times.
  var rng = random.new(7)
  expect Set.of(List.filled_by(1000, _ => exponential(edit rng).bits())).size == 1000
}

test "one element survives k halvings once in 2^k times, even where that's rare" {
  var rng = random.new(7), survivors = [0; 13]
  for _ in 0..200_000 {
    depth = deepest(Nat.from_u64(1), 0, 1, edit rng)[0]
    for halvings in 0..=min(depth, 12) { survivors[halvings] += 1 }
  }

  for halvings, count in survivors {
    expected = 200_000.0.ldexp(-halvings)
    expect F64(count).is_near(expected, 4.5 * expected.sqrt())
  }
}

test "doubling a huge set adds 1 to each depth" (seed: Int) {
  doublings = each(1, 27, 28, 29, 1_000_000)
  size = Nat.from_u64(0xdead_beef).shl(68)
  var first = random.new(seed), second = random.new(seed)
  expect deepest(size.shl(doublings), 0, 20, edit first)
    == deepest(size, 0, 20, edit second).map(depth => depth + doublings)
}
