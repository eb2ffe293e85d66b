// The union's sample, estimate and examples. Only these tests can see inside an Estimator, so the
// comparisons with real coins are here too.

import ./tests/helpers { Liar, Span, estimator_of, exact, low_size_high, range_holds, small, span }

fn Estimator.elements(self) -> List<Element> { @held.map(each => each.element) }

test "a union that just fits is held in full, however often it's covered" (seed: Int) {
  var union = estimator_of([span(0, 6), span(4, 6), span(0, 10), span(3, 0), span(0, 10)], 10, seed)
  expect union.halvings == 0
  expect union.elements().sorted() == [0, 1, 2, 3, 4, 5, 6, 7, 8, 9]

  union.add(span(10, 1))
  expect union.halvings > 0 and union.sample_size() <= 10
}

type Few = Int where 0 <= it <= 24

test "the sample agrees with a list of the whole union" (
  stream: List<(Few, Few)>,
  room: Few,
  seed: Int,
) {
  var union = Estimator<Int>.new(room + 1, seed), listed = Set<Int>()
  for (start, count) in stream {
    union.add(span(start, count))
    for element in start..start + count { listed.add(element) }

    held = Set.of(union.elements())
    expect held.size == union.sample_size() and held.size <= room + 1
    expect listed.has_all(held)
    if listed.size <= room + 1 {
      expect held == listed and union.halvings == 0
      expect union.estimate() == exact(listed.size)
    } else {
      expect union.halvings > 0
    }
  }
}

test "a refused set changes nothing, and the stream can go on" (seed: Int) {
  var union = estimator_of([span(0, 10)], 30, seed)
  before = union.elements()
  liar = Liar { sized: span(0, 1000), tested: span(5, 10), drawn: span(5, 10) }
  expect union.add(liar) fails :too_few_elements
  expect union.elements() == before and union.halvings == 0
  expect union.estimate() == exact(10)

  union.add(span(5, 10))
  expect union.sample_size() == 15
}

test "a set that's larger than it says doesn't wipe out what was counted" (seed: Int) {
  capacity = each(100, 1000)
  var union = estimator_of([span(0, 500), span(500, 500)], capacity, seed)
  before = union.estimate()
  liar = Liar { sized: span(0, each(0, 3)), tested: span(0, 1000), drawn: span(0, 1000) }
  expect union.add(liar) fails :too_many_elements
  expect union.estimate() == before
}

test "a size that's short by one is found out once every element is held" (seed: Int, count: Few) {
  whole = span(0, count + 1)
  var union = estimator_of([whole], 25, seed)
  expect union.add(Liar {
    sized: span(0, count),
    tested: whole,
    drawn: whole,
  }) fails :too_many_elements

  expect union.add(whole) succeeds
}

test "drawn elements count against a set's size along with held ones" {
  // The set has no more of the held elements than it says, but it draws others.
  var union = estimator_of([span(0, 5)], 100, 1)
  liar = Liar { sized: span(0, 5), tested: span(0, 10), drawn: span(5, 5) }
  expect union.add(liar) fails :too_many_elements
}

type Offer = honest(Few, Few) | overstated(Few, Few) | stray(Few, Few)

test "refused sets leave no trace, at any rate" (stream: List<Offer>, room: Few, seed: Int) {
  var union = Estimator<Int>.new(room + 1, seed), listed = Set<Int>()
  for offer in stream {
    before = copy union
    match offer {
      :honest(start, count) => {
        union.add(span(start, count))
        for element in start..start + count { listed.add(element) }
      }
      :overstated(start, count) => {
        few = span(start, count % (room + 1) + 1)
        liar = Liar { sized: span(0, 1 << 40), tested: few, drawn: few }
        expect union.add(liar) fails :too_few_elements
      }
      :stray(start, count) => {
        liar = Liar { sized: span(0, 1 << 40), tested: span(start, count), drawn: span(-5, 5) }
        expect union.add(liar) fails :drew_outsider
      }
    }

    if offer is not :honest(_, _) {
      expect union.held == before.held and union.estimate() == before.estimate()
    }

    expect (union.halvings == 0) == (listed.size <= room + 1)
    if union.halvings == 0 { expect union.estimate() == exact(listed.size) }
  }
}

// The first 2^width numbers.
data Numbers { width: Size }

Numbers is ImplicitSet {
  fn size(self) -> Nat { Nat.from_u64(1).shl(@width) }
  fn has(self, n: Nat) -> Bool { n.bit_length() <= @width }
  fn draw(self, edit rng: Rng) -> Nat { Nat.from_bytes(rng.bytes(@width / 8 + 1)).low_bits(@width) }
}

test "honest sets are accepted at every rate" {
  // Each set is twice the last, so the rate halves once for each. The capacity is far from both 128
  // and 256, so that luck doesn't skip a rate.
  var union = Estimator<Nat>.new(180, 1), rates = Set<Int>()
  for width in 0..=300 {
    rates.put(union.halvings)
    expect union.add(Numbers { width }) succeeds
    expect union.estimate().low == Numbers { width }.size()
  }

  for halvings in 0..290 { expect rates.has(halvings) }
}

test "the same seed gives the same sample, and another gives another" {
  spans = [span(0, 1_000_000), span(500_000, 1_000_000)]
  expect estimator_of(spans, 20, 1).elements() == estimator_of(spans, 20, 1).elements()
  expect estimator_of(spans, 20, 1).elements() != estimator_of(spans, 20, 2).elements()
}

test "every bit of the seed counts" {
  seed = Int.wrap(u64(1) << each(0..64))
  spans = [span(0, 1_000_000)]
  expect estimator_of(spans, 20, seed).elements() != estimator_of(spans, 20, 0).elements()
}

// The method as the spec words it, which visits every element and tosses real coins.
type PlainSample { held: List<Int> = [], halvings: Int = 0 }

fn PlainSample.add(edit self, set: Span, capacity: Int, edit rng: Rng) {
  elements = List.filled_by(set.count, i => set.start + i)
  @held.retain(element => not elements.has(element))
  for element in elements {
    if rng.below(1 << @halvings) == 0 { @held.push(element) }
  }

  @fit(capacity, edit rng)
}

fn PlainSample.fit(edit self, capacity: Int, edit rng: Rng) {
  while @held.size > capacity {
    @halvings += 1
    @held.retain(_ => rng.below(2) == 0)
  }
}

// Counts how often each rate with each size of sample came up, and how often each element was held.
type Tally { shapes: Map<(Int, Int), Int> = Map(), elements: Map<Int, Int> = Map() }

fn Tally.record(edit self, halvings: Int, held: [Int]) {
  @shapes.increment((halvings, held.size))
  for element in held { @elements.increment(element) }
}

fn expect_alike(ours: Tally, plain: Tally) {
  expect_alike_counts(ours.shapes, plain.shapes)
  expect_alike_counts(ours.elements, plain.elements)
}

fn expect_alike_counts<K: Key>(ours: Map<K, Int>, plain: Map<K, Int>) {
  for key, count in ours { expect is_alike(count, plain.get(key) else 0) }
  for key, count in plain { expect is_alike(count, ours.get(key) else 0) }
}

// Two counts of equally likely events differ by about the square root of their sum.
fn is_alike(a: Int, b: Int) -> Bool { F64(a).is_near(F64(b), 4.5 * F64(a + b).sqrt()) }

// The numbers 0 to 39, of which some are covered once and others five times.
const uneven: List<Span> = [
  span(0, 4),
  span(2, 25),
  span(20, 20),
  span(18, 5),
  span(20, 2),
  span(21, 9),
]

test "rates, sample sizes and held elements come up as often as with real coins" {
  capacity = each(1, 6, 30)
  var rng = random.new(-1), our_tally = Tally {}, plain_tally = Tally {}
  for seed in 0..4000 {
    union = estimator_of(uneven, capacity, seed)
    our_tally.record(union.halvings, union.elements())

    var plain = PlainSample {}
    for each in uneven { plain.add(each, capacity, edit rng) }
    plain_tally.record(plain.halvings, plain.held)
  }

  expect_alike(our_tally, plain_tally)
}

test "they still do if the capacity changes after each set" {
  // The first of these ends by thinning a sample that had the whole union.
  capacities = each([40, 40, 40, 40, 40, 6], [2, 24, 5, 20, 3, 9], [20, 12, 8, 24, 24, 2])
  var rng = random.new(-1), our_tally = Tally {}, plain_tally = Tally {}
  for seed in 0..4000 {
    var union = Estimator<Int>.new(10, seed), plain = PlainSample {}
    for at, set in uneven {
      union.add(set)
      union.set_capacity(capacities[at])
      plain.add(set, if at == 0 { 10 } else { capacities[at - 1] }, edit rng)
      plain.fit(capacities[at], edit rng)
    }

    our_tally.record(union.halvings, union.elements())
    plain_tally.record(plain.halvings, plain.held)
  }

  expect_alike(our_tally, plain_tally)
}

test "an empty stream has the exact size 0" { expect estimator_of([], 1, 0).estimate() == exact(0) }

test "one set's size is exact even if it doesn't fit" (seed: Int) {
  union = estimator_of([span(0, 0), span(0, 123_456_789)], 5, seed)
  expect union.estimate() == exact(123_456_789)
}

// Holds `count` elements at the rate 1/1024, with certain limits too far apart to cut its range.
fn thinned(count: Size, capacity: Capacity) -> Estimator<Int> {
  require count <= capacity < 1 << 40

  Estimator {
    capacity,
    halvings: 10,
    held: List.filled_by(count, element => Held { element, depth: 10 }),
    rng: random.new(1),
    least_size: nat(capacity + 1),
    total_size: Nat.from_u64(1 << 40),
    targets: Map(),
    seed: 1,
    targets_dropped: 0,
  }
}

test "a range depends on the sample, the capacity and the confidence, which is 95% by default" {
  expect low_size_high(thinned(3000, 4096).estimate()) == (2_876_743, 3_072_000, 3_278_114)
  expect low_size_high(thinned(3000, 4096).estimate(0.999)) == (2_825_074, 3_072_000, 3_336_521)
  expect low_size_high(thinned(3000, 1 << 20).estimate()) == (2_870_044, 3_072_000, 3_285_591)
}

test "estimates are centered on the truth, and their ranges hold it without being loose" {
  // Ten sets of 4 units, each 1 unit after the last, cover 13 units.
  unit = each(20, 1000, 1_000_000_000_000)
  spans = List.filled_by(10, i => span(i * unit, 4 * unit))
  truth = 13 * unit
  var misses = 0, total = 0
  for seed in 0..200 {
    estimate = estimator_of(spans, 200, seed).estimate()
    if not range_holds(estimate, truth) { misses += 1 }
    expect not estimate.is_exact and small(estimate.high) - small(estimate.low) < truth
    total += small(estimate.size)
  }

  expect misses <= 10
  expect (F64(total) / 200.0).is_near(F64(truth), 0.03 * F64(truth))
}

test "a range holds even where a long stream keeps the sample about to overflow" {
  // At the rate 1/16, the sample has 16 elements on average.
  spans = List.filled_by(100, i => span(i % 4 * 64, 64))
  var misses = 0
  for seed in 0..200 {
    if not range_holds(estimator_of(spans, 16, seed).estimate(), 256) { misses += 1 }
  }

  expect misses <= 10
}

test "examples are different held elements, as many as there are" (seed: Int, count: Few) {
  union = estimator_of([span(0, 100), span(50, 100)], 20, seed)
  examples = union.examples(count)
  expect examples.size == min(count, union.sample_size()) and Set.of(examples).size == examples.size
  expect examples.all(element => union.elements().has(element))
}

test "fewer examples are the first of more" (seed: Int) {
  union = estimator_of([span(0, 200)], 200, seed)
  all = union.examples(200)
  for count in 0..=40 { expect union.examples(count) == all[..count] }
}

test "examples stay the same until the next add, and asking changes nothing later" (seed: Int) {
  var union = estimator_of([span(0, 1000)], 20, seed)
  expect union.examples(5) == union.examples(5)

  union.add(span(500, 1000))
  expect union.held == estimator_of([span(0, 1000), span(500, 1000)], 20, seed).held
}

test "an example is as likely to come from any part of the union" {
  capacity = each(20, 40)
  var tally = List.filled(40, 0)
  for seed in 0..4000 {
    for element in estimator_of(uneven, capacity, seed).examples(1) { tally[element] += 1 }
  }

  // Each is expected 100 times, with a standard deviation of 10.
  expect tally.all(count => 55 <= count <= 145)
}

test "examples from a large sample favor neither its oldest sets nor its newest" {
  union = estimator_of(List.filled_by(10, i => span(i * 1000, 1000)), 10_000, each(0..3))
  expect union.sample_size() == 10_000

  // Each set is expected 100 times, with a standard deviation of 9.
  examples = union.examples(1000)
  for i in 0..10 {
    expect 60 <= examples.count(element => element / 1000 == i) <= 140
  }
}

test "even a tiny sample's range keeps to what's certain" (stream: List<(Few, Few)>, seed: Int) {
  spans = stream.map(((start, count)) => span(start, count))
  union = estimator_of(spans, 2, seed)
  estimate = union.estimate()
  expect spans.all(each => each.count <= small(estimate.low))
  expect small(estimate.high) <= spans.sum(each => each.count)
  expect union.halvings == 0 or small(estimate.low) > 2
}
