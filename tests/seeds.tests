// Draws that have to be independent though they come from one seed: the caller's and the
// estimator's, and those of two watches, on which README.md's two-name remedy rests.

import overlap { Estimator, GridBox, ImplicitSet, Point }
import random { Rng }
import ./helpers { numbers, range_holds, share_holds, span }

const billion = 1_000_000_000

// The seed's standard generator, or one of its numbered streams.
fn callers_generator(seed: Int, stream: Int?) -> Rng {
  if stream is some(index) { random.stream(seed, index) } else { random.new(seed) }
}

test "the union's range holds when points are drawn with the estimator's seed" {
  set_time_limit(120s)
  stream: Int? = each(none, 0, 1, 2, 3)
  var hits = 0
  for seed in 0..200 {
    var union = Estimator<Int>.new(1000, seed), rng = callers_generator(seed, stream)
    union.add(numbers(1, billion))
    union.add(numbers(billion + 1, 2 * billion))
    for _ in 0..2000 { union.add(span(rng.between(1, billion), 1)) }
    if range_holds(union.estimate(), 2 * billion) { hits += 1 }
  }

  expect hits >= 180
}

test "a target's range holds when points are drawn with the estimator's seed" {
  set_time_limit(120s)
  stream: Int? = each(none, 0, 1, 2, 3)
  var hits = 0
  for seed in 0..200 {
    var union = Estimator<Int>.new(100, seed), rng = callers_generator(seed, stream)
    union.watch("a", numbers(1, billion), 1000)
    union.add(numbers(billion + 1, 2 * billion))
    points = List.filled_by(1000, _ => rng.between(1, billion))
    for point in points { union.add(span(point, 1)) }
    if range_holds(union.coverage("a").covered, Set.of(points).size) { hits += 1 }
  }

  expect hits >= 180
}

// So large that two unrelated draws are as good as never the same.
const vast = span(0, 1 << 56)

fn missed_set(union: Estimator<Int>, name: Str) -> Set<Int> {
  Set.of(union.missed_examples(name, 100))
}

type Nearby = Int where -4 <= it <= 4

// Programs also count up from their seed, to get more generators.
test "no generator that a program makes from its seed draws what the estimator holds" (
  seed: Int,
  offset: Nearby,
  far_stream: Int,
  name: Text,
) {
  var union = Estimator<Int>.new(20, seed)
  union.watch(name, vast, 20)
  var held = missed_set(union, name)
  union.add(vast)
  held.extend(union.examples(20))

  for stream in List.filled_by(20, at => at - 4) + [far_stream] {
    for callers_seed in [seed, seed +% offset] {
      var rng = random.stream(callers_seed, stream)
      for _ in 0..100 { expect not held.has(vast.draw(edit rng)) }
    }
  }
}

test "each watch draws its own elements, which depend on the seed" {
  var samples = Set<List<Int>>()
  for seed in 0..3 {
    var union = Estimator<Int>.new(10, seed)
    for _ in 0..3 {
      union.watch("a", numbers(1, 1 << 40), 10)
      samples.put(union.missed_examples("a", 10).sorted())
      union.drop_target("a")
    }
  }

  expect samples.size == 9
}

// Watches a million numbers as "a", and returns all that are held for it.
fn draws_for_a(take union: Estimator<Point>) -> List<Point> {
  union.watch("a", GridBox([(1, 1_000_000)]), 1000)
  union.missed_examples("a", 1000)
}

test "another watch doesn't change a target's elements, but an earlier drop does" {
  var union = Estimator<Point>.new(100, 1)
  alone = draws_for_a(union)
  expect alone.size == 1000 and alone[..3] == [[953_594], [922_759], [744_549]]

  union.watch("b", GridBox([(1, 10)]), 10)
  expect draws_for_a(union) == alone

  union.drop_target("b")
  expect draws_for_a(union)[..3] == [[234_601], [785_061], [41_467]]
}

test "a second name keeps a fair count while the first one's missed examples get covered" {
  var hits = 0
  for seed in 0..100 {
    var union = Estimator<Int>.new(10, seed)
    for name in ["examples", "score"] { union.watch(name, numbers(1, 1_000_000), 1000) }

    // The first set is added twice, so that the sum of the sets doesn't limit the answers.
    for _ in 0..2 { union.add(numbers(1, 820_000)) }
    missed = union.missed_examples("examples", 1000)
    for element in missed { union.add(numbers(element, element)) }
    expect union.coverage("examples").share.low > 0.99

    share = union.coverage("score").share
    if share_holds(share, F64(820_000 + missed.size) / 1e6) { hits += 1 }
  }

  expect hits >= 95
}

fn watching(names: [Text], seed: Int) -> Estimator<Int> {
  var union = Estimator<Int>.new(1000, seed)
  for name in names { union.watch(name, numbers(1, 1_000_000), 1000) }

  // The set is added twice, so that the sum of the sets doesn't limit the answers.
  for _ in 0..2 { union.add(numbers(1, 500_000)) }
  union
}

test "a second name keeps a fair count in a rerun that watches other names" {
  set_time_limit(120s)
  names: List<Text> = each(["examples", "count"], ["count"], ["count", "examples"])
  var hits = 0
  for seed in 0..200 {
    points = watching(["examples", "count"], seed).missed_examples("examples", 1000)
    var union = watching(names, seed)
    for point in points { union.add(span(point, 1)) }
    if range_holds(union.coverage("count").covered, 500_000 + points.size) { hits += 1 }
  }

  expect hits >= 180
}

type Name = Text where it.size <= 3
type Call = watch(Name) | drop(Name) | watch_again(Name)

// Returns what each watch that succeeded drew, with its name.
fn draws_of(calls: [Call], seed: Int) -> List<(Text, Set<Int>)> {
  var union = Estimator<Int>.new(1, seed), draws = List<(Text, Set<Int>)>()
  for call in calls {
    if call is :drop(name) | :watch_again(name) {
      union.drop_target(name) catch _ {}
    }

    if call is :watch(name) | :watch_again(name) {
      union.watch(name, vast, 5) catch :name_in_use { continue }
      draws.push((name, missed_set(union, name)))
    }
  }

  draws
}

test "watches share no draws, unless they have one name and are in separate runs" (
  calls: List<Call>,
  other_calls: List<Call>,
  seed: Int,
) {
  draws = draws_of(calls, seed)
  other_draws = draws_of(other_calls, seed)
  for at, (name, drawn) in draws {
    for (_, earlier) in draws[..at] { expect not drawn.has_any(earlier) }
    for (other_name, other) in other_draws { expect other_name == name or not drawn.has_any(other) }
  }
}
