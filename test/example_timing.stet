// Times asking for one example, which has to be quick however many elements are held.

import overlap { Estimator, GridBox, Point }

data Fault { what: Text }

const million = 1_000_000

// Asks 1,000 times for one example, which has to be the first of the full list.
fn check_asking<E>(what: Str, examples: fn(Size) -> List<Point> fails E) {
  all = examples(million)
  start = Clock.monotonic()
  for _ in 0..1000 {
    if examples(1) != all.first_items(1) { fail Fault { what: "{what} isn't the first" } }
  }

  taken = Clock.monotonic() - start
  Console.print("{what}, 1,000 times: {taken}")
  if taken >= 1s { fail Fault { what: "{what} is slow" } }
}

fn ask_a_large_target() {
  var union = Estimator<Point>.new(10, 1)
  union.watch("a", GridBox([(1, million)]), million)
  check_asking("one missed example", count => union.missed_examples("a", count))

  union.add(GridBox([(1, million)]))
  check_asking("one covered example", count => union.covered_examples("a", count))
}

// A search from the start would be quick above, and slow here.
fn ask_when_the_example_is_last_or_absent() {
  var union = Estimator<Point>.new(10, 1)
  for name in ["a", "b"] { union.watch(name, GridBox([(1, million)]), million) }
  check_asking("no covered example", count => union.covered_examples("a", count))

  last_of_a = union.missed_examples("a", million)[million - 1][0]
  last_of_b = union.missed_examples("b", million)[million - 1][0]
  union.add(GridBox([(last_of_a, last_of_a)]))
  check_asking("a covered example that's last", count => union.covered_examples("a", count))

  union.add(GridBox([(0, last_of_b - 1)]))
  union.add(GridBox([(last_of_b + 1, million + 1)]))
  check_asking("a missed example that's last", count => union.missed_examples("b", count))

  union.add(GridBox([(1, million)]))
  check_asking("no missed example", count => union.missed_examples("b", count))
}

fn ask_a_large_union() {
  var union = Estimator<Point>.new(million, 1)
  union.add(GridBox([(1, million)]))
  check_asking("one example of the union", count => union.examples(count))
}

// Asking mustn't take longer than adding, or it would more than double the time.
fn close_gaps_one_at_a_time(size: Size) {
  var union = Estimator<Point>.new(100, 1), asking = 0s, adding = 0s
  union.watch("a", GridBox([(1, size)]), size)
  for _ in 0..size {
    start = Clock.monotonic()
    point = union.missed_examples("a", 1)[0]
    asked = Clock.monotonic()
    union.add(GridBox([(point[0], point[0])]))
    asking += asked - start
    adding += Clock.monotonic() - asked
  }

  Console.print("closing {size} gaps: {asking} to ask, and {adding} to add")
  if not union.coverage("a").missed.high.is_zero() { fail Fault { what: "a gap is left" } }
  if asking > adding { fail Fault { what: "closing gaps is slow" } }
}

fn main() {
  ask_a_large_union()
  ask_a_large_target()
  ask_when_the_example_is_last_or_absent()
  close_gaps_one_at_a_time(100_000)
}
