// Runs any mix of calls on an estimator with targets, and compares it with two others: one that has
// no targets, and a model that lists every element.

import overlap { BadSet, Estimator, ImplicitSet, UnknownTarget }
import ./helpers { Liar, is_within, range_holds, small, span }

type Few = Int where 0 <= it <= 24
type Name = red | green | blue

type Step =
  | add(Few, Few)
  | add_stray
  | watch(Name, Few, Few, Few)
  | watch_stray(Name)
  | drop(Name)
  | set_capacity(Few)

// It has every element that the other sets do, but draws none of them.
const stray = Liar { sized: span(0, 1 << 40), tested: span(0, 100), drawn: span(-5, 5) }

data ListedTarget { elements: List<Int>, capacity: Int }

type Model {
  capacity: Int,
  union: Set<Int> = Set(),
  sum_of_sizes: Int = 0,
  has_overflowed: Bool = false,
  certain_size: Int = 0,
  targets: Map<Name, ListedTarget> = Map(),
}

fn listed(start: Int, count: Size) -> List<Int> { List.filled_by(count, at => start + at) }

fn take_step(edit union: Estimator<Int>, edit model: Model, step: Step) {
  // These two depend on the draws, so the model has to be told them.
  (halvings, held) = (union.halvings, union.sample_size())
  match step {
    :add(start, count) => {
      union.add(span(start, count))
      model.certain_size = max(model.certain_size, count)
      if union.halvings > halvings {
        model.certain_size = max(model.certain_size, model.capacity + 1)
      }

      model.union.extend(listed(start, count))
      model.sum_of_sizes += count
    }
    :add_stray => expect union.add(stray) fails :drew_outsider
    :watch(name, _, _, _) | :watch_stray(name) if model.targets.has(name) => {
      expect union.watch(name.name, span(0, 5), 5) fails :name_in_use
    }
    :watch(name, _, _, _) | :watch_stray(name) if model.has_overflowed => {
      expect union.watch(name.name, span(0, 5), 5) fails :too_late
    }
    :watch(name, start, count, room) => {
      union.watch(name.name, span(start, count), room + 1)
      model.targets[name] = ListedTarget { elements: listed(start, count), capacity: room + 1 }
    }
    :watch_stray(name) => expect union.watch(name.name, stray, 5) fails :bad_set(:drew_outsider)
    :drop(name) => if model.targets.swap_remove(name) is none {
      expect union.drop_target(name.name) fails UnknownTarget { .. }
    } else {
      union.drop_target(name.name)
    }
    :set_capacity(room) if model.has_overflowed and room + 1 >= model.certain_size => {
      expect union.set_capacity(room + 1) fails refusal
        and refusal.highest == model.certain_size - 1
    }
    :set_capacity(room) => {
      union.set_capacity(room + 1)
      if held > room + 1 { model.certain_size = max(model.certain_size, held) }
      model.capacity = room + 1
    }
  }

  if model.union.size > model.capacity { model.has_overflowed = true }
}

fn expect_same_union(union: Estimator<Int>, model: Model) {
  held = Set.of(union.examples(100))
  expect union.capacity == model.capacity and held.size == union.sample_size() <= model.capacity
  expect model.union.has_all(held) and (union.halvings > 0) == model.has_overflowed

  // A range that's as good as certain can only miss if one of the limits that cut it is false.
  estimate = union.estimate(1.0.nextafter(0.0))
  expect range_holds(estimate, model.union.size)
  expect is_within(estimate, held.size, model.sum_of_sizes)
  expect model.union.size > model.capacity or (estimate.is_exact and held == model.union)
}

fn expect_agreement(union: Estimator<Int>, model: Model, name: Name) {
  target = model.targets.get(name) else {
    expect union.coverage(name.name) fails UnknownTarget { .. }
    return
  }

  size = target.elements.size
  truly_covered = Set.of(target.elements.filter(element => model.union.has(element)))
  truly_missed = Set.of(target.elements.filter(element => not model.union.has(element)))
  seen_covered = Set.of(union.covered_examples(name.name, 100))
  seen_missed = Set.of(union.missed_examples(name.name, 100))
  expect truly_covered.has_all(seen_covered) and truly_missed.has_all(seen_missed)
  expect seen_covered.size + seen_missed.size == min(size, target.capacity)

  coverage = union.coverage(name.name)
  (covered, missed) = (coverage.covered, coverage.missed)
  expect small(covered.size) + small(missed.size) == size
  expect small(covered.low) + small(missed.high) == size
  expect small(covered.high) + small(missed.low) == size

  var most = min(size - seen_missed.size, model.sum_of_sizes)
  if not model.has_overflowed { most = min(most, model.union.size) }
  expect is_within(covered, seen_covered.size, most)
  expect covered.is_exact == (seen_covered.size == most) and missed.is_exact == covered.is_exact
  expect covered.is_exact or size > target.capacity
  if covered.is_exact { expect small(covered.size) == truly_covered.size }
}

test "the union and its targets agree with a list of every element" (
  steps: List<Step>,
  room: Few,
  seed: Int,
) {
  var union = Estimator<Int>.new(room + 1, seed), model = Model { capacity: room + 1 }
  for step in steps {
    before = copy union
    take_step(edit union, edit model, step)
    expect_same_union(union, model)
    for name in Name.all { expect_agreement(union, model, name) }
    if step is :add(_, _) { continue }

    for name, _ in model.targets {
      answer = before.coverage(name.name) catch _ { continue }

      // A drop in the rate can loosen a target's limit, which `expect_agreement` has checked.
      expect union.coverage(name.name) == answer or (before.halvings == 0 and union.halvings > 0)
      expect union.missed_examples(name.name, 3) == before.missed_examples(name.name, 3)
      expect union.covered_examples(name.name, 3) == before.covered_examples(name.name, 3)
    }
  }
}

// The size may be wrong either way.
data Offer { start: Few, count: Few, stated: Few? }

fn Offer.set(self) -> Liar {
  members = span(@start, @count + 1)
  Liar { sized: span(0, @stated else members.count), tested: members, drawn: members }
}

type Call = add(Offer) | watch(Name, Offer, Few) | drop(Name) | set_capacity(Few)

fn refusal(edit union: Estimator<Int>, set: any ImplicitSet of Int) -> BadSet? {
  union.add(set) catch problem { return problem }
  none
}

test "targets change no answer about the union, whatever the sets say" (
  calls: List<Call>,
  room: Few,
  seed: Int,
) {
  var union = Estimator<Int>.new(room + 1, seed), plain = Estimator<Int>.new(room + 1, seed)
  for call in calls {
    // The test above checks when these three fail.
    match call {
      :add(offer) => expect refusal(edit union, offer.set()) == refusal(edit plain, offer.set())
      :watch(name, offer, spare) => union.watch(name.name, offer.set(), spare + 1) catch _ {}
      :drop(name) => union.drop_target(name.name) catch _ {}
      :set_capacity(spare) => {
        union.set_capacity(spare + 1) catch _ {}
        plain.set_capacity(spare + 1) catch _ {}
      }
    }

    expect union.capacity == plain.capacity
    expect union.estimate() == plain.estimate() and union.examples(100) == plain.examples(100)
  }
}
