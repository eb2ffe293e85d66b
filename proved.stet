// This file is only here for its proofs, which are about whole streams. Generic code is proved for
// the types that it's used with, so these use one that can stand for any set, honest or not.

import big { Nat }
import random { Rng }
import ./overlap {
  BadSet, Bits, Capacity, Confidence, Estimate, Estimator, GridBox, ImplicitSet, Pattern, Point,
  has_no_repeats,
}
import ./sampling/sets { draw_another }

// Nothing ties the three fields to each other.
pub data AnySet { stated_size: Nat, members: List<Int>, draws: List<Int> } where draws.size > 0

AnySet is ImplicitSet {
  fn size(self) -> Nat { @stated_size }
  fn has(self, element: Int) -> Bool { @members.has(element) }
  fn draw(self, edit rng: Rng) -> Int { @draws[rng.below(@draws.size)] }
}

// Whatever the sets answer, each example is in one of them, and none is given twice.
pub fn examples_of(sets: [AnySet], capacity: Capacity, seed: Int, count: Size) -> List<Int> {
  claim result.size <= capacity and result.all_distinct(element => element)
  claim every element in result { is_covered(element, sets) }

  var union = Estimator<Int>.new(capacity, seed)
  for set in sets {
    invariant every each in union.held { is_covered(each.element, sets) }

    union.add(set) catch _ { continue }
  }

  union.examples(count)
}

// If the sets state their true sizes, a union that fits is counted exactly, at the full rate. And
// no estimate is called exact unless it's right.
pub fn estimate_of(
  sets: [AnySet],
  capacity: Capacity,
  seed: Int,
  confidence: Confidence,
) -> (Estimate, Size) {
  proved require every set in sets { states_true_size(set) }
  spec truth = union_of(sets).size
  claim if succeeds { (result.1 == 0) == (truth <= capacity) }
  claim if succeeds and truth <= capacity { result.0.is_exact }
  claim if succeeds and result.0.is_exact { result.0.size.value() == truth }

  var union = Estimator<Int>.new(capacity, seed)
  for at, set in sets {
    invariant union.capacity == capacity and describes(union, union_of(sets[..at]))

    add_to(edit union, set, proof_only(union_of(sets[..at])))
  }

  (union.estimate(confidence), union.halvings)
}

// Only `draw_another` can refuse a set, and it's told the set's own size.
//
// This law and the next can't go on the generic functions. A claim about calls can't follow an
// unknown set's members, so `stet add` would tell each importer that the package isn't proved.
pub fn add_any_set(edit union: Estimator<Int>, set: AnySet) fails BadSet {
  claim if fails problem { draw_another failed problem }
  claim before draw_another(size: stated) { stated == set.stated_size }

  union.add(set)
}

// A set is only refused for what it drew: an element that it doesn't have, or nothing but repeats
// for 64 times as long as a new element should take, which is size / (size - drawn.size) draws.
pub fn draw_from_any_set(set: AnySet, size: Nat, drawn: Set<Int>, edit rng: Rng) -> Int
    fails BadSet {
  proved require drawn.size < size.value()
  claim if fails :drew_outsider {
    any AnySet.draw returned element { not set.members.has(element) }
  }

  claim if fails :too_few_elements {
    AnySet.draw.calls.size * (size.value() - drawn.size) >= 64 * size.value()
      and every AnySet.draw returned element { drawn.has(element) }
  }

  draw_another(set, size, drawn, edit rng)
}

// A set that only draws its own elements is never blamed for an outsider. It could still repeat
// itself by bad luck, but not if a single draw is enough.
pub fn add_honest_set(edit union: Estimator<Int>, set: AnySet) fails BadSet {
  proved require every element in set.draws { set.members.has(element) }
  claim never fails :drew_outsider
  claim if set.stated_size.value() <= 1 { succeeds }

  union.add(set)
}

pub fn add_box(edit union: Estimator<Point>, box: GridBox) fails BadSet {
  claim never fails :drew_outsider

  union.add(box)
}

pub fn add_pattern(edit union: Estimator<Bits>, pattern: Pattern) fails BadSet {
  claim never fails :drew_outsider

  union.add(pattern)
}

fn add_to(edit union: Estimator<Int>, set: AnySet, before: ProofOnly<List<Int>>) {
  proved require states_true_size(set),
    before.all_distinct(element => element),
    describes(union, before)
  claim union.capacity == old union.capacity
  claim if succeeds { describes(union, with_set(before, set)) }

  // The held elements that the set misses are among those of the union that it misses, and at the
  // full rate they're all of them.
  spec held_outside = union.held.filter(each => not set.members.has(each.element))
  spec all_outside = before.filter(element => not set.members.has(element))
  proof pigeonhole(union.held, each => each.element, before)
  proof pigeonhole(held_outside, each => each.element, all_outside)
  prove if union.halvings == 0 { all_outside.size <= held_outside.size } by {
    pigeonhole(all_outside, element => element, held_outside.map(each => each.element))
  }

  proof pigeonhole(before, element => element, with_set(before, set))
  union.add(set)
}

// What an estimator knows for certain about the union, whose elements are `all`.
spec fn describes(union: Estimator<Int>, all: [Int]) -> Bool {
  union.largest_size.value() <= all.size <= union.total_size.value()
    and (if union.halvings == 0 { all.size == union.held.size } else { all.size > union.capacity })
    and has_no_repeats(union.held)
    and every each in union.held { all.has(each.element) }
}

spec fn states_true_size(set: AnySet) -> Bool {
  set.members.all_distinct(element => element) and set.stated_size.value() == set.members.size
}

spec fn is_covered(element: Int, sets: [AnySet]) -> Bool {
  any set in sets { set.members.has(element) }
}

// Lists the union. The claims show that this is what the word means.
spec fn union_of(sets: [AnySet]) -> [Int] {
  claim every element: Int { result.has(element) == is_covered(element, sets) }
  claim if sets.all(set => states_true_size(set)) { result.all_distinct(element => element) }

  last = sets.last() else return []
  with_set(union_of(sets[..sets.size - 1]), last)
}

spec fn with_set(all: [Int], set: AnySet) -> [Int] {
  all.filter(element => not set.members.has(element)) + set.members
}
