// This file is only here for its proofs, which are about whole streams and the calls that `add`
// makes. Generic code is proved for the types that it's used with, so most of these use one that
// can stand for any set, honest or not.

part proofs/capacity, proofs/targets

import big { Nat }
import random { Rng }
import ./overlap {
  BadSet, Bits, Capacity, CapacityTooHigh, Confidence, Coverage, Estimate, Estimator, GridBox,
  ImplicitSet, Pattern, Point,
}
import ./sampling/coverage { adds_up }
import ./sampling/depths { deepest }
import ./sampling/draws { draw_another }
import ./sampling/estimates { from_sample }
import ./sampling/sample { has_no_repeats }
import ./sampling/targets { Target }

// Nothing ties the three fields to each other.
pub data AnySet { stated_size: Nat, members: List<Int>, draws: List<Int> } where draws.size > 0

AnySet is ImplicitSet {
  fn size(self) -> Nat { @stated_size }
  fn has(self, element: Int) -> Bool { @members.has(element) }
  fn draw(self, edit rng: Rng) -> Int { @draws[rng.below(@draws.size)] }
}

// The next three laws can't go on the generic functions. A claim about calls can't follow an
// unknown set's members, so `stet add` would tell each importer that the package isn't proved.

// The set is sampled once, at the current rate, and that takes the place of the held elements that
// it covers. The rate then drops just as far as it must for all of those to fit, and no others go.
pub fn sample_any_set(edit union: Estimator<Int>, set: AnySet) fails BadSet {
  spec outside = (old union.held).filter(each => not set.members.has(each.element))
  claim deepest.calls.size == 1
  claim before deepest(size, halvings, limit, _) {
    size == set.stated_size and halvings == old union.halvings and limit == old union.capacity + 1
  }

  claim if succeeds {
    any draws.draw_fresh<Int, AnySet> returned fresh {
      offered = outside + fresh
      (any deepest returned depths { depths == fresh.map(each => each.depth) })
        and union.held == offered.filter(each => each.depth >= union.halvings)
        and if union.halvings > old union.halvings {
          offered.count(each => each.depth >= union.halvings - 1) > union.capacity
        }
    }
  }

  union.add(set)
}

// A set is refused if it's seen to have more members than it says. Otherwise only `draw_another`
// can refuse it, and that's told the set's own size.
pub fn add_any_set(edit union: Estimator<Int>, set: AnySet) fails BadSet {
  claim if fails :too_many_elements {
    any draws.known_members<Int, AnySet> returned known {
      known.size > set.stated_size.value() and every element in known { set.members.has(element) }
    }
  }

  claim if fails problem { problem == :too_many_elements or draw_another failed problem }
  claim before draw_another(size: stated) { stated == set.stated_size }

  // An empty set is accepted, and isn't asked for an element that it couldn't give.
  claim if set.stated_size.is_zero() and set.members.is_empty() {
    succeeds and AnySet.draw never called
  }

  union.add(set)
}

// This only refuses a set for what it drew: an element that it doesn't have, or nothing but repeats
// for 64 times as long as a new element should take, which is size / (size - drawn.size) draws.
pub fn draw_from_any_set(set: AnySet, size: Nat, drawn: Set<Int>, edit rng: Rng) -> Int
    fails BadSet {
  proved require drawn.size < size.value()
  claim if fails :drew_outsider {
    any AnySet.draw returned element { not set.members.has(element) }
  }

  claim if fails :too_few_elements {
    AnySet.draw.calls.size * (size.value() - drawn.size) >= 64 * size.value()
      and every AnySet.draw returned element { drawn.has(element) }
  }

  // A set that only repeats itself can't keep us waiting.
  claim AnySet.draw.calls.size * (size.value() - drawn.size) <= 128 * size.value()

  draw_another(set, size, drawn, edit rng)
}

// A set that only draws its own elements is never blamed for an outsider. It could still repeat
// itself by bad luck, but not if a single draw is enough for all of its members.
pub fn add_honest_set(edit union: Estimator<Int>, set: AnySet) fails BadSet {
  proved require every element in set.draws { set.members.has(element) }
  claim never fails :drew_outsider
  claim if set.members.size <= set.stated_size.value() <= 1 { succeeds }

  union.add(set)
}

pub fn add_box(edit union: Estimator<Point>, box: GridBox) fails BadSet {
  claim terminates
  claim never fails :drew_outsider

  union.add(box)
}

pub fn add_pattern(edit union: Estimator<Bits>, pattern: Pattern) fails BadSet {
  claim terminates
  claim never fails :drew_outsider

  union.add(pattern)
}

// The held elements that the set misses are among those of the union that it misses, and at the
// full rate they're all of them.
proof fn count_outside(union: Estimator<Int>, before: [Int], set: AnySet) {
  require before.all_distinct(element => element),
    describes(union, before),
    has_no_repeats(union.held),
    every each in union.held { before.has(each.element) }

  spec held_outside = union.held.filter(each => not set.members.has(each.element))
  spec all_outside = before.filter(element => not set.members.has(element))
  claim held_outside.size <= all_outside.size
  claim if union.halvings == 0 { held_outside.size == all_outside.size }
  claim before.size <= with_set(before, set).size

  pigeonhole(union.held, each => each.element, before)
  pigeonhole(held_outside, each => each.element, all_outside)
  prove if union.halvings == 0 { all_outside.size <= held_outside.size } by {
    pigeonhole(all_outside, element => element, held_outside.map(each => each.element))
  }

  pigeonhole(before, element => element, with_set(before, set))
}

// How an estimator stands to the sets that it has accepted.
spec fn follows(union: Estimator<Int>, accepted: [AnySet]) -> Bool {
  has_no_repeats(union.held)
    and (every each in union.held { is_covered(each.element, accepted) })
    and (every set in accepted { set.stated_size.value() <= union.least_size.value() })
    and (if union.halvings == 0 { union.least_size.value() <= union.held.size })
    and union.total_size.value() == accepted.sum(set => set.stated_size.value())
    and if state_true_sizes(accepted) { describes(union, union_of(accepted)) }
}

// What an estimator knows for certain about the size of the union, whose elements are `all`.
spec fn describes(union: Estimator<Int>, all: [Int]) -> Bool {
  union.least_size.value() <= all.size <= union.total_size.value()
    and if union.halvings == 0 { all.size == union.held.size }
}

spec fn state_true_sizes(sets: [AnySet]) -> Bool { sets.all(set => states_true_size(set)) }

spec fn states_true_size(set: AnySet) -> Bool {
  set.members.all_distinct(element => element) and set.stated_size.value() == set.members.size
}

spec fn is_covered(element: Int, sets: [AnySet]) -> Bool {
  any set in sets { set.members.has(element) }
}

// Lists the union. The claims show that this is what the word means.
spec fn union_of(sets: [AnySet]) -> [Int] {
  claim every element: Int { result.has(element) == is_covered(element, sets) }
  claim if state_true_sizes(sets) { result.all_distinct(element => element) }

  last = sets.last() else return []
  with_set(union_of(sets[..sets.size - 1]), last)
}

spec fn with_set(all: [Int], set: AnySet) -> [Int] {
  all.filter(element => not set.members.has(element)) + set.members
}
