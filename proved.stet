// This module is only here for its proofs. They're the laws that don't fit on one function of the
// package, because they span many calls or are about the calls that `add` makes.
// - proofs/union.stet has the laws about the union's size, range and examples.
// - proofs/targets.stet has those about a target's coverage and examples.
// - proofs/separation.stet has those that keep the union and its targets apart.
// - proofs/refusals.stet has those about why a set is refused.
// - proofs/calls.stet makes any mix of calls, for the laws about the union and its targets.
//
// Generic code is proved for the types that it's used with, so this file has one that can stand for
// any set, honest or not, and the terms that the laws share. The laws about the calls that `add`
// makes can't go on the generic functions. A claim about calls can't follow an unknown set's
// members, so `stet add` would tell each importer that the package isn't proved.

part proofs/union, proofs/targets, proofs/separation, proofs/refusals, proofs/calls

import big { Nat }
import random { Rng }
import ./overlap {
  BadSet, Bits, Capacity, CapacityTooHigh, Confidence, Coverage, Estimate, Estimator, GridBox,
  ImplicitSet, Pattern, Point,
}
import ./sampling/coverage { adds_up }
import ./sampling/depths { deepest }
import ./sampling/draws { draw_another }
import ./sampling/estimates { from_sample }
import ./sampling/sample { has_no_repeats }
import ./sampling/targets { Target }

// Nothing ties the three fields to each other.
pub data AnySet { stated_size: Nat, members: List<Int>, draws: List<Int> } where draws.size > 0

AnySet is ImplicitSet {
  fn size(self) -> Nat { @stated_size }
  fn has(self, element: Int) -> Bool { @members.has(element) }
  fn draw(self, edit rng: Rng) -> Int { @draws[rng.below(@draws.size)] }
}

spec fn state_true_sizes(sets: [AnySet]) -> Bool { sets.all(set => states_true_size(set)) }

spec fn states_true_size(set: AnySet) -> Bool {
  set.members.all_distinct(element => element) and set.stated_size.value() == set.members.size
}

spec fn is_covered(element: Int, sets: [AnySet]) -> Bool {
  any set in sets { set.members.has(element) }
}

// Lists the union. The claims show that this is what the word means.
spec fn union_of(sets: [AnySet]) -> [Int] {
  claim every element: Int { result.has(element) == is_covered(element, sets) }
  claim if state_true_sizes(sets) { result.all_distinct(element => element) }

  last = sets.last() else return []
  with_set(union_of(sets[..sets.size - 1]), last)
}

spec fn with_set(all: [Int], set: AnySet) -> [Int] {
  all.filter(element => not set.members.has(element)) + set.members
}

spec fn is_just(estimate: Estimate, truth: Int) -> Bool {
  estimate.low.value() == truth
    and estimate.size.value() == truth
    and estimate.high.value() == truth
}
