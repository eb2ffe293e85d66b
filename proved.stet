// This file is only here for its proofs. Generic code is proved for the types that it's used with,
// so this uses the estimator with a type that can stand for any set, honest or not.

import big { Nat }
import random { Rng }
import ./overlap { Estimator, ImplicitSet }

// Nothing ties the three fields to each other.
pub data AnySet { stated_size: Nat, members: Set<Int>, draws: List<Int> } where draws.size > 0

AnySet is ImplicitSet {
  fn size(self) -> Nat { @stated_size }
  fn has(self, element: Int) -> Bool { @members.has(element) }
  fn draw(self, edit rng: Rng) -> Int { @draws[rng.below(@draws.size)] }
}

pub fn add_any_set(edit union: Estimator<Int>, set: AnySet) { union.add(set) }
