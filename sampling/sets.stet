// What the package asks of a set, and how a set can fall short. draws.stet finds that out.

import big { Nat }
import random { Rng }

// A set that may be far too large to list. Its members can't use ports, so asking the same
// question twice always gets the same answer.
pub trait ImplicitSet {
  type Element: Key + Copy + Owned

  // Returns exactly how many elements the set has.
  size(self) -> Nat uses nothing

  // Says whether the set has an element, which may have been drawn from another set.
  has(self, element: Self.Element) -> Bool uses nothing

  // Returns one of the set's elements, each equally likely. An empty set is never asked.
  draw(self, edit rng: Rng) -> Self.Element uses nothing
}

// How a set's answers were found to disagree with each other.
pub type BadSet = drew_outsider | too_few_elements | too_many_elements

BadSet is Shown {
  fn text(self) -> Text {
    match self {
      :drew_outsider => "the set drew an element that fails its own membership test"
      :too_few_elements => "the set keeps drawing the same elements, though its size promises more"
      :too_many_elements => "the set has more elements than its size says"
    }
  }
}
