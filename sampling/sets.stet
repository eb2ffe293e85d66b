// What the package asks of a set, and how it draws different elements from one.

import big { Nat }
import random { Rng }

// A set that may be far too large to list. Its members can't use ports, so asking the same
// question twice always gets the same answer.
pub trait ImplicitSet {
  type Element: Key + Copy + Owned

  // Returns exactly how many elements the set has.
  size(self) -> Nat uses nothing

  // Says whether the set has an element, which may have been drawn from another set.
  has(self, element: Self.Element) -> Bool uses nothing

  // Returns one of the set's elements, each equally likely. An empty set is never asked.
  draw(self, edit rng: Rng) -> Self.Element uses nothing
}

// How a set's answers were found to disagree with each other.
pub type BadSet = drew_outsider | too_few_elements | too_many_elements

BadSet is Shown {
  fn text(self) -> Text {
    match self {
      :drew_outsider => "the set drew an element that fails its own membership test"
      :too_few_elements => "the set keeps drawing the same elements, though its size promises more"
      :too_many_elements => "the set has more elements than its size says"
    }
  }
}

// A set is given this many times the draws that a new element should take on average. An honest
// one runs out with probability e^-64, and a dishonest one can't keep us waiting for ever.
const patience = 64

// Returns `count` different elements of a set, in a random order.
pub fn draw_distinct<S: ImplicitSet>(
  set: S,
  size: Nat,
  count: Size,
  edit rng: Rng,
) -> Set<S.Element> fails BadSet {
  proved require count <= size.value()
  claim if succeeds {
    result.size == count and every element in result { set.has(element) }
  }

  claim if count <= 1 { never fails :too_few_elements }
  claim never fails :too_many_elements

  var drawn = Set<S.Element>()
  for found in 0..count {
    invariant drawn.size == found and every element in drawn { set.has(element) }

    element = draw_another(set, size, drawn, edit rng)
    drawn.put(element)
  }

  drawn
}

// Returns an element that hasn't been drawn yet. proved.stet says when it may refuse the set.
pub fn draw_another<S: ImplicitSet>(
  set: S,
  size: Nat,
  drawn: Set<S.Element>,
  edit rng: Rng,
) -> S.Element fails BadSet {
  proved require drawn.size < size.value()
  claim if succeeds { set.has(result) and not drawn.has(result) }
  claim if drawn.is_empty() { never fails :too_few_elements }

  for tries in 0..draws_allowed(size, drawn.size) {
    invariant tries == 0 or not drawn.is_empty()

    element = set.draw(edit rng)
    if drawn.has(element) { continue }
    if not set.has(element) { fail :drew_outsider }
    return element
  }

  fail :too_few_elements
}

// A new element takes 1 + found / (size - found) draws on average, which is rounded up here.
fn draws_allowed(size: Nat, found: Size) -> Int {
  proved require found < size.value()
  claim result > 0 and 64 * size.value() <= result * (size.value() - found) <= 128 * size.value()

  small_size = size.to_u64() else return 2 * patience  // `found` is far less than half of it.
  patience * (2 + Int(u64(found) / (small_size - u64(found))))
}
