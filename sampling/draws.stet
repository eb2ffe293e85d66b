// Draws different elements from a set. All three reasons to refuse a set are found here:
// `draw_checked` finds that it has too many elements, and `draw_another` finds the other two.

import big { Nat }
import random { Rng }
import ./depths { deepest }
import ./sample { Capacity, Held, has_no_repeats, holds }
import ./sets { BadSet, ImplicitSet }

// Samples a set at the current rate. It stops at one more than the capacity, which is sure to
// overflow. Thinning then drops the last of those, so it would have dropped any shallower ones too.
pub fn draw_fresh<Element: Key + Copy + Owned, S: ImplicitSet of Element>(
  set: S,
  size: Nat,
  held: [Held<Element>],
  halvings: Size,
  capacity: Capacity,
  edit rng: Rng,
) -> List<Held<Element>> fails BadSet {
  claim if succeeds { has_no_repeats(result) }
  claim if succeeds {
    every each in result { set.has(each.element) and each.depth >= halvings }
  }

  claim if succeeds { result.size <= size.value() }
  claim if succeeds and halvings == 0 { result.size == min(size.value(), capacity + 1) }

  // The set has no more of the held elements than its size, and one that's drawn in full has no
  // others.
  claim if succeeds and has_no_repeats(held) {
    held.count(each => set.has(each.element)) <= size.value()
  }

  claim if succeeds and result.size == size.value() {
    every each in held {
      if set.has(each.element) { holds(result, each.element) }
    }
  }

  depths = deepest(size, halvings, capacity + 1, edit rng)
  elements = draw_checked(set, size, depths.size, held, edit rng)
  if elements.size != depths.size { panic("each depth gets an element") }
  List.filled_by(depths.size, at => Held { element: elements[at], depth: depths[at] })
}

// Returns `count` different elements of a set, and refuses it if its answers are seen to disagree.
pub fn draw_checked<Element: Key + Copy + Owned, S: ImplicitSet of Element>(
  set: S,
  size: Nat,
  count: Size,
  held: [Held<Element>],
  edit rng: Rng,
) -> List<Element> fails BadSet {
  proved require count <= size.value()
  claim if succeeds {
    result.size == count and result.all_distinct(element => element)
  }

  claim if succeeds {
    every element in result { set.has(element) }
  }

  claim if succeeds and has_no_repeats(held) {
    held.count(each => set.has(each.element)) <= size.value()
  }

  claim if succeeds and count == size.value() {
    every each in held {
      if set.has(each.element) { result.has(each.element) }
    }
  }

  drawn = draw_distinct(set, size, count, edit rng)

  // A set that's larger than it says would take more out of the sample than it puts back. Only a
  // small one can be found out, so the others are spared the search.
  if size.to_u64() is some(small) and small < drawn.size + held.size {
    if known_members(set, drawn, held).size > small { fail :too_many_elements }
  }

  drawn.into_list()
}

// Returns the elements that were drawn from a set, together with the held ones that it has.
fn known_members<Element: Key + Copy + Owned, S: ImplicitSet of Element>(
  set: S,
  drawn: Set<Element>,
  held: [Held<Element>],
) -> Set<Element> {
  claim every element in result { drawn.has(element) or set.has(element) }
  claim if has_no_repeats(held) { held.count(each => set.has(each.element)) <= result.size }
  claim if result.size <= drawn.size {
    every each in held {
      if set.has(each.element) { drawn.has(each.element) }
    }
  }

  var known = copy drawn
  for at, each in held {
    invariant every earlier in held[..at] {
      if set.has(earlier.element) { known.has(earlier.element) }
    }

    invariant known.size >= drawn.size
    invariant if known.size == drawn.size {
      every element in known { drawn.has(element) }
    }

    if set.has(each.element) { known.put(each.element) }
  }

  proof if has_no_repeats(held) {
    pigeonhole(held.filter(each => set.has(each.element)), each => each.element, known.keys())
  }

  known
}

// Returns `count` different elements of a set, in a random order.
fn draw_distinct<S: ImplicitSet>(set: S, size: Nat, count: Size, edit rng: Rng) -> Set<S.Element>
    fails BadSet {
  proved require count <= size.value()
  claim if succeeds {
    result.size == count and every element in result { set.has(element) }
  }

  claim if count <= 1 { never fails :too_few_elements }
  claim never fails :too_many_elements

  var drawn = Set<S.Element>()
  for found in 0..count {
    invariant drawn.size == found and every element in drawn { set.has(element) }

    element = draw_another(set, size, drawn, edit rng)
    drawn.put(element)
  }

  drawn
}

// Returns an element that hasn't been drawn yet. proofs/refusals.stet says when it may refuse
// the set.
pub fn draw_another<S: ImplicitSet>(
  set: S,
  size: Nat,
  drawn: Set<S.Element>,
  edit rng: Rng,
) -> S.Element fails BadSet {
  proved require drawn.size < size.value()
  claim if succeeds { set.has(result) and not drawn.has(result) }
  claim if drawn.is_empty() { never fails :too_few_elements }

  for tries in 0..draws_allowed(size, drawn.size) {
    invariant tries == 0 or not drawn.is_empty()

    element = set.draw(edit rng)
    if drawn.has(element) { continue }
    if not set.has(element) { fail :drew_outsider }
    return element
  }

  fail :too_few_elements
}

// A set is given this many times the draws that a new element should take on average. An honest
// one runs out with probability e^-64, and a dishonest one can't keep us waiting for ever.
const patience = 64

// A new element takes 1 + found / (size - found) draws on average, which is rounded up here.
fn draws_allowed(size: Nat, found: Size) -> Int {
  proved require found < size.value()
  claim result > 0 and 64 * size.value() <= result * (size.value() - found) <= 128 * size.value()

  small_size = size.to_u64() else return 2 * patience  // `found` is far less than half of it.
  patience * (2 + Int(u64(found) / (small_size - u64(found))))
}
