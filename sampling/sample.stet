// The steps that keep the union's sample, which is a list of held elements.

import random { Rng }
import ./depths { Depth }
import ./sets { ImplicitSet }

// The most elements that a sample may hold. Memory is only used for those that it does hold.
pub type Capacity = Int where 1 <= it <= Size.max_items()

pub data Held<Element: Owned> { element: Element, depth: Depth }

// Puts a set's fresh samples in place of the held ones that it covers. Keeping both would give an
// element another chance of being held for each set that it's in.
pub fn replace_covered<S: ImplicitSet>(
  edit held: List<Held<S.Element>>,
  set: S,
  take fresh: List<Held<S.Element>>,
) {
  claim identical(held, (old held).filter(each => not set.has(each.element)) + old fresh)
  claim every each in held { (old held).has(each) or (old fresh).has(each) }
  claim held.size <= old held.size + old fresh.size
  claim if has_no_repeats(old held)
      and has_no_repeats(old fresh)
      and every each in old fresh { set.has(each.element) } {
    has_no_repeats(held)
  }

  claim every each in old held {
    if not set.has(each.element) or holds(old fresh, each.element) { holds(held, each.element) }
  }

  held.retain(each => not set.has(each.element))
  held.append(fresh)
}

// Halves the rate until the sample fits, and returns the new number of halvings.
pub fn thin<Element: Key + Owned>(
  edit held: List<Held<Element>>,
  halvings: Size,
  capacity: Capacity,
) -> Size {
  proved require every each in held { each.depth >= halvings }
  claim terminates
  claim held.size <= capacity and result >= halvings
  claim identical(held, (old held).filter(each => each.depth >= result))
  claim held.size <= old held.size and every each in held { each.depth >= result }
  claim if result > halvings { old held.size > capacity } else { identical(held, old held) }
  claim if has_no_repeats(old held) { has_no_repeats(held) }

  // With one halving fewer, it would have overflowed.
  claim if result > halvings {
    (old held).count(each => each.depth >= result - 1) > capacity
  }

  var needed = halvings
  while held.size > capacity {
    decreases held.size
    invariant needed >= halvings
    invariant identical(held, (old held).filter(each => each.depth >= needed))
    invariant needed == halvings or (old held).count(each => each.depth >= needed - 1) > capacity

    // The halvings that wouldn't drop anything are skipped, since there may be thousands.
    shallowest = held.min_by(each => each.depth) else panic("an overfull sample isn't empty")
    proof thinning_twice(old held, needed, shallowest.depth)
    proof thinning_twice(old held, needed, shallowest.depth + 1)
    needed = shallowest.depth + 1
    held.retain(each => each.depth >= needed)
  }

  needed
}

proof fn thinning_twice<Element: Owned>(held: [Held<Element>], first: Int, second: Int) {
  require first <= second
  claim identical(
    held.filter(each => each.depth >= first).filter(each => each.depth >= second),
    held.filter(each => each.depth >= second),
  )
}

// `Rng.sample` takes no time over the elements that it doesn't pick, but each pick costs as much as
// copying about 7 to 25 points, or more Ints. So from about one element in this many, it's quicker
// to copy them all. Both ways pick the same elements, so this only affects the time.
const copies_per_pick = 16

// Returns `count` of the held elements, or all if there are fewer, in a random order. The sample is
// in the order of the stream, so its first few would favor the oldest sets.
pub fn pick_evenly<Element: Key + Copy + Owned>(
  held: [Held<Element>],
  count: Size,
  edit rng: Rng,
) -> List<Element> {
  if count < held.size / copies_per_pick {
    return rng.sample(held, count).map(each => each.element)
  }

  var elements = held.map(each => each.element)
  for at in 0..min(count, elements.size) { elements.swap(at, at + rng.below(elements.size - at)) }
  elements.truncate(count)
  elements
}

// Returns the held elements that a set has.
pub fn held_members<Element: Key + Copy + Owned, S: ImplicitSet of Element>(
  set: S,
  held: [Held<Element>],
) -> Set<Element> {
  claim every element: Element {
    result.has(element) == (set.has(element) and holds(held, element))
  }

  Set.of(held.filter(each => set.has(each.element)).map(each => each.element))
}

pub spec fn holds<Element: Key + Owned>(held: [Held<Element>], element: Element) -> Bool {
  held.map(each => each.element).has(element)
}

pub spec fn has_no_repeats<Element: Key + Owned>(held: [Held<Element>]) -> Bool {
  held.all_distinct(each => each.element)
}
