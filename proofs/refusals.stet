// The laws about why a set is refused.

part of proved

// A set is refused if it's seen to have more members than it says. Otherwise only `draw_another`
// can refuse it, and that's told the set's own size.
pub fn add_any_set(edit union: Estimator<Int>, set: AnySet) fails BadSet {
  claim if fails :too_many_elements {
    any draws.known_members<Int, AnySet> returned known {
      known.size > set.stated_size.value() and every element in known { set.members.has(element) }
    }
  }

  claim if fails problem { problem == :too_many_elements or draw_another failed problem }
  claim before draw_another(size: stated) { stated == set.stated_size }

  // An empty set is accepted, and isn't asked for an element that it couldn't give.
  claim if set.stated_size.is_zero() and set.members.is_empty() {
    succeeds and AnySet.draw never called
  }

  union.add(set)
}

// This only refuses a set for what it drew: an element that it doesn't have, or nothing but repeats
// for 64 times as long as a new element should take, which is size / (size - drawn.size) draws.
pub fn draw_from_any_set(set: AnySet, size: Nat, drawn: Set<Int>, edit rng: Rng) -> Int
    fails BadSet {
  proved require drawn.size < size.value()
  claim if fails :drew_outsider {
    any AnySet.draw returned element { not set.members.has(element) }
  }

  claim if fails :too_few_elements {
    AnySet.draw.calls.size * (size.value() - drawn.size) >= 64 * size.value()
      and every AnySet.draw returned element { drawn.has(element) }
  }

  // A set that only repeats itself can't keep us waiting.
  claim AnySet.draw.calls.size * (size.value() - drawn.size) <= 128 * size.value()

  draw_another(set, size, drawn, edit rng)
}

// A set that only draws its own elements is never blamed for an outsider. It could still repeat
// itself by bad luck, but not if a single draw is enough for all of its members.
pub fn add_honest_set(edit union: Estimator<Int>, set: AnySet) fails BadSet {
  proved require every element in set.draws { set.members.has(element) }
  claim never fails :drew_outsider
  claim if set.members.size <= set.stated_size.value() <= 1 { succeeds }

  union.add(set)
}

pub fn add_box(edit union: Estimator<Point>, box: GridBox) fails BadSet {
  claim terminates
  claim never fails :drew_outsider

  union.add(box)
}

pub fn add_pattern(edit union: Estimator<Bits>, pattern: Pattern) fails BadSet {
  claim terminates
  claim never fails :drew_outsider

  union.add(pattern)
}
