// Keeps track of which elements of a target are covered.
//
// The union's sample may have nothing in a small target, so each has a sample of its own. That's
// drawn once, and every later set is tested on it.

import big { Nat }
import ./sets { ImplicitSet }

pub data Probe<Element: Owned> { element: Element, is_covered: Bool }

// The probes are different elements of the target, in a random order.
pub type Target<Element: Key + Copy + Owned> {
  pub readonly size: Nat,
  pub readonly probes: List<Probe<Element>>,
}
  claim @probes.size <= @size.value()
  claim if @size.value() > 0 { @probes.size > 0 }

// Starts a target from its sample, and the elements that are covered so far.
pub fn Target.new(size: Nat, elements: [Element], covered: Set<Element>) -> Target<Element> {
  proved require elements.size <= size.value(), if size.value() > 0 { elements.size > 0 }
  claim result.size == size and result.elements() == elements
  claim every probe in result.probes { probe.is_covered == covered.has(probe.element) }

  Target {
    size,
    probes: elements.map(element => Probe { element, is_covered: covered.has(element) }),
  }
}

// Marks the probes that are in a set.
pub fn Target.cover<Element: Key + Copy + Owned, S: ImplicitSet of Element>(edit self, set: S) {
  claim @is_after(old self, set)

  for edit probe in @probes {
    if not probe.is_covered and set.has(probe.element) { probe.is_covered = true }
  }
}

// Returns up to `count` of the covered probes, or of the missed ones. They're in a random order, so
// the first few are an even choice.
pub fn Target.examples(self, is_covered: Bool, count: Size) -> List<Element> {
  spec all = @probes.filter(probe => probe.is_covered == is_covered).map(probe => probe.element)
  claim result.is_prefix_of(all)
  claim result.size == min(count, @probes.count(probe => probe.is_covered == is_covered))
  claim if @elements().all_distinct(element => element) { result.all_distinct(element => element) }
  claim every element in result {
    any probe in @probes { probe.element == element and probe.is_covered == is_covered }
  }

  var elements = @probes.filter(probe => probe.is_covered == is_covered).map(probe => probe.element)
  elements.truncate(count)
  elements
}

pub spec fn Target.elements(self) -> [Element] { @probes.map(probe => probe.element) }

// This target is what `before` becomes when a set is added.
pub spec fn Target.is_after<Element: Key + Copy + Owned, S: ImplicitSet of Element>(
  self,
  before: Target<Element>,
  set: S,
) -> Bool {
  @size == before.size and @probes.size == before.probes.size and every at, probe in before.probes {
    @probes[at].element == probe.element
      and @probes[at].is_covered == (probe.is_covered or set.has(probe.element))
  }
}
