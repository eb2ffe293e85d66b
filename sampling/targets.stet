// Keeps track of which elements of a target are covered.
//
// The union's sample may have nothing in a small target, so each has a sample of its own. That's
// drawn once, and every later set is tested on it.

import big { Nat }
import ./sets { ImplicitSet }

pub data Probe<Element: Owned> { element: Element, is_covered: Bool }

// The probes are different elements of the target, in a random order.
pub type Target<Element: Key + Copy + Owned> {
  pub readonly size: Nat,
  pub readonly probes: List<Probe<Element>>,

  // Where the search for each kind of example starts. It's the end if there's none of that kind.
  first_covered: Size,
  first_missed: Size,
}
  claim is_first(@probes, @first_covered, true) and is_first(@probes, @first_missed, false)
  claim @probes.size <= @size.value()
  claim if @size.value() > 0 { @probes.size > 0 }

// Starts a target from its sample, and the elements that are covered so far.
pub fn Target.new(size: Nat, elements: [Element], covered: Set<Element>) -> Target<Element> {
  proved require elements.size <= size.value(), if size.value() > 0 { elements.size > 0 }
  claim result.size == size and result.elements() == elements
  claim every probe in result.probes { probe.is_covered == covered.has(probe.element) }

  probes = elements.map(element => Probe { element, is_covered: covered.has(element) })
  Target {
    size,
    first_covered: find_next(probes, from: 0, is_covered: true),
    first_missed: find_next(probes, from: 0, is_covered: false),
    probes,
  }
}

// Returns the position of the next probe that's covered, or missed, or else the end.
fn find_next<Element: Owned>(probes: [Probe<Element>], from: Size, is_covered: Bool) -> Size {
  claim if from <= probes.size and every at in 0..from { probes[at].is_covered != is_covered } {
    is_first(probes, result, is_covered)
  }

  for at in from..probes.size {
    if probes[at].is_covered == is_covered { return at }
  }

  probes.size
}

// This loop is kept out of `add`, so that a proof can compare two adds with different targets.
pub fn cover_targets<Element: Key + Copy + Owned, S: ImplicitSet of Element>(
  edit watched: Map<Text, Target<Element>>,
  set: S,
) {
  for _, edit target in watched { target.cover(set) }
}

// Marks the probes that are in a set.
pub fn Target.cover<Element: Key + Copy + Owned, S: ImplicitSet of Element>(edit self, set: S) {
  claim @is_after(old self, set)

  var has_changed = false
  for edit probe in @probes {
    invariant has_changed or identical(@probes, old @probes)

    if not probe.is_covered and set.has(probe.element) {
      probe.is_covered = true
      has_changed = true
    }
  }

  // Keeping these up to date inside the loop cost an add up to 9% more instructions, so they're
  // searched for afterward. Any probe may now be the first covered, but none goes back to missed.
  if has_changed {
    @first_covered = find_next(@probes, from: 0, is_covered: true)
    @first_missed = find_next(@probes, from: @first_missed, is_covered: false)
  }
}

// Returns up to `count` of the covered probes, or of the missed ones. They're in a random order, so
// the first few are an even choice.
pub fn Target.examples(self, is_covered: Bool, count: Size) -> List<Element> {
  spec all = @probes.filter(probe => probe.is_covered == is_covered).map(probe => probe.element)
  claim result.is_prefix_of(all)
  claim result.size == min(count, @probes.count(probe => probe.is_covered == is_covered))
  claim if @elements().all_distinct(element => element) { result.all_distinct(element => element) }
  claim every element in result {
    any probe in @probes { probe.element == element and probe.is_covered == is_covered }
  }

  first = if is_covered { @first_covered } else { @first_missed }

  // This is proved, but an importer's release doesn't find that, so it's tested as well.
  prove first <= @probes.size
  if first > @probes.size { panic("a search starts among the probes, or at their end") }

  var elements = List<Element>()
  for probe in @probes[first..] {
    if elements.size == count { break }
    if probe.is_covered == is_covered { elements.push(probe.element) }
  }

  elements
}

spec fn is_first<Element: Owned>(probes: [Probe<Element>], first: Int, is_covered: Bool) -> Bool {
  0 <= first <= probes.size
    and (every at in 0..first { probes[at].is_covered != is_covered })
    and (first == probes.size or probes[first].is_covered == is_covered)
}

pub spec fn Target.elements(self) -> [Element] { @probes.map(probe => probe.element) }

// This target is what `before` becomes when a set is added.
pub spec fn Target.is_after<Element: Key + Copy + Owned, S: ImplicitSet of Element>(
  self,
  before: Target<Element>,
  set: S,
) -> Bool {
  @size == before.size and @probes.size == before.probes.size and every at, probe in before.probes {
    @probes[at].element == probe.element
      and @probes[at].is_covered == (probe.is_covered or set.has(probe.element))
  }
}
