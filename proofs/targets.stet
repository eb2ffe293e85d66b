// The laws about targets, for any mix of calls with any sets. Each follows one name, while other
// targets come and go.

part of proved

pub type Call = add(AnySet) | watch(Text, AnySet, Capacity) | drop(Text) | set_capacity(Capacity)

// A target as it was given, and the number of sets that had been accepted by then.
pub data Watch { set: AnySet, capacity: Capacity, earlier: Size }

// The sets that were accepted, the target that has the name at the end, if any, and the last
// capacity that the union accepted.
pub data History { accepted: List<AnySet>, watch: Watch?, capacity: Capacity }

pub data Examples { history: History, covered: List<Int>, missed: List<Int> }

// Whatever the sets answer, each covered example is in the target and in some accepted set. Each
// missed one is in the target and in no set that was accepted since it was watched, or in none at
// all if the earlier ones state their true sizes.
pub fn target_examples_of(
  calls: [Call],
  capacity: Capacity,
  seed: Int,
  name: Text,
  count: Size,
) -> Examples {
  claim if succeeds {
    result.history.watch is some(watch)
      and result.covered.all_distinct(element => element)
      and result.missed.all_distinct(element => element)
      and (every element in result.covered {
        watch.set.members.has(element) and is_covered(element, result.history.accepted)
      })
      and every element in result.missed {
        watch.set.members.has(element) and is_missed(element, watch, result.history.accepted)
      }
  }

  // All of a target that fits can be listed.
  claim if succeeds
      and result.history.watch is some(watch)
      and fits(watch, result.history.accepted) {
    truth = number_covered(watch, result.history.accepted)
    result.covered.size == min(count, truth)
      and result.missed.size == min(count, watch.set.members.size - truth)
  }

  (union, history) = make_calls(calls, capacity, seed, name)
  proof if union.targets.get(name) is some(target) and history.watch is some(watch) {
    count_probes(target, watch, history.accepted)
  }

  Examples {
    history,
    covered: union.covered_examples(name, count),
    missed: union.missed_examples(name, count),
  }
}

// Asking for fewer examples gives the first of those that asking for more would.
pub proof fn fewer_examples_come_first(union: Estimator<Int>, name: Text, few: Size, more: Size) {
  require union.targets.has(name), few <= more
  claim union.missed_examples(name, few).is_prefix_of(union.missed_examples(name, more))
  claim union.covered_examples(name, few).is_prefix_of(union.covered_examples(name, more))
}

pub data Counts { history: History, coverage: Coverage }

// A target that fits is counted exactly, whatever the later sets say. Given true sizes, nothing is
// called exact unless it's right.
pub fn coverage_of(
  calls: [Call],
  capacity: Capacity,
  seed: Int,
  name: Text,
  confidence: Confidence,
) -> Counts {
  claim if succeeds {
    accepted = result.history.accepted
    covered = result.coverage.covered
    result.history.watch is some(watch)
      and adds_up(result.coverage, watch.set.stated_size.value())
      and (if fits(watch, accepted) {
        covered.is_exact and is_just(covered, number_covered(watch, accepted))
      })
      and if covered.is_exact and states_true_size(watch.set) and state_true_sizes(accepted) {
        is_just(covered, number_covered(watch, accepted))
      }
  }

  (union, history) = make_calls(calls, capacity, seed, name)
  proof if union.targets.get(name) is some(target) and history.watch is some(watch) {
    count_probes(target, watch, history.accepted)
  }

  Counts { history, coverage: union.coverage(name, confidence) }
}

// Two estimators that differ only in their targets still do after each is given a set, which both
// accept or both refuse for the same reason. Their answers about the union are the same.
pub fn add_to_both(
  edit one: Estimator<Int>,
  edit other: Estimator<Int>,
  set: AnySet,
) -> (BadSet?, BadSet?) {
  proved require one.has_same_union(other)
  claim result.0 == result.1 and one.has_same_union(other)

  (add_refusal(edit one, set), add_refusal(edit other, set))
}

pub proof fn answers_ignore_targets(
  one: Estimator<Int>,
  other: Estimator<Int>,
  confidence: Confidence,
  count: Size,
) {
  require one.has_same_union(other)
  claim one.estimate(confidence) == other.estimate(confidence)
  claim one.examples(count) == other.examples(count)
}

inline fn add_refusal(edit union: Estimator<Int>, set: AnySet) -> BadSet? {
  union.add(set) catch problem { return problem }
  none
}

// Makes each call in turn, and goes on after one that fails.
fn make_calls(
  calls: [Call],
  capacity: Capacity,
  seed: Int,
  name: Text,
) -> (Estimator<Int>, History) {
  claim follows(result.0, result.1.accepted)
  claim tracks(result.0.targets.get(name), result.1.watch, result.1.accepted)
  claim result.0.capacity == result.1.capacity

  var union = Estimator<Int>.new(capacity, seed), accepted = List<AnySet>(), watch: Watch? = none
  var current = capacity
  for call in calls {
    invariant follows(union, accepted) and tracks(union.targets.get(name), watch, accepted)

    match call {
      :add(set) => {
        add_step(edit union, set, accepted, name, watch) catch _ { continue }
        accepted.push(set)
      }
      :watch(other, set, room) => {
        watch_step(edit union, other, set, room, accepted) catch _ { continue }
        if other == name {
          watch = Watch { set, capacity: room, earlier: accepted.size }
        }
      }
      :drop(other) => {
        union.drop_target(other) catch _ { continue }
        if other == name { watch = none }
      }
      :set_capacity(room) => {
        set_capacity_step(edit union, room, accepted) catch _ { continue }
        current = room
      }
    }
  }

  (union, History { accepted, watch, capacity: current })
}

fn add_step(
  edit union: Estimator<Int>,
  set: AnySet,
  accepted: [AnySet],
  name: Text,
  watch: Watch?,
) {
  proved require follows(union, accepted), tracks(union.targets.get(name), watch, accepted)
  claim union.capacity == old union.capacity
  claim if succeeds { follows(union, accepted + [set]) } else { follows(union, accepted) }
  claim if succeeds { tracks(union.targets.get(name), watch, accepted + [set]) }
  claim if fails {
    identical(union.targets, old union.targets) and union.halvings == old union.halvings
  }

  claim if succeeds and state_true_sizes(accepted + [set]) {
    (union.halvings == 0)
      == (old union.halvings == 0 and union_of(accepted + [set]).size <= union.capacity)
  }

  spec before = union_of(accepted)
  proof if state_true_sizes(accepted) and states_true_size(set) {
    count_outside(union, before, set)
  }

  prove union_of(accepted + [set]) == with_set(before, set)
  union.add(set)
}

fn watch_step(
  edit union: Estimator<Int>,
  name: Text,
  set: AnySet,
  capacity: Capacity,
  accepted: [AnySet],
) {
  proved require follows(union, accepted)
  claim follows(union, accepted) and union.has_same_union(old union)
  claim if fails { identical(union, old union) }
  claim every other: Text {
    other == name or identical(union.targets.get(other), (old union.targets).get(other))
  }

  claim if succeeds {
    tracks(union.targets.get(name), Watch { set, capacity, earlier: accepted.size }, accepted)
  }

  // At the full rate, the sample is as large as the union, so it has every element.
  proof if state_true_sizes(accepted) {
    pigeonhole(union.held, each => each.element, union_of(accepted))
  }

  union.watch(name, set, capacity)
}

// The probes that are covered, and those that are missed, are no more than there truly are. Nor are
// the covered elements more than the union has.
proof fn count_probes(target: Target<Int>, watch: Watch, accepted: [AnySet]) {
  require tracks(target, watch, accepted)

  spec seen_covered = target.probes.filter(probe => probe.is_covered)
  spec seen_missed = target.probes.filter(probe => not probe.is_covered)
  spec covered = watch.set.members.filter(element => is_covered(element, accepted))
  spec missed = watch.set.members.filter(element => not is_covered(element, accepted))
  claim seen_covered.size <= number_covered(watch, accepted)
  claim if trusts_rightly(watch, accepted) {
    seen_missed.size <= watch.set.members.size - number_covered(watch, accepted)
  }

  claim if states_true_size(watch.set) {
    number_covered(watch, accepted) <= union_of(accepted).size
  }

  pigeonhole(seen_covered, probe => probe.element, covered)
  if trusts_rightly(watch, accepted) { pigeonhole(seen_missed, probe => probe.element, missed) }
  if states_true_size(watch.set) { pigeonhole(covered, element => element, union_of(accepted)) }
}

spec fn number_covered(watch: Watch, accepted: [AnySet]) -> Int {
  watch.set.members.count(element => is_covered(element, accepted))
}

// The target has no more elements than its capacity, and it and the earlier sets state true sizes.
spec fn fits(watch: Watch, accepted: [AnySet]) -> Bool {
  watch.set.members.size <= watch.capacity
    and states_true_size(watch.set)
    and trusts_rightly(watch, accepted)
}

spec fn is_just(estimate: Estimate, truth: Int) -> Bool {
  estimate.low.value() == truth
    and estimate.size.value() == truth
    and estimate.high.value() == truth
}

// How what's held under a name stands to the target that was given, and to the accepted sets.
spec fn tracks(held: Target<Int>?, given: Watch?, accepted: [AnySet]) -> Bool {
  target = held else return given is none
  watch = given else return false
  watch.earlier <= accepted.size
    and target.size == watch.set.stated_size
    and target.probes.size == min(watch.set.stated_size.value(), watch.capacity)
    and target.elements().all_distinct(element => element)
    and every probe in target.probes {
      watch.set.members.has(probe.element)
        and if probe.is_covered {
          is_covered(probe.element, accepted)
        } else {
          is_missed(probe.element, watch, accepted)
        }
    }
}

spec fn is_missed(element: Int, watch: Watch, accepted: [AnySet]) -> Bool {
  (every at, set in accepted { at < watch.earlier or not set.members.has(element) })
    and if trusts_rightly(watch, accepted) { not is_covered(element, accepted) }
}

// The sets that came before the target state their true sizes.
spec fn trusts_rightly(watch: Watch, accepted: [AnySet]) -> Bool {
  every at, set in accepted { at >= watch.earlier or states_true_size(set) }
}
