// The laws about targets, for any mix of calls with any sets. Each follows one name, while other
// targets come and go.

part of proved

pub data Examples { history: History, covered: List<Int>, missed: List<Int> }

// Whatever the sets answer, each covered example is in the target and in some accepted set. Each
// missed one is in the target and in no set that was accepted since it was watched, or in none at
// all if the earlier ones state their true sizes.
pub fn target_examples_of(
  calls: [Call],
  capacity: Capacity,
  seed: Int,
  name: Text,
  count: Size,
) -> Examples {
  claim if succeeds {
    result.history.watch is some(watch)
      and result.covered.all_distinct(element => element)
      and result.missed.all_distinct(element => element)
      and (every element in result.covered {
        watch.set.members.has(element) and is_covered(element, result.history.accepted)
      })
      and every element in result.missed {
        watch.set.members.has(element) and is_missed(element, watch, result.history.accepted)
      }
  }

  // All of a target that fits can be listed.
  claim if succeeds
      and result.history.watch is some(watch)
      and fits(watch, result.history.accepted) {
    truth = number_covered(watch, result.history.accepted)
    result.covered.size == min(count, truth)
      and result.missed.size == min(count, watch.set.members.size - truth)
  }

  (union, history) = make_calls(calls, capacity, seed, name)
  proof if union.targets.get(name) is some(target) and history.watch is some(watch) {
    count_probes(target, watch, history.accepted)
  }

  Examples {
    history,
    covered: union.covered_examples(name, count),
    missed: union.missed_examples(name, count),
  }
}

// Asking for fewer examples gives the first of those that asking for more would.
pub proof fn fewer_examples_come_first(union: Estimator<Int>, name: Text, few: Size, more: Size) {
  require union.targets.has(name), few <= more
  claim union.missed_examples(name, few).is_prefix_of(union.missed_examples(name, more))
  claim union.covered_examples(name, few).is_prefix_of(union.covered_examples(name, more))
}

pub data Counts { history: History, coverage: Coverage }

// A target that fits is counted exactly, whatever the later sets say. Given true sizes, nothing is
// called exact unless it's right.
pub fn coverage_of(
  calls: [Call],
  capacity: Capacity,
  seed: Int,
  name: Text,
  confidence: Confidence,
) -> Counts {
  claim if succeeds {
    accepted = result.history.accepted
    covered = result.coverage.covered
    result.history.watch is some(watch)
      and adds_up(result.coverage, watch.set.stated_size.value())
      and (if fits(watch, accepted) {
        covered.is_exact and is_just(covered, number_covered(watch, accepted))
      })
      and if covered.is_exact and states_true_size(watch.set) and state_true_sizes(accepted) {
        is_just(covered, number_covered(watch, accepted))
      }
  }

  (union, history) = make_calls(calls, capacity, seed, name)
  proof if union.targets.get(name) is some(target) and history.watch is some(watch) {
    count_probes(target, watch, history.accepted)
  }

  Counts { history, coverage: union.coverage(name, confidence) }
}

// The probes that are covered, and those that are missed, are no more than there truly are. Nor are
// the covered elements more than the union has.
proof fn count_probes(target: Target<Int>, watch: Watch, accepted: [AnySet]) {
  require tracks(target, watch, accepted)

  spec seen_covered = target.probes.filter(probe => probe.is_covered)
  spec seen_missed = target.probes.filter(probe => not probe.is_covered)
  spec covered = watch.set.members.filter(element => is_covered(element, accepted))
  spec missed = watch.set.members.filter(element => not is_covered(element, accepted))
  claim seen_covered.size <= number_covered(watch, accepted)
  claim if trusts_rightly(watch, accepted) {
    seen_missed.size <= watch.set.members.size - number_covered(watch, accepted)
  }

  claim if states_true_size(watch.set) {
    number_covered(watch, accepted) <= union_of(accepted).size
  }

  pigeonhole(seen_covered, probe => probe.element, covered)
  if trusts_rightly(watch, accepted) { pigeonhole(seen_missed, probe => probe.element, missed) }
  if states_true_size(watch.set) { pigeonhole(covered, element => element, union_of(accepted)) }
}

spec fn number_covered(watch: Watch, accepted: [AnySet]) -> Int {
  watch.set.members.count(element => is_covered(element, accepted))
}

// The target has no more elements than its capacity, and it and the earlier sets state true sizes.
spec fn fits(watch: Watch, accepted: [AnySet]) -> Bool {
  watch.set.members.size <= watch.capacity
    and states_true_size(watch.set)
    and trusts_rightly(watch, accepted)
}

spec fn is_missed(element: Int, watch: Watch, accepted: [AnySet]) -> Bool {
  (every at, set in accepted { at < watch.earlier or not set.members.has(element) })
    and if trusts_rightly(watch, accepted) { not is_covered(element, accepted) }
}

// The sets that came before the target state their true sizes.
spec fn trusts_rightly(watch: Watch, accepted: [AnySet]) -> Bool {
  every at, set in accepted { at >= watch.earlier or states_true_size(set) }
}
