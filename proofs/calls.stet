// Makes any mix of calls with any sets, and keeps the history that the laws are stated in. Each
// step shows that one kind of call keeps `follows` true of the union, and `tracks` of a target.

part of proved

pub type Call = add(AnySet) | watch(Text, AnySet, Capacity) | drop(Text) | set_capacity(Capacity)

// A target as it was given, and the number of sets that had been accepted by then.
pub data Watch { set: AnySet, capacity: Capacity, earlier: Size }

// The sets that were accepted, the target that has the name at the end, if any, and the last
// capacity that the union accepted.
pub data History { accepted: List<AnySet>, watch: Watch?, capacity: Capacity }

// Makes each call in turn, and goes on after one that fails. The history follows the target that
// has `name`, while others come and go.
fn make_calls(
  calls: [Call],
  capacity: Capacity,
  seed: Int,
  name: Text,
) -> (Estimator<Int>, History) {
  claim follows(result.0, result.1.accepted)
  claim tracks(result.0.targets.get(name), result.1.watch, result.1.accepted)
  claim result.0.capacity == result.1.capacity

  var union = Estimator<Int>.new(capacity, seed), accepted = List<AnySet>(), watch: Watch? = none
  var current = capacity
  for call in calls {
    invariant follows(union, accepted) and tracks(union.targets.get(name), watch, accepted)

    match call {
      :add(set) => {
        add_step(edit union, set, accepted, name, watch) catch _ { continue }
        accepted.push(set)
      }
      :watch(other, set, room) => {
        watch_step(edit union, other, set, room, accepted) catch _ { continue }
        if other == name {
          watch = Watch { set, capacity: room, earlier: accepted.size }
        }
      }
      :drop(other) => {
        union.drop_target(other) catch _ { continue }
        if other == name { watch = none }
      }
      :set_capacity(room) => {
        set_capacity_step(edit union, room, accepted) catch _ { continue }
        current = room
      }
    }
  }

  (union, History { accepted, watch, capacity: current })
}

fn add_step(
  edit union: Estimator<Int>,
  set: AnySet,
  accepted: [AnySet],
  name: Text,
  watch: Watch?,
) {
  proved require follows(union, accepted), tracks(union.targets.get(name), watch, accepted)
  claim union.capacity == old union.capacity
  claim if succeeds { follows(union, accepted + [set]) } else { follows(union, accepted) }
  claim if succeeds { tracks(union.targets.get(name), watch, accepted + [set]) }
  claim if fails {
    identical(union.targets, old union.targets) and union.halvings == old union.halvings
  }

  claim if succeeds and state_true_sizes(accepted + [set]) {
    (union.halvings == 0)
      == (old union.halvings == 0 and union_of(accepted + [set]).size <= union.capacity)
  }

  spec before = union_of(accepted)
  proof if state_true_sizes(accepted) and states_true_size(set) {
    count_outside(union, before, set)
  }

  prove union_of(accepted + [set]) == with_set(before, set)
  union.add(set)
}

fn watch_step(
  edit union: Estimator<Int>,
  name: Text,
  set: AnySet,
  capacity: Capacity,
  accepted: [AnySet],
) {
  proved require follows(union, accepted)
  claim follows(union, accepted) and union.has_same_union(old union)
  claim if fails { identical(union, old union) }
  claim every other: Text {
    other == name or identical(union.targets.get(other), (old union.targets).get(other))
  }

  claim if succeeds {
    tracks(union.targets.get(name), Watch { set, capacity, earlier: accepted.size }, accepted)
  }

  // At the full rate, the sample is as large as the union, so it has every element.
  proof if state_true_sizes(accepted) {
    pigeonhole(union.held, each => each.element, union_of(accepted))
  }

  union.watch(name, set, capacity)
}

fn set_capacity_step(edit union: Estimator<Int>, capacity: Capacity, accepted: [AnySet]) {
  proved require follows(union, accepted)
  claim follows(union, accepted) and identical(union.targets, old union.targets)
  claim union.capacity == if succeeds { capacity } else { old union.capacity }

  union.set_capacity(capacity)
}

// The held elements that the set misses are among those of the union that it misses, and at the
// full rate they're all of them.
proof fn count_outside(union: Estimator<Int>, before: [Int], set: AnySet) {
  require before.all_distinct(element => element),
    describes(union, before),
    has_no_repeats(union.held),
    every each in union.held { before.has(each.element) }

  spec held_outside = union.held.filter(each => not set.members.has(each.element))
  spec all_outside = before.filter(element => not set.members.has(element))
  claim held_outside.size <= all_outside.size
  claim if union.halvings == 0 { held_outside.size == all_outside.size }
  claim before.size <= with_set(before, set).size

  pigeonhole(union.held, each => each.element, before)
  pigeonhole(held_outside, each => each.element, all_outside)
  prove if union.halvings == 0 { all_outside.size <= held_outside.size } by {
    pigeonhole(all_outside, element => element, held_outside.map(each => each.element))
  }

  pigeonhole(before, element => element, with_set(before, set))
}

// How an estimator stands to the sets that it has accepted.
spec fn follows(union: Estimator<Int>, accepted: [AnySet]) -> Bool {
  has_no_repeats(union.held)
    and (every each in union.held { is_covered(each.element, accepted) })
    and (every set in accepted { set.stated_size.value() <= union.least_size.value() })
    and (if union.halvings == 0 { union.least_size.value() <= union.held.size })
    and union.total_size.value() == accepted.sum(set => set.stated_size.value())
    and if state_true_sizes(accepted) { describes(union, union_of(accepted)) }
}

// What an estimator knows for certain about the size of the union, whose elements are `all`.
spec fn describes(union: Estimator<Int>, all: [Int]) -> Bool {
  union.least_size.value() <= all.size <= union.total_size.value()
    and if union.halvings == 0 { all.size == union.held.size }
}

// How what's held under a name stands to the target that was given, and to the accepted sets.
spec fn tracks(held: Target<Int>?, given: Watch?, accepted: [AnySet]) -> Bool {
  target = held else return given is none
  watch = given else return false
  watch.earlier <= accepted.size
    and target.size == watch.set.stated_size
    and target.probes.size == min(watch.set.stated_size.value(), watch.capacity)
    and target.elements().all_distinct(element => element)
    and every probe in target.probes {
      watch.set.members.has(probe.element)
        and if probe.is_covered {
          is_covered(probe.element, accepted)
        } else {
          is_missed(probe.element, watch, accepted)
        }
    }
}
