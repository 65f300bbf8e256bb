// The sweep's invariants, why each step keeps them, and why it only fails for an item's own
// changes.
part of sweep

// Whether `known` has the right fate for every item that comes to this distance.
spec fn known_is_right<K: Key + Copy + Owned, C: Copy + Owned, D: Ordered + Copy>(
  known: Known<K, C>,
  starts: [Start<K>],
  outward: [Step<K, D, C>],
  distance: Int,
) -> Bool {
  0 <= distance <= outward.size
    and (has_tie(outward, distance) or known.is_between_turns())
    and (every key: K {
      if is_held(starts, outward, distance, key) {
        identical(known.fate(key), fate(outward[..distance], key))
      }
    })
    and every key: K {
      if has_tie(outward, distance) and is_moved_to(starts, outward, distance, key) {
        identical(known.moved_fate(key), fate(outward[..run_start(outward[..distance])], key))
      }
    }
}

spec fn found_are_right<K: Key + Copy + Owned, D: Ordered + Copy, C: Copy + Owned>(
  found: [Route<K, C>?],
  starts: [Start<K>],
  outward: [Step<K, D, C>],
  distance: Int,
) -> Bool {
  every at, start in starts {
    if at < found.size and start.distance <= distance <= outward.size {
      identical(
        (found[at] else untouched<K, C>(start.key)).fate(),
        fate(outward[..start.distance], start.key),
      )
    }
  }
}

spec fn found_are_composed<K: Owned, C: Copy + Owned, E>(
  found: [Route<K, C>?],
  may_regroup: Bool,
  compose: fn(C, C) -> C fails E,
) -> Bool {
  every entry in found {
    if entry is some(route) { route.is_composed(may_regroup, compose) }
  }
}

proof fn taken_step_is_right<K: Key + Copy + Owned, C: Copy + Owned, D: Ordered + Copy>(
  known: Known<K, C>,
  starts: [Start<K>],
  outward: [Step<K, D, C>],
  distance: Int,
) {
  require 0 <= distance < outward.size
  claim if known_is_right(known, starts, outward, distance)
      and is_reached(starts, outward, distance)
      and outward[distance].action is :ordinary(passage) {
    identical(
      known.fate_through(outward[distance].adjustment, passage),
      fate(outward[..distance + 1], passage.from),
    )
  }
}

proof fn ordinary_keeps_right<K: Key + Copy + Owned, C: Copy + Owned, D: Ordered + Copy>(
  before: Known<K, C>,
  after: Known<K, C>,
  starts: [Start<K>],
  outward: [Step<K, D, C>],
  distance: Int,
  passage: Passage<K, C>,
) {
  require 0 <= distance < outward.size, identical(outward[distance].action, :ordinary(passage))
  claim if known_is_right(before, starts, outward, distance)
      and after.follows_ordinary(
        before,
        outward[distance].adjustment,
        passage,
        is_reached(starts, outward, distance),
        has_tie(outward, distance + 1),
      ) {
    known_is_right(after, starts, outward, distance + 1)
  }

  taken_step_is_right(before, starts, outward, distance)
}

proof fn general_keeps_right<K: Key + Copy + Owned, C: Copy + Owned, D: Ordered + Copy>(
  before: Known<K, C>,
  after: Known<K, C>,
  starts: [Start<K>],
  outward: [Step<K, D, C>],
  distance: Int,
  change: C?,
  spared: [K],
) {
  require 0 <= distance < outward.size
  require outward[distance].action is :general(own, _) and identical(own, change)
  require every key: K { spared.has(key) == is_spared(starts, outward, distance, key) }
  claim if known_is_right(before, starts, outward, distance)
      and after.follows_general(before, outward[distance].adjustment, change, spared) {
    known_is_right(after, starts, outward, distance + 1)
  }
}

// If the changes from a key that's held can't be composed, nor can those of the item that holds it.
proof fn defeat_reaches_a_start<K: Key + Copy, D: Ordered + Copy, C: Copy + Owned, E>(
  starts: [Start<K>],
  outward: [Step<K, D, C>],
  distance: Int,
  key: K,
  may_regroup: Bool,
  compose: fn(C, C) -> C fails E,
) {
  require 0 <= distance <= outward.size, every start in starts { start.distance <= outward.size }
  decreases outward.size - distance

  spec is_defeated = any start in starts {
    fate(outward[..start.distance], start.key).defeats(may_regroup, compose)
  }

  claim if is_held(starts, outward, distance, key)
      and fate(outward[..distance], key).defeats(may_regroup, compose) {
    is_defeated
  }

  claim if is_moved_to(starts, outward, distance, key)
      and distance < outward.size
      and fate(outward[..run_start(outward[..distance + 1])], key).defeats(may_regroup, compose) {
    is_defeated
  }

  if outward.get(distance) is some(step) {
    defeat_reaches_a_start(starts, outward, distance + 1, key, may_regroup, compose)
    if step.action is :general(change, _) {
      defeat_goes_outward(
        fate(outward[..distance], key),
        step.adjustment,
        change,
        may_regroup,
        compose,
      )
    }

    if step.action is :ordinary(passage) {
      onward = fate(outward[..run_start(outward[..distance + 1])], passage.to)
      defeat_goes_outward(onward, step.adjustment, passage.change, may_regroup, compose)
      defeat_reaches_a_start(starts, outward, distance + 1, passage.from, may_regroup, compose)
    }
  }
}

// The same, for every key that's held just beyond the step at this distance.
proof fn defeats_reach_a_start<K: Key + Copy, D: Ordered + Copy, C: Copy + Owned, E>(
  starts: [Start<K>],
  outward: [Step<K, D, C>],
  distance: Int,
  may_regroup: Bool,
  compose: fn(C, C) -> C fails E,
) {
  require 0 <= distance < outward.size, every start in starts { start.distance <= outward.size }
  claim every key: K {
    if is_held(starts, outward, distance + 1, key)
        and fate(outward[..distance + 1], key).defeats(may_regroup, compose) {
      any start in starts {
        fate(outward[..start.distance], start.key).defeats(may_regroup, compose)
      }
    }
  } by {
    defeat_reaches_a_start(starts, outward, distance + 1, key, may_regroup, compose)
  }
}
