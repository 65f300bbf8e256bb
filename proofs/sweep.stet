// The terms that the sweep's helpers and invariants are described in.
part of sweep

spec fn are_grouped<K>(starts: [Start<K>], groups: [List<Size>]) -> Bool {
  (every at, start in starts {
    start.distance < groups.size and groups[start.distance].has(at)
  })
    and every distance, group in groups {
      every at in group { at < starts.size and starts[at].distance == distance }
    }
}

// Whether some item has this key at this distance from the target, and is free to take a step.
spec fn is_held<K: Key, D: Ordered, C>(
  starts: [Start<K>],
  outward: [Step<K, D, C>],
  distance: Int,
  key: K,
) -> Bool {
  decreases (max(outward.size - distance, 0), 3)

  (any start in starts { start.distance == distance and start.key == key })
    or is_carried_in(starts, outward, distance, key)
}

// The same, for just the items that set out from farther away.
spec fn is_carried_in<K: Key, D: Ordered, C>(
  starts: [Start<K>],
  outward: [Step<K, D, C>],
  distance: Int,
  key: K,
) -> Bool {
  decreases (max(outward.size - distance, 0), 2)

  step = outward.get(distance) else return false
  is_untouched = if key == step.from {
    step.is_passed
  } else {
    key != step.to or not step.takes_over
  }

  (is_untouched and is_held(starts, outward, distance + 1, key))
    or (not has_tie(outward, distance) and is_moved_to(starts, outward, distance, key))
}

// Whether some item was taken to this key by the step at this distance, or one farther in its run.
spec fn is_moved_to<K: Key, D: Ordered, C>(
  starts: [Start<K>],
  outward: [Step<K, D, C>],
  distance: Int,
  key: K,
) -> Bool {
  decreases (max(outward.size - distance, 0), 1)

  step = outward.get(distance) else return false
  (key == step.to and step.refusal is none and is_reached(starts, outward, distance))
    or (has_tie(outward, distance + 1) and is_moved_to(starts, outward, distance + 1, key))
}

// Whether some item takes the step at this distance, or is refused by it.
spec fn is_reached<K: Key, D: Ordered, C>(
  starts: [Start<K>],
  outward: [Step<K, D, C>],
  distance: Int,
) -> Bool {
  decreases (max(outward.size - distance, 0), 0)

  step = outward.get(distance) else return false
  not step.is_passed and is_held(starts, outward, distance + 1, step.from)
}

spec fn held_keys_are_right<K: Key + Copy + Owned, D: Ordered + Copy, C: Copy + Owned>(
  by_key: Map<K, Route<K, C>>,
  starts: [Start<K>],
  outward: [Step<K, D, C>],
  distance: Int,
) -> Bool {
  every key: K {
    if 0 <= distance <= outward.size and is_held(starts, outward, distance, key) {
      route_of(by_key, key).is_right(outward[..distance], key)
    }
  }
}

spec fn moved_keys_are_right<K: Key + Copy + Owned, D: Ordered + Copy, C: Copy + Owned>(
  known: Known<K, C>,
  starts: [Start<K>],
  outward: [Step<K, D, C>],
  distance: Int,
) -> Bool {
  every key: K {
    if has_tie(outward, distance) and is_moved_to(starts, outward, distance, key) {
      known.after_moving(key).is_right(outward[..run_start(outward[..distance])], key)
    }
  }
}

spec fn found_are_right<K: Key + Copy + Owned, D: Ordered + Copy, C: Copy + Owned>(
  found: [Route<K, C>?],
  starts: [Start<K>],
  outward: [Step<K, D, C>],
  distance: Int,
) -> Bool {
  every at, start in starts {
    if at < found.size and start.distance < distance and start.distance <= outward.size {
      (found[at] else untouched<K, C>(start.key)).is_right(outward[..start.distance], start.key)
    }
  }
}

spec fn held_keys_are_composed<K: Key + Copy + Owned, D: Ordered + Copy, C: Copy + Owned, E>(
  by_key: Map<K, Route<K, C>>,
  starts: [Start<K>],
  outward: [Step<K, D, C>],
  distance: Int,
  compose: fn(C, C) -> C fails E,
) -> Bool {
  every key: K {
    if 0 <= distance <= outward.size and is_held(starts, outward, distance, key) {
      route_of(by_key, key).is_composed(outward[..distance], key, compose)
    }
  }
}

spec fn moved_keys_are_composed<K: Key + Copy + Owned, D: Ordered + Copy, C: Copy + Owned, E>(
  known: Known<K, C>,
  starts: [Start<K>],
  outward: [Step<K, D, C>],
  distance: Int,
  compose: fn(C, C) -> C fails E,
) -> Bool {
  every key: K {
    if has_tie(outward, distance) and is_moved_to(starts, outward, distance, key) {
      known.after_moving(key).is_composed(outward[..run_start(outward[..distance])], key, compose)
    }
  }
}

spec fn found_are_composed<K: Key + Copy + Owned, D: Ordered + Copy, C: Copy + Owned, E>(
  found: [Route<K, C>?],
  starts: [Start<K>],
  outward: [Step<K, D, C>],
  distance: Int,
  compose: fn(C, C) -> C fails E,
) -> Bool {
  every at, start in starts {
    if at < found.size and start.distance < distance and start.distance <= outward.size {
      (found[at] else untouched<K, C>(start.key)).is_composed(
        outward[..start.distance],
        start.key,
        compose,
      )
    }
  }
}

// If the changes from a key that's held can't be composed, nor can those of the item that holds it.
proof fn defeat_reaches_a_start<K: Key + Copy, D: Ordered + Copy, C: Copy + Owned, E>(
  starts: [Start<K>],
  outward: [Step<K, D, C>],
  distance: Int,
  key: K,
  compose: fn(C, C) -> C fails E,
) {
  require 0 <= distance <= outward.size, every start in starts { start.distance <= outward.size }
  decreases outward.size - distance

  spec is_defeated = any start in starts {
    fate(outward[..start.distance], start.key).defeats(compose)
  }

  claim if is_held(starts, outward, distance, key)
      and fate(outward[..distance], key).defeats(compose) {
    is_defeated
  }

  claim if is_moved_to(starts, outward, distance, key)
      and distance < outward.size
      and fate(outward[..run_start(outward[..distance + 1])], key).defeats(compose) {
    is_defeated
  }

  if outward.get(distance) is some(step) {
    defeat_reaches_a_start(starts, outward, distance + 1, key, compose)
    defeat_reaches_a_start(starts, outward, distance + 1, step.from, compose)
  }
}
