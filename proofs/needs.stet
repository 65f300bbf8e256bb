// The terms that say where the items go.
part of needs

spec fn are_grouped<K>(starts: [Start<K>], groups: [List<Size>]) -> Bool {
  (every at, start in starts {
    start.distance < groups.size and groups[start.distance].has(at)
  })
    and every distance, group in groups {
      every at in group { at < starts.size and starts[at].distance == distance }
    }
}

// Whether some item has this key at this distance from the target, and is free to take a step.
pub spec fn is_held<K: Key, D: Ordered, C>(
  starts: [Start<K>],
  outward: [Step<K, D, C>],
  distance: Int,
  key: K,
) -> Bool {
  decreases (max(outward.size - distance, 0), 3)

  (any start in starts { start.distance == distance and start.key == key })
    or is_carried_in(starts, outward, distance, key)
}

// The same, for just the items that set out from farther away.
spec fn is_carried_in<K: Key, D: Ordered, C>(
  starts: [Start<K>],
  outward: [Step<K, D, C>],
  distance: Int,
  key: K,
) -> Bool {
  decreases (max(outward.size - distance, 0), 2)

  step = outward.get(distance) else return false
  keeps_key = match step.action {
    :ordinary(passage) =>
      (key != passage.from or not passage.acts()) and (key != passage.to or not passage.takes_over)
    :general(change, spares) => change is not none or spares.has(key)
  }

  (keeps_key and is_held(starts, outward, distance + 1, key))
    or (not has_tie(outward, distance) and is_moved_to(starts, outward, distance, key))
}

// Whether some item was taken to this key by the step at this distance, or one farther in its run.
pub spec fn is_moved_to<K: Key, D: Ordered, C>(
  starts: [Start<K>],
  outward: [Step<K, D, C>],
  distance: Int,
  key: K,
) -> Bool {
  decreases (max(outward.size - distance, 0), 1)

  step = outward.get(distance) else return false
  (step.action is :ordinary(passage)
      and key == passage.to
      and passage.outcome is :carries
      and is_reached(starts, outward, distance))
    or (has_tie(outward, distance + 1) and is_moved_to(starts, outward, distance + 1, key))
}

// Whether some item takes the step at this distance, or is refused by it.
pub spec fn is_reached<K: Key, D: Ordered, C>(
  starts: [Start<K>],
  outward: [Step<K, D, C>],
  distance: Int,
) -> Bool {
  decreases (max(outward.size - distance, 0), 0)

  step = outward.get(distance) else return false
  step.action is :ordinary(passage)
    and passage.acts()
    and is_held(starts, outward, distance + 1, passage.from)
}

// Whether the step at this distance is a general one, and spares some item that has this key.
pub spec fn is_spared<K: Key, D: Ordered, C>(
  starts: [Start<K>],
  outward: [Step<K, D, C>],
  distance: Int,
  key: K,
) -> Bool {
  step = outward.get(distance) else return false
  step.action is :general(_, spares)
    and spares.has(key)
    and is_held(starts, outward, distance + 1, key)
}
