part of history

// Whether the last of these adjustments that names a key leaves something under it.
spec fn is_left_in_use<K: Key + Copy, D, C>(
  adjustments: [Adjustment<K, D, C>],
  earlier: [Size],
  key: K,
) -> Bool {
  at = earlier.last() else return false
  latest = adjustments.get(at) else return false
  key == latest.key_after()
    or (key != latest.key and is_left_in_use(adjustments, earlier[..earlier.size - 1], key))
}

// Whether `order[used]` leaves something under the key, which stays there until `order[end]`.
spec fn is_kept<K: Key + Copy, D, C>(
  adjustments: [Adjustment<K, D, C>],
  order: [Size],
  used: Int,
  end: Int,
  key: K,
) -> Bool {
  0 <= used < end <= order.size
    and adjustments.get(order[used]) is some(adjustment)
    and adjustment.key_after() == key
    and every n in used + 1..end {
      adjustments.get(order[n]) is some(later) and (later.key != key or later.key_after() == key)
    }
}

proof fn left_in_use_is_kept<K: Key + Copy, D, C>(
  adjustments: [Adjustment<K, D, C>],
  order: [Size],
  end: Int,
  key: K,
) {
  require 0 <= end <= order.size, every at in order { at < adjustments.size }
  claim is_left_in_use(adjustments, order[..end], key)
    == any used in 0..end { is_kept(adjustments, order, used, end, key) }

  if end > 0 {
    left_in_use_is_kept(adjustments, order, end - 1, key)
    prove is_kept(adjustments, order, end - 1, end, key)
      == (adjustments[order[end - 1]].key_after() == key)
    prove every used in 0..end - 1 {
      is_kept(adjustments, order, used, end, key)
        == (is_kept(adjustments, order, used, end - 1, key)
          and (adjustments[order[end - 1]].key != key
            or adjustments[order[end - 1]].key_after() == key))
    }
  }
}

proof fn uses_agree<K: Key + Copy, D: Ordered, C>(
  adjustments: [Adjustment<K, D, C>],
  order: [Size],
  end: Int,
  key: K,
) {
  require is_oldest_first(adjustments, order), 0 <= end < order.size
  claim is_left_in_use(adjustments, order[..end], key) == is_in_use(adjustments, order[end], key)

  left_in_use_is_kept(adjustments, order, end, key)
  prove every i in 0..order.size {
    every j in 0..order.size { precedes(adjustments, order[i], order[j]) == (i < j) }
  }

  prove every used in 0..end {
    if is_kept(adjustments, order, used, end, key) { is_in_use(adjustments, order[end], key) }
  }

  prove if is_in_use(adjustments, order[end], key) {
    any used in 0..end { is_kept(adjustments, order, used, end, key) }
  }
}
