part of history

// Whether the last of these adjustments that names a key leaves something under it.
spec fn is_left_in_use<K: Key + Copy, D, C>(
  adjustments: [Adjustment<K, D, C>],
  earlier: [Size],
  key: K,
) -> Bool {
  at = earlier.last() else return false
  latest = adjustments.get(at) else return false
  key == latest.key_after()
    or (key != latest.key and is_left_in_use(adjustments, earlier[..earlier.size - 1], key))
}

// Going through the adjustments in order finds the keys that their dates say are in use.
proof fn uses_agree<K: Key + Copy, D: Ordered, C>(
  adjustments: [Adjustment<K, D, C>],
  order: [Size],
  end: Int,
  key: K,
) {
  require is_oldest_first(adjustments, order), 0 <= end < order.size
  claim is_left_in_use(adjustments, order[..end], key) == is_in_use(adjustments, order[end], key)
}
