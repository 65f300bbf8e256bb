// The terms that the claims of `as_of` are written in.
part of restate

spec fn Item.fate<K: Key + Copy, D: Ordered + Copy, V, C: Copy + Owned>(
  self,
  target: D,
  adjustments: [Adjustment<K, D, C>],
  reverse: fn(C) -> C?,
) -> Fate<K, C> {
  journey.fate(adjustments, @key, @date, target, reverse)
}

spec fn Restated.is_right<K: Key + Copy, V, C>(self, fate: Fate<K, C>) -> Bool {
  fate is :arrives(key, received, _) and @key == key and @adjustments.positions() == received
}

spec fn Restated.has_right_value<K, V: Copy + Owned, C: Copy + Owned, E>(
  self,
  original: V,
  fate: Fate<K, C>,
  compose: fn(C, C) -> C fails E,
  apply: fn(V, C) -> V fails E,
) -> Bool {
  :arrives(_, _, changes) = fate else return false
  if changes.is_empty() { return identical(@value, original) }
  if combined(changes, compose) is some(change) and apply(original, change) returns value {
    return identical(@value, value)
  }

  false
}

spec fn Stranded.is_right<K, C>(self, fate: Fate<K, C>) -> Bool {
  fate is :stops(at, reason) and @adjustment == at and @reason == reason
}

spec fn Restatement.times_listed(self, item: Int) -> Int {
  @restated.count(done => done.item == item) + @stranded.count(stuck => stuck.item == item)
}

// The rest don't speak of the walk, so they'd expose a mistake that the sweep and journey.stet
// shared.

spec fn is_in_order_between<K, D: Ordered, C>(
  received: [Int],
  adjustments: [Adjustment<K, D, C>],
  start: D,
  target: D,
) -> Bool {
  (every at in received {
    0 <= at < adjustments.size
      and (start < adjustments[at].date <= target or target < adjustments[at].date <= start)
  }) and is_in_order(adjustments, start <= target, received)
}

// Whether no adjustment between the item's date and the target names its key.
spec fn Item.is_current<K: Key + Copy, D: Ordered, V, C>(
  self,
  target: D,
  adjustments: [Adjustment<K, D, C>],
) -> Bool {
  every adjustment in adjustments {
    if is_between(adjustment.date, @date, target) {
      adjustment.key != @key and adjustment.key_after() != @key
    }
  }
}
