// The terms that the claims of `as_of` are written in.
part of restate

spec fn Restated.is_right<K: Key + Copy, V, D: Ordered + Copy, C: Copy>(
  self,
  target: D,
  items: [Item<K, D, V>],
  sides: Sides<K, D, C>,
) -> Bool {
  item = items.get(@item) else return false
  :arrives(key, taken) = journey.fate(way(sides, item.date, target), item.key) else return false
  @key == key and @adjustments.positions() == taken.map(step => step.adjustment)
}

spec fn Restated.has_right_value<K: Key + Copy, V: Copy + Owned, D: Ordered + Copy, C: Copy + Owned, E>(
  self,
  target: D,
  items: [Item<K, D, V>],
  sides: Sides<K, D, C>,
  compose: fn(C, C) -> C fails E,
  apply: fn(V, C) -> V fails E,
) -> Bool {
  item = items.get(@item) else return false
  :arrives(_, taken) = journey.fate(way(sides, item.date, target), item.key) else return false
  total = combined(taken, compose)
  if total is :no_change { return identical(@value, item.value) }
  if total is :change(change) and apply(item.value, change) returns value {
    return identical(@value, value)
  }

  false
}

spec fn Stranded.is_right<K: Key + Copy, D: Ordered + Copy, V, C: Copy>(
  self,
  target: D,
  items: [Item<K, D, V>],
  sides: Sides<K, D, C>,
) -> Bool {
  item = items.get(@item) else return false
  :stops(step, reason) = journey.fate(way(sides, item.date, target), item.key) else return false
  @adjustment == step.adjustment and @reason == reason
}

spec fn Restatement.times_listed(self, item: Int) -> Int {
  @restated.count(done => done.item == item) + @stranded.count(stuck => stuck.item == item)
}

// The rest speak only of the caller's own lists, and not of steps, so they'd expose a mistake that
// the sweep and journey.stet shared.

spec fn is_in_order_between<K, D: Ordered, C>(
  received: [Size],
  adjustments: [Adjustment<K, D, C>],
  start: D,
  target: D,
) -> Bool {
  (every at in received {
    at < adjustments.size
      and (start < adjustments[at].date <= target or target < adjustments[at].date <= start)
  })
    and every j in 0..received.size {
      every i in 0..j {
        is_met_first(adjustments, start <= target, received[i], received[j])
      }
    }
}

spec fn is_met_first<K, D: Ordered, C>(
  adjustments: [Adjustment<K, D, C>],
  is_forward: Bool,
  first: Int,
  second: Int,
) -> Bool {
  if is_forward {
    precedes(adjustments, first, second)
  } else {
    precedes(adjustments, second, first)
  }
}

// Whether no adjustment between the item's date and the target names its key.
spec fn Item.is_current<K: Key + Copy, D: Ordered, V, C>(
  self,
  target: D,
  adjustments: [Adjustment<K, D, C>],
) -> Bool {
  every adjustment in adjustments {
    if is_between(adjustment.date, @date, target) {
      adjustment.key != @key and adjustment.key_after() != @key
    }
  }
}
