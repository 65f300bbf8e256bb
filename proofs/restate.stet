part of restate

// Whether the steps are all on one side of the target, and never get nearer to it.
spec fn leads_away<K, D: Ordered, C>(outward: [Step<K, D, C>], target: D) -> Bool {
  every j, far in outward {
    every i in 0..j {
      far.date <= outward[i].date <= target or target < outward[i].date <= far.date
    }
  }
}

proof fn way_is_on_one_side<K: Copy, D: Ordered + Copy, C: Copy>(
  sides: Sides<K, D, C>,
  start: D,
  target: D,
) {
  require every step in sides.past { step.date <= target }
  require every step in sides.future { step.date > target }

  spec side = if start <= target { sides.past } else { sides.future }
  claim identical(
    way(sides, start, target),
    side.filter(step => is_between(step.date, start, target)),
  )
}

spec fn stays<K: Key + Copy, D: Copy, C: Copy>(outward: [Step<K, D, C>], key: K) -> Bool {
  journey.fate(outward, key) is :arrives(last_key, taken) and last_key == key and taken.is_empty()
}

proof fn untouched_key_stays<K: Key + Copy, D: Copy, C: Copy>(outward: [Step<K, D, C>], key: K) {
  require every step in outward { step.from != key and step.to != key }
  claim stays(outward, key)
}

proof fn current_item_stays<K: Key + Copy, D: Ordered + Copy, V, C: Copy>(
  sides: Sides<K, D, C>,
  adjustments: [Adjustment<K, D, C>],
  item: Item<K, D, V>,
  target: D,
) {
  require sides.are_for(target, adjustments), item.is_current(target, adjustments)
  claim stays(way(sides, item.date, target), item.key)

  untouched_key_stays(way(sides, item.date, target), item.key)
}

proof fn taken_keeps_order<K: Key + Copy, D: Ordered + Copy, C: Copy>(
  outward: [Step<K, D, C>],
  key: K,
  adjustments: [Adjustment<K, D, C>],
  is_forward: Bool,
) {
  require every j in 0..outward.size {
    every i in 0..j {
      is_met_first(adjustments, is_forward, outward[j].adjustment, outward[i].adjustment)
    }
  }

  claim if journey.fate(outward, key) is :arrives(_, taken) {
    every j in 0..taken.size {
      every i in 0..j {
        is_met_first(adjustments, is_forward, taken[i].adjustment, taken[j].adjustment)
      }
    }
  }

  if outward.last() is some(step) {
    taken_keeps_order(
      outward[..outward.size - 1],
      if key == step.from { step.to } else { key },
      adjustments,
      is_forward,
    )
  }
}

proof fn walk_is_in_order<K: Key + Copy, D: Ordered + Copy, V, C: Copy>(
  sides: Sides<K, D, C>,
  adjustments: [Adjustment<K, D, C>],
  item: Item<K, D, V>,
  target: D,
) {
  require sides.are_for(target, adjustments)
  claim if journey.fate(way(sides, item.date, target), item.key) is :arrives(_, taken) {
    is_in_order_between(taken.map(step => step.adjustment), adjustments, item.date, target)
  }

  way_is_on_one_side(sides, item.date, target)
  taken_keeps_order(way(sides, item.date, target), item.key, adjustments, item.date <= target)
}

proof fn walk_back_is_allowed<K: Key + Copy, D: Ordered + Copy, V, C: Copy>(
  sides: Sides<K, D, C>,
  adjustments: [Adjustment<K, D, C>],
  item: Item<K, D, V>,
  target: D,
) {
  require sides.are_for(target, adjustments), target < item.date
  claim if journey.fate(way(sides, item.date, target), item.key) is :arrives(_, taken) {
    every at in taken.map(step => step.adjustment) {
      any step in sides.future { step.adjustment == at and step.refusal is none }
    }
  }
}
