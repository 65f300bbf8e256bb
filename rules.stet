// The rules for one call of `as_of`, in the order of its claims. Each is followed by the terms that
// it's written in.
part of restate

spec fn Restatement.lists_each_once(self, count: Int) -> Bool {
  every at in 0..count { @times_listed(at) == 1 }
}

spec fn Restatement.times_listed(self, item: Int) -> Int {
  @restated.count(done => done.item == item) + @stranded.count(stuck => stuck.item == item)
}

spec fn Restatement.keeps_order(self) -> Bool {
  (every n in 1..@restated.size { @restated[n - 1].item < @restated[n].item })
    and every n in 1..@stranded.size { @stranded[n - 1].item < @stranded[n].item }
}

// Whether each item is listed once, with the fate that the walk gives it.
spec fn Restatement.follows_walk<K: Key + Copy, V, D: Ordered + Copy, C: Copy + Owned>(
  self,
  target: D,
  items: [Item<K, D, V>],
  adjustments: Adjustments<K, D, C>,
  reverse: fn(C) -> C?,
) -> Bool {
  (every done in @restated {
    done.item < items.size and done.is_right(items[done.item].fate(target, adjustments, reverse))
  })
    and (every stuck in @stranded {
      stuck.item < items.size
        and stuck.is_right(items[stuck.item].fate(target, adjustments, reverse))
    })
    and @lists_each_once(items.size)
}

spec fn Item.fate<K: Key + Copy, D: Ordered + Copy, V, C: Copy + Owned>(
  self,
  target: D,
  adjustments: Adjustments<K, D, C>,
  reverse: fn(C) -> C?,
) -> Fate<K, C> {
  journey.fate(adjustments, @key, @date, target, reverse)
}

spec fn Restated.is_right<K: Key + Copy, V, C>(self, fate: Fate<K, C>) -> Bool {
  fate is :arrives(key, received, _) and @key == key and @adjustments.positions() == received
}

spec fn Stranded.is_right<K, C>(self, fate: Fate<K, C>) -> Bool {
  fate is :stops(at, reason) and @adjustment == at and @reason == reason
}

// Whether each carried item's value has had the changes on its walk, composed in order. They're
// only regrouped if there are general adjustments.
spec fn Restatement.has_right_values<K: Key + Copy, V: Copy + Owned, D: Ordered + Copy, C: Copy + Owned, E>(
  self,
  target: D,
  items: [Item<K, D, V>],
  adjustments: Adjustments<K, D, C>,
  compose: fn(C, C) -> C fails E,
  apply: fn(V, C) -> V fails E,
  reverse: fn(C) -> C?,
) -> Bool {
  may_regroup = not adjustments.general.is_empty()
  every done in @restated {
    items.get(done.item) is some(item)
      and done.has_right_value(
        item.value,
        item.fate(target, adjustments, reverse),
        may_regroup,
        compose,
        apply,
      )
  }
}

spec fn Restated.has_right_value<K, V: Copy + Owned, C: Copy + Owned, E>(
  self,
  original: V,
  fate: Fate<K, C>,
  may_regroup: Bool,
  compose: fn(C, C) -> C fails E,
  apply: fn(V, C) -> V fails E,
) -> Bool {
  :arrives(_, _, changes) = fate else return false
  if changes.is_empty() { return identical(@value, original) }
  any change: C {
    is_composite(change, changes, may_regroup, compose)
      and identical(applied(original, change, apply), some(@value))
  }
}

// Whether the item's walk arrives, but `compose` or `apply` may give no answer for its changes.
spec fn Item.has_no_value<K: Key + Copy, D: Ordered + Copy, V: Copy + Owned, C: Copy + Owned, E>(
  self,
  target: D,
  adjustments: Adjustments<K, D, C>,
  compose: fn(C, C) -> C fails E,
  apply: fn(V, C) -> V fails E,
  reverse: fn(C) -> C?,
) -> Bool {
  fate = @fate(target, adjustments, reverse)
  may_regroup = not adjustments.general.is_empty()
  :arrives(_, _, changes) = fate else return false
  fate.defeats(may_regroup, compose) or any change: C {
    is_composite(change, changes, may_regroup, compose) and applied(@value, change, apply) is none
  }
}

// This is none if `apply` fails, panics or doesn't end.
spec fn applied<V: Copy + Owned, C, E>(value: V, change: C, apply: fn(V, C) -> V fails E) -> V? {
  if apply(value, change) returns changed { return changed }
  none
}

// The rest don't speak of the walk, so they'd expose a mistake that the sweep and journey.stet
// shared.

// Whether each carried item received only adjustments on its way, in order and once each, and
// missed none that's to its key, or is general and doesn't spare it.
spec fn Restatement.receives_exactly<K: Key + Copy, V, D: Ordered, C>(
  self,
  target: D,
  items: [Item<K, D, V>],
  adjustments: Adjustments<K, D, C>,
) -> Bool {
  every done in @restated {
    received = done.adjustments.positions()
    items.get(done.item) is some(item)
      and is_in_order_between(received, adjustments, item.date, target)
      and item.misses_nothing(target, adjustments, received)
      and item.gets_each_general(target, adjustments, received)
  }
}

spec fn is_in_order_between<K: Key + Copy, D: Ordered, C>(
  received: [Int],
  adjustments: Adjustments<K, D, C>,
  start: D,
  target: D,
) -> Bool {
  (every at in received {
    0 <= at < adjustments.size()
      and (start < adjustments.date_of(at) <= target or target < adjustments.date_of(at) <= start)
  }) and is_in_order(adjustments, start <= target, received)
}

// Whether each ordinary adjustment on the item's way was either received, or had no bearing on the
// key that the item had then.
spec fn Item.misses_nothing<K: Key + Copy, D: Ordered, V, C>(
  self,
  target: D,
  adjustments: Adjustments<K, D, C>,
  received: [Int],
) -> Bool {
  every at, adjustment in adjustments.ordinary {
    if @date < adjustment.date <= target or target < adjustment.date <= @date {
      received.has(at) or may_pass(adjustments, at, @date <= target, @key, received)
    }
  }
}

// Whether an item that set out with this key may pass an adjustment without receiving it. If that
// names its key, the item has to be going forward past a merge that the caller declared into that
// key, or backward past an absorption by it that doesn't clash, or leaving the key by a move of its
// own as this one takes it over.
spec fn may_pass<K: Key + Copy, D: Ordered, C>(
  adjustments: Adjustments<K, D, C>,
  at: Int,
  is_forward: Bool,
  key: K,
  received: [Int],
) -> Bool {
  passed = adjustments.ordinary.get(at) else return false
  may_keep_key = if is_forward {
    passed.is_declared_merge()
  } else {
    is_passable(adjustments.ordinary, at)
  }

  if received.first() is some(first) {
    if are_simultaneous(adjustments.ordinary, first, at) {
      return if is_forward { key != passed.key } else { key != passed.key_after() or may_keep_key }
    }

    if is_met_first(adjustments, is_forward, first, at) {
      next_key = key_beyond(adjustments, first, is_forward, key)
      return may_pass(adjustments, at, is_forward, next_key, received[1..])
    }
  }

  key != passed.key and (key != passed.key_after() or may_keep_key)
}

// The key that an item has once it has received this adjustment.
spec fn key_beyond<K: Copy, D, C>(
  adjustments: Adjustments<K, D, C>,
  at: Int,
  is_forward: Bool,
  key: K,
) -> K {
  taken = adjustments.ordinary.get(at) else return key
  if is_forward { taken.key_after() } else { taken.key }
}

// Whether the item received just those general adjustments on its way that don't spare the key
// that it had then.
spec fn Item.gets_each_general<K: Key + Copy, D: Ordered, V, C>(
  self,
  target: D,
  adjustments: Adjustments<K, D, C>,
  received: [Int],
) -> Bool {
  every at in 0..adjustments.size() {
    if adjustments.general_at(at) is some(general) {
      received.has(at)
        == ((@date < general.date <= target or target < general.date <= @date)
          and not general.spares.has(key_at(adjustments, at, @date <= target, @key, received)))
    }
  }
}

// The key under which an item that set out with this one comes to an adjustment.
spec fn key_at<K: Key + Copy, D: Ordered, C>(
  adjustments: Adjustments<K, D, C>,
  at: Int,
  is_forward: Bool,
  key: K,
  received: [Int],
) -> K {
  first = received.first() else return key
  if not is_met_first(adjustments, is_forward, first, at) { return key }
  key_at(
    adjustments,
    at,
    is_forward,
    key_beyond(adjustments, first, is_forward, key),
    received[1..],
  )
}

// Whether no item went backward through a change that has no reverse, a merge or an absorption.
spec fn Restatement.only_undoes_what_it_can<K: Key + Copy, V, D: Ordered, C: Owned>(
  self,
  target: D,
  items: [Item<K, D, V>],
  adjustments: Adjustments<K, D, C>,
  reverse: fn(C) -> C?,
) -> Bool {
  every done in @restated {
    items.get(done.item) is some(item)
      and if target < item.date {
        every at in done.adjustments.positions() {
          adjustments.can_undo(at, reverse)
            and not counts_as_merge_backward(adjustments.ordinary, at)
            and not is_absorption(adjustments, at)
        }
      }
  }
}

spec fn is_absorption<K: Key, D, C>(adjustments: Adjustments<K, D, C>, at: Int) -> Bool {
  adjustments.ordinary.get(at) is some(adjustment) and adjustment.is_absorption()
}

// Whether each carried item's key changed only as its adjustments say, by one move a date at most,
// and never on a date that moves that key to itself.
spec fn Restatement.follows_keys<K: Key + Copy, V, D: Ordered, C>(
  self,
  target: D,
  items: [Item<K, D, V>],
  adjustments: Adjustments<K, D, C>,
) -> Bool {
  every done in @restated {
    received = done.adjustments.positions()
    items.get(done.item) is some(item)
      and item.is_led_to(done.key, target, adjustments, received)
      and moves_once_a_date(adjustments, received)
      and stays_if_moved_to_itself(adjustments, item.date <= target, received)
  }
}

// Whether each ordinary one of these adjustments is to the key that the last left the item with,
// and they end at this key.
spec fn Item.is_led_to<K: Key + Copy, D: Ordered, V, C>(
  self,
  last_key: K,
  target: D,
  adjustments: Adjustments<K, D, C>,
  received: [Int],
) -> Bool {
  chain = ordinary_among(adjustments, received)
  if @date <= target {
    leads(adjustments, chain, @key, last_key)
  } else {
    leads(adjustments, chain.reversed(), last_key, @key)
  }
}

spec fn ordinary_among<K, D, C>(adjustments: Adjustments<K, D, C>, positions: [Int]) -> [Int] {
  positions.filter(at => at < adjustments.ordinary.size)
}

spec fn leads<K: Key + Copy, D, C>(
  adjustments: Adjustments<K, D, C>,
  chain: [Int],
  old_key: K,
  new_key: K,
) -> Bool {
  if chain.is_empty() { return old_key == new_key }
  (every at in chain { 0 <= at < adjustments.ordinary.size })
    and adjustments.ordinary[chain[0]].key == old_key
    and (every n in 1..chain.size {
      adjustments.ordinary[chain[n]].key == adjustments.ordinary[chain[n - 1]].key_after()
    })
    and adjustments.ordinary[chain[chain.size - 1]].key_after() == new_key
}

// Whether no two of these are moves of one date, and none clashes. Whatever the caller wrote as a
// move counts as one.
spec fn moves_once_a_date<K: Key + Copy, D: Ordered, C>(
  adjustments: Adjustments<K, D, C>,
  received: [Int],
) -> Bool {
  every j, at in received {
    not clashes(adjustments.ordinary, at) and every i in 0..j {
      if adjustments.ordinary.get(received[i]) is some(one)
          and adjustments.ordinary.get(at) is some(other)
          and one.date == other.date {
        one.move is :stays or other.move is :stays
      }
    }
  }
}

// Whether none of these takes an item to another key, from one that its date moves to itself.
spec fn stays_if_moved_to_itself<K: Key + Copy, D: Ordered, C>(
  adjustments: Adjustments<K, D, C>,
  is_forward: Bool,
  received: [Int],
) -> Bool {
  every at in received {
    every move in adjustments.ordinary {
      if move.move is not :stays
          and move.key_after() == move.key
          and adjustments.ordinary.get(at) is some(taken)
          and taken.date == move.date
          and move.key == (if is_forward { taken.key } else { taken.key_after() }) {
        taken.key_after() == taken.key
      }
    }
  }
}

// Whether two items with one date and different keys only share a key if one was merged.
spec fn Restatement.keeps_apart<K: Key + Copy, V, D: Ordered, C>(
  self,
  items: [Item<K, D, V>],
  adjustments: Adjustments<K, D, C>,
) -> Bool {
  every one in @restated {
    every other in @restated {
      if one.key == other.key
          and items.get(one.item) is some(first)
          and items.get(other.item) is some(second)
          and first.is_apart_from(second) {
        has_merge(adjustments, one.adjustments.positions())
          or has_merge(adjustments, other.adjustments.positions())
      }
    }
  }
}

spec fn Item.is_apart_from<K: Key, D: Ordered, V>(self, other: Item<K, D, V>) -> Bool {
  identical(@date, other.date) and @key != other.key
}

spec fn has_merge<K: Key, D, C>(adjustments: Adjustments<K, D, C>, received: [Int]) -> Bool {
  any at in received { is_merge(adjustments, at) }
}

spec fn is_merge<K: Key, D, C>(adjustments: Adjustments<K, D, C>, at: Int) -> Bool {
  adjustments.ordinary.get(at) is some(adjustment) and adjustment.is_declared_merge()
}

spec fn Restatement.strands_for_cause<K: Key + Copy, V, D: Ordered, C: Owned>(
  self,
  target: D,
  items: [Item<K, D, V>],
  adjustments: Adjustments<K, D, C>,
  reverse: fn(C) -> C?,
) -> Bool {
  every stuck in @stranded {
    items.get(stuck.item) is some(item)
      and can_strand(adjustments, stuck.adjustment, stuck.reason, item.date, target, reverse)
  }
}

// Whether this adjustment could stop an item with this date, for this reason.
spec fn can_strand<K: Key + Copy, D: Ordered, C: Owned>(
  adjustments: Adjustments<K, D, C>,
  at: Int,
  reason: Reason,
  start: D,
  target: D,
  reverse: fn(C) -> C?,
) -> Bool {
  if not (0 <= at < adjustments.size()) { return false }
  is_ahead = start < adjustments.date_of(at) <= target
  is_behind = target < adjustments.date_of(at) <= start
  if is_absorption(adjustments, at) and reason is :merged | :irreversible { return false }
  match reason {
    :irreversible => is_behind
      and not adjustments.can_undo(at, reverse)
      and not counts_as_merge_backward(adjustments.ordinary, at)
    :clash => (is_ahead or is_behind) and clashes(adjustments.ordinary, at)
    :merged => is_behind and counts_as_merge_backward(adjustments.ordinary, at)
    :key_reused => adjustments.ordinary.get(at) is some(adjustment)
      and adjustment.key_after() != adjustment.key
      and (is_behind or (is_ahead and not adjustment.is_declared_merge()))
  }
}

// Whether each item that's already in the target's terms keeps its key, and receives nothing.
spec fn Restatement.leaves_current_alone<K: Key + Copy, V, D: Ordered, C>(
  self,
  target: D,
  items: [Item<K, D, V>],
  adjustments: Adjustments<K, D, C>,
) -> Bool {
  (every stuck in @stranded {
    items.get(stuck.item) is some(item) and not item.is_current(target, adjustments)
  })
    and every done in @restated {
      items.get(done.item) is some(item)
        and if item.is_current(target, adjustments) {
          done.key == item.key and done.adjustments.positions().is_empty()
        }
    }
}

// Whether no adjustment between the item's date and the target names its key, or is general and
// doesn't spare it. Going backward, its key may absorb others by moves that don't clash.
spec fn Item.is_current<K: Key + Copy, D: Ordered, V, C>(
  self,
  target: D,
  adjustments: Adjustments<K, D, C>,
) -> Bool {
  (every general in adjustments.general {
    if is_between(general.date, @date, target) { general.spares.has(@key) }
  })
    and every at, adjustment in adjustments.ordinary {
      if is_between(adjustment.date, @date, target) {
        adjustment.key != @key
          and (adjustment.key_after() != @key
            or (target < @date and is_passable(adjustments.ordinary, at)))
      }
    }
}

// Whether each item that receives nothing keeps its value.
spec fn Restatement.keeps_untouched_values<K, V, D>(self, items: [Item<K, D, V>]) -> Bool {
  every done in @restated {
    if done.adjustments.positions().is_empty() {
      items.get(done.item) is some(item) and identical(done.value, item.value)
    }
  }
}
