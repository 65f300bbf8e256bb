// Why marking merges only frees items. It leaves the turns as they are, and only changes a turn for
// an item that a merge stopped there.
part of restate

proof fn marking_keeps_way<K: Key + Copy, D: Ordered + Copy, C>(
  before: Adjustments<K, D, C>,
  after: Adjustments<K, D, C>,
  start: D,
  target: D,
) {
  require only_marks(before, after)
  claim way(before, start, target) == way(after, start, target)

  prove every at in 0..before.size() { identical(before.date_of(at), after.date_of(at)) }
  prove every at in 0..before.size() {
    history.stage(before.ordinary, at) == history.stage(after.ordinary, at)
  }

  prove is_in_order(before, start <= target, way(after, start, target))

  order_is_unique(before, start <= target, way(before, start, target), way(after, start, target))
}

proof fn marking_keeps_turn<K: Key + Copy, D: Ordered, C>(
  before: Adjustments<K, D, C>,
  after: Adjustments<K, D, C>,
  ahead: [Int],
) {
  require only_marks(before, after), not ahead.is_empty()
  claim turn_size(before, ahead) == turn_size(after, ahead)

  if ahead.size > 1 { marking_keeps_turn(before, after, ahead[1..]) }
}

proof fn marking_keeps_effect<K: Key + Copy, D: Ordered, C: Copy + Owned>(
  before: Adjustments<K, D, C>,
  after: Adjustments<K, D, C>,
  at: Int,
  is_forward: Bool,
  key: K,
  reverse: fn(C) -> C?,
) {
  require only_marks(before, after)
  require is_forward or every other in 0..before.size() {
    if other == at or are_simultaneous(before.ordinary, at, other) {
      effect(before, other, is_forward, key, reverse) is not :bars(_)
    }
  }

  claim identical(
    effect(before, at, is_forward, key, reverse),
    effect(after, at, is_forward, key, reverse),
  )

  // Any merge into the item's key would have barred it, so none of those has been marked.
  if not is_forward and before.ordinary.get(at) is some(own) and own.is_move() {
    prove every n, move in before.ordinary {
      if move.date == own.date and move.is_declared_merge() and move.key_after() == key {
        identical(move.move, after.ordinary[n].move)
      }
    } by {
      prove if move.date == own.date and move.is_move() {
        effect(before, n, is_forward, key, reverse) is not :bars(_)
      }
    }
  }
}

proof fn same_effects_decide_alike<K: Key + Copy, D: Ordered, C: Copy + Owned>(
  before: Adjustments<K, D, C>,
  after: Adjustments<K, D, C>,
  turn: [Int],
  is_forward: Bool,
  key: K,
  reverse: fn(C) -> C?,
) {
  require not turn.is_empty()
  require every at in turn {
    identical(
      effect(before, at, is_forward, key, reverse),
      effect(after, at, is_forward, key, reverse),
    )
  }

  claim decisive(before, turn, is_forward, key, reverse)
    == decisive(after, turn, is_forward, key, reverse)

  if turn.size > 1 {
    same_effects_decide_alike(before, after, turn[1..], is_forward, key, reverse)
  }
}

proof fn marking_keeps_walk<K: Key + Copy, D: Ordered, C: Copy + Owned>(
  before: Adjustments<K, D, C>,
  after: Adjustments<K, D, C>,
  ahead: [Int],
  is_forward: Bool,
  key: K,
  reverse: fn(C) -> C?,
) {
  spec fate = walk(before, ahead, is_forward, key, reverse)

  require only_marks(before, after)
  require is_in_order(before, is_forward, ahead), has_whole_turns(before, ahead)
  decreases ahead.size

  claim if is_forward or fate is :arrives(_, _, _) {
    identical(fate, walk(after, ahead, is_forward, key, reverse))
  }

  if not ahead.is_empty() and (is_forward or fate is :arrives(_, _, _)) {
    turn = ahead[..turn_size(before, ahead)]
    marking_keeps_turn(before, after, ahead)
    turn_is_whole(before, ahead, is_forward)
    prove is_forward
      or every at in turn { effect(before, at, is_forward, key, reverse) is not :bars(_) }

    prove every at in turn {
      identical(
        effect(before, at, is_forward, key, reverse),
        effect(after, at, is_forward, key, reverse),
      )
    } by {
      marking_keeps_effect(before, after, at, is_forward, key, reverse)
    }

    same_effects_decide_alike(before, after, turn, is_forward, key, reverse)
    next_key = key_past(before, ahead, is_forward, key, reverse)
    marking_keeps_walk(before, after, past_turn(before, ahead), is_forward, next_key, reverse)
  }
}

proof fn marking_keeps_fate<K: Key + Copy, D: Ordered + Copy, V, C: Copy + Owned>(
  item: Item<K, D, V>,
  target: D,
  before: Adjustments<K, D, C>,
  after: Adjustments<K, D, C>,
  reverse: fn(C) -> C?,
) {
  spec fate = item.fate(target, before, reverse)

  require only_marks(before, after)

  claim if item.date <= target or fate is :arrives(_, _, _) {
    identical(fate, item.fate(target, after, reverse))
  }

  marking_keeps_way(before, after, item.date, target)
  marking_keeps_walk(
    before,
    after,
    way(before, item.date, target),
    item.date <= target,
    item.key,
    reverse,
  )
}

proof fn answer_only_frees<K: Key + Copy, D: Ordered + Copy, V, C: Copy + Owned>(
  first: Restatement<K, V>,
  second: Restatement<K, V>,
  target: D,
  items: [Item<K, D, V>],
  before: Adjustments<K, D, C>,
  after: Adjustments<K, D, C>,
  reverse: fn(C) -> C?,
) {
  require only_marks(before, after)
  require first.follows_walk(target, items, before, reverse)
  require second.follows_walk(target, items, after, reverse)
  claim second.only_frees(first, items, target)

  prove every item in items {
    if item.date <= target or item.fate(target, before, reverse) is :arrives(_, _, _) {
      identical(item.fate(target, before, reverse), item.fate(target, after, reverse))
    }
  } by {
    marking_keeps_fate(item, target, before, after, reverse)
  }

  prove every at in 0..items.size {
    second.restated.any(done => done.item == at) or second.stranded.any(stuck => stuck.item == at)
  }
}

proof fn value_is_unique<K, V: Copy + Owned, C: Copy + Owned, E>(
  one: Restated<K, V>,
  other: Restated<K, V>,
  original: V,
  fate: Fate<K, C>,
  compose: fn(C, C) -> C fails E,
  apply: fn(V, C) -> V fails E,
) {
  claim if one.has_right_value(original, fate, false, compose, apply)
      and other.has_right_value(original, fate, false, compose, apply) {
    identical(one.value, other.value)
  }

  if fate is :arrives(_, _, changes) { composition.composite_is_unique(changes, compose) }
}

proof fn answer_keeps_values<K: Key + Copy, D: Ordered + Copy, V: Copy + Owned, C: Copy + Owned, E>(
  first: Restatement<K, V>,
  second: Restatement<K, V>,
  target: D,
  items: [Item<K, D, V>],
  before: Adjustments<K, D, C>,
  after: Adjustments<K, D, C>,
  compose: fn(C, C) -> C fails E,
  apply: fn(V, C) -> V fails E,
  reverse: fn(C) -> C?,
) {
  require only_marks(before, after)
  require first.has_right_values(target, items, before, compose, apply, reverse)
  require second.has_right_values(target, items, after, compose, apply, reverse)
  claim second.keeps_values(first, target, items, before, compose, apply, reverse)

  prove every done in first.restated {
    item = items[done.item]
    identical(item.fate(target, before, reverse), item.fate(target, after, reverse))
  } by {
    marking_keeps_fate(items[done.item], target, before, after, reverse)
  }

  prove every done in first.restated {
    every again in second.restated {
      if again.item == done.item and before.general.is_empty() {
        identical(again.value, done.value)
      }
    }
  } by {
    item = items[done.item]
    value_is_unique(done, again, item.value, item.fate(target, before, reverse), compose, apply)
  }
}
