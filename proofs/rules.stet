// Why the walk keeps the rules in rules.stet. `fate_keeps_rules` gathers the lemmas for one item,
// and `answer_keeps_rules` does so for a whole answer.
part of restate

proof fn untouched_key_stays<K: Key + Copy, D: Ordered, C: Copy + Owned>(
  adjustments: Adjustments<K, D, C>,
  ahead: [Int],
  is_forward: Bool,
  key: K,
  reverse: fn(C) -> C?,
) {
  require every at in ahead {
    effect(adjustments, at, is_forward, key, reverse) is :nothing
  }

  claim identical(walk(adjustments, ahead, is_forward, key, reverse), :arrives(key, [], []))
}

proof fn received_keep_order<K: Key + Copy, D: Ordered, C: Copy + Owned>(
  adjustments: Adjustments<K, D, C>,
  ahead: [Int],
  is_forward: Bool,
  key: K,
  reverse: fn(C) -> C?,
) {
  require is_in_order(adjustments, is_forward, ahead)
  claim if walk(adjustments, ahead, is_forward, key, reverse) is :arrives(_, received, _) {
    is_in_order(adjustments, is_forward, received) and every at in received { ahead.has(at) }
  }

  if not ahead.is_empty() {
    next_key = key_past(adjustments, ahead, is_forward, key, reverse)
    received_keep_order(adjustments, past_turn(adjustments, ahead), is_forward, next_key, reverse)
  }
}

proof fn walk_moves_once<K: Key + Copy, D: Ordered, C: Copy + Owned>(
  adjustments: Adjustments<K, D, C>,
  ahead: [Int],
  is_forward: Bool,
  key: K,
  reverse: fn(C) -> C?,
) {
  require is_in_order(adjustments, is_forward, ahead)
  claim if walk(adjustments, ahead, is_forward, key, reverse) is :arrives(_, received, _) {
    moves_once_a_date(adjustments, received)
  }

  if not ahead.is_empty() {
    next_key = key_past(adjustments, ahead, is_forward, key, reverse)
    turn_ends(adjustments, ahead, is_forward)
    received_keep_order(adjustments, past_turn(adjustments, ahead), is_forward, next_key, reverse)
    walk_moves_once(adjustments, past_turn(adjustments, ahead), is_forward, next_key, reverse)
  }
}

proof fn walk_stays_if_moved_to_itself<K: Key + Copy, D: Ordered, C: Copy + Owned>(
  adjustments: Adjustments<K, D, C>,
  ahead: [Int],
  is_forward: Bool,
  key: K,
  reverse: fn(C) -> C?,
) {
  require is_in_order(adjustments, is_forward, ahead), has_whole_turns(adjustments, ahead)
  claim if walk(adjustments, ahead, is_forward, key, reverse) is :arrives(_, received, _) {
    stays_if_moved_to_itself(adjustments, is_forward, received)
  }

  if not ahead.is_empty() {
    next_key = key_past(adjustments, ahead, is_forward, key, reverse)
    turn_is_whole(adjustments, ahead, is_forward)
    walk_stays_if_moved_to_itself(
      adjustments,
      past_turn(adjustments, ahead),
      is_forward,
      next_key,
      reverse,
    )
  }
}

proof fn walk_back_is_allowed<K: Key + Copy, D: Ordered, C: Copy + Owned>(
  adjustments: Adjustments<K, D, C>,
  ahead: [Int],
  key: K,
  reverse: fn(C) -> C?,
) {
  claim if walk(adjustments, ahead, false, key, reverse) is :arrives(_, received, _) {
    every at in received {
      adjustments.can_undo(at, reverse) and not counts_as_merge_backward(adjustments.ordinary, at)
    }
  }
}

proof fn walk_follows_moves<K: Key + Copy, D: Ordered, C: Copy + Owned>(
  adjustments: Adjustments<K, D, C>,
  ahead: [Int],
  is_forward: Bool,
  key: K,
  reverse: fn(C) -> C?,
) {
  claim if walk(adjustments, ahead, is_forward, key, reverse) is :arrives(last_key, received, _) {
    if is_forward {
      leads(adjustments, ordinary_among(adjustments, received), key, last_key)
    } else {
      leads(adjustments, ordinary_among(adjustments, received).reversed(), last_key, key)
    }
  }

  if not ahead.is_empty() {
    walk_follows_moves(
      adjustments,
      past_turn(adjustments, ahead),
      is_forward,
      key_past(adjustments, ahead, is_forward, key, reverse),
      reverse,
    )
  }
}

proof fn walk_misses_nothing<K: Key + Copy, D: Ordered, C: Copy + Owned>(
  adjustments: Adjustments<K, D, C>,
  ahead: [Int],
  is_forward: Bool,
  key: K,
  reverse: fn(C) -> C?,
) {
  require is_in_order(adjustments, is_forward, ahead)
  require has_whole_turns(adjustments, ahead)
  claim if walk(adjustments, ahead, is_forward, key, reverse) is :arrives(_, received, _) {
    every at in ahead {
      at >= adjustments.ordinary.size
        or received.has(at)
        or may_pass(adjustments, at, is_forward, key, received)
    }
  }

  if not ahead.is_empty() {
    next_key = key_past(adjustments, ahead, is_forward, key, reverse)
    turn_is_whole(adjustments, ahead, is_forward)
    turn_misses_nothing(adjustments, ahead, is_forward, key, reverse)
    walk_misses_nothing(adjustments, past_turn(adjustments, ahead), is_forward, next_key, reverse)
  }
}

proof fn walk_gets_each_general<K: Key + Copy, D: Ordered + Copy, C: Copy + Owned>(
  adjustments: Adjustments<K, D, C>,
  ahead: [Int],
  is_forward: Bool,
  key: K,
  reverse: fn(C) -> C?,
) {
  require is_in_order(adjustments, is_forward, ahead)
  claim if walk(adjustments, ahead, is_forward, key, reverse) is :arrives(_, received, _) {
    every at in ahead {
      if adjustments.general_at(at) is some(general) {
        received.has(at) != general.spares.has(key_at(adjustments, at, is_forward, key, received))
      }
    }
  }

  if not ahead.is_empty() {
    rest = past_turn(adjustments, ahead)
    next_key = key_past(adjustments, ahead, is_forward, key, reverse)
    chosen = first_met(adjustments, ahead, is_forward, key, reverse)
    received_keep_order(adjustments, rest, is_forward, next_key, reverse)
    walk_gets_each_general(adjustments, rest, is_forward, next_key, reverse)
    if walk(adjustments, ahead, is_forward, key, reverse) is :arrives(_, received, _) {
      later = received_in(walk(adjustments, rest, is_forward, next_key, reverse))
      prove ([chosen] + later)[1..] == later
      prove every at in rest { is_met_first(adjustments, is_forward, chosen, at) }
      prove every at in rest {
        received.has(at) == later.has(at)
          and identical(
            key_at(adjustments, at, is_forward, key, received),
            key_at(adjustments, at, is_forward, next_key, later),
          )
      }

      prove every at in ahead {
        at < adjustments.ordinary.size or at == chosen or rest.has(at)
      }

      prove not later.has(chosen)
      prove identical(key_at(adjustments, chosen, is_forward, key, received), key)
    }
  }
}

proof fn walk_stops_for_cause<K: Key + Copy, D: Ordered, C: Copy + Owned>(
  adjustments: Adjustments<K, D, C>,
  ahead: [Int],
  start: D,
  target: D,
  key: K,
  reverse: fn(C) -> C?,
) {
  require every at in ahead {
    0 <= at < adjustments.size() and is_between(adjustments.date_of(at), start, target)
  }

  claim if walk(adjustments, ahead, start <= target, key, reverse) is :stops(at, reason) {
    can_strand(adjustments, at, reason, start, target, reverse)
  }

  if not ahead.is_empty() {
    walk_stops_for_cause(
      adjustments,
      past_turn(adjustments, ahead),
      start,
      target,
      key_past(adjustments, ahead, start <= target, key, reverse),
      reverse,
    )
  }
}

proof fn keys_stay_apart<K: Key + Copy, D: Ordered, C: Copy + Owned>(
  adjustments: Adjustments<K, D, C>,
  ahead: [Int],
  is_forward: Bool,
  one: K,
  other: K,
  reverse: fn(C) -> C?,
) {
  require is_in_order(adjustments, is_forward, ahead), has_whole_turns(adjustments, ahead)
  claim if one != other
      and walk(adjustments, ahead, is_forward, one, reverse) is :arrives(one_key, one_received, _)
      and walk(adjustments, ahead, is_forward, other, reverse)
        is :arrives(other_key, other_received, _) {
    one_key != other_key
      or has_merge(adjustments, one_received)
      or has_merge(adjustments, other_received)
  }

  if not ahead.is_empty() {
    turn_is_whole(adjustments, ahead, is_forward)
    turn_keeps_apart(adjustments, ahead, is_forward, one, other, reverse)
    keys_stay_apart(
      adjustments,
      past_turn(adjustments, ahead),
      is_forward,
      key_past(adjustments, ahead, is_forward, one, reverse),
      key_past(adjustments, ahead, is_forward, other, reverse),
      reverse,
    )
  }
}

proof fn items_stay_apart<K: Key + Copy, D: Ordered + Copy, V, C: Copy + Owned>(
  one: Item<K, D, V>,
  other: Item<K, D, V>,
  target: D,
  adjustments: Adjustments<K, D, C>,
  reverse: fn(C) -> C?,
) {
  claim if one.is_apart_from(other)
      and one.fate(target, adjustments, reverse) is :arrives(one_key, one_received, _)
      and other.fate(target, adjustments, reverse) is :arrives(other_key, other_received, _) {
    one_key != other_key
      or has_merge(adjustments, one_received)
      or has_merge(adjustments, other_received)
  }

  keys_stay_apart(
    adjustments,
    way(adjustments, one.date, target),
    one.date <= target,
    one.key,
    other.key,
    reverse,
  )
}

// What follows from the walk for one item, in the terms of rules.stet.
proof fn fate_keeps_rules<K: Key + Copy, D: Ordered + Copy, V, C: Copy + Owned>(
  item: Item<K, D, V>,
  target: D,
  adjustments: Adjustments<K, D, C>,
  reverse: fn(C) -> C?,
) {
  spec fate = item.fate(target, adjustments, reverse)

  about item.fate(target, adjustments, reverse)
  claim if item.is_current(target, adjustments) { identical(fate, :arrives(item.key, [], [])) }
  claim if fate is :arrives(_, received, _) {
    is_in_order_between(received, adjustments, item.date, target)
  }

  claim if target < item.date and fate is :arrives(_, received, _) {
    every at in received {
      adjustments.can_undo(at, reverse) and not counts_as_merge_backward(adjustments.ordinary, at)
    }
  }

  claim if fate is :arrives(key, received, _) { item.is_led_to(key, target, adjustments, received) }
  claim if fate is :arrives(_, received, _) { moves_once_a_date(adjustments, received) }
  claim if fate is :arrives(_, received, _) {
    stays_if_moved_to_itself(adjustments, item.date <= target, received)
  }

  claim if fate is :arrives(_, received, _) { item.misses_nothing(target, adjustments, received) }
  claim if fate is :arrives(_, received, _) {
    item.gets_each_general(target, adjustments, received)
  }

  claim if fate is :stops(at, reason) {
    can_strand(adjustments, at, reason, item.date, target, reverse)
  }

  ahead = way(adjustments, item.date, target)
  is_forward = item.date <= target
  if item.is_current(target, adjustments) {
    untouched_key_stays(adjustments, ahead, is_forward, item.key, reverse)
  }

  received_keep_order(adjustments, ahead, is_forward, item.key, reverse)
  walk_moves_once(adjustments, ahead, is_forward, item.key, reverse)
  walk_stays_if_moved_to_itself(adjustments, ahead, is_forward, item.key, reverse)
  walk_back_is_allowed(adjustments, ahead, item.key, reverse)
  walk_follows_moves(adjustments, ahead, is_forward, item.key, reverse)
  walk_misses_nothing(adjustments, ahead, is_forward, item.key, reverse)
  walk_gets_each_general(adjustments, ahead, is_forward, item.key, reverse)
  walk_stops_for_cause(adjustments, ahead, item.date, target, item.key, reverse)
}

proof fn answer_keeps_rules<K: Key + Copy, D: Ordered + Copy, V, C: Copy + Owned>(
  answer: Restatement<K, V>,
  target: D,
  items: [Item<K, D, V>],
  adjustments: Adjustments<K, D, C>,
  reverse: fn(C) -> C?,
) {
  require answer.follows_walk(target, items, adjustments, reverse)
  claim answer.receives_exactly(target, items, adjustments)
  claim answer.only_undoes_what_it_can(target, items, adjustments, reverse)
  claim answer.follows_keys(target, items, adjustments)
  claim answer.keeps_apart(items, adjustments)
  claim answer.strands_for_cause(target, items, adjustments, reverse)
  claim answer.leaves_current_alone(target, items, adjustments)

  prove every one in answer.restated {
    every other in answer.restated {
      if one.key == other.key and items[one.item].is_apart_from(items[other.item]) {
        has_merge(adjustments, one.adjustments.positions())
          or has_merge(adjustments, other.adjustments.positions())
      }
    }
  } by {
    items_stay_apart(items[one.item], items[other.item], target, adjustments, reverse)
  }
}
