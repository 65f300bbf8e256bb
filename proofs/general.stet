// Why adding general adjustments leaves the rest of an item's walk alone.
part of restate

spec fn fate_only_adds<K: Key + Copy, D: Ordered + Copy, C: Copy + Owned>(
  earlier: Fate<K, C>,
  fate: Fate<K, C>,
  first_added: Int,
  more: Adjustments<K, D, C>,
  reverse: fn(C) -> C?,
) -> Bool {
  match fate {
    :arrives(key, received, _) => earlier is :arrives(same_key, kept, _)
      and key == same_key
      and below(first_added, received) == kept
    :stops(at, reason) => earlier is :stops(_, _)
      or (first_added <= at < more.size()
        and reason == :irreversible
        and not more.can_undo(at, reverse))
  }
}

proof fn adding_keeps_order<K: Key + Copy, D: Ordered + Copy, C: Copy + Owned>(
  fewer: Adjustments<K, D, C>,
  more: Adjustments<K, D, C>,
  is_forward: Bool,
) {
  require only_adds_general(fewer, more)
  claim every first in 0..fewer.size() {
    every second in 0..fewer.size() {
      is_met_first(fewer, is_forward, first, second)
        == is_met_first(more, is_forward, first, second)
    }
  }
}

proof fn adding_keeps_way<K: Key + Copy, D: Ordered + Copy, C: Copy + Owned>(
  fewer: Adjustments<K, D, C>,
  more: Adjustments<K, D, C>,
  start: D,
  target: D,
) {
  require only_adds_general(fewer, more)
  claim way(fewer, start, target) == below(fewer.size(), way(more, start, target))

  kept = below(fewer.size(), way(more, start, target))
  adding_keeps_order(fewer, more, start <= target)
  prove every at in 0..fewer.size() { identical(fewer.date_of(at), more.date_of(at)) }
  prove every at in kept { 0 <= at < fewer.size() }
  prove is_in_order(more, start <= target, kept)
  order_is_unique(fewer, start <= target, way(fewer, start, target), kept)
}

proof fn adding_keeps_effect<K: Key + Copy, D: Ordered + Copy, C: Copy + Owned>(
  fewer: Adjustments<K, D, C>,
  more: Adjustments<K, D, C>,
  at: Int,
  is_forward: Bool,
  key: K,
  reverse: fn(C) -> C?,
) {
  require only_adds_general(fewer, more), at < fewer.size()
  claim identical(
    effect(fewer, at, is_forward, key, reverse),
    effect(more, at, is_forward, key, reverse),
  )
}

proof fn adding_keeps_decision<K: Key + Copy, D: Ordered + Copy, C: Copy + Owned>(
  fewer: Adjustments<K, D, C>,
  more: Adjustments<K, D, C>,
  turn: [Int],
  is_forward: Bool,
  key: K,
  reverse: fn(C) -> C?,
) {
  require only_adds_general(fewer, more),
    not turn.is_empty(),
    every at in turn { at < fewer.size() }
  claim decisive(fewer, turn, is_forward, key, reverse)
    == decisive(more, turn, is_forward, key, reverse)

  if turn.size > 1 {
    adding_keeps_decision(fewer, more, turn[1..], is_forward, key, reverse)
    adding_keeps_effect(fewer, more, turn[0], is_forward, key, reverse)
  }
}

// A general adjustment never comes between one date's moves.
proof fn adding_keeps_turn<K: Key + Copy, D: Ordered + Copy, C: Copy + Owned>(
  fewer: Adjustments<K, D, C>,
  more: Adjustments<K, D, C>,
  ahead: [Int],
  is_forward: Bool,
) {
  require only_adds_general(fewer, more), is_in_order(more, is_forward, ahead)
  require not ahead.is_empty(), ahead[0] < fewer.size()

  spec end = turn_size(more, ahead)
  spec kept = below(fewer.size(), ahead)

  claim end <= kept.size
    and turn_size(fewer, kept) == end
    and kept[..end] == ahead[..end]
    and kept[end..] == below(fewer.size(), ahead[end..])

  turn_ends(more, ahead, is_forward)
}

proof fn adding_keeps_walk<K: Key + Copy, D: Ordered + Copy, C: Copy + Owned>(
  fewer: Adjustments<K, D, C>,
  more: Adjustments<K, D, C>,
  ahead: [Int],
  is_forward: Bool,
  key: K,
  reverse: fn(C) -> C?,
) {
  require only_adds_general(fewer, more), is_in_order(more, is_forward, ahead)
  decreases ahead.size

  spec kept = below(fewer.size(), ahead)

  claim fate_only_adds(
    walk(fewer, kept, is_forward, key, reverse),
    walk(more, ahead, is_forward, key, reverse),
    fewer.size(),
    more,
    reverse,
  )

  if not ahead.is_empty() {
    end = turn_size(more, ahead)
    chosen = first_met(more, ahead, is_forward, key, reverse)
    next_key = key_past(more, ahead, is_forward, key, reverse)
    adding_keeps_walk(fewer, more, ahead[end..], is_forward, next_key, reverse)
    if ahead[0] < fewer.size() {
      adding_keeps_turn(fewer, more, ahead, is_forward)
      adding_keeps_decision(fewer, more, ahead[..end], is_forward, key, reverse)
      adding_keeps_effect(fewer, more, chosen, is_forward, key, reverse)
      prove first_met(fewer, kept, is_forward, key, reverse) == chosen
    } else {
      prove end == 1 and chosen == ahead[0] and identical(next_key, key)
      prove kept == below(fewer.size(), ahead[end..])
    }
  }
}

proof fn answer_only_adds<K: Key + Copy, D: Ordered + Copy, V, C: Copy + Owned>(
  first: Restatement<K, V>,
  second: Restatement<K, V>,
  target: D,
  items: [Item<K, D, V>],
  fewer: Adjustments<K, D, C>,
  more: Adjustments<K, D, C>,
  reverse: fn(C) -> C?,
) {
  require only_adds_general(fewer, more)
  require first.follows_walk(target, items, fewer, reverse)
  require second.follows_walk(target, items, more, reverse)
  claim second.only_adds_to(first, fewer.size(), more, reverse)

  prove every item in items {
    fate_only_adds(
      item.fate(target, fewer, reverse),
      item.fate(target, more, reverse),
      fewer.size(),
      more,
      reverse,
    )
  } by {
    adding_keeps_way(fewer, more, item.date, target)
    adding_keeps_walk(
      fewer,
      more,
      way(more, item.date, target),
      item.date <= target,
      item.key,
      reverse,
    )
  }

  prove every at in 0..items.size {
    first.restated.any(done => done.item == at) or first.stranded.any(stuck => stuck.item == at)
  }
}
