// Defines the right answer for one item, by walking it across the caller's adjustments a turn at
// a time. A turn is all of one date's moves, or else one adjustment that has no move. Only claims
// use this, and it calls none of the code that they judge.
import ./composition { can_defeat }
import ./history {
  Adjustments, Reason, are_simultaneous, clashes, counts_as_merge_backward, is_moved_from,
  is_moved_into, precedes,
}

// An item arrives under a key, having received some adjustments and their changes, or else it stops
// at an adjustment.
pub spec type Fate<K, C> = arrives(K, List<Int>, List<C>) | stops(Int, Reason)

// What one adjustment does to an item that comes to it.
pub spec type Effect<K, C> = nothing | carries(K, C?) | bars(Reason)

// The fate of an item that has this key and date.
pub spec fn fate<K: Key + Copy, D: Ordered + Copy, C: Copy + Owned>(
  adjustments: Adjustments<K, D, C>,
  key: K,
  start: D,
  target: D,
  reverse: fn(C) -> C?,
) -> Fate<K, C> {
  walk(adjustments, way(adjustments, start, target), start <= target, key, reverse)
}

// Whether an adjustment's date falls between an item's and the target, on either side.
pub spec fn is_between<D: Ordered>(date: D, start: D, target: D) -> Bool {
  (date <= start) != (date <= target)
}

pub spec fn is_met_first<K: Key + Copy, D: Ordered, C>(
  adjustments: Adjustments<K, D, C>,
  is_forward: Bool,
  first: Int,
  second: Int,
) -> Bool {
  if is_forward {
    precedes(adjustments, first, second)
  } else {
    precedes(adjustments, second, first)
  }
}

pub spec fn is_in_order<K: Key + Copy, D: Ordered, C>(
  adjustments: Adjustments<K, D, C>,
  is_forward: Bool,
  positions: [Int],
) -> Bool {
  every j in 0..positions.size {
    every i in 0..j {
      is_met_first(adjustments, is_forward, positions[i], positions[j])
    }
  }
}

// The positions of the adjustments that an item with this date meets, in the order that it does.
pub spec fn way<K: Key + Copy, D: Ordered + Copy, C>(
  adjustments: Adjustments<K, D, C>,
  start: D,
  target: D,
) -> [Int] {
  claim every at in result {
    0 <= at < adjustments.size() and is_between(adjustments.date_of(at), start, target)
  }

  claim every at in 0..adjustments.size() {
    if is_between(adjustments.date_of(at), start, target) { result.has(at) }
  }

  claim is_in_order(adjustments, start <= target, result)

  between = range_list(0, adjustments.size())
    .filter(at => is_between(adjustments.date_of(at), start, target))
  in_order(adjustments, start <= target, between)
}

// Sorts the positions by insertion.
spec fn in_order<K: Key + Copy, D: Ordered, C>(
  adjustments: Adjustments<K, D, C>,
  is_forward: Bool,
  positions: [Int],
) -> [Int] {
  require every at in positions { 0 <= at < adjustments.size() }
  claim every at in result { positions.has(at) }
  claim every at in positions { result.has(at) }
  claim is_in_order(adjustments, is_forward, result)

  at = positions.first() else return []
  others = in_order(adjustments, is_forward, positions[1..])
  earlier = others.filter(other => is_met_first(adjustments, is_forward, other, at))
  later = others.filter(other => is_met_first(adjustments, is_forward, at, other))
  prove is_in_order(adjustments, is_forward, earlier)
    and is_in_order(adjustments, is_forward, later)
  prove every first in earlier {
    every second in later { is_met_first(adjustments, is_forward, first, second) }
  }

  earlier + [at] + later
}

// The fate of an item that has this key, and these adjustments ahead of it.
pub spec fn walk<K: Key + Copy, D: Ordered, C: Copy + Owned>(
  adjustments: Adjustments<K, D, C>,
  ahead: [Int],
  is_forward: Bool,
  key: K,
  reverse: fn(C) -> C?,
) -> Fate<K, C> {
  if ahead.is_empty() { return :arrives(key, [], []) }
  end = turn_size(adjustments, ahead)
  at = decisive(adjustments, ahead[..end], is_forward, key, reverse)
  match effect(adjustments, at, is_forward, key, reverse) {
    :nothing => walk(adjustments, ahead[end..], is_forward, key, reverse)
    :carries(next_key, change) =>
      walk(adjustments, ahead[end..], is_forward, next_key, reverse).preceded_by(at, change)
    :bars(reason) => :stops(at, reason)
  }
}

// How many of these adjustments are in the first turn.
pub spec fn turn_size<K: Key + Copy, D: Ordered, C>(
  adjustments: Adjustments<K, D, C>,
  ahead: [Int],
) -> Int {
  require not ahead.is_empty()
  claim 1 <= result <= ahead.size
  claim every n in 1..result { are_simultaneous(adjustments.ordinary, ahead[0], ahead[n]) }
  claim result == ahead.size or not are_simultaneous(adjustments.ordinary, ahead[0], ahead[result])

  if ahead.size == 1 or not are_simultaneous(adjustments.ordinary, ahead[0], ahead[1]) { return 1 }
  1 + turn_size(adjustments, ahead[1..])
}

// The adjustment that decides a turn for an item: the first that bars it, or else one that carries
// it, if there is one.
pub spec fn decisive<K: Key + Copy, D: Ordered, C: Copy + Owned>(
  adjustments: Adjustments<K, D, C>,
  turn: [Int],
  is_forward: Bool,
  key: K,
  reverse: fn(C) -> C?,
) -> Int {
  require not turn.is_empty()
  claim turn.has(result)
  claim effect(adjustments, result, is_forward, key, reverse) is :bars(_) or every at in turn {
    effect(adjustments, at, is_forward, key, reverse) is not :bars(_)
  }

  claim effect(adjustments, result, is_forward, key, reverse) is not :nothing or every at in turn {
    effect(adjustments, at, is_forward, key, reverse) is :nothing
  }

  if turn.size == 1 { return turn[0] }
  other = decisive(adjustments, turn[1..], is_forward, key, reverse)
  match effect(adjustments, turn[0], is_forward, key, reverse) {
    :bars(_) => turn[0]
    :carries(_, _) if effect(adjustments, other, is_forward, key, reverse) is not :bars(_) =>
      turn[0]
    else => other
  }
}

// What an adjustment does to an item that begins the turn with this key.
pub spec fn effect<K: Key + Copy, D: Ordered, C: Copy + Owned>(
  adjustments: Adjustments<K, D, C>,
  at: Int,
  is_forward: Bool,
  key: K,
  reverse: fn(C) -> C?,
) -> Effect<K, C> {
  if adjustments.general_at(at) is some(general) {
    if general.spares.has(key) { return :nothing }
    if is_forward { return :carries(key, general.change) }
    if reverse(general.change) returns some(undone) { return :carries(key, undone) }
    return :bars(:irreversible)
  }

  adjustment = adjustments.ordinary.get(at) else return :nothing
  if is_forward {
    if key == adjustment.key {
      if clashes(adjustments.ordinary, at) { return :bars(:clash) }
      return :carries(adjustment.key_after(), adjustment.change)
    }

    if key == adjustment.key_after()
        and not adjustment.is_declared_merge()
        and not is_moved_from(adjustments.ordinary, adjustment.date, key) {
      return :bars(:key_reused)
    }
  } else if key == adjustment.key_after() {
    if clashes(adjustments.ordinary, at) { return :bars(:clash) }
    if adjustment.is_absorption() { return :nothing }
    if counts_as_merge_backward(adjustments.ordinary, at) { return :bars(:merged) }
    change = adjustment.change else return :carries(adjustment.key, none)
    if reverse(change) returns some(undone) { return :carries(adjustment.key, undone) }
    return :bars(:irreversible)
  } else if key == adjustment.key
      and not is_moved_into(adjustments.ordinary, adjustment.date, key) {
    return :bars(:key_reused)
  }

  :nothing
}

// The fate of an item that first receives this adjustment, and then has self's.
pub spec fn Fate.preceded_by<K: Copy, C: Copy>(self, at: Int, change: C?) -> Fate<K, C> {
  :arrives(key, received, changes) = self else return self
  :arrives(key, [at] + received, if change is some(first) { [first] + changes } else { changes })
}

// Whether the item arrives, but with changes that `compose` may give no answer for.
pub spec fn Fate.defeats<K, C: Copy + Owned, E>(
  self,
  may_regroup: Bool,
  compose: fn(C, C) -> C fails E,
) -> Bool {
  self is :arrives(_, _, changes) and can_defeat(changes, may_regroup, compose)
}
