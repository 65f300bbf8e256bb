// Facts about the order of the walk and about one turn of it, which the other proofs share.
part of restate

// Some adjustments have only one order.
proof fn order_is_unique<K: Key + Copy, D: Ordered, C>(
  adjustments: Adjustments<K, D, C>,
  is_forward: Bool,
  left: [Int],
  right: [Int],
) {
  require is_in_order(adjustments, is_forward, left), is_in_order(adjustments, is_forward, right)
  require every at in left { right.has(at) }, every at in right { left.has(at) }
  claim left == right

  if left.size > 0 and right.size > 0 {
    order_is_unique(adjustments, is_forward, left[1..], right[1..])
  }
}

// Whether a date's moves are all here, if any of them is.
spec fn has_whole_turns<K: Key + Copy, D: Ordered, C>(
  adjustments: Adjustments<K, D, C>,
  ahead: [Int],
) -> Bool {
  every at in ahead {
    0 <= at < adjustments.size() and every other in 0..adjustments.size() {
      if are_simultaneous(adjustments.ordinary, at, other) { ahead.has(other) }
    }
  }
}

spec fn past_turn<K: Key + Copy, D: Ordered, C>(
  adjustments: Adjustments<K, D, C>,
  ahead: [Int],
) -> [Int] {
  require not ahead.is_empty()

  ahead[turn_size(adjustments, ahead)..]
}

// The adjustment that decides the first turn for an item with this key.
spec fn first_met<K: Key + Copy, D: Ordered, C: Copy + Owned>(
  adjustments: Adjustments<K, D, C>,
  ahead: [Int],
  is_forward: Bool,
  key: K,
  reverse: fn(C) -> C?,
) -> Int {
  require not ahead.is_empty()

  decisive(adjustments, ahead[..turn_size(adjustments, ahead)], is_forward, key, reverse)
}

// The key that an item has once it's past the first turn.
spec fn key_past<K: Key + Copy, D: Ordered, C: Copy + Owned>(
  adjustments: Adjustments<K, D, C>,
  ahead: [Int],
  is_forward: Bool,
  key: K,
  reverse: fn(C) -> C?,
) -> K {
  require not ahead.is_empty()

  at = first_met(adjustments, ahead, is_forward, key, reverse)
  if effect(adjustments, at, is_forward, key, reverse) is :carries(next_key, _) {
    next_key
  } else {
    key
  }
}

spec fn received_in<K, C>(fate: Fate<K, C>) -> [Int] {
  if fate is :arrives(_, received, _) { received } else { [] }
}

// Nothing comes between one date's moves.
proof fn turn_ends<K: Key + Copy, D: Ordered, C>(
  adjustments: Adjustments<K, D, C>,
  ahead: [Int],
  is_forward: Bool,
) {
  require not ahead.is_empty(), is_in_order(adjustments, is_forward, ahead)
  claim every n in turn_size(adjustments, ahead)..ahead.size {
    not are_simultaneous(adjustments.ordinary, ahead[0], ahead[n])
  }
}

proof fn turn_is_whole<K: Key + Copy, D: Ordered, C>(
  adjustments: Adjustments<K, D, C>,
  ahead: [Int],
  is_forward: Bool,
) {
  require not ahead.is_empty(), is_in_order(adjustments, is_forward, ahead)
  require has_whole_turns(adjustments, ahead)
  claim every other in 0..adjustments.size() {
    if are_simultaneous(adjustments.ordinary, ahead[0], other) {
      ahead[..turn_size(adjustments, ahead)].has(other)
    }
  }

  claim every at in past_turn(adjustments, ahead) {
    not are_simultaneous(adjustments.ordinary, ahead[0], at)
  }

  claim has_whole_turns(adjustments, past_turn(adjustments, ahead))
  claim is_in_order(adjustments, is_forward, past_turn(adjustments, ahead))
}

// An adjustment can be left out if it does nothing, or if a later one in its turn bars the item.
proof fn first_is_passed<K: Key + Copy, D: Ordered, C: Copy + Owned>(
  adjustments: Adjustments<K, D, C>,
  ahead: [Int],
  is_forward: Bool,
  key: K,
  reverse: fn(C) -> C?,
) {
  require not ahead.is_empty()

  spec outcome = effect(adjustments, ahead[0], is_forward, key, reverse)
  spec end = turn_size(adjustments, ahead)

  require outcome is :nothing
    or (outcome is :carries(_, _) and any at in ahead[..end] {
      effect(adjustments, at, is_forward, key, reverse) is :bars(_)
    })

  claim identical(
    walk(adjustments, ahead, is_forward, key, reverse),
    walk(adjustments, ahead[1..], is_forward, key, reverse),
  )
}

proof fn turn_keeps_apart<K: Key + Copy, D: Ordered, C: Copy + Owned>(
  adjustments: Adjustments<K, D, C>,
  ahead: [Int],
  is_forward: Bool,
  one: K,
  other: K,
  reverse: fn(C) -> C?,
) {
  require not ahead.is_empty(), is_in_order(adjustments, is_forward, ahead)
  require has_whole_turns(adjustments, ahead)

  spec one_at = first_met(adjustments, ahead, is_forward, one, reverse)
  spec other_at = first_met(adjustments, ahead, is_forward, other, reverse)
  spec one_effect = effect(adjustments, one_at, is_forward, one, reverse)
  spec other_effect = effect(adjustments, other_at, is_forward, other, reverse)

  claim if one != other and one_effect is not :bars(_) and other_effect is not :bars(_) {
    key_past(adjustments, ahead, is_forward, one, reverse)
        != key_past(adjustments, ahead, is_forward, other, reverse)
      or (one_effect is :carries(_, _) and is_merge(adjustments, one_at))
      or (other_effect is :carries(_, _) and is_merge(adjustments, other_at))
  }

  turn_is_whole(adjustments, ahead, is_forward)
  turn = ahead[..turn_size(adjustments, ahead)]
  arrival_is_alone(adjustments, turn, one_at, other_at, is_forward, one, other, reverse)
  arrival_is_alone(adjustments, turn, other_at, one_at, is_forward, other, one, reverse)
}

// Unless it's a declared merge, an adjustment that carries one item to a key leaves no other there.
proof fn arrival_is_alone<K: Key + Copy, D: Ordered, C: Copy + Owned>(
  adjustments: Adjustments<K, D, C>,
  turn: [Int],
  at: Int,
  other_at: Int,
  is_forward: Bool,
  one: K,
  other: K,
  reverse: fn(C) -> C?,
) {
  spec other_effect = effect(adjustments, other_at, is_forward, other, reverse)

  require turn.has(at), at == other_at or are_simultaneous(adjustments.ordinary, at, other_at)
  require every n in 0..adjustments.size() {
    not are_simultaneous(adjustments.ordinary, at, n) or turn.has(n)
  }

  claim if one != other
      and effect(adjustments, at, is_forward, one, reverse) is :carries(key, _)
      and not is_merge(adjustments, at) {
    (key != other or any n in turn {
      effect(adjustments, n, is_forward, other, reverse) is not :nothing
    })
      and if other_effect is :carries(other_key, _) {
        other_key != key or is_merge(adjustments, other_at)
      }
  }
}

proof fn turn_misses_nothing<K: Key + Copy, D: Ordered, C: Copy + Owned>(
  adjustments: Adjustments<K, D, C>,
  ahead: [Int],
  is_forward: Bool,
  key: K,
  reverse: fn(C) -> C?,
) {
  require not ahead.is_empty(), is_in_order(adjustments, is_forward, ahead)
  require has_whole_turns(adjustments, ahead)

  spec chosen = first_met(adjustments, ahead, is_forward, key, reverse)
  spec outcome = effect(adjustments, chosen, is_forward, key, reverse)
  spec next_key = key_past(adjustments, ahead, is_forward, key, reverse)
  spec turn = ahead[..turn_size(adjustments, ahead)]
  spec later =
    received_in(walk(adjustments, past_turn(adjustments, ahead), is_forward, next_key, reverse))

  claim if outcome is :nothing and ahead[0] < adjustments.ordinary.size {
    every at in turn { may_pass(adjustments, at, is_forward, key, later) }
  }

  claim if outcome is :carries(_, _) {
    every at in turn {
      at == chosen or may_pass(adjustments, at, is_forward, key, [chosen] + later)
    }
  }

  claim if outcome is :carries(_, _) {
    every at in past_turn(adjustments, ahead) {
      may_pass(adjustments, at, is_forward, key, [chosen] + later)
        == may_pass(adjustments, at, is_forward, next_key, later)
    }
  }

  turn_is_whole(adjustments, ahead, is_forward)
  received_keep_order(adjustments, past_turn(adjustments, ahead), is_forward, next_key, reverse)
  prove ([chosen] + later)[1..] == later
  prove every at in turn {
    at == chosen or are_simultaneous(adjustments.ordinary, chosen, at)
  }

  prove every at in turn {
    every other in past_turn(adjustments, ahead) {
      is_met_first(adjustments, is_forward, at, other)
        and not are_simultaneous(adjustments.ordinary, at, other)
    }
  }

  prove every at in turn {
    every other in 0..adjustments.size() {
      not are_simultaneous(adjustments.ordinary, at, other) or turn.has(other)
    }
  }

  if outcome is :nothing and ahead[0] < adjustments.ordinary.size {
    prove every at in turn { may_pass(adjustments, at, is_forward, key, later) } by {
      prove effect(adjustments, at, is_forward, key, reverse) is :nothing
      prove if adjustments.ordinary[at].is_move() {
        if is_forward {
          not history.is_moved_away(adjustments.ordinary, adjustments.date_of(at), key)
        } else {
          not history.is_moved_into(adjustments.ordinary, adjustments.date_of(at), key)
        }
      }

      prove may_pass(adjustments, at, is_forward, key, [])
      prove if later.first() is some(first) {
        not are_simultaneous(adjustments.ordinary, first, at)
          and not is_met_first(adjustments, is_forward, first, at)
      }
    }
  }
}
