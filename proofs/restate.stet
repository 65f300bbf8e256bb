part of restate

// Whether the steps are all on one side of the target, and never get nearer to it.
spec fn leads_away<K, D: Ordered, C>(outward: [Step<K, D, C>], target: D) -> Bool {
  every j, far in outward {
    every i in 0..j {
      far.date <= outward[i].date <= target or target < outward[i].date <= far.date
    }
  }
}

proof fn sides_lead_away<K: Key + Copy, D: Ordered, C>(
  sides: Sides<K, D, C>,
  adjustments: Adjustments<K, D, C>,
  target: D,
) {
  require sides.are_for(target, adjustments)
  claim leads_away(sides.past, target) and leads_away(sides.future, target)
  claim every step in sides.past { step.date <= target }
  claim every step in sides.future { step.date > target }
}

spec fn steps_between<K: Copy, D: Ordered + Copy, C: Copy>(
  outward: [Step<K, D, C>],
  start: D,
  target: D,
) -> [Step<K, D, C>] {
  outward.filter(step => is_between(step.date, start, target))
}

spec fn Item.steps_in<K: Copy, D: Ordered + Copy, V, C: Copy>(
  self,
  sides: Sides<K, D, C>,
  target: D,
) -> [Step<K, D, C>] {
  steps_between(if @date <= target { sides.past } else { sides.future }, @date, target)
}

// Some adjustments have only one order.
proof fn order_is_unique<K: Key + Copy, D: Ordered, C>(
  adjustments: Adjustments<K, D, C>,
  is_forward: Bool,
  left: [Int],
  right: [Int],
) {
  require is_in_order(adjustments, is_forward, left), is_in_order(adjustments, is_forward, right)
  require every at in left { right.has(at) }, every at in right { left.has(at) }
  claim left == right

  if left.size > 0 and right.size > 0 {
    order_is_unique(adjustments, is_forward, left[1..], right[1..])
  }
}

// Whether these steps, from the last to the first, are for these adjustments.
spec fn are_steps_for<K: Key + Copy, D: Ordered, C>(
  outward: [Step<K, D, C>],
  adjustments: Adjustments<K, D, C>,
  ahead: [Int],
  is_forward: Bool,
) -> Bool {
  ahead.size == outward.size and every n, step in outward {
    step.adjustment == ahead[ahead.size - 1 - n]
      and if is_forward { step.does(adjustments) } else { step.undoes(adjustments) }
  }
}

proof fn run_is_turn<K: Key + Copy, D: Ordered, C>(
  outward: [Step<K, D, C>],
  adjustments: Adjustments<K, D, C>,
  ahead: [Int],
  is_forward: Bool,
) {
  require not ahead.is_empty(), are_steps_for(outward, adjustments, ahead, is_forward)
  claim run_start(outward) == outward.size - turn_size(adjustments, ahead)

  if ahead.size > 1 {
    run_is_turn(outward[..outward.size - 1], adjustments, ahead[1..], is_forward)
  }
}

// A step does what its adjustment does. It's passed just when that does nothing to the item, or
// another of its date's moves bars it.
proof fn step_has_effect<K: Key + Copy, D: Ordered, C: Copy + Owned>(
  step: Step<K, D, C>,
  adjustments: Adjustments<K, D, C>,
  is_forward: Bool,
  key: K,
  reverse: fn(C) -> C?,
) {
  spec outcome = effect(adjustments, step.adjustment, is_forward, key, reverse)

  require if is_forward {
    step.does(adjustments)
  } else {
    step.undoes(adjustments) and step.reverses(adjustments, reverse)
  }

  claim if step.action is :general(change, spares) {
    step.adjustment >= adjustments.ordinary.size
      and if spares.has(key) {
        outcome is :nothing
      } else if change is none {
        identical(outcome, :bars(:irreversible))
      } else {
        identical(outcome, :carries(key, change))
      }
  }

  claim if step.action is :ordinary(passage) {
    if key == passage.from {
      if passage.outcome is :refuses(reason) {
        identical(outcome, :bars(reason))
      } else if not is_forward and is_passable(adjustments.ordinary, step.adjustment) {
        outcome is :nothing and passage.outcome is :absorbs_another
      } else {
        identical(outcome, :carries(passage.to, passage.change))
      }
    } else if key == passage.to and passage.takes_over {
      identical(outcome, :bars(:key_reused))
    } else {
      outcome is :nothing
    }
  }

  claim if step.action is :ordinary(passage) and key == passage.from and outcome is :carries(_, _) {
    passage.acts() != any other in 0..adjustments.size() {
      are_simultaneous(adjustments.ordinary, step.adjustment, other)
        and effect(adjustments, other, is_forward, key, reverse) is :bars(_)
    }
  }
}

proof fn steps_match_walk<K: Key + Copy, D: Ordered + Copy, C: Copy + Owned>(
  outward: [Step<K, D, C>],
  adjustments: Adjustments<K, D, C>,
  ahead: [Int],
  is_forward: Bool,
  key: K,
  reverse: fn(C) -> C?,
) {
  require are_steps_for(outward, adjustments, ahead, is_forward)
  require is_forward or every step in outward { step.reverses(adjustments, reverse) }
  require is_in_order(adjustments, is_forward, ahead)

  // The item may be partway through a turn, so long as nothing there has barred it.
  require every at in ahead {
    every other in 0..adjustments.size() {
      if are_simultaneous(adjustments.ordinary, at, other) and not ahead.has(other) {
        are_simultaneous(adjustments.ordinary, ahead[0], other)
          and effect(adjustments, other, is_forward, key, reverse) is not :bars(_)
      }
    }
  }

  decreases ahead.size
  claim identical(steps.fate(outward, key), walk(adjustments, ahead, is_forward, key, reverse))

  if outward.last() is some(step) {
    end = turn_size(adjustments, ahead)
    chosen = decisive(adjustments, ahead[..end], is_forward, key, reverse)
    prove step.adjustment == ahead[0]
    step_has_effect(step, adjustments, is_forward, key, reverse)
    run_is_turn(outward, adjustments, ahead, is_forward)
    turn_ends(adjustments, ahead, is_forward)
    if effect(adjustments, ahead[0], is_forward, key, reverse) is :bars(_) {
      // Both stop here, so there's no more to compare.
      prove chosen == ahead[0]
    } else if step.action is :general(_, _) {
      steps_match_walk(
        outward[..outward.size - 1],
        adjustments,
        ahead[1..],
        is_forward,
        key,
        reverse,
      )
    } else if step.action is :ordinary(passage) and key == passage.from and passage.acts() {
      prove chosen == ahead[0]
      steps_match_walk(
        outward[..outward.size - end],
        adjustments,
        ahead[end..],
        is_forward,
        passage.to,
        reverse,
      )
    } else {
      prove if effect(adjustments, ahead[0], is_forward, key, reverse) is :carries(_, _) {
        any at in ahead[..end] {
          effect(adjustments, at, is_forward, key, reverse) is :bars(_)
        }
      }

      // The item passes this step, and the walk is the same without it.
      first_is_passed(adjustments, ahead, is_forward, key, reverse)
      steps_match_walk(
        outward[..outward.size - 1],
        adjustments,
        ahead[1..],
        is_forward,
        key,
        reverse,
      )
    }
  }
}

// An item meets a step for each adjustment on its way, and no others.
proof fn steps_are_on_way<K: Key + Copy, D: Ordered + Copy, C: Copy>(
  side: [Step<K, D, C>],
  adjustments: Adjustments<K, D, C>,
  start: D,
  target: D,
) {
  spec met = steps_between(side, start, target)
  spec ahead = way(adjustments, start, target)

  require every step in side {
    step.adjustment < adjustments.size()
      and identical(step.date, adjustments.date_of(step.adjustment))
  }

  require every at in ahead { side.any(step => step.adjustment == at) }
  require every j in 0..side.size {
    every i in 0..j {
      is_met_first(adjustments, start <= target, side[j].adjustment, side[i].adjustment)
    }
  }

  claim met.reversed().map(step => Int(step.adjustment)) == ahead

  positions = met.reversed().map(step => Int(step.adjustment))
  prove every j in 0..met.size {
    every i in 0..j {
      is_met_first(adjustments, start <= target, met[j].adjustment, met[i].adjustment)
    }
  }

  prove every at in ahead { met.any(step => step.adjustment == at) }
  order_is_unique(adjustments, start <= target, positions, ahead)
}

proof fn step_is_on_its_side<K: Key + Copy, D: Ordered, C>(
  sides: Sides<K, D, C>,
  adjustments: Adjustments<K, D, C>,
  target: D,
  at: Int,
) {
  require sides.are_for(target, adjustments), 0 <= at < adjustments.size()
  claim if adjustments.date_of(at) <= target {
    sides.past.any(step => step.adjustment == at)
  } else {
    sides.future.any(step => step.adjustment == at)
  }
}

// Taking the steps between an item and the target is the same as walking across the adjustments.
proof fn steps_match_way<K: Key + Copy, D: Ordered + Copy, V, C: Copy + Owned>(
  sides: Sides<K, D, C>,
  adjustments: Adjustments<K, D, C>,
  item: Item<K, D, V>,
  target: D,
  reverse: fn(C) -> C?,
) {
  spec is_forward = item.date <= target
  spec side = if is_forward { sides.past } else { sides.future }
  spec met = item.steps_in(sides, target)

  require sides.are_for(target, adjustments)

  claim if every step in sides.future { step.reverses(adjustments, reverse) } {
    identical(steps.fate(met, item.key), item.fate(target, adjustments, reverse))
  }

  ahead = way(adjustments, item.date, target)
  prove every at in ahead { side.any(step => step.adjustment == at) } by {
    step_is_on_its_side(sides, adjustments, target, at)
  }

  steps_are_on_way(side, adjustments, item.date, target)
  if every step in sides.future { step.reverses(adjustments, reverse) } {
    steps_match_walk(met, adjustments, ahead, is_forward, item.key, reverse)
  }
}

proof fn untouched_key_stays<K: Key + Copy, D: Ordered, C: Copy + Owned>(
  adjustments: Adjustments<K, D, C>,
  ahead: [Int],
  is_forward: Bool,
  key: K,
  reverse: fn(C) -> C?,
) {
  require every at in ahead {
    effect(adjustments, at, is_forward, key, reverse) is :nothing
  }

  claim identical(walk(adjustments, ahead, is_forward, key, reverse), :arrives(key, [], []))
}

proof fn received_keep_order<K: Key + Copy, D: Ordered, C: Copy + Owned>(
  adjustments: Adjustments<K, D, C>,
  ahead: [Int],
  is_forward: Bool,
  key: K,
  reverse: fn(C) -> C?,
) {
  require is_in_order(adjustments, is_forward, ahead)
  claim if walk(adjustments, ahead, is_forward, key, reverse) is :arrives(_, received, _) {
    is_in_order(adjustments, is_forward, received) and every at in received { ahead.has(at) }
  }

  if not ahead.is_empty() {
    next_key = key_past(adjustments, ahead, is_forward, key, reverse)
    received_keep_order(adjustments, past_turn(adjustments, ahead), is_forward, next_key, reverse)
  }
}

proof fn walk_moves_once<K: Key + Copy, D: Ordered, C: Copy + Owned>(
  adjustments: Adjustments<K, D, C>,
  ahead: [Int],
  is_forward: Bool,
  key: K,
  reverse: fn(C) -> C?,
) {
  require is_in_order(adjustments, is_forward, ahead)
  claim if walk(adjustments, ahead, is_forward, key, reverse) is :arrives(_, received, _) {
    moves_once_a_date(adjustments, received)
  }

  if not ahead.is_empty() {
    next_key = key_past(adjustments, ahead, is_forward, key, reverse)
    turn_ends(adjustments, ahead, is_forward)
    received_keep_order(adjustments, past_turn(adjustments, ahead), is_forward, next_key, reverse)
    walk_moves_once(adjustments, past_turn(adjustments, ahead), is_forward, next_key, reverse)
  }
}

proof fn walk_stays_if_moved_to_itself<K: Key + Copy, D: Ordered, C: Copy + Owned>(
  adjustments: Adjustments<K, D, C>,
  ahead: [Int],
  is_forward: Bool,
  key: K,
  reverse: fn(C) -> C?,
) {
  require is_in_order(adjustments, is_forward, ahead), has_whole_turns(adjustments, ahead)
  claim if walk(adjustments, ahead, is_forward, key, reverse) is :arrives(_, received, _) {
    stays_if_moved_to_itself(adjustments, is_forward, received)
  }

  if not ahead.is_empty() {
    next_key = key_past(adjustments, ahead, is_forward, key, reverse)
    turn_is_whole(adjustments, ahead, is_forward)
    walk_stays_if_moved_to_itself(
      adjustments,
      past_turn(adjustments, ahead),
      is_forward,
      next_key,
      reverse,
    )
  }
}

proof fn walk_back_is_allowed<K: Key + Copy, D: Ordered, C: Copy + Owned>(
  adjustments: Adjustments<K, D, C>,
  ahead: [Int],
  key: K,
  reverse: fn(C) -> C?,
) {
  claim if walk(adjustments, ahead, false, key, reverse) is :arrives(_, received, _) {
    every at in received {
      adjustments.can_undo(at, reverse) and not counts_as_merge_backward(adjustments.ordinary, at)
    }
  }
}

proof fn walk_follows_moves<K: Key + Copy, D: Ordered, C: Copy + Owned>(
  adjustments: Adjustments<K, D, C>,
  ahead: [Int],
  is_forward: Bool,
  key: K,
  reverse: fn(C) -> C?,
) {
  claim if walk(adjustments, ahead, is_forward, key, reverse) is :arrives(last_key, received, _) {
    if is_forward {
      leads(adjustments, ordinary_among(adjustments, received), key, last_key)
    } else {
      leads(adjustments, ordinary_among(adjustments, received).reversed(), last_key, key)
    }
  }

  if not ahead.is_empty() {
    walk_follows_moves(
      adjustments,
      past_turn(adjustments, ahead),
      is_forward,
      key_past(adjustments, ahead, is_forward, key, reverse),
      reverse,
    )
  }
}

proof fn walk_misses_nothing<K: Key + Copy, D: Ordered, C: Copy + Owned>(
  adjustments: Adjustments<K, D, C>,
  ahead: [Int],
  is_forward: Bool,
  key: K,
  reverse: fn(C) -> C?,
) {
  require is_in_order(adjustments, is_forward, ahead)
  require has_whole_turns(adjustments, ahead)
  claim if walk(adjustments, ahead, is_forward, key, reverse) is :arrives(_, received, _) {
    every at in ahead {
      at >= adjustments.ordinary.size
        or received.has(at)
        or may_pass(adjustments, at, is_forward, key, received)
    }
  }

  if not ahead.is_empty() {
    next_key = key_past(adjustments, ahead, is_forward, key, reverse)
    turn_is_whole(adjustments, ahead, is_forward)
    turn_misses_nothing(adjustments, ahead, is_forward, key, reverse)
    walk_misses_nothing(adjustments, past_turn(adjustments, ahead), is_forward, next_key, reverse)
  }
}

proof fn walk_stops_for_cause<K: Key + Copy, D: Ordered, C: Copy + Owned>(
  adjustments: Adjustments<K, D, C>,
  ahead: [Int],
  start: D,
  target: D,
  key: K,
  reverse: fn(C) -> C?,
) {
  require every at in ahead {
    0 <= at < adjustments.size() and is_between(adjustments.date_of(at), start, target)
  }

  claim if walk(adjustments, ahead, start <= target, key, reverse) is :stops(at, reason) {
    can_strand(adjustments, at, reason, start, target, reverse)
  }

  if not ahead.is_empty() {
    walk_stops_for_cause(
      adjustments,
      past_turn(adjustments, ahead),
      start,
      target,
      key_past(adjustments, ahead, start <= target, key, reverse),
      reverse,
    )
  }
}

proof fn keys_stay_apart<K: Key + Copy, D: Ordered, C: Copy + Owned>(
  adjustments: Adjustments<K, D, C>,
  ahead: [Int],
  is_forward: Bool,
  one: K,
  other: K,
  reverse: fn(C) -> C?,
) {
  require is_in_order(adjustments, is_forward, ahead), has_whole_turns(adjustments, ahead)
  claim if one != other
      and walk(adjustments, ahead, is_forward, one, reverse) is :arrives(one_key, one_received, _)
      and walk(adjustments, ahead, is_forward, other, reverse)
        is :arrives(other_key, other_received, _) {
    one_key != other_key
      or has_merge(adjustments, one_received)
      or has_merge(adjustments, other_received)
  }

  if not ahead.is_empty() {
    turn_is_whole(adjustments, ahead, is_forward)
    turn_keeps_apart(adjustments, ahead, is_forward, one, other, reverse)
    keys_stay_apart(
      adjustments,
      past_turn(adjustments, ahead),
      is_forward,
      key_past(adjustments, ahead, is_forward, one, reverse),
      key_past(adjustments, ahead, is_forward, other, reverse),
      reverse,
    )
  }
}

proof fn items_stay_apart<K: Key + Copy, D: Ordered + Copy, V, C: Copy + Owned>(
  one: Item<K, D, V>,
  other: Item<K, D, V>,
  target: D,
  adjustments: Adjustments<K, D, C>,
  reverse: fn(C) -> C?,
) {
  claim if one.is_apart_from(other)
      and one.fate(target, adjustments, reverse) is :arrives(one_key, one_received, _)
      and other.fate(target, adjustments, reverse) is :arrives(other_key, other_received, _) {
    one_key != other_key
      or has_merge(adjustments, one_received)
      or has_merge(adjustments, other_received)
  }

  keys_stay_apart(
    adjustments,
    way(adjustments, one.date, target),
    one.date <= target,
    one.key,
    other.key,
    reverse,
  )
}

// What follows from the walk for one item, in the terms of rules.stet.
proof fn fate_keeps_rules<K: Key + Copy, D: Ordered + Copy, V, C: Copy + Owned>(
  item: Item<K, D, V>,
  target: D,
  adjustments: Adjustments<K, D, C>,
  reverse: fn(C) -> C?,
) {
  spec fate = item.fate(target, adjustments, reverse)

  about item.fate(target, adjustments, reverse)
  claim if item.is_current(target, adjustments) { identical(fate, :arrives(item.key, [], [])) }
  claim if fate is :arrives(_, received, _) {
    is_in_order_between(received, adjustments, item.date, target)
  }

  claim if target < item.date and fate is :arrives(_, received, _) {
    every at in received {
      adjustments.can_undo(at, reverse) and not counts_as_merge_backward(adjustments.ordinary, at)
    }
  }

  claim if fate is :arrives(key, received, _) { item.is_led_to(key, target, adjustments, received) }
  claim if fate is :arrives(_, received, _) { moves_once_a_date(adjustments, received) }
  claim if fate is :arrives(_, received, _) {
    stays_if_moved_to_itself(adjustments, item.date <= target, received)
  }

  claim if fate is :arrives(_, received, _) { item.misses_nothing(target, adjustments, received) }
  claim if fate is :arrives(_, received, _) {
    item.gets_each_general(target, adjustments, received)
  }

  claim if fate is :stops(at, reason) {
    can_strand(adjustments, at, reason, item.date, target, reverse)
  }

  ahead = way(adjustments, item.date, target)
  is_forward = item.date <= target
  if item.is_current(target, adjustments) {
    untouched_key_stays(adjustments, ahead, is_forward, item.key, reverse)
  }

  received_keep_order(adjustments, ahead, is_forward, item.key, reverse)
  walk_moves_once(adjustments, ahead, is_forward, item.key, reverse)
  walk_stays_if_moved_to_itself(adjustments, ahead, is_forward, item.key, reverse)
  walk_back_is_allowed(adjustments, ahead, item.key, reverse)
  walk_follows_moves(adjustments, ahead, is_forward, item.key, reverse)
  walk_misses_nothing(adjustments, ahead, is_forward, item.key, reverse)
  walk_gets_each_general(adjustments, ahead, is_forward, item.key, reverse)
  walk_stops_for_cause(adjustments, ahead, item.date, target, item.key, reverse)
}
