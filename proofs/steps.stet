// Why the steps match the walk: an item has the same fate by taking those between it and the target
// as by walking across the adjustments.
part of restate

// Whether the steps are all on one side of the target, and never get nearer to it.
spec fn leads_away<K, D: Ordered, C>(outward: [Step<K, D, C>], target: D) -> Bool {
  every j, far in outward {
    every i in 0..j {
      far.date <= outward[i].date <= target or target < outward[i].date <= far.date
    }
  }
}

proof fn sides_lead_away<K: Key + Copy, D: Ordered, C>(
  sides: Sides<K, D, C>,
  adjustments: Adjustments<K, D, C>,
  target: D,
) {
  require sides.are_for(target, adjustments)
  claim leads_away(sides.past, target) and leads_away(sides.future, target)
  claim every step in sides.past { step.date <= target }
  claim every step in sides.future { step.date > target }
}

spec fn steps_between<K: Copy, D: Ordered + Copy, C: Copy>(
  outward: [Step<K, D, C>],
  start: D,
  target: D,
) -> [Step<K, D, C>] {
  outward.filter(step => is_between(step.date, start, target))
}

// The fate of an item that takes those of one side's steps that are between it and the target.
spec fn Item.fate_across<K: Key + Copy, D: Ordered + Copy, V, C: Copy>(
  self,
  outward: [Step<K, D, C>],
  target: D,
) -> Fate<K, C> {
  steps.fate(steps_between(outward, @date, target), @key)
}

spec fn Item.steps_in<K: Copy, D: Ordered + Copy, V, C: Copy>(
  self,
  sides: Sides<K, D, C>,
  target: D,
) -> [Step<K, D, C>] {
  steps_between(if @date <= target { sides.past } else { sides.future }, @date, target)
}

// Whether these steps, from the last to the first, are for these adjustments.
spec fn are_steps_for<K: Key + Copy, D: Ordered, C>(
  outward: [Step<K, D, C>],
  adjustments: Adjustments<K, D, C>,
  ahead: [Int],
  is_forward: Bool,
) -> Bool {
  ahead.size == outward.size and every n, step in outward {
    step.adjustment == ahead[ahead.size - 1 - n]
      and if is_forward { step.does(adjustments) } else { step.undoes(adjustments) }
  }
}

proof fn run_is_turn<K: Key + Copy, D: Ordered, C>(
  outward: [Step<K, D, C>],
  adjustments: Adjustments<K, D, C>,
  ahead: [Int],
  is_forward: Bool,
) {
  require not ahead.is_empty(), are_steps_for(outward, adjustments, ahead, is_forward)
  claim run_start(outward) == outward.size - turn_size(adjustments, ahead)

  if ahead.size > 1 {
    run_is_turn(outward[..outward.size - 1], adjustments, ahead[1..], is_forward)
  }
}

// A step does what its adjustment does. It's passed just when that does nothing to the item, or
// another of its date's moves bars it.
proof fn step_has_effect<K: Key + Copy, D: Ordered, C: Copy + Owned>(
  step: Step<K, D, C>,
  adjustments: Adjustments<K, D, C>,
  is_forward: Bool,
  key: K,
  reverse: fn(C) -> C?,
) {
  spec outcome = effect(adjustments, step.adjustment, is_forward, key, reverse)

  require if is_forward {
    step.does(adjustments)
  } else {
    step.undoes(adjustments) and step.reverses(adjustments, reverse)
  }

  claim if step.action is :general(change, spares) {
    step.adjustment >= adjustments.ordinary.size
      and if spares.has(key) {
        outcome is :nothing
      } else if change is none {
        identical(outcome, :bars(:irreversible))
      } else {
        identical(outcome, :carries(key, change))
      }
  }

  claim if step.action is :ordinary(passage) {
    if key == passage.from {
      if passage.outcome is :refuses(reason) {
        identical(outcome, :bars(reason))
      } else if not is_forward and is_passable(adjustments.ordinary, step.adjustment) {
        outcome is :nothing and passage.outcome is :absorbs_another
      } else {
        identical(outcome, :carries(passage.to, passage.change))
      }
    } else if key == passage.to and passage.takes_over {
      identical(outcome, :bars(:key_reused))
    } else {
      outcome is :nothing
    }
  }

  claim if step.action is :ordinary(passage) and key == passage.from and outcome is :carries(_, _) {
    passage.acts() != any other in 0..adjustments.size() {
      are_simultaneous(adjustments.ordinary, step.adjustment, other)
        and effect(adjustments, other, is_forward, key, reverse) is :bars(_)
    }
  }
}

proof fn steps_match_walk<K: Key + Copy, D: Ordered + Copy, C: Copy + Owned>(
  outward: [Step<K, D, C>],
  adjustments: Adjustments<K, D, C>,
  ahead: [Int],
  is_forward: Bool,
  key: K,
  reverse: fn(C) -> C?,
) {
  require are_steps_for(outward, adjustments, ahead, is_forward)
  require is_forward or every step in outward { step.reverses(adjustments, reverse) }
  require is_in_order(adjustments, is_forward, ahead)

  // The item may be partway through a turn, so long as nothing there has barred it.
  require every at in ahead {
    every other in 0..adjustments.size() {
      if are_simultaneous(adjustments.ordinary, at, other) and not ahead.has(other) {
        are_simultaneous(adjustments.ordinary, ahead[0], other)
          and effect(adjustments, other, is_forward, key, reverse) is not :bars(_)
      }
    }
  }

  decreases ahead.size
  claim identical(steps.fate(outward, key), walk(adjustments, ahead, is_forward, key, reverse))

  if outward.last() is some(step) {
    end = turn_size(adjustments, ahead)
    chosen = decisive(adjustments, ahead[..end], is_forward, key, reverse)
    prove step.adjustment == ahead[0]
    step_has_effect(step, adjustments, is_forward, key, reverse)
    run_is_turn(outward, adjustments, ahead, is_forward)
    turn_ends(adjustments, ahead, is_forward)
    if effect(adjustments, ahead[0], is_forward, key, reverse) is :bars(_) {
      // Both stop here, so there's no more to compare.
      prove chosen == ahead[0]
    } else if step.action is :general(_, _) {
      steps_match_walk(
        outward[..outward.size - 1],
        adjustments,
        ahead[1..],
        is_forward,
        key,
        reverse,
      )
    } else if step.action is :ordinary(passage) and key == passage.from and passage.acts() {
      prove chosen == ahead[0]
      steps_match_walk(
        outward[..outward.size - end],
        adjustments,
        ahead[end..],
        is_forward,
        passage.to,
        reverse,
      )
    } else {
      prove if effect(adjustments, ahead[0], is_forward, key, reverse) is :carries(_, _) {
        any at in ahead[..end] {
          effect(adjustments, at, is_forward, key, reverse) is :bars(_)
        }
      }

      // The item passes this step, and the walk is the same without it.
      first_is_passed(adjustments, ahead, is_forward, key, reverse)
      steps_match_walk(
        outward[..outward.size - 1],
        adjustments,
        ahead[1..],
        is_forward,
        key,
        reverse,
      )
    }
  }
}

// An item meets a step for each adjustment on its way, and no others.
proof fn steps_are_on_way<K: Key + Copy, D: Ordered + Copy, C: Copy>(
  side: [Step<K, D, C>],
  adjustments: Adjustments<K, D, C>,
  start: D,
  target: D,
) {
  spec met = steps_between(side, start, target)
  spec ahead = way(adjustments, start, target)

  require every step in side {
    step.adjustment < adjustments.size()
      and identical(step.date, adjustments.date_of(step.adjustment))
  }

  require every at in ahead { side.any(step => step.adjustment == at) }
  require every j in 0..side.size {
    every i in 0..j {
      is_met_first(adjustments, start <= target, side[j].adjustment, side[i].adjustment)
    }
  }

  claim met.reversed().map(step => Int(step.adjustment)) == ahead

  positions = met.reversed().map(step => Int(step.adjustment))
  prove every j in 0..met.size {
    every i in 0..j {
      is_met_first(adjustments, start <= target, met[j].adjustment, met[i].adjustment)
    }
  }

  prove every at in ahead { met.any(step => step.adjustment == at) }
  order_is_unique(adjustments, start <= target, positions, ahead)
}

proof fn step_is_on_its_side<K: Key + Copy, D: Ordered, C>(
  sides: Sides<K, D, C>,
  adjustments: Adjustments<K, D, C>,
  target: D,
  at: Int,
) {
  require sides.are_for(target, adjustments), 0 <= at < adjustments.size()
  claim if adjustments.date_of(at) <= target {
    sides.past.any(step => step.adjustment == at)
  } else {
    sides.future.any(step => step.adjustment == at)
  }
}

// Taking the steps between an item and the target is the same as walking across the adjustments.
proof fn steps_match_way<K: Key + Copy, D: Ordered + Copy, V, C: Copy + Owned>(
  sides: Sides<K, D, C>,
  adjustments: Adjustments<K, D, C>,
  item: Item<K, D, V>,
  target: D,
  reverse: fn(C) -> C?,
) {
  spec is_forward = item.date <= target
  spec side = if is_forward { sides.past } else { sides.future }
  spec met = item.steps_in(sides, target)

  require sides.are_for(target, adjustments)

  claim if every step in sides.future { step.reverses(adjustments, reverse) } {
    identical(steps.fate(met, item.key), item.fate(target, adjustments, reverse))
  }

  ahead = way(adjustments, item.date, target)
  prove every at in ahead { side.any(step => step.adjustment == at) } by {
    step_is_on_its_side(sides, adjustments, target, at)
  }

  steps_are_on_way(side, adjustments, item.date, target)
  if every step in sides.future { step.reverses(adjustments, reverse) } {
    steps_match_walk(met, adjustments, ahead, is_forward, item.key, reverse)
  }
}

// The same, for every item.
proof fn sides_match_walk<K: Key + Copy, D: Ordered + Copy, V, C: Copy + Owned>(
  sides: Sides<K, D, C>,
  adjustments: Adjustments<K, D, C>,
  items: [Item<K, D, V>],
  target: D,
  reverse: fn(C) -> C?,
) {
  require sides.are_for(target, adjustments)
  require every step in sides.future { step.reverses(adjustments, reverse) }
  claim every item in items {
    identical(
      item.fate_across(if item.date <= target { sides.past } else { sides.future }, target),
      item.fate(target, adjustments, reverse),
    )
  } by {
    steps_match_way(sides, adjustments, item, target, reverse)
  }
}
