// Defines the right answer for one item, by walking it to the target a step at a time. Only claims
// use this, and it shares no logic with the sweep.
import ./steps { Reason, Sides, Step }

// An item arrives under a key, having taken some steps, or else it stops at a step.
pub spec type Fate<K, D, C> = arrives(K, List<Step<K, D, C>>) | stops(Step<K, D, C>, Reason)

// Whether an adjustment's date falls between an item's and the target, on either side.
pub spec fn is_between<D: Ordered>(date: D, start: D, target: D) -> Bool {
  (date <= start) != (date <= target)
}

// The steps that an item with this date meets, starting with the nearest to the target.
pub spec fn way<K: Copy, D: Ordered + Copy, C: Copy>(
  sides: Sides<K, D, C>,
  start: D,
  target: D,
) -> [Step<K, D, C>] {
  (sides.past + sides.future).filter(step => is_between(step.date, start, target))
}

// The fate of an item that has this key, and meets these steps from the last to the first.
pub spec fn fate<K: Key + Copy, D: Copy, C: Copy>(
  outward: [Step<K, D, C>],
  key: K,
) -> Fate<K, D, C> {
  claim if result is :arrives(_, taken) {
    every step in taken {
      step.refusal is none and any met in outward { identical(met, step) }
    }
  }

  step = outward.last() else return :arrives(key, [])
  nearer = outward[..outward.size - 1]
  if key != step.from {
    return if key == step.to and step.takes_over {
      :stops(step, :key_reused)
    } else {
      fate(nearer, key)
    }
  }

  if step.refusal is some(reason) { return :stops(step, reason) }
  match fate(nearer, step.to) {
    :arrives(last_key, taken) => :arrives(last_key, [step] + taken)
    :stops(later, reason) => :stops(later, reason)
  }
}

// What some changes come to. There's `no_answer` if `compose` fails, panics or doesn't end.
pub spec type Combined<C> = no_change | change(C) | no_answer

// The changes of these steps composed in order.
pub spec fn combined<K, D, C: Copy + Owned, E>(
  taken: [Step<K, D, C>],
  compose: fn(C, C) -> C fails E,
) -> Combined<C> {
  step = taken.first() else return :no_change
  rest = combined(taken[1..], compose)
  first = step.change else return rest
  if rest is :no_change { return :change(first) }
  if rest is :change(second) and compose(first, second) returns both { return :change(both) }
  :no_answer
}
