// Turns the adjustments on each side of the target into steps toward it. After that, the past and
// the future are treated alike.
import ./history { Adjustment }

// Why an item can't be carried across an adjustment.
pub table Reason | description: Str {
  irreversible   | "its change can't be reversed"
}

// An adjustment, as it's met by an item on its way to the target.
pub data Step<K, D, C> {
  adjustment: Size,
  date: D,
  from: K,
  change: C?,
  // Why an item whose key is `from` can't take this step.
  refusal: Reason? = none,
}

// Returns the steps that carry items forward, starting with the nearest to the target.
pub fn forward<K: Key + Copy, D: Ordered + Copy, C: Copy>(
  adjustments: [Adjustment<K, D, C>],
  order: [Size],
  target: D,
) -> List<Step<K, D, C>> {
  order.filter(at => adjustments[at].date <= target).reversed().map(at => {
    adjustment = adjustments[at]
    Step { adjustment: at, date: adjustment.date, from: adjustment.key, change: adjustment.change }
  })
}

// Returns the steps that carry items backward, starting with the nearest to the target.
pub fn backward<K: Key + Copy, D: Ordered + Copy, C: Copy + Owned>(
  adjustments: [Adjustment<K, D, C>],
  order: [Size],
  target: D,
  invert: fn(C) -> C?,
) -> List<Step<K, D, C>> {
  order.filter(at => adjustments[at].date > target).map(at => {
    adjustment = adjustments[at]
    inverse = if adjustment.change is some(change) { invert(change) } else { none }
    is_irreversible = adjustment.change is not none and inverse is none
    Step {
      adjustment: at,
      date: adjustment.date,
      from: adjustment.key,
      change: inverse,
      refusal: if is_irreversible { :irreversible } else { none },
    }
  })
}
