// Expresses dated items in the terms of any chosen date, by composing the adjustments that fall
// between.
//
// Throughout the package, K is a key, D is a date, V is an item's value and C is a change to one.

pub module

import ./history
import ./steps { Step }
import ./sweep { Start }
import ./trail

pub type Move<K> = history.Move<K>

pub type Adjustment<K, D, C> = history.Adjustment<K, D, C>
pub type Reason = steps.Reason
pub type Trail = trail.Trail

// A record whose key and value are in the terms of its own date.
pub data Item<K, D, V> { key: K, date: D, value: V }

// The key and value of `items[item]` in the target's terms, and the adjustments that it received.
pub data Restated<K, V> { item: Size, key: K, value: V, adjustments: Trail }

// Says that `items[item]` can't reach the target, and names the first adjustment that stops it.
pub data Stranded { item: Size, adjustment: Size, reason: Reason }

// Each item is in just one of these lists, and both keep the items' order.
pub data Restatement<K, V> { restated: List<Restated<K, V>>, stranded: List<Stranded> }

// Restates the items in the terms of the target date. Neither list has to be sorted.
//
// - `compose(first, second)` returns one change that does what the two do in that order.
// - `apply(value, change)` returns the changed value.
// - `reverse(change)` returns the change that undoes it, or none if there isn't one. If it's left
//   out, no change can be reversed.
//
// If `compose` or `apply` fails, so does the call. A date has to be a Key only to rule out floats,
// since a NaN is on neither side of the target.
pub fn as_of<K: Key + Copy + Owned, D: Ordered + Key + Copy, V: Copy + Owned, C: Copy + Owned, E>(
  target: D,
  items: [Item<K, D, V>],
  adjustments: [Adjustment<K, D, C>],
  compose: fn(C, C) -> C fails E,
  apply: fn(V, C) -> V fails E,
  reverse: fn(C) -> C? = no_reverse,
) -> Restatement<K, V> fails E {
  order = history.oldest_first(adjustments)
  is_merge = history.merges(adjustments, order)
  past = steps.forward(adjustments, order, is_merge, target)
  future = steps.backward(adjustments, order, is_merge, target, reverse)
  from_past = sweep.routes(starts(items, past, target), past, compose)
  from_future = sweep.routes(starts(items, future, target), future, compose)

  var restated = List<Restated<K, V>>(), stranded = List<Stranded>()
  for at, item in items {
    match if item.date <= target { from_past[at] } else { from_future[at] } {
      :open(arrival) => {
        value = if arrival.change is some(change) { apply(item.value, change) } else { item.value }
        restated.push(Restated { item: at, key: arrival.key, value, adjustments: arrival.trail })
      }
      :blocked(obstacle) => stranded.push(Stranded {
        item: at,
        adjustment: obstacle.adjustment,
        reason: obstacle.reason,
      })
    }
  }

  Restatement { restated, stranded }
}

// The default for `reverse`.
pub fn no_reverse<C>(_change: C) -> C? { none }

// Places each item among one side's steps. An item on the other side has none of them to take.
fn starts<K: Copy, D: Ordered, V, C>(
  items: [Item<K, D, V>],
  outward: [Step<K, D, C>],
  target: D,
) -> List<Start<K>> {
  items.map(item => Start {
    key: item.key,
    distance: outward.partition_point(
      step => item.date < step.date <= target or target < step.date <= item.date
    ),
  })
}
