// Expresses dated items in the terms of any chosen date, by composing the adjustments that fall
// between.
//
// Throughout the package, K is a key, D is a date, V is an item's value and C is a change to one.

pub module

// So that a program with this line can call the package. It doesn't cover a caller's functions.
must not panic

part rules, proofs/restate

import ./history { precedes }
import ./journey { combined, is_between, way }
import ./steps { Sides, Step }
import ./sweep { Obstacle, Start }
import ./trail

pub type Adjustment<K, D, C> = history.Adjustment<K, D, C>
pub type Move<K> = history.Move<K>
pub type Reason = steps.Reason
pub type Trail = trail.Trail

// A record whose key and value are in the terms of its own date.
pub data Item<K, D, V> { key: K, date: D, value: V }

// The key and value of `items[item]` in the target's terms, and the adjustments that it received.
pub data Restated<K, V> { item: Size, key: K, value: V, adjustments: Trail }

// Says that `items[item]` can't reach the target, and names the first adjustment that stops it.
pub data Stranded { item: Size, adjustment: Size, reason: Reason }

// Each item is in just one of these lists, and both keep the items' order.
pub data Restatement<K, V> { restated: List<Restated<K, V>>, stranded: List<Stranded> }

// Restates the items in the terms of the target date. Neither list has to be sorted.
//
// - `compose(first, second)` returns one change that does what the two do in that order. It has to
//   be associative.
// - `apply(value, change)` returns the changed value.
// - `reverse(change)` returns the change that undoes it, or none if there isn't one. If it's left
//   out, no change can be reversed.
//
// If `compose` or `apply` fails, so does the call. A date has to be a Key only to rule out floats,
// since a NaN is on neither side of the target.
pub fn as_of<K: Key + Copy + Owned, D: Ordered + Key + Copy, V: Copy + Owned, C: Copy + Owned, E>(
  target: D,
  items: [Item<K, D, V>],
  adjustments: [Adjustment<K, D, C>],
  compose: fn(C, C) -> C fails E,
  apply: fn(V, C) -> V fails E,
  reverse: fn(C) -> C? = no_reverse,
) -> Restatement<K, V> fails E {
  spec all_steps = steps.around(target, adjustments, reverse)

  // Each item ends up as it would by walking to the target, one adjustment at a time.
  claim if succeeds {
    every done in result.restated { done.is_right(target, items, all_steps) }
  }

  claim if succeeds {
    every stuck in result.stranded { stuck.is_right(target, items, all_steps) }
  }

  // Its value gets the changes on that walk, composed in order.
  claim if succeeds {
    every done in result.restated {
      done.has_right_value(target, items, all_steps, compose, apply)
    }
  }

  // An item receives only adjustments between its date and the target, in order and once each.
  claim if succeeds {
    every done in result.restated {
      is_in_order_between(done.adjustments.positions(), adjustments, items[done.item].date, target)
    }
  }

  // An item that's already in the target's terms isn't stranded or changed.
  claim if succeeds {
    every stuck in result.stranded { not items[stuck.item].is_current(target, adjustments) }
  }

  claim if succeeds {
    every done in result.restated {
      item = items[done.item]
      if item.is_current(target, adjustments) {
        done.key == item.key and done.adjustments.positions().is_empty()
      }
    }
  }

  claim if succeeds {
    every done in result.restated {
      if done.adjustments.positions().is_empty() { identical(done.value, items[done.item].value) }
    }
  }

  // No item is carried backward through an adjustment that can't be reversed.
  claim if succeeds {
    every done in result.restated {
      if target < items[done.item].date {
        every at in done.adjustments.positions() { adjustments[at].can_be_undone(reverse) }
      }
    }
  }

  // No item is lost or repeated.
  claim if succeeds {
    every at in 0..items.size { result.times_listed(at) == 1 }
  }

  sides = steps.around(target, adjustments, reverse)
  from_past = sweep.routes(items.map(item => item.start(sides.past, target)), sides.past, compose)
  from_future =
    sweep.routes(items.map(item => item.start(sides.future, target)), sides.future, compose)

  var answer = Restatement<K, V> { restated: [], stranded: [] }
  for at, item in items {
    invariant every done in answer.restated { done.is_right(target, items, sides) }
    invariant every done in answer.restated {
      done.has_right_value(target, items, sides, compose, apply)
    }

    invariant every done in answer.restated {
      if done.adjustments.positions().is_empty() { identical(done.value, items[done.item].value) }
    }

    invariant every stuck in answer.stranded { stuck.is_right(target, items, sides) }
    invariant every n in 0..items.size {
      answer.times_listed(n) == if n < at { 1 } else { 0 }
    }

    route = if item.date <= target { from_past[at] } else { from_future[at] }
    proof way_is_on_one_side(sides, item.date, target)
    prove route.is_right(way(sides, item.date, target), item.key)
    prove route.is_composed(way(sides, item.date, target), item.key, compose)
    match route {
      :open(arrival) => {
        value = if arrival.change is some(change) { apply(item.value, change) } else { item.value }
        answer.restated.push(Restated {
          item: at,
          key: arrival.key,
          value,
          adjustments: arrival.trail,
        })
      }
      :blocked(Obstacle { adjustment, reason }) =>
        answer.stranded.push(Stranded { item: at, adjustment, reason })
    }
  }

  prove every done in answer.restated {
    is_in_order_between(done.adjustments.positions(), adjustments, items[done.item].date, target)
  } by {
    walk_is_in_order(sides, adjustments, items[done.item], target)
  }

  prove every item in items {
    if item.is_current(target, adjustments) { stays(way(sides, item.date, target), item.key) }
  } by {
    current_item_stays(sides, adjustments, item, target)
  }

  prove every done in answer.restated {
    if target < items[done.item].date {
      every at in done.adjustments.positions() { adjustments[at].can_be_undone(reverse) }
    }
  } by {
    walk_back_is_allowed(sides, adjustments, items[done.item], target)
  }

  answer
}

// The default for `reverse`.
pub fn no_reverse<C>(_change: C) -> C? {
  claim result is none

  none
}

// Places an item among one side's steps. An item on the other side has none of them to take.
fn Item.start<K: Copy, D: Ordered + Copy, V, C: Copy>(
  self,
  outward: [Step<K, D, C>],
  target: D,
) -> Start<K> {
  claim identical(result.key, @key) and result.distance <= outward.size
  claim if leads_away(outward, target) {
    identical(
      outward[..result.distance],
      outward.filter(step => is_between(step.date, @date, target)),
    )
  }

  distance =
    outward.partition_point(step => @date < step.date <= target or target < step.date <= @date)
  Start { key: @key, distance }
}
