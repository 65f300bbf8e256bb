// Expresses dated items in the terms of any chosen date, by composing the adjustments that fall
// between.
//
// Throughout the package, K is a key, D is a date, V is an item's value and C is a change to one.

pub module

// So that a program with this line can call the package. It doesn't cover a caller's functions.
must not panic

part comparisons, rules
part proofs/answer, proofs/rules, proofs/steps, proofs/turns
part proofs/general, proofs/listing, proofs/marking

import ./composition { is_composite }
import ./history { Adjustments, are_simultaneous, clashes, is_passable, counts_as_merge_backward }
import ./journey {
  Fate, decisive, effect, is_between, is_in_order, is_met_first, turn_size, walk, way,
}
import ./needs { Start }
import ./route { Obstacle, Route }
import ./steps { Sides, Step, run_start }
import ./sweep
import ./trail

pub type Adjustment<K, D, C> = history.Adjustment<K, D, C>
pub type GeneralAdjustment<K, D, C> = history.GeneralAdjustment<K, D, C>
pub type Move<K> = history.Move<K>
pub type Reason = history.Reason
pub type Trail = trail.Trail

// A record whose key and value are in the terms of its own date.
pub data Item<K, D, V> { key: K, date: D, value: V }

// The key and value of `items[item]` in the target's terms, and the adjustments that it received.
pub data Restated<K, V> { item: Size, key: K, value: V, adjustments: Trail }

// Says that `items[item]` can't reach the target, and names the first adjustment that stops it.
pub data Stranded { item: Size, adjustment: Size, reason: Reason }

// Each item is in just one of these lists, and both keep the items' order.
pub data Restatement<K, V> { restated: List<Restated<K, V>>, stranded: List<Stranded> }

// Restates the items in the terms of the target date. None of the lists has to be sorted.
//
// - `compose(first, second)` returns one change that does what the two do in that order. It has to
//   be associative.
// - `apply(value, change)` returns the changed value.
// - `reverse(change)` returns the change that undoes it, or none if there isn't one. If it's left
//   out, no change can be reversed.
// - `general` has the adjustments that are for every key. The answer numbers them after the
//   ordinary ones, so `general[n]` is `adjustments.size + n`.
//
// If `compose` or `apply` fails, so does the call. A date has to be a Key only to rule out floats,
// since a NaN is on neither side of the target.
pub fn as_of<K: Key + Copy + Owned, D: Ordered + Key + Copy, V: Copy + Owned, C: Copy + Owned, E>(
  target: D,
  items: [Item<K, D, V>],
  adjustments: [Adjustment<K, D, C>],
  compose: fn(C, C) -> C fails E,
  apply: fn(V, C) -> V fails E,
  reverse: fn(C) -> C? = no_reverse,
  general: [GeneralAdjustment<K, D, C>] = [],
) -> Restatement<K, V> fails E {
  spec all = Adjustments { ordinary: adjustments, general }
  spec may_regroup = not general.is_empty()

  // Each item ends up as it would by walking to the target, one turn at a time.
  claim if succeeds {
    every done in result.restated {
      done.item < items.size and done.is_right(items[done.item].fate(target, all, reverse))
    }
  }

  claim if succeeds {
    every stuck in result.stranded {
      stuck.item < items.size and stuck.is_right(items[stuck.item].fate(target, all, reverse))
    }
  }

  // Its value gets the changes on that walk, composed in order. They're only regrouped if there
  // are general adjustments.
  claim if succeeds {
    every done in result.restated {
      item = items[done.item]
      done.has_right_value(item.value, item.fate(target, all, reverse), may_regroup, compose, apply)
    }
  }

  // The call only fails if some item could be carried, but its value can't be worked out.
  claim if fails {
    any item in items {
      item.has_no_value(item.fate(target, all, reverse), may_regroup, compose, apply)
    }
  }

  // An item receives only adjustments between its date and the target, in order and once each.
  claim if succeeds {
    every done in result.restated {
      is_in_order_between(done.adjustments.positions(), all, items[done.item].date, target)
    }
  }

  // Its key changes only as the adjustments that it received say.
  claim if succeeds {
    every done in result.restated {
      items[done.item].is_led_to(done.key, target, all, done.adjustments.positions())
    }
  }

  // It takes at most one of a date's moves, even counting one of a key to itself, and never one
  // that clashes.
  claim if succeeds {
    every done in result.restated { moves_once_a_date(all, done.adjustments.positions()) }
  }

  // If a date moves its key to itself, it isn't carried across that date to another key.
  claim if succeeds {
    every done in result.restated {
      stays_if_moved_to_itself(all, items[done.item].date <= target, done.adjustments.positions())
    }
  }

  // It misses no adjustment to its key, and never keeps a key that something else is renamed to.
  claim if succeeds {
    every done in result.restated {
      items[done.item].misses_nothing(target, all, done.adjustments.positions())
    }
  }

  // It receives every general adjustment on its way that doesn't spare it, and no other.
  claim if succeeds {
    every done in result.restated {
      items[done.item].gets_each_general(target, all, done.adjustments.positions())
    }
  }

  // Two things with different keys on one date never share a key, unless the caller merged one.
  claim if succeeds {
    every one in result.restated {
      every other in result.restated {
        if one.key == other.key and items[one.item].is_apart_from(items[other.item]) {
          has_merge(all, one.adjustments.positions())
            or has_merge(all, other.adjustments.positions())
        }
      }
    }
  } by {
    items_stay_apart(items[one.item], items[other.item], target, all, reverse)
  }

  // An item is only stranded by an adjustment on its way, and for a reason that's true of that.
  claim if succeeds {
    every stuck in result.stranded {
      can_strand(all, stuck.adjustment, stuck.reason, items[stuck.item].date, target, reverse)
    }
  }

  // An item that's already in the target's terms isn't stranded or changed.
  claim if succeeds {
    every stuck in result.stranded { not items[stuck.item].is_current(target, all) }
  }

  claim if succeeds {
    every done in result.restated {
      item = items[done.item]
      if item.is_current(target, all) {
        done.key == item.key and done.adjustments.positions().is_empty()
      }
    }
  }

  claim if succeeds {
    every done in result.restated {
      if done.adjustments.positions().is_empty() { identical(done.value, items[done.item].value) }
    }
  }

  // No item is carried backward through an adjustment that can't be reversed.
  claim if succeeds {
    every done in result.restated {
      if target < items[done.item].date {
        every at in done.adjustments.positions() {
          all.can_undo(at, reverse) and not counts_as_merge_backward(adjustments, at)
        }
      }
    }
  }

  // Going backward, no item receives an absorption.
  claim if succeeds {
    every done in result.restated {
      if target < items[done.item].date {
        every at in done.adjustments.positions() { not is_absorption(all, at) }
      }
    }
  }

  // No item is lost or repeated.
  claim if succeeds {
    every at in 0..items.size { result.times_listed(at) == 1 }
  }

  // Both lists keep the items' order.
  claim if succeeds { result.keeps_order() }

  claim terminates

  sides = steps.around(target, Adjustments { ordinary: adjustments, general }, reverse)

  // Without the first of these, the prover takes far longer to see which steps each item has to
  // take.
  proof sides_lead_away(sides, all, target)
  proof sides_match_walk(sides, all, items, target, reverse)

  from_past = routes_across(sides.past, target, items, proof_only(may_regroup), compose)
  from_future = routes_across(sides.future, target, items, proof_only(may_regroup), compose)
  follow_routes(target, items, from_past, from_future, apply)
}

// The default for `reverse`.
pub fn no_reverse<C>(_change: C) -> C? {
  claim result is none

  none
}

// Returns each item's route across those of one side's steps that are between it and the target.
fn routes_across<K: Key + Copy + Owned, D: Ordered + Copy, V, C: Copy + Owned, E>(
  outward: [Step<K, D, C>],
  target: D,
  items: [Item<K, D, V>],
  may_regroup: ProofOnly<Bool>,
  compose: fn(C, C) -> C fails E,
) -> List<Route<K, C>> fails E {
  claim if succeeds { result.size == items.size }

  sweep.routes(items.map(item => item.start(outward, target)), outward, may_regroup, compose)
}

// Places an item among one side's steps. An item on the other side has none of them to take.
fn Item.start<K: Copy, D: Ordered + Copy, V, C: Copy>(
  self,
  outward: [Step<K, D, C>],
  target: D,
) -> Start<K> {
  claim identical(result.key, @key) and result.distance <= outward.size
  claim if leads_away(outward, target) {
    identical(outward[..result.distance], steps_between(outward, @date, target))
  }

  distance =
    outward.partition_point(step => @date < step.date <= target or target < step.date <= @date)
  Start { key: @key, distance }
}

// Takes each item along its route from its own side of the target, and applies that route's change.
fn follow_routes<K: Key + Copy + Owned, D: Ordered, V: Copy + Owned, C: Copy + Owned, E>(
  target: D,
  items: [Item<K, D, V>],
  from_past: [Route<K, C>],
  from_future: [Route<K, C>],
  apply: fn(V, C) -> V fails E,
) -> Restatement<K, V> fails E {
  require from_past.size == items.size, from_future.size == items.size

  spec routes = range_list(0, items.size)
    .map(at => if items[at].date <= target { from_past[at] } else { from_future[at] })

  claim if succeeds { result.lists_first(items.size, items.size) }
  claim if succeeds {
    result.has_fates_of(routes) and result.keeps_untouched(items, routes)
  }

  claim if succeeds { result.has_values_of(items, routes, apply) }
  claim if fails {
    any at, item in items { defeats_apply(routes[at], item.value, apply) }
  }

  var answer = Restatement<K, V> { restated: [], stranded: [] }
  for at, item in items {
    invariant answer.lists_first(at, items.size)
    invariant answer.has_fates_of(routes) and answer.keeps_untouched(items, routes)
    invariant answer.has_values_of(items, routes, apply)

    route = if item.date <= target { from_past[at] } else { from_future[at] }
    match route {
      :open(arrival) => {
        value = if arrival.change is some(change) {
          apply(item.value, change.value)
        } else {
          item.value
        }

        answer.restated.push(Restated {
          item: at,
          key: arrival.key,
          value,
          adjustments: arrival.trail,
        })
      }
      :blocked(Obstacle { adjustment, reason }) =>
        answer.stranded.push(Stranded { item: at, adjustment, reason })
    }
  }

  answer
}
