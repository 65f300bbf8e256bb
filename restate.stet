// Expresses dated items in the terms of any chosen date, by composing the adjustments that fall
// between.
//
// Throughout the package, K is a key, D is a date, V is an item's value and C is a change to one.

pub module

// So that a program with this line can call the package. It doesn't cover a caller's functions.
must not panic

part comparisons, rules
part proofs/answer, proofs/rules, proofs/steps, proofs/turns
part proofs/general, proofs/listing, proofs/marking

import ./composition { is_composite }
import ./history { Adjustments, are_simultaneous, clashes, counts_as_merge_backward, is_passable }
import ./journey {
  Fate, decisive, effect, is_between, is_in_order, is_met_first, turn_size, walk, way,
}
import ./needs { Start }
import ./route { Obstacle, Route }
import ./steps { Sides, Step, run_start }
import ./sweep
import ./trail

pub type Adjustment<K, D, C> = history.Adjustment<K, D, C>
pub type GeneralAdjustment<K, D, C> = history.GeneralAdjustment<K, D, C>
pub type Move<K> = history.Move<K>
pub type Reason = history.Reason
pub type Trail = trail.Trail

// A record whose key and value are in the terms of its own date.
pub data Item<K, D, V> { key: K, date: D, value: V }

// The key and value of `items[item]` in the target's terms, and the adjustments that it received.
pub data Restated<K, V> { item: Size, key: K, value: V, adjustments: Trail }

// Says that `items[item]` can't reach the target, and names the first adjustment that stops it.
pub data Stranded { item: Size, adjustment: Size, reason: Reason }

// Each item is in just one of these lists, and both keep the items' order.
pub data Restatement<K, V> { restated: List<Restated<K, V>>, stranded: List<Stranded> }

// Restates the items in the terms of the target date. None of the lists has to be sorted.
//
// - `compose(first, second)` returns one change that does what the two do in that order. It has to
//   be associative.
// - `apply(value, change)` returns the changed value.
// - `reverse(change)` returns the change that undoes it, or none if there isn't one. If it's left
//   out, no change can be reversed.
// - `general` has the adjustments that are for every key. The answer numbers them after the
//   ordinary ones, so `general[n]` is `adjustments.size + n`.
//
// If `compose` or `apply` fails, so does the call. A date has to be a Key only to rule out floats,
// since a NaN is on neither side of the target.
pub fn as_of<K: Key + Copy + Owned, D: Ordered + Key + Copy, V: Copy + Owned, C: Copy + Owned, E>(
  target: D,
  items: [Item<K, D, V>],
  adjustments: [Adjustment<K, D, C>],
  compose: fn(C, C) -> C fails E,
  apply: fn(V, C) -> V fails E,
  reverse: fn(C) -> C? = no_reverse,
  general: [GeneralAdjustment<K, D, C>] = [],
) -> Restatement<K, V> fails E {
  spec all = Adjustments { ordinary: adjustments, general }
  spec may_regroup = not general.is_empty()

  // No item is lost or repeated, and both lists keep the items' order.
  claim if succeeds { result.lists_each_once(items.size) and result.keeps_order() }

  // Each item ends up as it would by walking to the target, and its value gets the changes on that
  // walk. The call only fails if some item could be carried, but its value can't be worked out.
  claim if succeeds { result.follows_walk(target, items, all, reverse) }
  claim if succeeds {
    result.has_right_values(target, items, all, compose, apply, reverse)
  }

  claim if fails {
    any item in items { item.has_no_value(target, all, compose, apply, reverse) }
  }

  // An item receives exactly the adjustments between its date and the target, in order and once
  // each. None is carried backward through one that can't be reversed.
  claim if succeeds { result.receives_exactly(target, items, all) }
  claim if succeeds { result.only_undoes_what_it_can(target, items, all, reverse) }

  // An item follows its key, and two things never share one unless the caller merged them.
  claim if succeeds { result.follows_keys(target, items, all) }
  claim if succeeds { result.keeps_apart(items, all) }

  // An item is only stranded by an adjustment on its way, and for a reason that's true of that.
  claim if succeeds { result.strands_for_cause(target, items, all, reverse) }

  // An item that's already in the target's terms isn't stranded or changed.
  claim if succeeds { result.leaves_current_alone(target, items, all) }
  claim if succeeds { result.keeps_untouched_values(items) }

  claim terminates

  sides = steps.around(target, Adjustments { ordinary: adjustments, general }, reverse)
  proof sides_lead_away(sides, all, target)
  proof sides_match_walk(sides, all, items, target, reverse)

  from_past = routes_across(sides.past, target, items, proof_only(may_regroup), compose)
  from_future = routes_across(sides.future, target, items, proof_only(may_regroup), compose)
  answer = follow_routes(target, items, from_past, from_future, apply)

  proof answer_keeps_rules(answer, target, items, all, reverse)
  answer
}

// The default for `reverse`.
pub fn no_reverse<C>(_change: C) -> C? {
  claim result is none

  none
}

// Returns each item's route across those of one side's steps that are between it and the target.
fn routes_across<K: Key + Copy + Owned, D: Ordered + Copy, V, C: Copy + Owned, E>(
  outward: [Step<K, D, C>],
  target: D,
  items: [Item<K, D, V>],
  may_regroup: ProofOnly<Bool>,
  compose: fn(C, C) -> C fails E,
) -> List<Route<K, C>> fails E {
  spec is_sorted = leads_away(outward, target)
  spec is_allowed = may_regroup or every step in outward { step.action is :ordinary(_) }

  claim if succeeds { result.size == items.size }
  claim if succeeds and is_sorted {
    every at, item in items {
      identical(result[at].fate(), item.fate_across(outward, target))
    }
  }

  claim if succeeds and is_allowed {
    every route in result { route.is_composed(may_regroup, compose) }
  }

  claim if fails and is_sorted and is_allowed {
    any item in items {
      item.fate_across(outward, target).defeats(may_regroup, compose)
    }
  }

  sweep.routes(items.map(item => item.start(outward, target)), outward, may_regroup, compose)
}

// Places an item among one side's steps. An item on the other side has none of them to take.
fn Item.start<K: Copy, D: Ordered + Copy, V, C: Copy>(
  self,
  outward: [Step<K, D, C>],
  target: D,
) -> Start<K> {
  claim identical(result.key, @key) and result.distance <= outward.size
  claim if leads_away(outward, target) {
    identical(outward[..result.distance], steps_between(outward, @date, target))
  }

  distance =
    outward.partition_point(step => @date < step.date <= target or target < step.date <= @date)
  Start { key: @key, distance }
}

// Takes each item along its route from its own side of the target, and applies that route's change.
fn follow_routes<K: Key + Copy + Owned, D: Ordered, V: Copy + Owned, C: Copy + Owned, E>(
  target: D,
  items: [Item<K, D, V>],
  from_past: [Route<K, C>],
  from_future: [Route<K, C>],
  apply: fn(V, C) -> V fails E,
) -> Restatement<K, V> fails E {
  require from_past.size == items.size, from_future.size == items.size

  spec routes = range_list(0, items.size)
    .map(at => if items[at].date <= target { from_past[at] } else { from_future[at] })

  claim if succeeds { result.lists_first(items.size, items.size) }
  claim if succeeds {
    result.has_fates_of(routes) and result.keeps_values_without_change(items, routes)
  }

  claim if succeeds { result.has_values_of(items, routes, apply) }
  claim if fails {
    any at, item in items { defeats_apply(routes[at], item.value, apply) }
  }

  var answer = Restatement<K, V> { restated: [], stranded: [] }
  for at, item in items {
    invariant answer.lists_first(at, items.size)

    route = if item.date <= target { from_past[at] } else { from_future[at] }
    match route {
      :open(arrival) => {
        value = if arrival.change is some(change) {
          apply(item.value, change.value)
        } else {
          item.value
        }

        answer.restated.push(Restated {
          item: at,
          key: arrival.key,
          value,
          adjustments: arrival.trail,
        })
      }
      :blocked(Obstacle { adjustment, reason }) =>
        answer.stranded.push(Stranded { item: at, adjustment, reason })
    }
  }

  answer
}
