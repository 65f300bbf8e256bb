// A route says how the items that have some key, at some point on their way, reach the target. It's
// built from the target outward, by putting adjustments in front of another.
import ./composition { defeat_spreads, is_total, totals_join }
import ./history { Reason }
import ./journey { Fate }
import ./trail { Trail }

// How an item reaches the target. The change is all of the trail's in one, if it has any. It may
// be large, so the arrivals that add nothing to it share it.
pub data Arrival<K, C: Owned> {
  key: K,
  change: Frozen<C>? = none,
  trail: Trail = Trail.empty(),
  changes: ProofOnly<List<C>> = proof_only([]),
}

pub data Obstacle { adjustment: Size, reason: Reason }

// An arrival is shared by all the items that make it.
pub type Route<K: Owned, C: Owned> = open(Frozen<Arrival<K, C>>) | blocked(Obstacle)

// The fate of an item that takes this route.
pub spec fn Route.fate<K: Copy + Owned, C: Copy + Owned>(self) -> Fate<K, C> {
  match self {
    :open(arrival) => :arrives(arrival.key, arrival.trail.positions(), arrival.changes)
    :blocked(obstacle) => :stops(obstacle.adjustment, obstacle.reason)
  }
}

// Whether it has that item's combined change. This is kept apart from its fate, since a claim that
// names `compose` says nothing when that has side effects.
pub spec fn Route.is_composed<K: Owned, C: Copy + Owned, E>(
  self,
  may_regroup: Bool,
  compose: fn(C, C) -> C fails E,
) -> Bool {
  :open(arrival) = self else return true
  is_total(arrival.change, arrival.changes, may_regroup, compose)
}

// A key that no step has touched reaches the target as it is.
pub fn untouched<K: Copy + Owned, C: Owned>(key: K) -> Route<K, C> {
  :open(Frozen.of(Arrival { key }))
}

// Returns the route that takes this ordinary adjustment and then follows `onward`.
pub fn extended<K: Copy + Owned, C: Copy + Owned, E>(
  onward: Route<K, C>,
  adjustment: Size,
  change: C?,
  may_regroup: ProofOnly<Bool>,
  compose: fn(C, C) -> C fails E,
) -> Route<K, C> fails E {
  spec whole = onward.fate().preceded_by(adjustment, change)

  claim if succeeds { identical(result.fate(), whole) }
  claim if onward.is_composed(may_regroup, compose) {
    if succeeds {
      result.is_composed(may_regroup, compose)
    } else {
      whole.defeats(may_regroup, compose)
    }
  }

  :open(arrival) = onward else return onward
  spec changes: List<C> = if change is some(only) { [only] } else { [] }
  trail = arrival.trail.preceded_by(adjustment)
  arrival.preceded_by(
    change.map(only => Frozen.of(only)),
    proof_only(changes),
    trail,
    may_regroup,
    compose,
  )
}

// Returns the route with this trail, which has these changes and then self's.
pub fn Arrival.preceded_by<K: Copy + Owned, C: Copy + Owned, E>(
  self,
  total: Frozen<C>?,
  changes: ProofOnly<List<C>>,
  take trail: Trail,
  may_regroup: ProofOnly<Bool>,
  compose: fn(C, C) -> C fails E,
) -> Route<K, C> fails E {
  spec whole = Fate<K, C>.arrives(@key, (old trail).positions(), changes + @changes)

  claim if succeeds { identical(result.fate(), whole) }
  claim if (changes.size <= 1 or may_regroup)
      and is_total(total, changes, may_regroup, compose)
      and is_total(@change, @changes, may_regroup, compose) {
    if succeeds {
      result.is_composed(may_regroup, compose)
    } else {
      whole.defeats(may_regroup, compose)
    }
  }

  proof if total is some(first) and @change is some(second) {
    totals_join(first, changes, second, @changes, may_regroup, compose)
  }

  change = match (total, @change) {
    (some(first), some(second)) => some(Frozen.of(compose(first.value, second.value)))
    (only, none) | (none, only) => only
  }

  :open(Frozen.of(Arrival { key: @key, change, trail, changes: proof_only(changes + @changes) }))
}

// If some changes can't be composed, nor can those of a route that ends with them.
pub proof fn defeat_goes_outward<K: Copy, C: Copy + Owned, E>(
  onward: Fate<K, C>,
  adjustment: Int,
  change: C?,
  may_regroup: Bool,
  compose: fn(C, C) -> C fails E,
) {
  claim if onward.defeats(may_regroup, compose) {
    onward.preceded_by(adjustment, change).defeats(may_regroup, compose)
  }

  if change is some(first) and onward is :arrives(_, _, changes) {
    defeat_spreads([first], changes, may_regroup, compose)
  }
}
