// Sweeps outward from the target, and gives each item the route that its key has as the sweep comes
// to it.
part proofs/sweep

import ./known { Known }
import ./needs { Start, by_distance, is_held, is_moved_to, is_reached, is_spared, needs_of }
import ./route { Route, defeat_goes_outward, untouched }
import ./steps { Passage, Step, fate, has_tie, is_tied, run_start }

// Returns each start's route. The steps begin with the nearest to the target.
pub fn routes<K: Key + Copy + Owned, D: Ordered + Copy, C: Copy + Owned, E>(
  starts: [Start<K>],
  outward: [Step<K, D, C>],
  may_regroup: ProofOnly<Bool>,
  compose: fn(C, C) -> C fails E,
) -> List<Route<K, C>> fails E {
  require every start in starts { start.distance <= outward.size }

  // Only general steps make it regroup changes.
  spec is_allowed = may_regroup or every step in outward { step.action is :ordinary(_) }

  claim if succeeds { result.size == starts.size }
  claim if succeeds {
    every at, start in starts {
      identical(result[at].fate(), fate(outward[..start.distance], start.key))
    }
  }

  claim if succeeds and is_allowed {
    every route in result { route.is_composed(may_regroup, compose) }
  }

  claim if fails and is_allowed {
    any start in starts {
      fate(outward[..start.distance], start.key).defeats(may_regroup, compose)
    }
  }

  groups = by_distance(starts, outward.size)
  needs = needs_of(starts, groups, outward)
  var known = Known<K, C>.new(may_regroup)

  // A start's entry stays none if it has no steps to take.
  var found: List<Route<K, C>?> = List.filled(starts.size, none)
  for distance, step in outward {
    invariant found.size == starts.size and known.may_regroup == may_regroup
    invariant known_is_right(known, starts, outward, distance)
    invariant found_are_right(found, starts, outward, distance)
    invariant if is_allowed {
      known.is_composed(compose) and found_are_composed(found, may_regroup, compose)
    }

    proof defeats_reach_a_start(starts, outward, distance, may_regroup, compose)
    spec before = known
    match step.action {
      :ordinary(passage) => {
        proof taken_step_is_right(known, starts, outward, distance)
        has_more_moves = is_tied(outward, distance + 1)
        known.add_ordinary(
          step.adjustment,
          passage,
          needs.reached[distance],
          has_more_moves,
          compose,
        )
        proof ordinary_keeps_right(before, known, starts, outward, distance, passage)
      }
      :general(change, spares) => {
        spared = spares.filter(key => needs.spared.has((distance, key)))
        prove every key: K { spared.has(key) == is_spared(starts, outward, distance, key) }

        // So if composing fails here, it's for an item that's spared.
        prove every key in spared {
          is_held(starts, outward, distance + 1, key)
            and identical(known.fate(key), fate(outward[..distance + 1], key))
        }

        known.add_general(step.adjustment, change, spared, compose)
        proof general_keeps_right(before, known, starts, outward, distance, change, spared)
      }
    }

    group = groups[distance + 1]
    spec settled = known
    prove every at in group {
      identical(settled.fate(starts[at].key), fate(outward[..starts[at].distance], starts[at].key))
    }

    for done, at in group {
      invariant found.size == starts.size and known.agrees_with(settled)
      invariant found_are_right(found, starts, outward, distance)
      invariant every n in 0..done {
        found[group[n]] is some(route)
          and identical(route.fate(), settled.fate(starts[group[n]].key))
      }

      invariant if is_allowed {
        known.is_composed(compose) and found_are_composed(found, may_regroup, compose)
      }

      found[at] = known.route(starts[at].key, compose)
    }
  }

  or_untouched(found, starts)
}

// Gives each start that has no route the one that takes no steps.
fn or_untouched<K: Copy + Owned, C: Copy + Owned>(
  take found: List<Route<K, C>?>,
  starts: [Start<K>],
) -> List<Route<K, C>> {
  require found.size == starts.size
  claim result.size == starts.size
  claim every at, route in result {
    identical(route, (old found)[at] else untouched<K, C>(starts[at].key))
  }

  List.filled_by(starts.size, at => found[at].take() else untouched(starts[at].key))
}
