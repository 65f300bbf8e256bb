// Sweeps outward from the target, and keeps for each key the route from there to the target.
part proofs/sweep

import ./journey { combined }
import ./steps { Reason, Step, fate, has_tie, is_tied, run_start }
import ./trail { Trail }

// Where an item sets out: under this key, with this many steps between it and the target.
pub data Start<K> { key: K, distance: Size }

// How an item reaches the target. The change is all of the trail's in one, if it has any.
pub data Arrival<K, C> { key: K, change: C? = none, trail: Trail = Trail.empty() }

pub data Obstacle { adjustment: Size, reason: Reason }

// An arrival is shared by all the items that make it, since a combined change may be large.
pub type Route<K: Owned, C: Owned> = open(Frozen<Arrival<K, C>>) | blocked(Obstacle)

// Whether this is the route of an item that has this key, and these steps between it and the
// target.
pub spec fn Route.is_right<K: Key + Copy + Owned, C: Copy + Owned, D: Ordered + Copy>(
  self,
  outward: [Step<K, D, C>],
  key: K,
) -> Bool {
  match fate(outward, key) {
    :arrives(last_key, received, changes) => self is :open(arrival)
      and arrival.key == last_key
      and arrival.trail.positions() == received
      and (arrival.change is none) == changes.is_empty()
    :stops(at, reason) =>
      self is :blocked(obstacle) and obstacle.adjustment == at and obstacle.reason == reason
  }
}

// Whether it has that item's combined change. This is kept apart from `is_right`, since a claim
// that names `compose` says nothing when that has side effects.
pub spec fn Route.is_composed<K: Key + Copy + Owned, C: Copy + Owned, D: Ordered + Copy, E>(
  self,
  outward: [Step<K, D, C>],
  key: K,
  compose: fn(C, C) -> C fails E,
) -> Bool {
  :open(arrival) = self else return true
  fate(outward, key) is :arrives(_, _, changes)
    and identical(arrival.change, combined(changes, compose))
}

// Returns each start's route. The steps begin with the nearest to the target.
pub fn routes<K: Key + Copy + Owned, D: Ordered + Copy, C: Copy + Owned, E>(
  starts: [Start<K>],
  outward: [Step<K, D, C>],
  compose: fn(C, C) -> C fails E,
) -> List<Route<K, C>> fails E {
  require every start in starts { start.distance <= outward.size }
  claim if succeeds { result.size == starts.size }
  claim if succeeds {
    every at, start in starts { result[at].is_right(outward[..start.distance], start.key) }
  }

  claim if succeeds {
    every at, start in starts {
      result[at].is_composed(outward[..start.distance], start.key, compose)
    }
  }

  claim if fails {
    any start in starts { fate(outward[..start.distance], start.key).defeats(compose) }
  }

  groups = by_distance(starts, outward.size)
  is_needed = needed_steps(starts, groups, outward)
  var known = Known<K, C> {}

  // A start's entry stays none if no step on its way touches its key.
  var found: List<Route<K, C>?> = List.filled(starts.size, none)
  for distance, group in groups {
    invariant found.size == starts.size
    invariant has_tie(outward, distance) or known.replaced.is_empty()
    invariant moved_keys_are_right(known, starts, outward, distance)
    invariant moved_keys_are_composed(known, starts, outward, distance, compose)
    invariant held_keys_are_right(known.by_key, starts, outward, distance)
    invariant held_keys_are_composed(known.by_key, starts, outward, distance, compose)
    invariant found_are_right(found, starts, outward, distance)
    invariant found_are_composed(found, starts, outward, distance, compose)

    for done, at in group {
      invariant found.size == starts.size
      invariant found_are_right(found, starts, outward, distance)
      invariant found_are_composed(found, starts, outward, distance, compose)
      invariant every n in 0..done {
        identical(found[group[n]], known.by_key.get(starts[group[n]].key))
      }

      found[at] = known.by_key.get(starts[at].key)
    }

    prove found_are_right(found, starts, outward, distance + 1)
    prove found_are_composed(found, starts, outward, distance + 1, compose)
    step = outward.get(distance) else continue
    has_more_moves = is_tied(outward, distance + 1)
    if is_needed[distance] {
      proof defeat_reaches_a_start(starts, outward, distance + 1, step.from, compose)
      known.set(step.from, extended(known.after_moving(step.to), step, compose), has_more_moves)
    }

    if step.takes_over and step.to != step.from {
      obstacle = Obstacle { adjustment: step.adjustment, reason: :key_reused }
      known.set(step.to, :blocked(obstacle), has_more_moves)
    }

    if not has_more_moves { known.replaced.clear() }
  }

  List.filled_by(starts.size, at => found[at] else untouched(starts[at].key))
}

// The routes that the sweep has worked out so far.
type Known<K: Key + Owned, C: Owned> {
  by_key: Map<K, Route<K, C>> = Map(),
  // While it's partway through a date's moves, the routes that those have replaced.
  replaced: Map<K, Route<K, C>> = Map(),
}

// Returns the route of an item that has just taken a step to this key. That item passes the rest of
// its date's moves.
fn Known.after_moving<K: Key + Copy + Owned, C: Copy + Owned>(self, key: K) -> Route<K, C> {
  @replaced.get(key) else route_of(@by_key, key)
}

fn Known.set<K: Key + Copy + Owned, C: Copy + Owned>(
  edit self,
  key: K,
  take route: Route<K, C>,
  has_more_moves: Bool,
) {
  if has_more_moves { @replaced[key] = @after_moving(key) }
  @by_key[key] = route
}

// Returns the positions of the starts at each distance, from 0 to the farthest.
fn by_distance<K>(starts: [Start<K>], farthest: Size) -> List<List<Size>> {
  require every start in starts { start.distance <= farthest }
  claim result.size == farthest + 1
  claim every group in result {
    every at in group { at < starts.size }
  }

  claim are_grouped(starts, result)

  var groups = List.filled(farthest + 1, List<Size>())
  for at, start in starts { groups[start.distance].push(at) }

  // This is proved too, but only a test lets `routes` rely on it for any caller's `compose`.
  if not groups.all(group => group.all(at => at < starts.size)) { never }
  groups
}

// Returns whether some item comes to each step. The sweep skips the others, so that changes which
// no item receives can't make `compose` fail or overflow.
fn needed_steps<K: Key + Copy, D: Ordered, C>(
  starts: [Start<K>],
  groups: [List<Size>],
  outward: [Step<K, D, C>],
) -> List<Bool> {
  require groups.size == outward.size + 1
  require every group in groups {
    every at in group { at < starts.size }
  }

  spec lists_agree = are_grouped(starts, groups)

  claim result.size == outward.size
  claim if lists_agree {
    every n in 0..outward.size { result[n] == is_reached(starts, outward, n) }
  }

  var is_needed = List.filled(outward.size, false), held = Set<K>()

  // The keys of the items that have moved on this date, which pass the rest of its moves.
  var moved = List<K>()
  for distance, step in reverse outward {
    invariant if lists_agree {
      every key: K {
        held.has(key) == is_carried_in(starts, outward, distance, key)
      }
    }

    invariant if lists_agree {
      every key: K {
        moved.has(key)
          == (has_tie(outward, distance) and is_moved_to(starts, outward, distance, key))
      }
    }

    invariant if lists_agree {
      every n in distance..outward.size { is_needed[n] == is_reached(starts, outward, n) }
    }

    group = groups[distance + 1]
    spec carried_in = held
    for done, at in group {
      invariant if lists_agree {
        every key: K {
          held.has(key) == (carried_in.has(key) or any n in 0..done { starts[group[n]].key == key })
        }
      }

      held.add(starts[at].key)
    }

    prove if lists_agree {
      every key: K { held.has(key) == is_held(starts, outward, distance + 1, key) }
    }

    is_needed[distance] = not step.is_passed and held.swap_remove(step.from)
    if step.takes_over and step.to != step.from { held.swap_remove(step.to) }
    if is_needed[distance] and step.refusal is none { moved.push(step.to) }
    if not is_tied(outward, distance) {
      held.extend(moved)
      moved.clear()
    }
  }

  is_needed
}

fn route_of<K: Key + Copy + Owned, C: Copy + Owned>(
  by_key: Map<K, Route<K, C>>,
  key: K,
) -> Route<K, C> {
  by_key.get(key) else untouched(key)
}

// A key that no step has touched reaches the target as it is.
fn untouched<K: Copy + Owned, C: Owned>(key: K) -> Route<K, C> { :open(Frozen.of(Arrival { key })) }

// Returns the route that takes this step and then follows `onward`.
fn extended<K: Copy + Owned, D, C: Copy + Owned, E>(
  onward: Route<K, C>,
  step: Step<K, D, C>,
  compose: fn(C, C) -> C fails E,
) -> Route<K, C> fails E {
  if step.refusal is some(reason) {
    return :blocked(Obstacle { adjustment: step.adjustment, reason })
  }

  :open(arrival) = onward else return onward
  change = match (step.change, arrival.change) {
    (some(first), some(second)) => some(compose(first, second))
    (only, none) | (none, only) => only
  }

  :open(Frozen.of(Arrival {
    key: arrival.key,
    change,
    trail: arrival.trail.preceded_by(step.adjustment),
  }))
}
