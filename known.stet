// Keeps each key's route to the target, as the sweep adds steps farther and farther from it.
//
// A general step isn't added to every route, which would cost keys times steps. A route catches up
// on those that it has missed when it's next needed.
part proofs/known

import ./composition { defeat_spreads }
import ./journey { Fate }
import ./route { Obstacle, Route, defeat_goes_outward, extended, untouched }
import ./series { Series }
import ./steps { Passage }
import ./trail { Chain }

// A route as it was when the sweep had crossed this many general changes.
data Saved<K: Owned, C: Owned> { route: Route<K, C>, crossed: Size }

// The routes that the sweep has worked out so far.
pub type Known<K: Key + Owned, C: Owned> {
  by_key: Map<K, Saved<K, C>> = Map(),
  // While it's partway through a date's moves, the routes that those have replaced.
  replaced: Map<K, Saved<K, C>> = Map(),
  // The general changes that it has crossed, and their adjustments, starting with the farthest.
  general: Series<C> = Series.new(),
  chain: Chain = Chain.empty(),
  // The farthest general step that can't be taken. It stops every key that has no route here.
  barrier: Obstacle? = none,
  pub readonly may_regroup: ProofOnly<Bool>,
}
  claim @chain.positions().size == @general.size()
  claim every _, saved in @by_key { saved.crossed <= @general.size() }

pub fn Known.new<K: Key + Copy + Owned, C: Copy + Owned>(
  may_regroup: ProofOnly<Bool>,
) -> Known<K, C> {
  Known { may_regroup }
}

// Adds an ordinary step, which is only composed if some item reaches it.
pub fn Known.add_ordinary<K: Key + Copy + Owned, C: Copy + Owned, E>(
  edit self,
  adjustment: Size,
  passage: Passage<K, C>,
  is_reached: Bool,
  has_more_moves: Bool,
  compose: fn(C, C) -> C fails E,
) fails E {
  spec was_composed = (old self).is_composed(compose)

  claim if succeeds {
    @follows_ordinary(old self, adjustment, passage, is_reached, has_more_moves)
  }

  claim if was_composed and succeeds { @is_composed(compose) }
  claim if was_composed and fails {
    is_reached and (old self).fate_through(adjustment, passage).defeats(@may_regroup, compose)
  }

  // This follows the route from `to`, so it has to be found before that's replaced.
  route = if is_reached { some(@route_through(adjustment, passage, compose)) } else { none }
  if passage.takes_over {
    @replace(passage.to, :blocked(Obstacle { adjustment, reason: :key_reused }), has_more_moves)
  }

  if take route is some(found) { @replace(passage.from, found, has_more_moves) }
  if not has_more_moves { @replaced.clear() }
}

// Returns the route of an item that comes to an ordinary step under its key `from`.
fn Known.route_through<K: Key + Copy + Owned, C: Copy + Owned, E>(
  edit self,
  adjustment: Size,
  passage: Passage<K, C>,
  compose: fn(C, C) -> C fails E,
) -> Route<K, C> fails E {
  spec was_composed = (old self).is_composed(compose)
  spec whole = (old self).fate_through(adjustment, passage)

  claim if succeeds { @agrees_with(old self) and identical(result.fate(), whole) }
  claim if was_composed and succeeds {
    @is_composed(compose) and result.is_composed(@may_regroup, compose)
  }

  claim if was_composed and fails { whole.defeats(old @may_regroup, compose) }

  if passage.outcome is :refuses(reason) { return :blocked(Obstacle { adjustment, reason }) }
  prove identical(@fate_of(@after_moving(passage.to)), @moved_fate(passage.to))
  proof defeat_goes_outward(
    @moved_fate(passage.to),
    adjustment,
    passage.change,
    @may_regroup,
    compose,
  )
  onward = @caught_up(@after_moving(passage.to), compose)
  extended(onward, adjustment, passage.change, @may_regroup, compose)
}

// Adds a general step. `spared` has just those of its spared keys that some item has there.
pub fn Known.add_general<K: Key + Copy + Owned, C: Copy + Owned, E>(
  edit self,
  adjustment: Size,
  change: C?,
  spared: [K],
  compose: fn(C, C) -> C fails E,
) fails E {
  spec was_composed = (old self).is_composed(compose)

  claim if succeeds { @follows_general(old self, adjustment, change, spared) }
  claim if was_composed and succeeds and @may_regroup { @is_composed(compose) }
  claim if was_composed and fails {
    any key in spared { (old self).fate(key).defeats(@may_regroup, compose) }
  }

  var kept = List<Route<K, C>>()
  for done, key in spared {
    invariant kept.size == done and @agrees_with(old self)
    invariant every n, route in kept { identical(route.fate(), (old self).fate(spared[n])) }
    invariant if was_composed {
      @is_composed(compose) and every route in kept { route.is_composed(@may_regroup, compose) }
    }

    kept.push(@route(key, compose))
  }

  spec before = self
  @add_to_all(adjustment, change)
  proof series.stays_composed(before.general, @general, compose)
  spec unspared = self
  for done, key in spared {
    invariant identical(@replaced, (old self).replaced)
    invariant every other: K {
      identical(
        @fate(other),
        if spared[..done].has(other) { (old self).fate(other) } else { unspared.fate(other) },
      )
    }

    invariant if was_composed and @may_regroup { @is_composed(compose) }

    @set(key, kept[done])
  }
}

// Adds a general step that spares nothing.
fn Known.add_to_all<K: Key + Copy + Owned, C: Copy + Owned>(
  edit self,
  adjustment: Size,
  change: C?,
) {
  claim @follows_general(old self, adjustment, change, [])
  claim @by_key.is_empty() or identical(@by_key, old @by_key)
  claim @general.extends(old @general) or identical(@general, old @general)

  if change is some(first) {
    @general.push_front(first)
    @chain = @chain.preceded_by(adjustment)
  } else {
    @by_key = Map()
    @barrier = Obstacle { adjustment, reason: :irreversible }
  }
}

// Returns the route of an item that has this key, and saves it for the next such item.
pub fn Known.route<K: Key + Copy + Owned, C: Copy + Owned, E>(
  edit self,
  key: K,
  compose: fn(C, C) -> C fails E,
) -> Route<K, C> fails E {
  spec was_composed = (old self).is_composed(compose)

  claim if succeeds {
    @agrees_with(old self) and identical(result.fate(), (old self).fate(key))
  }

  claim if was_composed and succeeds {
    @is_composed(compose) and result.is_composed(@may_regroup, compose)
  }

  claim if was_composed and fails { (old self).fate(key).defeats(@may_regroup, compose) }

  saved = @saved(key)
  if saved.crossed == @general.size() { return saved.route }
  route = @caught_up(saved, compose)
  @set(key, route)
  route
}

// Returns the route that takes the general steps that this one has missed, and then follows it.
fn Known.caught_up<K: Key + Copy + Owned, C: Copy + Owned, E>(
  edit self,
  saved: Saved<K, C>,
  compose: fn(C, C) -> C fails E,
) -> Route<K, C> fails E {
  spec was_composed =
    (old self).is_composed(compose) and saved.route.is_composed(old @may_regroup, compose)
  spec whole = (old self).fate_of(saved)

  claim @agrees_with(old self)
  claim if succeeds { identical(result.fate(), whole) }
  claim if was_composed and succeeds {
    @is_composed(compose) and result.is_composed(@may_regroup, compose)
  }

  claim if was_composed and fails { whole.defeats(@may_regroup, compose) }

  count = @general.size() - saved.crossed
  if count <= 0 { return saved.route }
  :open(arrival) = saved.route else return saved.route
  spec changes = @general.changes[..count]
  proof defeat_spreads(changes, arrival.changes, true, compose)
  missed = @general.all_but_last(saved.crossed, compose)
  trail = arrival.trail.preceded_by_run(@chain, count)
  arrival.preceded_by(missed, proof_only(changes), trail, @may_regroup, compose)
}

fn Known.saved<K: Key + Copy + Owned, C: Copy + Owned>(self, key: K) -> Saved<K, C> {
  @by_key.get(key) else Saved {
    route: if @barrier is some(obstacle) { :blocked(obstacle) } else { untouched(key) },
    crossed: 0,
  }
}

// Returns the route of an item that has just taken a step to this key. That item passes the rest of
// its date's moves.
fn Known.after_moving<K: Key + Copy + Owned, C: Copy + Owned>(self, key: K) -> Saved<K, C> {
  @replaced.get(key) else @saved(key)
}

// Gives a key the route that it has beyond an ordinary step. If more of that date's moves are to
// come, it keeps the old one for the items that those take there.
fn Known.replace<K: Key + Copy + Owned, C: Copy + Owned>(
  edit self,
  key: K,
  take route: Route<K, C>,
  has_more_moves: Bool,
) {
  claim @only_sets(old self, key, old route)
  claim if has_more_moves {
    every other: K { identical(@moved_fate(other), (old self).moved_fate(other)) }
  }

  if has_more_moves { @replaced[key] = @after_moving(key) }
  @set(key, route)
}

fn Known.set<K: Key + Copy + Owned, C: Copy + Owned>(edit self, key: K, take route: Route<K, C>) {
  claim @only_sets(old self, key, old route) and identical(@replaced, old @replaced)

  @by_key[key] = Saved { route, crossed: @general.size() }
}
