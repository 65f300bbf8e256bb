// The terms that the claims of known.stet are written in.
part of known

// The fate of an item that takes the general steps that a route has missed, and then follows it.
spec fn Known.fate_of<K: Key + Copy + Owned, C: Copy + Owned>(
  self,
  saved: Saved<K, C>,
) -> Fate<K, C> {
  count = @general.changes.size - saved.crossed
  if count <= 0 { return saved.route.fate() }
  :arrives(key, received, changes) = saved.route.fate() else return saved.route.fate()
  :arrives(key, @chain.positions()[..count] + received, @general.changes[..count] + changes)
}

// The fate of an item that has this key.
pub spec fn Known.fate<K: Key + Copy + Owned, C: Copy + Owned>(self, key: K) -> Fate<K, C> {
  opaque

  @fate_of(@saved(key))
}

// The same, if it has just taken one of a date's moves, and so passes the rest of them.
pub spec fn Known.moved_fate<K: Key + Copy + Owned, C: Copy + Owned>(self, key: K) -> Fate<K, C> {
  if @replaced.get(key) is some(saved) { @fate_of(saved) } else { @fate(key) }
}

// The fate of an item that an ordinary step acts on.
pub spec fn Known.fate_through<K: Key + Copy + Owned, C: Copy + Owned>(
  self,
  adjustment: Int,
  passage: Passage<K, C>,
) -> Fate<K, C> {
  if passage.outcome is :refuses(reason) { return :stops(adjustment, reason) }
  @moved_fate(passage.to).preceded_by(adjustment, passage.change)
}

// Whether it holds no route that one of a date's moves has replaced.
pub spec fn Known.is_between_turns<K: Key + Owned, C: Owned>(self) -> Bool { @replaced.is_empty() }

// Whether they differ only in how far their routes have caught up.
pub spec fn Known.agrees_with<K: Key + Copy + Owned, C: Copy + Owned>(
  self,
  other: Known<K, C>,
) -> Bool {
  @may_regroup == other.may_regroup
    and identical(@replaced, other.replaced)
    and identical(@general.changes, other.general.changes)
    and identical(@chain, other.chain)
    and every key: K { identical(@fate(key), other.fate(key)) }
}

// Whether this key now has that route's fate, and every other has the one that it had before.
spec fn Known.only_sets<K: Key + Copy + Owned, C: Copy + Owned>(
  self,
  before: Known<K, C>,
  key: K,
  route: Route<K, C>,
) -> Bool {
  every other: K {
    identical(@fate(other), if other == key { route.fate() } else { before.fate(other) })
  }
}

pub spec fn Known.follows_ordinary<K: Key + Copy + Owned, C: Copy + Owned>(
  self,
  before: Known<K, C>,
  adjustment: Int,
  passage: Passage<K, C>,
  is_taken: Bool,
  has_more_moves: Bool,
) -> Bool {
  (every key: K {
    if is_taken and key == passage.from {
      identical(@fate(key), before.fate_through(adjustment, passage))
    } else if key == passage.to and passage.takes_over {
      identical(@fate(key), :stops(adjustment, :key_reused))
    } else {
      identical(@fate(key), before.fate(key))
    }
  })
    and if has_more_moves {
      every key: K { identical(@moved_fate(key), before.moved_fate(key)) }
    } else {
      @replaced.is_empty()
    }
}

pub spec fn Known.follows_general<K: Key + Copy + Owned, C: Copy + Owned>(
  self,
  before: Known<K, C>,
  adjustment: Int,
  change: C?,
  spared: [K],
) -> Bool {
  identical(@replaced, before.replaced) and every key: K {
    if spared.has(key) {
      identical(@fate(key), before.fate(key))
    } else if change is none {
      identical(@fate(key), :stops(adjustment, :irreversible))
    } else {
      identical(@fate(key), before.fate(key).preceded_by(adjustment, change))
    }
  }
}

pub spec fn Known.is_composed<K: Key + Copy + Owned, C: Copy + Owned, E>(
  self,
  compose: fn(C, C) -> C fails E,
) -> Bool {
  @general.is_composed(compose)
    and (@may_regroup or @general.size() == 0)
    and (every _, saved in @by_key { saved.route.is_composed(@may_regroup, compose) })
    and every _, saved in @replaced { saved.route.is_composed(@may_regroup, compose) }
}
