// The rules that compare two calls of `as_of`. Each is followed by the terms that it's written in.
part of restate

// The order in which the adjustments are listed never changes whether an item is carried, which key
// it ends under, or which adjustments it receives. `places` says where each is in the second call.
pub proof fn listing_order_is_ignored<K: Key + Copy + Owned, D: Ordered + Key + Copy, V: Copy + Owned, C: Copy + Owned, E>(
  target: D,
  items: [Item<K, D, V>],
  adjustments: [Adjustment<K, D, C>],
  general: [GeneralAdjustment<K, D, C>],
  relisted: [Adjustment<K, D, C>],
  relisted_general: [GeneralAdjustment<K, D, C>],
  places: [Int],
  compose: fn(C, C) -> C fails E,
  apply: fn(V, C) -> V fails E,
  reverse: fn(C) -> C?,
) {
  spec one = Adjustments { ordinary: adjustments, general }
  spec other = Adjustments { ordinary: relisted, general: relisted_general }

  require is_relisting(one, other, places)

  claim if as_of(target, items, adjustments, compose, apply, reverse, general) returns first
      and as_of(target, items, relisted, compose, apply, reverse, relisted_general) returns second {
    first.agrees_with(second, places)
  }

  if as_of(target, items, adjustments, compose, apply, reverse, general) returns first
      and as_of(target, items, relisted, compose, apply, reverse, relisted_general) returns second {
    answers_agree(first, second, target, items, one, other, places, reverse)
  }
}

// Whether the second lists have just the first ones' adjustments, each at its own place.
spec fn is_relisting<K, D, C>(
  adjustments: Adjustments<K, D, C>,
  relisted: Adjustments<K, D, C>,
  places: [Int],
) -> Bool {
  adjustments.size() == places.size
    and relisted.size() == places.size
    and (every at, place in places {
      0 <= place < relisted.size()
        and identical(relisted.ordinary.get(place), adjustments.ordinary.get(at))
        and identical(relisted.general_at(place), adjustments.general_at(at))
        and every other in 0..at { places[other] != place }
    })
    and every place in 0..relisted.size() { places.has(place) }
}

// Whether the other answer strands the same items, and gives the rest the same keys and
// adjustments.
spec fn Restatement.agrees_with<K: Key, V>(self, other: Restatement<K, V>, places: [Int]) -> Bool {
  (every stuck in @stranded { other.stranded.any(again => again.item == stuck.item) })
    and every done in @restated {
      any again in other.restated { again.item == done.item and done.agrees_with(again, places) }
    }
}

spec fn Restated.agrees_with<K: Key, V>(self, other: Restated<K, V>, places: [Int]) -> Bool {
  @key == other.key and every at, place in places {
    @adjustments.positions().has(at) == other.adjustments.positions().has(place)
  }
}

// Adding general adjustments never changes which key a carried item ends under, or which of the
// other adjustments it receives. It never frees a stranded item, and only strands one at an added
// change that has no reverse.
pub proof fn general_adjustments_only_add<K: Key + Copy + Owned, D: Ordered + Key + Copy, V: Copy + Owned, C: Copy + Owned, E>(
  target: D,
  items: [Item<K, D, V>],
  adjustments: [Adjustment<K, D, C>],
  general: [GeneralAdjustment<K, D, C>],
  more_general: [GeneralAdjustment<K, D, C>],
  compose: fn(C, C) -> C fails E,
  apply: fn(V, C) -> V fails E,
  reverse: fn(C) -> C?,
) {
  spec fewer = Adjustments { ordinary: adjustments, general }
  spec more = Adjustments { ordinary: adjustments, general: more_general }

  require only_adds_general(fewer, more)

  claim if as_of(target, items, adjustments, compose, apply, reverse, general) returns first
      and as_of(target, items, adjustments, compose, apply, reverse, more_general) returns second {
    second.only_adds_to(first, fewer.size(), more, reverse)
  }

  if as_of(target, items, adjustments, compose, apply, reverse, general) returns first
      and as_of(target, items, adjustments, compose, apply, reverse, more_general) returns second {
    answer_only_adds(first, second, target, items, fewer, more, reverse)
  }
}

// Whether the second has the first one's adjustments, and perhaps more general ones after them.
spec fn only_adds_general<K, D, C>(
  fewer: Adjustments<K, D, C>,
  more: Adjustments<K, D, C>,
) -> Bool {
  identical(fewer.ordinary, more.ordinary)
    and fewer.general.size <= more.general.size
    and every n, general in fewer.general { identical(general, more.general[n]) }
}

// Whether each item that this answer carries is carried by the earlier one too, to the same key and
// by all but the added adjustments. Any other item that that carries stops at an added one.
spec fn Restatement.only_adds_to<K: Key + Copy, V, D, C: Owned>(
  self,
  earlier: Restatement<K, V>,
  first_added: Int,
  adjustments: Adjustments<K, D, C>,
  reverse: fn(C) -> C?,
) -> Bool {
  (every done in @restated {
    any before in earlier.restated {
      before.item == done.item and done.only_adds_to(before, first_added)
    }
  })
    and every stuck in @stranded {
      earlier.stranded.any(before => before.item == stuck.item)
        or (first_added <= stuck.adjustment < adjustments.size()
          and stuck.reason == :irreversible
          and not adjustments.can_undo(stuck.adjustment, reverse))
    }
}

spec fn Restated.only_adds_to<K: Key, V>(self, earlier: Restated<K, V>, first_added: Int) -> Bool {
  @key == earlier.key
    and below(first_added, @adjustments.positions()) == earlier.adjustments.positions()
}

spec fn below(limit: Int, positions: [Int]) -> [Int] { positions.filter(at => at < limit) }

// Marking merges as absorptions never changes the answer for an item that's going forward, or for
// one that was already carried.
pub proof fn marking_only_frees<K: Key + Copy + Owned, D: Ordered + Key + Copy, V: Copy + Owned, C: Copy + Owned, E>(
  target: D,
  items: [Item<K, D, V>],
  adjustments: [Adjustment<K, D, C>],
  marked: [Adjustment<K, D, C>],
  general: [GeneralAdjustment<K, D, C>],
  compose: fn(C, C) -> C fails E,
  apply: fn(V, C) -> V fails E,
  reverse: fn(C) -> C?,
) {
  spec before = Adjustments { ordinary: adjustments, general }
  spec after = Adjustments { ordinary: marked, general }

  require only_marks(before, after)

  claim if as_of(target, items, adjustments, compose, apply, reverse, general) returns first
      and as_of(target, items, marked, compose, apply, reverse, general) returns second {
    second.only_frees(first, items, target)
  }

  // Such an item's value gets the same changes. They're only regrouped if there are general
  // adjustments, so otherwise it's the same value, even if `compose` rounds.
  claim if as_of(target, items, adjustments, compose, apply, reverse, general) returns first
      and as_of(target, items, marked, compose, apply, reverse, general) returns second {
    second.keeps_values(first, target, items, before, compose, apply, reverse)
  }

  if as_of(target, items, adjustments, compose, apply, reverse, general) returns first
      and as_of(target, items, marked, compose, apply, reverse, general) returns second {
    answer_only_frees(first, second, target, items, before, after, reverse)
    answer_keeps_values(first, second, target, items, before, after, compose, apply, reverse)
  }
}

// Whether the second has the first one's adjustments, perhaps with more of its merges marked.
spec fn only_marks<K, D, C>(before: Adjustments<K, D, C>, after: Adjustments<K, D, C>) -> Bool {
  identical(before.general, after.general)
    and before.ordinary.size == after.ordinary.size
    and every at, one in before.ordinary {
      other = after.ordinary[at]
      identical(one.key, other.key)
        and identical(one.date, other.date)
        and identical(one.change, other.change)
        and (identical(one.move, other.move)
          or (one.move is :merged_into(key)
            and other.move is :absorbed_by(same)
            and identical(key, same)))
    }
}

// Whether this answer has each item that the earlier one carries, with the same key and
// adjustments, and each that it strands going forward, with the same adjustment and reason.
spec fn Restatement.only_frees<K: Key, V, D: Ordered>(
  self,
  earlier: Restatement<K, V>,
  items: [Item<K, D, V>],
  target: D,
) -> Bool {
  (every done in earlier.restated {
    any again in @restated {
      again.item == done.item
        and again.key == done.key
        and again.adjustments.positions() == done.adjustments.positions()
    }
  })
    and every stuck in earlier.stranded {
      items.get(stuck.item) is some(item) and (target < item.date or @stranded.has(stuck))
    }
}

// Whether each item that both answers carry gets the changes that these adjustments give it, and
// the very same value if none of them is general.
spec fn Restatement.keeps_values<K: Key + Copy, V: Copy + Owned, D: Ordered + Copy, C: Copy + Owned, E>(
  self,
  earlier: Restatement<K, V>,
  target: D,
  items: [Item<K, D, V>],
  adjustments: Adjustments<K, D, C>,
  compose: fn(C, C) -> C fails E,
  apply: fn(V, C) -> V fails E,
  reverse: fn(C) -> C?,
) -> Bool {
  may_regroup = not adjustments.general.is_empty()
  every done in earlier.restated {
    every again in @restated {
      if again.item == done.item {
        items.get(done.item) is some(item)
          and again.has_right_value(
            item.value,
            item.fate(target, adjustments, reverse),
            may_regroup,
            compose,
            apply,
          )
          and (may_regroup or identical(again.value, done.value))
      }
    }
  }
}
