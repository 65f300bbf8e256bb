// Why the order of the caller's list doesn't matter. Two listings have the same stages in the same
// order, and what a stage does to an item doesn't depend on the order within it.
part of restate

spec fn fates_agree<K: Key, C>(one: Fate<K, C>, other: Fate<K, C>, places: [Int]) -> Bool {
  :arrives(key, received, _) = one else return other is :stops(_, _)
  other is :arrives(other_key, other_received, _)
    and key == other_key
    and every at, place in places { received.has(at) == other_received.has(place) }
}

spec fn share_stage<K: Key + Copy, D: Ordered, C>(
  adjustments: Adjustments<K, D, C>,
  first: Int,
  second: Int,
) -> Bool {
  0 <= first < adjustments.size()
    and 0 <= second < adjustments.size()
    and adjustments.date_of(first) == adjustments.date_of(second)
    and history.stage(adjustments.ordinary, first) == history.stage(adjustments.ordinary, second)
}

// Whether the first stage among these adjustments has this many.
spec fn is_stage_size<K: Key + Copy, D: Ordered, C>(
  adjustments: Adjustments<K, D, C>,
  ahead: [Int],
  end: Int,
) -> Bool {
  1 <= end <= ahead.size
    and (every n in 0..end { share_stage(adjustments, ahead[0], ahead[n]) })
    and (end == ahead.size or not share_stage(adjustments, ahead[0], ahead[end]))
}

spec fn stage_size<K: Key + Copy, D: Ordered, C>(
  adjustments: Adjustments<K, D, C>,
  ahead: [Int],
) -> Int {
  require not ahead.is_empty(), every at in ahead { 0 <= at < adjustments.size() }
  claim is_stage_size(adjustments, ahead, result)

  if ahead.size == 1 or not share_stage(adjustments, ahead[0], ahead[1]) { return 1 }
  1 + stage_size(adjustments, ahead[1..])
}

// Whether an item's fate is what it gets from this stage, in any order, followed by the rest.
spec fn crosses<K: Key + Copy, D: Ordered, C: Copy + Owned>(
  adjustments: Adjustments<K, D, C>,
  stage: [Int],
  is_forward: Bool,
  key: K,
  reverse: fn(C) -> C?,
  fate: Fate<K, C>,
  rest: Fate<K, C>,
) -> Bool {
  if any at in stage {
    effect(adjustments, at, is_forward, key, reverse) is :bars(_)
  } {
    return fate is :stops(_, _)
  }

  :arrives(last_key, later, _) = rest else return fate is :stops(_, _)
  fate is :arrives(same_key, received, _)
    and same_key == last_key
    and every at in 0..adjustments.size() {
      received.has(at)
        == (later.has(at)
          or (stage.has(at)
            and effect(adjustments, at, is_forward, key, reverse) is :carries(_, _)))
    }
}

proof fn changes_cross<K: Key + Copy, D: Ordered, C: Copy + Owned>(
  adjustments: Adjustments<K, D, C>,
  ahead: [Int],
  end: Int,
  is_forward: Bool,
  key: K,
  reverse: fn(C) -> C?,
) {
  require 0 <= end <= ahead.size
  require every n in 0..end { history.stage(adjustments.ordinary, ahead[n]) != 1 }

  decreases end
  claim crosses(
    adjustments,
    ahead[..end],
    is_forward,
    key,
    reverse,
    walk(adjustments, ahead, is_forward, key, reverse),
    walk(adjustments, ahead[end..], is_forward, key, reverse),
  )

  if end > 0 {
    prove turn_size(adjustments, ahead) == 1
    changes_cross(adjustments, ahead[1..], end - 1, is_forward, key, reverse)
  }
}

proof fn stage_crosses<K: Key + Copy, D: Ordered, C: Copy + Owned>(
  adjustments: Adjustments<K, D, C>,
  ahead: [Int],
  end: Int,
  is_forward: Bool,
  key: K,
  reverse: fn(C) -> C?,
) {
  require is_stage_size(adjustments, ahead, end)

  spec next_key = key_past(adjustments, ahead, is_forward, key, reverse)
  spec stage = ahead[..end]

  claim crosses(
    adjustments,
    stage,
    is_forward,
    key,
    reverse,
    walk(adjustments, ahead, is_forward, key, reverse),
    walk(adjustments, ahead[end..], is_forward, next_key, reverse),
  )
  claim next_key == key or any at in stage {
    effect(adjustments, at, is_forward, key, reverse) is :carries(_, _)
  }

  claim if every at in stage {
    effect(adjustments, at, is_forward, key, reverse) is not :bars(_)
  } {
    every at in stage {
      if effect(adjustments, at, is_forward, key, reverse) is :carries(new_key, _) {
        new_key == next_key
      }
    }
  }

  chosen = first_met(adjustments, ahead, is_forward, key, reverse)
  if history.stage(adjustments.ordinary, ahead[0]) == 1 {
    prove turn_size(adjustments, ahead) == end
    prove every at in stage {
      if effect(adjustments, at, is_forward, key, reverse) is :carries(_, _)
          and effect(adjustments, chosen, is_forward, key, reverse) is :carries(_, _) {
        at == chosen
      }
    }
  } else {
    changes_cross(adjustments, ahead, end, is_forward, key, reverse)
  }
}

proof fn stage_comes_first<K: Key + Copy, D: Ordered, C>(
  adjustments: Adjustments<K, D, C>,
  ahead: [Int],
  end: Int,
  is_forward: Bool,
) {
  require is_stage_size(adjustments, ahead, end), is_in_order(adjustments, is_forward, ahead)
  claim every at in 0..adjustments.size() {
    ahead[..end].has(at) == (ahead.has(at) and share_stage(adjustments, ahead[0], at))
      and ahead[end..].has(at) == (ahead.has(at) and not share_stage(adjustments, ahead[0], at))
  }

  claim is_in_order(adjustments, is_forward, ahead[end..])
}

// Whether each adjustment has the same date, stage and effects at its new place.
spec fn act_alike<K: Key + Copy, D: Ordered, C: Copy + Owned>(
  adjustments: Adjustments<K, D, C>,
  relisted: Adjustments<K, D, C>,
  places: [Int],
  is_forward: Bool,
  key: K,
  reverse: fn(C) -> C?,
) -> Bool {
  every at, place in places {
    history.stage(adjustments.ordinary, at) == history.stage(relisted.ordinary, place)
      and identical(
        effect(adjustments, at, is_forward, key, reverse),
        effect(relisted, place, is_forward, key, reverse),
      )
  }
}

proof fn relisting_keeps_moves<K: Key + Copy, D: Ordered, C>(
  adjustments: Adjustments<K, D, C>,
  relisted: Adjustments<K, D, C>,
  places: [Int],
  date: D,
  key: K,
) {
  require is_relisting(adjustments, relisted, places)
  claim history.is_moved_away(adjustments.ordinary, date, key)
    == history.is_moved_away(relisted.ordinary, date, key)
  claim history.is_moved_into(adjustments.ordinary, date, key)
    == history.is_moved_into(relisted.ordinary, date, key)
}

proof fn relisting_keeps_uses<K: Key + Copy, D: Ordered, C>(
  adjustments: Adjustments<K, D, C>,
  relisted: Adjustments<K, D, C>,
  places: [Int],
  date: D,
  key: K,
) {
  require is_relisting(adjustments, relisted, places)
  claim history.is_in_use(adjustments.ordinary, date, key)
    == history.is_in_use(relisted.ordinary, date, key)
}

proof fn relisting_keeps_effects<K: Key + Copy, D: Ordered, C: Copy + Owned>(
  adjustments: Adjustments<K, D, C>,
  relisted: Adjustments<K, D, C>,
  places: [Int],
  is_forward: Bool,
  key: K,
  reverse: fn(C) -> C?,
) {
  require is_relisting(adjustments, relisted, places)
  claim act_alike(adjustments, relisted, places, is_forward, key, reverse)

  prove every at, place in places {
    history.stage(adjustments.ordinary, at) == history.stage(relisted.ordinary, place)
      and identical(
        effect(adjustments, at, is_forward, key, reverse),
        effect(relisted, place, is_forward, key, reverse),
      )
  } by {
    if at < adjustments.ordinary.size {
      relisting_keeps_moves(
        adjustments,
        relisted,
        places,
        adjustments.date_of(at),
        adjustments.ordinary[at].key,
      )
      relisting_keeps_moves(
        adjustments,
        relisted,
        places,
        adjustments.date_of(at),
        adjustments.ordinary[at].key_after(),
      )
      relisting_keeps_uses(
        adjustments,
        relisted,
        places,
        adjustments.date_of(at),
        adjustments.ordinary[at].key_after(),
      )
      prove clashes(adjustments.ordinary, at) == clashes(relisted.ordinary, place)
    }
  }
}

// Whether two lists have the same adjustments, each by its position in its own listing.
spec fn correspond(ahead: [Int], other: [Int], places: [Int]) -> Bool {
  (every at in ahead { 0 <= at < places.size })
    and (every at in other { 0 <= at < places.size })
    and every at, place in places { ahead.has(at) == other.has(place) }
}

proof fn first_stages_correspond<K: Key + Copy, D: Ordered, C>(
  adjustments: Adjustments<K, D, C>,
  relisted: Adjustments<K, D, C>,
  places: [Int],
  ahead: [Int],
  other: [Int],
  is_forward: Bool,
) {
  require is_relisting(adjustments, relisted, places), correspond(ahead, other, places)
  require every at, place in places {
    history.stage(adjustments.ordinary, at) == history.stage(relisted.ordinary, place)
  }

  require is_in_order(adjustments, is_forward, ahead), is_in_order(relisted, is_forward, other)
  require not ahead.is_empty(), not other.is_empty()

  spec end = stage_size(adjustments, ahead)
  spec other_end = stage_size(relisted, other)

  claim correspond(ahead[..end], other[..other_end], places)
  claim correspond(ahead[end..], other[other_end..], places)
  claim is_in_order(adjustments, is_forward, ahead[end..])
    and is_in_order(relisted, is_forward, other[other_end..])

  prove share_stage(relisted, other[0], places[ahead[0]])

  stage_comes_first(adjustments, ahead, end, is_forward)
  stage_comes_first(relisted, other, other_end, is_forward)
}

proof fn relisting_keeps_walk<K: Key + Copy, D: Ordered, C: Copy + Owned>(
  adjustments: Adjustments<K, D, C>,
  relisted: Adjustments<K, D, C>,
  places: [Int],
  ahead: [Int],
  other: [Int],
  is_forward: Bool,
  key: K,
  reverse: fn(C) -> C?,
) {
  require is_relisting(adjustments, relisted, places), correspond(ahead, other, places)
  require is_in_order(adjustments, is_forward, ahead), is_in_order(relisted, is_forward, other)
  decreases ahead.size
  claim fates_agree(
    walk(adjustments, ahead, is_forward, key, reverse),
    walk(relisted, other, is_forward, key, reverse),
    places,
  )

  prove if not other.is_empty() { places.has(other[0]) }

  if not ahead.is_empty() {
    end = stage_size(adjustments, ahead)
    other_end = stage_size(relisted, other)
    next_key = key_past(adjustments, ahead, is_forward, key, reverse)
    relisting_keeps_effects(adjustments, relisted, places, is_forward, key, reverse)
    first_stages_correspond(adjustments, relisted, places, ahead, other, is_forward)
    stage_crosses(adjustments, ahead, end, is_forward, key, reverse)
    stage_crosses(relisted, other, other_end, is_forward, key, reverse)
    prove every place in other[..other_end] {
      any at in ahead[..end] { places[at] == place }
    } by {
      prove places.has(place)
    }

    prove every at in ahead[..end] { other[..other_end].has(places[at]) }
    if any at in ahead[..end] {
      effect(adjustments, at, is_forward, key, reverse) is :bars(_)
    } {
      // The item stops in both listings, so there's no more to compare.
      prove any at in other[..other_end] {
        effect(relisted, at, is_forward, key, reverse) is :bars(_)
      }
    } else {
      prove every at in other[..other_end] {
        effect(relisted, at, is_forward, key, reverse) is not :bars(_)
      }

      relisting_keeps_walk(
        adjustments,
        relisted,
        places,
        ahead[end..],
        other[other_end..],
        is_forward,
        next_key,
        reverse,
      )
    }
  }
}

proof fn relisting_keeps_fate<K: Key + Copy, D: Ordered + Copy, V, C: Copy + Owned>(
  item: Item<K, D, V>,
  target: D,
  adjustments: Adjustments<K, D, C>,
  relisted: Adjustments<K, D, C>,
  places: [Int],
  reverse: fn(C) -> C?,
) {
  require is_relisting(adjustments, relisted, places)
  claim fates_agree(
    item.fate(target, adjustments, reverse),
    item.fate(target, relisted, reverse),
    places,
  )

  relisting_keeps_walk(
    adjustments,
    relisted,
    places,
    way(adjustments, item.date, target),
    way(relisted, item.date, target),
    item.date <= target,
    item.key,
    reverse,
  )
}

proof fn answers_agree<K: Key + Copy, D: Ordered + Copy, V, C: Copy + Owned>(
  first: Restatement<K, V>,
  second: Restatement<K, V>,
  target: D,
  items: [Item<K, D, V>],
  adjustments: Adjustments<K, D, C>,
  relisted: Adjustments<K, D, C>,
  places: [Int],
  reverse: fn(C) -> C?,
) {
  require is_relisting(adjustments, relisted, places)
  require first.follows_walk(target, items, adjustments, reverse)
  require second.follows_walk(target, items, relisted, reverse)
  claim first.agrees_with(second, places)

  prove every item in items {
    fates_agree(
      item.fate(target, adjustments, reverse),
      item.fate(target, relisted, reverse),
      places,
    )
  } by {
    relisting_keeps_fate(item, target, adjustments, relisted, places, reverse)
  }

  prove every at in 0..items.size {
    second.restated.any(done => done.item == at) or second.stranded.any(stuck => stuck.item == at)
  }

  prove every done in first.restated {
    any again in second.restated { again.item == done.item and done.agrees_with(again, places) }
  } by {
    prove fates_agree(
      items[done.item].fate(target, adjustments, reverse),
      items[done.item].fate(target, relisted, reverse),
      places,
    )
  }
}
