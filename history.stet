// The caller's adjustments, and the order that they happened in.
part proofs/history

// Something that happened to a key.
pub data Adjustment<K, D, C> {
  key: K,
  // The first date in the new terms. An item or a target with this date already reflects it.
  date: D,
  // What happens to a value. If it's none, values stay as they are.
  change: C? = none,
  move: Move<K> = :stays,
}

// What becomes of an adjustment's key. A rename is to a key that wasn't in use, so it can be
// followed backward. A merge is into a key that stands for other things too, so it can't.
pub type Move<K> = stays | renamed_to(K) | merged_into(K)

// The key that a move names, or else the adjustment's own. Claims use this and never `new_key`, so
// that one slip can't change both them and the code.
pub spec fn Adjustment.key_after<K: Copy, D, C>(self) -> K {
  if @move is :renamed_to(name) { return name }
  if @move is :merged_into(survivor) { return survivor }
  @key
}

// Returns the key that's used from the adjustment's date on.
pub fn Adjustment.new_key<K: Copy, D, C>(self) -> K {
  claim identical(result, @key_after())

  match @move {
    :stays => @key
    :renamed_to(key) | :merged_into(key) => key
  }
}

// A rename or a merge of a key to itself is no move at all.
pub spec fn Adjustment.is_move<K: Key + Copy, D, C>(self) -> Bool { @key_after() != @key }

// Whether the caller says that it merges its key into another.
pub spec fn Adjustment.is_declared_merge<K: Key, D, C>(self) -> Bool {
  @move is :merged_into(key) and key != @key
}

// Whether it has no change that's beyond reversing, and isn't declared as a merge.
pub spec fn Adjustment.can_be_undone<K: Key, D, C: Owned>(self, reverse: fn(C) -> C?) -> Bool {
  if @is_declared_merge() { return false }
  change = @change else return true
  if reverse(change) returns some(_) { return true }
  false
}

// The parts of a date, in the order that they happen.
pub type Stage = before_moves | moves | after_moves

pub spec fn is_moved_away<K: Key + Copy, D: Ordered, C>(
  adjustments: [Adjustment<K, D, C>],
  date: D,
  key: K,
) -> Bool {
  any move in adjustments { move.date == date and move.is_move() and move.key == key }
}

// An adjustment with no move is for its key's old holder if that key is moved away on its date.
// Otherwise it's for whatever is under the key after the moves.
pub spec fn stage<K: Key + Copy, D: Ordered, C>(
  adjustments: [Adjustment<K, D, C>],
  at: Int,
) -> Stage {
  adjustment = adjustments.get(at) else return :after_moves
  if adjustment.is_move() { return :moves }
  if is_moved_away(adjustments, adjustment.date, adjustment.key) { return :before_moves }
  :after_moves
}

// Whether one adjustment comes before another: by date, then by stage, and then as they're listed.
pub spec fn precedes<K: Key + Copy, D: Ordered, C>(
  adjustments: [Adjustment<K, D, C>],
  first: Int,
  second: Int,
) -> Bool {
  one = adjustments.get(first) else return false
  other = adjustments.get(second) else return false
  if one.date != other.date { return one.date < other.date }
  (Int(stage(adjustments, first)), first) < (Int(stage(adjustments, second)), second)
}

pub spec fn is_oldest_first<K: Key + Copy, D: Ordered, C>(
  adjustments: [Adjustment<K, D, C>],
  order: [Size],
) -> Bool {
  (every at in order { at < adjustments.size })
    and (every at in 0..adjustments.size { order.has(at) })
    and every j in 0..order.size {
      every i in 0..j { precedes(adjustments, order[i], order[j]) }
    }
}

// Returns the adjustments' positions, oldest first.
pub fn oldest_first<K: Key + Copy, D: Ordered + Copy, C>(
  adjustments: [Adjustment<K, D, C>],
) -> List<Size> {
  claim every at in result { at < adjustments.size }
  claim is_oldest_first(adjustments, result)

  var positions = List.filled_by(adjustments.size, at => Size(at))
  positions.sort_by(at => adjustments[at].date)
  stage_of = stages(adjustments, positions)
  positions.sort_by(at => (adjustments[at].date, Int(stage_of[at])))

  // This is proved too, but only a test lets `steps.around` rely on it for any caller's `reverse`.
  if not positions.all(at => at < adjustments.size) { never }
  positions
}

// Returns each adjustment's stage, given their positions in order of date.
fn stages<K: Key + Copy, D: Ordered + Copy, C>(
  adjustments: [Adjustment<K, D, C>],
  by_date: [Size],
) -> List<Stage> {
  require every at in by_date { at < adjustments.size }

  var stage_of = List.filled(adjustments.size, Stage.after_moves)
  for day in by_date.chunks_by(at => adjustments[at].date) {
    var moved_away = Set<K>()
    for at in day {
      if adjustments[at].new_key() != adjustments[at].key { moved_away.add(adjustments[at].key) }
    }

    for at in day {
      if adjustments[at].new_key() != adjustments[at].key {
        stage_of[at] = :moves
      } else if moved_away.has(adjustments[at].key) {
        stage_of[at] = :before_moves
      }
    }
  }

  stage_of
}

// Whether an adjustment before this one left something under a key, and none has moved it since.
pub spec fn is_in_use<K: Key + Copy, D: Ordered, C>(
  adjustments: [Adjustment<K, D, C>],
  at: Int,
  key: K,
) -> Bool {
  any used, adjustment in adjustments {
    adjustment.key_after() == key
      and precedes(adjustments, used, at)
      and every since, later in adjustments {
        if precedes(adjustments, used, since) and precedes(adjustments, since, at) {
          later.key != key or later.key_after() == key
        }
      }
  }
}

// Whether an adjustment counts as a merge for items that go backward. A rename does if earlier
// adjustments left its new key in use, since following that back could credit the whole to one of
// its parts.
pub spec fn joins<K: Key + Copy, D: Ordered, C>(
  adjustments: [Adjustment<K, D, C>],
  at: Int,
) -> Bool {
  adjustment = adjustments.get(at) else return false
  match adjustment.move {
    :stays => false
    :renamed_to(key) => key != adjustment.key and is_in_use(adjustments, at, key)
    :merged_into(key) => key != adjustment.key
  }
}

// Returns whether each adjustment counts as a merge for items that go backward.
pub fn merges<K: Key + Copy, D: Ordered, C>(
  adjustments: [Adjustment<K, D, C>],
  order: [Size],
) -> List<Bool> {
  require every at in order { at < adjustments.size }
  claim result.size == adjustments.size
  claim if is_oldest_first(adjustments, order) {
    every at in 0..adjustments.size { result[at] == joins(adjustments, at) }
  }

  var is_merge = List.filled(adjustments.size, false), in_use = Set<K>()
  for done, at in order {
    invariant every key: K {
      in_use.has(key) == is_left_in_use(adjustments, order[..done], key)
    }

    invariant if is_oldest_first(adjustments, order) {
      every n in 0..done { is_merge[order[n]] == joins(adjustments, order[n]) }
    }

    adjustment = adjustments[at]
    new_key = adjustment.new_key()
    proof if is_oldest_first(adjustments, order) { uses_agree(adjustments, order, done, new_key) }
    is_move = new_key != adjustment.key
    is_merge[at] = is_move and (adjustment.move is :merged_into(_) or in_use.has(new_key))
    if is_move { in_use.swap_remove(adjustment.key) }
    in_use.add(new_key)
  }

  is_merge
}
