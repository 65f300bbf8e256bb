// The caller's adjustments, and the order that they happened in.

// Something that happened to a key.
pub data Adjustment<K, D, C> {
  key: K,
  // The first date in the new terms. An item or a target with this date already reflects it.
  date: D,
  // What happens to a value. If it's none, values stay as they are.
  change: C? = none,
  move: Move<K> = :stays,
}

// What becomes of an adjustment's key. A rename is to a key that wasn't in use, so it can be
// followed backward. A merge is into a key that stands for other things too, so it can't.
pub type Move<K> = stays | renamed_to(K) | merged_into(K)

// The key that a move names, or else the adjustment's own. Claims use this and never `new_key`, so
// that one slip can't change both them and the code.
pub spec fn Adjustment.key_after<K: Copy, D, C>(self) -> K {
  if @move is :renamed_to(name) { return name }
  if @move is :merged_into(survivor) { return survivor }
  @key
}

// Returns the key that's used from the adjustment's date on.
pub fn Adjustment.new_key<K: Copy, D, C>(self) -> K {
  claim identical(result, @key_after())

  match @move {
    :stays => @key
    :renamed_to(key) | :merged_into(key) => key
  }
}

// A rename or a merge of a key to itself is no move at all.
pub spec fn Adjustment.is_move<K: Key + Copy, D, C>(self) -> Bool { @key_after() != @key }

// Whether the caller says that it merges its key into another.
pub spec fn Adjustment.is_declared_merge<K: Key, D, C>(self) -> Bool {
  @move is :merged_into(key) and key != @key
}

// Whether it has no change that's beyond reversing, and isn't declared as a merge.
pub spec fn Adjustment.can_be_undone<K: Key, D, C: Owned>(self, reverse: fn(C) -> C?) -> Bool {
  if @is_declared_merge() { return false }
  change = @change else return true
  if reverse(change) returns some(_) { return true }
  false
}

// The parts of a date, in the order that they happen.
pub type Stage = before_moves | moves | after_moves

pub spec fn is_moved_away<K: Key + Copy, D: Ordered, C>(
  adjustments: [Adjustment<K, D, C>],
  date: D,
  key: K,
) -> Bool {
  any move in adjustments { move.date == date and move.is_move() and move.key == key }
}

// An adjustment with no move is for its key's old holder if that key is moved away on its date.
// Otherwise it's for whatever is under the key after the moves.
pub spec fn stage<K: Key + Copy, D: Ordered, C>(
  adjustments: [Adjustment<K, D, C>],
  at: Int,
) -> Stage {
  adjustment = adjustments.get(at) else return :after_moves
  if adjustment.is_move() { return :moves }
  if is_moved_away(adjustments, adjustment.date, adjustment.key) { return :before_moves }
  :after_moves
}

// Whether one adjustment comes before another: by date, then by stage, and then as they're listed.
pub spec fn precedes<K: Key + Copy, D: Ordered, C>(
  adjustments: [Adjustment<K, D, C>],
  first: Int,
  second: Int,
) -> Bool {
  one = adjustments.get(first) else return false
  other = adjustments.get(second) else return false
  if one.date != other.date { return one.date < other.date }
  (Int(stage(adjustments, first)), first) < (Int(stage(adjustments, second)), second)
}

pub spec fn is_oldest_first<K: Key + Copy, D: Ordered, C>(
  adjustments: [Adjustment<K, D, C>],
  order: [Size],
) -> Bool {
  (every at in order { at < adjustments.size })
    and (every at in 0..adjustments.size { order.has(at) })
    and every j in 0..order.size {
      every i in 0..j { precedes(adjustments, order[i], order[j]) }
    }
}

// Whether an adjustment before this one left something under a key, and none has moved it since.
pub spec fn is_in_use<K: Key + Copy, D: Ordered, C>(
  adjustments: [Adjustment<K, D, C>],
  at: Int,
  key: K,
) -> Bool {
  any used, adjustment in adjustments {
    adjustment.key_after() == key
      and precedes(adjustments, used, at)
      and every since, later in adjustments {
        if precedes(adjustments, used, since) and precedes(adjustments, since, at) {
          later.key != key or later.key_after() == key
        }
      }
  }
}

// Whether an adjustment counts as a merge for items that go backward. A rename does if earlier
// adjustments left its new key in use, since following that back could credit the whole to one of
// its parts.
pub spec fn joins<K: Key + Copy, D: Ordered, C>(
  adjustments: [Adjustment<K, D, C>],
  at: Int,
) -> Bool {
  adjustment = adjustments.get(at) else return false
  match adjustment.move {
    :stays => false
    :renamed_to(key) => key != adjustment.key and is_in_use(adjustments, at, key)
    :merged_into(key) => key != adjustment.key
  }
}
