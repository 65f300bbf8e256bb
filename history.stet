// The caller's adjustments, the order that they happened in, and why one can stop an item.

// Something that happened to a key.
pub data Adjustment<K, D, C> {
  key: K,
  // The first date in the new terms. An item or a target with this date already reflects it.
  date: D,
  // What happens to a value. If it's none, values stay as they are.
  change: C? = none,
  move: Move<K> = :stays,
}

// What becomes of an adjustment's key. A rename is to a key that wasn't in use, so it can be
// followed backward. A merge is into a key that stands for other things too, so it can't. An
// absorption is a merge in which the surviving key just carries on. A move of a key to itself is a
// rename, however it's marked.
pub type Move<K> = stays | renamed_to(K) | merged_into(K) | absorbed_by(K)

// Something that happened to every key at once, such as a new currency.
pub data GeneralAdjustment<K, D, C> {
  // The first date in the new terms.
  date: D,
  change: C,
  // The keys that don't receive it. Each means what it did just before the date.
  spares: List<K> = [],
}

// Why an item can't be carried across an adjustment.
pub table Reason | description: Str {
  irreversible   | "the change can't be reversed"
  merged         | "a merge can't be taken apart"
  key_reused     | "the key means something else on the other side"
  clash          | "the move clashes with another on the same date"
}

// Both of the caller's lists. The general adjustments' positions follow the ordinary ones'.
pub data Adjustments<K, D, C> {
  ordinary: [Adjustment<K, D, C>],
  general: [GeneralAdjustment<K, D, C>],
}

pub spec fn Adjustments.size(self) -> Int { @ordinary.size + @general.size }

pub spec fn Adjustments.general_at(self, at: Int) -> read GeneralAdjustment<K, D, C>? {
  @general.get(at - @ordinary.size)
}

// Claims use this and never `date_at`.
pub spec fn Adjustments.date_of(self, at: Int) -> read D {
  require 0 <= at < @size()

  if at < @ordinary.size { @ordinary[at].date } else { @general[at - @ordinary.size].date }
}

pub fn Adjustments.date_at(self, at: Size) -> read D {
  require at < @ordinary.size + @general.size

  if at < @ordinary.size { @ordinary[at].date } else { @general[at - @ordinary.size].date }
}

// The key that a move names, or else the adjustment's own. Claims use this and never `new_key`, so
// that one slip can't change both them and the code.
pub spec fn Adjustment.key_after<K: Copy, D, C>(self) -> K {
  if @move is :renamed_to(name) { return name }
  if @move is :merged_into(survivor) | :absorbed_by(survivor) { return survivor }
  @key
}

// Returns the key that's used from the adjustment's date on.
pub fn Adjustment.new_key<K: Copy, D, C>(self) -> K {
  claim identical(result, @key_after())

  match @move {
    :stays => @key
    :renamed_to(key) | :merged_into(key) | :absorbed_by(key) => key
  }
}

// What an adjustment's move counts as. Claims use the four functions after `kind`, and never that.
internal type Kind = no_move | rename | merge | absorption

internal fn Adjustment.kind<K: Key, D, C>(self) -> Kind {
  match @move {
    :stays => :no_move
    :merged_into(key) if key != @key => :merge
    :absorbed_by(key) if key != @key => :absorption
    else => :rename
  }
}

pub spec fn Adjustment.is_move(self) -> Bool { @move is not :stays }

pub spec fn Adjustment.is_rename<K: Key, D, C>(self) -> Bool {
  @is_move() and not @is_declared_merge()
}

// Whether the caller says that it merges its key into another, as an absorption or not.
pub spec fn Adjustment.is_declared_merge<K: Key, D, C>(self) -> Bool {
  @move is :merged_into(key) | :absorbed_by(key) and key != @key
}

// Whether it's a merge that the caller has marked as an absorption.
pub spec fn Adjustment.is_absorption<K: Key, D, C>(self) -> Bool {
  @move is :absorbed_by(key) and key != @key
}

// Whether it has no change that's beyond reversing, and isn't declared as a merge.
pub spec fn Adjustment.can_be_undone<K: Key, D, C: Owned>(self, reverse: fn(C) -> C?) -> Bool {
  if @is_declared_merge() { return false }
  change = @change else return true
  if reverse(change) returns some(_) { return true }
  false
}

// The same, for an adjustment of either kind.
pub spec fn Adjustments.can_undo<K: Key, D, C: Owned>(self, at: Int, reverse: fn(C) -> C?) -> Bool {
  if @ordinary.get(at) is some(adjustment) { return adjustment.can_be_undone(reverse) }
  general = @general_at(at) else return false
  if reverse(general.change) returns some(_) { return true }
  false
}

// Whether this date moves the key to another.
pub spec fn is_moved_away<K: Key + Copy, D: Ordered, C>(
  adjustments: [Adjustment<K, D, C>],
  date: D,
  key: K,
) -> Bool {
  any move in adjustments {
    move.date == date and move.key == key and move.key_after() != key
  }
}

// Whether an item that goes forward under this key meets a move of its own on this date.
pub spec fn is_moved_from<K: Key + Copy, D: Ordered, C>(
  adjustments: [Adjustment<K, D, C>],
  date: D,
  key: K,
) -> Bool {
  any move in adjustments { move.date == date and move.is_move() and move.key == key }
}

// Whether an item that goes backward under this key meets a move of its own on this date.
pub spec fn is_moved_into<K: Key + Copy, D: Ordered, C>(
  adjustments: [Adjustment<K, D, C>],
  date: D,
  key: K,
) -> Bool {
  any at, move in adjustments {
    move.date == date
      and move.is_move()
      and move.key_after() == key
      and not is_passable(adjustments, at)
  }
}

// Whether both are moves of one date.
pub spec fn are_simultaneous<K: Key + Copy, D: Ordered, C>(
  adjustments: [Adjustment<K, D, C>],
  first: Int,
  second: Int,
) -> Bool {
  one = adjustments.get(first) else return false
  other = adjustments.get(second) else return false
  one.date == other.date and one.is_move() and other.is_move()
}

// Two moves of one date clash if they move the same key, or if both are renames to the same key.
pub spec fn clashes<K: Key + Copy, D: Ordered, C>(
  adjustments: [Adjustment<K, D, C>],
  at: Int,
) -> Bool {
  one = adjustments.get(at) else return false
  any n, other in adjustments {
    n != at
      and are_simultaneous(adjustments, at, n)
      and (one.key == other.key
        or (one.is_rename() and other.is_rename() and one.key_after() == other.key_after()))
  }
}

// Whether it's an absorption that the surviving key's items pass as they go backward.
pub spec fn is_passable<K: Key + Copy, D: Ordered, C>(
  adjustments: [Adjustment<K, D, C>],
  at: Int,
) -> Bool {
  adjustments.get(at) is some(move) and move.is_absorption() and not clashes(adjustments, at)
}

// A date's moves are its stage 1. An adjustment with no move comes before them, and is for its
// key's old holder, if that key is moved away. Otherwise it's for whatever is under the key after
// them. General adjustments, whose positions are past this list's end, come before all of those.
pub spec fn stage<K: Key + Copy, D: Ordered, C>(
  adjustments: [Adjustment<K, D, C>],
  at: Int,
) -> Int {
  adjustment = adjustments.get(at) else return -1
  if adjustment.is_move() { return 1 }
  if is_moved_away(adjustments, adjustment.date, adjustment.key) { 0 } else { 2 }
}

// Whether one adjustment comes before another: by date, then by stage, and then as they're listed.
// Among a date's moves, that only decides which is named when several would stop an item.
pub spec fn precedes<K: Key + Copy, D: Ordered, C>(
  adjustments: Adjustments<K, D, C>,
  first: Int,
  second: Int,
) -> Bool {
  if not (0 <= first < adjustments.size() and 0 <= second < adjustments.size()) { return false }
  one = adjustments.date_of(first)
  other = adjustments.date_of(second)
  if one != other { return one < other }
  (stage(adjustments.ordinary, first), first) < (stage(adjustments.ordinary, second), second)
}

pub spec fn is_oldest_first<K: Key + Copy, D: Ordered, C>(
  adjustments: Adjustments<K, D, C>,
  order: [Size],
) -> Bool {
  (every at in order { at < adjustments.size() })
    and (every at in 0..adjustments.size() { order.has(at) })
    and every j in 0..order.size {
      every i in 0..j { precedes(adjustments, order[i], order[j]) }
    }
}

// Whether an earlier date left something under a key, and no date since has moved it away.
pub spec fn is_in_use<K: Key + Copy, D: Ordered, C>(
  adjustments: [Adjustment<K, D, C>],
  date: D,
  key: K,
) -> Bool {
  any use in adjustments {
    use.date < date
      and use.key_after() == key
      and (use.is_move() or not is_moved_away(adjustments, use.date, key))
      and every later in adjustments {
        if use.date < later.date < date { later.key != key or later.key_after() == key }
      }
  }
}

// Whether an adjustment counts as a merge for items that go backward. A rename does if its new key
// is in use and isn't moved away, since following that back could credit the whole to one of its
// parts. An absorption doesn't.
pub spec fn counts_as_merge_backward<K: Key + Copy, D: Ordered, C>(
  adjustments: [Adjustment<K, D, C>],
  at: Int,
) -> Bool {
  adjustment = adjustments.get(at) else return false
  match adjustment.move {
    :stays | :absorbed_by(_) => false
    :renamed_to(key) => key != adjustment.key
      and is_in_use(adjustments, adjustment.date, key)
      and not is_moved_away(adjustments, adjustment.date, key)
    :merged_into(key) => key != adjustment.key
  }
}
