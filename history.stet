// The caller's adjustments, and the order that they happened in.

// Something that happened to a key.
pub data Adjustment<K, D, C> {
  key: K,
  // The first date in the new terms. An item or a target with this date already reflects it.
  date: D,
  // What happens to a value. If it's none, values stay as they are.
  change: C? = none,
  move: Move<K> = :stays,
}

// What becomes of an adjustment's key. A rename is to a key that wasn't in use, so it can be
// followed backward. A merge is into a key that stands for other things too, so it can't.
pub type Move<K> = stays | renamed_to(K) | merged_into(K)

// Returns the key that's used from the adjustment's date on.
pub fn Adjustment.new_key<K: Copy, D, C>(self) -> K {
  match @move {
    :stays => @key
    :renamed_to(key) | :merged_into(key) => key
  }
}

// Returns the adjustments' positions, oldest first. Those with one date stay as they were listed.
pub fn oldest_first<K, D: Ordered + Copy, C>(adjustments: [Adjustment<K, D, C>]) -> List<Size> {
  var positions = List.filled_by(adjustments.size, at => Size(at))
  positions.sort_by(at => adjustments[at].date)
  positions
}

// Returns whether each adjustment joins its key to another. A rename counts if earlier adjustments
// left its new key in use, since following that back would credit the whole to one of its parts.
pub fn merges<K: Key + Copy, D, C>(
  adjustments: [Adjustment<K, D, C>],
  order: [Size],
) -> List<Bool> {
  var is_merge = List.filled(adjustments.size, false), in_use = Set<K>()
  for at in order {
    adjustment = adjustments[at]
    new_key = adjustment.new_key()
    if new_key != adjustment.key {
      is_merge[at] = adjustment.move is :merged_into(_) or in_use.has(new_key)
      in_use.swap_remove(adjustment.key)
    }

    in_use.add(new_key)
  }

  is_merge
}
