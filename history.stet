// The caller's adjustments, and the order that they happened in.

// Something that happened to a key.
pub data Adjustment<K, D, C> {
  key: K,
  // The first date in the new terms. An item or a target with this date already reflects it.
  date: D,
  // What happens to a value. If it's none, values stay as they are.
  change: C? = none,
}

// Returns the adjustments' positions, oldest first. Those with one date stay as they were listed.
pub fn order<K, D: Ordered + Copy, C>(adjustments: [Adjustment<K, D, C>]) -> List<Size> {
  var positions = List.filled_by(adjustments.size, at => Size(at))
  positions.sort_by(at => adjustments[at].date)
  positions
}
