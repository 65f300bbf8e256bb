// Puts the adjustments in order, and works out how each relates to the others on its date.
import ./history { Adjustment, Stage }

// What the other adjustments mean for one of them.
pub data Role {
  stage: Stage = :after_moves,
  clashes: Bool = false,
  // Whether it counts as a merge for items that go backward.
  joins: Bool = false,
  // These are about the moves on its own date.
  is_old_key_moved_into: Bool = false,
  is_new_key_moved_away: Bool = false,
  is_new_key_merged_into: Bool = false,
}

// The adjustments' positions, oldest first, and the role of the adjustment at each position.
pub data Timeline { order: List<Size>, roles: List<Role> }

pub fn of<K: Key + Copy, D: Ordered + Copy, C>(adjustments: [Adjustment<K, D, C>]) -> Timeline {
  var order = List.filled_by(adjustments.size, at => Size(at))
  order.sort_by(at => adjustments[at].date)
  if not order.all(at => at < adjustments.size) { never }
  roles = roles_of(adjustments, order)
  order.sort_by(at => (adjustments[at].date, Int(roles[at].stage)))

  // This is proved too, but only a test lets `steps.around` rely on it for any caller's `reverse`.
  if not order.all(at => at < adjustments.size) { never }
  Timeline { order, roles }
}

fn roles_of<K: Key + Copy, D: Ordered + Copy, C>(
  adjustments: [Adjustment<K, D, C>],
  by_date: [Size],
) -> List<Role> {
  require every at in by_date { at < adjustments.size }

  var roles = List.filled(adjustments.size, Role {}), in_use = Set<K>()
  for day in by_date.chunks_by(at => adjustments[at].date) {
    // It's much quicker not to build sets for a date that has just one adjustment.
    if day is [at] {
      roles[at] = lone_role(adjustments[at], in_use)
      if roles[at].stage == :moves { in_use.swap_remove(adjustments[at].key) }
      in_use.add(adjustments[at].new_key())
      continue
    }

    moves = Moves.of(adjustments, day)
    for at in day { roles[at] = moves.role_of(adjustments[at], in_use) }
    for key in moves.away { in_use.swap_remove(key) }
    for at in day {
      if roles[at].stage != :before_moves { in_use.add(adjustments[at].new_key()) }
    }
  }

  roles
}

fn lone_role<K: Key + Copy, D, C>(adjustment: Adjustment<K, D, C>, in_use: Set<K>) -> Role {
  new_key = adjustment.new_key()
  if new_key == adjustment.key { return Role {} }
  is_merge = adjustment.move is :merged_into(_)
  Role { stage: :moves, joins: is_merge or in_use.has(new_key), is_new_key_merged_into: is_merge }
}

// The keys that one date's moves name.
type Moves<K: Key> {
  away: Set<K> = Set(),
  away_twice: Set<K> = Set(),
  renamed_to: Set<K> = Set(),
  renamed_to_twice: Set<K> = Set(),
  merged_into: Set<K> = Set(),
}

fn Moves.of<K: Key + Copy, D, C>(adjustments: [Adjustment<K, D, C>], day: [Size]) -> Moves<K> {
  require every at in day { at < adjustments.size }

  var moves = Moves<K> {}
  for at in day {
    adjustment = adjustments[at]
    new_key = adjustment.new_key()
    if new_key == adjustment.key { continue }
    if not moves.away.add(adjustment.key) { moves.away_twice.add(adjustment.key) }
    if adjustment.move is :merged_into(_) {
      moves.merged_into.add(new_key)
    } else if not moves.renamed_to.add(new_key) {
      moves.renamed_to_twice.add(new_key)
    }
  }

  moves
}

// The adjustment has these moves' date, and `in_use` has the keys that earlier dates left in use.
fn Moves.role_of<K: Key + Copy, D, C>(
  self,
  adjustment: Adjustment<K, D, C>,
  in_use: Set<K>,
) -> Role {
  key = adjustment.key
  new_key = adjustment.new_key()
  if new_key == key {
    return Role { stage: if @away.has(key) { :before_moves } else { :after_moves } }
  }

  is_rename = adjustment.move is :renamed_to(_)
  is_new_key_moved_away = @away.has(new_key)
  Role {
    stage: :moves,
    clashes: @away_twice.has(key) or (is_rename and @renamed_to_twice.has(new_key)),
    joins: not is_rename or (not is_new_key_moved_away and in_use.has(new_key)),
    is_old_key_moved_into: @renamed_to.has(key) or @merged_into.has(key),
    is_new_key_moved_away,
    is_new_key_merged_into: @merged_into.has(new_key),
  }
}
