// Puts the adjustments in order, and works out how each relates to the others on its date.
part proofs/timeline

import ./history {
  Adjustment, Adjustments, clashes, counts_as_merge_backward, is_in_use, is_moved_away,
  is_moved_from, is_moved_into, is_oldest_first, is_passable, stage,
}

// The parts of a date, in the order that they happen.
pub type Stage = before_moves | moves | after_moves

// What the other adjustments mean for one of them.
pub data Role {
  stage: Stage = :after_moves,
  clashes: Bool = false,
  counts_as_merge_backward: Bool = false,
  // Whether it carries items to another key, and strands those that were there. It does unless
  // they have a move of their own on its date or, going forward, it's a declared merge.
  takes_over_forward: Bool = false,
  takes_over_backward: Bool = false,
  // Whether it's a rename to a key that a merge of its date bars, so that no item follows it back.
  yields_to_merge: Bool = false,
}

pub spec fn Role.is_right<K: Key + Copy, D: Ordered, C>(
  self,
  adjustments: [Adjustment<K, D, C>],
  at: Int,
) -> Bool {
  own = adjustments.get(at) else return false
  changes_key = own.key_after() != own.key
  Int(@stage) == stage(adjustments, at)
    and @clashes == clashes(adjustments, at)
    and @counts_as_merge_backward == counts_as_merge_backward(adjustments, at)
    and @takes_over_forward
      == (changes_key
        and own.is_rename()
        and not is_moved_from(adjustments, own.date, own.key_after()))
    and @takes_over_backward == (changes_key and not is_moved_into(adjustments, own.date, own.key))
    and @yields_to_merge
      == (own.is_rename() and is_barred_by_merge(adjustments, own.date, own.key_after()))
}

// Whether a merge of this date stops an item that goes backward under this key. An unmarked one
// does, and so does an absorption that clashes.
pub spec fn is_barred_by_merge<K: Key + Copy, D: Ordered, C>(
  adjustments: [Adjustment<K, D, C>],
  date: D,
  key: K,
) -> Bool {
  any at, move in adjustments {
    move.date == date
      and move.is_declared_merge()
      and move.key_after() == key
      and not is_passable(adjustments, at)
  }
}

// All the adjustments' positions, oldest first, and the role of each ordinary one.
pub data Timeline { order: List<Size>, roles: List<Role> }

pub fn of<K: Key + Copy, D: Ordered + Copy, C>(adjustments: Adjustments<K, D, C>) -> Timeline {
  claim every at in result.order { at < adjustments.ordinary.size + adjustments.general.size }
  claim is_oldest_first(adjustments, result.order)
  claim result.roles.size == adjustments.ordinary.size
  claim every at, role in result.roles { role.is_right(adjustments.ordinary, at) }

  ordinary = adjustments.ordinary
  var by_date = List.filled_by(ordinary.size, at => Size(at))
  by_date.sort_by(at => ordinary[at].date)
  prove is_by_date(ordinary, by_date)
  roles = roles_of(ordinary, by_date)

  // A general adjustment has no role, and comes before its date's stages.
  ranks: List<(D, Int)> = List.filled_by(
    ordinary.size,
    at => (ordinary[at].date, Int(roles[at].stage)),
  ) + adjustments.general.map(general => (general.date, -1))
  prove every at, rank in ranks {
    identical(rank.0, adjustments.date_of(at)) and rank.1 == stage(ordinary, at)
  }

  var order = by_date + List.filled_by(adjustments.general.size, n => Size(ordinary.size + n))
  order.sort_by(at => ranks[at])

  // This is proved too, but only a test lets `steps.around` rely on it for any caller's `reverse`.
  if not order.all(at => at < ordinary.size + adjustments.general.size) { never }
  Timeline { order, roles }
}

// Returns each adjustment's role, given their positions in order of date.
fn roles_of<K: Key + Copy, D: Ordered + Copy, C>(
  adjustments: [Adjustment<K, D, C>],
  by_date: [Size],
) -> List<Role> {
  proved require every at in by_date { at < adjustments.size }

  spec is_sorted = is_by_date(adjustments, by_date)

  claim result.size == adjustments.size
  claim if is_sorted {
    every at, role in result { role.is_right(adjustments, at) }
  }

  var roles = List.filled(adjustments.size, Role {}), in_use = Set<K>(), start: Size = 0
  for last, at in by_date {
    invariant last == by_date.size
      or adjustments[by_date[start]].date == adjustments[by_date[last]].date
    invariant last < by_date.size or start == last
    invariant 0 == start
      or start == by_date.size
      or adjustments[by_date[start - 1]].date != adjustments[by_date[start]].date
    invariant if is_sorted and start < by_date.size {
      are_in_use(in_use, adjustments, adjustments[by_date[start]].date)
    }

    invariant if is_sorted {
      every n in 0..start { roles[by_date[n]].is_right(adjustments, by_date[n]) }
    }

    if by_date.get(last + 1) is some(next) and adjustments[next].date == adjustments[at].date {
      continue
    }

    day = by_date[start..last + 1]
    spec date = adjustments[at].date
    prove if is_sorted { is_day(adjustments, day, date) } by {
      run_is_day(adjustments, by_date, start, last + 1)
    }

    add_day(edit roles, edit in_use, adjustments, day)
    proof if is_sorted and last + 1 < by_date.size {
      uses_carry_over(in_use, adjustments, date, adjustments[by_date[last + 1]].date)
    }

    start = last + 1
  }

  roles
}

// Fills in the roles of one date's adjustments, and brings the keys in use up to its end.
fn add_day<K: Key + Copy, D: Ordered + Copy, C>(
  edit roles: [Role],
  edit in_use: Set<K>,
  adjustments: [Adjustment<K, D, C>],
  day: [Size],
) {
  from adjustments
  proved require roles.size == adjustments.size,
    not day.is_empty(),
    every at in day { at < adjustments.size }

  spec date = adjustments[day[0]].date
  spec is_ready = is_day(adjustments, day, date) and are_in_use(old in_use, adjustments, date)

  claim every at in 0..roles.size { day.has(at) or roles[at] == (old roles)[at] }
  claim if is_ready {
    every at in day { roles[at].is_right(adjustments, at) }
  }

  claim if is_ready {
    every key: K { in_use.has(key) == is_left_in_use(adjustments, date, key) }
  }

  // It's much quicker not to build sets for a date that has just one adjustment.
  if day is [at] {
    roles[at] = role_of(adjustments[at], OtherMoves {}, in_use)
    if roles[at].stage == :moves { in_use.swap_remove(adjustments[at].key) }
    in_use.add(adjustments[at].new_key())
    return
  }

  moves = Moves.of(adjustments, day)
  for done, at in day {
    invariant if is_ready {
      every n in 0..done { roles[day[n]].is_right(adjustments, day[n]) }
    }

    roles[at] = role_of(adjustments[at], moves.around(adjustments[at]), in_use)
    proof if is_ready { role_is_right(moves, in_use, adjustments, day, at) }
  }

  for key in moves.away {
    invariant every other: K {
      in_use.has(other)
        == ((old in_use).has(other) and (_rest.has(other) or not moves.away.has(other)))
    }

    in_use.swap_remove(key)
  }

  spec kept = in_use
  for done, at in day {
    invariant every key: K {
      in_use.has(key)
        == (kept.has(key) or any n in 0..done {
          roles[day[n]].stage != :before_moves and adjustments[day[n]].key_after() == key
        })
    }

    if roles[at].stage != :before_moves { in_use.add(adjustments[at].new_key()) }
  }
}

// What the other moves of an adjustment's date do, so far as that bears on its role.
data OtherMoves {
  clash: Bool = false,
  // Whether an item that goes backward under its old key meets one of them.
  refill_old_key: Bool = false,
  // Whether they move its new key to another, move that key to itself, or bar it by a merge.
  vacate_new_key: Bool = false,
  keep_new_key: Bool = false,
  bar_new_key: Bool = false,
}

// `in_use` has the keys that earlier dates left in use.
fn role_of<K: Key + Copy, D, C>(
  adjustment: Adjustment<K, D, C>,
  others: OtherMoves,
  in_use: Set<K>,
) -> Role {
  kind = adjustment.kind()
  if kind == :no_move {
    return Role { stage: if others.vacate_new_key { :before_moves } else { :after_moves } }
  }

  new_key = adjustment.new_key()
  changes_key = new_key != adjustment.key

  // Only the caller's word makes a merge going forward. A rename onto a key that isn't vacated may
  // be reusing it.
  may_displace = kind == :rename and changes_key and not others.vacate_new_key
  Role {
    stage: :moves,
    clashes: others.clash,
    counts_as_merge_backward: kind == :merge or (may_displace and in_use.has(new_key)),
    takes_over_forward: may_displace and not others.keep_new_key,
    takes_over_backward: changes_key and not others.refill_old_key,
    yields_to_merge: kind == :rename and others.bar_new_key,
  }
}

// The keys that one date's moves name.
type Moves<K: Key> {
  away: Set<K> = Set(),
  to_itself: Set<K> = Set(),
  moved_twice: Set<K> = Set(),
  renamed_to: Set<K> = Set(),
  renamed_to_twice: Set<K> = Set(),
  // The keys that an unmarked merge, or an absorption that clashes, is into.
  barred_by_merge: Set<K> = Set(),
}

fn Moves.of<K: Key + Copy, D, C>(adjustments: [Adjustment<K, D, C>], day: [Size]) -> Moves<K> {
  proved require every at in day { at < adjustments.size }
  claim result.are_of(adjustments, day, day.size, day.size)

  var moves = Moves<K> {}
  for done, at in day {
    invariant moves.are_of(adjustments, day, done, 0)

    adjustment = adjustments[at]
    kind = adjustment.kind()
    if kind == :no_move { continue }
    key = adjustment.key
    new_key = adjustment.new_key()
    is_first_move = if new_key == key {
      moves.to_itself.add(key) and not moves.away.has(key)
    } else {
      moves.away.add(key) and not moves.to_itself.has(key)
    }

    if not is_first_move { moves.moved_twice.add(key) }
    if kind == :merge {
      moves.barred_by_merge.add(new_key)
    } else if kind == :rename and not moves.renamed_to.add(new_key) {
      moves.renamed_to_twice.add(new_key)
    }
  }

  // Only now is it known which absorptions clash.
  for done, at in day {
    invariant moves.are_of(adjustments, day, day.size, done)

    adjustment = adjustments[at]
    if adjustment.kind() == :absorption and moves.moved_twice.has(adjustment.key) {
      moves.barred_by_merge.add(adjustment.new_key())
    }
  }

  moves
}

// The adjustment has these moves' date.
fn Moves.around<K: Key + Copy, D, C>(self, adjustment: Adjustment<K, D, C>) -> OtherMoves {
  key = adjustment.key
  kind = adjustment.kind()
  if kind == :no_move { return OtherMoves { vacate_new_key: @away.has(key) } }
  clash = @moved_twice.has(key)
  refill_old_key = @renamed_to.has(key) or @barred_by_merge.has(key)
  if kind != :rename { return OtherMoves { clash, refill_old_key } }
  new_key = adjustment.new_key()
  OtherMoves {
    clash: clash or @renamed_to_twice.has(new_key),
    refill_old_key,
    vacate_new_key: @away.has(new_key),
    keep_new_key: @to_itself.has(new_key),
    bar_new_key: @barred_by_merge.has(new_key),
  }
}
