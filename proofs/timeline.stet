// The terms that the timeline's helpers and invariants are described in.
part of timeline

// Whether these are all of the positions, by date and then as they're listed.
spec fn is_by_date<K, D: Ordered, C>(adjustments: [Adjustment<K, D, C>], order: [Size]) -> Bool {
  (every at in order { at < adjustments.size })
    and (every at in 0..adjustments.size { order.has(at) })
    and every j in 0..order.size {
      every i in 0..j {
        adjustments[order[i]].date < adjustments[order[j]].date
          or (adjustments[order[i]].date == adjustments[order[j]].date and order[i] < order[j])
      }
    }
}

// Whether these are the positions of the adjustments with this date, once each.
spec fn is_day<K, D: Ordered, C>(adjustments: [Adjustment<K, D, C>], day: [Size], date: D) -> Bool {
  (every at in day { at < adjustments.size and adjustments[at].date == date })
    and (every at, adjustment in adjustments { adjustment.date != date or day.has(at) })
    and every j in 0..day.size {
      every i in 0..j { day[i] < day[j] }
    }
}

proof fn run_is_day<K, D: Ordered, C>(
  adjustments: [Adjustment<K, D, C>],
  order: [Size],
  start: Int,
  end: Int,
) {
  require is_by_date(adjustments, order), 0 <= start < end <= order.size

  spec date = adjustments[order[end - 1]].date

  require adjustments[order[start]].date == date
  require start == 0 or adjustments[order[start - 1]].date != date
  require end == order.size or adjustments[order[end]].date != date

  claim is_day(adjustments, order[start..end], date)
}

spec fn are_in_use<K: Key + Copy, D: Ordered, C>(
  keys: Set<K>,
  adjustments: [Adjustment<K, D, C>],
  date: D,
) -> Bool {
  every key: K { keys.has(key) == is_in_use(adjustments, date, key) }
}

// Whether a key is in use at the end of a date.
spec fn is_left_in_use<K: Key + Copy, D: Ordered, C>(
  adjustments: [Adjustment<K, D, C>],
  date: D,
  key: K,
) -> Bool {
  is_kept = not is_moved_away(adjustments, date, key)
  (is_kept and is_in_use(adjustments, date, key)) or any use in adjustments {
    use.date == date and use.key_after() == key and (use.is_move() or is_kept)
  }
}

proof fn uses_carry_over<K: Key + Copy, D: Ordered, C>(
  keys: Set<K>,
  adjustments: [Adjustment<K, D, C>],
  date: D,
  next_date: D,
) {
  require date < next_date, every other in adjustments { not (date < other.date < next_date) }
  require every key: K { keys.has(key) == is_left_in_use(adjustments, date, key) }
  claim are_in_use(keys, adjustments, next_date)
}

spec fn moves_from<K: Key + Copy, D, C>(
  adjustments: [Adjustment<K, D, C>],
  at: Int,
  key: K,
) -> Bool {
  adjustments.get(at) is some(move) and move.is_move() and move.key == key
}

spec fn renames_to<K: Key + Copy, D, C>(
  adjustments: [Adjustment<K, D, C>],
  at: Int,
  key: K,
) -> Bool {
  adjustments.get(at) is some(move) and move.is_rename() and move.key_after() == key
}

spec fn merges_into<K: Key + Copy, D, C>(
  adjustments: [Adjustment<K, D, C>],
  at: Int,
  key: K,
) -> Bool {
  adjustments.get(at) is some(move)
    and move.is_declared_merge()
    and not move.is_absorption()
    and move.key_after() == key
}

// Whether it's an absorption by this key, of one of those that are moved twice.
spec fn clashes_into<K: Key + Copy, D, C>(
  adjustments: [Adjustment<K, D, C>],
  at: Int,
  key: K,
  moved_twice: Set<K>,
) -> Bool {
  adjustments.get(at) is some(move)
    and move.is_absorption()
    and move.key_after() == key
    and moved_twice.has(move.key)
}

// Whether the sets have the keys that the first few of a day's adjustments name. Absorptions that
// clash are added last, so they have an end of their own.
spec fn Moves.are_of<K: Key + Copy, D, C>(
  self,
  adjustments: [Adjustment<K, D, C>],
  day: [Size],
  end: Int,
  clashes_end: Int,
) -> Bool {
  0 <= clashes_end <= end <= day.size
    and (every key: K {
      @away.has(key) == any n in 0..end {
        moves_from(adjustments, day[n], key) and not renames_to(adjustments, day[n], key)
      }
    })
    and (every key: K {
      @to_itself.has(key) == any n in 0..end {
        moves_from(adjustments, day[n], key) and renames_to(adjustments, day[n], key)
      }
    })
    and (every key: K {
      @renamed_to.has(key) == any n in 0..end { renames_to(adjustments, day[n], key) }
    })
    and (every key: K {
      @barred_by_merge.has(key)
        == ((any n in 0..end { merges_into(adjustments, day[n], key) })
          or any n in 0..clashes_end { clashes_into(adjustments, day[n], key, @moved_twice) })
    })
    and (every key: K {
      @moved_twice.has(key) == any j in 0..end {
        moves_from(adjustments, day[j], key)
          and any i in 0..j { moves_from(adjustments, day[i], key) }
      }
    })
    and every key: K {
      @renamed_to_twice.has(key) == any j in 0..end {
        renames_to(adjustments, day[j], key)
          and any i in 0..j { renames_to(adjustments, day[i], key) }
      }
    }
}

proof fn role_is_right<K: Key + Copy, D: Ordered, C>(
  moves: Moves<K>,
  in_use: Set<K>,
  adjustments: [Adjustment<K, D, C>],
  day: [Size],
  at: Size,
) {
  require at < adjustments.size

  spec own = adjustments[at]

  require is_day(adjustments, day, own.date), moves.are_of(adjustments, day, day.size, day.size)
  require are_in_use(in_use, adjustments, own.date)

  claim role_of(own, moves.around(own), in_use).is_right(adjustments, at)

  prove every key: K {
    moves.away.has(key) == is_moved_away(adjustments, own.date, key)
  }

  prove every n in day {
    if adjustments[n].is_absorption() {
      moves.moved_twice.has(adjustments[n].key) == clashes(adjustments, n)
    }
  }

  prove every key: K {
    moves.barred_by_merge.has(key) == is_barred_by_merge(adjustments, own.date, key)
  }

  prove every key: K {
    (moves.barred_by_merge.has(key) or moves.renamed_to.has(key))
      == is_moved_into(adjustments, own.date, key)
  }

  prove if own.is_move() {
    moves.moved_twice.has(own.key)
      == any n in day { n != at and moves_from(adjustments, n, own.key) }
  }

  prove if renames_to(adjustments, at, own.key_after()) {
    moves.renamed_to_twice.has(own.key_after())
      == any n in day { n != at and renames_to(adjustments, n, own.key_after()) }
  }

  prove role_of(own, moves.around(own), in_use).clashes == clashes(adjustments, at)
}
