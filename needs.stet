// Works out where the items go. The sweep skips the rest, so that changes which no item receives
// can't make `compose` fail or overflow.
part proofs/needs

import ./steps { Step, has_tie, is_tied }

// Where an item sets out: under this key, with this many steps between it and the target.
pub data Start<K> { key: K, distance: Size }

// Returns the positions of the starts at each distance, from 0 to the farthest.
pub fn by_distance<K>(starts: [Start<K>], farthest: Size) -> List<List<Size>> {
  require every start in starts { start.distance <= farthest }
  claim result.size == farthest + 1
  claim every group in result {
    every at in group { at < starts.size }
  }

  claim are_grouped(starts, result)

  var groups = List.filled(farthest + 1, List<Size>())
  for at, start in starts { groups[start.distance].push(at) }

  // This is proved too, but only a test lets `sweep.routes` rely on it for any caller's `compose`.
  if not groups.all(group => group.all(at => at < starts.size)) { never }
  groups
}

// What the items need of each step.
pub data Needs<K: Key> {
  // Whether some item comes to the ordinary step at each distance.
  reached: List<Bool>,
  // Each general step's distance, with each key under which it spares some item.
  spared: Set<(Int, K)>,
}

// Follows the items' keys inward, from the farthest step. `groups` is what `by_distance` returns.
pub fn needs_of<K: Key + Copy + Owned, D: Ordered, C>(
  starts: [Start<K>],
  groups: [List<Size>],
  outward: [Step<K, D, C>],
) -> Needs<K> {
  require groups.size == outward.size + 1
  require every group in groups {
    every at in group { at < starts.size }
  }

  spec lists_agree = are_grouped(starts, groups)

  claim result.reached.size == outward.size
  claim if lists_agree {
    every n in 0..outward.size { result.reached[n] == is_reached(starts, outward, n) }
  }

  claim if lists_agree {
    every n in 0..outward.size {
      every key: K {
        result.spared.has((n, key)) == is_spared(starts, outward, n, key)
      }
    }
  }

  var reached = List.filled(outward.size, false), held = Set<K>(), spared = Set<(Int, K)>()

  // The keys of the items that have moved on this date, which pass the rest of its moves.
  var moved = List<K>()
  for distance, step in reverse outward {
    invariant if lists_agree {
      every key: K {
        held.has(key) == is_carried_in(starts, outward, distance, key)
      }
    }

    invariant if lists_agree {
      every key: K {
        moved.has(key)
          == (has_tie(outward, distance) and is_moved_to(starts, outward, distance, key))
      }
    }

    invariant if lists_agree {
      every n in distance..outward.size { reached[n] == is_reached(starts, outward, n) }
    }

    invariant if lists_agree {
      every n in 0..outward.size {
        every key: K {
          spared.has((n, key)) == (n >= distance and is_spared(starts, outward, n, key))
        }
      }
    }

    group = groups[distance + 1]
    spec carried_in = held
    for done, at in group {
      invariant if lists_agree {
        every key: K {
          held.has(key) == (carried_in.has(key) or any n in 0..done { starts[group[n]].key == key })
        }
      }

      held.add(starts[at].key)
    }

    prove if lists_agree {
      every key: K { held.has(key) == is_held(starts, outward, distance + 1, key) }
    }

    match step.action {
      :ordinary(passage) => {
        reached[distance] = passage.acts() and held.swap_remove(passage.from)
        if passage.takes_over { held.swap_remove(passage.to) }
        if reached[distance] and passage.outcome is :carries { moved.push(passage.to) }
      }
      :general(change, spares) => {
        passing = note_spared(edit spared, distance, spares, held)
        if change is none { held = passing }
      }
    }

    if not is_tied(outward, distance) {
      held.extend(moved)
      moved.clear()
    }
  }

  Needs { reached, spared }
}

// Returns those of a general step's spared keys that are held, and adds them to `spared`.
fn note_spared<K: Key + Copy + Owned>(
  edit spared: Set<(Int, K)>,
  distance: Int,
  spares: [K],
  held: Set<K>,
) -> Set<K> {
  claim every key: K { result.has(key) == (spares.has(key) and held.has(key)) }
  claim every n: Int {
    every key: K {
      spared.has((n, key)) == ((old spared).has((n, key)) or (n == distance and result.has(key)))
    }
  }

  var passing = Set<K>()
  for done, key in spares {
    invariant every other: K {
      passing.has(other) == (spares[..done].has(other) and held.has(other))
    }

    if held.has(key) {
      passing.add(key)
      spared.add((distance, key))
    }
  }

  passing
}
