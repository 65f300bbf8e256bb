// What it means to compose some changes in order. Only claims use this.

// Whether `compose` can make this change from these, without reordering them. Unless they may be
// regrouped, three changes are composed as `compose(a, compose(b, c))`.
pub spec fn is_composite<C: Copy + Owned, E>(
  whole: C,
  changes: [C],
  may_regroup: Bool,
  compose: fn(C, C) -> C fails E,
) -> Bool {
  opaque

  decreases changes.size

  if changes.size == 1 { return identical(whole, changes[0]) }
  any cut in 1..changes.size {
    (cut == 1 or may_regroup) and any first: C {
      any second: C {
        is_composite(first, changes[..cut], may_regroup, compose)
          and is_composite(second, changes[cut..], may_regroup, compose)
          and compose(first, second) returns both
          and identical(both, whole)
      }
    }
  }
}

// The same, where none stands for no changes.
pub spec fn is_total<C: Copy + Owned, E>(
  total: Frozen<C>?,
  changes: [C],
  may_regroup: Bool,
  compose: fn(C, C) -> C fails E,
) -> Bool {
  whole = total else return changes.is_empty()
  not changes.is_empty() and is_composite(whole.value, changes, may_regroup, compose)
}

// Whether `compose` fails, panics or doesn't end at some point, in some such grouping of these
// changes.
pub spec fn can_defeat<C: Copy + Owned, E>(
  changes: [C],
  may_regroup: Bool,
  compose: fn(C, C) -> C fails E,
) -> Bool {
  opaque

  decreases changes.size

  any cut in 1..changes.size {
    (cut == 1 or may_regroup)
      and (can_defeat(changes[..cut], may_regroup, compose)
        or can_defeat(changes[cut..], may_regroup, compose)
        or any first: C {
          any second: C {
            is_composite(first, changes[..cut], may_regroup, compose)
              and is_composite(second, changes[cut..], may_regroup, compose)
              and not (compose(first, second) returns _)
          }
        })
  }
}

// Unless they may be regrouped, some changes have only one composite.
pub proof fn composite_is_unique<C: Copy + Owned, E>(changes: [C], compose: fn(C, C) -> C fails E) {
  claim every one: C {
    every other: C {
      if is_composite(one, changes, false, compose)
          and is_composite(other, changes, false, compose) {
        identical(one, other)
      }
    }
  }

  if changes.size > 1 {
    composite_is_unique(changes[..1], compose)
    composite_is_unique(changes[1..], compose)
  }
}

// What comes of composing the totals of two runs of changes.
pub proof fn totals_join<C: Copy + Owned, E>(
  first: Frozen<C>,
  earlier: [C],
  second: Frozen<C>,
  later: [C],
  may_regroup: Bool,
  compose: fn(C, C) -> C fails E,
) {
  claim if (earlier.size == 1 or may_regroup)
      and is_total(first, earlier, may_regroup, compose)
      and is_total(second, later, may_regroup, compose) {
    if compose(first.value, second.value) returns both {
      is_composite(both, earlier + later, may_regroup, compose)
    } else {
      can_defeat(earlier + later, may_regroup, compose)
    }
  }

  prove identical((earlier + later)[earlier.size..], later)
}

pub proof fn defeat_spreads<C: Copy + Owned, E>(
  earlier: [C],
  later: [C],
  may_regroup: Bool,
  compose: fn(C, C) -> C fails E,
) {
  claim if (earlier.size == 1 or may_regroup)
      and (can_defeat(earlier, may_regroup, compose) or can_defeat(later, may_regroup, compose)) {
    can_defeat(earlier + later, may_regroup, compose)
  }

  prove identical((earlier + later)[earlier.size..], later)
}
