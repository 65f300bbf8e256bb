// The terms that say how an answer is made from the items' routes.
part of restate

// Whether it lists just the first `end` of this many items, once each and in order.
spec fn Restatement.lists_first(self, end: Int, count: Int) -> Bool {
  (every done in @restated { done.item < end })
    and (every stuck in @stranded { stuck.item < end })
    and @keeps_order()
    and every at in 0..count {
      @times_listed(at) == if at < end { 1 } else { 0 }
    }
}

spec fn Restatement.has_fates_of<K: Key + Copy + Owned, V, C: Copy + Owned>(
  self,
  routes: [Route<K, C>],
) -> Bool {
  (every done in @restated {
    done.item < routes.size and done.is_right(routes[done.item].fate())
  })
    and every stuck in @stranded {
      stuck.item < routes.size and stuck.is_right(routes[stuck.item].fate())
    }
}

// Whether each item whose route has no change keeps its value. This is kept apart from
// `has_values_of`, since a claim that names `apply` says nothing when that has side effects.
spec fn Restatement.keeps_values_without_change<K: Owned, V, D, C: Owned>(
  self,
  items: [Item<K, D, V>],
  routes: [Route<K, C>],
) -> Bool {
  every done in @restated {
    done.item < min(items.size, routes.size)
      and if routes[done.item] is :open(arrival) and arrival.change is none {
        identical(done.value, items[done.item].value)
      }
  }
}

// Whether each item whose route has a change has had that applied to its value.
spec fn Restatement.has_values_of<K: Owned, V: Copy + Owned, D, C: Owned, E>(
  self,
  items: [Item<K, D, V>],
  routes: [Route<K, C>],
  apply: fn(V, C) -> V fails E,
) -> Bool {
  every done in @restated {
    done.item < min(items.size, routes.size)
      and if routes[done.item] is :open(arrival) and arrival.change is some(change) {
        identical(applied(items[done.item].value, change.value, apply), some(done.value))
      }
  }
}

// Whether `apply` gives no answer for this value and the route's change.
spec fn defeats_apply<K: Owned, V: Copy + Owned, C: Owned, E>(
  route: Route<K, C>,
  value: V,
  apply: fn(V, C) -> V fails E,
) -> Bool {
  route is :open(arrival)
    and arrival.change is some(change)
    and applied(value, change.value, apply) is none
}
