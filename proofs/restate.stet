part of restate

// Whether the steps are all on one side of the target, and never get nearer to it.
spec fn leads_away<K, D: Ordered, C>(outward: [Step<K, D, C>], target: D) -> Bool {
  every j, far in outward {
    every i in 0..j {
      far.date <= outward[i].date <= target or target < outward[i].date <= far.date
    }
  }
}

proof fn way_is_on_one_side<K: Copy, D: Ordered + Copy, C: Copy>(
  sides: Sides<K, D, C>,
  start: D,
  target: D,
) {
  require every step in sides.past { step.date <= target }
  require every step in sides.future { step.date > target }

  spec side = if start <= target { sides.past } else { sides.future }
  claim identical(
    way(sides, start, target),
    side.filter(step => is_between(step.date, start, target)),
  )
}
