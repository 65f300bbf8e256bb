// Turns the adjustments on each side of the target into steps toward it. After that, the past and
// the future are treated alike.
import ./history {
  Adjustment, Adjustments, Reason, clashes, counts_as_merge_backward, is_moved_from, is_moved_into,
  is_oldest_first, precedes,
}
import ./journey { Fate }
import ./timeline { Role, is_barred_by_merge }

// An adjustment, as it's met by an item on its way to the target.
pub data Step<K, D, C> { adjustment: Size, date: D, action: Action<K, C> }

// A general action has its change, which is none if it can't be reversed, and the keys it spares.
pub type Action<K, C> = ordinary(Passage<K, C>) | general(C?, List<K>)

// What an ordinary step does.
pub data Passage<K, C> {
  from: K,
  to: K,
  // A move may be of a key to itself, so `from` and `to` don't show this.
  is_move: Bool,
  change: C?,
  outcome: Outcome,
  // Whether the step takes over `to`, which is another key, and so strands any item that has it.
  takes_over: Bool,
}

// What an ordinary step does to an item whose key is `from`.
pub type Outcome =
  | carries
  | refuses(Reason)
  // It absorbed another key into the item's, so it happened to the other line.
  | absorbs_another
  // It's a rename, and a merge of the same date will stop the item.
  | yields_to_merge

// Whether the step either carries that item or refuses it. Otherwise the item goes on as it was.
pub fn Passage.acts(self) -> Bool { @outcome is :carries | :refuses(_) }

// Whether both are moves of one date. An item takes at most one step in a run of those.
pub fn Step.is_tied_to<K: Key, D: Ordered, C>(self, other: Step<K, D, C>) -> Bool {
  @date == other.date and @is_move() and other.is_move()
}

fn Step.is_move<K: Key, D, C>(self) -> Bool { @action is :ordinary(passage) and passage.is_move }

// Whether the step at this distance is tied to the next one nearer to the target.
pub spec fn has_tie<K: Key, D: Ordered, C>(outward: [Step<K, D, C>], distance: Int) -> Bool {
  0 < distance < outward.size and outward[distance].is_tied_to(outward[distance - 1])
}

pub fn is_tied<K: Key, D: Ordered, C>(outward: [Step<K, D, C>], distance: Int) -> Bool {
  claim result == has_tie(outward, distance)

  0 < distance < outward.size and outward[distance].is_tied_to(outward[distance - 1])
}

// The steps on each side of a target, starting with the nearest to it.
pub data Sides<K, D, C> { past: List<Step<K, D, C>>, future: List<Step<K, D, C>> }

// Where the last step's run of tied steps begins. An item that takes it goes on from there.
pub spec fn run_start<K: Key, D: Ordered, C>(outward: [Step<K, D, C>]) -> Int {
  require not outward.is_empty()
  claim 0 <= result < outward.size

  last = outward.size - 1
  if has_tie(outward, last) { run_start(outward[..last]) } else { last }
}

// The fate of an item that has this key, and meets these steps from the last to the first.
pub spec fn fate<K: Key + Copy, D: Ordered, C: Copy>(
  outward: [Step<K, D, C>],
  key: K,
) -> Fate<K, C> {
  claim if result is :arrives(_, received, changes) { changes.size <= received.size }

  step = outward.last() else return :arrives(key, [], [])
  passage = match step.action {
    :ordinary(own) => own
    :general(change, spares) => {
      onward = fate(outward[..outward.size - 1], key)
      if spares.has(key) { return onward }
      if change is none { return :stops(step.adjustment, :irreversible) }
      return onward.preceded_by(step.adjustment, change)
    }
  }

  if key == passage.from and passage.acts() {
    if passage.outcome is :refuses(reason) { return :stops(step.adjustment, reason) }
    return fate(outward[..run_start(outward)], passage.to)
      .preceded_by(step.adjustment, passage.change)
  }

  if key == passage.to and passage.takes_over {
    :stops(step.adjustment, :key_reused)
  } else {
    fate(outward[..outward.size - 1], key)
  }
}

// Whether each side has a step for each of its adjustments and no others, in order.
pub spec fn Sides.are_for<K: Key + Copy, D: Ordered, C>(
  self,
  target: D,
  adjustments: Adjustments<K, D, C>,
) -> Bool {
  (every step in @past { step.date <= target and step.does(adjustments) })
    and (every step in @future { step.date > target and step.undoes(adjustments) })
    and (every at in 0..adjustments.size() {
      @past.any(step => step.adjustment == at) or @future.any(step => step.adjustment == at)
    })
    and (every j in 0..@past.size {
      every i in 0..j {
        precedes(adjustments, @past[j].adjustment, @past[i].adjustment)
      }
    })
    and every j in 0..@future.size {
      every i in 0..j {
        precedes(adjustments, @future[i].adjustment, @future[j].adjustment)
      }
    }
}

pub spec fn Step.does<K: Key + Copy, D: Ordered, C>(
  self,
  adjustments: Adjustments<K, D, C>,
) -> Bool {
  if adjustments.general_at(@adjustment) is some(general) {
    return identical(@date, general.date)
      and identical(@action, :general(general.change, general.spares))
  }

  source = adjustments.ordinary.get(@adjustment) else return false
  :ordinary(passage) = @action else return false
  identical(@date, source.date)
    and passage.from == source.key
    and passage.to == source.key_after()
    and passage.is_move == source.is_move()
    and identical(passage.change, source.change)
    and passage.outcome
      == (if clashes(adjustments.ordinary, @adjustment) { :refuses(:clash) } else { :carries })
    and passage.takes_over
      == (passage.to != passage.from
        and not source.is_declared_merge()
        and not is_moved_from(adjustments.ordinary, @date, passage.to))
}

pub spec fn Step.undoes<K: Key + Copy, D: Ordered, C>(
  self,
  adjustments: Adjustments<K, D, C>,
) -> Bool {
  if adjustments.general_at(@adjustment) is some(general) {
    return identical(@date, general.date)
      and @action is :general(_, spares)
      and identical(spares, general.spares)
  }

  source = adjustments.ordinary.get(@adjustment) else return false
  :ordinary(passage) = @action else return false
  unless_refused: Outcome = if source.is_absorption() {
    :absorbs_another
  } else if source.is_rename() and is_barred_by_merge(adjustments.ordinary, @date, passage.from) {
    :yields_to_merge
  } else {
    :carries
  }

  identical(@date, source.date)
    and passage.from == source.key_after()
    and passage.to == source.key
    and passage.is_move == source.is_move()
    and (passage.outcome is :refuses(_) or passage.outcome == unless_refused)
    and passage.takes_over
      == (passage.to != passage.from and not is_moved_into(adjustments.ordinary, @date, passage.to))
}

// Whether it has its adjustment's change reversed, and refuses an item only for cause. This is kept
// apart from `undoes`, since a claim that names `reverse` says nothing when that has side effects.
pub spec fn Step.reverses<K: Key + Copy, D: Ordered, C: Copy + Owned>(
  self,
  adjustments: Adjustments<K, D, C>,
  reverse: fn(C) -> C?,
) -> Bool {
  if adjustments.general_at(@adjustment) is some(general) {
    :general(inverse, _) = @action else return false
    if reverse(general.change) returns some(undone) { return identical(inverse, some(undone)) }
    return inverse is none
  }

  source = adjustments.ordinary.get(@adjustment) else return false
  :ordinary(passage) = @action else return false
  if clashes(adjustments.ordinary, @adjustment) { return passage.outcome == :refuses(:clash) }
  if source.is_absorption() { return passage.outcome is not :refuses(_) }
  if counts_as_merge_backward(adjustments.ordinary, @adjustment) {
    return passage.outcome == :refuses(:merged)
  }

  change = source.change else return passage.outcome is not :refuses(_) and passage.change is none
  if reverse(change) returns some(undone) {
    return passage.outcome is not :refuses(_) and identical(passage.change, some(undone))
  }

  passage.outcome == :refuses(:irreversible)
}

// Returns the steps on both sides of the target.
pub fn around<K: Key + Copy, D: Ordered + Copy, C: Copy + Owned>(
  target: D,
  adjustments: Adjustments<K, D, C>,
  reverse: fn(C) -> C?,
) -> Sides<K, D, C> {
  claim result.are_for(target, adjustments)
  claim every step in result.future { step.reverses(adjustments, reverse) }

  timeline.Timeline { order, roles } = timeline.of(adjustments)
  Sides {
    past: forward(adjustments, order, roles, target),
    future: backward(adjustments, order, roles, target, reverse),
  }
}

// Returns the steps that carry items forward, starting with the nearest to the target.
fn forward<K: Key + Copy, D: Ordered + Copy, C: Copy>(
  adjustments: Adjustments<K, D, C>,
  order: [Size],
  roles: [Role],
  target: D,
) -> List<Step<K, D, C>> {
  require roles.size == adjustments.ordinary.size
  require every at in order { at < adjustments.ordinary.size + adjustments.general.size }

  spec is_sorted = is_oldest_first(adjustments, order)

  claim if is_sorted {
    every step in result {
      at = step.adjustment
      at < adjustments.size()
        and adjustments.date_of(at) <= target
        and identical(step, step_forward(adjustments, roles, at))
    }
  }

  claim if is_sorted {
    every at in 0..adjustments.size() {
      if adjustments.date_of(at) <= target {
        any step in result { step.adjustment == at }
      }
    }
  }

  claim if is_sorted {
    every j in 0..result.size {
      every i in 0..j {
        precedes(adjustments, result[j].adjustment, result[i].adjustment)
      }
    }
  }

  order
    .filter(at => adjustments.date_at(at) <= target)
    .reversed()
    .map(at => step_forward(adjustments, roles, at))
}

// Returns the steps that carry items backward, starting with the nearest to the target.
fn backward<K: Key + Copy, D: Ordered + Copy, C: Copy + Owned>(
  adjustments: Adjustments<K, D, C>,
  order: [Size],
  roles: [Role],
  target: D,
  reverse: fn(C) -> C?,
) -> List<Step<K, D, C>> {
  require roles.size == adjustments.ordinary.size
  require every at in order { at < adjustments.ordinary.size + adjustments.general.size }

  spec is_sorted = is_oldest_first(adjustments, order)

  claim if is_sorted {
    every step in result {
      at = step.adjustment
      at < adjustments.size()
        and adjustments.date_of(at) > target
        and identical(step, step_back(adjustments, roles, at, reverse))
    }
  }

  claim if is_sorted {
    every at in 0..adjustments.size() {
      if adjustments.date_of(at) > target {
        any step in result { step.adjustment == at }
      }
    }
  }

  claim if is_sorted {
    every j in 0..result.size {
      every i in 0..j {
        precedes(adjustments, result[i].adjustment, result[j].adjustment)
      }
    }
  }

  order
    .filter(at => adjustments.date_at(at) > target)
    .map(at => step_back(adjustments, roles, at, reverse))
}

fn step_forward<K: Key + Copy, D: Copy, C: Copy>(
  adjustments: Adjustments<K, D, C>,
  roles: [Role],
  at: Size,
) -> Step<K, D, C> {
  require roles.size == adjustments.ordinary.size, at < roles.size + adjustments.general.size

  action: Action<K, C> = if at < roles.size {
    :ordinary(doing(adjustments.ordinary[at], roles[at]))
  } else {
    general = adjustments.general[at - roles.size]
    :general(general.change, general.spares)
  }

  Step { adjustment: at, date: adjustments.date_at(at), action }
}

fn step_back<K: Key + Copy, D: Copy, C: Copy + Owned>(
  adjustments: Adjustments<K, D, C>,
  roles: [Role],
  at: Size,
  reverse: fn(C) -> C?,
) -> Step<K, D, C> {
  require roles.size == adjustments.ordinary.size, at < roles.size + adjustments.general.size

  action: Action<K, C> = if at < roles.size {
    :ordinary(undoing(adjustments.ordinary[at], roles[at], reverse))
  } else {
    general = adjustments.general[at - roles.size]
    :general(reverse(general.change), general.spares)
  }

  Step { adjustment: at, date: adjustments.date_at(at), action }
}

fn doing<K: Key + Copy, D, C: Copy>(adjustment: Adjustment<K, D, C>, role: Role) -> Passage<K, C> {
  Passage {
    from: adjustment.key,
    to: adjustment.new_key(),
    is_move: adjustment.kind() != :no_move,
    change: adjustment.change,
    outcome: if role.clashes { :refuses(:clash) } else { :carries },
    takes_over: role.takes_over_forward,
  }
}

fn undoing<K: Key + Copy, D, C: Copy + Owned>(
  adjustment: Adjustment<K, D, C>,
  role: Role,
  reverse: fn(C) -> C?,
) -> Passage<K, C> {
  // An absorption happened to the other line, so its change is never undone.
  kind = adjustment.kind()
  is_absorption = kind == :absorption
  inverse = if not is_absorption and adjustment.change is some(change) {
    reverse(change)
  } else {
    none
  }

  outcome: Outcome = if role.clashes {
    :refuses(:clash)
  } else if is_absorption {
    :absorbs_another
  } else if role.counts_as_merge_backward {
    :refuses(:merged)
  } else if adjustment.change is not none and inverse is none {
    :refuses(:irreversible)
  } else if role.yields_to_merge {
    :yields_to_merge
  } else {
    :carries
  }

  Passage {
    from: adjustment.new_key(),
    to: adjustment.key,
    is_move: kind != :no_move,
    change: inverse,
    outcome,
    takes_over: role.takes_over_backward,
  }
}
