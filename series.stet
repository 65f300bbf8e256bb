// A list of changes that grows at the front, and can compose any number of its first ones.
//
// It only composes changes that it's asked for together. It keeps those results, as a union-find
// compresses its paths, so n questions about n changes take O(n log n) calls of `compose`.
import ./composition { can_defeat, is_composite, is_total, totals_join }

pub type Series<C: Owned> {
  // There's a span that ends at each change. They're kept last first, so that they never move.
  spans: List<Span<C>> = [],
  pub readonly changes: ProofOnly<List<C>> = proof_only([]),
}
  claim @changes.size == @spans.size
  claim every at, span in @spans { at + span.size <= @spans.size }

// Some changes in a row, composed into one. That may be large, so whoever asks for it shares it.
type Span<C: Owned> { change: Frozen<C>, size: Size } where size > 0

pub fn Series.new() -> Series<C> { Series {} }

pub fn Series.size(self) -> Size { @spans.size }

// The changes from where this many are left, to where that many are.
spec fn Series.between<C: Copy + Owned>(self, from: Int, to: Int) -> [C] {
  if 0 <= to <= from <= @changes.size {
    @changes[@changes.size - from..@changes.size - to]
  } else {
    []
  }
}

pub spec fn Series.is_composed<C: Copy + Owned, E>(self, compose: fn(C, C) -> C fails E) -> Bool {
  every at, span in @spans {
    is_composite(span.change.value, @between(at + span.size, at), true, compose)
  }
}

pub fn Series.push_front<C: Copy + Owned>(edit self, change: C) {
  claim identical(@changes, [change] + old @changes) and @extends(old self)

  @spans.push(Span { change: Frozen.of(change), size: 1 })
  @changes = proof_only([change] + @changes)
}

// Whether it's the other series with one more change.
pub spec fn Series.extends<C: Copy + Owned>(self, other: Series<C>) -> Bool {
  change = @changes.first() else return false
  identical(@changes, [change] + other.changes)
    and identical(@spans, other.spans + [Span { change: Frozen.of(change), size: 1 }])
}

pub proof fn stays_composed<C: Copy + Owned, E>(
  before: Series<C>,
  after: Series<C>,
  compose: fn(C, C) -> C fails E,
) {
  claim if after.extends(before) and before.is_composed(compose) { after.is_composed(compose) }
}

// Returns all but the last `left` changes as one, or none if that leaves no changes.
pub fn Series.all_but_last<C: Copy + Owned, E>(
  edit self,
  left: Size,
  compose: fn(C, C) -> C fails E,
) -> Frozen<C>? fails E {
  spec wanted = (old @changes)[..max(old @changes.size - left, 0)]
  spec is_ready = (old self).is_composed(compose)

  claim identical(@changes, old @changes)
  claim if is_ready and succeeds {
    @is_composed(compose) and is_total(result, wanted, true, compose)
  }

  claim if is_ready and fails { can_defeat(wanted, true, compose) }

  var path = List<Size>(), next: Int = left
  while next < @spans.size {
    invariant if path.is_empty() { next == left } else { path[0] == left and next <= @spans.size }
    invariant every n, at in path {
      at + @spans[at].size == if n + 1 < path.size { Int(path[n + 1]) } else { next }
    }

    invariant every j in 0..path.size {
      every i in 0..j { path[i] < path[j] }
    }

    path.push(next)
    next += @spans[next].size
  }

  spec before = @spans
  var total: Frozen<C>? = none
  for n, at in reverse path {
    invariant @spans.size == before.size
      and every i in 0..n { @spans[path[i]].size == before[path[i]].size }
    invariant (total is none) == (n == path.size)
    invariant if is_ready { @is_composed(compose) }
    invariant if is_ready and n < path.size {
      is_total(total, @between(@spans.size, path[n]), true, compose)
    }

    if total is some(earlier) {
      proof {
        (first, second) = (@between(@spans.size, path[n + 1]), @between(path[n + 1], at))
        prove identical(first + second, @between(@spans.size, at))
        totals_join(earlier, first, @spans[at].change, second, true, compose)
      }

      both = compose(earlier.value, @spans[at].change.value)
      @spans[at] = Span { change: Frozen.of(both), size: @spans.size - at }
    }

    total = @spans[at].change
  }

  total
}
