// The adjustments that an item received, as positions in the caller's list.
//
// Trails share their tails. If each item had a list of its own, a million items that cross ten
// thousand adjustments would need billions of entries.
pub type Trail { head: Frozen<Link>? = none }

type Link { first: Stretch, rest: Trail }
  claim not @first.positions().is_empty()

// Items with different keys share no tail, but they can still share the start of a Chain.
type Stretch = one(Size) | start_of(Chain, Size)

// Adjustments that many trails have a run of.
internal type Chain { head: Frozen<ChainLink>? = none }

type ChainLink { adjustment: Size, rest: Chain }

pub spec fn Trail.positions(self) -> [Size] {
  link = @head else return []
  link.first.positions() + link.rest.positions()
}

spec fn Stretch.positions(self) -> [Size] {
  match self {
    :one(adjustment) => [adjustment]
    :start_of(chain, count) => chain.positions()[..min(count, chain.positions().size)]
  }
}

internal spec fn Chain.positions(self) -> [Size] {
  link = @head else return []
  [link.adjustment] + link.rest.positions()
}

internal fn Chain.empty() -> Chain { Chain {} }

internal fn Chain.preceded_by(self, adjustment: Size) -> Chain {
  claim result.positions() == [adjustment] + @positions()

  Chain { head: Frozen.of(ChainLink { adjustment, rest: self }) }
}

internal fn Trail.empty() -> Trail { Trail {} }

// Returns the trail that starts with this adjustment and then follows self.
internal fn Trail.preceded_by(self, adjustment: Size) -> Trail {
  claim result.positions() == [adjustment] + @positions()

  Trail { head: Frozen.of(Link { first: :one(adjustment), rest: self }) }
}

// Returns the trail that starts with this many of the chain's adjustments and then follows self.
internal fn Trail.preceded_by_run(self, chain: Chain, count: Size) -> Trail {
  claim if count <= chain.positions().size {
    result.positions() == chain.positions()[..count] + @positions()
  }

  if count == 0 or chain.head is none { return self }
  Trail { head: Frozen.of(Link { first: :start_of(chain, count), rest: self }) }
}

pub fn Trail.is_empty(self) -> Bool {
  claim result == @positions().is_empty()

  @head is none
}

// Returns the positions in the order that the item received them.
pub fn Trail.list(self) -> List<Size> {
  claim result == @positions()
  claim terminates

  var positions = List<Size>(), rest = self
  while rest.head is some(link) {
    match link.first {
      :one(adjustment) => positions.push(adjustment)
      :start_of(chain, count) => chain.add_first(count, edit positions)
    }

    rest = link.rest
  }

  positions
}

fn Chain.add_first(self, count: Size, edit positions: List<Size>) {
  claim positions == old positions + @positions()[..min(count, @positions().size)]

  var rest = self
  for done in 0..count {
    invariant done <= @positions().size and rest.positions() == @positions()[done..]

    link = rest.head else return
    positions.push(link.adjustment)
    rest = link.rest
  }
}

// The built-in comparison would recurse once for each link, and a long trail would fill the stack.
Trail is Equal {
  fn equals(self, other: Self) -> Bool {
    claim result == (@positions() == other.positions())

    @list() == other.list()
  }
}

Trail is Shown {
  fn text(self) -> Text { "{@list()}" }
}
