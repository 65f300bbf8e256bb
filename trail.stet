// The adjustments that an item received, as positions in the caller's list.
//
// Trails share their tails. If each item had a list of its own, a million items that cross ten
// thousand adjustments would need billions of entries.
pub type Trail { head: Frozen<Link>? = none }

type Link { adjustment: Size, rest: Trail }

pub spec fn Trail.positions(self) -> [Size] {
  link = @head else return []
  [link.adjustment] + link.rest.positions()
}

internal fn Trail.empty() -> Trail { Trail {} }

// Returns the trail that starts with this adjustment and then follows self.
internal fn Trail.preceded_by(self, adjustment: Size) -> Trail {
  claim result.positions() == [adjustment] + @positions()

  Trail { head: Frozen.of(Link { adjustment, rest: self }) }
}

pub fn Trail.is_empty(self) -> Bool {
  claim result == @positions().is_empty()

  @head is none
}

// Returns the positions in the order that the item received them.
pub fn Trail.list(self) -> List<Size> {
  claim result == @positions()
  claim terminates

  var positions = List<Size>(), rest = self
  while rest.head is some(link) {
    positions.push(link.adjustment)
    rest = link.rest
  }

  positions
}

// The built-in comparison would recurse once for each link, and a long trail would fill the stack.
Trail is Equal {
  fn equals(self, other: Self) -> Bool {
    claim result == (@positions() == other.positions())

    @list() == other.list()
  }
}

Trail is Shown {
  fn text(self) -> Text { "{@list()}" }
}
