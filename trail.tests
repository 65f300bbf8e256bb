fn trail_of(positions: [Size]) -> Trail {
  var trail = Trail.empty()
  for position in reverse positions { trail = trail.preceded_by(position) }
  trail
}

test "a trail lists what it was made from" (positions: List<Size>) {
  trail = trail_of(positions)
  expect trail.list() == positions and trail.is_empty() == positions.is_empty()
}

test "trails that share a tail don't affect each other" {
  tail = trail_of([7])
  (left, right) = (tail.preceded_by(1), tail.preceded_by(2))
  expect left.list() == [1, 7] and right.list() == [2, 7] and tail.list() == [7]
  expect left != right
}

test "a very long trail can be compared and dropped" {
  positions = List.filled_by(300_000, at => Size(at))
  expect trail_of(positions) == trail_of(positions)
}

fn chain_of(positions: [Size]) -> Chain {
  var chain = Chain.empty()
  for position in reverse positions { chain = chain.preceded_by(position) }
  chain
}

test "a trail can start with any run of a chain" (shared: List<Size>, own: List<Size>) {
  for count in 0..=shared.size {
    trail = trail_of(own).preceded_by_run(chain_of(shared), count)
    expect trail.list() == shared[..count] + own and trail == trail_of(shared[..count] + own)
    expect trail.is_empty() == (count == 0 and own.is_empty())
  }
}

test "a trail with very many runs of a very long chain can be dropped" {
  var chain = Chain.empty(), trail = Trail.empty()
  for at in 0..300_000 {
    chain = chain.preceded_by(at)
    trail = trail.preceded_by_run(chain, 1)
  }

  expect trail.list().size == 300_000
}

expect "{trail_of([3, 1])}" == "[3, 1]"
