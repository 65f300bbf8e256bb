fn trail_of(positions: [Size]) -> Trail {
  var trail = Trail.empty()
  for position in reverse positions { trail = trail.preceded_by(position) }
  trail
}

test "a trail lists what it was made from" (positions: List<Size>) {
  trail = trail_of(positions)
  expect trail.list() == positions and trail.is_empty() == positions.is_empty()
}

test "trails that share a tail don't affect each other" {
  tail = trail_of([7])
  (left, right) = (tail.preceded_by(1), tail.preceded_by(2))
  expect left.list() == [1, 7] and right.list() == [2, 7] and tail.list() == [7]
  expect left != right
}

test "a very long trail can be compared and dropped" {
  positions = List.filled_by(300_000, at => Size(at))
  expect trail_of(positions) == trail_of(positions)
}

expect "{trail_of([3, 1])}" == "[3, 1]"
