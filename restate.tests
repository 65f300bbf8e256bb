// Tests of the call itself: its default, the lists that it returns, and how it uses the caller's
// functions. The worked cases of what becomes of an item are in tests/.
type Reading = Item<Int, Int, Int>
type Factor = Adjustment<Int, Int, Int>

data Overflow {}

fn times(a: Int, b: Int) -> Int { a.checked_mul(b) else fail Overflow {} }

// Stands in for a reverse, so that an answer's sign shows which way it went.
fn negate(factor: Int) -> Int? {
  if factor == 0 { none } else { -factor }
}

expect as_of(0, List<Reading>(), List<Factor>(), times, times)
  == Restatement { restated: [], stranded: [] }

test "without a reverse function, no change is reversed" {
  items = [0, 1].map(key => Reading { key, date: 9, value: 1 })
  answer = as_of(1, items, [Factor { key: 0, date: 5, change: 2 }], times, times)
  expect answer.stranded == [Stranded { item: 0, adjustment: 0, reason: :irreversible }]
  expect answer.restated.map(done => done.item) == [1]
}

test "a rename that changes no value needs no reverse function" {
  rename = Factor { key: 0, date: 5, move: :renamed_to(1) }
  answer = as_of(1, [Reading { key: 1, date: 9, value: 1 }], [rename], times, times)
  expect answer.restated.map(done => done.key) == [0]
}

test "items on both sides of the target keep their order" {
  items = [9, 7, 1, 8, 4, 1].map(date => Reading { key: 0, date, value: 1 })
  factors = [(2, 2), (6, 3), (8, 0)].map(((date, change)) => Factor { key: 0, date, change })
  answer = as_of(4, items, factors, times, times, negate)
  expect answer.restated.map(done => (done.item, done.value)) == [(1, -3), (2, 2), (4, 1), (5, 2)]
  expect answer.stranded.map(stuck => stuck.item) == [0, 3]
}

test "a failure of compose or apply is passed on" {
  factors = [2, 3].map(date => Factor { key: 0, date, change: 1 << 40 })
  expect as_of(9, [Reading { key: 0, date: 1, value: 0 }], factors, times, times) fails Overflow {}
  expect as_of(
    9,
    [Reading { key: 0, date: 2, value: 1 << 40 }],
    factors,
    times,
    times,
  ) fails Overflow {}
}

test "changes that no item receives aren't composed" {
  factors = [2, 3].map(date => Factor { key: 0, date, change: 1 << 40 })
  items = [Reading { key: 1, date: 1, value: 7 }, Reading { key: 0, date: 2, value: 1 }]
  expect as_of(9, items, factors, times, times).restated.map(done => done.value) == [7, 1 << 40]
}

test "nor are those that only a stranded item would have received" {
  factors = [
    Factor { key: 0, date: 2, change: 2 },
    Factor { key: 0, date: 3, change: 3 },
    each(Factor { key: 0, date: 4, change: 0 }, Factor { key: 0, date: 4, move: :renamed_to(1) }),
  ]
  items = [Reading { key: 0, date: 9, value: 1 }]
  answer = as_of(1, items, factors, (_, _) => fail Overflow {}, times, negate)
  expect answer.stranded.size == 1
}

test "each change is composed once at most, and each item is changed once at most" {
  factors = List.filled_by(50, date => Factor { key: 0, date: date + 1, change: 2 })
  items = List.filled_by(510, at => Reading { key: 0, date: at % 51, value: 1 })
  var composed = 0, applied = 0
  _ = as_of(
    50,
    items,
    factors,
    (first, _) => {
      composed += 1
      first
    },
    (value, _) => {
      applied += 1
      value
    },
  )
  expect composed == 49 and applied == 500
}
