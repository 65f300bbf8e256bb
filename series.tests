import random

type Request = push | ask(u8)

test "it composes what it's asked for, and nothing else" (requests: List<Request>) {
  var series = Series<List<Int>>.new(), changes = List<Int>()
  for request in requests {
    match request {
      :push => {
        series.push_front([changes.size])
        changes.insert(0, changes.size)
      }
      :ask(draw) => {
        left = Int(draw) % (changes.size + 1)
        total = series.all_but_last(left, (first, second) => {
          expect (first + second).all(change => change >= left)
          first + second
        })

        expect (total?.value else []) == changes[..changes.size - left]
      }
    }
  }
}

test "many questions take few compositions" {
  var series = Series<Int>.new(), rng = random.new(1), composed = 0
  for size in 1..=1 << 14 {
    series.push_front(1)
    left = rng.below(size)
    total = series.all_but_last(left, (first, second) => {
      composed += 1
      first + second
    })

    expect total?.value == size - left
  }

  expect composed <= 14 << 14
}
